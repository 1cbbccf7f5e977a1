// How the players rated the versions, allowing for the order in which they played them.
import json { Json }
import ./diary { VersionId }
import ./plays { Play }

pub data PositionRow { position: Int, players: Int, ratings: Int, mean: F64? }
pub PositionRow is Json { writes_null = true }

pub data VersionRow {
  version: VersionId,
  players: Int,
  ratings: Int,
  mean: F64?,
  balanced_mean: F64?,
  positions: List<PositionRow>,
}

pub VersionRow is Json { writes_null = true }

// The people who played these two versions in this order, and rated both.
pub data PairRow is Json {
  earlier: VersionId,
  later: VersionId,
  prefer_earlier: Int = 0,
  prefer_later: Int = 0,
  ties: Int = 0,
}

pub data Comparison is Json {
  shared_positions: List<Int>,
  versions: List<VersionRow>,
  pairs: List<PairRow>,
}

spec fn counts_each_play(row: VersionRow, played: [Play]) -> Bool {
  row.players == played.count(play => play.version == row.version)
    and row.ratings == played.count(play => play.version == row.version and play.score is not none)
    and every one in row.positions {
      one.players
          == played.count(play => play.version == row.version and play.position == one.position)
        and one.ratings == played.count(
          play => play.version == row.version
            and play.position == one.position
            and play.score is not none
        )
    }
}

// `covered` is in ascending order.
pub fn compare(played: [Play], covered: [VersionId]) -> Comparison {
  claim result.versions.map(row => row.version) == covered
  claim every row in result.versions { counts_each_play(row, played) }

  shared_positions = positions_in(played).filter(position => covered.all(version => {
    played.any(
      play => play.version == version and play.position == position and play.score is not none
    )
  }))

  versions = covered.map(version => version_row(played, version, shared_positions))
  Comparison { shared_positions, versions, pairs: pair_rows(played, covered) }
}

fn version_row(played: [Play], version: VersionId, shared_positions: [Int]) -> VersionRow {
  claim result.version == version and counts_each_play(result, played)

  own = played.filter(play => play.version == version)
  prove every position: Int {
    own.count(play => play.position == position)
      == played.count(play => play.version == version and play.position == position)
  }

  prove every position: Int {
    own.count(play => play.position == position and play.score is not none) == played.count(
      play => play.version == version and play.position == position and play.score is not none
    )
  }

  shared_means = shared_positions.map(position => {
    mean_score(at(own, position)) else panic("each version has a rating at a shared position")
  })

  VersionRow {
    version,
    players: own.size,
    ratings: own.count(play => play.score is not none),
    mean: mean_score(own).map(rounded),
    balanced_mean: average(shared_means).map(rounded),
    positions: positions_in(own).map(position => position_row(own, position)),
  }
}

fn position_row(own: [Play], position: Int) -> PositionRow {
  claim result.position == position
  claim result.players == own.count(play => play.position == position)
  claim result.ratings == own.count(play => play.position == position and play.score is not none)

  here = at(own, position)
  PositionRow {
    position,
    players: here.size,
    ratings: here.count(play => play.score is not none),
    mean: mean_score(here).map(rounded),
  }
}

fn pair_rows(played: [Play], covered: [VersionId]) -> List<PairRow> {
  var rows = Map<(VersionId, VersionId), PairRow>()
  for _, own in played.filter(play => covered.has(play.version)).group_by(play => play.player) {
    for earlier in own {
      for later in own {
        if earlier.position >= later.position { continue }

        (some(earlier_score), some(later_score)) = (earlier.score, later.score) else continue
        empty = PairRow { earlier: earlier.version, later: later.version }
        edit row = rows.get_or_insert((earlier.version, later.version), empty)
        if earlier_score > later_score {
          row.prefer_earlier += 1
        } else if earlier_score < later_score {
          row.prefer_later += 1
        } else {
          row.ties += 1
        }
      }
    }
  }

  rows.values().sorted_by(row => (row.earlier, row.later))
}

fn positions_in(played: [Play]) -> List<Int> {
  var positions = played.map(play => play.position).sorted()
  positions.dedup()
  positions
}

fn at(played: [Play], position: Int) -> List<Play> {
  played.filter(play => play.position == position)
}

fn mean_score(played: [Play]) -> F64? {
  average(played.filter_map(play => play.score.map(score => F64(score))))
}

fn average(values: [F64]) -> F64? {
  if values.is_empty() { none } else { values.sum() / F64(values.size) }
}

fn rounded(mean: F64) -> F64 { (mean * 100.0).round() / 100.0 }

// Stretches of time, such as those that a volunteer offers.
import json { Json }

// A span includes its start and not its end, so one may begin as another ends.
pub data Span { starts: Moment, ends: Moment } where starts < ends, "must end after it starts"
pub Span is Json

pub fn Span.covers(self, other: Span) -> Bool { @starts <= other.starts and other.ends <= @ends }

pub fn Span.overlaps(self, other: Span) -> Bool { @starts < other.ends and other.starts < @ends }

// Returns the same times in order, with spans that overlap or touch joined into one.
pub fn merged(spans: [Span]) -> List<Span> {
  var joined = List<Span>()
  for span in spans.sorted_by(span => span.starts) {
    if joined.last() is some(last) and span.starts <= last.ends {
      joined[joined.size - 1] = Span { starts: last.starts, ends: max(last.ends, span.ends) }
    } else {
      joined.push(span)
    }
  }

  joined
}

pub fn without(spans: [Span], hole: Span) -> List<Span> {
  var rest = List<Span>()
  for span in spans {
    if span.starts < hole.starts {
      rest.push(Span { ..span, ends: min(span.ends, hole.starts) })
    }

    if hole.ends < span.ends {
      rest.push(Span { ..span, starts: max(span.starts, hole.ends) })
    }
  }

  rest
}

pub spec fn are_in_order(spans: [Span]) -> Bool {
  every j in 0..spans.size {
    every i in 0..j { spans[i].starts <= spans[j].starts }
  }
}

// For each of `times`, whether one of `offers` covers it.
pub fn which_are_covered(times: [Span], offers: [Span]) -> List<Bool> {
  proved require are_in_order(times)
  claim result.size == times.size
  claim every i in 0..times.size { result[i] == offers.any(offer => offer.covers(times[i])) }

  var covered = List.filled(times.size, false)
  for done, offer in offers {
    invariant every i in 0..times.size {
      covered[i] == any j in 0..done { offers[j].covers(times[i]) }
    }

    for at in times.partition_point(time => time.starts < offer.starts)..times.size {
      if times[at].starts >= offer.ends { break }
      if offer.covers(times[at]) { covered[at] = true }
    }
  }

  covered
}

type Hour = Int where 0 <= it < 12

fn hours(first: Int, last: Int) -> Span {
  Span { starts: Moment.epoch() + 1h * first, ends: Moment.epoch() + 1h * (last + 1) }
}

fn spans_between(pairs: [(Hour, Hour)]) -> List<Span> {
  pairs.map(((a, b)) => hours(min(a, b), max(a, b)))
}

fn has_hour(spans: [Span], hour: Int) -> Bool {
  spans.any(span => span.overlaps(hours(hour, hour)))
}

test "merging keeps the same hours, in order and apart" (pairs: List<(Hour, Hour)>) {
  spans = spans_between(pairs)
  joined = merged(spans)
  for hour in 0..12 { expect has_hour(joined, hour) == has_hour(spans, hour) }
  for i in 1..joined.size { expect joined[i - 1].ends < joined[i].starts }
}

test "cutting a hole takes out just its hours" (pairs: List<(Hour, Hour)>, a: Hour, b: Hour) {
  spans = spans_between(pairs)
  rest = without(spans, hours(min(a, b), max(a, b)))
  for hour in 0..12 {
    expect has_hour(rest, hour) == (has_hour(spans, hour) and not min(a, b) <= hour <= max(a, b))
  }
}

expect hours(1, 2).covers(hours(1, 2))
expect not hours(1, 2).covers(hours(0, 1)) and not hours(1, 2).covers(hours(2, 3))
expect hours(1, 2).overlaps(hours(2, 3)) and not hours(1, 2).overlaps(hours(3, 4))

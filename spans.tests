type Start = Int where 1 <= it <= 30
type Extra = Int where 0 <= it <= 4

test "a SpanSet agrees with a plain set" (additions: List<(Start, Extra)>) {
  var set = SpanSet.new(), model = Set<Int>()
  for (first, extra) in additions {
    set.add(Span { first, last: first + extra })
    for number in first..=first + extra { model.add(number) }
    for number in 0..36 { expect set.has(number) == model.has(number) }
    limit = first + 2
    expect set.spans_up_to(limit).sum(span => span.last - span.first + 1)
      == model.count(number => number <= limit)
    expect set.spans().size == model.count(number => not model.has(number - 1))
  }
}

test "filling a gap joins its neighbors, up to the largest number" {
  var set = SpanSet.new()
  set.add(Span { first: 3, last: Int.max_value() })
  set.add(Span { first: 1, last: 1 })
  expect not set.has(2)
  set.add(Span { first: 2, last: 2 })
  expect set.spans() == [Span { first: 1, last: Int.max_value() }]
}

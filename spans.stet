// A set of positive numbers, whose memory depends only on how many unbroken runs it has.

import sorted { SortedMap }

pub type Positive = Int where it >= 1

// The numbers from `first` to `last`, including both.
pub data Span { first: Positive, last: Positive } where first <= last

// Each run is keyed by its last number, so that one search finds the run around a number.
pub type SpanSet { runs: SortedMap<Int, Span> }
  claim @runs.is_valid()
  claim every run in @runs.entries() { run.key == run.value.last }
  claim every a in @runs.entries() {
    every b in @runs.entries() {
      if a.key < b.key { a.key + 1 < b.value.first }
    }
  }

pub fn SpanSet.new() -> SpanSet {
  claim every number: Int { not result.covers(number) }

  SpanSet { runs: SortedMap.new() }
}

pub fn SpanSet.has(self, number: Int) -> Bool {
  claim result == @covers(number)

  @first_reaching(number) is some(run) and run.first <= number
}

pub fn SpanSet.add(edit self, span: Span) {
  claim every number: Int {
    @covers(number) == (span.covers(number) or (old self).covers(number))
  }

  var merged = span
  while @first_reaching(merged.first - 1) is some(run) and run.first - 1 <= merged.last {
    decreases @runs.size
    invariant every number: Int {
      (merged.covers(number) or @covers(number))
        == (span.covers(number) or (old self).covers(number))
    }

    _ = @runs.remove(run.last)
    merged = Span { first: min(merged.first, run.first), last: max(merged.last, run.last) }
  }

  _ = @runs.put(merged.last, merged)
}

// Returns the runs in ascending order. No two of them touch.
pub fn SpanSet.spans(self) -> List<Span> {
  claim every span in result {
    every number: Int {
      if span.covers(number) { @covers(number) }
    }
  }

  claim every number: Int {
    if @covers(number) {
      any span in result { span.covers(number) }
    }
  }

  @runs.values()
}

// Returns the runs in ascending order, without the numbers above a limit.
pub fn SpanSet.spans_up_to(self, limit: Int) -> List<Span> {
  claim every span in result { span.last <= limit }
  claim every number: Int {
    (@covers(number) and number <= limit) == any span in result { span.covers(number) }
  }

  runs = @spans()
  var kept = List<Span>()
  for at, run in runs {
    // What's kept covers the runs so far, up to the limit.
    invariant every number: Int {
      (number <= limit and any span in runs[..at] { span.covers(number) })
        == any span in kept { span.covers(number) }
    }

    if run.first <= limit {
      kept.push(Span { first: run.first, last: min(run.last, limit) })
    }
  }

  kept
}

// Returns the first run that ends at or after a number.
fn SpanSet.first_reaching(self, number: Int) -> Span? {
  claim if result is some(run) { run.last >= number and @runs.value_of(run.last) == run }
  claim every other in @runs.entries() {
    if other.key >= number { result is some(run) and run.last <= other.key }
  }

  var later = @runs.iter().at_least(number)
  later.next()?.value
}

pub spec fn Span.covers(self, number: Int) -> Bool { @first <= number <= @last }

pub spec fn SpanSet.covers(self, number: Int) -> Bool {
  any run in @runs.entries() { run.value.covers(number) }
}

fn span(start: Int, end: Int) -> Span { Span { start, end } }

test "duties are sorted, and joined where they touch" {
  timeline = Timeline.of([span(20, 30), span(0, 10), span(2, 4), span(10, 12), span(25, 35)])
  expect timeline.spans == [span(0, 12), span(20, 35)]
  expect Timeline.of([]).spans.is_empty()
}

test "a run goes on across the gaps that are bridged" {
  timeline = Timeline.of([span(0, 10), span(13, 20), span(24, 30)])
  expect timeline.runs(gap => gap.minutes() <= 3) == [span(0, 20), span(24, 30)]
}

test "each minute of work in a window counts once" (pairs: List<(u8, u8)>, start: u8, size: u8) {
  duties = pairs.map(((a, b)) => span(min(a, b), max(a, b)))
  window = span(start, Int(start) + size)
  var expected = 0
  for minute in window.start..window.end {
    if duties.any(duty => duty.start <= minute < duty.end) { expected += 1 }
  }

  work = Timeline.of(duties)
  expect work.minutes_within(window) == expected
  for near in 0..work.spans.size {
    expect Tally.of(work).minutes_within(window, near) == expected
  }
}

const times = Times { wash: 30, assembly: 10, sterilize: 40, cooling: 20 }

fn roster(spans: [(Int, Int)]) -> Roster {
  Roster.new(spans.map(((start, end)) => Stretch { start, end }))
}

test "with someone always at work, each step ends a margin before the next one's deadline" {
  always_open = roster([(0, 2_000)])
  expect always_open.deadlines(1_000, times, 0)
    == Deadlines { wash: 900, assembly: 930, sterilize: 940 }
  expect always_open.deadlines(1_000, times, 5)
    == Deadlines { wash: 885, assembly: 920, sterilize: 935 }
}

test "a tray for early morning is due the evening before, with its margin" {
  expect roster([(1_000, 1_500), (0, 500)]).deadlines(1_030, times, 5)
    == Deadlines { wash: 444, assembly: 479, sterilize: 494 }
}

test "a step that no shift is early enough for is due at once" {
  expect roster([(0, 500)]).deadlines(80, times, 0)
    == Deadlines { wash: 0, assembly: 10, sterilize: 20 }
  expect roster([]).deadlines(80, times, 0) == Deadlines { wash: 0, assembly: 0, sterilize: 0 }
}

type Small = Int where 0 <= it <= 30

test "agrees with trying every minute" (drawn: List<(Small, Small)>, limit: Small, job: Small) {
  spans = drawn.map(((start, extra)) => (Int(start), start + 1 + extra))
  minutes = job + 1
  var latest: Int? = none
  for at in 0..=limit {
    if spans.any(((start, end)) => start <= at and at + minutes <= end) { latest = at }
  }

  expect roster(spans).latest_start(limit, minutes) == latest
}

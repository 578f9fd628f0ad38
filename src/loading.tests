import ./stretch { Stretch }

const steam = 0
const plasma = 1

fn waiting(tray: Int, program: Int, size: Int, deadline: Int? = none) -> Candidate {
  Candidate { tray, program, size, since: tray, deadline }
}

// The machine holds 10, steam takes 40 minutes and plasma takes 50. Staff are away from 600 to 900.
fn decision(queue: [Candidate], now: Int) -> Text {
  policy = Policy { fill_percent: 80, max_wait_minutes: 1_000 }
  stretches = [Stretch { start: 0, end: 600 }, Stretch { start: 900, end: 2_000 }]
  match decide(queue, 10, [40, 50], policy, Roster.new(stretches), now) {
    :start(batch, reason) => "{batch.trays.map(each => each.tray)} {reason.name}"
    :hold_until(at) => "hold until {at}"
    :nothing_waiting => "nothing"
  }
}

expect decision([], 0) == "nothing"

test "a load starts at once when it's full enough" {
  expect decision([waiting(0, steam, 4), waiting(1, steam, 4)], 5) == "[0, 1] full_enough"
  expect decision([waiting(0, steam, 4), waiting(1, steam, 3)], 5) == "hold until 1000"
}

test "trays with different programs don't share a load" {
  expect decision([waiting(0, steam, 4), waiting(1, plasma, 4)], 5) == "hold until 1000"
  expect decision([waiting(0, steam, 4), waiting(1, plasma, 4), waiting(2, steam, 4)], 5)
    == "[0, 2] full_enough"
}

test "a load that has turned a tray away is full enough, and a smaller tray still gets in" {
  expect decision([waiting(0, steam, 6), waiting(1, steam, 6), waiting(2, steam, 1)], 5)
    == "[0, 2] full_enough"
}

test "a partly empty load is held until its deadline, or until a tray has waited long enough" {
  expect decision([waiting(0, steam, 1, 300)], 299) == "hold until 300"
  expect decision([waiting(0, steam, 1, 300)], 300) == "[0] deadline"
  expect decision([waiting(7, steam, 1), waiting(3, steam, 1)], 1_002) == "hold until 1003"
  expect decision([waiting(7, steam, 1), waiting(3, steam, 1)], 1_003) == "[7, 3] waited"
}

test "the first load leaves time for the second, while someone is there to start it" {
  expect decision([waiting(0, steam, 1, 300), waiting(1, plasma, 1, 310)], 5) == "hold until 270"
  expect decision([waiting(0, steam, 1, 905), waiting(1, plasma, 1, 910)], 5) == "hold until 599"
}

test "a full load goes ahead of a more urgent one only if it ends in time" {
  queue = [waiting(0, steam, 1, 300), waiting(1, plasma, 10)]
  expect decision(queue, 250) == "[1] full_enough"
  expect decision(queue, 251) == "[0] deadline"
}

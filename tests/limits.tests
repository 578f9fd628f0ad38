// Where the rules of thumb give a worse plan or a shorter trace than a person would. README.md
// lists these limits, so a change that lifts one should change that page too.

import ./rooms {
  add_operation, add_tray, book, borrowings, clamp_room, fail_test, issues, outcomes,
  room_with_one_clamp,
}
import /src/report { Setback }
import /src/room { Machine, Policy, Program, Room }
import /trays { plan }

// Ann works until 2,000, and there are no trays yet.
fn empty_room() -> Room {
  var room = clamp_room()
  room.shifts[0].end = 2_000
  room
}

// The sterilizer also runs gas, which knee needs.
fn room_with_gas(minutes: Int) -> Room {
  var room = empty_room()
  room.programs.push(Program { name: "gas", minutes })
  room.machines[1].programs = ["steam", "gas"]
  room.recipes[1].sterilize_program = "gas"
  room
}

test "a recall can hide the borrowing that put the tray in that load" {
  var room = room_with_one_clamp()
  book(edit room, "hip", 70)
  book(edit room, "knee", 400)
  fail_test(edit room, 3, 20)
  expect borrowings(room) == [(0, 1, 0), (330, 0, 1)]

  hidden = plan(room).delays
  expect hidden.map(delay => (delay.booking, delay.issue?.at, delay.borrowings)) == [(1, 500, [])]
  expect hidden[0].setbacks == [Setback { at: 400, tray: 1, cause: :recalled(0) }]

  // Now the tray is recalled before it has reached the shelf.
  room.failed_tests[0].read_after_minutes = 19
  expect plan(room).delays.map(delay => (delay.booking, delay.issue?.at, delay.borrowings))
    == [(1, 499, [0])]
}

test "an operation that can never start still borrows" {
  var room = room_with_one_clamp()
  add_operation(edit room, "A", ["hip", "hand"], 200, latest_start: 1_000)
  add_operation(edit room, "B", ["knee"], 400, latest_start: 600)
  report = plan(room)
  expect report.borrowings.map(each => (each.at, each.lender, each.opened, each.booking))
    == [(130, 1, true, 0)]
  expect report.outcomes.map(each => (each.is_cancelled, each.at, each.borrowings))
    == [(true, 1_000, []), (true, 600, [0])]

  room.policy.may_borrow = false
  expect outcomes(room)[1] == "B started at 400 []"
}

test "a load doesn't wait for a more urgent tray that's on its way" {
  var room = room_with_gas(720)
  room.policy.margin_minutes = 60
  add_tray(edit room, "hip", :dirty)
  book(edit room, "hip", 300)
  expect issues(plan(room)) == [(0, 0, 300)]

  add_tray(edit room, "knee", :washed)
  report = plan(room)
  expect report.loads.first_where(load => load.trays == [1])?.start == 10
  expect issues(report) == [(0, 0, 790)] and report.delays[0].setbacks.is_empty()
}

test "machines are tried in the order listed" {
  var room = room_with_gas(40)
  room.machines.push(Machine { ..room.machines[1], name: "steam only", programs: ["steam"] })
  for recipe in ["hip", "knee"] {
    add_tray(edit room, recipe, :dirty)
    book(edit room, recipe, 110)
  }

  report = plan(room)
  expect issues(report) == [(0, 0, 110), (1, 1, 140)]
  expect report.loads.all(load => load.machine != 2)

  room.machines.swap(1, 2)
  expect issues(plan(room)) == [(0, 0, 110), (1, 1, 110)]
}

test "a sealed tray may be opened though a complete one will be back in time" {
  var room = room_with_one_clamp()
  room.policy.margin_minutes = 60
  add_tray(edit room, "hip", :sterile)
  book(edit room, "hip", 0, minutes: 51)
  book(edit room, "hip", 240)
  expect plan(room).borrowings.map(each => (each.at, each.lender, each.opened)) == [(50, 1, true)]
  expect plan(room).delays.is_empty()

  room.bookings[0].minutes = 50
  expect borrowings(room).is_empty() and plan(room).delays.is_empty()
}

test "a lender is hurried for a tray that also lacks a tool that it can't get" {
  var room = empty_room()
  room.recipes[0].tools = ["clamp", "saw"]
  room.recipes[2].tools = ["saw"]
  room.policy = Policy { fill_percent: 75, max_wait_minutes: 500, may_borrow: true }
  add_tray(edit room, "hip", :washed, without: ["clamp", "saw"])
  add_tray(edit room, "knee", :dirty)
  add_tray(edit room, "hand", :sterile)
  book(edit room, "hand", 0, minutes: 1_000)
  book(edit room, "hip", 300)
  report = plan(room)
  expect report.loads.first().map(load => (load.trays, load.start, load.reason))
    == ([1], 200, :deadline)
  expect borrowings(room) == [(1_030, 1, 0), (1_030, 2, 0)]
  expect issues(report) == [(0, 2, 0), (1, 0, 1_100)]
}

test "a mistyped label takes a booking out of its operation" {
  var room = empty_room()
  add_tray(edit room, "hip", :sterile)
  add_tray(edit room, "knee", :dirty)
  add_operation(edit room, "A", ["hip", "knee"], 0)
  room.bookings[1].operation = "A "
  expect outcomes(room) == ["A started at 0 []"]
  expect plan(room).delays.map(delay => (delay.booking, delay.issue?.at)) == [(1, 100)]
}

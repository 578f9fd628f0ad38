// A dirty tray is washed in time to lend to a tray that has no other way to get a tool.

import random
import ./rooms { add_instrument, add_tray, book, borrowings, damage, issues, room_with_one_clamp }
import /src/loading { Reason }
import /src/room { Policy, Room, Shift }
import /trays { plan }

// The knee tray is out for an hour with the only clamp, and the washer would hold it for 45
// minutes.
fn room_with_a_night(knee_at: Int = 335, hip_at: Int = 500) -> Room {
  var room = room_with_one_clamp()
  room.shifts = [
    Shift { worker: "Ann", start: 0, end: 480 },
    Shift { worker: "Ann", start: 1_440, end: 1_920 },
  ]
  room.policy = Policy { fill_percent: 75, max_wait_minutes: 45, may_borrow: true }
  book(edit room, "knee", knee_at)
  book(edit room, "hip", hip_at)
  room
}

// Returns when the first load starts, and why.
fn first_wash(room: Room) -> (Int, Reason) {
  load = plan(room).loads[0]
  (load.start, load.reason)
}

test "a dirty lender is washed by the borrower's deadline for assembly" {
  room = room_with_a_night()
  expect first_wash(room) == (400, :deadline)
  expect borrowings(room) == [(430, 1, 0)] and issues(plan(room)) == [(0, 1, 335), (1, 0, 500)]
}

test "that's the evening before, for a booking first thing in the morning" {
  room = room_with_a_night(370, 1_440)
  expect first_wash(room) == (439, :deadline)
  expect borrowings(room) == [(469, 1, 0)] and issues(plan(room)) == [(0, 1, 370), (1, 0, 1_440)]
}

test "it isn't hurried if another tray can lend" {
  var room = room_with_a_night()
  add_tray(edit room, "knee", :sterile)
  expect first_wash(room) == (440, :waited)
  expect borrowings(room) == [(430, 2, 0)] and plan(room).delays.is_empty()
}

test "nor if borrowing is off" {
  var room = room_with_a_night()
  room.policy.may_borrow = false
  expect first_wash(room) == (440, :waited) and issues(plan(room)) == [(0, 1, 335)]
}

// The knee tray loses its drill, so that it waits with the clamp once it's washed. A complete one
// may be in the sterilizer when it's wanted, which is a limit that README.md gives.
test "a borrower is no later for holding its only lender's wash, whatever the shifts and policy" {
  for seed in 0..2_000 {
    var rng = random.new(u32(seed)), room = room_with_one_clamp()
    room.recipes[1].tools.push("drill")
    add_instrument(edit room, "drill", "knee 1")
    book(edit room, "knee", 0, minutes: rng.between(1, 500))
    damage(edit room, "drill", none)
    book(edit room, "hip", rng.between(1, 1_000))

    room.shifts = []
    for _ in 0..5 {
      start = (room.shifts.last()?.end else 0) + rng.below(200)
      room.shifts.push(Shift { worker: "Ann", start, end: start + rng.between(1, 300) })
    }

    room.policy.margin_minutes = 10 * rng.below(3)
    unheld = issues(plan(room))
    room.policy.fill_percent = 75
    room.policy.max_wait_minutes = rng.below(1_000)
    expect issues(plan(room)) == unheld
  }
}

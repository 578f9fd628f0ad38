// A dirty tray is washed in time to lend to a tray that has no other way to get a tool.

import ./rooms { add_tray, book, borrowings, issues, room_with_one_clamp }
import /src/loading { Reason }
import /src/room { Policy, Room, Shift }
import /trays { plan }

// The knee tray is out for an hour with the only clamp, and the washer would hold it for 45
// minutes.
fn room_with_a_night(knee_at: Int = 335, hip_at: Int = 500) -> Room {
  var room = room_with_one_clamp()
  room.shifts = [
    Shift { worker: "Ann", start: 0, end: 480 },
    Shift { worker: "Ann", start: 1_440, end: 1_920 },
  ]
  room.policy = Policy { fill_percent: 75, max_wait_minutes: 45, may_borrow: true }
  book(edit room, "knee", knee_at)
  book(edit room, "hip", hip_at)
  room
}

// Returns when the first load starts, and why.
fn first_wash(room: Room) -> (Int, Reason) {
  load = plan(room).loads[0]
  (load.start, load.reason)
}

test "a dirty lender is washed by the borrower's deadline for assembly" {
  room = room_with_a_night()
  expect first_wash(room) == (400, :deadline)
  expect borrowings(room) == [(430, 1, 0)] and issues(plan(room)) == [(0, 1, 335), (1, 0, 500)]
}

test "that's the evening before, for a booking first thing in the morning" {
  room = room_with_a_night(370, 1_440)
  expect first_wash(room) == (439, :deadline)
  expect borrowings(room) == [(469, 1, 0)] and issues(plan(room)) == [(0, 1, 370), (1, 0, 1_440)]
}

test "it isn't hurried if another tray can lend" {
  var room = room_with_a_night()
  add_tray(edit room, "knee", :sterile)
  expect first_wash(room) == (440, :waited)
  expect borrowings(room) == [(430, 2, 0)] and plan(room).delays.is_empty()
}

test "nor if borrowing is off" {
  var room = room_with_a_night()
  room.policy.may_borrow = false
  expect first_wash(room) == (440, :waited) and issues(plan(room)) == [(0, 1, 335)]
}

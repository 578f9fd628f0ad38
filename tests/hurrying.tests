// A dirty tray is washed in time to lend to a tray that has no other way to get a tool.

import random
import ./rooms {
  add_instrument, add_tray, book, borrowings, damage, issues, recipe, room_with_one_clamp,
}
import /src/loading { Reason }
import /src/room { Policy, Room, Shift }
import /trays { plan }

// The knee tray is out for an hour with the only clamp, and the washer would hold it for 45
// minutes. Hand is a clamp too, but has no tray yet.
fn room_with_a_night(knee_at: Int = 335, hip_at: Int = 500) -> Room {
  var room = room_with_one_clamp()
  room.recipes[2].tools = ["clamp"]
  room.shifts = [
    Shift { worker: "Ann", start: 0, end: 480 },
    Shift { worker: "Ann", start: 1_440, end: 1_920 },
  ]
  room.policy = Policy { fill_percent: 75, max_wait_minutes: 45, may_borrow: true }
  book(edit room, "knee", knee_at)
  book(edit room, "hip", hip_at)
  room
}

// Returns when the first load starts, and why.
fn first_wash(room: Room) -> (Int, Reason) {
  load = plan(room).loads[0]
  (load.start, load.reason)
}

test "a dirty lender is washed by the borrower's deadline for assembly" {
  room = room_with_a_night()
  expect first_wash(room) == (400, :deadline)
  expect borrowings(room) == [(430, 1, 0)] and issues(plan(room)) == [(0, 1, 335), (1, 0, 500)]
}

test "that's the evening before, for a booking first thing in the morning" {
  room = room_with_a_night(370, 1_440)
  expect first_wash(room) == (439, :deadline)
  expect borrowings(room) == [(469, 1, 0)] and issues(plan(room)) == [(0, 1, 370), (1, 0, 1_440)]
}

test "it isn't hurried if another tray can lend" {
  var room = room_with_a_night()
  add_tray(edit room, "knee", :sterile)
  expect first_wash(room) == (440, :waited)
  expect borrowings(room) == [(430, 2, 0)] and plan(room).delays.is_empty()
}

test "nor if borrowing is off" {
  var room = room_with_a_night()
  room.policy.may_borrow = false
  expect first_wash(room) == (440, :waited) and issues(plan(room)) == [(0, 1, 335)]
}

test "it's hurried once that other tray may no longer be opened" {
  var room = room_with_a_night()
  add_tray(edit room, "hand", :sterile)
  book(edit room, "hand", 1_900)
  expect first_wash(room) == (440, :waited)

  // The hand tray's deadline for washing is now 410, and nothing else happens in that minute.
  room.bookings[2].needed_at = 510
  expect first_wash(room) == (410, :deadline)
}

test "a spare saves hurrying it, unless that's left for a tray that's needed sooner" {
  // The hip tray waits until 430 to borrow a saw.
  var room = room_with_a_night()
  room.recipes[0].tools.push("saw")
  room.recipes[2].tools = ["saw"]
  add_tray(edit room, "hand", :sterile)
  add_instrument(edit room, "clamp")
  expect first_wash(room) == (440, :waited)

  // The toe tray is due at 490, and takes the spare at 420, when it may open the hand tray.
  room.recipes.push(recipe("toe", ["clamp", "hook"]))
  room.recipes[2].tools.push("hook")
  add_instrument(edit room, "hook", "hand 2")
  add_tray(edit room, "toe", :washed, without: ["clamp", "hook"])
  book(edit room, "toe", 490)
  expect first_wash(room) == (400, :deadline)
}

test "one lender isn't enough for a tray that lacks two of a tool" {
  var room = room_with_a_night()
  room.recipes[0].tools.push("clamp")
  add_tray(edit room, "hand", :sterile)
  expect first_wash(room) == (400, :deadline) and plan(room).delays.is_empty()
}

test "the margin comes off the borrower's deadline, and no more off the lender's" {
  var room = room_with_a_night(knee_at: 320)
  room.policy.margin_minutes = 5
  expect first_wash(room) == (390, :deadline)
}

test "it keeps its own deadline if that's sooner" {
  var room = room_with_a_night()
  room.recipes[1].cooling_minutes = 30
  book(edit room, "knee", 508)
  expect first_wash(room) == (398, :deadline)
}

test "it's due at once if no start is early enough, but not if it's needed sooner itself" {
  var room = Room { ..room_with_a_night(), bookings: [] }
  room.trays[1].condition = :dirty
  book(edit room, "hip", 80)
  expect first_wash(room) == (0, :deadline)

  room.recipes[0].cooling_minutes = 400
  room.bookings[0].needed_at = 460
  book(edit room, "knee", 450)
  expect first_wash(room) == (45, :waited)
}

test "a tray that's waiting for a repair is hurried as if it had no booking" {
  var room = Room { ..room_with_a_night(), bookings: [] }
  room.shifts[0].end = 1_440
  room.policy.max_wait_minutes = 500
  room.recipes[1].tools.push("drill")
  add_instrument(edit room, "drill", "knee 1")
  book(edit room, "knee", 0)
  damage(edit room, "drill", 10_000)
  book(edit room, "knee", 450)
  room.recipes[0].cooling_minutes = 150
  book(edit room, "hip", 500)
  expect first_wash(room) == (270, :deadline)
}

// The knee tray loses its drill, so that it waits with the clamp once it's washed. A complete one
// may be in the sterilizer when it's wanted, which is a limit that README.md gives.
test "a borrower is no later for holding its only lender's wash, whatever the shifts and policy" {
  for seed in 0..2_000 {
    var rng = random.new(u32(seed)), room = room_with_one_clamp()
    room.recipes[1].tools.push("drill")
    add_instrument(edit room, "drill", "knee 1")
    book(edit room, "knee", 0, minutes: rng.between(1, 500))
    damage(edit room, "drill", none)
    book(edit room, "hip", rng.between(1, 1_000))

    room.shifts = []
    for _ in 0..5 {
      start = (room.shifts.last()?.end else 0) + rng.below(200)
      room.shifts.push(Shift { worker: "Ann", start, end: start + rng.between(1, 300) })
    }

    room.policy.margin_minutes = 10 * rng.below(3)
    unheld = issues(plan(room))
    room.policy.fill_percent = 75
    room.policy.max_wait_minutes = rng.below(1_000)
    expect issues(plan(room)) == unheld
  }
}

// A tray that can't be made until a repair is done lends as if it had no bookings.

import ./random_rooms { quiet_room }
import ./rooms { add_instrument, add_tray, book, borrowings, clamp_room, damage, issues }
import /src/room { Recipe, Room }
import /trays { plan }

// The hip tray comes back at 60 without its saw, and is needed again at 200. The knee tray has no
// clamp, and is needed at 400.
fn room_with_a_saw_in_repair(repair_minutes: Int) -> Room {
  var room = clamp_room()
  room.shifts[0].end = 20_000
  room.recipes[0].tools = ["clamp", "saw"]
  add_tray(edit room, "hip", :sterile)
  add_tray(edit room, "knee", :washed, without: ["clamp"])
  book(edit room, "hip", 0)
  damage(edit room, "saw", repair_minutes)
  book(edit room, "hip", 200)
  book(edit room, "knee", 400)
  room
}

test "a tray that's waiting for a repair lends to a later booking, and is filled after it" {
  room = room_with_a_saw_in_repair(10_080)
  expect borrowings(room) == [(330, 0, 1), (10_140, 1, 0)]

  report = plan(room)
  expect issues(report) == [(0, 0, 0), (2, 1, 400), (1, 0, 10_210)]
  expect report.borrowings.map(each => each.opened) == [false, true]
  expect report.delays.map(delay => (delay.booking, delay.borrowings)) == [(1, [0])]
}

test "once the repair is done, it keeps its tools for its own booking" {
  expect issues(plan(room_with_a_saw_in_repair(200))) == [(0, 0, 0), (1, 0, 330), (2, 1, 490)]
}

test "it lends before a sealed tray is opened, even one that nobody has booked" {
  var room = room_with_a_saw_in_repair(10_080)
  add_tray(edit room, "hand", :sterile)
  expect borrowings(room)[0] == (330, 0, 1)
}

test "a loss can be what makes a recipe wait for a repair" {
  var room = room_with_a_saw_in_repair(10_080)
  room.recipes[2].tools = ["saw"]
  add_tray(edit room, "hand", :sterile)
  book(edit room, "hand", 0, minutes: 350)

  // While the room has another saw, the hip tray keeps its clamp.
  expect borrowings(room)[0] == (380, 2, 0)
  damage(edit room, "saw", none)
  expect borrowings(room)[0] == (350, 0, 1)
}

test "a tray with one of its two saws in repair doesn't borrow the other from itself" {
  var room = room_with_a_saw_in_repair(10_080)
  room.recipes[0].tools.push("saw")
  add_instrument(edit room, "saw", "hip 0")
  expect borrowings(room) == [(330, 0, 1), (10_140, 1, 0)]
}

// Rule 13. There are no spares, as a booking that's only waiting keeps its turn for those.
test "until a repair is done, the other bookings fare just as if the tool had been lost" {
  var lent = 0
  for seed in 0..1_000 {
    var lost = quiet_room(u32(seed))
    lost.policy.may_borrow = true
    lost.instruments.retain(instrument => instrument.tray is not none)
    tools: List<Text> = ["tool 0", "tool 1", "tool 2", "saw"]
    lost.recipes.push(Recipe { ..lost.recipes[0], name: "sawing", tools })
    add_tray(edit lost, "sawing", :sterile)
    book(edit lost, "sawing", 10)
    book(edit lost, "sawing", 0, minutes: 1)

    var repaired = copy lost
    damage(edit lost, "saw", none)
    damage(edit repaired, "saw", 100_000)
    expect issues(plan(repaired)).filter(issue => issue.2 < 100_000) == issues(plan(lost))
    lent += borrowings(lost).count(each => each.1 == lost.trays.size - 1)
  }

  expect lent > 100
}

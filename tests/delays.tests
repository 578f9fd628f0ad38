import ./rooms {
  add_instrument, add_tray, book, clamp_room, damage, fail_test, recipe, room_short_of_a_clamp,
  small_room,
}
import /src/report { Delay, Setback, Shortage }
import /src/room { Room, Shift }
import /trays { plan }

// Returns each late booking, when it got its tray, and the borrowings behind that.
fn delays(room: Room) -> Text {
  plan(room).delays
    .map(delay => {
      outcome = if delay.issue is some(issue) { "at {issue.at}" } else { "never" }
      "{delay.booking} {outcome} {delay.borrowings}"
    })
    .join(", ")
}

// The hip tray opens knee tray 1 at 130, and keeps its clamp in an operation from 200 to 1,200.
fn room_with_an_opened_knee_tray() -> Room {
  var room = room_short_of_a_clamp()
  room.bookings[0].minutes = 1_000
  add_tray(edit room, "knee", :sterile)
  room
}

test "a booking is late by even a minute, and one with no tray is reported too" {
  var room = small_room()
  add_tray(edit room, "hip", :dirty)
  book(edit room, "hip", 100)
  expect delays(room) == ""

  room.bookings[0].needed_at = 99
  book(edit room, "knee", 50)
  expect delays(room) == "1 never [], 0 at 100 []"
  expect plan(room).delays.all(delay => delay.setbacks.is_empty())
}

test "a lender's delay names the opening and the tool that it then lacked" {
  var room = room_with_an_opened_knee_tray()
  book(edit room, "knee", 500)
  expect delays(room) == "1 at 1300 [0]"
  expect plan(room).delays[0].setbacks == [
    Setback { at: 130, tray: 1, cause: :opened(0) },
    Setback { at: 160, tray: 1, cause: :lacked(Shortage { tool: "clamp", origin: :lent(0) }) },
  ]
}

test "a delay is traced through every borrowing back to the first" {
  var room = room_with_an_opened_knee_tray()
  add_tray(edit room, "hand", :sterile)
  book(edit room, "knee", 800, minutes: 1_000)
  book(edit room, "hand", 790, minutes: 10)
  book(edit room, "hand", 1_100)

  // The knee tray can't open the hand tray, and takes its clamp once that's been used and washed.
  expect delays(room) == "1 at 900 [0], 3 at 1300 [0, 1]"
}

test "a borrowing is blamed even if another tray of the recipe fills the booking" {
  var room = room_with_an_opened_knee_tray()
  add_tray(edit room, "knee", :sterile)
  book(edit room, "knee", 100, minutes: 300)
  book(edit room, "knee", 450)
  report = plan(room)
  expect report.borrowings[0].lender == 2 and report.delays[0].issue?.tray == 1
  expect delays(room) == "2 at 500 [0]"
}

test "a late tray comes back late, and passes its borrowings on to the next delay" {
  var room = room_with_an_opened_knee_tray()
  book(edit room, "knee", 500)
  book(edit room, "knee", 1_400)
  book(edit room, "knee", 5_000)
  book(edit room, "knee", 5_001)
  expect delays(room) == "1 at 1300 [0], 2 at 1460 [0], 4 at 5160 []"
  expect plan(room).delays[1].setbacks == [Setback { at: 1_300, tray: 1, cause: :issued_late(1) }]
}

test "damage is blamed only if the tray had to wait for a tool" {
  var room = small_room()
  add_tray(edit room, "hip", :sterile)
  book(edit room, "hip", 0)
  damage(edit room, "saw", 500)
  book(edit room, "hip", 100)
  expect plan(room).delays[0].setbacks
    == [Setback { at: 90, tray: 0, cause: :lacked(Shortage { tool: "saw", origin: :damaged(0) }) }]

  add_instrument(edit room, "saw")
  expect plan(room).delays[0].setbacks.is_empty()
}

test "a recall is blamed" {
  var room = small_room()
  add_tray(edit room, "hip", :washed)
  fail_test(edit room, 1, 30)
  book(edit room, "hip", 100)
  expect plan(room).delays[0].setbacks == [Setback { at: 80, tray: 0, cause: :recalled(0) }]
}

test "a borrowing isn't blamed once its lender has been back on the shelf" {
  var room = room_with_an_opened_knee_tray()

  // The knee tray is back at 1,300, just in time for the first of these.
  book(edit room, "knee", 1_300)
  book(edit room, "knee", 1_300)
  expect plan(room).issues[1].at == 1_300
  expect delays(room) == "2 at 1460 []" and plan(room).delays[0].setbacks.is_empty()
}

test "a borrowing from a washed tray is blamed if that tray then waits for the tool" {
  var room = room_short_of_a_clamp()
  room.shifts[0].start = 130
  room.bookings[0].minutes = 1_000
  add_tray(edit room, "knee", :washed)
  book(edit room, "knee", 500)
  expect not plan(room).borrowings[0].opened and delays(room) == "1 at 1300 [0]"
  expect plan(room).delays[0].setbacks
    == [Setback { at: 140, tray: 1, cause: :lacked(Shortage { tool: "clamp", origin: :lent(0) }) }]
}

test "a tray that's waiting for one tool isn't said to wait for another that has a spare" {
  var room = room_short_of_a_clamp()
  room.shifts[0].start = 130
  room.bookings[0].minutes = 1_000
  add_tray(edit room, "knee", :washed, without: ["drill"])
  book(edit room, "knee", 500)

  // The hip tray takes the knee tray's clamp at 130. Another is a spare from 135, and stays one.
  add_tray(edit room, "hand", :sterile)
  book(edit room, "hand", 0, minutes: 100)
  damage(edit room, "clamp", 35)
  damage(edit room, "hook", none)

  // The only drill is out until 2,000.
  room.recipes.push(recipe("skull", ["drill"]))
  add_tray(edit room, "skull", :sterile)
  book(edit room, "skull", 0, minutes: 2_000)

  expect plan(room).borrowings[0].lender == 1 and delays(room) == "1 at 2100 []"
  expect plan(room).delays[0].setbacks
    == [Setback { at: 140, tray: 1, cause: :lacked(Shortage { tool: "drill", origin: :start }) }]
}

test "a tray that finds a lender later in the same minute hasn't waited for the tool" {
  var room = small_room()
  room.policy.may_borrow = true
  room.shifts[0].start = 130
  room.shifts.push(Shift { worker: "Bo", start: 130, end: 10_000 })
  room.recipes[0].tools = ["saw"]
  room.recipes[0].cooling_minutes = 70
  room.recipes.push(recipe("toe", ["clamp", "saw"]))
  add_tray(edit room, "hip", :washed, without: ["saw"])
  add_tray(edit room, "knee", :washed, without: ["clamp"])
  add_tray(edit room, "toe", :washed)
  add_tray(edit room, "toe", :dirty)
  book(edit room, "hip", 240)
  book(edit room, "knee", 200)
  book(edit room, "toe", 235)

  // The hip tray is tried first, but tray 2 is needed before it. Once tray 2 has lent its clamp to
  // the knee tray, its booking counts on tray 3, which can be in time, so it can lend its saw too.
  report = plan(room)
  expect report.borrowings.map(each => (each.at, each.borrower)) == [(130, 1), (130, 0)]
  expect report.delays.any(delay => delay.booking == 0 and delay.setbacks.is_empty())
}

test "a tray has waited for its tool even if the free worker then took another tray" {
  var room = clamp_room()
  room.policy.may_borrow = false
  add_tray(edit room, "hip", :washed, without: ["clamp"])
  add_tray(edit room, "knee", :washed)
  add_tray(edit room, "hand", :sterile)
  book(edit room, "hip", 70)
  book(edit room, "hand", 0, minutes: 5)
  damage(edit room, "clamp", 0)
  report = plan(room)
  expect report.assemblies.map(job => (job.tray, job.start))[..2] == [(1, 0), (0, 10)]
  expect delays(room) == "0 at 110 []"
  expect report.delays[0].setbacks
    == [Setback { at: 0, tray: 0, cause: :lacked(Shortage { tool: "clamp", origin: :start }) }]
}

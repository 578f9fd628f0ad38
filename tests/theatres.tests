import ./rooms {
  add_operation, add_tray, book, issues, one_tool_room, outcomes, room_with_one_clamp,
}
import /src/report { Setback }
import /src/room { Room }
import /trays { plan }

// The hip tray takes the knee tray's clamp at 0, so the knee tray isn't on the shelf until 230.
fn room_with_a_late_knee_tray() -> Room {
  var room = room_with_one_clamp()
  add_tray(edit room, "hand", :sterile)
  book(edit room, "hip", 70)
  room
}

// Has three trays of each recipe on the shelf.
fn well_stocked_room() -> Room {
  var room = one_tool_room()
  for recipe in ["hip", "knee", "hand"] {
    for _ in 0..3 { add_tray(edit room, recipe, :sterile) }
  }

  room
}

test "a late operation holds up its theatre's list, and passes its borrowings on" {
  var room = room_with_a_late_knee_tray()
  add_operation(edit room, "A", ["knee"], 200, theatre: "1", turnover_minutes: 15)
  add_operation(edit room, "B", ["hand"], 280, theatre: "1")
  book(edit room, "hand", 450)
  report = plan(room)
  expect report.borrowings.map(each => (each.at, each.borrower)) == [(0, 0), (160, 1)]
  expect outcomes(room)
    == ["A started at 230 [0], knee 200..230", "B started at 305 [0], A 280..305"]
  expect report.delays.map(delay => (delay.booking, delay.issue?.at, delay.borrowings))
    == [(1, 230, [0]), (2, 305, [0]), (3, 465, [0])]
  expect report.delays[1].setbacks.is_empty()
}

test "a cancelled operation takes no turnover, and still passes its borrowings on" {
  var room = room_with_a_late_knee_tray()
  add_operation(edit room, "A", ["knee"], 200, 210, theatre: "1", turnover_minutes: 15)
  add_operation(edit room, "B", ["hand"], 205, theatre: "1")
  book(edit room, "hand", 450)
  expect outcomes(room)
    == ["A cancelled at 210 [0], knee 200..211", "B started at 210 [0], A 205..210"]
  expect issues(plan(room)) == [(0, 0, 70), (2, 2, 210), (3, 2, 450)]
}

test "a theatre is in use until its last tray is back and its turnover has passed" {
  var room = well_stocked_room()
  add_operation(edit room, "A", ["hip", "knee", "hand"], 0, theatre: "1", turnover_minutes: 7)
  room.bookings[1].minutes = 90
  add_operation(edit room, "B", ["hip"], 0, theatre: "1")
  add_operation(edit room, "C", ["knee"], 10, theatre: "1")
  add_operation(edit room, "D", ["hand"], 10, theatre: "2")
  add_operation(edit room, "E", ["hand"], 10)
  expect outcomes(room) == [
    "A started at 0 []",
    "B started at 97 [], A 0..97",
    "C started at 157 [], A 10..97, B 97..157",
    "D started at 10 []",
    "E started at 10 []",
  ]
}

test "an operation can be cancelled while it's waiting for its turn, and the list closes up" {
  var room = room_with_a_late_knee_tray()
  add_operation(edit room, "A", ["knee"], 200, theatre: "1")
  add_operation(edit room, "B", ["hand"], 201, 210, theatre: "1", turnover_minutes: 15)
  add_operation(edit room, "C", ["hand"], 202, theatre: "1")
  expect outcomes(room)[1..]
    == ["B cancelled at 210 [0], A 201..211", "C started at 290 [0], A 202..290"]
}

test "a setback while an operation waited only for its theatre isn't one of its own" {
  var room = room_with_a_late_knee_tray()
  add_operation(edit room, "A", ["hand"], 180, theatre: "1")
  add_operation(edit room, "B", ["knee"], 200, theatre: "1")
  expect outcomes(room)[1] == "B started at 240 [], A 200..240"
  expect plan(room).delays[0].setbacks.is_empty()
}

test "two operations can each take on the other's borrowings" {
  var room = room_with_a_late_knee_tray()
  add_operation(edit room, "A", ["knee", "hand", "hand"], 200, 210, theatre: "1")
  add_operation(edit room, "B", ["hand"], 205, theatre: "1")

  // B waited for A, and its hand tray goes out late in the last minute that A waited for two.
  expect outcomes(room)
    == ["A cancelled at 210 [0], knee+hand 200..211", "B started at 210 [0], A 205..210"]
  expect plan(room).delays[1].setbacks == [Setback { at: 210, tray: 2, cause: :issued_late(4) }]
}

test "a tray's earlier late issue is listed unless its later one leads there" {
  var room = room_with_a_late_knee_tray()
  book(edit room, "knee", 200)
  add_operation(edit room, "A", ["hand"], 330, theatre: "1")
  add_operation(edit room, "B", ["knee"], 340, theatre: "1")
  book(edit room, "knee", 350)
  first = Setback { at: 230, tray: 1, cause: :issued_late(1) }
  second = Setback { at: 390, tray: 1, cause: :issued_late(3) }

  // B waited only for its theatre, so the borrowing isn't behind its delay, but is behind the next.
  expect plan(room).delays.map(delay => delay.borrowings) == [[0], [], [0]]
  expect plan(room).delays[2].setbacks == [first, second]

  room.operations[1].theatre = none
  expect plan(room).delays.map(delay => delay.borrowings) == [[0], [0], [0]]
  expect plan(room).delays[2].setbacks == [second]
}

// A sealed tray lends to an operation that's ahead of its own in the theatre.

import ./rooms { add_operation, borrowings, outcomes, room_with_one_clamp }
import /src/room { Room }

// A books hip at 200 in theatre 1, and B books knee.
fn two_operations(b_due_at: Int = 220, b_theatre: Text? = "1") -> Room {
  var room = room_with_one_clamp()
  add_operation(edit room, "A", ["hip"], 200, theatre: "1")
  add_operation(edit room, "B", ["knee"], b_due_at, theatre: b_theatre)
  room
}

test "a tray is opened after its deadline for washing, for an operation ahead of its own" {
  due_at = each(220, 200)
  room = two_operations(due_at)
  expect borrowings(room) == [(130, 1, 0), (290, 0, 1)]
  expect outcomes(room)
    == ["A started at 200 []", "B started at 360 [0], A {due_at}..260, knee 260..360"]
}

test "it stays sealed for an operation in another theatre, or if neither has one" {
  var room = two_operations(b_theatre: "2")
  expected: List<Text> = ["A started at 380 [], hip 200..380", "B started at 220 []"]
  expect outcomes(room) == expected

  room.operations[1].theatre = none
  expect outcomes(room) == expected

  room.operations[0].theatre = none
  expect outcomes(room) == expected
}

test "it's opened only while the borrower could be ready by its latest start" {
  var room = two_operations()
  room.shifts[0].start = 150
  room.operations[0].latest_start = 220
  expect borrowings(room)[0] == (150, 1, 0)
  expect outcomes(room)
    == ["A started at 220 [], hip 200..220", "B started at 380 [0], A 220..280, knee 280..380"]

  room.operations[0].latest_start = 219
  expect borrowings(room).is_empty()
  expect outcomes(room) == ["A cancelled at 219 [], hip 200..220", "B started at 220 []"]
}

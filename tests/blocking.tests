// A sealed tray lends to an operation that's ahead of its own in the theatre.

import ./lookups { recipe_named }
import ./random_rooms { short_room, with_operations }
import ./rooms { add_operation, borrowings, outcomes, room_with_one_clamp }
import /src/room { Operation, Room, Shift }
import /trays { plan }

// A books hip at 200 in theatre 1, and B books knee.
fn two_operations(b_due_at: Int = 220, b_theatre: Text? = "1") -> Room {
  var room = room_with_one_clamp()
  add_operation(edit room, "A", ["hip"], 200, theatre: "1")
  add_operation(edit room, "B", ["knee"], b_due_at, theatre: b_theatre)
  room
}

test "a tray is opened after its deadline for washing, for an operation ahead of its own" {
  due_at = each(220, 200)
  room = two_operations(due_at)
  expect borrowings(room) == [(130, 1, 0), (290, 0, 1)]
  expect outcomes(room)
    == ["A started at 200 []", "B started at 360 [0], A {due_at}..260, knee 260..360"]
}

test "it stays sealed for an operation in another theatre, or if neither has one" {
  var room = two_operations(b_theatre: "2")
  expected: List<Text> = ["A started at 380 [], hip 200..380", "B started at 220 []"]
  expect outcomes(room) == expected

  room.operations[1].theatre = none
  expect outcomes(room) == expected

  room.operations[0].theatre = none
  expect outcomes(room) == expected
}

test "it's opened only while the borrower could be ready by its latest start" {
  var room = two_operations()
  room.shifts[0].start = 150
  room.operations[0].latest_start = 220
  expect borrowings(room)[0] == (150, 1, 0)
  expect outcomes(room)
    == ["A started at 220 [], hip 200..220", "B started at 380 [0], A 220..280, knee 280..380"]

  room.operations[0].latest_start = 219
  expect borrowings(room).is_empty()
  expect outcomes(room) == ["A cancelled at 219 [], hip 200..220", "B started at 220 []"]
}

test "whether the borrower could be ready goes by the shifts, and not by the margin" {
  var room = two_operations()
  room.operations[0].latest_start = 220
  room.policy.margin_minutes = 30
  room.shifts = [Shift { worker: "Ann", start: 150, end: 161 }]
  expect borrowings(room) == [(150, 1, 0)] and plan(room).issues[0].at == 220

  // Nobody would be there to start its sterilizer.
  room.shifts[0].end = 160
  expect borrowings(room).is_empty()
}

// Cy never leaves, no tool is lost, and trays may borrow.
fn patient_room(seed: u32) -> Room {
  var room = short_room(seed)
  room.shifts = [Shift { worker: "Cy", start: 0, end: 1_000_000 }]
  room.policy.may_borrow = true
  for edit booking in room.bookings {
    booking.damage.retain(each => each.repair_minutes is not none)
  }

  room
}

fn can_be_made(room: Room, name: Str) -> Bool {
  tools = recipe_named(room, name).tools
  room.trays.any(tray => tray.recipe == name) and tools.all(tool => {
    tools.count(each => each == tool) <= room.instruments.count(each => each.tool == tool)
  })
}

test "with time to spare, a theatre gets through its list if the room has each tray and its tools" {
  for seed in 0..1_000 {
    var room = patient_room(u32(seed))
    room.bookings = room.bookings.filter(booking => can_be_made(room, booking.recipe))
    room.operations = room.bookings.map(booking => {
      Operation { name: booking.operation, latest_start: 100_000, theatre: "1" }
    })

    expect plan(room).outcomes.all(outcome => outcome.at < 50_000)
  }
}

// Rule 12. Operations that can never start keep their trays wanted for as long as they wait.
test "no tool is passed back and forth while operations wait" {
  for seed in 0..1_000 {
    var room = with_operations(patient_room(u32(seed)), u32(seed))
    for edit operation in room.operations { operation.latest_start = 100_000 }
    expect plan(room).moves.all(move => move.at < 50_000 or 100_000 <= move.at < 150_000)
  }
}

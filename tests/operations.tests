import ./rooms {
  add_operation, add_tray, book, fail_test, history, issues, one_tool_room, outcomes,
  room_with_one_clamp,
}
import /src/report { Setback, Shortage }
import /src/room { Booking, Operation, Room }
import /trays { plan }

// The hip tray reaches the shelf at 100, and the knee tray is there already. A books both at 50.
fn room_with_a_late_hip_tray(latest_start: Int = 1_000) -> Room {
  var room = one_tool_room()
  add_tray(edit room, "hip", :dirty)
  add_tray(edit room, "knee", :sterile)
  add_operation(edit room, "A", ["hip", "knee"], 50, latest_start)
  room
}

test "an operation waits for its last tray, and so the others come back late too" {
  var room = room_with_a_late_hip_tray()
  book(edit room, "knee", 220)
  report = plan(room)
  expect outcomes(room) == ["A started at 100 [], hip 50..100"]
  expect issues(report) == [(0, 0, 100), (1, 1, 100), (2, 1, 260)]
  expect report.delays.map(delay => (delay.booking, delay.setbacks))
    == [(0, []), (1, []), (2, [Setback { at: 100, tray: 1, cause: :issued_late(1) }])]

  room.operations = []
  expect issues(plan(room)) == [(1, 1, 50), (0, 0, 100), (2, 1, 220)]
}

test "a waiting operation holds no tray, and may start as late as its latest start" {
  var room = room_with_a_late_hip_tray(each(1_000, 220))
  book(edit room, "knee", 60)
  expect issues(plan(room)) == [(2, 1, 60), (0, 0, 220), (1, 1, 220)]
  expect outcomes(room) == ["A started at 220 [], hip 50..61, hip+knee 61..100, knee 100..220"]
}

test "an operation that can't start by its latest start is cancelled, and gets no tray" {
  var room = room_with_a_late_hip_tray(219)
  book(edit room, "knee", 60)
  report = plan(room)
  expect outcomes(room) == ["A cancelled at 219 [], hip 50..61, hip+knee 61..100, knee 100..220"]
  expect issues(report) == [(2, 1, 60)] and history(report, 0).ends_with("ready 100")
  expect report.delays.map(delay => (delay.booking, delay.issue)) == [(0, none), (1, none)]
}

test "a recall reaches a tray whose operation is waiting" {
  var room = one_tool_room()
  add_tray(edit room, "hip", :dirty)
  add_tray(edit room, "knee", :washed)
  add_operation(edit room, "A", ["hip", "knee"], 80)
  fail_test(edit room, 1, 60)
  report = plan(room)
  expect history(report, 1).contains("ready 70, dirty 110")
  expect report.recalls.map(each => (each.at, each.trays, each.used_by)) == [(110, [1], [])]
  expect outcomes(room) == ["A started at 210 [], hip 80..110, knee 110..210"]
  expect report.delays.map(delay => delay.setbacks)
    == [[], [Setback { at: 110, tray: 1, cause: :recalled(0) }]]
}

test "no tray lends to another for the same operation, which isn't cancelled early" {
  var room = one_tool_room()
  room.recipes[1].tools[0] = each("clamp", "saw")
  add_tray(edit room, "hip", :washed, without: ["clamp"])
  add_tray(edit room, "knee", :washed)
  add_operation(edit room, "A", ["hip", "knee"], 70, latest_start: 300)
  report = plan(room)
  expect report.borrowings.is_empty() and report.issues.is_empty()
  expect outcomes(room) == ["A cancelled at 300 [], hip 70..301"]
}

test "an operation takes the turn of its first booking, wherever it's listed itself" {
  var room = one_tool_room()
  add_tray(edit room, "hip", :sterile)
  add_tray(edit room, "knee", :sterile)
  for (operation, recipe) in [("A", "hip"), ("B", "knee"), ("A", "knee"), ("B", "hip")] {
    room.bookings.push(Booking { operation, recipe, needed_at: 0, minutes: 60 })
  }

  names = each(["A", "B"], ["B", "A"])
  room.operations = names.map(name => Operation { name, latest_start: 1_000 })
  expect outcomes(room).sorted()
    == ["A started at 0 []", "B started at 200 [], knee+hip 0..160, knee 160..200"]
}

test "an operation that books a recipe twice waits for two trays" {
  var room = one_tool_room()
  add_tray(edit room, "hip", :dirty)
  add_tray(edit room, "hip", :sterile)
  add_operation(edit room, "A", ["hip", "hip"], 0)
  expect issues(plan(room)) == [(0, 1, 100), (1, 0, 100)]
}

test "a cancelled operation counts on no tray, so its tray lends from that minute" {
  var room = room_with_one_clamp()
  add_operation(edit room, "A", ["knee", "hand"], 50, latest_start: 300)
  book(edit room, "hip", 200)
  expect plan(room).borrowings.map(each => (each.at, each.lender)) == [(300, 1)]
}

test "an operation that's cancelled as it falls due has that minute's setbacks" {
  var room = one_tool_room()
  add_tray(edit room, "hip", :washed, without: ["clamp"])
  add_operation(edit room, "A", ["hip"], 0, latest_start: 0)
  expect outcomes(room) == ["A cancelled at 0 [], hip 0..1"]
  expect plan(room).delays[0].setbacks
    == [Setback { at: 0, tray: 0, cause: :lacked(Shortage { tool: "clamp", origin: :start }) }]
}

import ./rooms {
  add_operation, add_tray, book, fail_test, history, issues, leave_unopened, one_tool_room,
  outcomes, room_with_one_clamp,
}
import /src/report { Recall, Setback }
import /src/room { Room }
import /trays { plan }

fn book_standby(edit room: Room, recipe: Str, needed_at: Int) {
  book(edit room, recipe, needed_at)
  leave_unopened(edit room)
}

test "an unopened tray goes straight to the shelf, and may be issued in that minute" {
  var room = one_tool_room()
  add_tray(edit room, "hip", :sterile)
  book_standby(edit room, "hip", 0)
  book(edit room, "hip", 60)
  report = plan(room)
  expect issues(report) == [(0, 0, 0), (1, 0, 60)] and report.delays.is_empty()
  expect history(report, 0).starts_with("ready 0, in_use 0, ready 60, in_use 60, dirty 120")
  expect report.loads.map(load => (load.machine, load.start)) == [(0, 120), (1, 160)]

  room.bookings[0].is_unopened = false
  expect issues(plan(room)) == [(0, 0, 0), (1, 0, 160)]
}

test "an unopened tray's next issue names the same load" {
  var room = one_tool_room()
  add_tray(edit room, "hip", :dirty)
  book_standby(edit room, "hip", 100)
  book(edit room, "hip", 200)
  report = plan(room)
  expect report.issues.map(issue => (issue.at, issue.load)) == [(100, 1), (200, 1)]
  expect report.loads.map(load => (load.machine, load.start))
    == [(0, 0), (1, 40), (0, 260), (1, 300)]
}

test "an unopened tray's time on the shelf counts from its return" {
  var room = one_tool_room()
  for _ in 0..2 { add_tray(edit room, "hip", :sterile) }
  book_standby(edit room, "hip", 10)
  book(edit room, "hip", 100)
  book(edit room, "hip", 110)
  report = plan(room)
  expect issues(report) == [(0, 0, 10), (1, 1, 100), (2, 0, 110)]
  expect history(report, 0).starts_with("ready 0, in_use 10, ready 70, in_use 110")
}

test "a theatre waits for an unopened tray as for any other" {
  var room = one_tool_room()
  add_tray(edit room, "hip", :sterile)
  add_tray(edit room, "knee", :sterile)
  add_operation(edit room, "A", ["hip", "knee"], 0, theatre: "1", turnover_minutes: 15)
  leave_unopened(edit room)
  room.bookings[1].minutes = 30
  add_operation(edit room, "B", ["knee"], 40, theatre: "1")
  expect history(plan(room), 1).starts_with("ready 0, in_use 0, ready 30, in_use 75")
  expect outcomes(room) == ["A started at 0 []", "B started at 75 [], A 40..75"]

  room.bookings[1].minutes = 90
  expect outcomes(room) == ["A started at 0 []", "B started at 105 [], A 40..105"]
}

test "an unopened tray that went out late passes its borrowings on" {
  var room = room_with_one_clamp()
  book(edit room, "hip", 70)
  book_standby(edit room, "knee", 200)
  book(edit room, "knee", 270)
  report = plan(room)
  expect report.borrowings.map(each => (each.at, each.borrower)) == [(0, 0), (160, 1)]
  expect report.delays.map(delay => (delay.booking, delay.issue?.at, delay.borrowings))
    == [(1, 230, [0]), (2, 290, [0])]
  expect report.delays[1].setbacks == [Setback { at: 230, tray: 1, cause: :issued_late(1) }]
}

test "an unopened tray may be opened to lend in the minute that it comes back" {
  var room = room_with_one_clamp()
  book_standby(edit room, "knee", 0)
  book(edit room, "hip", 70)
  report = plan(room)
  expect report.borrowings.map(each => (each.at, each.lender, each.opened)) == [(60, 1, true)]
  expect history(report, 1).starts_with("ready 0, in_use 0, ready 60, dirty 60, washing 60")
  expect issues(report) == [(0, 1, 0), (1, 0, 130)]

  room.bookings[0].is_unopened = false
  expect issues(plan(room)) == [(0, 1, 0), (1, 0, 160)]
}

// Load 1 sterilizes the hip tray from 40 to 80. It's out on standby from 100 to 160, and is needed
// again at 200.
fn room_whose_test_fails_at(minute: Int) -> Room {
  var room = one_tool_room()
  add_tray(edit room, "hip", :dirty)
  book_standby(edit room, "hip", 100)
  book(edit room, "hip", 200)
  fail_test(edit room, 1, minute - 80)
  room
}

test "an unopened tray is recalled as it comes back, if its load failed while it was out" {
  read_at = each(101, 159)
  report = plan(room_whose_test_fails_at(read_at))
  expect history(report, 0).contains("in_use 100, dirty 160, washing 160")
  expect report.issues.map(issue => (issue.at, issue.load)) == [(100, 1), (260, 3)]
  expect report.recalls == [Recall { at: read_at, load: 1, trays: [0], used_by: [] }]
  expect report.delays[0].setbacks == [Setback { at: 160, tray: 0, cause: :recalled(0) }]
}

test "an unopened tray that's back on the shelf is recalled like any other" {
  read_at = each(160, 161, 200)
  report = plan(room_whose_test_fails_at(read_at))
  expect history(report, 0).contains("in_use 100, ready 160, dirty {read_at}, washing {read_at}")
  expect report.recalls == [Recall { at: read_at, load: 1, trays: [0], used_by: [] }]
  expect report.delays[0].setbacks == [Setback { at: read_at, tray: 0, cause: :recalled(0) }]
}

test "a recall names the booking that opened a tray, and not one that only had it on standby" {
  read_at = each(201, 260, 900)
  expect plan(room_whose_test_fails_at(read_at)).recalls
    == [Recall { at: read_at, load: 1, trays: [], used_by: [1] }]
}

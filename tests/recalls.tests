import ./rooms { add_tray, book, fail_test, history, issues, small_room }
import /src/report { Recall }
import /src/room { Policy, Room }
import /trays { plan }

// Load 0 sterilizes a hip, a knee and a hand tray from 30 to 70, and they're cool at 90.
fn room_whose_first_load_fails(read_after_minutes: Int) -> Room {
  var room = small_room()
  room.policy = Policy { fill_percent: 75, max_wait_minutes: 30 }
  for recipe in ["hip", "knee", "hand"] { add_tray(edit room, recipe, :washed) }
  fail_test(edit room, 1, read_after_minutes)
  room
}

test "unused trays are recalled, and a booking that used one is named" {
  var room = room_whose_first_load_fails(50)
  book(edit room, "hip", 100)
  book(edit room, "knee", 500)
  report = plan(room)
  expect report.recalls == [Recall { at: 120, load: 0, trays: [1, 2], used_by: [0] }]
  expect history(report, 1).contains("ready 90, dirty 120, washing")
  expect report.issues[1].at == 500 and report.issues[1].load != 0
}

test "trays that are still cooling are recalled" {
  expect plan(room_whose_first_load_fails(0)).recalls
    == [Recall { at: 70, load: 0, trays: [0, 1, 2], used_by: [] }]
}

test "a test is read before a tray is issued in the same minute" {
  var room = room_whose_first_load_fails(50)
  book(edit room, "hip", 120)
  report = plan(room)
  expect report.recalls[0].used_by.is_empty() and issues(report) == [(0, 0, 220)]
}

test "a tray that has been through a later load isn't recalled" {
  var room = room_whose_first_load_fails(1_000)
  book(edit room, "hip", 100)
  book(edit room, "hip", 900, minutes: 1)
  report = plan(room)
  expect report.recalls == [Recall { at: 1_070, load: 0, trays: [1, 2], used_by: [0] }]
  expect history(report, 0).ends_with("ready 1061")
}

test "a tray is recalled again if its next load fails too" {
  var room = room_whose_first_load_fails(0)
  fail_test(edit room, 2, 0)
  fail_test(edit room, 99, 0)
  report = plan(room)
  expect report.recalls.map(recall => (recall.at, recall.trays.size)) == [(70, 3), (170, 3)]
  expect history(report, 0).ends_with("ready 290")
}

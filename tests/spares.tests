import ./random_rooms { quiet_room }
import ./rooms { add_instrument, add_tray, book, clamp_room, damage, issues, recipe, small_room }
import /src/room { Recipe, Room }
import /src/stock { SlotId, Transfer }
import /trays { plan }

// The one hip tray comes back at 60 without its saw, and is needed again at 100.
fn room_with_damage(repair_minutes: Int?) -> Room {
  var room = small_room()
  add_tray(edit room, "hip", :sterile)
  book(edit room, "hip", 0)
  damage(edit room, "saw", repair_minutes)
  book(edit room, "hip", 100)
  room
}

test "a tray waits for its damaged tool to be repaired" {
  report = plan(room_with_damage(200))
  expect issues(report) == [(0, 0, 0), (1, 0, 330)]
  expect report.transfers == [
    Transfer { at: 60, instrument: 1, to: :in_repair },
    Transfer { at: 260, instrument: 1, to: :spare },
    Transfer { at: 260, instrument: 1, to: :in_tray(SlotId { tray: 0, slot: 1 }) },
  ]
}

test "a lost tool is replaced only by a spare of the same tool" {
  var room = room_with_damage(none)
  add_instrument(edit room, "clamp")
  expect issues(plan(room)) == [(0, 0, 0)]

  add_instrument(edit room, "saw")
  report = plan(room)
  expect issues(report) == [(0, 0, 0), (1, 0, 160)]
  expect report.places[1..] == [:lost, :spare, :in_tray(SlotId { tray: 0, slot: 1 })]
}

test "a tray takes no spares until there are enough to complete it" {
  var room = small_room()
  add_tray(edit room, "hand", :washed, without: ["hook"])
  add_instrument(edit room, "hook")
  expect plan(room).transfers.is_empty()

  add_instrument(edit room, "hook")
  expect plan(room).assemblies.size == 1
}

test "the spare that has been on the rack longest is taken first" {
  var room = room_with_damage(10)
  add_instrument(edit room, "saw")
  expect plan(room).transfers[2]
    == Transfer { at: 90, instrument: 2, to: :in_tray(SlotId { tray: 0, slot: 1 }) }
}

test "the last spare goes to the tray that's needed first" {
  var room = small_room()
  for recipe in ["hip", "knee"] { add_tray(edit room, recipe, :washed, without: ["clamp"]) }
  add_instrument(edit room, "clamp")
  book(edit room, "knee", 500)
  expect issues(plan(room)) == [(0, 1, 500)]
}

test "a tray that nobody has booked leaves the last spare for one that's still being washed" {
  var room = small_room()
  add_tray(edit room, "hip", :dirty, without: ["clamp"])
  add_tray(edit room, "knee", :washed, without: ["clamp"])
  add_instrument(edit room, "clamp")
  book(edit room, "hip", 200)
  expect issues(plan(room)) == [(0, 0, 200)]
}

test "a tray that's needed next week leaves a repaired tool for one that's needed today" {
  var room = small_room()
  add_tray(edit room, "hip", :sterile)
  add_tray(edit room, "knee", :washed, without: ["clamp"])
  book(edit room, "knee", 9_000)

  // The hip tray is washed from 60 to 90. Its clamp is back at 70, and its saw at 120.
  book(edit room, "hip", 0)
  damage(edit room, "clamp", 10)
  damage(edit room, "saw", 60)
  book(edit room, "hip", 200)
  expect issues(plan(room)) == [(1, 0, 0), (2, 0, 200)]

  // Nor does it have to be opened to give the clamp back.
  room.policy.may_borrow = true
  expect plan(room).borrowings.all(borrowing => not borrowing.opened or borrowing.lender == 0)
}

test "a tray gives way only until its deadline, and only by as many spares as are lacking" {
  var room = small_room()
  add_tray(edit room, "hip", :washed, without: ["clamp", "saw"])
  add_tray(edit room, "knee", :washed, without: ["clamp"])
  add_instrument(edit room, "clamp")
  book(edit room, "hip", 200)
  book(edit room, "knee", 500)

  // The room owns a saw, but the hip tray may not borrow it.
  room.recipes.push(recipe("toe", ["saw"]))
  add_tray(edit room, "toe", :sterile)
  expect plan(room).assemblies[0].start == 430 and issues(plan(room)) == [(1, 1, 500)]

  add_instrument(edit room, "clamp")
  expect plan(room).assemblies[0].start == 0 and issues(plan(room)) == [(1, 1, 500)]
}

test "an incomplete tray leaves the last spare if its recipe's bookings all have complete trays" {
  var room = clamp_room()
  room.policy.may_borrow = false
  add_instrument(edit room, "clamp")
  add_tray(edit room, "hip", :sterile)
  add_tray(edit room, "hip", :washed, without: ["clamp"])
  add_tray(edit room, "knee", :dirty, without: ["clamp"])
  book(edit room, "hip", 100)
  book(edit room, "knee", 300)
  report = plan(room)
  expect report.transfers
    == [Transfer { at: 30, instrument: 0, to: :in_tray(SlotId { tray: 2, slot: 0 }) }]
  expect report.delays.is_empty()
}

fn unfilled(room: Room) -> List<Int> {
  plan(room).delays.filter(delay => delay.issue is none).map(delay => delay.booking)
}

test "an empty tray that's needed much later, or never, costs no other booking its tray" {
  for seed in 0..1_000 {
    var room = quiet_room(u32(seed))
    before = unfilled(room)
    later = room.bookings.size
    room.recipes.push(Recipe { ..room.recipes[0], name: "later", tools: ["tool 0"] })
    add_tray(edit room, "later", :washed, without: ["tool 0"])
    expect unfilled(room) == before

    book(edit room, "later", 100_000)
    expect unfilled(room).filter(booking => booking != later) == before
  }
}

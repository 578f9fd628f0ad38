import ./random_rooms { quiet_room }
import ./rooms { add_instrument, add_tray, book, history, issues, small_room }
import /src/room { Condition, Policy, Room, Shift }
import /trays { plan }

expect plan(Room {}).moves.is_empty()

test "a used tray is washed, assembled, sterilized and cooled before it's issued again" {
  var room = small_room()
  add_tray(edit room, "hip", :sterile)
  book(edit room, "hip", 100)
  book(edit room, "hip", 10)
  report = plan(room)
  expect issues(report) == [(1, 0, 10), (0, 0, 170)]
  expect history(report, 0).starts_with(
    "ready 0, in_use 10, dirty 70, washing 70, washed 100, assembling 100, packed 110, "
      + "sterilizing 110, cooling 150, ready 170, in_use 170, dirty 230"
  )
}

test "a tray that needs no cooling is issued as its cycle ends" {
  var room = small_room()
  room.recipes[0].cooling_minutes = 0
  add_tray(edit room, "hip", :washed)
  book(edit room, "hip", 0)
  expect issues(plan(room)) == [(0, 0, 50)]
}

test "an incomplete tray is never issued" {
  var room = small_room()
  add_tray(edit room, "hip", :dirty, without: ["saw"])
  book(edit room, "hip", 500)
  report = plan(room)
  expect report.issues.is_empty() and history(report, 0) == "dirty 0, washing 0, washed 30"
}

test "the tray that has been on the shelf longest goes first" {
  var room = small_room()
  add_tray(edit room, "hip", :dirty)
  add_tray(edit room, "hip", :sterile)
  book(edit room, "hip", 500)
  book(edit room, "hip", 500)
  expect issues(plan(room)) == [(0, 1, 500), (1, 0, 500)]
}

test "the tray that's needed first is assembled first" {
  var room = small_room()
  for recipe in ["hip", "knee", "hand"] { add_tray(edit room, recipe, :washed) }
  book(edit room, "knee", 900)
  book(edit room, "hand", 800)
  expect plan(room).assemblies.map(job => (job.tray, job.start))[..3] == [(2, 0), (1, 10), (0, 20)]
}

test "work starts only during a shift, and an assembly has to end within it" {
  var room = small_room()
  room.shifts = [
    Shift { worker: "Bo", start: 200, end: 211 },
    Shift { worker: "Ann", start: 5, end: 44 },
  ]
  add_tray(edit room, "hip", :dirty)
  expect history(plan(room), 0)
    == "dirty 0, washing 5, washed 35, assembling 200, packed 210, sterilizing 210, cooling 250, ready 270"
}

test "two workers assemble at once, and the one who leaves first is asked first" {
  var room = small_room()
  room.shifts.push(Shift { worker: "Bo", start: 0, end: 15 })
  for _ in 0..4 { add_tray(edit room, "hip", :washed) }
  expect plan(room).assemblies.map(job => (job.shift, job.start))
    == [(1, 0), (0, 0), (0, 10), (0, 20)]
}

test "a partly empty machine waits for company, but not past a deadline" {
  var room = small_room()
  room.policy = Policy { fill_percent: 100, max_wait_minutes: 1_000 }
  add_tray(edit room, "hip", :dirty)
  add_tray(edit room, "knee", :sterile)
  book(edit room, "knee", 0)
  book(edit room, "hip", 300)
  report = plan(room)
  expect issues(report) == [(0, 1, 0), (1, 0, 300)]
  expect report.loads[0].trays == [0, 1] and report.loads[0].start == 200
  expect report.loads[0].reason == :deadline and report.loads[0].used == 2
}

test "a booking counts on the tray that's nearest to the shelf, and not on one that's in use" {
  var room = small_room()
  room.policy = Policy { fill_percent: 100, max_wait_minutes: 1_000 }
  add_tray(edit room, "hip", :dirty)
  add_tray(edit room, "hip", :sterile)
  book(edit room, "hip", 0, minutes: 1_000)
  book(edit room, "hip", 300)
  expect issues(plan(room)) == [(0, 1, 0), (1, 0, 300)]

  add_tray(edit room, "hip", :washed)
  expect issues(plan(room)) == [(0, 1, 0), (1, 2, 300)]
}

test "a tray that takes longer to cool is assembled before one that's needed a little sooner" {
  var room = small_room()
  room.recipes[1].cooling_minutes = 100
  for recipe in ["hip", "knee"] { add_tray(edit room, recipe, :washed) }
  book(edit room, "hip", 800)
  book(edit room, "knee", 810)
  expect plan(room).assemblies[0].tray == 1
}

test "each machine goes by its own step's deadline" {
  // Only one tray fits at a time. The knee tray is needed later, but takes longer to assemble.
  for condition in [Condition.dirty, Condition.washed] {
    var room = small_room()
    room.policy = Policy { fill_percent: 100, max_wait_minutes: 1_000 }
    for edit recipe in room.recipes { recipe.size = 3 }
    room.recipes[1].assembly_minutes = 50
    for recipe in ["hip", "knee"] { add_tray(edit room, recipe, condition) }
    book(edit room, "hip", 800)
    book(edit room, "knee", 810)
    expect plan(room).loads[0].trays == if condition == :dirty { [1] } else { [0] }
  }
}

test "a tie goes to the booking that's listed first, or else to the tray that has waited longest" {
  var room = small_room()
  room.shifts[0].start = 100
  room.shifts.push(Shift { worker: "Bo", start: 0, end: 1 })
  add_tray(edit room, "hip", :dirty)
  add_tray(edit room, "knee", :washed)
  expect plan(room).assemblies[0].tray == 1

  for recipe in ["hip", "knee"] { book(edit room, recipe, 500) }
  expect plan(room).assemblies[0].tray == 0
}

test "a tray that a spare would complete is washed in time, though a stuck one is nearer the shelf" {
  var room = small_room()
  room.policy = Policy { fill_percent: 100, max_wait_minutes: 1_000 }
  add_tray(edit room, "hip", :washed, without: ["clamp"])
  add_tray(edit room, "hip", :dirty, without: ["saw"])
  add_instrument(edit room, "saw")
  book(edit room, "hip", 200)
  expect issues(plan(room)) == [(0, 1, 200)]
}

fn late_bookings(room: Room) -> List<Int> { plan(room).delays.map(delay => delay.booking) }

test "waiting for a full load makes no booking late, if nothing competes with it" {
  set_time_limit(120s)
  for seed in 0..5_000 {
    var room = quiet_room(u32(seed))
    recipe = room.recipes[0].name
    room.bookings.retain(booking => booking.recipe == recipe)
    for tool in copy room.recipes[0].tools.first_items(1) { add_instrument(edit room, tool) }
    patient = Policy { fill_percent: 100, max_wait_minutes: 10_000 }
    expect late_bookings(Room { ..room, policy: patient }) == late_bookings(room)
  }
}

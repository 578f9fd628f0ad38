import ./lookups { minutes_of }
import ./random_rooms { quiet_room }
import ./rooms { add_instrument, add_tray, book, clamp_room, history, issues }
import /src/report { Borrowing }
import /src/room { Policy, Program, Room, Shift }
import /trays { plan }

// Hip tray 0 is washed but has no clamp, hip tray 1 is complete but dirty, and a knee tray is
// sterile. The first could be ready at 70, and the second at 100.
fn room_with_two_hip_trays(needed_at: Int) -> Room {
  var room = clamp_room()
  add_tray(edit room, "hip", :washed, without: ["clamp"])
  add_tray(edit room, "hip", :dirty)
  add_tray(edit room, "knee", :sterile)
  book(edit room, "hip", needed_at)
  room
}

// Returns the minute, the borrower and the booking of each borrowing.
fn borrowed_for(room: Room) -> List<(Int, Int, Int)> {
  plan(room).borrowings.map(each => (each.at, each.borrower, each.booking))
}

test "a washed tray stands in for a complete one that can't be ready in time" {
  report = plan(room_with_two_hip_trays(70))
  expect report.borrowings == [
    Borrowing {
      at: 0,
      instrument: 1,
      lender: 2,
      borrower: 0,
      booking: 0,
      opened: true,
      origin: :start,
    },
  ]
  expect issues(report) == [(0, 0, 70)] and report.delays.is_empty()
}

test "the complete tray goes if it's in time, if no tray can lend, or if borrowing is off" {
  var no_lender = room_with_two_hip_trays(70)
  no_lender.trays.truncate(2)
  no_lender.instruments.truncate(1)
  for room in [
    room_with_two_hip_trays(100),
    no_lender,
    Room { ..room_with_two_hip_trays(70), policy: Policy {} },
  ] {
    expect borrowed_for(room).is_empty() and issues(plan(room)) == [(0, 1, 100)]
  }

  expect borrowed_for(room_with_two_hip_trays(99)) == [(29, 0, 0)]
}

// Hip tray 1 comes back at 10, but a hand tray has the washer until 100. It's needed again at 130,
// so after 30 it can't be in time.
fn room_with_a_busy_washer() -> Room {
  var room = room_with_two_hip_trays(130)
  room.trays[1].condition = :sterile
  book(edit room, "hip", 0, minutes: 10)
  room.programs.push(Program { name: "long wash", minutes: 100 })
  room.machines[0].programs.push("long wash")
  room.recipes[2].tools = ["hook"]
  room.recipes[2].wash_program = "long wash"
  add_tray(edit room, "hand", :dirty)
  room
}

test "a tray stands in once a queue has made the complete one late, and borrows at its deadline" {
  room = room_with_a_busy_washer()
  expect plan(room).borrowings.map(each => (each.at, each.lender, each.borrower)) == [(60, 2, 0)]
  expect issues(plan(room)) == [(1, 1, 0), (0, 0, 130)]
}

test "a margin brings the borrowing forward, but not into the complete tray's last chance" {
  var room = room_with_a_busy_washer()
  room.policy.margin_minutes = 10
  expect borrowed_for(room) == [(40, 0, 0)]
  room.policy.margin_minutes = 25
  expect borrowed_for(room) == [(31, 0, 0)]
}

test "the shifts can be what keeps the complete tray from being in time" {
  var room = room_with_two_hip_trays(500)
  room.shifts = [Shift { worker: "Ann", start: 0, end: 41 }]
  expect borrowed_for(room).is_empty() and issues(plan(room)) == [(0, 1, 500)]

  // Nobody would be there to start its sterilizer.
  room.shifts[0].end = 40
  expect borrowed_for(room) == [(29, 0, 0)] and issues(plan(room)) == [(0, 0, 500)]
}

test "a stand-in takes a spare before a tray that's needed later" {
  var room = room_with_two_hip_trays(80)
  add_tray(edit room, "hand", :washed, without: ["clamp"])
  add_instrument(edit room, "clamp")
  book(edit room, "hand", 900)
  expect plan(room).assemblies[0].tray == 0 and issues(plan(room))[0] == (0, 0, 80)
  expect borrowed_for(room).all(each => each.1 != 0)
}

test "one tray stands in for one booking, and the earliest goes first" {
  var room = room_with_two_hip_trays(90)
  add_tray(edit room, "hip", :dirty)
  add_tray(edit room, "knee", :sterile)
  book(edit room, "hip", 80)
  room.machines.push(room.machines[1])
  room.machines[2].name = "sterilizer 2"
  expect borrowed_for(room) == [(10, 0, 1)]

  add_tray(edit room, "hip", :washed, without: ["clamp"])
  expect borrowed_for(room) == [(10, 0, 1), (20, 5, 0)] and plan(room).delays.is_empty()
}

test "the complete tray keeps its deadlines until the stand-in is completed" {
  var room = room_with_two_hip_trays(90)
  room.policy = Policy { fill_percent: 100, max_wait_minutes: 500, may_borrow: true }
  expect history(plan(room), 1).starts_with("dirty 0, washing 0")

  // Here the stand-in is completed at once.
  room.bookings[0].needed_at = 70
  expect history(plan(room), 1).starts_with("dirty 0, washing 500")
}

test "a stand-in keeps its tools from a tray whose booking comes later" {
  var room = room_with_two_hip_trays(90)
  room.recipes[0].tools.push("saw")
  for tray in ["hip 0", "hip 1"] { add_instrument(edit room, "saw", "{tray}") }
  room.recipes[2].tools = ["saw"]
  room.recipes[2].cooling_minutes = 50
  add_tray(edit room, "hand", :washed, without: ["saw"])
  book(edit room, "hand", 100)
  expect borrowed_for(room)[0] == (20, 0, 0) and issues(plan(room))[0] == (0, 0, 90)
}

test "one more dirty tray makes no booking late, and nothing is borrowed if it can be in time" {
  set_time_limit(120s)
  var saved_by_borrowing = 0
  for seed in 0..1_000 {
    for needed_at in 10..80 by 5 {
      var room = Room { ..quiet_room(u32(seed)), bookings: [] }
      recipe = room.recipes[0]
      book(edit room, recipe.name, needed_at)
      add_tray(
        edit room,
        recipe.name,
        :washed,
        without: recipe.tools.first_items(1).map(tool => tool[..]),
      )
      room.policy.may_borrow = true
      without_it = plan(room)

      add_tray(edit room, recipe.name, :dirty)
      with_it = plan(room)
      expect with_it.delays.size <= without_it.delays.size
      if with_it.borrowings.is_empty() { continue }

      cycles = minutes_of(room, recipe.wash_program) + minutes_of(room, recipe.sterilize_program)
      expect needed_at < cycles + recipe.assembly_minutes + recipe.cooling_minutes
      if with_it.delays.is_empty() { saved_by_borrowing += 1 }
    }
  }

  expect saved_by_borrowing > 100
}

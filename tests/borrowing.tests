import ./rooms {
  add_instrument, add_tray, book, borrowings, damage, history, issues, recipe,
  room_short_of_a_clamp,
}
import /src/report { Borrowing }
import /src/room { Policy, Room }
import /trays { plan }

test "a sterile tray is opened at the borrower's deadline, and goes back to be washed" {
  var room = room_short_of_a_clamp()
  add_tray(edit room, "knee", :sterile)
  report = plan(room)
  expect report.borrowings == [
    Borrowing {
      at: 130,
      instrument: 1,
      lender: 1,
      borrower: 0,
      booking: 0,
      opened: true,
      origin: :start,
    },
  ]
  expect issues(report) == [(0, 0, 200)]
  expect history(report, 1) == "ready 0, dirty 130, washing 130, washed 160"
}

test "nothing is borrowed if the policy forbids it, or no booking needs the tray" {
  var room = room_short_of_a_clamp()
  add_tray(edit room, "knee", :sterile)
  expect borrowings(Room { ..room, bookings: [] }).is_empty()
  room.policy.may_borrow = false
  expect borrowings(room).is_empty()
}

test "a repair that's done by the deadline saves opening a tray" {
  var room = room_short_of_a_clamp()
  add_tray(edit room, "knee", :sterile)
  add_tray(edit room, "hand", :sterile)
  book(edit room, "hand", 0)
  damage(edit room, "clamp", 70)
  expect borrowings(room).is_empty() and issues(plan(room)).has((0, 0, 200))
}

test "the lender is the tray that's needed last" {
  var room = room_short_of_a_clamp()
  add_tray(edit room, "knee", :sterile)
  add_tray(edit room, "hand", :sterile)
  book(edit room, "knee", 900)
  expect borrowings(room)[0] == (130, 2, 0)
  book(edit room, "hand", 800)
  expect borrowings(room)[0] == (130, 1, 0)
}

test "a tray that's open already lends before a sealed one, and isn't washed again" {
  var room = room_short_of_a_clamp()
  add_tray(edit room, "knee", :sterile)
  add_tray(edit room, "knee", :washed, without: ["drill"])
  report = plan(room)
  expect report.borrowings.map(each => (each.lender, each.opened)) == [(2, false)]
  expect history(report, 2) == "washed 0"
}

test "a tray isn't opened unless there's time to process it again" {
  var room = room_short_of_a_clamp()
  add_tray(edit room, "knee", :sterile)
  book(edit room, "knee", 231)
  expect borrowings(room)[0] == (130, 1, 0)

  // It now lends only when it has been used and washed.
  room.bookings[1].needed_at = 230
  expect borrowings(room) == [(320, 1, 0)] and issues(plan(room)) == [(1, 1, 230), (0, 0, 390)]
}

test "one opening can lend two tools, together with a spare" {
  var room = room_short_of_a_clamp()
  room.bookings = []
  add_tray(edit room, "hand", :washed, without: ["clamp", "hook"])
  room.recipes[1].tools = ["hook", "clamp", "hook"]
  add_tray(edit room, "knee", :sterile)
  add_instrument(edit room, "hook")
  book(edit room, "hand", 200)
  expect borrowings(room) == [(130, 2, 1), (130, 2, 1)] and issues(plan(room)) == [(0, 1, 200)]
}

test "no tray is opened for a borrower that would still be incomplete" {
  var room = room_short_of_a_clamp()
  room.instruments = []
  add_tray(edit room, "knee", :sterile)
  expect borrowings(room).is_empty()
}

test "two trays that are needed in the same minute don't pass a tool back and forth" {
  var room = room_short_of_a_clamp()
  add_tray(edit room, "knee", :washed, without: ["drill"])
  book(edit room, "knee", 200)
  room.recipes[1].tools = ["clamp", "saw"]
  expect borrowings(room) == [(130, 1, 0), (290, 0, 1), (290, 0, 1)]
}

test "one missing clamp leaves each tray incomplete in turn" {
  var room = room_short_of_a_clamp()
  add_tray(edit room, "knee", :sterile)
  add_tray(edit room, "hand", :sterile)
  book(edit room, "hand", 0, minutes: 150)
  book(edit room, "knee", 325)
  book(edit room, "hand", 600)

  // The knee tray's deadline is 255, but the hand tray is too hot to open until 260.
  expect borrowings(room) == [(130, 1, 0), (260, 2, 1), (530, 0, 2)]
  expect plan(room).borrowings.map(each => each.origin) == [:start, :lent(0), :lent(1)]
}

test "a tray that can never be completed lends, however early its booking is" {
  var room = room_short_of_a_clamp()
  add_tray(edit room, "knee", :washed, without: ["drill"])
  book(edit room, "knee", 0)
  expect borrowings(room) == [(130, 1, 0)]

  // The same holds if its last drill is lost during the plan.
  room = room_short_of_a_clamp()
  add_tray(edit room, "knee", :sterile)
  book(edit room, "knee", 0)
  damage(edit room, "drill", none)
  book(edit room, "knee", 100)
  expect borrowings(room) == [(130, 1, 0)]
  expect plan(room).delays.map(delay => delay.booking) == [2]
}

test "a recipe that lists a tool twice can never be completed with one" {
  var room = room_short_of_a_clamp()
  add_tray(edit room, "hand", :washed, without: ["hook"])
  add_instrument(edit room, "hook")
  book(edit room, "hand", 0)
  expect borrowings(room) == [(130, 1, 0)]
}

test "a packed tray is opened like a sterile one, and only if there's time to process it again" {
  var room = room_short_of_a_clamp()
  room.policy = Policy { fill_percent: 100, max_wait_minutes: 1_000, may_borrow: true }
  add_tray(edit room, "knee", :washed)
  book(edit room, "knee", 231)
  expect history(plan(room), 1).starts_with("washed 0, assembling 0, packed 10, dirty 130")

  room.bookings[1].needed_at = 230
  expect issues(plan(room))[0] == (1, 1, 230) and borrowings(room)[0].0 > 230
}

test "a tray doesn't lend to one that's needed in the same minute but listed later" {
  var room = room_short_of_a_clamp()
  add_tray(edit room, "knee", :washed, without: ["drill"])
  book(edit room, "knee", 200)

  // The only drill is out until 1,000.
  room.recipes.push(recipe("skull", ["drill"]))
  add_tray(edit room, "skull", :sterile)
  book(edit room, "skull", 0, minutes: 1_000)
  expect borrowings(room)[0] == (130, 1, 0)

  room.bookings.swap(0, 1)
  expect borrowings(room)[0] == (1_030, 2, 1)
}

test "a borrowing names the booking that's counting on the borrower" {
  var room = room_short_of_a_clamp()
  add_tray(edit room, "hip", :sterile)
  add_tray(edit room, "knee", :sterile)
  book(edit room, "hip", 210)
  expect plan(room).borrowings.map(each => (each.at, each.booking)) == [(140, 1)]
}

test "a booking counts on the tray that has been on the shelf longest, so the other one lends" {
  var room = room_short_of_a_clamp()
  add_tray(edit room, "knee", :washed)
  add_tray(edit room, "knee", :sterile)
  book(edit room, "knee", 900)
  expect borrowings(room)[0] == (130, 1, 0)
}

import /tests/rooms {
  add_instrument, add_operation, add_tray, book, damage, fail_test, leave_unopened, small_room,
}

// Returns why a good room is refused after the change.
fn refusal(change: fn(edit Room)) -> Text {
  var given = small_room()
  add_tray(edit given, "hip", :sterile)
  book(edit given, "hip", 100)
  change(edit given)
  _ = Setup.new(given) catch e { return "{e.list}[{e.position}]: {e.message}" }
  "accepted"
}

test "instruments go into the slots for their tools, and the rest are spares" {
  var given = small_room()
  add_instrument(edit given, "hook")
  add_tray(edit given, "hand", :dirty, without: ["clamp"])
  setup = Setup.new(given)
  expect setup.trays == [Tray { recipe: 2, condition: :dirty, contents: [none, 1, 2] }]
  expect setup.instrument_tools.map(tool => setup.tool_names[tool]) == ["hook", "hook", "hook"]
  expect setup.recipes[2].times == Times { wash: 30, assembly: 10, sterilize: 40, cooling: 20 }
}

test "an empty room is accepted" { expect Setup.new(Room {}).trays.is_empty() }

test "names have to be present, unique and known" {
  expect refusal((edit r) => r.trays[0].name = "") == "trays[0]: it has no name"
  expect refusal((edit r) => r.instruments[1].name = "clamp 0")
    == `instruments[1]: "clamp 0" is listed twice`
  expect refusal((edit r) => r.bookings[0].recipe = "toe") == `bookings[0]: there's no recipe "toe"`
  expect refusal((edit r) => r.trays[0].recipe = "toe") == `trays[0]: there's no recipe "toe"`
  expect refusal((edit r) => r.instruments[0].tray = "x") == `instruments[0]: there's no tray "x"`
  expect refusal((edit r) => r.machines[1].programs.push("x"))
    == `machines[1]: there's no program "x"`
}

test "a blank line in a recipe is refused, and isn't a tool that its trays will never have" {
  expect refusal((edit r) => r.recipes[1].tools.push("")) == "recipes[1]: a tool has no name"
}

test "an instrument's tool and a shift's worker need a name, but a booking's label doesn't" {
  expect refusal((edit r) => add_instrument(edit r, "")) == "instruments[2]: its tool has no name"
  expect refusal((edit r) => r.shifts[0].worker = "") == "shifts[0]: its worker has no name"
  expect refusal((edit r) => r.bookings[0].operation = "") == "accepted"
}

test "numbers have to be in range" {
  expect refusal((edit r) => r.programs[2].minutes = 0)
    == "programs[2]: minutes must be from 1 to 2147483647, but is 0"
  expect refusal((edit r) => r.bookings[0].needed_at = max_number + 1)
    == "bookings[0]: needed at must be from 0 to 2147483647, but is 2147483648"
  expect refusal((edit r) => r.shifts[0].end = 0)
    == "shifts[0]: end must be from 1 to 2147483647, but is 0"
  expect refusal((edit r) => r.policy.fill_percent = 101)
    == "policy[0]: fill percent must be from 0 to 100, but is 101"
  expect refusal((edit r) => r.recipes[0].cooling_minutes = 0) == "accepted"
}

// Checks that a number is accepted at `low`, and refused by name just outside its range.
fn expect_range(what: Str, low: Int, set: fn(edit Room, Int)) {
  expect refusal((edit r) => set(edit r, low)) == "accepted"
  for number in [low - 1, max_number + 1] {
    expect refusal((edit r) => set(edit r, number))
      == "{what} must be from {low} to 2147483647, but is {number}"
  }
}

// A negative size would make room in a machine, and a negative time would cut a step short.
test "every number has both of its limits" {
  expect_range("programs[1]: minutes", 1, (edit r, n) => r.programs[1].minutes = n)
  expect_range("machines[1]: capacity", 1, (edit r, n) => r.machines[1].capacity = n)
  expect_range("recipes[1]: size", 1, (edit r, n) => r.recipes[1].size = n)
  expect_range("recipes[1]: assembly minutes", 1, (edit r, n) => r.recipes[1].assembly_minutes = n)
  expect_range("recipes[1]: cooling minutes", 0, (edit r, n) => r.recipes[1].cooling_minutes = n)
  expect_range("shifts[0]: start", 0, (edit r, n) => r.shifts[0].start = n)
  expect_range("shifts[0]: end", 1, (edit r, n) => r.shifts[0].end = n)
  expect_range("bookings[0]: needed at", 0, (edit r, n) => r.bookings[0].needed_at = n)
  expect_range("bookings[0]: minutes", 1, (edit r, n) => r.bookings[0].minutes = n)
  expect_range("bookings[0]: repair minutes", 0, (edit r, n) => damage(edit r, "saw", n))
  expect_range("failed tests[0]: cycle", 1, (edit r, n) => fail_test(edit r, n, 5))
  expect_range("failed tests[0]: read after minutes", 0, (edit r, n) => fail_test(edit r, 1, n))
  expect_range("policy[0]: max wait minutes", 0, (edit r, n) => r.policy.max_wait_minutes = n)
  expect_range("policy[0]: margin minutes", 0, (edit r, n) => r.policy.margin_minutes = n)
}

test "a tray holds only what its recipe lists, and all of that if it's sterile" {
  expect refusal((edit r) => add_instrument(edit r, "saw", "hip 0"))
    == `instruments[2]: tray "hip 0" has no place left for "saw"`
  expect refusal((edit r) => r.instruments[1].tray = none)
    == `trays[0]: it's marked sterile but lacks "saw"`
}

test "each recipe needs a washer and a sterilizer" {
  expect refusal((edit r) => r.recipes[1].size = 5)
    == "recipes[1]: no washer both runs its program and has room for it"
  expect refusal((edit r) => r.recipes[1].sterilize_program = "wash")
    == "recipes[1]: no sterilizer both runs its program and has room for it"
}

test "a worker's shifts may touch, but not overlap" {
  expect refusal((edit r) => r.shifts.insert(0, Shift { worker: "Ann", start: 9_999, end: 20_000 }))
    == `shifts[0]: "Ann" is already on another shift`
  expect refusal((edit r) => r.shifts.push(Shift { worker: "Ann", start: 10_000, end: 20_000 }))
    == "accepted"
}

test "an operation can damage only what its tray holds" {
  expect refusal((edit r) => damage(edit r, "hook", 5))
    == `bookings[0]: its tray has no "hook" left to damage`
  expect refusal((edit r) => {
    for _ in 0..2 { damage(edit r, "saw", none) }
  }) == `bookings[0]: its tray has no "saw" left to damage`

  expect refusal((edit r) => damage(edit r, "saw", -1))
    == "bookings[0]: repair minutes must be from 0 to 2147483647, but is -1"
}

test "a booking that's marked unopened can't damage or lose a tool" {
  expect refusal((edit r) => leave_unopened(edit r)) == "accepted"
  expect refusal((edit r) => {
    book(edit r, "hip", 0)
    leave_unopened(edit r)
    damage(edit r, "clamp", each(none, 0, 30))
  }) == "bookings[1]: it's marked unopened but has damage"
}

test "a failed test names one cycle of a sterilizer" {
  expect refusal((edit r) => fail_test(edit r, 0, 5))
    == "failed tests[0]: cycle must be from 1 to 2147483647, but is 0"
  expect refusal((edit r) => {
    for minutes in [5, 6] { fail_test(edit r, 1, minutes) }
  }) == "failed tests[1]: cycle 1 is listed twice"

  expect refusal((edit r) => {
    fail_test(edit r, 1, 5)
    r.failed_tests[0].sterilizer = "washer"
  }) == `failed tests[0]: "washer" isn't a sterilizer`
}

// The same, for a room that also lists A, which books two trays at 50.
fn refusal_with_a(change: fn(edit Room)) -> Text {
  refusal((edit r) => {
    add_operation(edit r, "A", ["hip", "knee"], 50, latest_start: 50, theatre: "1")
    change(edit r)
  })
}

test "a listed operation needs a name of its own, and so does its theatre" {
  expect refusal_with_a((edit _) => {}) == "accepted"
  expect refusal_with_a((edit r) => add_operation(edit r, "", ["hip"], 0))
    == "operations[1]: it has no name"
  expect refusal_with_a((edit r) => add_operation(edit r, "A", ["hip"], 50))
    == `operations[1]: "A" is listed twice`
  expect refusal_with_a((edit r) => r.operations[0].theatre = "")
    == "operations[0]: its theatre has no name"
}

test "a listed operation has bookings, which are due together and by its latest start" {
  expect refusal_with_a((edit r) => add_operation(edit r, "B", [], 0))
    == `operations[1]: "B" has no bookings`
  expect refusal_with_a((edit r) => r.bookings[2].needed_at = 60)
    == `operations[0]: the bookings of "A" are due at different times`
  expect refusal_with_a((edit r) => r.operations[0].latest_start = 49)
    == `operations[0]: the latest start of "A" is before it's due, at 50`
}

test "lone bookings with the same label may be due at different times" {
  expect refusal_with_a((edit r) => {
    r.bookings[2].needed_at = 60
    r.operations = []
  }) == "accepted"
}

test "a listed operation's numbers have both of their limits" {
  expect_range("operations[0]: latest start", 0, (edit r, n) => {
    add_operation(edit r, "A", ["hip"], 0, latest_start: n)
  })

  expect_range("operations[0]: turnover minutes", 0, (edit r, n) => {
    add_operation(edit r, "A", ["hip"], 0, turnover_minutes: n)
  })
}

// Small rooms for tests to build on, and short ways to read their reports.

import ./lookups { recipe_named }
import /src/report { Report }
import /src/room {
  Booking, Condition, Damage, FailedTest, Instrument, Machine, Operation, Program, Recipe, Room,
  Shift, Tray,
}
import /trays { plan }

// Has one washer, one sterilizer and one worker, but no trays. Processing a tray takes 30 minutes
// to wash, 10 to assemble, 40 to sterilize and 20 to cool, which is 100 in all.
pub fn small_room() -> Room {
  Room {
    programs: [
      Program { name: "wash", minutes: 30 },
      Program { name: "steam", minutes: 40 },
      Program { name: "plasma", minutes: 50 },
    ],
    machines: [
      Machine { name: "washer", kind: :washer, capacity: 4, programs: ["wash"] },
      Machine { name: "sterilizer", kind: :sterilizer, capacity: 4, programs: ["steam", "plasma"] },
    ],
    recipes: [
      recipe("hip", ["clamp", "saw"]),
      recipe("knee", ["clamp", "drill"]),
      recipe("hand", ["clamp", "hook", "hook"]),
    ],
    shifts: [Shift { worker: "Ann", start: 0, end: 10_000 }],
  }
}

// A `small_room` that borrows, where each recipe is one clamp, and Ann leaves at 1,000.
pub fn clamp_room() -> Room {
  var room = small_room()
  for edit each in room.recipes { each.tools = ["clamp"] }
  room.shifts[0].end = 1_000
  room.policy.may_borrow = true
  room
}

// A `small_room` that borrows, where each recipe is one tool of its own, and Ann leaves at 2,000.
pub fn one_tool_room() -> Room {
  var room = small_room()
  room.recipes = [recipe("hip", ["clamp"]), recipe("knee", ["saw"]), recipe("hand", ["hook"])]
  room.shifts[0].end = 2_000
  room.policy.may_borrow = true
  room
}

pub fn recipe(name: Str, tools: [Str]) -> Recipe {
  Recipe {
    name,
    tools: tools.map(tool => "{tool}"),
    size: 1,
    wash_program: "wash",
    assembly_minutes: 10,
    sterilize_program: "steam",
    cooling_minutes: 20,
  }
}

// Adds a tray with all of its recipe's instruments, apart from the tools in `without`.
pub fn add_tray(edit room: Room, recipe: Str, condition: Condition, without: [Str] = []) {
  name = "{recipe} {room.trays.size}"
  room.trays.push(Tray { name, recipe, condition })
  for tool in copy recipe_named(room, recipe).tools {
    if not without.has(tool) { add_instrument(edit room, tool, name) }
  }
}

pub fn add_instrument(edit room: Room, tool: Str, tray: Text? = none) {
  room.instruments.push(Instrument { name: "{tool} {room.instruments.size}", tool, tray })
}

pub fn book(edit room: Room, recipe: Str, needed_at: Int, minutes: Int = 60) {
  room.bookings.push(Booking { operation: "op {room.bookings.size}", recipe, needed_at, minutes })
}

// Lists an operation, and books a tray of each recipe for it.
pub fn add_operation(
  edit room: Room,
  name: Str,
  recipes: [Str],
  needed_at: Int,
  latest_start: Int = 1_000,
  theatre: Text? = none,
  turnover_minutes: Int = 0,
) {
  room.operations.push(Operation { name, latest_start, theatre, turnover_minutes })
  for recipe in recipes {
    room.bookings.push(Booking { operation: name, recipe, needed_at, minutes: 60 })
  }
}

// Has the latest booking damage a tool.
pub fn damage(edit room: Room, tool: Str, repair_minutes: Int?) {
  room.bookings[room.bookings.size - 1].damage.push(Damage { tool, repair_minutes })
}

// Has the latest booking's tray come back unopened.
pub fn leave_unopened(edit room: Room) { room.bookings[room.bookings.size - 1].is_unopened = true }

pub fn fail_test(edit room: Room, cycle: Int, read_after_minutes: Int) {
  room.failed_tests.push(FailedTest { sterilizer: "sterilizer", cycle, read_after_minutes })
}

// The hip tray is washed but has no clamp, and is needed at 200. Its deadline for assembly is 130.
pub fn room_short_of_a_clamp() -> Room {
  var room = small_room()
  room.policy.may_borrow = true
  add_tray(edit room, "hip", :washed, without: ["clamp"])
  book(edit room, "hip", 200)
  room
}

// A `one_tool_room` in which knee is a clamp too. Hip tray 0 is washed but has no clamp, and knee
// tray 1 is sterile, with the only one.
pub fn room_with_one_clamp() -> Room {
  var room = one_tool_room()
  room.recipes[1].tools = ["clamp"]
  add_tray(edit room, "hip", :washed, without: ["clamp"])
  add_tray(edit room, "knee", :sterile)
  room
}

// Returns the booking, the tray and the minute of each issue.
pub fn issues(report: Report) -> List<(Int, Int, Int)> {
  report.issues.map(issue => (issue.booking, issue.tray, issue.at))
}

// Returns the minute, the lender and the borrower of each borrowing.
pub fn borrowings(room: Room) -> List<(Int, Int, Int)> {
  plan(room).borrowings.map(each => (each.at, each.lender, each.borrower))
}

// Returns the stages that a tray went through, as in "dirty 0, washing 5".
pub fn history(report: Report, tray: Int) -> Text {
  report.moves
    .filter(move => move.tray == tray)
    .map(move => "{move.stage.name} {move.at}")
    .join(", ")
}

// Plans a room, and returns each operation's outcome, borrowings and waits, as in
// "B started at 90 [0], A 20..50, hip+knee 50..90".
pub fn outcomes(room: Room) -> List<Text> {
  var lines = List<Text>()
  for position, outcome in plan(room).outcomes {
    verb = if outcome.is_cancelled { "cancelled" } else { "started" }
    var line = "{room.operations[position].name} {verb} at {outcome.at} {outcome.borrowings}"
    for wait in outcome.waits {
      names = match wait.holdup {
        :operation(other) => room.operations[other].name
        :recipes(recipes) => recipes.map(recipe => room.recipes[recipe].name).join("+")
      }

      line.add(", {names} {wait.start}..{wait.end}")
    }

    lines.push(line)
  }

  lines
}

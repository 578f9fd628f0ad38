// Checks a room, and replaces its names by positions. Each list keeps the order that the caller
// gave it, so a position means the same thing in a Room, a Setup and a Report.

part faithful

import ./room { Condition, Invalid, MachineKind, Policy, Room, Shift }
import ./stretch { Stretch }

// About 4,000 years of minutes. Keeping inputs to 31 bits means that their sums can't overflow.
pub const max_number = 2_147_483_647

pub data Setup {
  program_minutes: List<Int>,
  machines: List<Machine>,
  recipes: List<Recipe>,
  trays: List<Tray>,
  instrument_tools: List<Int>,
  tool_names: List<Text>,
  stretches: List<Stretch>,
  bookings: List<Booking>,
  operations: List<Operation>,
  theatre_names: List<Text>,
  policy: Policy,
}

pub data Machine {
  kind: MachineKind,
  capacity: Int,
  programs: List<Int>,
  failed_cycles: Map<Int, Int> = Map(),  // How long after each of these its test is read.
}

// How many minutes each step of processing takes.
pub data Times { wash: Int, assembly: Int, sterilize: Int, cooling: Int }
  where wash >= 0 and assembly >= 0 and sterilize >= 0 and cooling >= 0

pub data Recipe {
  tools: List<Int>,  // The tool that belongs in each slot.
  size: Int,
  wash_program: Int,
  sterilize_program: Int,
  times: Times,
}

// `contents` has the instrument in each of the recipe's slots, or none where it's missing.
pub data Tray { recipe: Int, condition: Condition, contents: List<Int?> }

pub data Booking {
  operation: Int?,  // It's none for a lone booking.
  recipe: Int,
  needed_at: Int,
  minutes: Int,
  damage: List<Damage>,
  is_unopened: Bool,
}

pub data Operation {
  bookings: List<Int>,  // As listed.
  needed_at: Int,
  latest_start: Int,
  minutes: Int,  // Until its last tray comes back.
  theatre: Int?,
  turnover_minutes: Int,
} where not bookings.is_empty() and minutes >= 1 and turnover_minutes >= 0

pub data Damage { slot: Int, repair_minutes: Int? }

pub fn Recipe.program(self, kind: MachineKind) -> Int {
  match kind {
    :washer => @wash_program
    :sterilizer => @sterilize_program
  }
}

pub fn Machine.accepts(self, recipe: Recipe) -> Bool {
  recipe.size <= @capacity and @programs.has(recipe.program(@kind))
}

// Bookings are served in order of time, and then in the order that they were listed. Those of one
// operation share a turn.
pub fn Setup.turn(self, booking: Int) -> (Int, Int) {
  (@bookings[booking].needed_at, @first_of(booking))
}

pub fn Operation.turn(self) -> (Int, Int) { (@needed_at, @bookings[0]) }

// Returns the first booking of the same operation, which stands for it. A lone one is its own.
pub fn Setup.first_of(self, booking: Int) -> Int {
  @operations[@bookings[booking].operation else return booking].bookings[0]
}

pub fn Setup.share_a_theatre(self, booking: Int, other: Int) -> Bool {
  @theatre_of(booking) is some(theatre) and @theatre_of(other) == theatre
}

fn Setup.theatre_of(self, booking: Int) -> Int? {
  @operations[try @bookings[booking].operation].theatre
}

pub fn Setup.bookings_in_turn(self) -> List<Int> {
  claim every booking in 0..@bookings.size { result.has(booking) }
  claim result.all_distinct(booking => booking)

  List.filled_by(@bookings.size, booking => booking).sorted_by(booking => @turn(booking))
}

pub fn Setup.new(room: Room) -> Setup {
  claim if succeeds { is_faithful(result, room) }
  claim if succeeds { is_all_named(room) }

  programs = positions("programs", room.programs.map(program => program.name))
  recipes = positions("recipes", room.recipes.map(recipe => recipe.name))
  trays = positions("trays", room.trays.map(tray => tray.name))
  machines = positions("machines", room.machines.map(machine => machine.name))
  operations = positions("operations", room.operations.map(operation => operation.name))
  _ = positions("instruments", room.instruments.map(instrument => instrument.name))
  check_shared_names(room)
  tools = number_tools(room)
  theatres = number_theatres(room)

  var setup = Setup {
    program_minutes: [],
    machines: [],
    recipes: [],
    trays: [],
    instrument_tools: room.instruments.map(instrument => tools[instrument.tool]),
    tool_names: tools.keys(),
    stretches: stretch.join(room.shifts),
    bookings: [],
    operations: [],
    theatre_names: theatres.keys(),
    policy: room.policy,
  }

  setup.add_machines(room, programs)
  setup.add_recipes(room, programs, tools)
  setup.add_trays(room, recipes, trays)
  setup.add_bookings(room, recipes, tools, operations)
  setup.add_operations(room, theatres)
  setup.add_failed_tests(room, machines)
  check_shifts(room.shifts)
  check_policy(room.policy)
  setup
}

// Tools, workers and theatres have no list of their own, so a blank name would quietly make a new
// one.
fn check_shared_names(room: Room) {
  if room.recipes.find_where(recipe => recipe.tools.has("")) is some(position) {
    fail Row { list: "recipes", position }.invalid("a tool has no name")
  }

  if room.instruments.find_where(instrument => instrument.tool == "") is some(position) {
    fail Row { list: "instruments", position }.invalid("its tool has no name")
  }

  if room.shifts.find_where(shift => shift.worker == "") is some(position) {
    fail Row { list: "shifts", position }.invalid("its worker has no name")
  }

  if room.operations.find_where(operation => operation.theatre == "") is some(position) {
    fail Row { list: "operations", position }.invalid("its theatre has no name")
  }
}

fn number_tools(room: Room) -> Map<Text, Int> {
  claim is_index(result, result.keys())

  var tools = Map<Text, Int>()
  for recipe in room.recipes {
    for tool in recipe.tools { _ = tools.get_or_insert(tool, tools.size) }
  }

  for instrument in room.instruments { _ = tools.get_or_insert(instrument.tool, tools.size) }
  tools
}

fn number_theatres(room: Room) -> Map<Text, Int> {
  claim is_index(result, result.keys())

  var theatres = Map<Text, Int>()
  for operation in room.operations {
    if operation.theatre is some(name) { _ = theatres.get_or_insert(name, theatres.size) }
  }

  theatres
}

fn Setup.add_machines(edit self, room: Room, programs: Map<Text, Int>) {
  proved require @program_minutes.is_empty() and @machines.is_empty()
  proved require is_index(programs, room.programs.map(program => program.name))
  claim if succeeds { has_machines(self, room) }

  for position, program in room.programs {
    row = Row { list: "programs", position }
    @program_minutes.push(row.number("minutes", program.minutes, 1))
  }

  for position, machine in room.machines {
    row = Row { list: "machines", position }
    @machines.push(Machine {
      kind: machine.kind,
      capacity: row.number("capacity", machine.capacity, 1),
      programs: machine.programs.map(name => row.find("program", name, programs)),
    })
  }
}

fn Setup.add_recipes(edit self, room: Room, programs: Map<Text, Int>, tools: Map<Text, Int>) {
  proved require @recipes.is_empty() and has_machines(self, room) and is_index(tools, @tool_names)
  proved require is_index(programs, room.programs.map(program => program.name))
  claim if succeeds { has_recipes(self, room) }

  for position, given in room.recipes {
    row = Row { list: "recipes", position }
    wash_program = row.find("program", given.wash_program, programs)
    sterilize_program = row.find("program", given.sterilize_program, programs)
    recipe = Recipe {
      tools: given.tools.map(tool => tools[tool]),
      size: row.number("size", given.size, 1),
      wash_program,
      sterilize_program,
      times: Times {
        wash: @program_minutes[wash_program],
        assembly: row.number("assembly minutes", given.assembly_minutes, 1),
        sterilize: @program_minutes[sterilize_program],
        cooling: row.number("cooling minutes", given.cooling_minutes, 0),
      },
    }

    // Otherwise its trays would wait forever, and the report wouldn't say why.
    for kind in MachineKind.all {
      if not @machines.any(machine => machine.kind == kind and machine.accepts(recipe)) {
        fail row.invalid("no {kind.name} both runs its program and has room for it")
      }
    }

    @recipes.push(recipe)
  }
}

fn Setup.add_trays(edit self, room: Room, recipes: Map<Text, Int>, trays: Map<Text, Int>) {
  proved require @trays.is_empty() and is_index(trays, room.trays.map(tray => tray.name))
  proved require is_index(recipes, room.recipes.map(recipe => recipe.name))
  claim if succeeds {
    has_trays(self, room) and are_placed(@trays, room, room.instruments.size)
  }

  for position, tray in room.trays {
    recipe = Row { list: "trays", position }.find("recipe", tray.recipe, recipes)
    contents = List<Int?>.filled(@recipes[recipe].tools.size, none)
    @trays.push(Tray { recipe, condition: tray.condition, contents })
  }

  for position, instrument in room.instruments {
    name = instrument.tray else continue
    row = Row { list: "instruments", position }
    edit tray = @trays[row.find("tray", name, trays)]
    tools = @recipes[tray.recipe].tools
    slot = free_slot(tools, @instrument_tools[position], slot => tray.contents[slot] is none)
      else fail row.invalid("tray \"{name}\" has no place left for \"{instrument.tool}\"")
    tray.contents[slot] = position
  }

  for position, tray in @trays {
    if tray.condition == :sterile and tray.contents.find(none) is some(slot) {
      tool = @tool_names[@recipes[tray.recipe].tools[slot]]
      fail Row { list: "trays", position }.invalid("it's marked sterile but lacks \"{tool}\"")
    }
  }
}

fn Setup.add_bookings(
  edit self,
  room: Room,
  recipes: Map<Text, Int>,
  tools: Map<Text, Int>,
  operations: Map<Text, Int>,
) {
  proved require @bookings.is_empty() and is_index(recipes, room.recipes.map(recipe => recipe.name))
  proved require is_numbering(operations, room.operations.map(operation => operation.name))
  claim if succeeds { has_bookings(self, room) and has_labels(@bookings, room) }

  for position, booking in room.bookings {
    row = Row { list: "bookings", position }
    recipe = row.find("recipe", booking.recipe, recipes)
    if booking.is_unopened and not booking.damage.is_empty() {
      fail row.invalid("it's marked unopened but has damage")
    }

    var damage = List<Damage>()
    for done, given in booking.damage {
      invariant damage.map(each => each.repair_minutes)
        == booking.damage[..done].map(each => each.repair_minutes)

      tool = row.find("tool", given.tool, tools)
      slot = free_slot(@recipes[recipe].tools, tool, slot => damage.all(each => each.slot != slot))
        else fail row.invalid("its tray has no \"{given.tool}\" left to damage")
      if given.repair_minutes is some(minutes) { _ = row.number("repair minutes", minutes, 0) }
      damage.push(Damage { slot, repair_minutes: given.repair_minutes })
    }

    @bookings.push(Booking {
      operation: operations.get(booking.operation),
      recipe,
      damage,
      is_unopened: booking.is_unopened,
      needed_at: row.number("needed at", booking.needed_at, 0),
      minutes: row.number("minutes", booking.minutes, 1),
    })
  }
}

fn Setup.add_operations(edit self, room: Room, theatres: Map<Text, Int>) {
  proved require @operations.is_empty() and is_index(theatres, @theatre_names)
  claim if succeeds { has_operations(self, room) and is_grouped(self) }

  var bookings_of = List.filled(room.operations.size, List<Int>())
  for position, booking in @bookings {
    invariant every operation, bookings in bookings_of {
      every b: Int {
        bookings.has(b) == (0 <= b < position and @bookings[b].operation == operation)
      }
    }

    invariant every bookings in bookings_of { bookings.is_sorted() }

    if booking.operation is some(operation) { bookings_of[operation].push(position) }
  }

  for position, given in room.operations {
    row = Row { list: "operations", position }
    bookings = bookings_of[position]
    first = bookings.first() else fail row.invalid("\"{given.name}\" has no bookings")
    needed_at = @bookings[first].needed_at
    if bookings.any(booking => @bookings[booking].needed_at != needed_at) {
      fail row.invalid("the bookings of \"{given.name}\" are due at different times")
    }

    latest_start = row.number("latest start", given.latest_start, 0)
    if latest_start < needed_at {
      fail row.invalid("the latest start of \"{given.name}\" is before it's due, at {needed_at}")
    }

    @operations.push(Operation {
      bookings,
      needed_at,
      latest_start,
      minutes: bookings.map(booking => @bookings[booking].minutes).max() else panic("it has one"),
      theatre: given.theatre.map(name => theatres[name]),
      turnover_minutes: row.number("turnover minutes", given.turnover_minutes, 0),
    })
  }
}

fn Setup.add_failed_tests(edit self, room: Room, machines: Map<Text, Int>) {
  proved require has_machines(self, room)
  proved require is_index(machines, room.machines.map(machine => machine.name))
  claim has_machines(self, room)
  claim if succeeds { has_failed_tests(@machines, room, room.failed_tests.size) }

  for position, given in room.failed_tests {
    invariant has_machines(self, room) and has_failed_tests(@machines, room, position)

    row = Row { list: "failed tests", position }
    edit machine = @machines[row.find("machine", given.sterilizer, machines)]
    if machine.kind != :sterilizer {
      fail row.invalid("\"{given.sterilizer}\" isn't a sterilizer")
    }

    cycle = row.number("cycle", given.cycle, 1)
    if machine.failed_cycles.has(cycle) { fail row.invalid("cycle {cycle} is listed twice") }
    machine.failed_cycles[cycle] = row.number("read after minutes", given.read_after_minutes, 0)
  }
}

// The planner treats each stretch as a pair of hands, so one worker's shifts mustn't overlap.
fn check_shifts(shifts: [Shift]) {
  var busy_until = Map<Text, Int>()
  for position in List.filled_by(shifts.size, i => i).sorted_by(i => shifts[i].start) {
    shift = shifts[position]
    row = Row { list: "shifts", position }
    start = row.number("start", shift.start, 0)
    if busy_until.get(shift.worker) is some(end) and start < end {
      fail row.invalid("\"{shift.worker}\" is already on another shift")
    }

    busy_until[shift.worker] = row.number("end", shift.end, start + 1)
  }
}

fn check_policy(policy: Policy) {
  row = Row { list: "policy", position: 0 }
  _ = row.number("fill percent", policy.fill_percent, 0, 100)
  _ = row.number("max wait minutes", policy.max_wait_minutes, 0)
  _ = row.number("margin minutes", policy.margin_minutes, 0)
}

fn free_slot(tools: [Int], tool: Int, is_free: fn(Int) -> Bool) -> Int? {
  for slot, wanted in tools {
    if wanted == tool and is_free(slot) { return slot }
  }

  none
}

fn positions(list: Str, names: [Text]) -> Map<Text, Int> {
  claim if succeeds { is_index(result, names) and names.all_distinct(name => name) }
  claim if succeeds { not names.has("") and is_numbering(result, names) }

  var found = Map<Text, Int>()
  for position, name in names {
    row = Row { list, position }
    if name.is_empty() { fail row.invalid("it has no name") }
    if found.has(name) { fail row.invalid("\"{name}\" is listed twice") }
    found[name] = position
  }

  found
}

// The record that's being checked.
type Row { list: Str, position: Int }

fn Row.invalid(self, message: Str) -> Invalid {
  Invalid { list: @list, position: @position, message }
}

fn Row.number(self, what: Str, number: Int, low: Int, high: Int = max_number) -> Int {
  if not low <= number <= high {
    fail @invalid("{what} must be from {low} to {high}, but is {number}")
  }

  number
}

fn Row.find(self, what: Str, name: Str, known: Map<Text, Int>) -> Int {
  known.get(name) else fail @invalid("there's no {what} \"{name}\"")
}

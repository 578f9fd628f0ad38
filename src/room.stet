// What the caller supplies. Times are whole minutes from the start of the plan, and records refer
// to each other by name.

pub data Room {
  programs: List<Program> = [],
  machines: List<Machine> = [],
  recipes: List<Recipe> = [],
  trays: List<Tray> = [],
  instruments: List<Instrument> = [],
  shifts: List<Shift> = [],
  bookings: List<Booking> = [],
  operations: List<Operation> = [],
  failed_tests: List<FailedTest> = [],
  policy: Policy = Policy {},
}

// A washing or sterilizing cycle. Trays can share a load only if they need the same program.
pub data Program { name: Text, minutes: Int }

pub type MachineKind = washer | sterilizer

// The capacity is in the same unit as a recipe's size.
pub data Machine { name: Text, kind: MachineKind, capacity: Int, programs: List<Text> }

pub data Recipe {
  name: Text,
  tools: List<Text>,  // One entry for each instrument, so two clamps are listed twice.
  size: Int,
  wash_program: Text,
  assembly_minutes: Int,
  sterilize_program: Text,
  cooling_minutes: Int,
}

// The state of a tray when the plan starts. A sterile one is cool, and its load passed its test.
pub type Condition = dirty | washed | sterile

pub data Tray { name: Text, recipe: Text, condition: Condition }

// One physical instrument. It's a spare if it has no tray.
pub data Instrument { name: Text, tool: Text, tray: Text? }

// One person is at work from `start` until just before `end`. Their shifts that touch are one
// stretch of work.
pub data Shift { worker: Text, start: Int, end: Int }

// Asks for one tray of a recipe, and returns it `minutes` after it's issued. If its operation isn't
// listed, this is a lone booking, which is filled on its own.
pub data Booking {
  operation: Text,
  recipe: Text,
  needed_at: Int,
  minutes: Int,
  damage: List<Damage> = [],  // The planner doesn't know of this until the tray comes back.
  is_unopened: Bool = false,  // Nor of this: the tray comes back sealed, and so with no damage.
}

// It waits for the trays of all the bookings that are labelled with its name, and for its theatre.
pub data Operation {
  name: Text,
  latest_start: Int,  // It's cancelled in this minute if it can't start.
  theatre: Text? = none,
  turnover_minutes: Int = 0,  // How long its theatre needs once its last tray has come back.
}

// One instrument is taken out of the tray when it comes back. It becomes a spare after its repair,
// or is lost if it has none.
pub data Damage { tool: Text, repair_minutes: Int? }

// A sterilizer's cycles are counted from 1. The planner doesn't know that this one has failed until
// its test is read, some minutes after it ends.
pub data FailedTest { sterilizer: Text, cycle: Int, read_after_minutes: Int }

// The defaults start each machine as soon as it has a tray, and never borrow.
pub data Policy {
  // A load that fills this much of a machine is started at once.
  fill_percent: Int = 0,
  // An idle machine holds a smaller load until one of its trays has waited this long.
  max_wait_minutes: Int = 0,
  // The time allowed for queuing before each of washing, assembly and sterilizing.
  margin_minutes: Int = 0,
  // Whether a tray that can't wait any longer for a tool may take it from another tray.
  may_borrow: Bool = false,
}

// Why a room was refused: the name of one of its lists, a position in that list, and the fault.
pub data Invalid { list: Text, position: Int, message: Text }

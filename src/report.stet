// What the caller gets back. A tray, machine, program, shift, booking, operation, recipe or
// instrument is given by its position in the Room's list, and a load, borrowing or recall by its
// position here. Events are in order of time.

import ./loading { Reason }
import ./stock { Move, Origin, Place, Transfer }

pub data Report {
  delays: List<Delay> = [],  // In the order that their trays were needed.
  outcomes: List<Outcome> = [],  // For each listed operation.
  moves: List<Move> = [],  // Every change of stage, beginning with each tray's stage at minute 0.
  loads: List<Load> = [],
  assemblies: List<Assembly> = [],
  issues: List<Issue> = [],
  borrowings: List<Borrowing> = [],
  recalls: List<Recall> = [],
  transfers: List<Transfer> = [],
  places: List<Place> = [],  // Where each instrument ends up.
}

// A booking that got its tray late, or never.
pub data Delay {
  booking: Int,
  issue: Issue?,
  // What was keeping the recipe's trays off the shelf while it waited for one. If there's none,
  // it waited for something else, or any trays that it has were in use, in processing, or waiting
  // for a machine or a worker.
  setbacks: List<Setback>,
  // The borrowings behind those setbacks, and all that led to them, from first to last. For a
  // booking of a listed operation, they're all of that operation's.
  borrowings: List<Int>,
}

// When a listed operation started or was cancelled.
pub data Outcome {
  at: Int,
  is_cancelled: Bool = false,
  // Together they cover each minute that it was due and couldn't start, in order.
  waits: List<Wait>,
  // The borrowings behind its delays' setbacks, and those of each operation that it waited for,
  // from first to last.
  borrowings: List<Int> = [],
}

// An operation couldn't start from `start` until just before `end`.
pub data Wait { start: Int, end: Int, holdup: Holdup }

pub type Holdup =
  | operation(Int)      // It was using the theatre, turnover included, or it was its turn there.
  | recipes(List<Int>)  // Each of these had too few trays on the shelf for it.

pub data Setback { at: Int, tray: Int, cause: Cause }

pub type Cause =
  | lacked(Shortage)  // Someone was free to assemble it, but a missing tool had too few spares.
  | opened(Int)       // It was sealed until this borrowing.
  | recalled(Int)     // It was sent back by this recall.
  | issued_late(Int)  // It went out late for this booking, and so came back late.

pub data Shortage { tool: Text, origin: Origin }

// One cycle of a washer or a sterilizer. `used` is how much of its capacity the trays took.
pub data Load {
  machine: Int,
  program: Int,
  start: Int,
  end: Int,
  trays: List<Int>,
  used: Int,
  reason: Reason,
}

// `shift` is the one in which it starts. It may run on into that worker's next.
pub data Assembly { tray: Int, shift: Int, start: Int, end: Int }

// `load` sterilized the tray. It's none for a tray that has been sterile since the plan began.
pub data Issue { booking: Int, tray: Int, at: Int, load: Int? }

// One instrument went from one tray to another, for good.
pub data Borrowing {
  at: Int,
  instrument: Int,
  lender: Int,
  borrower: Int,
  booking: Int,    // The booking that counted on the borrower, or that it stood in for.
  opened: Bool,    // The lender was sealed, so it went back to be washed.
  origin: Origin,  // Why the borrower lacked the tool, which may be an earlier borrowing.
}

// A load failed its test, and its unused `trays` went back to be washed. One that was out at the
// time, and came back unopened, went on its return. `used_by` has the bookings that got one of its
// trays before the failure was known, and opened it.
pub data Recall { at: Int, load: Int, trays: List<Int>, used_by: List<Int> }

// What the planner works out from a setup before it starts. None of it changes during a plan.

import ./roster { Deadlines, Roster }
import ./setup { Booking, Operation, Setup }

pub type Tables {
  pub readonly roster: Roster,
  pub readonly timings: List<Timing>,      // For each booking.
  pub readonly trays_of: List<List<Int>>,  // For each recipe.
  pub readonly wants: List<List<Want>>,    // For each operation.
}

// How late the work on a booking's tray may start. Unlike the deadlines, the other two allow no
// margin, and are none if no minute is early enough.
pub data Timing {
  deadlines: Deadlines,
  last_wash_for_booked_time: Int?,
  last_assembly_for_latest_start: Int?,  // It's none for a lone booking, which has no latest start.
}

// How many trays of one recipe an operation books.
pub data Want { recipe: Int, count: Int }

pub fn Tables.new(setup: Setup) -> Tables {
  claim every recipe, trays in result.trays_of {
    every tray in trays { setup.trays.get(tray)?.recipe == recipe }
  }

  roster = Roster.new(setup.stretches)
  var trays_of = List.filled(setup.recipes.size, List<Int>())
  for position, tray in setup.trays { trays_of[tray.recipe].push(position) }

  Tables {
    timings: setup.bookings.map(booking => timing_of(booking, setup, roster)),
    roster,
    trays_of,
    wants: setup.operations.map(operation => wants_of(operation, setup)),
  }
}

fn timing_of(booking: Booking, setup: Setup, roster: Roster) -> Timing {
  times = setup.recipes[booking.recipe].times
  Timing {
    deadlines: roster.deadlines(booking.needed_at, times, setup.policy.margin_minutes),
    last_wash_for_booked_time: roster.last_wash(booking.needed_at, times),
    last_assembly_for_latest_start: if booking.operation is some(listed) {
      roster.last_assembly(setup.operations[listed].latest_start, times)
    } else {
      none
    },
  }
}

fn wants_of(operation: Operation, setup: Setup) -> List<Want> {
  var counts = Map<Int, Int>()
  for booking in operation.bookings { counts.increment(setup.bookings[booking].recipe) }
  counts.map((recipe, count) => Want { recipe, count })
}

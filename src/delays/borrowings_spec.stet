// Says which borrowings a delay or an outcome has to list. An operation's first booking stands for
// all of them.

part of delays

pub spec fn are_all_traced(report: Report, setup: Setup) -> Bool {
  any held_up: List<List<Int>> { is_traced_by(held_up, report, setup) }
}

// `held_up` has, for each borrowing, the bookings that it leads to.
spec fn is_traced_by(held_up: [List<Int>], report: Report, setup: Setup) -> Bool {
  held_up.size == report.borrowings.size
    and (every number, bookings in held_up { is_spread(bookings, number, report, setup) })
    and (every delay in report.delays {
      is_traced(delay.borrowings, first_of(delay.booking, setup), held_up, report.borrowings)
    })
    and every operation, given in setup.operations {
      report.outcomes.get(operation) is some(outcome)
        and is_traced(outcome.borrowings, given.bookings[0], held_up, report.borrowings)
    }
}

// It lists the borrowings that held the booking up, those that led to them, and no others.
spec fn is_traced(
  listed: [Int],
  booking: Int,
  held_up: [List<Int>],
  borrowings: [Borrowing],
) -> Bool {
  every number: Int {
    listed.has(number)
      == (held_up.get(number) is some(bookings) and bookings.has(booking)
        or led_to_any(number, listed, borrowings))
  }
}

// A borrowing holds up the bookings that it hit, and their heirs. Each has to owe its place to an
// earlier one, so that a ring of delays can't list a borrowing just because the next one does.
spec fn is_spread(held_up: [Int], number: Int, report: Report, setup: Setup) -> Bool {
  is_none_missed = every booking: Int {
    if is_reached(booking, number, held_up, report, setup) { held_up.has(booking) }
  }

  is_none_missed
    and every i, booking in held_up { is_reached(booking, number, held_up[..i], report, setup) }
}

spec fn is_reached(booking: Int, number: Int, others: [Int], report: Report, setup: Setup) -> Bool {
  is_hit(booking, number, report.delays, setup) or any other in others {
    is_heir(booking, other, report.delays, report.outcomes, setup)
  }
}

spec fn is_hit(booking: Int, number: Int, delays: [Delay], setup: Setup) -> Bool {
  any delay in delays {
    first_of(delay.booking, setup) == booking
      and any setback in delay.setbacks { points_to(setback.cause, number) }
  }
}

spec fn is_heir(
  booking: Int,
  other: Int,
  delays: [Delay],
  outcomes: [Outcome],
  setup: Setup,
) -> Bool {
  follows_late_issue(booking, other, delays, setup) or waited_for(booking, other, outcomes, setup)
}

spec fn follows_late_issue(booking: Int, other: Int, delays: [Delay], setup: Setup) -> Bool {
  any delay in delays {
    first_of(delay.booking, setup) == booking and any setback in delay.setbacks {
      setback.cause is :issued_late(late) and first_of(late, setup) == other
    }
  }
}

spec fn waited_for(booking: Int, other: Int, outcomes: [Outcome], setup: Setup) -> Bool {
  any operation, outcome in outcomes {
    stands_for(booking, operation, setup) and any wait in outcome.waits {
      wait.holdup is :operation(ahead) and stands_for(other, ahead, setup)
    }
  }
}

spec fn stands_for(booking: Int, operation: Int, setup: Setup) -> Bool {
  setup.operations.get(operation) is some(given) and given.bookings[0] == booking
}

spec fn points_to(cause: Cause, number: Int) -> Bool {
  match cause {
    :lacked(shortage) => shortage.origin is :lent(borrowing) and borrowing == number
    :opened(borrowing) => borrowing == number
    :recalled(_) | :issued_late(_) => false
  }
}

spec fn led_to_any(number: Int, numbers: [Int], borrowings: [Borrowing]) -> Bool {
  any later in numbers { earlier_borrowing(borrowings, later) == number }
}

// Returns the borrowing that took the tool which this one replaced.
spec fn earlier_borrowing(borrowings: [Borrowing], number: Int) -> Int? {
  if borrowings.get(number) is some(borrowing) and borrowing.origin is :lent(earlier) {
    earlier
  } else {
    none
  }
}

spec fn first_of(booking: Int, setup: Setup) -> Int {
  given = setup.bookings.get(booking) else return booking
  position = given.operation else return booking
  operation = setup.operations.get(position) else return booking
  operation.bookings[0]
}

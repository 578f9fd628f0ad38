// Follows a delay's setbacks back to the borrowings behind them.

part of trace

// Fills in the borrowings of each delay and outcome. A late issue passes its booking's on to the
// delays that list it, and an operation passes its own to those that waited for it. Those may come
// in any order, even in a ring, so each borrowing is followed forward to all that it held up. In
// this file, an operation's first booking stands for all of them.
pub fn add_borrowings(edit report: Report, setup: Setup) {
  // Without this, a ring of borrowings could each be listed for leading to the next.
  require every number, borrowing in report.borrowings {
    if borrowing.origin is :lent(earlier) { earlier < number }
  }

  claim are_all_traced(report, setup)

  links = Links.new(report, setup)
  var leads = List.filled(setup.bookings.size, List<Int>())
  var reached = Marks.new(setup.bookings.size)
  for number, hit in links.hit {
    for booking in reached.spread(hit, links.heirs) { leads[booking].push(number) }
  }

  var seen = Marks.new(report.borrowings.size)
  for edit delay in report.delays {
    delay.borrowings = seen.follow(leads[setup.first_of(delay.booking)], report.borrowings)
  }

  for operation, given in setup.operations {
    report.outcomes[operation].borrowings = seen.follow(leads[given.bookings[0]], report.borrowings)
  }
}

type Links {
  hit: List<List<Int>>,    // For each borrowing, the bookings with a setback that points to it.
  heirs: List<List<Int>>,  // For each booking, those that take on its borrowings.
}

fn Links.new(report: Report, setup: Setup) -> Links {
  var links = Links {
    hit: List.filled(report.borrowings.size, List<Int>()),
    heirs: List.filled(setup.bookings.size, List<Int>()),
  }

  for delay in report.delays {
    for setback in delay.setbacks {
      links.add(setup.first_of(delay.booking), setback.cause, setup)
    }
  }

  for operation, outcome in report.outcomes {
    heir = setup.operations[operation].bookings[0]
    for wait in outcome.waits {
      if wait.holdup is :operation(other) {
        links.heirs[setup.operations[other].bookings[0]].push(heir)
      }
    }
  }

  links
}

fn Links.add(edit self, booking: Int, cause: Cause, setup: Setup) {
  match cause {
    :lacked(shortage) => if shortage.origin is :lent(borrowing) { @hit[borrowing].push(booking) }
    :opened(borrowing) => @hit[borrowing].push(booking)
    :recalled(_) => {}
    :issued_late(other) => @heirs[setup.first_of(other)].push(booking)
  }
}

// For each item, `seen_in` has the latest search that reached it, which saves clearing a set.
type Marks { searches: Int = 0, seen_in: List<Int> }
  claim every search in @seen_in { search <= @searches }

fn Marks.new(count: Size) -> Marks { Marks { seen_in: List.filled(count, 0) } }

// Returns the bookings that were hit, their heirs, the heirs of those, and so on.
fn Marks.spread(edit self, hit: [Int], heirs: [List<Int>]) -> List<Int> {
  @searches += 1
  var found = List<Int>(), done = 0
  @add_unseen(edit found, hit)
  while found.get(done) is some(booking) {
    @add_unseen(edit found, heirs[booking])
    done += 1
  }

  found
}

fn Marks.add_unseen(edit self, edit found: List<Int>, items: [Int]) {
  for item in items {
    if @seen_in[item] == @searches { continue }
    @seen_in[item] = @searches
    found.push(item)
  }
}

// Returns the leads and every borrowing before them, from first to last.
fn Marks.follow(edit self, leads: [Int], borrowings: [Borrowing]) -> List<Int> {
  claim result.is_sorted()
  claim every lead in leads { result.has(lead) }
  claim every number in result {
    if earlier_borrowing(borrowings, number) is some(earlier) { result.has(earlier) }
  }

  claim every number in result { leads.has(number) or led_to_any(number, result, borrowings) }

  @searches += 1
  var found = List<Int>()
  for done, lead in leads {
    invariant every number, search in @seen_in { found.has(number) == (search == @searches) }

    var next: Int? = lead
    while next is some(borrowing) and @seen_in[borrowing] != @searches {
      invariant every each in leads[..done] { found.has(each) }
      invariant next == lead or found.has(lead)
      invariant every number in found {
        if earlier_borrowing(borrowings, number) is some(earlier) {
          found.has(earlier) or next == earlier
        }
      }

      invariant every number in found { leads.has(number) or led_to_any(number, found, borrowings) }
      invariant if next is some(number) {
        leads.has(number) or led_to_any(number, found, borrowings)
      }

      @seen_in[borrowing] = @searches
      found.push(borrowing)
      next = if borrowings[borrowing].origin is :lent(earlier) { earlier } else { none }
    }
  }

  found.sort()
  found
}

// `held_up` has, for each borrowing, the bookings that it leads to.
pub spec fn are_all_traced(report: Report, setup: Setup) -> Bool {
  any held_up: List<List<Int>> {
    held_up.size == report.borrowings.size
      and (every number, bookings in held_up { is_spread(bookings, number, report, setup) })
      and (every delay in report.delays {
        is_traced(delay.borrowings, setup.first_of(delay.booking), held_up, report.borrowings)
      })
      and every operation, given in setup.operations {
        report.outcomes.get(operation) is some(outcome)
          and is_traced(outcome.borrowings, given.bookings[0], held_up, report.borrowings)
      }
  }
}

// It lists the borrowings that held the booking up, those that led to them, and no others.
spec fn is_traced(
  listed: [Int],
  booking: Int,
  held_up: [List<Int>],
  borrowings: [Borrowing],
) -> Bool {
  every number: Int {
    listed.has(number)
      == (held_up.get(number) is some(bookings) and bookings.has(booking)
        or led_to_any(number, listed, borrowings))
  }
}

// A borrowing holds up the bookings that it hit, and their heirs. Each has to owe its place to an
// earlier one, so that a ring of delays can't list a borrowing just because the next one does.
spec fn is_spread(held_up: [Int], number: Int, report: Report, setup: Setup) -> Bool {
  is_none_missed = every booking: Int {
    if is_reached(booking, number, held_up, report, setup) { held_up.has(booking) }
  }

  is_none_missed
    and every i, booking in held_up { is_reached(booking, number, held_up[..i], report, setup) }
}

spec fn is_reached(booking: Int, number: Int, others: [Int], report: Report, setup: Setup) -> Bool {
  is_hit(booking, number, report, setup) or any other in others {
    follows_late_issue(booking, other, report, setup) or waited_for(booking, other, report, setup)
  }
}

spec fn is_hit(booking: Int, number: Int, report: Report, setup: Setup) -> Bool {
  any delay in report.delays {
    setup.first_of(delay.booking) == booking
      and any setback in delay.setbacks { points_to(setback.cause, number) }
  }
}

spec fn follows_late_issue(booking: Int, other: Int, report: Report, setup: Setup) -> Bool {
  any delay in report.delays {
    setup.first_of(delay.booking) == booking and any setback in delay.setbacks {
      setback.cause is :issued_late(late) and setup.first_of(late) == other
    }
  }
}

spec fn waited_for(booking: Int, other: Int, report: Report, setup: Setup) -> Bool {
  any operation, outcome in report.outcomes {
    stands_for(booking, operation, setup) and any wait in outcome.waits {
      wait.holdup is :operation(ahead) and stands_for(other, ahead, setup)
    }
  }
}

spec fn stands_for(booking: Int, operation: Int, setup: Setup) -> Bool {
  setup.operations.get(operation) is some(given) and given.bookings[0] == booking
}

spec fn points_to(cause: Cause, number: Int) -> Bool {
  match cause {
    :lacked(shortage) => shortage.origin is :lent(borrowing) and borrowing == number
    :opened(borrowing) => borrowing == number
    :recalled(_) | :issued_late(_) => false
  }
}

spec fn led_to_any(number: Int, numbers: [Int], borrowings: [Borrowing]) -> Bool {
  any later in numbers { earlier_borrowing(borrowings, later) == number }
}

// Returns the borrowing that took the tool which this one replaced.
spec fn earlier_borrowing(borrowings: [Borrowing], number: Int) -> Int? {
  if borrowings.get(number) is some(borrowing) and borrowing.origin is :lent(earlier) {
    earlier
  } else {
    none
  }
}

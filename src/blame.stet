// Follows a delay's setbacks back to the borrowings behind them.

part of trace

// `delay_of` has each booking's position in `delays`.
type Tracer { delays: List<Delay> = [], delay_of: Map<Int, Int> = Map(), marks: Marks }
  claim every booking, at in @delay_of { 0 <= at < @delays.size and @delays[at].booking == booking }
  claim every at, delay in @delays { @delay_of.get(delay.booking) == at }

fn Tracer.add(edit self, take delay: Delay, borrowings: [Borrowing]) {
  require not @delay_of.has(delay.booking)
  claim @delays.size == old @delays.size + 1
  claim every at, earlier in old @delays { @delays[at] == earlier }
  claim @delays.last() is some(added)
    and added.booking == delay.booking
    and added.issue == delay.issue
    and added.setbacks == delay.setbacks
    and is_traced(added, old @delays, borrowings)

  var leads = List<Int>()
  for done, setback in delay.setbacks {
    invariant every number: Int {
      leads.has(number) == is_lead(number, delay.setbacks[..done], @delays)
    }

    leads.append(@leads(setback.cause))
  }

  found = @marks.follow(leads, borrowings)
  @delay_of[delay.booking] = @delays.size
  @delays.push(Delay { ..delay, borrowings: found })
}

// Returns the borrowings that a cause points to.
fn Tracer.leads(self, cause: Cause) -> List<Int> {
  claim every number: Int { result.has(number) == points_to(cause, number, @delays) }

  match cause {
    :lacked(shortage) => if shortage.origin is :lent(borrowing) { [borrowing] } else { [] }
    :opened(borrowing) => [borrowing]
    :recalled(_) => []
    :issued_late(booking) => @delays[@delay_of[booking]].borrowings
  }
}

// For each borrowing, `seen_in` has the latest search that reached it, which saves clearing a set.
type Marks { searches: Int = 0, seen_in: List<Int> }
  claim every search in @seen_in { search <= @searches }

// Returns the leads and every borrowing before them, from first to last.
fn Marks.follow(edit self, leads: [Int], borrowings: [Borrowing]) -> List<Int> {
  claim result.is_sorted()
  claim every lead in leads { result.has(lead) }
  claim every number in result {
    if earlier_borrowing(borrowings, number) is some(earlier) { result.has(earlier) }
  }

  claim every number in result { leads.has(number) or led_to_any(number, result, borrowings) }

  @searches += 1
  var found = List<Int>()
  for done, lead in leads {
    invariant every number, search in @seen_in { found.has(number) == (search == @searches) }

    var next: Int? = lead
    while next is some(borrowing) and @seen_in[borrowing] != @searches {
      invariant every each in leads[..done] { found.has(each) }
      invariant next == lead or found.has(lead)
      invariant every number in found {
        if earlier_borrowing(borrowings, number) is some(earlier) {
          found.has(earlier) or next == earlier
        }
      }

      invariant every number in found { leads.has(number) or led_to_any(number, found, borrowings) }
      invariant if next is some(number) {
        leads.has(number) or led_to_any(number, found, borrowings)
      }

      @seen_in[borrowing] = @searches
      found.push(borrowing)
      next = if borrowings[borrowing].origin is :lent(earlier) { earlier } else { none }
    }
  }

  found.sort()
  found
}

pub spec fn are_all_traced(delays: [Delay], borrowings: [Borrowing]) -> Bool {
  every at, delay in delays { is_traced(delay, delays[..at], borrowings) }
}

// A delay lists the borrowings that its setbacks point to, those that led to them, and no others.
spec fn is_traced(delay: Delay, earlier: [Delay], borrowings: [Borrowing]) -> Bool {
  every number: Int {
    delay.borrowings.has(number)
      == (is_lead(number, delay.setbacks, earlier)
        or led_to_any(number, delay.borrowings, borrowings))
  }
}

spec fn is_lead(number: Int, setbacks: [Setback], earlier: [Delay]) -> Bool {
  any setback in setbacks { points_to(setback.cause, number, earlier) }
}

spec fn points_to(cause: Cause, number: Int, earlier: [Delay]) -> Bool {
  match cause {
    :lacked(shortage) => shortage.origin is :lent(borrowing) and borrowing == number
    :opened(borrowing) => borrowing == number
    :recalled(_) => false
    :issued_late(booking) => any delay in earlier {
      delay.booking == booking and delay.borrowings.has(number)
    }
  }
}

spec fn led_to_any(number: Int, numbers: [Int], borrowings: [Borrowing]) -> Bool {
  any later in numbers { earlier_borrowing(borrowings, later) == number }
}

// Returns the borrowing that took the tool which this one replaced.
spec fn earlier_borrowing(borrowings: [Borrowing], number: Int) -> Int? {
  if borrowings.get(number) is some(borrowing) and borrowing.origin is :lent(earlier) {
    earlier
  } else {
    none
  }
}

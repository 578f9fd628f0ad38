// Finds the late bookings, and traces each through the setbacks and borrowings behind it.
//
// Any tray of a recipe can fill a booking, so a delay is traced through all of them. The tray that
// finally came may be blameless, while another sits without a tool that it lent yesterday.

import ./report { Borrowing, Cause, Delay, Issue, Setback }
import ./setup { Setup }

// A setback counts until its tray is next on the shelf.
type Entry { setback: Setback, until: Int? = none }

// `open` has each tray's entries that haven't ended.
pub type SetbackLog { entries: List<Entry> = [], open: List<List<Int>> }

pub fn SetbackLog.new(tray_count: Size) -> SetbackLog {
  SetbackLog { open: List.filled(tray_count, List<Int>()) }
}

// Adds a setback, unless the tray already has one with this cause.
pub fn SetbackLog.note(edit self, at: Int, tray: Int, cause: Cause) {
  if @open[tray].any(entry => @entries[entry].setback.cause == cause) { return }
  @open[tray].push(@entries.size)
  @entries.push(Entry { setback: Setback { at, tray, cause } })
}

pub fn SetbackLog.reach_shelf(edit self, at: Int, tray: Int) {
  for entry in replace(edit @open[tray], []) { @entries[entry].until = at }
}

pub fn delays(
  setup: Setup,
  log: SetbackLog,
  issues: [Issue],
  borrowings: [Borrowing],
) -> List<Delay> {
  var windows = List.filled(setup.recipes.size, Window {})
  for entry in log.entries {
    windows[setup.trays[entry.setback.tray].recipe].coming.push_back(entry)
  }

  issue_of = Map.of(issues, issue => (issue.booking, issue))
  var tracer = Tracer { marks: Marks { seen_in: List.filled(borrowings.size, 0) } }
  for booking in setup.bookings_in_turn() {
    needed_at = setup.bookings[booking].needed_at
    issue: Issue? = issue_of.get(booking)
    if issue?.at == needed_at { continue }
    setbacks = windows[setup.bookings[booking].recipe].slide_to(needed_at, issue?.at)
    tracer.add(Delay { booking, issue, setbacks, borrowings: [] }, borrowings)
  }

  take tracer.delays
}

// One recipe's setbacks. Its bookings are filled in turn, so both ends of a wait only move forward.
type Window { coming: Deque<Entry> = Deque(), current: List<Entry> = [] }

// Returns the setbacks that overlap a wait.
fn Window.slide_to(edit self, start: Int, end: Int?) -> List<Setback> {
  while @coming.first() is some(next) and next.setback.at < (end else Int.max_value()) {
    setback = copy next.setback

    // A tray's latest late issue leads on to its earlier ones, so a long backlog needn't list all.
    if setback.cause is :issued_late(_) {
      @current.retain(
        entry => entry.setback.tray != setback.tray or entry.setback.cause is not :issued_late(_)
      )
    }

    @current.push(@coming.remove(0))
  }

  @current.retain(entry => (entry.until else Int.max_value()) > start)
  @current.map(entry => entry.setback)
}

// `delay_of` has each booking's position in `delays`.
type Tracer { delays: List<Delay> = [], delay_of: Map<Int, Int> = Map(), marks: Marks }
  claim every booking, at in @delay_of { 0 <= at < @delays.size and @delays[at].booking == booking }
  claim every at, delay in @delays { @delay_of.get(delay.booking) == at }

fn Tracer.add(edit self, take delay: Delay, borrowings: [Borrowing]) {
  require not @delay_of.has(delay.booking)
  claim @delays.size == old @delays.size + 1
  claim every at, earlier in old @delays { @delays[at] == earlier }
  claim @delays.last() is some(added)
    and added.booking == delay.booking
    and added.issue == delay.issue
    and added.setbacks == delay.setbacks
    and is_traced(added, old @delays, borrowings)

  var leads = List<Int>()
  for done, setback in delay.setbacks {
    invariant every number: Int {
      leads.has(number) == is_lead(number, delay.setbacks[..done], @delays)
    }

    leads.append(@leads(setback.cause))
  }

  found = @marks.follow(leads, borrowings)
  @delay_of[delay.booking] = @delays.size
  @delays.push(Delay { ..delay, borrowings: found })
}

// Returns the borrowings that a cause points to.
fn Tracer.leads(self, cause: Cause) -> List<Int> {
  claim every number: Int { result.has(number) == points_to(cause, number, @delays) }

  match cause {
    :lacked(shortage) => if shortage.origin is :lent(borrowing) { [borrowing] } else { [] }
    :opened(borrowing) => [borrowing]
    :recalled(_) => []
    :issued_late(booking) => @delays[@delay_of[booking]].borrowings
  }
}

// For each borrowing, `seen_in` has the latest search that reached it, which saves clearing a set.
type Marks { searches: Int = 0, seen_in: List<Int> }
  claim every search in @seen_in { search <= @searches }

// Returns the leads and every borrowing before them, from first to last.
fn Marks.follow(edit self, leads: [Int], borrowings: [Borrowing]) -> List<Int> {
  claim result.is_sorted()
  claim every lead in leads { result.has(lead) }
  claim every number in result {
    if earlier_borrowing(borrowings, number) is some(earlier) { result.has(earlier) }
  }

  claim every number in result { leads.has(number) or led_to_any(number, result, borrowings) }

  @searches += 1
  var found = List<Int>()
  for done, lead in leads {
    invariant every number, search in @seen_in { found.has(number) == (search == @searches) }
    invariant every each in leads[..done] { found.has(each) }
    invariant every number in found {
      if earlier_borrowing(borrowings, number) is some(earlier) { found.has(earlier) }
    }

    invariant every number in found { leads.has(number) or led_to_any(number, found, borrowings) }

    var next: Int? = lead
    while next is some(borrowing) and @seen_in[borrowing] != @searches {
      invariant every number, search in @seen_in { found.has(number) == (search == @searches) }
      invariant every each in leads[..done] { found.has(each) }
      invariant next == lead or found.has(lead)
      invariant every number in found {
        if earlier_borrowing(borrowings, number) is some(earlier) {
          found.has(earlier) or next == earlier
        }
      }

      invariant every number in found { leads.has(number) or led_to_any(number, found, borrowings) }
      invariant if next is some(number) {
        leads.has(number) or led_to_any(number, found, borrowings)
      }

      @seen_in[borrowing] = @searches
      found.push(borrowing)
      next = if borrowings[borrowing].origin is :lent(earlier) { earlier } else { none }
    }
  }

  found.sort()
  found
}

// A delay lists the borrowings that its setbacks point to, those that led to them, and no others.
spec fn is_traced(delay: Delay, earlier: [Delay], borrowings: [Borrowing]) -> Bool {
  every number: Int {
    delay.borrowings.has(number)
      == (is_lead(number, delay.setbacks, earlier)
        or led_to_any(number, delay.borrowings, borrowings))
  }
}

spec fn is_lead(number: Int, setbacks: [Setback], earlier: [Delay]) -> Bool {
  any setback in setbacks { points_to(setback.cause, number, earlier) }
}

spec fn points_to(cause: Cause, number: Int, earlier: [Delay]) -> Bool {
  match cause {
    :lacked(shortage) => shortage.origin is :lent(borrowing) and borrowing == number
    :opened(borrowing) => borrowing == number
    :recalled(_) => false
    :issued_late(booking) => any delay in earlier {
      delay.booking == booking and delay.borrowings.has(number)
    }
  }
}

spec fn led_to_any(number: Int, numbers: [Int], borrowings: [Borrowing]) -> Bool {
  any later in numbers { earlier_borrowing(borrowings, later) == number }
}

// Returns the borrowing that took the tool which this one replaced.
spec fn earlier_borrowing(borrowings: [Borrowing], number: Int) -> Int? {
  if borrowings.get(number) is some(borrowing) and borrowing.origin is :lent(earlier) {
    earlier
  } else {
    none
  }
}

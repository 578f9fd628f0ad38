// Finds the late bookings, and traces each through the setbacks and borrowings behind it.
//
// Any tray of a recipe can fill a booking, so a delay is traced through all of them. The tray that
// finally came may be blameless, while another sits without a tool that it lent yesterday.

import ./report { Borrowing, Cause, Delay, Issue, Setback }
import ./setup { Setup }

// A setback counts until its tray is next on the shelf.
type Entry { setback: Setback, until: Int? = none }

// `open` has each tray's entries that haven't ended.
pub type SetbackLog { entries: List<Entry> = [], open: List<List<Int>> }

pub fn SetbackLog.new(tray_count: Size) -> SetbackLog {
  SetbackLog { open: List.filled(tray_count, List<Int>()) }
}

// Adds a setback, unless the tray already has one with this cause.
pub fn SetbackLog.note(edit self, at: Int, tray: Int, cause: Cause) {
  if @open[tray].any(entry => @entries[entry].setback.cause == cause) { return }
  @open[tray].push(@entries.size)
  @entries.push(Entry { setback: Setback { at, tray, cause } })
}

pub fn SetbackLog.reach_shelf(edit self, at: Int, tray: Int) {
  for entry in replace(edit @open[tray], []) { @entries[entry].until = at }
}

pub fn delays(
  setup: Setup,
  log: SetbackLog,
  issues: [Issue],
  borrowings: [Borrowing],
) -> List<Delay> {
  // Without this, a ring of borrowings could each be listed for leading to the next.
  require every number, borrowing in borrowings {
    if borrowing.origin is :lent(earlier) { earlier < number }
  }

  claim are_all_late_listed(result, setup, issues)
  claim every delay in result { has_its_setbacks(delay, setup, log.entries) }
  claim are_all_traced(result, borrowings)

  var windows = log.by_recipe(setup).map(entries => Window.new(entries))
  issue_of = Map.of(issues, issue => (issue.booking, issue))
  var tracer = Tracer { marks: Marks { seen_in: List.filled(borrowings.size, 0) } }
  turns = setup.bookings_in_turn()
  for done, booking in turns {
    invariant every b in turns[..done] {
      is_on_time(b, setup, issues) or is_listed(b, tracer.delays)
    }

    invariant every delay in tracer.delays { is_late(delay, setup, issues) }

    needed_at = setup.bookings[booking].needed_at
    issue: Issue? = issue_of.get(booking)
    if issue?.at == needed_at { continue }
    end = issue?.at else Int.max_value()
    setbacks = windows[setup.bookings[booking].recipe].slide_to(needed_at, end)
    tracer.add(Delay { booking, issue, setbacks, borrowings: [] }, borrowings)
  }

  take tracer.delays
}

// Each booking is either on time or has one delay, which gives the issue that it got, if any.
pub spec fn are_all_late_listed(delays: [Delay], setup: Setup, issues: [Issue]) -> Bool {
  is_none_missed = every booking in 0..setup.bookings.size {
    is_on_time(booking, setup, issues) or is_listed(booking, delays)
  }

  is_none_missed
    and delays.all_distinct(delay => delay.booking)
    and every delay in delays { is_late(delay, setup, issues) }
}

spec fn is_on_time(booking: Int, setup: Setup, issues: [Issue]) -> Bool {
  any issue in issues {
    issue.booking == booking and issue.at == setup.bookings.get(booking)?.needed_at
  }
}

spec fn is_listed(booking: Int, delays: [Delay]) -> Bool {
  any delay in delays { delay.booking == booking }
}

spec fn is_late(delay: Delay, setup: Setup, issues: [Issue]) -> Bool {
  setup.bookings.get(delay.booking) is some(booking)
    and if delay.issue is some(issue) {
      issues.has(issue) and issue.booking == delay.booking and issue.at != booking.needed_at
    } else {
      every issue in issues { issue.booking != delay.booking }
    }
}

spec fn has_its_setbacks(delay: Delay, setup: Setup, entries: [Entry]) -> Bool {
  booking = setup.bookings.get(delay.booking) else return false
  end = delay.issue?.at else Int.max_value()
  are_during(delay.setbacks, of_recipe(entries, setup, booking.recipe), booking.needed_at, end)
}

spec fn of_recipe(entries: [Entry], setup: Setup, recipe: Int) -> [Entry] {
  entries.filter(entry => setup.trays.get(entry.setback.tray)?.recipe == recipe)
}

fn SetbackLog.by_recipe(self, setup: Setup) -> List<List<Entry>> {
  claim result.size == setup.recipes.size
  claim every recipe, entries in result { entries == of_recipe(@entries, setup, recipe) }

  var groups = List.filled(setup.recipes.size, List<Entry>())
  for done, entry in @entries {
    invariant every recipe, entries in groups {
      entries == of_recipe(@entries[..done], setup, recipe)
    }

    groups[setup.trays[entry.setback.tray].recipe].push(entry)
  }

  groups
}

// One recipe's setbacks in order of time, and those among them that overlap the latest wait. Its
// bookings are filled in turn, so both ends of a wait only move forward.
type Window {
  entries: List<Entry>,
  seen: Int = 0,
  start: Int = Int.min_value(),
  end: Int = Int.min_value(),
  current: List<Entry> = [],
}
  claim 0 <= @seen <= @entries.size
  claim is_in_order(@entries)
  claim every entry in @current { @entries[..@seen].has(entry) and entry.setback.at < @end }
  claim every entry in @entries[..@seen] {
    @current.has(entry) or not lasts_past(entry, @start) or is_superseded(entry, @entries, @end)
  }

fn Window.new(take entries: List<Entry>) -> Window {
  require every i in 1..entries.size { entries[i - 1].setback.at <= entries[i].setback.at }
  claim result.entries == entries

  Window { entries }
}

// Returns the setbacks that overlap a wait.
fn Window.slide_to(edit self, start: Int, end: Int) -> List<Setback> {
  require start >= @start and end >= @end
  claim @entries == old @entries
  claim are_during(result, @entries, start, end)

  @start = start
  @end = end
  while @entries.get(@seen) is some(next) and next.setback.at < end {
    setback = next.setback

    // A tray's latest late issue leads on to its earlier ones, so a long backlog needn't list all.
    if setback.cause is :issued_late(_) {
      @current.retain(
        entry => entry.setback.tray != setback.tray or entry.setback.cause is not :issued_late(_)
      )
    }

    @current.push(next)
    @seen += 1
  }

  @current.retain(entry => (entry.until else Int.max_value()) > start)
  @current.map(entry => entry.setback)
}

// The setbacks are those of the entries that overlap a wait, but for superseded late issues.
spec fn are_during(setbacks: [Setback], entries: [Entry], start: Int, end: Int) -> Bool {
  is_none_extra = every setback in setbacks {
    any entry in entries { entry.setback == setback and overlaps(entry, start, end) }
  }

  is_none_extra and every entry in entries {
    if overlaps(entry, start, end) {
      setbacks.has(entry.setback) or is_superseded(entry, entries, end)
    }
  }
}

spec fn overlaps(entry: Entry, start: Int, end: Int) -> Bool {
  entry.setback.at < end and lasts_past(entry, start)
}

spec fn lasts_past(entry: Entry, minute: Int) -> Bool {
  minute < (entry.until else Int.max_value())
}

// It's a late issue, and its tray went out late again before `end`.
spec fn is_superseded(entry: Entry, entries: [Entry], end: Int) -> Bool {
  entry.setback.cause is :issued_late(_) and any other in entries {
    other != entry
      and other.setback.tray == entry.setback.tray
      and other.setback.cause is :issued_late(_)
      and entry.setback.at <= other.setback.at < end
  }
}

spec fn is_in_order(entries: [Entry]) -> Bool {
  every j in 0..entries.size {
    every i in 0..j { entries[i].setback.at <= entries[j].setback.at }
  }
}

// `delay_of` has each booking's position in `delays`.
type Tracer { delays: List<Delay> = [], delay_of: Map<Int, Int> = Map(), marks: Marks }
  claim every booking, at in @delay_of { 0 <= at < @delays.size and @delays[at].booking == booking }
  claim every at, delay in @delays { @delay_of.get(delay.booking) == at }

fn Tracer.add(edit self, take delay: Delay, borrowings: [Borrowing]) {
  require not @delay_of.has(delay.booking)
  claim @delays.size == old @delays.size + 1
  claim every at, earlier in old @delays { @delays[at] == earlier }
  claim @delays.last() is some(added)
    and added.booking == delay.booking
    and added.issue == delay.issue
    and added.setbacks == delay.setbacks
    and is_traced(added, old @delays, borrowings)

  var leads = List<Int>()
  for done, setback in delay.setbacks {
    invariant every number: Int {
      leads.has(number) == is_lead(number, delay.setbacks[..done], @delays)
    }

    leads.append(@leads(setback.cause))
  }

  found = @marks.follow(leads, borrowings)
  @delay_of[delay.booking] = @delays.size
  @delays.push(Delay { ..delay, borrowings: found })
}

// Returns the borrowings that a cause points to.
fn Tracer.leads(self, cause: Cause) -> List<Int> {
  claim every number: Int { result.has(number) == points_to(cause, number, @delays) }

  match cause {
    :lacked(shortage) => if shortage.origin is :lent(borrowing) { [borrowing] } else { [] }
    :opened(borrowing) => [borrowing]
    :recalled(_) => []
    :issued_late(booking) => @delays[@delay_of[booking]].borrowings
  }
}

// For each borrowing, `seen_in` has the latest search that reached it, which saves clearing a set.
type Marks { searches: Int = 0, seen_in: List<Int> }
  claim every search in @seen_in { search <= @searches }

// Returns the leads and every borrowing before them, from first to last.
fn Marks.follow(edit self, leads: [Int], borrowings: [Borrowing]) -> List<Int> {
  claim result.is_sorted()
  claim every lead in leads { result.has(lead) }
  claim every number in result {
    if earlier_borrowing(borrowings, number) is some(earlier) { result.has(earlier) }
  }

  claim every number in result { leads.has(number) or led_to_any(number, result, borrowings) }

  @searches += 1
  var found = List<Int>()
  for done, lead in leads {
    invariant every number, search in @seen_in { found.has(number) == (search == @searches) }

    var next: Int? = lead
    while next is some(borrowing) and @seen_in[borrowing] != @searches {
      invariant every each in leads[..done] { found.has(each) }
      invariant next == lead or found.has(lead)
      invariant every number in found {
        if earlier_borrowing(borrowings, number) is some(earlier) {
          found.has(earlier) or next == earlier
        }
      }

      invariant every number in found { leads.has(number) or led_to_any(number, found, borrowings) }
      invariant if next is some(number) {
        leads.has(number) or led_to_any(number, found, borrowings)
      }

      @seen_in[borrowing] = @searches
      found.push(borrowing)
      next = if borrowings[borrowing].origin is :lent(earlier) { earlier } else { none }
    }
  }

  found.sort()
  found
}

pub spec fn are_all_traced(delays: [Delay], borrowings: [Borrowing]) -> Bool {
  every at, delay in delays { is_traced(delay, delays[..at], borrowings) }
}

// A delay lists the borrowings that its setbacks point to, those that led to them, and no others.
spec fn is_traced(delay: Delay, earlier: [Delay], borrowings: [Borrowing]) -> Bool {
  every number: Int {
    delay.borrowings.has(number)
      == (is_lead(number, delay.setbacks, earlier)
        or led_to_any(number, delay.borrowings, borrowings))
  }
}

spec fn is_lead(number: Int, setbacks: [Setback], earlier: [Delay]) -> Bool {
  any setback in setbacks { points_to(setback.cause, number, earlier) }
}

spec fn points_to(cause: Cause, number: Int, earlier: [Delay]) -> Bool {
  match cause {
    :lacked(shortage) => shortage.origin is :lent(borrowing) and borrowing == number
    :opened(borrowing) => borrowing == number
    :recalled(_) => false
    :issued_late(booking) => any delay in earlier {
      delay.booking == booking and delay.borrowings.has(number)
    }
  }
}

spec fn led_to_any(number: Int, numbers: [Int], borrowings: [Borrowing]) -> Bool {
  any later in numbers { earlier_borrowing(borrowings, later) == number }
}

// Returns the borrowing that took the tool which this one replaced.
spec fn earlier_borrowing(borrowings: [Borrowing], number: Int) -> Int? {
  if borrowings.get(number) is some(borrowing) and borrowing.origin is :lent(earlier) {
    earlier
  } else {
    none
  }
}

// Finds the late bookings, and traces each through the setbacks and borrowings behind it.
//
// Any tray of a recipe can fill a booking, so a delay is traced through all of them. The tray that
// finally came may be blameless, while another sits without a tool that it lent yesterday.

part delays/setbacks, delays/borrowings, delays/borrowings_spec, delays/borrowings_proofs

import ./report { Borrowing, Cause, Delay, Issue, Outcome, Report, Setback, Wait }
import ./setup { Booking, Setup }

// A setback counts until its tray is next on the shelf.
type Entry {
  setback: Setback,
  until: Int? = none,
  waited: List<Span>,  // For a late issue, when its booking had been waiting for the recipe.
}

// `open` has each tray's entries that haven't ended.
pub type SetbackLog { entries: List<Entry> = [], open: List<List<Int>> }

pub fn SetbackLog.new(tray_count: Size) -> SetbackLog {
  SetbackLog { open: List.filled(tray_count, List<Int>()) }
}

// Adds a setback, unless the tray already has one with this cause.
pub fn SetbackLog.note(edit self, at: Int, tray: Int, cause: Cause, take waited: List<Span> = []) {
  if @open[tray].any(entry => @entries[entry].setback.cause == cause) { return }
  @open[tray].push(@entries.size)
  @entries.push(Entry { setback: Setback { at, tray, cause }, waited })
}

pub fn SetbackLog.reach_shelf(edit self, at: Int, tray: Int) {
  for entry in replace(edit @open[tray], []) { @entries[entry].until = at }
}

// Leaves each delay's borrowings for `add_borrowings`.
pub fn find_delays(
  setup: Setup,
  log: SetbackLog,
  issues: [Issue],
  outcomes: [Outcome],
) -> List<Delay> {
  claim are_all_late_listed(result, setup, issues)
  claim every delay in result { has_its_setbacks(delay, setup, log.entries, outcomes) }

  var windows = log.by_recipe(setup).map(entries => Window.new(entries))
  issue_of = Map.of(issues, issue => (issue.booking, issue))
  var found = List<Delay>()
  turns = setup.bookings_in_turn()
  for done, booking in turns {
    invariant every b in turns[..done] { is_on_time(b, setup, issues) or is_listed(b, found) }

    invariant every delay in found { is_late(delay, setup, issues) }
    invariant every delay in found { turns[..done].has(delay.booking) }
    invariant found.all_distinct(delay => delay.booking)

    Booking { operation, recipe, needed_at, .. } = setup.bookings[booking]
    issue: Issue? = issue_of.get(booking)
    if issue?.at == needed_at { continue }
    setbacks = if operation is some(listed) {
      setbacks_during(windows[recipe].entries, spans_waiting_for(recipe, outcomes[listed]))
    } else {
      windows[recipe].slide_to(Span { start: needed_at, end: issue?.at else Int.max_value() })
    }

    found.push(Delay { booking, issue, setbacks, borrowings: [] })
  }

  found
}

pub fn spans_waiting_for(recipe: Int, outcome: Outcome) -> List<Span> {
  claim every span in result {
    any wait in outcome.waits {
      is_wait_for(recipe, wait) and wait.start == span.start and wait.end == span.end
    }
  }

  claim every wait in outcome.waits {
    if is_wait_for(recipe, wait) { result.has(Span { start: wait.start, end: wait.end }) }
  }

  outcome.waits
    .filter(wait => wait.holdup is :recipes(recipes) and recipes.has(recipe))
    .map(wait => Span { start: wait.start, end: wait.end })
}

spec fn is_wait_for(recipe: Int, wait: Wait) -> Bool {
  wait.holdup is :recipes(recipes) and recipes.has(recipe)
}

// Each booking is either on time or has one delay, which gives the issue that it got, if any.
pub spec fn are_all_late_listed(delays: [Delay], setup: Setup, issues: [Issue]) -> Bool {
  is_none_missed = every booking in 0..setup.bookings.size {
    is_on_time(booking, setup, issues) or is_listed(booking, delays)
  }

  is_none_missed
    and delays.all_distinct(delay => delay.booking)
    and every delay in delays { is_late(delay, setup, issues) }
}

spec fn is_on_time(booking: Int, setup: Setup, issues: [Issue]) -> Bool {
  any issue in issues {
    issue.booking == booking and issue.at == setup.bookings.get(booking)?.needed_at
  }
}

spec fn is_listed(booking: Int, delays: [Delay]) -> Bool {
  any delay in delays { delay.booking == booking }
}

spec fn is_late(delay: Delay, setup: Setup, issues: [Issue]) -> Bool {
  setup.bookings.get(delay.booking) is some(booking)
    and if delay.issue is some(issue) {
      issues.has(issue) and issue.booking == delay.booking and issue.at != booking.needed_at
    } else {
      every issue in issues { issue.booking != delay.booking }
    }
}

spec fn has_its_setbacks(delay: Delay, setup: Setup, all: [Entry], outcomes: [Outcome]) -> Bool {
  booking = setup.bookings.get(delay.booking) else return false
  spans = spans_of(delay, booking, outcomes) else return false
  are_during(delay.setbacks, of_recipe(all, setup, booking.recipe), spans)
}

// When a late booking was waiting for its recipe.
spec fn spans_of(delay: Delay, booking: Booking, outcomes: [Outcome]) -> List<Span>? {
  end = delay.issue?.at else Int.max_value()
  operation = booking.operation else return [Span { start: booking.needed_at, end }]
  outcome = try outcomes.get(operation)
  spans_waiting_for(booking.recipe, outcome)
}

spec fn of_recipe(entries: [Entry], setup: Setup, recipe: Int) -> [Entry] {
  entries.filter(entry => setup.trays.get(entry.setback.tray)?.recipe == recipe)
}

fn SetbackLog.by_recipe(self, setup: Setup) -> List<List<Entry>> {
  claim result.size == setup.recipes.size
  claim every recipe, entries in result { entries == of_recipe(@entries, setup, recipe) }

  var groups = List.filled(setup.recipes.size, List<Entry>())
  for done, entry in @entries {
    invariant every recipe, entries in groups {
      entries == of_recipe(@entries[..done], setup, recipe)
    }

    groups[setup.trays[entry.setback.tray].recipe].push(entry)
  }

  groups
}

// Finds the late bookings, and traces each through the setbacks and borrowings behind it.
//
// Any tray of a recipe can fill a booking, so a delay is traced through all of them. The tray that
// finally came may be blameless, while another sits without a tool that it lent yesterday.

import ./report { Borrowing, Cause, Delay, Issue, Setback }
import ./setup { Setup }

// A setback counts until its tray is next on the shelf.
type Entry { setback: Setback, until: Int? = none }

// `open` has each tray's entries that haven't ended.
pub type SetbackLog { entries: List<Entry> = [], open: List<List<Int>> }

pub fn SetbackLog.new(tray_count: Size) -> SetbackLog {
  SetbackLog { open: List.filled(tray_count, List<Int>()) }
}

// Adds a setback, unless the tray already has one with this cause.
pub fn SetbackLog.note(edit self, at: Int, tray: Int, cause: Cause) {
  if @open[tray].any(entry => @entries[entry].setback.cause == cause) { return }
  @open[tray].push(@entries.size)
  @entries.push(Entry { setback: Setback { at, tray, cause } })
}

pub fn SetbackLog.reach_shelf(edit self, at: Int, tray: Int) {
  for entry in replace(edit @open[tray], []) { @entries[entry].until = at }
}

pub fn delays(
  setup: Setup,
  log: SetbackLog,
  issues: [Issue],
  borrowings: [Borrowing],
) -> List<Delay> {
  var windows = List.filled(setup.recipes.size, Window {})
  for entry in log.entries {
    windows[setup.trays[entry.setback.tray].recipe].coming.push_back(entry)
  }

  issue_of = Map.of(issues, issue => (issue.booking, issue))
  var tracer = Tracer { taken_by: List.filled(borrowings.size, -1) }
  for booking in setup.bookings_in_turn() {
    needed_at = setup.bookings[booking].needed_at
    issue: Issue? = issue_of.get(booking)
    if issue?.at == needed_at { continue }
    setbacks = windows[setup.bookings[booking].recipe].slide_to(needed_at, issue?.at)
    tracer.add(Delay { booking, issue, setbacks, borrowings: [] }, borrowings)
  }

  take tracer.delays
}

// One recipe's setbacks. Its bookings are filled in turn, so both ends of a wait only move forward.
type Window { coming: Deque<Entry> = Deque(), current: List<Entry> = [] }

// Returns the setbacks that overlap a wait.
fn Window.slide_to(edit self, start: Int, end: Int?) -> List<Setback> {
  while @coming.first() is some(next) and next.setback.at < (end else Int.max_value()) {
    setback = copy next.setback

    // A tray's latest late issue leads on to its earlier ones, so a long backlog needn't list all.
    if setback.cause is :issued_late(_) {
      @current.retain(
        entry => entry.setback.tray != setback.tray or entry.setback.cause is not :issued_late(_)
      )
    }

    @current.push(@coming.remove(0))
  }

  @current.retain(entry => (entry.until else Int.max_value()) > start)
  @current.map(entry => entry.setback)
}

type Tracer {
  delays: List<Delay> = [],
  delay_of: Map<Int, Int> = Map(),  // By booking.
  taken_by: List<Int>,              // For each borrowing, the latest delay that lists it.
}

fn Tracer.add(edit self, take delay: Delay, borrowings: [Borrowing]) {
  position = @delays.size
  var found = List<Int>()
  for setback in delay.setbacks {
    for lead in @leads(setback.cause) {
      var next: Int? = lead
      while next is some(borrowing) and @taken_by[borrowing] != position {
        @taken_by[borrowing] = position
        found.push(borrowing)
        next = if borrowings[borrowing].origin is :lent(earlier) { earlier } else { none }
      }
    }
  }

  found.sort()
  @delay_of[delay.booking] = position
  @delays.push(Delay { ..delay, borrowings: found })
}

// Returns the borrowings that a cause points to.
fn Tracer.leads(self, cause: Cause) -> List<Int> {
  match cause {
    :lacked(shortage) => if shortage.origin is :lent(borrowing) { [borrowing] } else { [] }
    :opened(borrowing) => [borrowing]
    :recalled(_) => []
    :issued_late(booking) => @delays[@delay_of[booking]].borrowings
  }
}

// The part of the audit that checks rule 6. It works out each delay's setbacks and borrowings again
// from the rest of the report, in the slowest and plainest way.

import ./staff { is_anyone_free }
import ./transfers { Gap }
import ./turns { bookings_of, fellows_of, operation_of, turn_of }
import /src/report { Cause, Issue, Recall, Report, Setback, Shortage }
import /src/room { Room }
import /tests/lookups { recipe_of }

type TraceAudit { room: Room, report: Report, setbacks: List<Setback> = [] }

pub fn check_traces(room: Room, report: Report, gaps: [Gap], passed_over: [Setback]) {
  var audit = TraceAudit { room, report }
  audit.add_recorded_setbacks()
  audit.add_shortages(gaps, passed_over)

  late = List
    .filled_by(room.bookings.size, booking => booking)
    .filter(booking => audit.issue_of(booking)?.at != room.bookings[booking].needed_at)
    .sorted_by(booking => turn_of(room, booking))
  expect report.delays.map(delay => delay.booking) == late

  var setbacks = List.filled(room.bookings.size, List<Setback>())
  for delay in report.delays {
    expect delay.issue == audit.issue_of(delay.booking)
    all = audit.setbacks.filter(setback => audit.holds_up(setback, delay.booking))
    listed = all.filter(setback => not audit.is_superseded(setback, all))
    expect delay.setbacks.size == listed.size and listed.all(each => delay.setbacks.has(each))
    expect delay.setbacks.map(setback => setback.at).is_sorted()
    setbacks[delay.booking] = all

    // A lone booking waits only for its recipe, so its late issue leads to all the earlier ones.
    if room.operations.is_empty() {
      late_issues = delay.setbacks.filter(setback => setback.cause is :issued_late(_))
      expect Set.of(late_issues.map(setback => setback.tray)).size == late_issues.size
    }
  }

  // This audit follows every late issue, so this also shows that listing only some loses nothing.
  var blamed = List.filled(room.bookings.size, List<Int>())
  loop {
    next = List.filled_by(blamed.size, each => audit.borrowings_behind(each, setbacks, blamed))
    if next == blamed { break }
    blamed = next
  }

  for delay in report.delays { expect delay.borrowings == blamed[delay.booking] }
  for operation, outcome in report.outcomes {
    expect outcome.borrowings == blamed[bookings_of(room, operation)[0]]
  }
}

// A recall reaches a tray at once, or as it comes back if it's out at the time.
pub fn recalled_at(room: Room, report: Report, recall: Recall, tray: Int) -> Int {
  issue = report.issues.last_where(each => each.tray == tray and each.at < recall.at)
    else return recall.at
  max(recall.at, issue.at + room.bookings[issue.booking].minutes)
}

// Each opening, recall and late issue sets a tray back.
fn TraceAudit.add_recorded_setbacks(edit self) {
  for number, borrowing in @report.borrowings {
    if borrowing.opened {
      @setbacks.push(Setback { at: borrowing.at, tray: borrowing.lender, cause: :opened(number) })
    }
  }

  for number, recall in @report.recalls {
    for tray in recall.trays {
      at = recalled_at(@room, @report, recall, tray)
      @setbacks.push(Setback { at, tray, cause: :recalled(number) })
    }
  }

  for issue in @report.issues {
    if issue.at > @room.bookings[issue.booking].needed_at {
      @setbacks.push(Setback { at: issue.at, tray: issue.tray, cause: :issued_late(issue.booking) })
    }
  }
}

// An empty slot is a setback from the first minute in which its tray waited, with too few spares of
// that tool, and either someone was left idle or it was passed over for a less urgent tray.
fn TraceAudit.add_shortages(edit self, gaps: [Gap], passed_over: [Setback]) {
  for gap in gaps {
    tray = gap.slot.tray
    tools = recipe_of(@room, tray).tools
    tool = tools[gap.slot.slot]
    cause = Cause.lacked(Shortage { tool, origin: gap.origin })
    if @setbacks.any(each => each.tray == tray and each.cause == cause) { continue }

    for at in @waiting_minutes(gap) {
      missing = gaps.count(other => {
        other.slot.tray == tray and tools[other.slot.slot] == tool and other.is_open(at)
      })

      if @spare_count(tool, at) >= missing { continue }
      setback = Setback { at, tray, cause }
      if passed_over.has(setback) or @is_anyone_idle(tray, at) {
        @setbacks.push(setback)
        break
      }
    }
  }
}

// Returns the minutes at whose end a tray was washed and still had a gap, leaving out those in
// which nothing moved and nobody came to work.
fn TraceAudit.waiting_minutes(self, gap: Gap) -> List<Int> {
  moves = @report.moves.filter(move => move.tray == gap.slot.tray)
  minutes = @report.moves.map(move => move.at)
    + @report.transfers.map(transfer => transfer.at)
    + @room.shifts.map(shift => shift.start)
  minutes.sorted()
    .filter(at => gap.is_open(at) and moves.last_where(move => move.at <= at)?.stage == :washed)
}

// Returns how many spares of a tool there are at the end of a minute.
fn TraceAudit.spare_count(self, tool: Str, at: Int) -> Int {
  var count = 0
  for position, instrument in @room.instruments {
    latest = @report.transfers.last_where(each => each.instrument == position and each.at <= at)
    is_spare = if latest is some(transfer) {
      transfer.to == :spare
    } else {
      instrument.tray is none
    }

    if is_spare and instrument.tool == tool { count += 1 }
  }

  count
}

// Tests whether someone could still assemble a tray at the end of a minute.
fn TraceAudit.is_anyone_idle(self, tray: Int, at: Int) -> Bool {
  begun = @report.assemblies.filter(job => job.start <= at)
  is_anyone_free(@room, begun, at, recipe_of(@room, tray).assembly_minutes)
}

fn TraceAudit.issue_of(self, booking: Int) -> Issue? {
  @report.issues.first_where(issue => issue.booking == booking)
}

// A setback counts if it hit one of the recipe's trays before a wait for that recipe ended, and
// that tray hadn't been back on the shelf by the time that the wait began.
fn TraceAudit.holds_up(self, setback: Setback, booking: Int) -> Bool {
  @room.trays[setback.tray].recipe == @room.bookings[booking].recipe
    and @waits_of(booking).any(((start, end)) => {
      setback.at < end and not @report.moves.any(move => {
        move.tray == setback.tray and move.stage == :ready and setback.at < move.at <= start
      })
    })
}

// Returns the start and end of each of a booking's waits for its recipe.
fn TraceAudit.waits_of(self, position: Int) -> List<(Int, Int)> {
  booking = @room.bookings[position]
  operation = operation_of(@room, position)
    else return [(booking.needed_at, @issue_of(position)?.at else Int.max_value())]
  @report.outcomes[operation].waits.filter_map(wait => {
    :recipes(recipes) = wait.holdup else return none
    if not recipes.any(recipe => @room.recipes[recipe].name == booking.recipe) { return none }
    (wait.start, wait.end)
  })
}

// A delay lists only the latest late issue of each tray, and any that no later one leads to.
fn TraceAudit.is_superseded(self, setback: Setback, setbacks: [Setback]) -> Bool {
  setback.cause is :issued_late(_) and setbacks.any(later => {
    later.tray == setback.tray
      and later.at > setback.at
      and later.cause is :issued_late(booking)
      and @holds_up(setback, booking)
  })
}

// For each booking, `setbacks` has its own, and `blamed` the borrowings that were found so far.
fn TraceAudit.borrowings_behind(
  self,
  position: Int,
  setbacks: [List<Setback>],
  blamed: [List<Int>],
) -> List<Int> {
  var found = Set<Int>()
  if operation_of(@room, position) is some(operation) {
    for wait in @report.outcomes[operation].waits {
      if wait.holdup is :operation(other) { found.extend(blamed[bookings_of(@room, other)[0]]) }
    }
  }

  for setback in fellows_of(@room, position).flat_map(each => setbacks[each]) {
    match setback.cause {
      :opened(number) | :lacked(Shortage { origin: :lent(number), .. }) => found.add(number)
      :issued_late(booking) => found.extend(blamed[booking])
      :lacked(_) | :recalled(_) => {}
    }
  }

  for number, borrowing in reverse @report.borrowings {
    if found.has(number) and borrowing.origin is :lent(earlier) { found.add(earlier) }
  }

  found.keys().sorted()
}

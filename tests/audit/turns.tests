// The part of the audit that decides again, in each minute, who starts, who waits and for what, and
// who is cancelled. It also holds each outcome to rules 9 and 10.

import /src/report { Holdup, Report }
import /src/room { Room }
import /tests/lookups { recipe_position }

type TurnAudit { room: Room, report: Report }

pub fn operation_of(room: Room, booking: Int) -> Int? {
  room.operations.find_where(operation => operation.name == room.bookings[booking].operation)
}

// Returns the bookings that are filled together with this one, as listed.
pub fn fellows_of(room: Room, booking: Int) -> List<Int> {
  bookings_of(room, operation_of(room, booking) else return [booking])
}

pub fn bookings_of(room: Room, operation: Int) -> List<Int> {
  List
    .filled_by(room.bookings.size, booking => booking)
    .filter(booking => room.bookings[booking].operation == room.operations[operation].name)
}

pub fn turn_of(room: Room, booking: Int) -> (Int, Int) {
  (room.bookings[booking].needed_at, fellows_of(room, booking)[0])
}

// Returns when a tray reached the shelf, if it's there when the issues of a minute begin.
pub fn shelved_at(report: Report, tray: Int, at: Int) -> Int? {
  if report.recalls.any(recall => recall.at == at and recall.trays.has(tray)) { return none }
  latest = try report.moves.last_where(
    move => move.tray == tray and (move.at < at or (move.at == at and move.stage == :ready))
  )
  if latest.stage == :ready { latest.at } else { none }
}

pub fn check_operations(room: Room, report: Report) {
  audit = TurnAudit { room, report }
  expect report.outcomes.size == room.operations.size
  for operation in 0..room.operations.size { audit.check_outcome(operation) }
  if room.operations.is_empty() { return }

  firsts = List
    .filled_by(room.bookings.size, booking => booking)
    .filter(booking => fellows_of(room, booking)[0] == booking)
    .sorted_by(booking => turn_of(room, booking))
  for minute in audit.minutes() { audit.check_minute(minute, firsts) }
}

fn TurnAudit.check_outcome(self, operation: Int) {
  outcome = @report.outcomes[operation]
  bookings = bookings_of(@room, operation)
  needed_at = @turn(operation).0
  latest_start = @room.operations[operation].latest_start
  issues = @report.issues.filter(issue => bookings.has(issue.booking))
  if outcome.is_cancelled {
    expect issues.is_empty() and outcome.at == latest_start
  } else {
    expect issues.map(issue => (issue.booking, issue.at)) == bookings.map(b => (b, outcome.at))
    expect needed_at <= outcome.at <= latest_start
    for earlier in @ahead_of(operation) {
      expect @report.outcomes[earlier].at <= outcome.at
      expect @report.outcomes[earlier].is_cancelled or @leaves_at(earlier) <= outcome.at
    }
  }

  var end = needed_at
  for i, wait in outcome.waits {
    expect wait.start == end and wait.start < wait.end
    expect outcome.waits.get(i + 1)?.holdup != wait.holdup
    end = wait.end
  }

  expect end == if outcome.is_cancelled { outcome.at + 1 } else { outcome.at }
}

// Returns the minutes in which an answer could change, or is said to.
fn TurnAudit.minutes(self) -> List<Int> {
  minutes = @report.moves.flat_map(move => [move.at, move.at + 1][..])
    + @room.bookings.map(booking => booking.needed_at)
    + @report.outcomes.flat_map(outcome => outcome.waits.map(wait => wait.start))
    + @room.operations.map(operation => operation.latest_start)
    + List.filled_by(@room.operations.size, operation => @leaves_at(operation))
  Set.of(minutes).keys().sorted()
}

// `firsts` has each lone booking and the first of each operation, in turn.
fn TurnAudit.check_minute(self, now: Int, firsts: [Int]) {
  var shelf = List.filled(@room.recipes.size, 0)
  for tray, given in @room.trays {
    if shelved_at(@report, tray, now) is not none {
      shelf[recipe_position(@room, given.recipe)] += 1
    }
  }

  for first in firsts {
    if now < @room.bookings[first].needed_at { return }
    operation = operation_of(@room, first)
    issued_at = @report.issues.first_where(issue => issue.booking == first)?.at
    ended_at = operation.map(each => @report.outcomes[each].at) else issued_at else now
    if ended_at < now { continue }

    recipes =
      fellows_of(@room, first).map(each => recipe_position(@room, @room.bookings[each].recipe))
    short = Set.of(recipes).keys().filter(r => shelf[r] < recipes.count(each => each == r))
    var holdup: Holdup? = if short.is_empty() { none } else { :recipes(short) }
    if operation is some(listed) {
      if @in_the_way_of(listed, now) is some(other) { holdup = :operation(other) }
      waits = @report.outcomes[listed].waits
      expect waits.first_where(wait => wait.start <= now < wait.end)?.holdup == holdup
    }

    expect (issued_at == now) == (holdup is none)
    if holdup is none {
      for recipe in recipes { shelf[recipe] -= 1 }
    }
  }
}

fn TurnAudit.in_the_way_of(self, operation: Int, now: Int) -> Int? {
  ahead = @ahead_of(operation)
  user = ahead.first_where(each => {
    outcome = @report.outcomes[each]
    not outcome.is_cancelled and outcome.at <= now < @leaves_at(each)
  })

  user else ahead.filter(each => @report.outcomes[each].at > now).min_by(each => @turn(each))
}

// Returns the operations that come before this one in its theatre.
fn TurnAudit.ahead_of(self, operation: Int) -> List<Int> {
  theatre = @room.operations[operation].theatre else return []
  List
    .filled_by(@room.operations.size, other => other)
    .filter(other => @room.operations[other].theatre == theatre and @turn(other) < @turn(operation))
}

// Returns when an operation's turnover ends, supposing that it started.
fn TurnAudit.leaves_at(self, operation: Int) -> Int {
  longest = bookings_of(@room, operation).map(booking => @room.bookings[booking].minutes).max()
    else panic("no bookings")
  @report.outcomes[operation].at + longest + @room.operations[operation].turnover_minutes
}

fn TurnAudit.turn(self, operation: Int) -> (Int, Int) {
  turn_of(@room, bookings_of(@room, operation)[0])
}

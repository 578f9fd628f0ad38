// Keeps track of the listed operations: which are due, whose turn it is in each theatre, what each
// is waiting for, and how it ended.

import ./report { Holdup, Outcome, Wait }
import ./setup { Operation }

pub type Agenda {
  pub readonly operations: List<Operation>,
  pub readonly now: Int = 0,
  upcoming: Deque<Int>,                   // Those that aren't due yet, in turn.
  pub readonly waiting: List<Int> = [],   // Those that were due and had no outcome, in turn.
  pub readonly outcomes: List<Outcome?>,  // For each operation.
  waits: List<List<Wait>>,                // For each operation that has no outcome yet.
  theatres: List<Theatre>,
}
  claim @outcomes.size == @operations.size
  claim every o, ended in @outcomes {
    if ended is some(outcome) { outcome.at <= @now and is_in_time(outcome, @operations[o]) }
  }

  // A theatre has one operation at a time, in turn, with its turnover between them.
  claim every b, ended in @outcomes {
    every a in 0..@operations.size {
      if ended is some(later)
          and not later.is_cancelled
          and is_ahead(@operations[a], @operations[b]) {
        @outcomes[a] is some(earlier) and has_left(@operations[a], earlier, later.at)
      }
    }
  }

  claim every theatre in @theatres { is_in_turn(theatre.line, @operations) }
  claim every o, operation in @operations {
    if operation.theatre is some(t) {
      @theatres.get(t) is some(theatre)
        and if @outcomes[o] is some(outcome) {
          outcome.is_cancelled
            or (theatre.user is not none and has_left(operation, outcome, theatre.free_at))
        } else {
          theatre.line.has(o)
        }
    }
  }

type Theatre {
  line: Deque<Int> = Deque(),  // Its operations in turn, from the first that has no outcome.
  user: Int? = none,           // The last to start.
  free_at: Int = 0,            // When that one's turnover ends.
}

// Each operation starts or is cancelled in its own time, and after those ahead of it have left.
pub spec fn is_in_order(outcomes: [Outcome], operations: [Operation]) -> Bool {
  outcomes.size == operations.size and every b, later in outcomes {
    is_in_time(later, operations[b]) and every a, earlier in outcomes {
      if not later.is_cancelled and is_ahead(operations[a], operations[b]) {
        has_left(operations[a], earlier, later.at)
      }
    }
  }
}

spec fn is_in_time(outcome: Outcome, operation: Operation) -> Bool {
  if outcome.is_cancelled {
    outcome.at == operation.latest_start
  } else {
    operation.needed_at <= outcome.at <= operation.latest_start
  }
}

spec fn is_ahead(a: Operation, b: Operation) -> Bool {
  a.theatre is not none
    and a.theatre == b.theatre
    and (a.needed_at, a.bookings[0]) < (b.needed_at, b.bookings[0])
}

// It has been cancelled, or its last tray has come back and its turnover has passed.
spec fn has_left(operation: Operation, outcome: Outcome, minute: Int) -> Bool {
  held = if outcome.is_cancelled { 0 } else { operation.minutes + operation.turnover_minutes }
  outcome.at + held <= minute
}

spec fn is_in_turn(line: Deque<Int>, operations: [Operation]) -> Bool {
  every j in 0..line.size {
    operations.get(line[j]) is some(later) and every i in 0..j {
      operations.get(line[i]) is some(earlier) and earlier.turn() <= later.turn()
    }
  }
}

pub fn Agenda.new(take operations: List<Operation>, theatre_count: Size) -> Agenda {
  claim result.operations == operations and every ended in result.outcomes { ended is none }

  in_turn = List.filled_by(operations.size, i => i).sorted_by(i => operations[i].turn())
  var theatres = List.filled(theatre_count, Theatre {})
  for done, operation in in_turn {
    invariant every theatre in theatres {
      is_in_turn(theatre.line, operations)
        and every i in 0..theatre.line.size { in_turn[..done].has(theatre.line[i]) }
    }

    invariant every o in in_turn[..done] {
      if operations[o].theatre is some(t) {
        theatres.get(t) is some(theatre) and theatre.line.has(o)
      }
    }

    if operations[operation].theatre is some(theatre) {
      theatres[theatre].line.push_back(operation)
    }
  }

  Agenda {
    theatres,
    upcoming: Deque.of(in_turn),
    outcomes: List<Outcome?>.filled(operations.size, none),
    waits: List.filled(operations.size, List<Wait>()),
    operations,
  }
}

pub fn Agenda.advance(edit self, now: Int) {
  require now >= @now

  @now = now
  @waiting.retain(operation => @outcomes[operation] is none)
  while @upcoming.first() is some(operation) and @operations[operation].needed_at <= now {
    @waiting.push(operation)
    @upcoming.pop_front()
  }
}

// Returns the operation that's using this one's theatre, or else the earlier one whose turn it is.
pub fn Agenda.in_the_way_of(self, operation: Int) -> Int? {
  theatre = @theatres[try @operations[operation].theatre]
  if theatre.user is some(user) and @now < theatre.free_at { return user }
  if theatre.line[0] == operation { none } else { theatre.line[0] }
}

pub fn Agenda.start(edit self, operation: Int) {
  require @outcomes[operation] is none and @in_the_way_of(operation) is none
  require @operations[operation].needed_at <= @now <= @operations[operation].latest_start
  claim @outcomes[operation] is some(outcome) and outcome.at == @now and not outcome.is_cancelled
  claim every o, ended in @outcomes { o == operation or ended == (old @outcomes)[o] }

  if edit @waits[operation].last() is some(wait) { wait.end = @now }
  @outcomes[operation] = Outcome { at: @now, waits: replace(edit @waits[operation], []) }

  given = @operations[operation]
  edit theatre = @theatres[given.theatre else return]
  theatre.user = operation
  theatre.free_at = @now + given.minutes + given.turnover_minutes
  theatre.move_up(@outcomes)
}

// Notes why an operation can't start in this minute, and cancels it if that was its last chance.
pub fn Agenda.hold_up(edit self, operation: Int, take holdup: Holdup) {
  require @outcomes[operation] is none
  claim if @outcomes[operation] is some(outcome) { outcome.is_cancelled }
  claim every o, ended in @outcomes { o == operation or ended == (old @outcomes)[o] }

  // Nothing has changed in any minutes that the planner skipped, so the last wait covers them.
  edit waits = @waits[operation]
  if edit waits.last() is some(wait) and wait.holdup == holdup {
    wait.end = @now + 1
  } else {
    if edit waits.last() is some(wait) { wait.end = @now }
    waits.push(Wait { start: @now, end: @now + 1, holdup })
  }

  if @now == @operations[operation].latest_start {
    @outcomes[operation] = Outcome { at: @now, is_cancelled: true, waits: replace(edit waits, []) }
    if @operations[operation].theatre is some(theatre) { @theatres[theatre].move_up(@outcomes) }
  }
}

fn Theatre.move_up(edit self, outcomes: [Outcome?]) {
  claim is_rest_of(@line, old @line, outcomes)

  while @line.first() is some(first) and outcomes[first] is not none { @line.pop_front() }
}

// The line has lost only some from its front, and they all have outcomes.
spec fn is_rest_of(line: Deque<Int>, was: Deque<Int>, outcomes: [Outcome?]) -> Bool {
  gone = was.size - line.size
  gone >= 0 and (every i in 0..line.size { line[i] == was[i + gone] }) and every i in 0..was.size {
    if i < gone { outcomes.get(was[i]) is some(some(_)) } else { was[i] == line[i - gone] }
  }
}

pub fn Agenda.is_any_waiting(self) -> Bool {
  @waiting.any(operation => @outcomes[operation] is none)
}

// Returns when an operation next falls due, gets its theatre or runs out of time.
pub fn Agenda.next_event(self) -> Int? {
  var times = List<Int>()
  if @upcoming.first() is some(operation) { times.push(@operations[operation].needed_at) }
  for operation in @waiting {
    if @outcomes[operation] is not none { continue }
    times.push(@operations[operation].latest_start)
    free_at = @theatres[@operations[operation].theatre else continue].free_at
    if free_at > @now { times.push(free_at) }
  }

  times.min()
}

pub fn Agenda.finish(self) -> List<Outcome> {
  claim is_in_order(result, @operations)
  claim every o, outcome in result { @outcomes[o] == outcome }

  @outcomes.map(outcome => outcome else panic("the plan lasts until every latest start"))
}

// Keeps track of the listed operations: which are due, whose turn it is in each theatre, what each
// is waiting for, and how it ended.

import ./report { Holdup, Outcome, Wait }
import ./setup { Operation }

pub type Agenda {
  pub readonly operations: List<Operation>,
  pub readonly now: Int = 0,
  upcoming: Deque<Int>,                   // Those that aren't due yet, in turn.
  pub readonly waiting: List<Int> = [],   // Those that were due and had no outcome, in turn.
  pub readonly outcomes: List<Outcome?>,  // For each operation.
  waits: List<List<Wait>>,                // For each operation that has no outcome yet.
  theatres: List<Theatre>,
}

type Theatre {
  line: Deque<Int> = Deque(),  // Its operations in turn, from the first that has no outcome.
  user: Int? = none,           // The last to start.
  free_at: Int = 0,            // When that one's turnover ends.
}

pub fn Agenda.new(take operations: List<Operation>, theatre_count: Size) -> Agenda {
  in_turn = List.filled_by(operations.size, i => i).sorted_by(i => operations[i].turn())
  var theatres = List.filled(theatre_count, Theatre {})
  for operation in in_turn {
    if operations[operation].theatre is some(theatre) {
      theatres[theatre].line.push_back(operation)
    }
  }

  Agenda {
    theatres,
    upcoming: Deque.of(in_turn),
    outcomes: List<Outcome?>.filled(operations.size, none),
    waits: List.filled(operations.size, List<Wait>()),
    operations,
  }
}

pub fn Agenda.advance(edit self, now: Int) {
  require now >= @now

  @now = now
  @waiting.retain(operation => @outcomes[operation] is none)
  while @upcoming.first() is some(operation) and @operations[operation].needed_at <= now {
    @waiting.push(operation)
    @upcoming.pop_front()
  }
}

// Returns the operation that's using this one's theatre, or else the earlier one whose turn it is.
pub fn Agenda.in_the_way_of(self, operation: Int) -> Int? {
  theatre = @theatres[try @operations[operation].theatre]
  if theatre.user is some(user) and @now < theatre.free_at { return user }
  if theatre.line[0] == operation { none } else { theatre.line[0] }
}

pub fn Agenda.start(edit self, operation: Int) {
  require @outcomes[operation] is none and @in_the_way_of(operation) is none
  require @operations[operation].needed_at <= @now <= @operations[operation].latest_start

  if edit @waits[operation].last() is some(wait) { wait.end = @now }
  @outcomes[operation] = Outcome { at: @now, waits: replace(edit @waits[operation], []) }

  given = @operations[operation]
  edit theatre = @theatres[given.theatre else return]
  theatre.user = operation
  theatre.free_at = @now + given.minutes + given.turnover_minutes
  theatre.move_up(@outcomes)
}

// Notes why an operation can't start in this minute, and cancels it if that was its last chance.
pub fn Agenda.hold_up(edit self, operation: Int, take holdup: Holdup) {
  require @outcomes[operation] is none

  // Nothing has changed in any minutes that the planner skipped, so the last wait covers them.
  edit waits = @waits[operation]
  if edit waits.last() is some(wait) and wait.holdup == holdup {
    wait.end = @now + 1
  } else {
    if edit waits.last() is some(wait) { wait.end = @now }
    waits.push(Wait { start: @now, end: @now + 1, holdup })
  }

  if @now == @operations[operation].latest_start {
    @outcomes[operation] = Outcome { at: @now, is_cancelled: true, waits: replace(edit waits, []) }
    if @operations[operation].theatre is some(theatre) { @theatres[theatre].move_up(@outcomes) }
  }
}

fn Theatre.move_up(edit self, outcomes: [Outcome?]) {
  while @line.first() is some(first) and outcomes[first] is not none { @line.pop_front() }
}

pub fn Agenda.is_any_waiting(self) -> Bool {
  @waiting.any(operation => @outcomes[operation] is none)
}

// Returns when an operation next falls due, gets its theatre or runs out of time.
pub fn Agenda.next_event(self) -> Int? {
  var times = List<Int>()
  if @upcoming.first() is some(operation) { times.push(@operations[operation].needed_at) }
  for operation in @waiting {
    if @outcomes[operation] is not none { continue }
    times.push(@operations[operation].latest_start)
    free_at = @theatres[@operations[operation].theatre else continue].free_at
    if free_at > @now { times.push(free_at) }
  }

  times.min()
}

pub fn Agenda.finish(self) -> List<Outcome> {
  @outcomes.map(outcome => outcome else panic("the plan lasts until every latest start"))
}

// Keeps track of the listed operations: which are due, what each is waiting for, and how it ended.

import ./report { Holdup, Outcome, Wait }
import ./setup { Operation }

pub type Agenda {
  pub readonly operations: List<Operation>,
  pub readonly now: Int = 0,
  upcoming: Deque<Int>,                   // Those that aren't due yet, in turn.
  pub readonly waiting: List<Int> = [],   // Those that were due and had no outcome, in turn.
  pub readonly outcomes: List<Outcome?>,  // For each operation.
  waits: List<List<Wait>>,                // For each operation that has no outcome yet.
}

pub fn Agenda.new(take operations: List<Operation>) -> Agenda {
  in_turn = List.filled_by(operations.size, i => i).sorted_by(i => operations[i].turn())
  Agenda {
    upcoming: Deque.of(in_turn),
    outcomes: List<Outcome?>.filled(operations.size, none),
    waits: List.filled(operations.size, List<Wait>()),
    operations,
  }
}

pub fn Agenda.advance(edit self, now: Int) {
  require now >= @now

  @now = now
  @waiting.retain(operation => @outcomes[operation] is none)
  while @upcoming.first() is some(operation) and @operations[operation].needed_at <= now {
    @waiting.push(operation)
    @upcoming.pop_front()
  }
}

pub fn Agenda.start(edit self, operation: Int) {
  require @outcomes[operation] is none
  require @operations[operation].needed_at <= @now <= @operations[operation].latest_start

  if edit @waits[operation].last() is some(wait) { wait.end = @now }
  @outcomes[operation] = Outcome { at: @now, waits: replace(edit @waits[operation], []) }
}

// Notes why an operation can't start in this minute, and cancels it if that was its last chance.
pub fn Agenda.hold_up(edit self, operation: Int, take holdup: Holdup) {
  require @outcomes[operation] is none

  // Nothing has changed in any minutes that the planner skipped, so the last wait covers them.
  edit waits = @waits[operation]
  if edit waits.last() is some(wait) and wait.holdup == holdup {
    wait.end = @now + 1
  } else {
    if edit waits.last() is some(wait) { wait.end = @now }
    waits.push(Wait { start: @now, end: @now + 1, holdup })
  }

  if @now == @operations[operation].latest_start {
    @outcomes[operation] = Outcome { at: @now, is_cancelled: true, waits: replace(edit waits, []) }
  }
}

pub fn Agenda.is_any_waiting(self) -> Bool {
  @waiting.any(operation => @outcomes[operation] is none)
}

// Returns when an operation next falls due or runs out of time.
pub fn Agenda.next_event(self) -> Int? {
  var times = List<Int>()
  if @upcoming.first() is some(operation) { times.push(@operations[operation].needed_at) }
  for operation in @waiting {
    if @outcomes[operation] is none { times.push(@operations[operation].latest_start) }
  }

  times.min()
}

pub fn Agenda.finish(self) -> List<Outcome> {
  @outcomes.map(outcome => outcome else panic("the plan lasts until every latest start"))
}

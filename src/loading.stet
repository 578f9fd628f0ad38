// Forms a load for an idle machine, and decides whether to start it or wait for more trays.

import ./room { Policy }
import ./roster { Roster }

// A tray that's waiting for the machine. It has a deadline if it works to a booking's, or if it's
// being hurried through the washer to lend a tool.
pub data Candidate { tray: Int, program: Int, size: Int, since: Int, deadline: Int? }

// Why a machine was started.
pub type Reason = full_enough | deadline | waited

pub type Decision = start(Batch, Reason) | hold_until(Int) | nothing_waiting

// Trays that can run together. Only this module can form one.
pub type Batch {
  pub readonly program: Int,
  pub readonly capacity: Int,
  pub readonly trays: List<Candidate> = [],
  pub readonly used: Int = 0,
  has_overflow: Bool = false,  // Another tray needed this program, but didn't fit.
}
  claim every tray in @trays { tray.program == @program }
  claim @used == @trays.sum(tray => tray.size)
  claim @trays.is_empty() or @used <= @capacity

// It was formed for this capacity, and from these trays alone.
pub spec fn Batch.is_from(self, queue: [Candidate], capacity: Int) -> Bool {
  @capacity == capacity and every tray in @trays { queue.has(tray) }
}

// `queue` has the trays that the machine accepts, with the most urgent first.
pub fn decide(
  queue: [Candidate],
  capacity: Int,
  program_minutes: [Int],
  policy: Policy,
  roster: Roster,
  now: Int,
) -> Decision {
  claim (result is :nothing_waiting) == queue.is_empty()
  claim if result is :start(batch, _) { batch.is_from(queue, capacity) }

  batches = form_batches(queue, capacity)
  most_urgent = batches.first() else return :nothing_waiting
  deadline = first_deadline(batches, program_minutes, roster)

  for position, batch in batches {
    reason = batch.reason_to_start(policy, now) else continue

    // A load mustn't take the machine if that would hold up a more urgent one.
    end = now + program_minutes[batch.program]
    if position > 0 and deadline is some(at) and end > at { return :start(most_urgent, :deadline) }
    return :start(batch, reason)
  }

  if deadline is some(at) and now >= at { return :start(most_urgent, :deadline) }
  var until = deadline else Int.max_value()
  for batch in batches { until = min(until, batch.waited_enough_at(policy)) }
  :hold_until(until)
}

// Forms one batch for each program, with the most urgent first.
fn form_batches(queue: [Candidate], capacity: Int) -> List<Batch> {
  claim result.is_empty() == queue.is_empty()
  claim every batch in result { batch.is_from(queue, capacity) }

  var programs = List<Int>()
  for candidate in queue { programs.push_unique(candidate.program) }
  programs.map(program => form_batch(queue, program, capacity))
}

// Takes each tray in turn if it still fits, so a small one may pass a large one.
fn form_batch(queue: [Candidate], program: Int, capacity: Int) -> Batch {
  claim result.program == program and result.is_from(queue, capacity)

  var batch = Batch { program, capacity }
  for candidate in queue { batch.offer(candidate) }
  batch
}

fn Batch.offer(edit self, candidate: Candidate) {
  if candidate.program != @program { return }
  if @used + candidate.size > @capacity {
    @has_overflow = true
    return
  }

  @trays.push(candidate)
  @used += candidate.size
}

fn Batch.reason_to_start(self, policy: Policy, now: Int) -> Reason? {
  if @has_overflow or @used * 100 >= @capacity * policy.fill_percent { return :full_enough }
  if now >= @waited_enough_at(policy) { :waited } else { none }
}

fn Batch.waited_enough_at(self, policy: Policy) -> Int {
  oldest = @trays.min_by(tray => tray.since) else panic("the machine accepts every candidate")
  oldest.since + policy.max_wait_minutes
}

// Returns when the first batch has to start, for each to meet its deadline as they run in turn.
fn first_deadline(batches: [Batch], program_minutes: [Int], roster: Roster) -> Int? {
  var following: Int? = none
  for batch in reverse batches {
    own = batch.trays[0].deadline else continue
    limit = if following is some(at) { min(own, at - program_minutes[batch.program]) } else { own }
    following = roster.latest_machine_start(limit) else 0
  }

  following
}

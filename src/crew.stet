// Knows who is at work as time passes, and who is free to assemble a tray.

import ./stretch { Stretch }

type Worker { stretch: Stretch, free_at: Int }

// The next to arrive is at the end of `expected`.
pub type Crew { expected: List<Worker>, present: List<Worker> = [], now: Int = 0 }

pub fn Crew.new(stretches: [Stretch]) -> Crew {
  var expected = stretches.map(stretch => Worker { stretch, free_at: stretch.start })
  expected.sort_by(worker => worker.free_at)
  expected.reverse()
  Crew { expected }
}

pub fn Crew.advance(edit self, now: Int) {
  @now = now
  while @next_arrival() is some(at) and at <= now {
    @present.push(@expected.remove(@expected.size - 1))
  }

  @present.retain(worker => worker.stretch.end > now)
}

pub fn Crew.next_arrival(self) -> Int? { @expected.last()?.free_at }

pub fn Crew.is_anyone_present(self) -> Bool { not @present.is_empty() }

// Returns the length of the longest job that someone could start now and finish before leaving.
pub fn Crew.longest_job(self) -> Int {
  @present.map(worker => if worker.free_at <= @now { worker.stretch.end - @now } else { 0 }).max()
    else 0
}

// Gives a job to whoever leaves first, which keeps the others for longer jobs. Returns the shift
// in which it starts.
pub fn Crew.assign(edit self, minutes: Int) -> Int {
  require 1 <= minutes <= @longest_job()

  end = @now + minutes
  chosen = @present.find_min_by(
    worker => (worker.free_at > @now, worker.stretch.end < end, worker.stretch.end)
  ) else panic("someone has time for the job")
  @present[chosen].free_at = end
  @present[chosen].stretch.shift_at(@now)
}

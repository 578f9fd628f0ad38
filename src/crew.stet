// Knows who is at work as time passes, and who is free to assemble a tray.

import ./room { Shift }

type Worker { shift: Int, free_at: Int, leaves_at: Int }

// The next to arrive is at the end of `expected`.
pub type Crew { expected: List<Worker>, present: List<Worker> = [], now: Int = 0 }

pub fn Crew.new(shifts: [Shift]) -> Crew {
  var expected = List<Worker>()
  for position, shift in shifts {
    expected.push(Worker { shift: position, free_at: shift.start, leaves_at: shift.end })
  }

  expected.sort_by(worker => (-worker.free_at, -worker.shift))
  Crew { expected }
}

pub fn Crew.advance(edit self, now: Int) {
  @now = now
  while @next_arrival() is some(at) and at <= now {
    @present.push(@expected.remove(@expected.size - 1))
  }

  @present.retain(worker => worker.leaves_at > now)
}

pub fn Crew.next_arrival(self) -> Int? { @expected.last()?.free_at }

pub fn Crew.is_anyone_present(self) -> Bool { not @present.is_empty() }

// Returns the length of the longest job that someone could start now and finish before leaving.
pub fn Crew.longest_job(self) -> Int {
  @present.filter(worker => worker.free_at <= @now).map(worker => worker.leaves_at - @now).max()
    else 0
}

// Gives a job to whoever leaves first, which keeps the others for longer jobs. Returns their shift.
pub fn Crew.assign(edit self, minutes: Int) -> Int {
  require 1 <= minutes <= @longest_job()

  end = @now + minutes
  chosen = @present.find_min_by(
    worker => (worker.free_at > @now, worker.leaves_at < end, worker.leaves_at)
  ) else panic("someone has time for the job")
  @present[chosen].free_at = end
  @present[chosen].shift
}

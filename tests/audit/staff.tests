// What the audit knows of who is at work, from the rows of the roster as they were given.

import /src/report { Assembly }
import /src/room { Room, Shift }

// Returns when a shift's worker goes home, after any shifts of theirs that follow it with no gap.
pub fn home_at(room: Room, shift: Shift) -> Int {
  var end = shift.end
  while room.shifts.first_where(each => each.worker == shift.worker and each.start == end)
      is some(next) {
    end = next.end
  }

  end
}

// Tests whether someone could start a job at `at` and finish it, given the jobs begun so far.
pub fn is_anyone_free(room: Room, begun: [Assembly], at: Int, minutes: Int) -> Bool {
  room.shifts.any(shift => {
    shift.start <= at < shift.end
      and at + minutes <= home_at(room, shift)
      and begun.all(job => job.end <= at or room.shifts[job.shift].worker != shift.worker)
  })
}

// Returns the last minute, up to `limit`, at which someone could start a job and finish it.
pub fn latest_start(room: Room, limit: Int, minutes: Int) -> Int? {
  room.shifts
    .filter_map(shift => {
      start = min(limit, home_at(room, shift) - minutes)
      if start >= shift.start { start } else { none }
    })
    .max()
}

// Returns the first minute, from `from` on, at which someone could start a job and finish it.
pub fn earliest_start(room: Room, from: Int, minutes: Int) -> Int? {
  room.shifts
    .filter_map(shift => {
      start = max(from, shift.start)
      if start + minutes <= home_at(room, shift) { start } else { none }
    })
    .min()
}

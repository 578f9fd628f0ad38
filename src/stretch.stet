// Joins each worker's shifts that touch. The planner sees only the result, so a plan doesn't depend
// on how the roster was cut into rows.

import ./room { Shift }

// One person is at work from `start` until just before `end`, with no gap. `rows` is in order.
pub data Stretch { start: Int, end: Int, rows: List<Row> = [] }

// A shift's position in the room's list, and when it starts.
pub data Row { shift: Int, start: Int }

pub fn join(shifts: [Shift]) -> List<Stretch> {
  var stretches = List<Stretch>(), latest_of = Map<Text, Int>()
  for position in List.filled_by(shifts.size, i => i).sorted_by(i => shifts[i].start) {
    Shift { worker, start, end } = shifts[position]
    row = Row { shift: position, start }
    if latest_of.get(worker) is some(latest) and stretches[latest].end == start {
      stretches[latest].end = end
      stretches[latest].rows.push(row)
    } else {
      latest_of[worker] = stretches.size
      stretches.push(Stretch { start, end, rows: [row] })
    }
  }

  stretches
}

// Returns the position of the shift that one of its minutes falls in.
pub fn Stretch.shift_at(self, minute: Int) -> Int {
  require @start <= minute < @end

  @rows[@rows.partition_point(row => row.start <= minute) - 1].shift
}

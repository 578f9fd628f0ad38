// Works backward through the shifts to find how late each step may start. A tray that's needed at
// 7:30 may have to be sterilized the evening before, since nobody is there at night.

import ./room { MachineKind }
import ./setup { Times }
import ./stretch { Stretch }

// The stretches are in order of their starts. `reach[i]` is the latest end among the first i + 1.
pub type Roster { stretches: List<Stretch>, reach: List<Int> }

// The minute by which each step should start. It's 0, for at once, if no shift is early enough.
pub data Deadlines { wash: Int, assembly: Int, sterilize: Int }

pub fn Deadlines.of_machine(self, kind: MachineKind) -> Int {
  match kind {
    :washer => @wash
    :sterilizer => @sterilize
  }
}

pub fn Roster.new(given: [Stretch]) -> Roster {
  stretches = given.sorted_by(stretch => stretch.start)
  var reach = List<Int>(), latest = 0
  for stretch in stretches {
    latest = max(latest, stretch.end)
    reach.push(latest)
  }

  Roster { stretches, reach }
}

// Returns the last minute, up to `limit`, at which one worker can begin a job and finish it.
pub fn Roster.latest_start(self, limit: Int, job_minutes: Int) -> Int? {
  var latest: Int? = none
  for i in reverse 0..@stretches.partition_point(stretch => stretch.start <= limit) {
    if latest is some(found) and found >= min(limit, @reach[i] - job_minutes) { break }
    start = min(limit, @stretches[i].end - job_minutes)
    if start >= @stretches[i].start { latest = max(start, latest else start) }
  }

  latest
}

// A machine can be started in any minute when someone is at work, and then runs by itself.
pub fn Roster.latest_machine_start(self, limit: Int) -> Int? { @latest_start(limit, 1) }

pub fn Roster.deadlines(self, needed_at: Int, times: Times, margin: Int) -> Deadlines {
  sterilize = @deadline(needed_at - times.cooling - times.sterilize, 1, margin)
  assembly = @deadline(sterilize - times.assembly, times.assembly, margin)
  Deadlines { wash: @deadline(assembly - times.wash, 1, margin), assembly, sterilize }
}

// Returns the last minute at which a wash can start for its tray to be ready in time, with no queue
// and no margin. Unlike a deadline, it's none if no minute is early enough.
pub fn Roster.last_wash(self, ready_by: Int, times: Times) -> Int? {
  assembly = try @last_assembly(ready_by, times)
  @latest_machine_start(assembly - times.wash)
}

// Returns the same for an assembly.
pub fn Roster.last_assembly(self, ready_by: Int, times: Times) -> Int? {
  sterilize = try @latest_machine_start(ready_by - times.cooling - times.sterilize)
  @latest_start(sterilize - times.assembly, times.assembly)
}

// The margin is counted back from a staffed minute, or a night would swallow it.
fn Roster.deadline(self, limit: Int, job_minutes: Int, margin: Int) -> Int {
  last_chance = @latest_start(limit, job_minutes) else return 0
  @latest_start(last_chance - margin, job_minutes) else 0
}

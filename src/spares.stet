// Lets the planner find a spare of a tool, and tells it when a repair is done.

import ./setup { Setup }
import ./stock { Place }

type Repair { done_at: Int, instrument: Int, tool: Int }

// `racks` has the spares of each tool, with the one that came first at the front.
pub type Spares { racks: List<Deque<Int>>, repairs: Heap<Repair> = Heap() }

pub fn Spares.new(setup: Setup, places: [Place]) -> Spares {
  var racks = List.filled(setup.tool_names.size, Deque<Int>())
  for instrument, place in places {
    if place == :spare {
      racks[setup.instrument_tools[instrument]].push_back(instrument)
    }
  }

  Spares { racks }
}

pub fn Spares.count(self, tool: Int) -> Int { @racks[tool].size }

pub fn Spares.pick(edit self, tool: Int) -> Int {
  @racks[tool].pop_front() else panic("the spares were counted first")
}

pub fn Spares.expect_back(edit self, instrument: Int, tool: Int, done_at: Int) {
  @repairs.push(Repair { done_at, instrument, tool }, is_sooner)
}

pub fn Spares.next_return(self) -> Int? { @repairs.peek()?.done_at }

// Puts an instrument whose repair is done on its rack, and returns it.
pub fn Spares.next_repaired(edit self, now: Int) -> Int? {
  if try @next_return() > now { return none }
  repair = try @repairs.pop(is_sooner)
  @racks[repair.tool].push_back(repair.instrument)
  repair.instrument
}

fn is_sooner(a: Repair, b: Repair) -> Bool { (a.done_at, a.instrument) < (b.done_at, b.instrument) }

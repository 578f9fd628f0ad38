// Loads the washers and the sterilizers, and recalls the loads that fail their tests.

part of planner

type MachineState { free_at: Int = 0, cycles: Int = 0 }

// A test that will turn out to have failed. One that passes changes nothing, so it isn't kept.
type UnreadTest { at: Int, load: Int }

// A load's trays all need its program, which its machine runs, and they fit in that machine.
spec fn is_compatible(load: Load, setup: Setup) -> Bool {
  machine = setup.machines.get(load.machine) else return false
  machine.programs.has(load.program)
    and load.used == load.trays.sum(tray => size_of(tray, setup))
    and load.used <= machine.capacity
    and every tray in load.trays { program_for(tray, machine.kind, setup) == load.program }
}

spec fn size_of(tray: Int, setup: Setup) -> Int {
  given = setup.trays.get(tray) else return 0
  setup.recipes.get(given.recipe)?.size else 0
}

spec fn program_for(tray: Int, kind: MachineKind, setup: Setup) -> Int? {
  recipe = try setup.recipes.get((try setup.trays.get(tray)).recipe)
  if kind == :sterilizer { recipe.sterilize_program } else { recipe.wash_program }
}

spec fn is_for_machine(candidate: Candidate, position: Int, setup: Setup) -> Bool {
  machine = setup.machines.get(position) else return false
  machine.programs.has(candidate.program)
    and candidate.size == size_of(candidate.tray, setup)
    and program_for(candidate.tray, machine.kind, setup) == candidate.program
}

// Starts the first idle machine that has a load worth starting. Returns false if there's none.
fn Planner.start_machine(edit self, edit alarm: Alarm) -> Bool {
  hurried = @hurry_lenders(edit alarm)
  now = @stock.now
  for machine in 0..@setup.machines.size {
    if @machines[machine].free_at > now { continue }
    capacity = @setup.machines[machine].capacity
    queue = @candidates(machine, hurried)
    match loading.decide(
      queue, capacity, @setup.program_minutes, @setup.policy, @tables.roster, now,
    ) {
      :start(batch, reason) => {
        @start_load(machine, batch, reason)
        return true
      }
      :hold_until(at) => alarm.ring_by(at)
      :nothing_waiting => {}
    }
  }

  false
}

fn Planner.is_any_washer_idle(self) -> Bool {
  for position, machine in @setup.machines {
    if machine.kind == :washer and @machines[position].free_at <= @stock.now { return true }
  }

  false
}

fn Planner.candidates(self, position: Int, hurried: Hurried) -> List<Candidate> {
  claim every candidate in result { is_for_machine(candidate, position, @setup) }

  machine = @setup.machines[position]
  stage: Stage = match machine.kind {
    :washer => :dirty
    :sterilizer => :packed
  }

  @queue(stage, tray => @load_deadline(tray, machine.kind, hurried)).filter_map(tray => {
    recipe = @recipe_of(tray)
    if not machine.accepts(recipe) { return none }
    Candidate {
      tray,
      program: recipe.program(machine.kind),
      size: recipe.size,
      since: @stock.trays[tray].since,
      deadline: @load_deadline(tray, machine.kind, hurried),
    }
  })
}

fn Planner.load_deadline(self, tray: Int, kind: MachineKind, hurried: Hurried) -> Int? {
  own = @roles[tray].paced_by.map(booking => @tables.timings[booking].deadlines.of_machine(kind))
  earliest(own, hurried.get(tray))
}

fn Planner.start_load(edit self, machine: Int, batch: Batch, reason: Reason) {
  require not batch.trays.is_empty()
  proved require @setup.machines.get(machine)?.capacity == batch.capacity
  proved require every candidate in batch.trays { is_for_machine(candidate, machine, @setup) }

  load = @report.loads.size
  trays = batch.trays.map(candidate => candidate.tray)
  for tray in trays {
    match @setup.machines[machine].kind {
      :washer => @stock.wash(tray)
      :sterilizer => @stock.sterilize(tray, load)
    }
  }

  start = @stock.now
  end = start + @setup.program_minutes[batch.program]
  cycle = @machines[machine].cycles + 1
  @machines[machine] = MachineState { free_at: end, cycles: cycle }
  if @setup.machines[machine].failed_cycles.get(cycle) is some(minutes) {
    @unread_tests.push(UnreadTest { at: end + minutes, load })
  }

  @report.loads.push(Load {
    machine,
    program: batch.program,
    start,
    end,
    trays,
    used: batch.used,
    reason,
  })
}

fn Planner.read_tests(edit self) {
  while @unread_tests.find_where(unread => unread.at <= @stock.now) is some(position) {
    load = @unread_tests.remove(position).load
    trays = @stock.recall(load)
    for tray in trays {
      @setbacks.note(@stock.now, tray, :recalled(@report.recalls.size))
    }

    // No decision reads this, so it can already leave out an unopened tray that isn't back yet.
    used_by = @report.issues
      .filter(issue => issue.load == load and not @setup.bookings[issue.booking].is_unopened)
      .map(issue => issue.booking)
    @report.recalls.push(Recall { at: @stock.now, load, trays, used_by })
  }
}

// Records that a recall has caught up with an unopened tray, which was out when the test was read.
fn Planner.add_to_recall(edit self, tray: Int) {
  number = @report.recalls.find_last_where(recall => recall.load == @stock.trays[tray].load)
    else panic("an unopened tray comes back dirty only from a failed load")
  @report.recalls[number].trays.push(tray)
  @setbacks.note(@stock.now, tray, :recalled(number))
}

// Loads the washers and the sterilizers, and recalls the loads that fail their tests.

part of planner

type MachineState { free_at: Int = 0, cycles: Int = 0 }

// A test that will turn out to have failed. One that passes changes nothing, so it isn't kept.
type UnreadTest { at: Int, load: Int }

// Starts the first idle machine that has a load worth starting. Returns false if there's none.
fn Planner.start_machine(edit self) -> Bool {
  now = @stock.now
  for machine in 0..@setup.machines.size {
    if @machines[machine].free_at > now { continue }
    capacity = @setup.machines[machine].capacity
    queue = @candidates(machine)
    match loading.decide(queue, capacity, @setup.program_minutes, @setup.policy, @roster, now) {
      :start(batch, reason) => {
        @start_load(machine, batch, reason)
        return true
      }
      :hold_until(at) => @alarm = earliest(@alarm, at)
      :nothing_waiting => {}
    }
  }

  false
}

fn Planner.candidates(self, position: Int) -> List<Candidate> {
  machine = @setup.machines[position]
  stage: Stage = match machine.kind {
    :washer => :dirty
    :sterilizer => :packed
  }

  @queue(stage, deadlines => deadlines.of_machine(machine.kind)).filter_map(tray => {
    recipe = @recipe_of(tray)
    if not machine.accepts(recipe) { return none }
    Candidate {
      tray,
      program: recipe.program(machine.kind),
      size: recipe.size,
      since: @stock.trays[tray].since,
      deadline: @needs[tray].map(booking => @deadlines[booking].of_machine(machine.kind)),
    }
  })
}

fn Planner.start_load(edit self, machine: Int, batch: Batch, reason: Reason) {
  load = @report.loads.size
  trays = batch.trays.map(candidate => candidate.tray)
  for tray in trays {
    match @setup.machines[machine].kind {
      :washer => @stock.wash(tray)
      :sterilizer => @stock.sterilize(tray, load)
    }
  }

  start = @stock.now
  end = start + @setup.program_minutes[batch.program]
  cycle = @machines[machine].cycles + 1
  @machines[machine] = MachineState { free_at: end, cycles: cycle }
  if @setup.machines[machine].failed_cycles.get(cycle) is some(minutes) {
    @unread_tests.push(UnreadTest { at: end + minutes, load })
  }

  @report.loads.push(Load {
    machine,
    program: batch.program,
    start,
    end,
    trays,
    used: batch.used,
    reason,
  })
}

fn Planner.read_tests(edit self) {
  while @unread_tests.find_where(unread => unread.at <= @stock.now) is some(position) {
    load = @unread_tests.remove(position).load
    trays = @stock.recall(load)
    for tray in trays {
      @setbacks.note(@stock.now, tray, :recalled(@report.recalls.size))
    }

    used_by = @report.issues.filter(issue => issue.load == load).map(issue => issue.booking)
    @report.recalls.push(Recall { at: @stock.now, load, trays, used_by })
  }
}

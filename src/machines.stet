// Loads the washers and the sterilizers.

part of planner

// Starts the first idle machine that has a load worth starting. Returns false if there's none.
fn Planner.start_machine(edit self) -> Bool {
  now = @stock.now
  for machine in 0..@setup.machines.size {
    if @machines_free_at[machine] > now { continue }
    capacity = @setup.machines[machine].capacity
    queue = @candidates(machine)
    match loading.decide(queue, capacity, @setup.program_minutes, @setup.policy, @roster, now) {
      :start(batch, reason) => {
        @start_load(machine, batch, reason)
        return true
      }
      :hold_until(at) => @alarm = earliest(@alarm, at)
      :nothing_waiting => {}
    }
  }

  false
}

fn Planner.candidates(self, position: Int) -> List<Candidate> {
  machine = @setup.machines[position]
  stage: Stage = match machine.kind {
    :washer => :dirty
    :sterilizer => :packed
  }

  @queue(stage, deadlines => deadlines.of_machine(machine.kind)).filter_map(tray => {
    recipe = @recipe_of(tray)
    if not machine.accepts(recipe) { return none }
    Candidate {
      tray,
      program: recipe.program(machine.kind),
      size: recipe.size,
      since: @stock.trays[tray].since,
      deadline: @needs[tray].map(booking => @deadlines[booking].of_machine(machine.kind)),
    }
  })
}

fn Planner.start_load(edit self, machine: Int, batch: Batch, reason: Reason) {
  trays = batch.trays.map(candidate => candidate.tray)
  for tray in trays {
    match @setup.machines[machine].kind {
      :washer => @stock.wash(tray)
      :sterilizer => @stock.sterilize(tray)
    }
  }

  start = @stock.now
  end = start + @setup.program_minutes[batch.program]
  @machines_free_at[machine] = end
  @report.loads.push(Load {
    machine,
    program: batch.program,
    start,
    end,
    trays,
    used: batch.used,
    reason,
  })
}

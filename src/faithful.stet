// Says what it means for a Setup to describe the Room that it was made from. The other proofs start
// from a Setup, so this is what ties them to the caller's own names, times and sizes.

part of setup

pub spec fn is_faithful(setup: Setup, room: Room) -> Bool {
  has_machines(setup, room)
    and has_recipes(setup, room)
    and has_trays(setup, room)
    and has_instruments(setup, room)
    and has_bookings(setup, room)
    and has_labels(setup.bookings, room)
    and has_operations(setup, room)
    and is_grouped(setup)
    and setup.theatre_names.all_distinct(name => name)
    and has_failed_tests(setup.machines, room, room.failed_tests.size)
}

spec fn has_machines(setup: Setup, room: Room) -> Bool {
  setup.program_minutes == room.programs.map(program => program.minutes)
    and setup.machines.size == room.machines.size
    and every m in 0..room.machines.size { is_machine(setup.machines[m], m, room) }
}

spec fn is_machine(machine: Machine, position: Int, room: Room) -> Bool {
  given = room.machines.get(position) else return false
  machine.kind == given.kind
    and machine.capacity == given.capacity
    and machine.programs.size == given.programs.size
    and every i, program in machine.programs {
      room.programs.get(program)?.name == given.programs[i]
    }
}

spec fn has_recipes(setup: Setup, room: Room) -> Bool {
  setup.recipes.size == room.recipes.size
    and every r, recipe in setup.recipes { is_recipe(recipe, r, room, setup.tool_names) }
}

spec fn is_recipe(recipe: Recipe, position: Int, room: Room, tool_names: [Text]) -> Bool {
  given = room.recipes.get(position) else return false
  wash = room.programs.get(recipe.wash_program) else return false
  sterilize = room.programs.get(recipe.sterilize_program) else return false
  wash.name == given.wash_program
    and sterilize.name == given.sterilize_program
    and recipe.size == given.size
    and recipe.times.wash == wash.minutes
    and recipe.times.assembly == given.assembly_minutes
    and recipe.times.sterilize == sterilize.minutes
    and recipe.times.cooling == given.cooling_minutes
    and recipe.tools.size == given.tools.size
    and every slot, tool in recipe.tools { tool_names.get(tool) == given.tools[slot] }
}

spec fn has_trays(setup: Setup, room: Room) -> Bool {
  setup.trays.size == room.trays.size and every t, tray in setup.trays {
    tray.condition == room.trays[t].condition
      and room.recipes.get(tray.recipe)?.name == room.trays[t].recipe
  }
}

// Each instrument is the tool that it was given as, and a tray holds just those that name it.
spec fn has_instruments(setup: Setup, room: Room) -> Bool {
  has_tools = setup.instrument_tools.size == room.instruments.size
    and every i, tool in setup.instrument_tools {
      setup.tool_names.get(tool) == room.instruments[i].tool
    }

  has_tools and are_placed(setup.trays, room, room.instruments.size)
}

// The first `count` instruments are in their trays, and no instrument is in another's.
spec fn are_placed(trays: [Tray], room: Room, count: Int) -> Bool {
  is_none_extra = every t, tray in trays {
    every held in tray.contents {
      if held is some(i) { belongs_in(i, t, room) }
    }
  }

  is_none_extra and every i, instrument in room.instruments {
    if i < count and instrument.tray is not none {
      any tray in trays { tray.contents.has(i) }
    }
  }
}

spec fn belongs_in(instrument: Int, tray: Int, room: Room) -> Bool {
  room.instruments.get(instrument) is some(given)
    and room.trays.get(tray) is some(holder)
    and given.tray == holder.name
}

spec fn has_bookings(setup: Setup, room: Room) -> Bool {
  setup.bookings.size == room.bookings.size
    and every b, booking in setup.bookings { is_booking(booking, b, room) }
}

spec fn is_booking(booking: Booking, position: Int, room: Room) -> Bool {
  given = room.bookings.get(position) else return false
  booking.needed_at == given.needed_at
    and booking.minutes == given.minutes
    and booking.is_unopened == given.is_unopened
    and (not given.is_unopened or given.damage.is_empty())
    and room.recipes.get(booking.recipe)?.name == given.recipe
    and booking.damage.map(each => each.repair_minutes)
      == given.damage.map(each => each.repair_minutes)
}

// A booking belongs to a listed operation just when it's labelled with its name.
spec fn has_labels(bookings: [Booking], room: Room) -> Bool {
  every b, booking in bookings {
    every o, given in room.operations {
      (booking.operation == o) == (room.bookings.get(b)?.operation == given.name)
    }
  }
}

spec fn has_operations(setup: Setup, room: Room) -> Bool {
  setup.operations.size == room.operations.size and every o, operation in setup.operations {
    is_operation(operation, o, room, setup.theatre_names)
  }
}

spec fn is_operation(operation: Operation, position: Int, room: Room, theatres: [Text]) -> Bool {
  given = room.operations.get(position) else return false
  operation.latest_start == given.latest_start
    and operation.turnover_minutes == given.turnover_minutes
    and if operation.theatre is some(theatre) {
      given.theatre is some(name) and theatres.get(theatre) == name
    } else {
      given.theatre is none
    }
}

// Each operation lists just the bookings that belong to it, in order. They're due when it is, and
// none lasts longer.
pub spec fn is_grouped(setup: Setup) -> Bool {
  is_none_missed = every b, booking in setup.bookings {
    if booking.operation is some(o) {
      setup.operations.get(o) is some(operation) and operation.bookings.has(b)
    }
  }

  is_none_missed and every o, operation in setup.operations {
    operation.bookings.is_sorted() and every b in operation.bookings {
      setup.bookings.get(b) is some(booking)
        and booking.operation == o
        and booking.needed_at == operation.needed_at
        and booking.minutes <= operation.minutes
    }
  }
}

// Each of the first `count` failed tests is on its sterilizer's list.
spec fn has_failed_tests(machines: [Machine], room: Room, count: Int) -> Bool {
  every f, given in room.failed_tests {
    f >= count or any m in 0..machines.size {
      room.machines.get(m)?.name == given.sterilizer
        and machines[m].failed_cycles.get(given.cycle) == given.read_after_minutes
    }
  }
}

// Everything that records are matched by has a name, so a field left blank can't stand for a thing.
spec fn is_all_named(room: Room) -> Bool {
  room.programs.all(program => program.name != "")
    and room.machines.all(machine => machine.name != "")
    and room.recipes.all(recipe => recipe.name != "" and not recipe.tools.has(""))
    and room.trays.all(tray => tray.name != "")
    and room.instruments.all(instrument => instrument.name != "" and instrument.tool != "")
    and room.shifts.all(shift => shift.worker != "")
    and room.operations.all(operation => operation.name != "" and operation.theatre != "")
}

// Each name stands for a position that has that name.
spec fn is_index(index: Map<Text, Int>, names: [Text]) -> Bool {
  every name, position in index { names.get(position) == name }
}

// The same, and every one of the names stands for its own position.
spec fn is_numbering(index: Map<Text, Int>, names: [Text]) -> Bool {
  is_index(index, names) and every position, name in names { index.get(name) == position }
}

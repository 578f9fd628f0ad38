// Small, crowded rooms with few tools and round times, so that shortages and ties are common.

import random
import ./rooms { add_instrument, add_tray, book, damage }
import /src/room {
  Booking, Condition, FailedTest, Machine, MachineKind, Operation, Policy, Program, Recipe, Room,
  Shift,
}
import /src/setup { max_number }

pub fn random_room(seed: u32) -> Room {
  var rng = random.new(seed), room = Room {}
  for name in ["a", "b"] {
    room.programs.push(Program { name, minutes: 5 * rng.between(1, 4) })
  }

  for kind in MachineKind.all {
    for i in 0..rng.between(1, 2) {
      var machine = Machine {
        name: "{kind.name} {i}",
        kind,
        capacity: rng.between(3, 6),
        programs: ["a", "b"],
      }

      if i > 0 {
        machine = Machine { ..machine, capacity: rng.between(1, 4), programs: ["b"] }
      }

      room.machines.push(machine)
      for cycle in 1..20 {
        if kind == :washer or not rng.chance(0.15) { continue }
        read_after_minutes = 5 * rng.below(30)
        room.failed_tests.push(FailedTest { sterilizer: machine.name, cycle, read_after_minutes })
      }
    }
  }

  for i in 0..rng.between(1, 4) { add_recipe(edit room, edit rng, "recipe {i}") }
  for _ in 0..rng.below(3) { add_instrument(edit room, "tool {rng.below(3)}") }

  for worker in ["Ann", "Bo"] {
    var end = 0
    for _ in 0..rng.below(6) {
      start = end + 20 * rng.below(4)
      end = start + 5 * rng.between(1, 50)
      room.shifts.push(Shift { worker, start, end })
    }
  }

  room.policy = Policy {
    fill_percent: 25 * rng.below(5),
    max_wait_minutes: 20 * rng.below(5),
    margin_minutes: 3 * rng.below(4),
    may_borrow: rng.chance(0.9),
  }

  room
}

// A random room in which about one number in six is at its upper limit.
pub fn extreme_room(seed: u32) -> Room {
  var rng = random.new(~seed), room = random_room(seed)
  for edit program in room.programs { sometimes_max(edit rng, edit program.minutes) }
  for edit machine in room.machines { sometimes_max(edit rng, edit machine.capacity) }
  for edit failed in room.failed_tests { sometimes_max(edit rng, edit failed.read_after_minutes) }
  for edit recipe in room.recipes {
    sometimes_max(edit rng, edit recipe.assembly_minutes)
    sometimes_max(edit rng, edit recipe.cooling_minutes)
  }

  for edit booking in room.bookings {
    sometimes_max(edit rng, edit booking.needed_at)
    sometimes_max(edit rng, edit booking.minutes)
    for edit each in booking.damage {
      if edit each.repair_minutes is some(minutes) { sometimes_max(edit rng, edit minutes) }
    }
  }

  sometimes_max(edit rng, edit room.policy.max_wait_minutes)
  sometimes_max(edit rng, edit room.policy.margin_minutes)
  room.shifts.push(Shift { worker: "Cy", start: 0, end: max_number })
  room
}

// A random room with more trays, many of them incomplete, and more bookings in its first two
// hours. Half of these rooms are always staffed, so that fewer bookings are overdue.
pub fn short_room(seed: u32) -> Room {
  var rng = random.new(~seed), room = random_room(seed)
  if rng.chance(0.5) {
    room.shifts.push(Shift { worker: "Cy", start: 0, end: 1_000 })
  }

  for recipe in copy room.recipes {
    for _ in 0..rng.below(5) {
      condition: Condition = if rng.chance(0.5) { :dirty } else { :washed }
      missing = recipe.tools.filter(_ => rng.chance(0.4))
      add_tray(edit room, recipe.name, condition, missing.map(tool => tool[..]))
      book(edit room, recipe.name, 5 * rng.below(24), 5 * rng.between(1, 8))
    }
  }

  room
}

// A random room that doesn't borrow, where no tray has to queue and nothing unforeseen happens.
pub fn quiet_room(seed: u32) -> Room {
  var room = Room { ..random_room(seed), shifts: [], failed_tests: [], policy: Policy {} }
  for edit booking in room.bookings { booking.damage = [] }
  machines = replace(edit room.machines, [])
  for i in 0..=room.trays.size {
    room.shifts.push(Shift { worker: "worker {i}", start: 0, end: 1_000_000 })
    for machine in machines {
      room.machines.push(Machine { ..machine, name: "{machine.name} {i}" })
    }
  }

  room
}

// Gathers most of a room's bookings into operations of up to three trays, in two theatres or none.
// Their bookings are listed apart, and the operations in any order.
pub fn with_operations(take room: Room, seed: u32) -> Room {
  var rng = random.new(seed ^ 0x5555), left = List.filled_by(room.bookings.size, i => i)
  rng.shuffle(edit left)
  while left.pop() is some(first) {
    if rng.chance(0.3) { continue }
    Booking { operation, needed_at, .. } = copy room.bookings[first]
    for _ in 0..rng.below(3) {
      other = left.pop() else break
      room.bookings[other] = Booking { ..room.bookings[other], operation, needed_at }
    }

    slack = [0, 10 * rng.below(6), 5 * rng.below(60), 1_000][rng.below(4)]
    room.operations.push(Operation {
      name: operation,
      latest_start: min(needed_at + slack, max_number),
      theatre: if rng.chance(0.3) { none } else { "theatre {rng.below(2)}" },
      turnover_minutes: 5 * rng.below(4),
    })
  }

  // A room that's staffed for ever has numbers at their limits, so its operations get some too.
  if room.shifts.any(shift => shift.end == max_number) {
    for edit operation in room.operations {
      sometimes_max(edit rng, edit operation.latest_start)
      sometimes_max(edit rng, edit operation.turnover_minutes)
    }
  }

  room
}

// Marks about half of the bookings that damage nothing as coming back unopened.
pub fn with_standby(take room: Room, seed: u32) -> Room {
  var rng = random.new(seed ^ 0x3333)
  for edit booking in room.bookings {
    booking.is_unopened = booking.damage.is_empty() and rng.chance(0.5)
  }

  room
}

fn sometimes_max(edit rng: random.Rng, edit number: Int) {
  if rng.below(6) == 0 { number = max_number }
}

fn add_recipe(edit room: Room, edit rng: random.Rng, name: Str) {
  tools = List.filled_by(rng.below(4), _ => "tool {rng.below(3)}")
  room.recipes.push(Recipe {
    name,
    tools,
    size: rng.between(1, 3),
    wash_program: room.programs[rng.below(2)].name,
    assembly_minutes: 5 * rng.between(1, 2),
    sterilize_program: room.programs[rng.below(2)].name,
    cooling_minutes: 5 * rng.below(3),
  })

  for _ in 0..rng.below(4) {
    condition = Condition.all[rng.below(3)]
    missing = tools.filter(_ => condition != :sterile and rng.chance(0.2))
    add_tray(edit room, name, condition, missing.map(tool => tool[..]))
  }

  for _ in 0..rng.below(9) {
    book(edit room, name, 10 * rng.below(60), 5 * rng.between(1, 8))
    for tool in tools {
      if rng.chance(0.1) {
        damage(edit room, tool, if rng.chance(0.3) { none } else { 20 * rng.below(15) })
      }
    }
  }
}

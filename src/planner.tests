import ./room { Room, Shift }
import /tests/random_rooms { random_room, short_room, with_operations, with_standby }

test "skipping from event to event gives the same plan as looking every minute" {
  set_time_limit(120s)
  for seed in 0..300 {
    rooms = [
      random_room(u32(seed)),
      short_room(u32(seed)),
      with_standby(random_room(u32(seed)), u32(seed)),
    ]
    for room in rooms.flat_map(each => [each, with_operations(each, u32(seed))][..]) {
      setup = Setup.new(room)
      var planner = Planner.new(setup)
      for minute in 0..2_500 {
        planner.stock.advance(minute)
        _ = planner.work()
      }

      expect planner.finish() == run(setup)
    }
  }
}

test "the stock's tally agrees with its slots throughout a plan" (seed: u32) {
  var planner = Planner.new(Setup.new(short_room(seed)))
  loop {
    alarm = planner.work()
    tally = planner.stock.tally
    for position, tray in planner.stock.trays {
      for tool in 0..planner.setup.tool_names.size {
        slots = List.filled_by(tray.tools.size, s => s).filter(s => tray.tools[s] == tool)
        held = slots.count(slot => tray.slots[slot] is :holds(_))
        missing = slots.size - held
        expect tally.lacked_by[position].get(tool) == if missing > 0 { missing } else { none }
        expect tally.lacking[tool].get(position) == if missing > 0 { missing } else { none }
        expect tally.holding[tool].get(position) == if held > 0 { held } else { none }
      }
    }

    planner.stock.advance(planner.next_event(alarm) else return)
  }
}

test "the planner doesn't act on damage or a failed test before it's known" (seed: u32) {
  room = random_room(seed)
  var lucky = Room { ..room, failed_tests: [] }
  for edit booking in lucky.bookings { booking.damage = [] }

  report = run(Setup.new(room))
  first_damage = report.transfers.first_where(each => each.to is :in_repair | :lost)?.at
  known_at = earliest(first_damage, report.recalls.first()?.at) else Int.max_value()
  expect report.moves.filter(move => move.at < known_at)
    == run(Setup.new(lucky)).moves.filter(move => move.at < known_at)
}

test "the planner doesn't act on a tray's being unopened before it comes back" (seed: u32) {
  room = with_standby(with_operations(short_room(seed), seed), seed)
  report = run(Setup.new(room))
  for issue in report.issues.filter(issue => room.bookings[issue.booking].is_unopened) {
    var opened = copy room
    opened.bookings[issue.booking].is_unopened = false
    back_at = issue.at + room.bookings[issue.booking].minutes
    expect report.moves.filter(move => move.at < back_at)
      == run(Setup.new(opened)).moves.filter(move => move.at < back_at)
  }
}

test "with staff to spare and no tool lost, a booking is filled if a tray starts complete" (
  seed: u32,
) {
  var room = random_room(seed)
  room.shifts = [Shift { worker: "Ann", start: 0, end: 1_000_000 }]
  for edit booking in room.bookings {
    booking.damage.retain(each => each.repair_minutes is not none)
  }

  setup = Setup.new(room)

  // An incomplete tray that's booked may need a repaired tool first, and then only borrowing gets
  // it back.
  is_any_competing = setup.trays.any(tray => {
    tray.contents.has(none) and setup.bookings.any(booking => booking.recipe == tray.recipe)
  })

  if is_any_competing and not room.policy.may_borrow { return }
  for delay in run(setup).delays {
    recipe = setup.bookings[delay.booking].recipe
    expect delay.issue is not none
      or not setup.trays.any(tray => tray.recipe == recipe and not tray.contents.has(none))
  }
}

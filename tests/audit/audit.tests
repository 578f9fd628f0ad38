// Holds the reports of random rooms to the rules in NOTES.md. It reads only the room and the
// report, and calls none of the planner's helpers, so that it doesn't share their mistakes.

import ./decisions { check_decisions }
import ./staff { home_at }
import ./traces { check_traces, recalled_at }
import ./transfers { replay_transfers }
import ./turns { check_operations, operation_of, shelved_at, turn_of }
import /src/report { Load, Report }
import /src/room { MachineKind, Recipe, Room }
import /src/stock { Place, Stage }
import /tests/lookups { recipe_of }
import /tests/random_rooms { extreme_room, random_room, short_room, with_operations, with_standby }
import /trays { plan }

type Audit { room: Room, report: Report }

test "random rooms keep every rule" {
  set_time_limit(120s)
  var borrowings = 0, chains = 0, recalls = 0, losses = 0, repairs = 0
  var washed_lenders = 0, inherited = 0
  for seed in 0..5_000 {
    report = audit(random_room(u32(seed)))
    borrowings += report.borrowings.count(borrowing => borrowing.opened)
    chains += report.delays.count(delay => delay.borrowings.size >= 2)
    recalls += report.recalls.count(recall => not recall.trays.is_empty())
    losses += report.places.count(place => place == :lost)
    repairs += report.transfers.count(transfer => transfer.to == :spare)
    for delay in report.delays {
      if delay.borrowings.any(number => not report.borrowings[number].opened) {
        washed_lenders += 1
      }

      is_knock_on = delay.setbacks.all(setback => setback.cause is :issued_late(_))
      if is_knock_on and not delay.borrowings.is_empty() { inherited += 1 }
    }
  }

  // The rooms are only worth auditing if these things happen in them.
  expect borrowings > 100 and chains > 100 and recalls > 100 and losses > 100 and repairs > 100
  expect washed_lenders > 100 and inherited > 25
}

test "any other seed keeps them too" (seed: u32) { _ = audit(random_room(seed)) }

test "rooms with numbers as large as are allowed keep them too" {
  for seed in 0..500 { _ = audit(extreme_room(u32(seed))) }
}

test "rooms where a recipe has several incomplete trays keep them too" {
  set_time_limit(120s)
  for seed in 0..3_000 { _ = audit(short_room(u32(seed))) }
}

test "rooms that list operations keep them too" {
  set_time_limit(120s)
  var cancelled = 0, behind_another = 0, inherited = 0
  for seed in 0..1_500 {
    for room in [random_room(u32(seed)), short_room(u32(seed))] {
      for outcome in audit(with_operations(room, u32(seed))).outcomes {
        if outcome.is_cancelled { cancelled += 1 }
        if outcome.waits.is_empty() { continue }
        if outcome.waits.all(wait => wait.holdup is :operation(_)) {
          behind_another += 1
          if not outcome.borrowings.is_empty() { inherited += 1 }
        }
      }
    }
  }

  expect cancelled > 1_000 and behind_another > 1_000 and inherited > 100
}

test "any other seed keeps them with operations too" (seed: u32) {
  _ = audit(with_operations(random_room(seed), seed))
}

test "operations with numbers as large as are allowed keep them too" {
  for seed in 0..300 {
    _ = audit(with_operations(extreme_room(u32(seed)), u32(seed)))
  }
}

test "rooms where trays come back unopened keep them too" {
  set_time_limit(120s)
  var reissued = 0, lent_at_once = 0, recalled_on_return = 0, recalled_after = 0
  for seed in 0..1_000 {
    rooms = [random_room(u32(seed)), short_room(u32(seed))]
    for given in rooms.flat_map(each => [each, with_operations(each, u32(seed))][..]) {
      room = with_standby(given, u32(seed))
      report = audit(room)
      for issue in report.issues.filter(issue => room.bookings[issue.booking].is_unopened) {
        back_at = issue.at + room.bookings[issue.booking].minutes
        reissued += report.issues.count(next => next.tray == issue.tray and next.at == back_at)
        lent_at_once += report.borrowings.count(
          each => each.lender == issue.tray and each.at == back_at
        )
        recall = report.recalls.first_where(each => each.load == issue.load) else continue
        if not recall.trays.has(issue.tray) { continue }
        if recall.at < back_at { recalled_on_return += 1 } else { recalled_after += 1 }
      }
    }
  }

  expect reissued > 1_000
    and lent_at_once > 100
    and recalled_on_return > 100
    and recalled_after > 100
}

test "any other seed keeps them with unopened trays too" (seed: u32) {
  room = with_standby(random_room(seed), seed)
  _ = audit(room)
  _ = audit(with_operations(room, seed))
}

test "unopened trays with numbers as large as are allowed keep them too" {
  for seed in 0..300 { _ = audit(with_standby(extreme_room(u32(seed)), u32(seed))) }
}

fn audit(room: Room) -> Report {
  each_rule = Audit { room, report: plan(room) }
  each_rule.check_issues()
  each_rule.check_turns()
  each_rule.check_moves()
  each_rule.check_instruments()
  each_rule.check_unopened()
  each_rule.check_recalls()
  each_rule.check_loads()
  each_rule.check_staff()
  each_rule.check_delays()
  check_operations(room, each_rule.report)
  gaps = replay_transfers(room, each_rule.report)
  passed_over = check_decisions(room, each_rule.report, gaps)
  check_traces(room, each_rule.report, gaps, passed_over)
  each_rule.report
}

// Rules 1 and 2.
fn Audit.check_issues(self) {
  for position, issue in @report.issues {
    booking = @room.bookings[issue.booking]
    recipe = @recipe(issue.tray)
    expect booking.recipe == recipe.name and issue.at >= booking.needed_at
    expect @tools_in(issue.tray, issue.at).sorted() == recipe.tools.sorted()

    // Everything that made it unsterile has to be followed by the whole process.
    var soiled = List<Int>()
    for earlier in @report.issues[..position] {
      expect earlier.booking != issue.booking
      if earlier.tray != issue.tray { continue }
      back_at = earlier.at + @room.bookings[earlier.booking].minutes
      expect back_at <= issue.at
      if not @room.bookings[earlier.booking].is_unopened { soiled.push(back_at) }
    }

    condition = @room.trays[issue.tray].condition
    if condition == :dirty { soiled.push(0) }
    for recall in @report.recalls {
      if recall.at <= issue.at and recall.trays.has(issue.tray) { soiled.push(recall.at) }
    }

    lendings = @report.borrowings.filter(each => each.lender == issue.tray and each.at <= issue.at)
    for lending in lendings {
      if lending.opened { soiled.push(lending.at) }
    }

    expect issue.load == @latest_load(:sterilizer, issue.tray, issue.at)
    number = issue.load else {
      expect condition == :sterile and soiled.is_empty() and lendings.is_empty()
      continue
    }

    load = @report.loads[number]
    assembly = @report.assemblies.last_where(
      job => job.tray == issue.tray and job.start <= issue.at
    ) else panic("it was never assembled")
    expect assembly.end <= load.start and load.end + recipe.cooling_minutes <= issue.at
    expect lendings.all(lending => lending.at <= assembly.start)
    expect (@failure_known_at(number) else Int.max_value()) > issue.at
    if soiled.max() is some(at) {
      wash =
        @report.loads[@latest_load(:washer, issue.tray, issue.at) else panic("it wasn't washed")]
      expect at <= wash.start and wash.end <= assembly.start
    }
  }
}

// No booking passes a lone one of its recipe, and each gets the tray that has been on the shelf
// longest.
fn Audit.check_turns(self) {
  for position, issue in @report.issues {
    booking = @room.bookings[issue.booking]
    before = @report.issues[..position]
    for number, other in @room.bookings {
      if other.recipe == booking.recipe
          and operation_of(@room, number) is none
          and turn_of(@room, number) < turn_of(@room, issue.booking) {
        expect before.any(earlier => earlier.booking == number)
      }
    }

    for tray, given in @room.trays {
      is_taken = before.any(earlier => earlier.tray == tray and earlier.at == issue.at)
      if given.recipe != booking.recipe or is_taken { continue }
      if shelved_at(@report, tray, issue.at) is some(at) {
        expect shelved_at(@report, issue.tray, issue.at) is some(chosen) and chosen <= at
      }
    }
  }
}

// The moves, which callers chart and the other checks read, are just those that the rest implies.
fn Audit.check_moves(self) {
  expect @report.moves.map(move => move.at).is_sorted()
  for tray in 0..@room.trays.size {
    moves = @report.moves.filter(move => move.tray == tray).map(move => (move.at, move.stage))
    implied = @implied_moves(tray)
    expect moves.size == implied.size and implied.all(move => moves.has(move))
  }
}

fn Audit.implied_moves(self, tray: Int) -> List<(Int, Stage)> {
  var moves = List<(Int, Stage)>()
  moves.push(
    (
      0,
      match @room.trays[tray].condition {
        :dirty => Stage.dirty
        :washed => Stage.washed
        :sterile => Stage.ready
      },
    )
  )

  for number, load in @report.loads {
    if not load.trays.has(tray) { continue }
    if @room.machines[load.machine].kind == :washer {
      moves.extend([(load.start, Stage.washing), (load.end, Stage.washed)])
      continue
    }

    moves.extend([(load.start, Stage.sterilizing), (load.end, Stage.cooling)])
    cool_at = load.end + @recipe(tray).cooling_minutes
    if cool_at <= (@failure_known_at(number) else cool_at) { moves.push((cool_at, :ready)) }
  }

  for job in @report.assemblies.filter(job => job.tray == tray) {
    moves.extend([(job.start, Stage.assembling), (job.end, Stage.packed)])
  }

  for issue in @report.issues.filter(issue => issue.tray == tray) {
    back_at = issue.at + @room.bookings[issue.booking].minutes
    has_failed = issue.load is some(load) and @failure_known_at(load) is some(at) and at < back_at
    is_sterile = @room.bookings[issue.booking].is_unopened and not has_failed
    moves.extend([(issue.at, Stage.in_use), (back_at, if is_sterile { :ready } else { :dirty })])
  }

  // A tray that's recalled as it comes back has had that move already.
  for recall in @report.recalls {
    if recall.trays.has(tray) and recalled_at(@room, @report, recall, tray) == recall.at {
      moves.push((recall.at, :dirty))
    }
  }

  // One opening may lend several tools.
  for borrowing in @report.borrowings {
    if borrowing.lender == tray and borrowing.opened { moves.push_unique((borrowing.at, :dirty)) }
  }

  moves
}

// Rule 3, and that a lender counts as opened just when it was sealed.
fn Audit.check_instruments(self) {
  expect @report.places.size == @room.instruments.size
  for instrument, place in @report.places {
    expect tray_of(place) == @holder(instrument, Int.max_value())
    if place is :in_tray(id) {
      expect @report.places.count(other => other == place) == 1
      expect @recipe(id.tray).tools[id.slot] == @room.instruments[instrument].tool
    }
  }

  for borrowing in @report.borrowings {
    expect @room.policy.may_borrow
    expect @report.transfers.any(each => {
      each.at == borrowing.at
        and each.instrument == borrowing.instrument
        and tray_of(each.to) == borrowing.borrower
    })

    expect @report.assemblies.any(
      job => job.tray == borrowing.borrower and job.start == borrowing.at
    )
    expect borrowing.opened == @report.moves.any(move => {
      move.tray == borrowing.lender and move.at == borrowing.at and move.stage == :dirty
    })

    if borrowing.origin is :lent(earlier) {
      cause = @report.borrowings[earlier]
      expect cause.lender == borrowing.borrower and cause.at <= borrowing.at
      expect @room.instruments[cause.instrument].tool
        == @room.instruments[borrowing.instrument].tool
    }
  }
}

// Rule 11. An instrument may be lent in the minute that its tray comes back.
fn Audit.check_unopened(self) {
  for issue in @report.issues.filter(issue => @room.bookings[issue.booking].is_unopened) {
    back_at = issue.at + @room.bookings[issue.booking].minutes
    for instrument in 0..@room.instruments.size {
      if @holder(instrument, issue.at) != issue.tray { continue }
      expect @holder(instrument, back_at) == issue.tray or @report.borrowings.any(each => {
        each.instrument == instrument and each.lender == issue.tray and each.at == back_at
      })
    }
  }
}

// Rule 4.
fn Audit.check_recalls(self) {
  for number, load in @report.loads {
    recalls = @report.recalls.filter(recall => recall.load == number)
    at = @failure_known_at(number) else {
      expect recalls.is_empty()
      continue
    }

    used = @report.issues.filter(
      issue => issue.load == number and not @room.bookings[issue.booking].is_unopened
    )
    unused = load.trays.filter(tray => {
      not used.any(issue => issue.tray == tray)
        and not @report.borrowings.any(each => each.lender == tray and load.start < each.at < at)
    })

    expect recalls.size == 1 and recalls[0].at == at
    expect recalls[0].trays
      == unused.sorted_by(tray => (recalled_at(@room, @report, recalls[0], tray), tray))
    expect recalls[0].used_by == used.map(issue => issue.booking)
  }
}

// Rule 5, and that neither a machine nor a tray is in two loads at once.
fn Audit.check_loads(self) {
  for number, load in @report.loads {
    machine = @room.machines[load.machine]
    program = @room.programs[load.program]
    expect machine.programs.has(program.name) and load.end == load.start + program.minutes
    expect load.used == load.trays.sum(tray => @recipe(tray).size)
      and 0 < load.used <= machine.capacity
    expect Set.of(load.trays).size == load.trays.size
    @check_reason(load)
    for tray in load.trays {
      recipe = @recipe(tray)
      expect program.name
        == if machine.kind == :washer { recipe.wash_program } else { recipe.sterilize_program }
    }

    for earlier in @report.loads[..number] {
      is_shared = earlier.machine == load.machine or earlier.trays.any(tray => load.trays.has(tray))
      expect not is_shared or earlier.end <= load.start
    }
  }
}

// A machine that's said to be full enough, or to have waited, really is or has.
fn Audit.check_reason(self, load: Load) {
  machine = @room.machines[load.machine]
  stage: Stage = if machine.kind == :washer { :dirty } else { :packed }
  arrivals = @report.moves.filter(move => move.stage == stage and move.at <= load.start)
  match load.reason {
    :full_enough => {
      is_too_big = arrivals.any(move => {
        not load.trays.has(move.tray) and load.used + @recipe(move.tray).size > machine.capacity
      })

      expect is_too_big or load.used * 100 >= machine.capacity * @room.policy.fill_percent
    }
    :waited => expect load.trays.any(tray => {
      arrivals.last_where(move => move.tray == tray) is some(move)
        and move.at + @room.policy.max_wait_minutes <= load.start
    })
    :deadline => expect load.trays.any(tray => {
      @is_booked(@recipe(tray)) or (machine.kind == :washer and @could_lend(tray, load.start))
    })
  }
}

fn Audit.is_booked(self, recipe: Recipe) -> Bool {
  @room.bookings.any(booking => booking.recipe == recipe.name)
}

fn Audit.could_lend(self, tray: Int, at: Int) -> Bool {
  @room.policy.may_borrow and @tools_in(tray, at).any(tool => {
    @room.recipes.any(recipe => recipe.tools.has(tool) and @is_booked(recipe))
  })
}

fn Audit.check_staff(self) {
  for load in @report.loads {
    expect @room.shifts.any(shift => shift.start <= load.start < shift.end)
  }

  for position, job in @report.assemblies {
    shift = @room.shifts[job.shift]
    expect shift.start <= job.start < shift.end and job.end <= home_at(@room, shift)
    expect job.end == job.start + @recipe(job.tray).assembly_minutes
    expect @report.assemblies[..position].all(
      other => @room.shifts[other.shift].worker != shift.worker or other.end <= job.start
    )
  }
}

// Rule 6, by what must never be left out. traces.tests checks exactly what each delay lists.
fn Audit.check_delays(self) {
  for position, booking in @room.bookings {
    issue = @report.issues.filter(issue => issue.booking == position).first()
    delays = @report.delays.filter(delay => delay.booking == position)
    if issue?.at == booking.needed_at {
      expect delays.is_empty()
      continue
    }

    expect delays.size == 1 and delays[0].issue?.at == issue?.at
    end = issue?.at else Int.max_value()
    traced = delays[0].borrowings
    expect traced.is_sorted() and Set.of(traced).size == traced.size

    // An operation doesn't wait for a recipe from start to end, so the rest is for lone bookings.
    if operation_of(@room, position) is not none { continue }
    for number, borrowing in @report.borrowings {
      if traced.has(number) {
        expect borrowing.at < end
        if borrowing.origin is :lent(earlier) { expect traced.has(earlier) }
        continue
      }

      // Any other opening of this recipe's trays was put right in time, or came after the wait.
      if borrowing.opened
          and @recipe(borrowing.lender).name == booking.recipe
          and borrowing.at < end {
        expect @report.moves.any(move => {
          move.tray == borrowing.lender
            and move.stage == :ready
            and borrowing.at < move.at <= booking.needed_at
        })
      }
    }

    // No tray sat on the shelf while it waited.
    for tray, given in @room.trays {
      if given.recipe != booking.recipe { continue }
      moves = @report.moves.filter(move => move.tray == tray)
      for i, move in moves {
        left_at = moves.get(i + 1)?.at else Int.max_value()
        expect move.stage != :ready or max(move.at, booking.needed_at) >= min(left_at, end)
      }
    }
  }
}

fn Audit.recipe(self, tray: Int) -> Recipe { recipe_of(@room, tray) }

fn tray_of(place: Place) -> Int? {
  if place is :in_tray(id) { id.tray } else { none }
}

// Returns the tray that holds an instrument at the end of a minute.
fn Audit.holder(self, instrument: Int, at: Int) -> Int? {
  latest = @report.transfers.last_where(each => each.instrument == instrument and each.at <= at)
  if latest is some(transfer) { return tray_of(transfer.to) }
  @room.trays.find_where(tray => @room.instruments[instrument].tray == tray.name)
}

fn Audit.tools_in(self, tray: Int, at: Int) -> List<Text> {
  var tools = List<Text>()
  for position, instrument in @room.instruments {
    if @holder(position, at) == tray { tools.push(instrument.tool) }
  }

  tools
}

fn Audit.latest_load(self, kind: MachineKind, tray: Int, at: Int) -> Int? {
  @report.loads.find_last_where(load => {
    @room.machines[load.machine].kind == kind and load.start <= at and load.trays.has(tray)
  })
}

fn Audit.failure_known_at(self, number: Int) -> Int? {
  load = @report.loads[number]
  cycle = @report.loads[..=number].count(each => each.machine == load.machine)
  name = @room.machines[load.machine].name
  failed =
    try @room.failed_tests.first_where(each => each.sterilizer == name and each.cycle == cycle)
  load.end + failed.read_after_minutes
}

// Runs the supply room from one event to the next, until nothing more can happen.

part issuing, roles, machines, bench, sharing, borrowing, hurrying

import ./agenda { Agenda }
import ./census { Census }
import ./crew { Crew }
import ./delays { SetbackLog, Span }
import ./loading { Batch, Candidate, Reason }
import ./report { Assembly, Borrowing, Holdup, Issue, Load, Outcome, Recall, Report }
import ./room { MachineKind }
import ./setup { Booking, Recipe, Setup, is_grouped }
import ./shortages { Shortages }
import ./spares { Spares }
import ./stock { Loan, Place, SlotId, Stage, Stock }
import ./tables { Tables, Want }

type Planner {
  // These never change.
  setup: Setup,
  tables: Tables,

  // The state of the room.
  stock: Stock,
  spares: Spares,
  census: Census,
  crew: Crew,
  machines: List<MachineState>,
  unread_tests: List<UnreadTest> = [],

  // The state of the schedule.
  agenda: Agenda,
  unfilled: List<Deque<Int>>,  // For each recipe, the bookings that have no tray yet, in turn.
  lone: List<Deque<Int>>,      // For each recipe, those of them that belong to no operation.
  out: Map<Int, Int> = Map(),  // The booking of each tray that's in use.

  // What has happened so far.
  shortages: Shortages,
  setbacks: SetbackLog,
  report: Report = Report {},

  // For each tray. Neither needs resetting.
  roles: List<Role>,     // Worked out afresh before each start.
  stuck_on: List<Int?>,  // The tool that it last couldn't get, which is only a hint.
}
  claim every load in @report.loads { is_compatible(load, @setup) }
  claim every issue in @report.issues { is_as_booked(issue, @setup) }
  claim every recipe, trays in @tables.trays_of {
    every tray in trays { @setup.trays.get(tray)?.recipe == recipe }
  }
  claim every recipe, bookings in @unfilled {
    bookings.all(booking => @setup.bookings.get(booking)?.recipe == recipe)
  }
  claim every recipe, bookings in @lone {
    bookings.all(booking => is_lone(booking, recipe, @setup))
  }
  claim is_grouped(@setup) and @agenda.operations == @setup.operations

  // The stock holds each tray to its own recipe's tools and times.
  claim @stock.trays.size == @setup.trays.size
    and @stock.places.size == @setup.instrument_tools.size
  claim every t, given in @setup.trays {
    @setup.recipes.get(given.recipe) is some(recipe)
      and @stock.trays[t].tools == recipe.tools
      and @stock.trays[t].times == recipe.times
  }

  // A tray that was opened in the theatre can't be back on the shelf until it has gone all round.
  claim every issue in @report.issues {
    @stock.trays.get(issue.tray) is some(tray)
      and reusable_at(issue, @setup) <= stock.soonest_ready(tray)
  }
  claim is_none_reused_early(@report.issues, @setup)

// When to look again at the work that's being held back, even if nothing else has happened by then.
type Alarm { at: Int? = none }

fn Alarm.ring_by(edit self, at: Int?) { @at = earliest(@at, at) }

// What's proved of a finished report, by rules 2, 3, 5, 6, 9 and 10 in NOTES.md.
pub spec fn keeps_rules(report: Report, setup: Setup) -> Bool {
  report.places.size == setup.instrument_tools.size
    and is_no_slot_shared(report.places)
    and report.loads.all(load => is_compatible(load, setup))
    and report.issues.all(issue => is_as_booked(issue, setup))
    and is_none_reused_early(report.issues, setup)
    and agenda.is_in_order(report.outcomes, setup.operations)
    and (every o, outcome in report.outcomes { has_all_or_none(o, outcome, report.issues, setup) })
    and delays.are_all_late_listed(report.delays, setup, report.issues)
    and delays.are_all_traced(report, setup)
}

// An operation never gets the wrong kind of tray, nor gets one before it's due.
spec fn is_as_booked(issue: Issue, setup: Setup) -> Bool {
  setup.bookings.get(issue.booking) is some(booking)
    and setup.trays.get(issue.tray)?.recipe == booking.recipe
    and issue.at >= booking.needed_at
}

spec fn is_no_slot_shared(places: [Place]) -> Bool {
  every j in 0..places.size {
    every i in 0..j { places[i] is not :in_tray(_) or places[i] != places[j] }
  }
}

pub fn run(take setup: Setup) -> Report {
  proved require is_grouped(setup)
  claim keeps_rules(result, setup)

  var planner = Planner.new(setup)
  loop {
    // The report is about the setup that was given, since planning never changes it.
    invariant identical(planner.setup, old setup) and planner.is_settled()

    alarm = planner.work()
    next = planner.next_event(alarm) else return planner.finish()
    planner.stock.advance(next)
  }
}

fn Planner.new(take setup: Setup) -> Planner {
  proved require is_grouped(setup)
  claim identical(result.setup, setup) and result.is_settled()

  var unfilled = List.filled(setup.recipes.size, Deque<Int>())
  var lone = List.filled(setup.recipes.size, Deque<Int>())
  for booking in setup.bookings_in_turn() {
    invariant every recipe, bookings in lone { bookings.all(b => is_lone(b, recipe, setup)) }

    given = setup.bookings[booking]
    unfilled[given.recipe].push_back(booking)
    if given.operation is none { lone[given.recipe].push_back(booking) }
  }

  stock = Stock.new(setup)
  var planner = Planner {
    tables: Tables.new(setup),
    unfilled,
    lone,
    census: Census.new(setup),
    spares: Spares.new(setup, stock.places),
    shortages: Shortages.new(stock),
    stuck_on: List<Int?>.filled(setup.trays.size, none),
    stock,
    crew: Crew.new(setup.stretches),
    agenda: Agenda.new(setup.operations, setup.theatre_names.size),
    roles: List.filled(setup.trays.size, Role {}),
    machines: List.filled(setup.machines.size, MachineState {}),
    setbacks: SetbackLog.new(setup.trays.size),
    setup,
  }

  planner.drop_hopeless_bookings()
  planner
}

// Does everything that's due in the current minute.
fn Planner.work(edit self) -> Alarm {
  proved require @is_settled()
  claim @is_settled()

  @finish_stages()
  while @spares.next_repaired(@stock.now) is some(instrument) {
    @stock.finish_repair(instrument)
    @census.finish_repair(@setup.instrument_tools[instrument])
  }

  @read_tests()
  @issue_trays()

  @crew.advance(@stock.now)
  if not @crew.is_anyone_present() { return Alarm {} }

  alarm = @start_jobs()
  @shortages.end_minute(@stock, @setup.tool_names, edit @setbacks)
  alarm
}

// Starts every assembly and load that should start now. Starting one can change which tray a
// booking counts on, so each is decided afresh.
fn Planner.start_jobs(edit self) -> Alarm {
  loop {
    var alarm = Alarm {}
    @assign_roles(edit alarm)
    if not (@start_assembly(edit alarm) or @start_machine(edit alarm)) { return alarm }
  }
}

fn Planner.finish_stages(edit self) {
  for tray in 0..@stock.trays.size {
    // A tray that needs no cooling passes through two stages at once.
    while @stock.finish_stage(tray) is some(stage) {
      if stage == :ready { @setbacks.reach_shelf(@stock.now, tray) }
      if @out.swap_remove(tray) is some(booking) { @take_back(tray, booking) }
    }
  }
}

fn Planner.take_back(edit self, tray: Int, booking: Int) {
  if @setup.bookings[booking].is_unopened and @stock.trays[tray].stage == :dirty {
    @add_to_recall(tray)
  }

  for damage in copy @setup.bookings[booking].damage {
    from = SlotId { tray, slot: damage.slot }
    instrument = @stock.remove_damaged(from, booking, damage.repair_minutes is not none)
    tool = @setup.instrument_tools[instrument]
    if damage.repair_minutes is some(minutes) {
      @census.send_for_repair(tool)
      @spares.expect_back(instrument, tool, @stock.now + minutes)
    } else {
      @census.lose(tool)
      @drop_hopeless_bookings()
    }
  }
}

fn Planner.next_event(self, alarm: Alarm) -> Int? {
  var next = earliest(alarm.at, earliest(@crew.next_arrival(), @spares.next_return()))
  for tray in @stock.trays { next = earliest(next, tray.busy_until()) }
  for unread in @unread_tests { next = earliest(next, unread.at) }
  for bookings in @lone {
    needed_at = @setup.bookings[bookings.first() else continue].needed_at
    if needed_at > @stock.now { next = earliest(next, needed_at) }
  }

  // A tray may have left the shelf after an operation's turn, which changes what it's waiting for.
  if @stock.moves.last()?.at == @stock.now and @agenda.is_any_waiting() { return @stock.now + 1 }
  earliest(next, @agenda.next_event())
}

fn Planner.finish(self) -> Report {
  proved require @is_settled()
  claim keeps_rules(result, @setup)

  outcomes = @agenda.finish()
  var report = Report {
    ..@report,
    delays: delays.find_delays(@setup, @setbacks, @report.issues, outcomes),
    outcomes,
    moves: @stock.moves,
    transfers: @stock.transfers,
    places: @stock.places,
  }

  delays.add_borrowings(edit report, @setup)
  report
}

fn Planner.recipe_of(self, tray: Int) -> read Recipe { @setup.recipes[@setup.trays[tray].recipe] }

fn earliest(a: Int?, b: Int?) -> Int? {
  first = a else return b
  min(first, b else first)
}

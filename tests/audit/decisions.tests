// The part of the audit that knows which tray is more urgent. It goes through a report one start at
// a time, and works out from the rules in NOTES.md which tray is assembled next, with what tools,
// and which were passed over.

import ./staff { earliest_start, is_anyone_free, latest_start }
import ./transfers { Gap }
import ./turns { operation_of, turn_of }
import /src/report { Load, Report, Setback, Shortage }
import /src/room { Machine, Recipe, Room }
import /src/stock { Move, Place, Stage }
import /tests/lookups { minutes_of, recipe_named, recipe_of }

type Deadlines { wash: Int, assembly: Int, sterilize: Int }

// The booking that counts on a tray or that it stands in for, and the one whose deadlines it works
// to.
type Role { need: Int?, due: Int? }

type DecisionAudit {
  room: Room,
  report: Report,
  gaps: List<Gap>,
  recipes: List<Recipe>,       // For each tray.
  deadlines: List<Deadlines>,  // For each booking.
  turns: List<(Int, Int)>,     // For each booking.
  now: Int = 0,
  latest: List<Move>,  // For each tray.
  roles: List<Role> = [],
  spares: Set<Int> = Set(),
  jobs_seen: Int = 0,
  loads_seen: Int = 0,
  borrowings_seen: Int = 0,
  passed_over: List<Setback> = [],
}

// Returns what each tray lacked, whenever it was passed over.
pub fn check_decisions(room: Room, report: Report, gaps: [Gap]) -> List<Setback> {
  var audit = DecisionAudit {
    room,
    report,
    gaps,
    recipes: List.filled_by(room.trays.size, tray => recipe_of(room, tray)),
    deadlines: List.filled_by(room.bookings.size, booking => {
      deadlines(room, booking, room.policy.margin_minutes)
    }),
    turns: List.filled_by(room.bookings.size, booking => turn_of(room, booking)),
    latest: report.moves[..room.trays.size],
  }

  for position, instrument in room.instruments {
    if instrument.tray is none { audit.spares.add(position) }
  }

  for minute in audit.minutes() {
    audit.advance(minute)
    while audit.check_next_start() {}
  }

  expect audit.jobs_seen == report.assemblies.size and audit.loads_seen == report.loads.size
  audit.passed_over
}

fn deadlines(room: Room, position: Int, margin: Int) -> Deadlines {
  booking = room.bookings[position]
  recipe = recipe_named(room, booking.recipe)
  cool_from = booking.needed_at - recipe.cooling_minutes
  sterilize = deadline(room, cool_from - minutes_of(room, recipe.sterilize_program), 1, margin)
  assembly = deadline(room, sterilize - recipe.assembly_minutes, recipe.assembly_minutes, margin)
  wash = deadline(room, assembly - minutes_of(room, recipe.wash_program), 1, margin)
  Deadlines { wash, assembly, sterilize }
}

fn deadline(room: Room, limit: Int, minutes: Int, margin: Int) -> Int {
  last_chance = latest_start(room, limit, minutes) else return 0
  latest_start(room, last_chance - margin, minutes) else 0
}

// Returns the minutes in which something happened, or might have had to.
fn DecisionAudit.minutes(self) -> List<Int> {
  minutes = @report.moves.map(move => move.at)
    + @report.transfers.map(transfer => transfer.at)
    + @room.shifts.map(shift => shift.start)
    + @room.operations.map(operation => operation.latest_start)
    + @deadlines.flat_map(each => [each.wash, each.assembly, each.sterilize][..])
    + List.filled_by(@room.bookings.size, booking => deadlines(@room, booking, 0).wash + 1)
    + @room.programs.flat_map(program => {
      List.filled_by(@room.bookings.size, booking => @wash_for(booking, program.name))
    })

  Set.of(minutes).keys().sorted()
}

// Follows what happens by itself at the start of a minute.
fn DecisionAudit.advance(edit self, now: Int) {
  @now = now
  for move in @report.moves {
    if move.at != now or move.stage is :washing | :assembling | :sterilizing { continue }
    is_opening = move.stage == :dirty
      and @report.borrowings.any(
        each => each.at == now and each.lender == move.tray and each.opened
      )
    if not is_opening { @latest[move.tray] = move }
  }

  for transfer in @report.transfers {
    if transfer.at == now and transfer.to == :spare { @spares.add(transfer.instrument) }
  }
}

// Assemblies start before machines. Returns false if nothing more starts in this minute.
fn DecisionAudit.check_next_start(edit self) -> Bool {
  if not @room.shifts.any(shift => shift.start <= @now < shift.end) { return false }
  if not @latest.any(move => move.stage is :dirty | :washed | :packed) { return false }

  @assign_roles()
  for tray in @waiting(:washed) {
    begun = @report.assemblies[..@jobs_seen]
    if not is_anyone_free(@room, begun, @now, @recipes[tray].assembly_minutes) { continue }
    if @recipes[tray].tools.all(tool => @can_supply(tray, tool)) {
      @check_assembly(tray)
      return true
    }

    for gap in @gaps_in(tray) {
      tool = @recipes[tray].tools[gap.slot.slot]
      if @missing(tray, tool) <= @spare_count(tool) { continue }
      cause = Shortage { tool, origin: gap.origin }
      @passed_over.push(Setback { at: @now, tray, cause: :lacked(cause) })
    }
  }

  if @report.loads.get(@loads_seen) is some(load) and load.start == @now {
    @check_load(load)
    return true
  }

  // No idle machine holds back a tray whose deadline has come.
  for position, machine in @room.machines {
    if @report.loads[..@loads_seen].any(load => load.machine == position and load.end > @now) {
      continue
    }

    expect @waiting_for(machine).all(tray => @deadline_of(tray) > @now)
  }

  false
}

// A recipe's bookings count on its complete trays, nearest to the shelf first, then on its
// incomplete ones, and then on those that are in use.
fn DecisionAudit.assign_roles(edit self) {
  @roles = List.filled(@room.trays.size, Role { need: none, due: none })
  for recipe in @room.recipes {
    bookings = @open_bookings(recipe)
    trays = @trays()
      .filter(tray => @recipes[tray].name == recipe.name)
      .sorted_by(tray => (-Int(@latest[tray].stage), @latest[tray].at))
    in_use = trays.filter(tray => @latest[tray].stage == :in_use).sorted_by(tray => @back_at(tray))
    short = trays.filter(tray => not @gaps_in(tray).is_empty())
    complete = trays.filter(tray => not in_use.has(tray) and not short.has(tray))
    for rank, tray in complete + short + in_use {
      @roles[tray] = Role { need: bookings.get(rank), due: bookings.get(rank) }
    }

    for tray in short { @roles[tray].due = bookings.get(complete.size) }
    if not @room.policy.may_borrow { continue }

    missed = complete.filter_map(tray => {
      booking = try @roles[tray].need
      is_missed = @latest[tray].stage is :dirty | :washing
        and (@soonest_ready(tray) else Int.max_value()) > @room.bookings[booking].needed_at
      if is_missed { booking } else { none }
    })

    stand_ins = short.filter(tray => @latest[tray].stage == :washed).first_items(missed.size)
    for i, tray in stand_ins { @roles[tray] = Role { need: missed[i], due: missed[i] } }
  }
}

// Works forward to when a tray that has yet to be assembled could be on the shelf, with no queues.
fn DecisionAudit.soonest_ready(self, tray: Int) -> Int? {
  recipe = @recipes[tray]
  wash = if @latest[tray].stage == :dirty { @now } else { @latest[tray].at }
  washed = if @latest[tray].stage == :washed {
    @now
  } else {
    wash + minutes_of(@room, recipe.wash_program)
  }

  assembly = try earliest_start(@room, washed, recipe.assembly_minutes)
  sterilize = try earliest_start(@room, assembly + recipe.assembly_minutes, 1)
  sterilize + minutes_of(@room, recipe.sterilize_program) + recipe.cooling_minutes
}

// Returns a recipe's bookings that have no tray yet and aren't cancelled, in turn, unless it can no
// longer be made.
fn DecisionAudit.open_bookings(self, recipe: Recipe) -> List<Int> {
  if not @has_enough(recipe, [:lost]) { return [] }

  List
    .filled_by(@room.bookings.size, booking => booking)
    .filter(booking => {
      @room.bookings[booking].recipe == recipe.name
        and not @report.issues.any(issue => issue.booking == booking and issue.at <= @now)
        and not (operation_of(@room, booking) is some(listed)
          and @room.operations[listed].latest_start <= @now)
    })
    .sorted_by(booking => @turn(booking))
}

// Tests whether a recipe could be made once, without the instruments that are in some places.
fn DecisionAudit.has_enough(self, recipe: Recipe, left_out: [Place]) -> Bool {
  recipe.tools.all(tool => {
    var count = 0
    for number, instrument in @room.instruments {
      if instrument.tool != tool { continue }
      latest = @report.transfers.last_where(each => each.instrument == number and each.at <= @now)
      if not (latest is some(transfer) and left_out.has(transfer.to)) { count += 1 }
    }

    count >= recipe.tools.count(each => each == tool)
  })
}

fn DecisionAudit.can_supply(self, tray: Int, tool: Str) -> Bool {
  on_offer = if @due_to_borrow(tray) is some(booking) { @on_offer(tray, booking, tool) } else { 0 }
  @spares_taken(tray, tool) + on_offer >= @missing(tray, tool)
}

fn DecisionAudit.on_offer(self, borrower: Int, booking: Int, tool: Str) -> Int {
  @trays()
    .filter(lender => @is_lender(lender, borrower, booking))
    .sum(lender => @held(lender, tool))
}

// Until its deadline, a tray leaves the spares that trays with earlier bookings lack.
fn DecisionAudit.spares_taken(self, tray: Int, tool: Str) -> Int {
  sooner = @trays().filter(other => @turn(@roles[other].due) < @turn(@roles[tray].due))
  left = if @now < @deadline_of(tray) { sooner.sum(other => @missing(other, tool)) } else { 0 }
  (@spare_count(tool) - left).clamp(0, @missing(tray, tool))
}

fn DecisionAudit.may_borrow(self, borrower: Int, lender: Int) -> Bool {
  @due_to_borrow(borrower) is some(booking) and @is_lender(lender, borrower, booking)
}

// Returns the booking that a tray may borrow for by now.
fn DecisionAudit.due_to_borrow(self, tray: Int) -> Int? {
  booking = try @roles[tray].need
  if @room.policy.may_borrow and @now >= @deadlines[booking].assembly { booking } else { none }
}

fn DecisionAudit.is_lender(self, lender: Int, borrower: Int, booking: Int) -> Bool {
  stage = @latest[lender].stage
  lender != borrower
    and @turn(booking) < @turn_to_lend(lender)
    and (stage == :washed or (stage is :packed | :ready and @may_open(lender, borrower, booking)))
}

// Rule 13. A tray counts as having no booking while the room is short of a tool for its recipe.
fn DecisionAudit.turn_to_lend(self, tray: Int) -> (Int, Int) {
  @turn(if @has_enough(@recipes[tray], [:lost, :in_repair]) { @roles[tray].need } else { none })
}

// After its own deadline for washing, a tray is opened only for an operation in its own theatre,
// which the borrower could still be ready for.
fn DecisionAudit.may_open(self, lender: Int, borrower: Int, booking: Int) -> Bool {
  own = @roles[lender].need else return true
  if @now < @deadlines[own].wash { return true }

  first = @room.operations[operation_of(@room, booking) else return false]
  second = @room.operations[operation_of(@room, own) else return false]
  first.theatre is not none
    and first.theatre == second.theatre
    and (@soonest_ready(borrower) else Int.max_value()) <= first.latest_start
}

fn DecisionAudit.check_assembly(edit self, tray: Int) {
  job = @report.assemblies.get(@jobs_seen)
  expect (job?.tray, job?.start) == (tray, @now)

  fitted = @report.transfers
    .filter(each => each.at == @now and each.to is :in_tray(into) and into.tray == tray)
    .map(each => each.instrument)
  for tool in @recipes[tray].tools {
    expect fitted.count(each => @spares.has(each) and @room.instruments[each].tool == tool)
      == @spares_taken(tray, tool)
  }

  borrowings = @report.borrowings.filter(each => each.at == @now and each.borrower == tray)
  for each in borrowings {
    expect each.booking == @roles[tray].need and @may_borrow(tray, each.lender)

    // Any tray that's needed later has given all that it had.
    tool = @room.instruments[each.instrument].tool
    for other in @trays().filter(other => @may_borrow(tray, other)) {
      if @turn_to_lend(other) <= @turn_to_lend(each.lender) { continue }
      expect @held(other, tool) == borrowings.count(
        loan => loan.lender == other and @room.instruments[loan.instrument].tool == tool
      )
    }
  }

  for each in borrowings {
    if each.opened { @enter(each.lender, :dirty) }
  }

  @spares.retain(instrument => not fitted.has(instrument))
  @borrowings_seen += borrowings.size
  @jobs_seen += 1
  @enter(tray, :assembling)
}

// A load takes the most urgent trays that fit.
fn DecisionAudit.check_load(edit self, load: Load) {
  machine = @room.machines[load.machine]
  waiting = @waiting_for(machine)
  var trays = List<Int>(), room_left = machine.capacity
  for tray in waiting {
    size = @recipes[tray].size
    if @program_of(tray) == @room.programs[load.program].name and size <= room_left {
      trays.push(tray)
      room_left -= size
    }
  }

  expect load.trays == trays

  // Its deadline may be another program's, which it has to leave time for.
  if load.reason == :deadline and waiting.all(tray => trays.has(tray)) {
    expect @deadline_of(trays[0]) <= @now
  }

  for tray in trays {
    @enter(tray, if machine.kind == :washer { :washing } else { :sterilizing })
  }

  @loads_seen += 1
}

// Returns the trays in a stage, with the most urgent first.
fn DecisionAudit.waiting(self, stage: Stage) -> List<Int> {
  @trays()
    .filter(tray => @latest[tray].stage == stage)
    .sorted_by(tray => (@deadline_of(tray), @turn(@roles[tray].need), @latest[tray].at))
}

fn DecisionAudit.waiting_for(self, machine: Machine) -> List<Int> {
  @waiting(if machine.kind == :washer { :dirty } else { :packed }).filter(tray => {
    @recipes[tray].size <= machine.capacity and machine.programs.has(@program_of(tray))
  })
}

// Returns when a waiting tray should start its next step.
fn DecisionAudit.deadline_of(self, tray: Int) -> Int {
  own = @roles[tray].due.map(booking => @deadlines[booking])
  match @latest[tray].stage {
    :dirty => min(own?.wash else Int.max_value(), @deadline_to_lend(tray))
    :washed => own?.assembly else Int.max_value()
    else => own?.sterilize else Int.max_value()
  }
}

// A dirty tray has to be out of the washer in time for each washed tray that it could lend a tool,
// and that has too few spares and lenders for that tool.
fn DecisionAudit.deadline_to_lend(self, dirty: Int) -> Int {
  var soonest = Int.max_value()
  for borrower in @trays() {
    booking = @roles[borrower].need else continue
    if not @room.policy.may_borrow or @latest[borrower].stage != :washed { continue }
    is_wanted = @recipes[borrower].tools.any(tool => {
      @missing(borrower, tool) > 0
        and @held(dirty, tool) > 0
        and @turn(booking) < @turn_to_lend(dirty)
        and @missing(borrower, tool)
          > @spares_taken(borrower, tool) + @on_offer(borrower, booking, tool)
    })

    if is_wanted {
      soonest = min(soonest, @wash_for(booking, @recipes[dirty].wash_program))
    }
  }

  soonest
}

// Returns the last start of a wash that ends by a booking's deadline for assembly.
fn DecisionAudit.wash_for(self, booking: Int, program: Str) -> Int {
  latest_start(@room, @deadlines[booking].assembly - minutes_of(@room, program), 1) else 0
}

fn DecisionAudit.program_of(self, tray: Int) -> Str {
  recipe = @recipes[tray]
  if @latest[tray].stage == :dirty { recipe.wash_program } else { recipe.sterilize_program }
}

// Returns a tray's empty slots, partway through a minute.
fn DecisionAudit.gaps_in(self, tray: Int) -> List<Gap> {
  @gaps.filter(gap => {
    is_filled =
      gap.until is some(at) and (at < @now or (at == @now and @latest[tray].stage == :assembling))
    has_begun = if gap.origin is :lent(number) {
      number < @borrowings_seen
    } else {
      gap.from <= @now
    }

    gap.slot.tray == tray and has_begun and not is_filled
  })
}

fn DecisionAudit.missing(self, tray: Int, tool: Str) -> Int {
  @gaps_in(tray).count(gap => @recipes[tray].tools[gap.slot.slot] == tool)
}

fn DecisionAudit.held(self, tray: Int, tool: Str) -> Int {
  @recipes[tray].tools.count(each => each == tool) - @missing(tray, tool)
}

fn DecisionAudit.spare_count(self, tool: Str) -> Int {
  @spares.count(instrument => @room.instruments[instrument].tool == tool)
}

fn DecisionAudit.back_at(self, tray: Int) -> Int {
  issue = @report.issues.last_where(each => each.tray == tray and each.at <= @now)
    else panic("it was never issued")
  issue.at + @room.bookings[issue.booking].minutes
}

fn DecisionAudit.turn(self, booking: Int?) -> (Int, Int) {
  booking.map(each => @turns[each]) else (Int.max_value(), 0)
}

fn DecisionAudit.trays(self) -> List<Int> { List.filled_by(@room.trays.size, tray => tray) }

fn DecisionAudit.enter(edit self, tray: Int, stage: Stage) {
  @latest[tray] = Move { at: @now, tray, stage }
}

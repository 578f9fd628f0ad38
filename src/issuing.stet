// Hands out the trays on the shelf, to each lone booking and listed operation in turn.

part of planner

// An operation that has started got every one of its trays in that minute. Any other has none.
spec fn has_all_or_none(operation: Int, ended: Outcome?, issues: [Issue], setup: Setup) -> Bool {
  given = setup.operations.get(operation) else return false
  started_at = if ended is some(outcome) and not outcome.is_cancelled { outcome.at } else { none }
  is_none_extra = every issue in issues {
    if given.bookings.has(issue.booking) { started_at == issue.at }
  }

  is_none_extra and every booking in given.bookings {
    started_at is none or any issue in issues { issue.booking == booking }
  }
}

// No operation is partway through getting its trays.
spec fn Planner.is_settled(self) -> Bool {
  every o, ended in @agenda.outcomes { has_all_or_none(o, ended, @report.issues, @setup) }
}

spec fn is_lone(booking: Int, recipe: Int, setup: Setup) -> Bool {
  setup.bookings.get(booking) is some(given) and given.recipe == recipe and given.operation is none
}

spec fn is_none_reused_early(issues: [Issue], setup: Setup) -> Bool {
  every j in 0..issues.size {
    every i in 0..j {
      issues[i].tray != issues[j].tray or reusable_at(issues[i], setup) <= issues[j].at
    }
  }
}

// A tray is out for its booked time. Unless it's unopened, it then needs every step of processing.
spec fn reusable_at(issue: Issue, setup: Setup) -> Int {
  booking = setup.bookings.get(issue.booking) else return issue.at
  recipe = setup.recipes.get(booking.recipe) else return issue.at
  issue.at + booking.minutes + if booking.is_unopened { 0 } else { stock.whole_round(recipe.times) }
}

fn Planner.issue_trays(edit self) {
  proved require @is_settled()
  claim @is_settled()

  @agenda.advance(@stock.now)
  for operation in copy @agenda.waiting {
    if @holdup(operation) is some(holdup) {
      @hold_up(operation, holdup)
    } else {
      @start_operation(operation)
    }
  }

  for recipe in 0..@lone.size { @fill_lone_bookings(recipe) }
}

// Returns why an operation can't start, once the lone bookings ahead of it have had their turn.
fn Planner.holdup(edit self, operation: Int) -> Holdup? {
  proved require @is_settled()
  claim @is_settled()

  if @agenda.in_the_way_of(operation) is some(other) { return :operation(other) }

  var short = List<Int>()
  for i in 0..@tables.wants[operation].size {
    Want { recipe, count } = @tables.wants[operation][i]
    @fill_lone_bookings(recipe, ahead_of: operation)
    on_shelf = @tables.trays_of[recipe].count(tray => @stock.trays[tray].stage == :ready)
    if on_shelf < count { short.push(recipe) }
  }

  if short.is_empty() { none } else { :recipes(short) }
}

fn Planner.hold_up(edit self, operation: Int, take holdup: Holdup) {
  proved require @is_settled()
  claim @is_settled()

  @agenda.hold_up(operation, holdup)
  if @agenda.outcomes[operation] is none { return }
  for booking in copy @setup.operations[operation].bookings { @close(booking) }
}

fn Planner.start_operation(edit self, operation: Int) {
  proved require @is_settled() and @agenda.now == @stock.now
  claim @is_settled() and @agenda.now == @stock.now

  @agenda.start(operation)
  bookings = copy @setup.operations[operation].bookings
  for done, booking in bookings {
    invariant every o, ended in @agenda.outcomes {
      o == operation or has_all_or_none(o, ended, @report.issues, @setup)
    }

    invariant every issue in @report.issues {
      if bookings.has(issue.booking) { issue.at == @stock.now }
    }

    invariant every b in bookings[..done] {
      any issue in @report.issues { issue.booking == b }
    }

    tray = @next_tray(@setup.bookings[booking].recipe) else panic("the trays were counted first")
    @issue(booking, tray)
  }
}

// Fills a recipe's lone bookings that are due, or just those of them that are ahead of an
// operation.
fn Planner.fill_lone_bookings(edit self, recipe: Int, ahead_of: Int? = none) {
  proved require @is_settled()
  claim @is_settled() and @stock.now == old @stock.now

  while @lone[recipe].first() is some(booking)
      and @setup.bookings[booking].needed_at <= @stock.now {
    if ahead_of is some(operation) and @setup.turn(booking) >= @setup.operations[operation].turn() {
      return
    }

    tray = @next_tray(recipe) else return
    @issue(booking, tray)
    @lone[recipe].pop_front()
  }
}

// Returns the tray that has been on the shelf longest.
fn Planner.next_tray(self, recipe: Int) -> Int? {
  shelf = @tables.trays_of[recipe].filter(tray => @stock.trays[tray].stage == :ready)
  shelf.min_by(tray => @stock.trays[tray].since)
}

fn Planner.issue(edit self, booking: Int, tray: Int) {
  proved require @setup.bookings.get(booking) is some(given)
    and @setup.trays.get(tray)?.recipe == given.recipe
    and given.needed_at <= @stock.now
  claim @stock.now == old @stock.now
  claim @report.issues.last() is some(issue)
    and issue.booking == booking
    and issue.at == @stock.now
    and @report.issues == old @report.issues + [issue]

  now = @stock.now
  @stock.issue(tray, @setup.bookings[booking].minutes, @setup.bookings[booking].is_unopened)
  @out[tray] = booking
  @report.issues.push(Issue { booking, tray, at: now, load: @stock.trays[tray].load })
  if now > @setup.bookings[booking].needed_at {
    @setbacks.note(now, tray, :issued_late(booking), @time_waited(booking))
  }

  @close(booking)
}

// Returns when a booking that has just been filled was waiting for its recipe.
fn Planner.time_waited(self, booking: Int) -> List<Span> {
  Booking { operation, recipe, needed_at, .. } = @setup.bookings[booking]
  listed = operation else return [Span { start: needed_at, end: @stock.now }]
  delays.spans_waiting_for(recipe, @agenda.outcomes[listed] else panic("it has started"))
}

// Stops a booking from counting on a tray. A hopeless one has stopped already.
fn Planner.close(edit self, booking: Int) {
  edit bookings = @unfilled[@setup.bookings[booking].recipe]
  for position in 0..bookings.size {
    if bookings[position] == booking {
      bookings.remove(position)
      return
    }
  }
}

// Works out which booking is counting on each tray, which is what makes a tray urgent.

part of planner

// Pairs each recipe's trays, nearest to the shelf first, with its unfilled bookings in turn.
fn Planner.match_needs(edit self) {
  for recipe in 0..@trays_of.size {
    ranked = @trays_of[recipe].sorted_by(tray => @distance_from_shelf(tray))
    for rank, tray in ranked { @needs[tray] = @unfilled[recipe].get(rank) }
    first_short = ranked.find_where(tray => @is_short(tray))
    @short_for[recipe] = if first_short is some(rank) { @unfilled[recipe].get(rank) } else { none }
  }
}

// An incomplete tray may be stuck, so it comes after every complete one that's in the room.
fn Planner.distance_from_shelf(self, position: Int) -> (Bool, Bool, Int, Int) {
  tray = @stock.trays[position]
  steps_left = Int(Stage.ready) - Int(tray.stage)
  (tray.stage == :in_use, @is_short(position), steps_left, tray.busy_until() else tray.since)
}

fn Planner.is_short(self, position: Int) -> Bool {
  tray = @stock.trays[position]

  // Any later stage means that it's complete, and looking through every tray's slots is slow.
  tray.stage is :dirty | :washing | :washed and not tray.is_complete()
}

// Returns the trays in a waiting stage, with the earliest deadline for the next step first.
fn Planner.queue(self, stage: Stage, deadline_of: fn(Deadlines) -> Int) -> List<Int> {
  var waiting = List<Int>()
  for position, tray in @stock.trays {
    if tray.stage == stage { waiting.push(position) }
  }

  waiting.sorted_by(tray => {
    deadline = @needs[tray].map(booking => deadline_of(@deadlines[booking]))
    (deadline else Int.max_value(), @turn_of(tray), @stock.trays[tray].since)
  })
}

// Orders trays by when they're needed. One that no booking is counting on comes last.
fn Planner.turn_of(self, tray: Int) -> (Int, Int) { @turn_or_last(@needs[tray]) }

fn Planner.turn_or_last(self, need: Int?) -> (Int, Int) {
  if need is some(booking) { @setup.turn(booking) } else { (Int.max_value(), 0) }
}

// Gives up on a recipe once the room no longer owns enough instruments to make it. Otherwise its
// trays would hold on to their other tools for bookings that can never be filled.
fn Planner.drop_hopeless_bookings(edit self) {
  var owned = List.filled(@setup.tool_names.size, 0)
  for instrument, place in @stock.places {
    if place != :lost { owned[@setup.instrument_tools[instrument]] += 1 }
  }

  for position, recipe in @setup.recipes {
    if recipe.tools.any(tool => recipe.tools.count(each => each == tool) > owned[tool]) {
      @unfilled[position].clear()
    }
  }
}

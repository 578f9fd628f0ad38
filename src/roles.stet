// Works out which booking is counting on each tray, which is what makes a tray urgent.

part of planner

// The two bookings differ only for an incomplete tray, where its recipe has several.
type Role {
  // The booking that counts on it or that it stands in for. It borrows and lends by this one.
  meant_for: Int? = none,
  // The booking whose deadlines it works to. It queues and takes spares by this one.
  paced_by: Int? = none,
}

// How far a tray is from the shelf. An incomplete tray may be stuck, so it comes after every
// complete one that's in the room.
type Distance { is_in_use: Bool, is_short: Bool, steps_left: Int, minute: Int, tray: Int }

Distance is Ordered

// Pairs each recipe's trays, nearest to the shelf first, with its unfilled bookings in turn.
fn Planner.assign_roles(edit self, edit alarm: Alarm) {
  for recipe in 0..@tables.trays_of.size {
    var ranked = @tables.trays_of[recipe].map(tray => @distance_from_shelf(tray))
    ranked.sort()

    // Any short tray may be the next to be completed, so each is as urgent as the first.
    first_short = ranked.find_where(each => each.is_short) else ranked.size
    short_pace: Int? = @unfilled[recipe].get(first_short)
    for rank, each in ranked {
      meant_for: Int? = @unfilled[recipe].get(rank)
      paced_by = if each.is_short { short_pace } else { meant_for }
      @roles[each.tray] = Role { meant_for, paced_by }
    }

    if @setup.policy.may_borrow {
      @assign_stand_ins(ranked[..first_short], ranked[first_short..], edit alarm)
    }
  }
}

// Gives a washed, incomplete tray to each booking in turn whose complete tray can't be in time. The
// complete tray keeps the booking too, since the stand-in may never get its tools.
fn Planner.assign_stand_ins(
  edit self,
  complete: [Distance],
  others: [Distance],
  edit alarm: Alarm,
) {
  var taken = 0
  for each in complete {
    booking = @roles[each.tray].meant_for else return
    stand_in = others.get(taken)?.tray else return
    if @stock.trays[stand_in].stage != :washed { return }

    if @is_too_late(each.tray, booking) {
      @roles[stand_in] = Role { meant_for: booking, paced_by: booking }
      taken += 1
    } else if @stock.trays[each.tray].stage == :dirty {
      // It will be too late if it's still waiting then.
      alarm.ring_by(@tables.timings[booking].last_wash_for_booked_time.map(at => at + 1))
    }
  }
}

// Tests whether a tray that's dirty or in a washer has missed its last chance for a booking.
fn Planner.is_too_late(self, position: Int, booking: Int) -> Bool {
  tray = @stock.trays[position]
  wash_start = match tray.stage {
    :dirty => @stock.now
    :washing => tray.since
    else => return false
  }

  last_chance = @tables.timings[booking].last_wash_for_booked_time else return true
  wash_start > last_chance
}

fn Planner.distance_from_shelf(self, position: Int) -> Distance {
  tray = @stock.trays[position]
  Distance {
    is_in_use: tray.stage == :in_use,
    is_short: not @stock.tally.lacked_by[position].is_empty(),
    steps_left: Int(Stage.ready) - Int(tray.stage),
    minute: tray.busy_until() else tray.since,
    tray: position,
  }
}

// Returns the trays in a waiting stage, with the earliest deadline for the next step first.
fn Planner.queue(self, stage: Stage, deadline_of: fn(Int) -> Int?) -> List<Int> {
  @trays_in(stage).sorted_by(tray => {
    (deadline_of(tray) else Int.max_value(), @turn_of(tray), @stock.trays[tray].since)
  })
}

fn Planner.trays_in(self, stage: Stage) -> List<Int> {
  var found = List<Int>()
  for position, tray in @stock.trays {
    if tray.stage == stage { found.push(position) }
  }

  found
}

// Orders trays by when they're needed. One that's meant for no booking comes last.
fn Planner.turn_of(self, tray: Int) -> (Int, Int) { @turn_or_last(@roles[tray].meant_for) }

fn Planner.turn_or_last(self, booking: Int?) -> (Int, Int) {
  if booking is some(given) { @setup.turn(given) } else { (Int.max_value(), 0) }
}

// Gives up on a recipe once the room no longer owns enough instruments to make it. Otherwise its
// trays would hold on to their other tools for bookings that can never be filled.
fn Planner.drop_hopeless_bookings(edit self) {
  for recipe, outlook in @census.outlooks {
    if outlook != :hopeless { continue }
    @unfilled[recipe].clear()
    @lone[recipe].clear()
  }
}

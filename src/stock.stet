// Keeps track of every tray and instrument. The planner decides what to do, but it can only change
// them through these methods, so the safety rules here hold whatever it decides.

import ./room { Condition }
import ./setup { Recipe, Setup, Times }
import ./tally { Tally }

// The stages of a tray's round, in order. A dirty, washed or packed tray is waiting for the next
// step, and a ready one is on the shelf.
pub type Stage =
  | dirty
  | washing
  | washed
  | assembling
  | packed
  | sterilizing
  | cooling
  | ready
  | in_use

// Why a slot is empty: it was so when the plan began, a booking damaged its instrument, or a
// borrowing took it.
pub type Origin = start | damaged(Int) | lent(Int)

// A slot holds an instrument, or is empty.
pub type Slot = holds(Int) | empty(Origin)

pub data SlotId { tray: Int, slot: Int }

pub type Place = in_tray(SlotId) | spare | in_repair | lost

// A tray entered a stage.
pub data Move { at: Int, tray: Int, stage: Stage }

// An instrument went to another place.
pub data Transfer { at: Int, instrument: Int, to: Place }

// One instrument to move from a lender's slot to a borrower's.
pub data Loan { borrowing: Int, from_slot: Int, into_slot: Int }

pub data Tray {
  tools: List<Int>,  // The tool that the recipe puts in each slot.
  times: Times,
  slots: List<Slot>,
  stage: Stage = :dirty,
  since: Int = 0,
  load: Int? = none,          // The latest load that sterilized it, if that was during the plan.
  minutes_out: Int = 0,       // How long its latest booking keeps it.
  is_unopened: Bool = false,  // Whether that booking sends it back sealed.
}

pub type Stock {
  pub readonly now: Int = 0,
  pub readonly trays: List<Tray>,
  pub readonly places: List<Place>,  // Where each instrument is.
  pub readonly tally: Tally,
  instrument_tools: List<Int>,
  failed_loads: Set<Int> = Set(),
  pub readonly moves: List<Move> = [],
  pub readonly transfers: List<Transfer> = [],
}
  claim @places.size == @instrument_tools.size
  claim every tray in @trays { tray.slots.size == tray.tools.size }
  claim every tray in @trays { tray.since <= @now }

  // Every instrument is in exactly one place. It has one entry in `places`, and a slot holds it
  // just when that entry names the slot.
  claim every t in 0..@trays.size {
    every s in 0..@trays[t].slots.size {
      if @trays[t].slots[s] is :holds(i) {
        0 <= i < @places.size
          and @places[i] == :in_tray(SlotId { tray: t, slot: s })
          and @instrument_tools[i] == @trays[t].tools[s]
      }
    }
  }
  claim every i in 0..@places.size {
    if @places[i] is :in_tray(id) {
      0 <= id.tray < @trays.size
        and 0 <= id.slot < @trays[id.tray].slots.size
        and @trays[id.tray].slots[id.slot] == :holds(i)
    }
  }

  // From assembly until it's back from its operation, a tray has all of its instruments.
  claim every tray in @trays {
    if tray.stage is not (:dirty | :washing | :washed) {
      every slot in tray.slots { slot is :holds(_) }
    }
  }

  // No tray from a load that has failed its test is on the shelf, or on its way there.
  claim every tray in @trays {
    if tray.stage is :sterilizing | :cooling | :ready and tray.load is some(load) {
      not @failed_loads.has(load)
    }
  }
  claim every pub method {
    every load in old @failed_loads { @failed_loads.has(load) }
  }

  // No instrument or tray appears or vanishes, and no tray skips or shortens a step.
  claim every pub method {
    @now >= old @now
      and @instrument_tools == old @instrument_tools
      and @trays.size == old @trays.size
      and every t in 0..@trays.size { may_follow((old @trays)[t], @trays[t], @now) }
  }

  // Nothing brings forward the time when a tray could be on the shelf.
  claim every pub method {
    every t in 0..@trays.size { soonest_ready((old @trays)[t]) <= soonest_ready(@trays[t]) }
  }

  // A lost instrument never comes back. One leaves a dirty tray only to be repaired or lost, and
  // only if the tray wasn't unopened when it last came back.
  claim every pub method {
    every i in 0..@places.size { may_move((old @places)[i], @places[i], old @trays) }
  }

spec fn may_move(was: Place, place: Place, trays: [Tray]) -> Bool {
  place == was or match was {
    :lost => false
    :in_repair => place == :spare
    :spare => place is :in_tray(_)
    :in_tray(from) => match place {
      :in_tray(_) => trays[from.tray].stage is :washed | :packed | :ready
      :in_repair | :lost => trays[from.tray].stage == :dirty and not trays[from.tray].is_unopened
      :spare => false
    }
  }
}

spec fn may_follow(was: Tray, tray: Tray, now: Int) -> Bool {
  elapsed = now - was.since
  is_back_sealed = was.stage == :in_use and was.is_unopened and elapsed >= was.minutes_out
  is_in_order = match tray.stage {
    :dirty => was.stage != :in_use or elapsed >= was.minutes_out
    :washing => was.stage == :dirty
    :washed => was.stage == :washing and elapsed >= was.times.wash
    :assembling => was.stage == :washed
    :packed => was.stage == :assembling and elapsed >= was.times.assembly
    :sterilizing => was.stage == :packed
    :cooling => was.stage == :sterilizing and elapsed >= was.times.sterilize
    :ready => (was.stage == :cooling and elapsed >= was.times.cooling) or is_back_sealed
    :in_use => was.stage == :ready
  }

  // Whatever changes a tray's contents leaves it dirty, unless it was waiting to be assembled.
  // Nothing changes them from its issue to its return.
  is_open = tray.stage == :dirty or (was.stage == :washed and tray.stage == :washed)

  tray.tools == was.tools
    and tray.times == was.times
    and (tray.load == was.load or (was.stage == :packed and tray.stage == :sterilizing))
    and (tray.minutes_out == was.minutes_out or was.stage == :ready)
    and (tray.is_unopened == was.is_unopened or was.stage == :ready)
    and ((is_open and was.stage != :in_use) or tray.slots == was.slots)
    and if tray.stage == was.stage {
      tray.since == was.since
    } else {
      is_in_order and tray.since == now
    }
}

// When a tray would reach the shelf, if it never had to wait.
pub spec fn soonest_ready(tray: Tray) -> Int {
  times = tray.times
  tray.since + match tray.stage {
    :in_use => tray.minutes_out + if tray.is_unopened { 0 } else { whole_round(times) }
    :dirty | :washing => whole_round(times)
    :washed | :assembling => times.assembly + times.sterilize + times.cooling
    :packed | :sterilizing => times.sterilize + times.cooling
    :cooling => times.cooling
    :ready => 0
  }
}

pub spec fn whole_round(times: Times) -> Int {
  times.wash + times.assembly + times.sterilize + times.cooling
}

pub fn Tray.is_complete(self) -> Bool { @slots.all(slot => slot is :holds(_)) }

// Its instruments are clean and within reach: not in a machine, a worker's hands or a hot pack.
pub fn Tray.can_lend(self) -> Bool { @stage is :washed | :packed | :ready }

// Returns when its stage ends, or none if it's waiting for a decision.
pub fn Tray.busy_until(self) -> Int? {
  match @stage {
    :washing => @since + @times.wash
    :assembling => @since + @times.assembly
    :sterilizing => @since + @times.sterilize
    :cooling => @since + @times.cooling
    :in_use => @since + @minutes_out
    :dirty | :washed | :packed | :ready => none
  }
}

pub fn Stock.new(setup: Setup) -> Stock {
  // Each tray starts as it was given, and any other instrument is a spare.
  claim result.now == 0 and result.instrument_tools == setup.instrument_tools
  claim result.trays.size == setup.trays.size
  claim every t, given in setup.trays {
    starts_as(result.trays[t], setup.recipes[given.recipe], given.condition, given.contents)
  }

  claim every place in result.places { place is :in_tray(_) | :spare }

  var stock = Stock {
    trays: [],
    places: List.filled(setup.instrument_tools.size, Place.spare),
    tally: Tally.new(setup.tool_names.size),
    instrument_tools: setup.instrument_tools,
  }

  for given in setup.trays {
    stock.add_tray(setup.recipes[given.recipe], given.condition, given.contents)
  }

  stock
}

spec fn starts_as(tray: Tray, recipe: Recipe, condition: Condition, contents: [Int?]) -> Bool {
  is_in_condition = match condition {
    :dirty => tray.stage == :dirty
    :washed => tray.stage == :washed
    :sterile => tray.stage == :ready
  }

  is_in_condition
    and tray.since == 0
    and tray.load is none
    and tray.tools == recipe.tools
    and tray.times == recipe.times
    and tray.slots.size == contents.size
    and every s, held in contents { tray.slots[s] == first_slot(held) }
}

spec fn first_slot(held: Int?) -> Slot {
  if held is some(instrument) { :holds(instrument) } else { :empty(:start) }
}

pub fn Stock.advance(edit self, now: Int) {
  require now >= @now

  @now = now
}

pub fn Stock.wash(edit self, tray: Int) {
  require @trays[tray].stage == :dirty

  @enter(tray, :washing)
}

pub fn Stock.assemble(edit self, tray: Int) {
  require @trays[tray].stage == :washed and @trays[tray].is_complete()

  @enter(tray, :assembling)
}

pub fn Stock.sterilize(edit self, tray: Int, load: Int) {
  require @trays[tray].stage == :packed and not @failed_loads.has(load)
  claim @trays[tray].stage == :sterilizing and @trays[tray].load == load

  @trays[tray].load = load
  @enter(tray, :sterilizing)
}

pub fn Stock.issue(edit self, tray: Int, minutes: Int, is_unopened: Bool) {
  require @trays[tray].stage == :ready and minutes >= 0
  claim @trays[tray].stage == :in_use and @trays[tray].minutes_out == minutes
  claim @trays[tray].is_unopened == is_unopened

  // The theatre gets every tool in the recipe, and never a tray from a load that's known to be bad.
  claim every s in 0..@trays[tray].tools.size {
    @trays[tray].slots[s] is :holds(i) and @instrument_tools[i] == @trays[tray].tools[s]
  }

  claim if @trays[tray].load is some(load) { not @failed_loads.has(load) }

  @trays[tray].minutes_out = minutes
  @trays[tray].is_unopened = is_unopened
  @enter(tray, :in_use)
}

// Moves a tray on if its stage is over, and returns the stage that it has entered.
pub fn Stock.finish_stage(edit self, tray: Int) -> Stage? {
  claim (result is not none) == ((old @trays)[tray].busy_until() is some(end) and end <= @now)

  // An unopened tray is shelved as it comes back, unless its load is known to be bad.
  spec was = (old @trays)[tray]
  claim if was.stage == :in_use and result is not none {
    is_bad = was.load is some(load) and @failed_loads.has(load)
    @trays[tray].stage == if was.is_unopened and not is_bad { :ready } else { :dirty }
  }

  if try @trays[tray].busy_until() > @now { return none }
  next: Stage = match @trays[tray].stage {
    :washing => :washed
    :assembling => :packed
    :sterilizing => :cooling
    :cooling => :ready
    :in_use => if @trays[tray].is_unopened and not @is_from_failed_load(tray) {
      :ready
    } else {
      :dirty
    }
    :dirty | :washed | :packed | :ready => panic("a waiting tray isn't busy")
  }

  @enter(tray, next)
  next
}

// Takes the instrument that a booking damaged out of a dirty tray, and returns it.
pub fn Stock.remove_damaged(edit self, from: SlotId, booking: Int, is_repairable: Bool) -> Int {
  require @trays[from.tray].stage == :dirty and not @trays[from.tray].is_unopened
  claim (old @places)[result] == :in_tray(from)
  claim @places[result] == if is_repairable { :in_repair } else { :lost }
  claim @trays[from.tray].slots[from.slot] == :empty(:damaged(booking))
  claim every i in 0..@places.size { i == result or @places[i] == (old @places)[i] }

  instrument = @take_out(from, :damaged(booking))
  @places[instrument] = if is_repairable { :in_repair } else { :lost }
  @record_transfer(instrument)
  instrument
}

pub fn Stock.finish_repair(edit self, instrument: Int) {
  require @places[instrument] == :in_repair
  claim @places[instrument] == :spare

  @places[instrument] = :spare
  @record_transfer(instrument)
}

pub fn Stock.fit_spare(edit self, instrument: Int, into: SlotId) {
  require @trays[into.tray].stage == :washed

  @put(instrument, into)
  @record_transfer(instrument)
}

// A lender that's waiting to be assembled is open already, and stays where it is. Any other has to
// be opened, and goes back to be washed.
pub fn Stock.lend(edit self, lender: Int, borrower: Int, loans: [Loan]) {
  require @trays[lender].can_lend() and @trays[borrower].stage == :washed and lender != borrower
  claim @trays[lender].stage == if (old @trays)[lender].stage == :washed { :washed } else { :dirty }

  // Each instrument goes to the borrower, and the slot that it leaves remembers the borrowing.
  claim every loan in loans {
    is_lent(loan, (old @trays)[lender], @trays[lender], @trays[borrower])
  }

  if @trays[lender].stage != :washed { @enter(lender, :dirty) }
  for loan in loans {
    invariant every s, slot in @trays[lender].slots {
      slot is :empty(_) or slot == (old @trays)[lender].slots[s]
    }

    instrument = @take_out(SlotId { tray: lender, slot: loan.from_slot }, :lent(loan.borrowing))
    @put(instrument, SlotId { tray: borrower, slot: loan.into_slot })
    @record_transfer(instrument)
  }
}

spec fn is_lent(loan: Loan, was: Tray, lender: Tray, borrower: Tray) -> Bool {
  was.slots.get(loan.from_slot) is some(:holds(instrument))
    and borrower.slots.get(loan.into_slot) == :holds(instrument)
    and lender.slots.get(loan.from_slot) == :empty(:lent(loan.borrowing))
}

// Sends the unused trays of a failed load back to be washed, and returns them. A tray that has been
// opened since is going back anyway, and may already be in a later load. One that's in use comes
// back dirty, even if it's unopened.
pub fn Stock.recall(edit self, load: Int) -> List<Int> {
  claim @failed_loads.has(load)
  claim every t in 0..@trays.size {
    was = (old @trays)[t]
    if was.load == load and was.stage is :sterilizing | :cooling | :ready {
      @trays[t].stage == :dirty and result.has(t)
    } else {
      @trays[t] == was and not result.has(t)
    }
  }

  var recalled = List<Int>()
  for t in 0..@trays.size {
    if @trays[t].load == load and @trays[t].stage is :sterilizing | :cooling | :ready {
      @enter(t, :dirty)
      recalled.push(t)
    }
  }

  @failed_loads.add(load)
  recalled
}

fn Stock.add_tray(edit self, recipe: Recipe, condition: Condition, contents: [Int?]) {
  require @now == 0 and contents.size == recipe.tools.size
  claim @now == 0 and @instrument_tools == old @instrument_tools
  claim @trays.size == old @trays.size + 1
  claim every t in 0..old @trays.size { @trays[t] == (old @trays)[t] }
  claim starts_as(@trays[old @trays.size], recipe, condition, contents)
  claim every i, place in @places { place == (old @places)[i] or place is :in_tray(_) }

  tray = @trays.size
  slots = List.filled(contents.size, Slot.empty(:start))
  @trays.push(Tray { tools: recipe.tools, times: recipe.times, slots })
  @tally.add_empty_tray(recipe.tools)
  for slot, held in contents {
    invariant every s in slot..contents.size { @trays[tray].slots[s] == :empty(:start) }

    if held is some(instrument) { @put(instrument, SlotId { tray, slot }) }
  }

  // allow(slow-guard): it looks at each tray once.
  @start_as(tray, condition)
}

fn Stock.start_as(edit self, tray: Int, condition: Condition) {
  require @trays[tray].load is none
  require condition != :sterile or @trays[tray].is_complete()

  @enter(tray, match condition {
    :dirty => :dirty
    :washed => :washed
    :sterile => :ready
  })
}

fn Stock.is_from_failed_load(self, tray: Int) -> Bool {
  @trays[tray].load is some(load) and @failed_loads.has(load)
}

fn Stock.enter(edit self, tray: Int, stage: Stage) {
  proved require stage is not (:sterilizing | :cooling | :ready) or not @is_from_failed_load(tray)
  proved require stage is :dirty | :washing | :washed or @trays[tray].is_complete()

  @trays[tray].stage = stage
  @trays[tray].since = @now
  @moves.push(Move { at: @now, tray, stage })
}

fn Stock.put(edit self, instrument: Int, into: SlotId) {
  require @places[instrument] == :spare and @trays[into.tray].slots[into.slot] is :empty(_)
  require @instrument_tools[instrument] == @trays[into.tray].tools[into.slot]

  @trays[into.tray].slots[into.slot] = :holds(instrument)
  @places[instrument] = :in_tray(into)
  @tally.put(into.tray, @instrument_tools[instrument])
}

// Leaves the instrument as a spare, for the caller to move on.
fn Stock.take_out(edit self, from: SlotId, origin: Origin) -> Int {
  proved require @trays[from.tray].stage is :dirty | :washed

  :holds(instrument) = @trays[from.tray].slots[from.slot] else panic("the slot is already empty")
  @trays[from.tray].slots[from.slot] = :empty(origin)
  @places[instrument] = :spare
  @tally.take_out(from.tray, @instrument_tools[instrument])
  instrument
}

fn Stock.record_transfer(edit self, instrument: Int) {
  @transfers.push(Transfer { at: @now, instrument, to: @places[instrument] })
}

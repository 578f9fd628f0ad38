// Decides when a tray borrows a missing tool, and which tray lends it.

part of planner

type Request { from: SlotId, into_slot: Int }

// A search among a tool's holders in the tally. A tray that would lend to one borrower is likely to
// lend to the next, so each search starts at the first lender that the last one found.
type Search { tool: Int, start: Int = 0 }

// A tray borrows only for a booking, and not before its deadline for assembly. Until then a spare
// may turn up, and no other tray has to be opened.
fn Planner.borrowing_time(self, tray: Int) -> Int? {
  if not @setup.policy.may_borrow { return none }
  @tables.timings[try @roles[tray].meant_for].deadlines.assembly
}

// Returns how many of a tool other trays would lend, and passes each of those trays to `on_lender`.
// It stops once it has found as many as are wanted, since a common tool may have a thousand
// holders.
fn Planner.count_offers(
  self,
  edit search: Search,
  borrower: Int,
  wanted: Int,
  on_lender: fn(Int),
) -> Int {
  holders = @stock.tally.holding[search.tool]
  start = search.start
  var count = 0
  for step in start..start + holders.size {
    at = if step < holders.size { step } else { step - holders.size }
    if not @may_lend(holders.key_at(at), borrower) { continue }
    if count == 0 { search.start = at }
    on_lender(holders.key_at(at))
    count += holders.value_at(at)
    if count >= wanted { break }
  }

  count
}

// Chooses the next instrument of a tool to borrow, after those that are already `taken`. It prefers
// the tray that's needed last, and then the one that has the least work to lose.
fn Planner.choose_loan(self, borrower: Int, tool: Int, taken: [SlotId]) -> SlotId? {
  lenders = @stock.tally.holding[tool].filter_map((tray, held) => {
    if @may_lend(tray, borrower) and held > taken.count(id => id.tray == tray) {
      tray
    } else {
      none
    }
  })

  lender = try lenders.max_by(tray => (@turn_to_lend(tray), -Int(@stock.trays[tray].stage), -tray))
  for slot, contents in @stock.trays[lender].slots {
    id = SlotId { tray: lender, slot }
    if @stock.trays[lender].tools[slot] == tool and contents is :holds(_) and not taken.has(id) {
      return id
    }
  }

  none
}

// A tray that can't be made until a repair is done lends as if it had no booking.
fn Planner.turn_to_lend(self, tray: Int) -> (Int, Int) {
  is_stalled = @census.outlooks[@setup.trays[tray].recipe] == :after_repair
  @turn_or_last(if is_stalled { none } else { @roles[tray].meant_for })
}

// Tools only go to a tray that's needed sooner, or from one that can't be completed and so can't
// borrow, so two trays can't pass one back and forth.
fn Planner.yields_to(self, lender: Int, borrower: Int) -> Bool {
  lender != borrower and @turn_to_lend(lender) > @turn_of(borrower)
}

fn Planner.may_lend(self, lender: Int, borrower: Int) -> Bool {
  @stock.trays[lender].can_lend()
    and @yields_to(lender, borrower)
    and @stock.now < (@stops_lending_at(lender, borrower) else Int.max_value())
}

// Returns when a tray may no longer be opened for a borrower that's needed sooner, if ever. It may
// be while there's time to process it again, or while its own operation has to wait for the
// borrower's.
fn Planner.stops_lending_at(self, lender: Int, borrower: Int) -> Int? {
  if @stock.trays[lender].stage == :washed { return none }
  own = try @roles[lender].meant_for
  max(@tables.timings[own].deadlines.wash, @blocks_theatre_until(@borrows_for(borrower), own))
}

// A booking's operation blocks a later one in its theatre, and a loan could clear the way for as
// long as its tray could be ready by its latest start. Returns 0 if there's no such time.
fn Planner.blocks_theatre_until(self, booking: Int, later: Int) -> Int {
  if not @setup.share_a_theatre(later, booking) { return 0 }
  last_chance = @tables.timings[booking].last_assembly_for_latest_start else return 0
  last_chance + 1
}

fn Planner.borrows_for(self, borrower: Int) -> Int {
  @roles[borrower].meant_for else panic("a tray borrows only for a booking")
}

fn Planner.borrow(edit self, lender: Int, borrower: Int, requests: [Request]) {
  booking = @borrows_for(borrower)
  opened = @stock.trays[lender].stage != :washed
  var loans = List<Loan>()
  for request in requests {
    Request { from, into_slot } = request
    :holds(instrument) = @stock.trays[lender].slots[from.slot] else panic("the lender has the tool")
    :empty(origin) = @stock.trays[borrower].slots[into_slot] else panic("the borrower lacks it")
    borrowing = @report.borrowings.size
    if opened { @setbacks.note(@stock.now, lender, :opened(borrowing)) }
    loans.push(Loan { borrowing, from_slot: from.slot, into_slot })
    @report.borrowings.push(Borrowing {
      at: @stock.now,
      instrument,
      lender,
      borrower,
      booking,
      opened,
      origin,
    })
  }

  @stock.lend(lender, borrower, loans)
}

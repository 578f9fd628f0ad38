// Has a dirty tray washed in time to lend a tool that a washed one has no other way to get.

part of planner

// The deadline for washing of each dirty tray that's wanted as a lender.
type Hurried = Map<Int, Int>

fn Planner.hurry_lenders(self, edit alarm: Alarm) -> Hurried {
  var hurried: Hurried = Map()
  if not (@setup.policy.may_borrow and @is_any_washer_idle()) { return hurried }

  var holders = Map<Int, List<Int>>()
  for tray in @trays_in(:dirty) {
    for slot, tool in @stock.trays[tray].tools {
      if @stock.tally.lacking[tool].is_empty() or @stock.trays[tray].slots[slot] is :empty(_) {
        continue
      }

      edit dirty = holders.get_or_insert(tool, [])
      if dirty.last() != tray { dirty.push(tray) }
    }
  }

  for tool, dirty in holders { @hurry_for(tool, dirty, edit hurried, edit alarm) }
  hurried
}

fn Planner.hurry_for(self, tool: Int, dirty: [Int], edit hurried: Hurried, edit alarm: Alarm) {
  var search = Search { tool }
  for borrower, count in @stock.tally.lacking[tool] {
    if @stock.trays[borrower].stage != :washed { continue }
    borrow_at = @borrowing_time(borrower) else continue
    if not dirty.any(lender => @would_hurry(lender, borrower, borrow_at, hurried)) { continue }
    if @is_covered(edit search, borrower, count, edit alarm) { continue }

    for lender in dirty {
      if not @would_hurry(lender, borrower, borrow_at, hurried) { continue }
      limit = borrow_at - @recipe_of(lender).times.wash
      hurried[lender] = @tables.roster.latest_machine_start(limit) else 0
    }
  }
}

// Tests whether a borrower has enough spares and lenders of a tool at present. Time alone can take
// a lender away or free a spare, so it sets the alarm for when the answer could change.
fn Planner.is_covered(
  self,
  edit search: Search,
  borrower: Int,
  count: Int,
  edit alarm: Alarm,
) -> Bool {
  var first_withdrawal: Int? = none
  on_offer = @count_offers(edit search, borrower, count, lender => {
    first_withdrawal = earliest(first_withdrawal, @stops_lending_at(lender, borrower))
  })

  if @has_spares(borrower, search.tool, count - on_offer) {
    alarm.ring_by(first_withdrawal)
    return true
  }

  if @gives_way_until(borrower) is some(at) and at > @stock.now { alarm.ring_by(at) }
  false
}

// Tests whether a dirty tray could lend once washed, but has no deadline yet that's soon enough.
fn Planner.would_hurry(self, lender: Int, borrower: Int, borrow_at: Int, hurried: Hurried) -> Bool {
  limit = borrow_at - @recipe_of(lender).times.wash
  limit < (@load_deadline(lender, :washer, hurried) else Int.max_value())
    and @yields_to(lender, borrower)
}

// Has a dirty tray washed in time to lend a tool that a washed one has no other way to get.

part of planner

// Gives each such tray a deadline for washing, in `wash_to_lend`.
fn Planner.hurry_lenders(edit self) {
  dirty = @trays_in(:dirty)
  var tools = Set<Int>()
  for tray in dirty {
    for tool in @stock.trays[tray].tools {
      if not @stock.tally.lacking[tool].is_empty() { tools.add(tool) }
    }
  }

  for tool in tools {
    @hurry_for(tool, dirty.filter(tray => @stock.tally.holding[tool].has(tray)))
  }
}

fn Planner.hurry_for(edit self, tool: Int, dirty: [Int]) {
  for borrower, count in @stock.tally.lacking[tool] {
    if @stock.trays[borrower].stage != :washed { continue }
    borrow_at = @borrowing_time(borrower) else continue
    if not dirty.any(lender => @would_hurry(lender, borrower, borrow_at)) { continue }

    // Time alone can take a lender away or free a spare, so the planner has to look again then.
    if @supplied_until(borrower, tool, count, may_borrow: true) is some(at) {
      if at < Int.max_value() { @alarm = earliest(@alarm, at) }
      continue
    }

    if @gives_way_until(borrower) is some(at) and at > @stock.now { @alarm = earliest(@alarm, at) }
    for lender in dirty {
      if not @would_hurry(lender, borrower, borrow_at) { continue }
      limit = borrow_at - @recipe_of(lender).times.wash
      @wash_to_lend[lender] = @roster.latest_machine_start(limit) else 0
    }
  }
}

// Tests whether a dirty tray could lend once washed, but has no deadline yet that's soon enough.
fn Planner.would_hurry(self, lender: Int, borrower: Int, borrow_at: Int) -> Bool {
  limit = borrow_at - @recipe_of(lender).times.wash
  limit < (@load_deadline(lender, :washer) else Int.max_value()) and @yields_to(lender, borrower)
}

// Assembles washed trays, once spares and lenders can fill all their empty slots.

part of planner

// The empty slots of a tray, by where their tools will come from.
type Supplies { from_spares: List<Int> = [], from_trays: List<Request> = [] }

// Starts on the most urgent tray that someone can finish. Returns false if there's none.
fn Planner.start_assembly(edit self, edit alarm: Alarm) -> Bool {
  longest_job = @crew.longest_job()
  for tray in @queue(:washed, tray => @gives_way_until(tray)) {
    minutes = @recipe_of(tray).times.assembly
    if minutes > longest_job { continue }

    borrow_at = @borrowing_time(tray)
    if not @can_complete(tray, borrow_at is some(at) and at <= @stock.now) {
      for retry_at in [borrow_at, @gives_way_until(tray)] {
        if retry_at is some(at) and at > @stock.now { alarm.ring_by(at) }
      }

      @shortages.pass_over(tray, @stock, @spares)
      continue
    }

    @supply(tray, @find_tools(tray))

    start = @stock.now

    // allow(slow-guard): it looks at the few people who are at work.
    shift = @crew.assign(minutes)

    // allow(slow-guard): it looks at one tray's slots.
    @stock.assemble(tray)
    @report.assemblies.push(Assembly { tray, shift, start, end: start + minutes })
    return true
  }

  false
}

// Filling only some of a tray's empty slots would tie up tools that could complete another tray.
fn Planner.can_complete(edit self, tray: Int, may_borrow: Bool) -> Bool {
  lacks = @stock.tally.lacked_by[tray]

  // The tool that stopped it last time usually still does, which saves counting the others.
  if @stuck_on[tray] is some(tool)
      and lacks.get(tool) is some(count)
      and not @can_get(tray, tool, count, may_borrow) {
    return false
  }

  for tool, count in lacks {
    if @can_get(tray, tool, count, may_borrow) { continue }
    @stuck_on[tray] = tool
    return false
  }

  true
}

fn Planner.can_get(self, tray: Int, tool: Int, count: Int, may_borrow: Bool) -> Bool {
  var search = Search { tool }
  on_offer = if may_borrow {
    @count_offers(edit search, tray, count, _ => {})
  } else {
    0
  }

  @has_spares(tray, tool, count - on_offer)
}

// Chooses how to fill every empty slot of a tray that can be completed.
fn Planner.find_tools(self, position: Int) -> Supplies {
  tray = @stock.trays[position]
  var found = Supplies {}
  for slot, contents in tray.slots {
    if contents is :holds(_) { continue }
    tool = tray.tools[slot]
    taken = found.from_spares.count(other => tray.tools[other] == tool)
    if taken < @spares_for(position, tool) {
      found.from_spares.push(slot)
    } else {
      lent =
        found.from_trays.filter(each => tray.tools[each.into_slot] == tool).map(each => each.from)
      from = @choose_loan(position, tool, lent) else panic("the tray can be completed")
      found.from_trays.push(Request { from, into_slot: slot })
    }
  }

  found
}

fn Planner.supply(edit self, tray: Int, supplies: Supplies) {
  for slot in supplies.from_spares {
    @stock.fit_spare(@spares.pick(@stock.trays[tray].tools[slot]), SlotId { tray, slot })
  }

  for lender, requests in supplies.from_trays.group_by(request => request.from.tray) {
    @borrow(lender, tray, requests)
  }
}

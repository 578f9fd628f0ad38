// Assembles washed trays, and finds the tools that they lack.

part of planner

// Starts on the most urgent tray that someone can finish. Returns false if there's none.
fn Planner.start_assembly(edit self) -> Bool {
  longest_job = @crew.longest_job()
  for tray in @queue(:washed, deadlines => deadlines.assembly) {
    minutes = @recipe_of(tray).times.assembly
    if minutes > longest_job { continue }
    for slot in @find_tools(tray) else continue { @supply(SlotId { tray, slot }) }

    start = @stock.now

    // allow(slow-guard): it looks at the few people who are at work.
    shift = @crew.assign(minutes)

    // allow(slow-guard): it looks at one tray's slots.
    @stock.assemble(tray)
    @report.assemblies.push(Assembly { tray, shift, start, end: start + minutes })
    return true
  }

  false
}

// Returns the tray's empty slots if all of them can be filled. Filling only some would tie up tools
// that could complete another tray.
fn Planner.find_tools(self, position: Int) -> List<Int>? {
  tray = @stock.trays[position]
  var found = List<Int>()
  for slot, contents in tray.slots {
    if contents is :holds(_) { continue }
    tool = tray.tools[slot]
    if found.count(other => tray.tools[other] == tool) >= @spares.count(tool) { return none }
    found.push(slot)
  }

  found
}

fn Planner.supply(edit self, into: SlotId) {
  @stock.fit_spare(@spares.pick(@stock.trays[into.tray].tools[into.slot]), into)
}

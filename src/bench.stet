// Assembles washed trays.

part of planner

// Starts on the most urgent tray that someone can finish. Returns false if there's none.
fn Planner.start_assembly(edit self) -> Bool {
  longest_job = @crew.longest_job()
  for tray in @queue(:washed, deadlines => deadlines.assembly) {
    minutes = @recipe_of(tray).times.assembly
    if minutes > longest_job or not @stock.trays[tray].is_complete() { continue }

    start = @stock.now

    // allow(slow-guard): it looks at the few people who are at work.
    shift = @crew.assign(minutes)

    // allow(slow-guard): it looks at one tray's slots.
    @stock.assemble(tray)
    @report.assemblies.push(Assembly { tray, shift, start, end: start + minutes })
    return true
  }

  false
}

// Shares out the spares among the trays that lack them.

part of planner

fn Planner.has_spares(self, tray: Int, tool: Int, count: Int) -> Bool {
  count <= 0 or (count <= @spares.count(tool) and count <= @spares_for(tray, tool))
}

// Returns how many spares of a tool a tray may take. While it can afford to wait, it leaves enough
// for trays that are needed sooner, which may still be in a washer or lack another tool.
fn Planner.spares_for(self, tray: Int, tool: Int) -> Int {
  var left = @spares.count(tool)
  if @gives_way_until(tray) is some(at) and at <= @stock.now { return left }

  turn = @turn_or_last(@roles[tray].paced_by)
  for other, count in @stock.tally.lacking[tool] {
    if @turn_or_last(@roles[other].paced_by) < turn { left -= count }
    if left <= 0 { return 0 }
  }

  left
}

// Returns none if the tray can wait for good.
fn Planner.gives_way_until(self, tray: Int) -> Int? {
  @tables.timings[try @roles[tray].paced_by].deadlines.assembly
}

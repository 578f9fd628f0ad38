// Counts the tools that each tray holds and lacks. The planner asks before every start, and looking
// through the slots each time would make a month with incomplete trays take minutes.

// No count in a map is 0, and its entries are in no particular order.
pub type Tally {
  pub readonly lacked_by: List<Map<Int, Int>> = [],  // For each tray, how many of each tool.
  pub readonly lacking: List<Map<Int, Int>>,  // For each tool, how many each tray lacks.
  pub readonly holding: List<Map<Int, Int>>,  // For each tool, how many each tray holds.
  pub readonly removals: List<Int> = [],  // For each tray, how many have ever been taken out.
}

pub fn Tally.new(tool_count: Size) -> Tally {
  no_trays = List.filled(tool_count, Map<Int, Int>())
  Tally { lacking: no_trays, holding: no_trays }
}

pub fn Tally.add_empty_tray(edit self, tools: [Int]) {
  tray = @lacked_by.size
  @lacked_by.push(Map())
  @removals.push(0)
  for tool in tools {
    @lacked_by[tray].increment(tool)
    @lacking[tool].increment(tray)
  }
}

pub fn Tally.put(edit self, tray: Int, tool: Int) {
  decrement(edit @lacked_by[tray], tool)
  decrement(edit @lacking[tool], tray)
  @holding[tool].increment(tray)
}

pub fn Tally.take_out(edit self, tray: Int, tool: Int) {
  @lacked_by[tray].increment(tool)
  @lacking[tool].increment(tray)
  decrement(edit @holding[tool], tray)
  @removals[tray] += 1
}

fn decrement(edit counts: Map<Int, Int>, key: Int) {
  counts[key] -= 1
  if counts[key] == 0 { counts.swap_remove(key) }
}

// Knows which recipes the room has enough instruments to make, wherever those instruments are. A
// tray of any other recipe can't be completed, so it mustn't keep its tools from one that can.

import ./setup { Setup }

// Whether a recipe can be made even once.
pub type Outlook = possible | after_repair | hopeless

pub type Census {
  pub readonly outlooks: List<Outlook>,  // For each recipe.
  calls_for: List<Map<Int, Int>>,        // For each recipe, how many of each tool.
  owned: List<Int>,                      // For each tool, how many haven't been lost.
  at_hand: List<Int>,                    // For each tool, how many of those aren't in repair.
}

pub fn Census.new(setup: Setup) -> Census {
  var owned = List.filled(setup.tool_names.size, 0)
  for tool in setup.instrument_tools { owned[tool] += 1 }

  calls_for = setup.recipes.map(recipe => {
    var counts = Map<Int, Int>()
    for tool in recipe.tools { counts.increment(tool) }
    counts
  })

  outlooks = calls_for.map(counts => outlook(counts, owned, at_hand: owned))
  Census { outlooks, calls_for, at_hand: owned, owned }
}

pub fn Census.send_for_repair(edit self, tool: Int) {
  @at_hand[tool] -= 1
  @update_outlooks(tool)
}

pub fn Census.finish_repair(edit self, tool: Int) {
  @at_hand[tool] += 1
  @update_outlooks(tool)
}

pub fn Census.lose(edit self, tool: Int) {
  @owned[tool] -= 1
  @at_hand[tool] -= 1
  @update_outlooks(tool)
}

fn Census.update_outlooks(edit self, tool: Int) {
  for recipe, counts in @calls_for {
    if counts.has(tool) { @outlooks[recipe] = outlook(counts, @owned, @at_hand) }
  }
}

fn outlook(calls_for: Map<Int, Int>, owned: [Int], at_hand: [Int]) -> Outlook {
  if is_enough(at_hand, calls_for) { return :possible }
  if is_enough(owned, calls_for) { :after_repair } else { :hopeless }
}

fn is_enough(counts: [Int], calls_for: Map<Int, Int>) -> Bool {
  calls_for.all((tool, count) => count <= counts[tool])
}

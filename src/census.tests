import /tests/rooms { add_instrument, add_tray, small_room }

test "a recipe waits while a repair leaves too few of a tool, and is hopeless once a loss does" {
  // Hip is a clamp and a saw, knee a clamp and a drill, and hand a clamp and two hooks.
  var room = small_room()
  add_tray(edit room, "hand", :dirty)
  for tool in ["saw", "hook"] { add_instrument(edit room, tool) }
  setup = Setup.new(room)
  hook = setup.tool_names.find("hook") else panic("hand calls for hooks")

  var census = Census.new(setup)
  census.lose(hook)
  expect census.outlooks == [:possible, :hopeless, :possible]
  census.send_for_repair(hook)
  expect census.outlooks == [:possible, :hopeless, :after_repair]
  census.finish_repair(hook)
  expect census.outlooks == [:possible, :hopeless, :possible]
  census.lose(hook)
  expect census.outlooks == [:possible, :hopeless, :hopeless]
}

import /tests/rooms { add_instrument, add_tray, small_room }

// Returns the first minute at which the tray moves on, and its new stage.
fn Stock.wait_for(edit self, tray: Int) -> (Int, Stage) {
  loop {
    if @finish_stage(tray) is some(stage) { return (@now, stage) }
    @advance(@now + 1)
  }
}

test "trays and instruments start where the room says" {
  var room = small_room()
  add_tray(edit room, "hip", :sterile)
  add_tray(edit room, "knee", :washed, without: ["clamp"])
  add_instrument(edit room, "clamp")
  stock = Stock.new(Setup.new(room))
  expect stock.trays.map(tray => tray.stage) == [:ready, :washed]
  expect stock.trays[1].slots == [:empty(:start), :holds(2)]
  expect stock.places[2] == :in_tray(SlotId { tray: 1, slot: 1 }) and stock.places[3] == :spare
}

test "each step of a tray's round takes its full time" {
  var room = small_room()
  add_tray(edit room, "hip", :dirty)
  var stock = Stock.new(Setup.new(room))
  expect stock.finish_stage(0) is none
  stock.wash(0)
  expect stock.wait_for(0) == (30, :washed)
  stock.assemble(0)
  expect stock.wait_for(0) == (40, :packed)
  stock.sterilize(0, 0)
  expect stock.wait_for(0) == (80, :cooling)
  expect stock.wait_for(0) == (100, :ready)
  stock.issue(0, 7, is_unopened: false)
  expect stock.wait_for(0) == (107, :dirty)
  expect stock.moves.map(move => move.stage) == Stage.all[..] + [Stage.dirty]
}

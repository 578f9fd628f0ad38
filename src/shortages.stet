// Notices when a tray starts to wait for a tool, which is a setback.

import ./delays { SetbackLog }
import ./report { Shortage }
import ./spares { Spares }
import ./stock { Origin, Stock }

pub type Shortages {
  unnoted: List<Unnoted>,                 // For each tray.
  passed_over: Set<MissingTool> = Set(),  // What has held up an assembly in this minute.
}

// What a tray lacks but hasn't waited for yet, which saves going through the slots of a stuck tray
// before every start. It's out of date once the tally has counted more removals from that tray.
type Unnoted { counts: Map<Int, Int>, removals: Int }

type MissingTool { tray: Int, tool: Int, origin: Origin }

pub fn Shortages.new(stock: Stock) -> Shortages {
  Shortages { unnoted: List.filled_by(stock.trays.size, tray => all_that_it_lacks(tray, stock)) }
}

// Notes what's missing from a tray that someone was free to assemble. It isn't waiting for a tool
// that has enough spares, though it hasn't taken them yet.
pub fn Shortages.pass_over(edit self, position: Int, stock: Stock, spares: Spares) {
  edit unnoted = @unnoted[position]
  if unnoted.removals != stock.tally.removals[position] {
    unnoted = all_that_it_lacks(position, stock)
  }

  if unnoted.counts.all((tool, count) => count <= spares.count(tool)) { return }

  tray = stock.trays[position]
  for slot, contents in tray.slots {
    :empty(origin) = contents else continue
    tool = tray.tools[slot]
    if unnoted.counts.get(tool) is some(count) and count > spares.count(tool) {
      @passed_over.add(MissingTool { tray: position, tool, origin })
    }
  }

  unnoted.counts.retain((tool, count) => count <= spares.count(tool))
}

// Logs the minute's shortages. A tray that was passed over and then found a lender hasn't waited.
pub fn Shortages.end_minute(edit self, stock: Stock, tool_names: [Text], edit log: SetbackLog) {
  for missing in @passed_over {
    MissingTool { tray, tool, origin } = missing
    if stock.trays[tray].stage != :washed { continue }
    log.note(stock.now, tray, :lacked(Shortage { tool: tool_names[tool], origin }))
  }

  @passed_over.clear()
}

fn all_that_it_lacks(tray: Int, stock: Stock) -> Unnoted {
  Unnoted { counts: stock.tally.lacked_by[tray], removals: stock.tally.removals[tray] }
}

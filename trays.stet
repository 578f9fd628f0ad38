// Plans how surgical instrument trays circulate through a hospital's supply room.

import ./src/planner
import ./src/report { Report }
import ./src/room { Invalid, Room }
import ./src/setup { Setup }

// Works through the room's schedule. The same room always gives the same report.
export fn plan(room: Room) -> Report fails Invalid { planner.run(Setup.new(room)) }

// Plans how surgical instrument trays circulate through a hospital's supply room.

import ./src/planner
import ./src/report { Report }
import ./src/room { Invalid, Room }
import ./src/setup { Setup, is_faithful }

// Works through the room's schedule. The same room always gives the same report.
export fn plan(room: Room) -> Report fails Invalid {
  claim if succeeds {
    any setup: Setup {
      is_faithful(setup, room) and planner.keeps_rules(result, setup)
    }
  }

  // No operation goes without its tray and without a warning.
  claim if succeeds {
    every position, booking in room.bookings {
      result.delays.any(delay => delay.booking == position)
        or result.issues.any(issue => issue.booking == position and issue.at == booking.needed_at)
    }
  }

  planner.run(Setup.new(room))
}

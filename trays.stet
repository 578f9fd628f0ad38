// Plans how surgical instrument trays circulate through a hospital's supply room.

part proofs/clash

import ./src/planner
import ./src/report { Issue, Report }
import ./src/room { Invalid, Room }
import ./src/setup { Setup, is_faithful }

// Works through the room's schedule. The same room always gives the same report.
export fn plan(room: Room) -> Report fails Invalid {
  claim if succeeds {
    any setup: Setup {
      is_faithful(setup, room) and planner.keeps_rules(result, setup)
    }
  }

  // No operation goes without its tray and without a warning.
  claim if succeeds {
    every position, booking in room.bookings {
      result.delays.any(delay => delay.booking == position)
        or result.issues.any(issue => issue.booking == position and issue.at == booking.needed_at)
    }
  }

  // A listed operation never has just some of its trays, and none comes after its latest start.
  claim if succeeds {
    every issue in result.issues {
      every operation in room.operations {
        if room.bookings.get(issue.booking)?.operation == operation.name {
          issue.at <= operation.latest_start and every position, booking in room.bookings {
            booking.operation != operation.name
              or result.issues.any(other => other.booking == position and other.at == issue.at)
          }
        }
      }
    }
  }

  // No tray goes into a theatre that another operation has, or that's still being turned over.
  claim if succeeds {
    every first in result.issues {
      every second in result.issues { not is_clash(first, second, room) }
    }
  }

  // No booking damages or loses an instrument of a tray that it never opened.
  claim if succeeds {
    every booking in room.bookings { not booking.is_unopened or booking.damage.is_empty() }
  }

  setup = Setup.new(room)
  spec checked = setup
  report = planner.run(setup)
  prove every first in report.issues {
    every second in report.issues { not is_clash(first, second, room) }
  } by {
    never_clash(first, second, report, checked, room)
  }

  report
}

spec fn is_clash(first: Issue, second: Issue, room: Room) -> Bool {
  booking = room.bookings.get(first.booking) else return false
  other_booking = room.bookings.get(second.booking) else return false
  any operation in room.operations {
    any other in room.operations {
      operation.name == booking.operation
        and other.name == other_booking.operation
        and other.name != operation.name
        and operation.theatre is not none
        and operation.theatre == other.theatre
        and first.at <= second.at < first.at + booking.minutes + operation.turnover_minutes
    }
  }
}

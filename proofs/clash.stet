// Shows that the rule for theatres holds of the caller's own names and times.

part of trays

proof fn never_clash(first: Issue, second: Issue, report: Report, setup: Setup, room: Room) {
  require is_faithful(setup, room) and planner.keeps_rules(report, setup)
  require report.issues.has(first) and report.issues.has(second)
  claim not is_clash(first, second, room)

  booking = room.bookings[first.booking]
  other_booking = room.bookings[second.booking]
  if room.operations.find_where(each => each.name == booking.operation) is some(a)
      and room.operations.find_where(each => each.name == other_booking.operation) is some(b) {
    prove every o, each in room.operations { (each.name == booking.operation) == (o == a) }
    prove every o, each in room.operations { (each.name == other_booking.operation) == (o == b) }
    prove setup.operations[a].bookings.has(first.booking)
      and setup.operations[b].bookings.has(second.booking)
    prove not report.outcomes[a].is_cancelled and report.outcomes[a].at == first.at
    prove not report.outcomes[b].is_cancelled and report.outcomes[b].at == second.at
    prove a == b or setup.operations[a].bookings[0] != setup.operations[b].bookings[0]
    prove booking.minutes <= setup.operations[a].minutes
    prove if room.operations[a].theatre is not none
        and room.operations[a].theatre == room.operations[b].theatre {
      setup.operations[a].theatre is not none
        and setup.operations[a].theatre == setup.operations[b].theatre
    }
  }
}

# Notes

## Open questions about the spec
- **May a tray be issued before its load's test is read?** Taken as yes, since the spec recalls only
  the *unused* trays of a load. A recall also names the bookings that had already used one.
- **Does an operation wait for all of its trays?** Taken as no. Each booking is for one tray, which
  counts as used from the minute it's issued. A late tray stays out for the full booked time, and
  moves no other booking.
- **How far back does an opened or recalled tray go?** Taken as all the way, to the washers.

## Rules that must always hold
1. A tray is issued only when it's complete, sterilized and cooled.
2. A tray that's opened to lend a tool goes back for processing.
3. Every instrument is in exactly one place.
4. A failed test recalls every unused tray from that load, and no other tray.
5. A load holds only trays that need its program, and no more than fit in the machine.
6. Every booking that doesn't get its tray on time is reported, with the borrowings behind the delay.

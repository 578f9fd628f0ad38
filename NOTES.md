# Notes

## Open questions about the spec
- **May a stand-in lend to a tray whose booking comes after the one that it stands in for?** Taken
  as no, or it could lose the tools that it's there to use. So a stand-in that can't be completed
  can keep a later tray waiting, until the complete tray is out of the washer.
- **Should a tray stand in if it can't be in time either?** Taken as yes, since the rule asks only
  about the complete tray. So a tray may be opened for a booking that's already overdue, even when
  the complete tray is about to leave the washer.

## Rules that must always hold
1. A tray is issued only when it's complete, sterilized and cooled.
2. A tray that's opened to lend a tool goes back for processing.
3. Every instrument is in exactly one place.
4. A failed test recalls every unused tray from that load, and no other tray.
5. A load holds only trays that need its program, and no more than fit in the machine.
6. Every booking that doesn't get its tray on time is reported, with the borrowings behind the delay.
7. Cutting a shift into touching rows changes no time, load, borrowing or delay in the report.
8. No tray borrows for a booking while the complete tray that it counts on could still be in time.

## Other rules
- A room is refused if a name is empty, repeated, unknown or not UTF-8, if a number is out of range
  (at most 2,147,483,647), if a tray holds something that its recipe doesn't list, if a sterile tray
  is incomplete, if no washer or no sterilizer can take a recipe, or if one worker's shifts overlap.
  An operation's name is only a label, so it may be empty or repeated.
- Bookings are filled in order of time, and then as listed, with the tray that's been on the shelf
  longest. A tray isn't issued early, and doesn't expire.
- Each booking is for one tray, and is filled on its own: an operation doesn't wait for its other
  trays. A tray counts as used from the minute it's issued. A late one stays out for the full booked
  time, and moves no other booking.
- A machine starts only while someone is at work, but loading takes none of their time. Unloading
  and issuing need nobody. An assembly takes one worker, and has to fit within one stretch of work.
- One worker's shifts that touch, however they're listed, are one stretch of work: for fitting an
  assembly, for deadlines, and for who is free and who leaves first. A gap of a minute splits a
  stretch. An assembly reports the shift in which it starts.
- A load that had to leave out a tray for lack of room counts as full enough.
- A load starts early if that's what leaves time for another program's deadline on the same machine.
- Only sterilizer loads are tested. A test is read before any tray is issued in the same minute.
- A tray may be issued before its load's test is read. A recall names the bookings that had already
  used one of its trays.
- An opened or recalled tray goes all the way back, to the washers.
- The planner knows the schedule and the shifts, but not damage or failed tests before they happen.
- A tray takes spares and borrows only when that completes it, and its assembly starts at once.
- For washing, assembly and spares, all the incomplete trays of a recipe work to the deadlines of
  its first booking that has no complete tray in the room. If there's no such booking, they leave
  spares for every recipe that has one. A stand-in works to its own booking's.
- With borrowing on, a washed, incomplete tray stands in for a booking of its recipe whose complete
  tray is dirty or in a washer, and can't be ready in time, given the shifts, even with no queue and
  no margin. That booking is then its own, for deadlines, spares, borrowing and lending, and its
  borrowings name it. The complete tray keeps its deadlines until the stand-in is completed.
- One tray stands in for one booking. The earliest booking goes first, and gets the tray that has
  been washed longest.
- A tray lends only to one whose booking comes before its own, and only while it's washed, packed
  or on the shelf. A sealed one isn't opened once its own deadline for washing has come.
- A dirty tray isn't hurried so that it can lend, so a borrower can be up to `MaxWaitMinutes` later
  than it need be, even with idle washers.
- A washed tray that's waiting for assembly is already open, so it lends without being washed again.
- A borrowed instrument stays in its new tray, and a repaired one comes back as a clean spare.
- If the room no longer owns enough instruments for a recipe, its trays lend as if they had no
  bookings. Those bookings are reported as never filled.
- The plan ends when nothing more can happen. A booking with no tray by then is reported as never
  filled, so the shifts should run past the last booking.
- A delay lists only the latest late issue of each tray, whose own delay leads to the earlier ones.
- A delay doesn't list a borrowing that only lengthened a queue, and may list one that made no
  difference.
- A tray counts as waiting for a tool only if someone is free to assemble it, and there are too few
  spares of that tool.

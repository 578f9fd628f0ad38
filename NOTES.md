# Notes

## Open questions about the spec
- **Does a tray have a spare "at present" while it's leaving that spare for one that's needed
  sooner?** Taken as no, so a dirty lender is hurried for it. The sooner tray may take the spare
  when it's too late to wash the lender.
- **Is a lender hurried for a tray that also lacks a tool that it can't get?** Taken as yes, since
  the ticket's rule is about one tool. It can start a partly empty washer for nothing.

## Rules that must always hold
1. A tray is issued only when it's complete, sterilized and cooled.
2. A tray that's opened to lend a tool goes back for processing.
3. Every instrument is in exactly one place.
4. A failed test recalls every unused tray from that load, and no other tray.
5. A load holds only trays that need its program, and no more than fit in the machine.
6. Every booking that doesn't get its tray on time is reported, with the borrowings behind the delay.
7. Cutting a shift into touching rows changes no time, load, borrowing or delay in the report.
8. No tray borrows for a booking while the complete tray that it counts on could still be in time.
9. A listed operation gets all its trays in one minute, from its due time to its latest start, or
   gets none.
10. A theatre has one operation at a time, in turn, with its turnover between them.
11. Every late or cancelled operation is reported, with the borrowings behind it.
12. An unopened tray comes back with every instrument that it went out with.
13. A tray that was opened in the theatre is never issued again until it has been washed, assembled,
    sterilized and cooled.
14. Planning always ends: no two trays pass a tool back and forth for good.
15. A tray that can't be made until a repair is done keeps no tool from a tray that's due to borrow
    it.

## Other rules
- A room is refused if a name is empty, repeated, unknown or not UTF-8, if a number is out of range
  (at most 2,147,483,647), if a tray holds something that its recipe doesn't list, if a sterile tray
  is incomplete, if no washer or no sterilizer can take a recipe, or if one worker's shifts overlap.
- A booking is refused if it's marked unopened and also has damage.
- A listed operation's bookings are those labelled with its name. It's refused if it has none, if
  they're due at different times, or if its latest start is before they're due.
- Any other booking is a lone one, and is filled on its own. Its label may be empty or repeated.
- Bookings take turns in order of time, and then as listed. Each gets the tray that's been on the
  shelf longest. A tray isn't issued early, and doesn't expire.
- An operation's bookings share the turn of the one listed first, for issuing, counting on trays,
  spares and lending, so no tray lends to another for the same operation, unless it's waiting for a
  repair. Among themselves they go as listed. Deadlines count back from the booked time, however
  late the operation is.
- Each booking is for one tray, which counts as used from the minute it's issued, unless it comes
  back unopened. It stays out for the full booked time, even if it's late or unopened.
- An unopened tray goes straight to the shelf, and may be issued or opened to lend in that minute.
  Its time on the shelf counts from its return, and its next issue names the same load.
- An operation starts in the first minute that it's due, its theatre is free for it, and all its
  trays are on the shelf. Until then it holds none: a recall reaches them, and whoever can start, in
  turn, may take them.
- A theatre is free for an operation once every earlier one there has started or been cancelled, the
  last to start has returned all its trays, and that one's turnover has passed.
- An operation that can't start by its latest start is cancelled in that minute, and never sooner,
  even if it could never start. Its bookings are never filled, and count on no tray from then on. It
  takes no turnover, so the next may start in the same minute.
- In each minute that an operation is due and can't start, including that of its cancellation, it
  waits for the operation that's using its theatre (turnover included), or else the earlier one
  whose turn it is there, or else each recipe with too few trays on the shelf for it. That's judged
  in its turn, so a tray that's taken or opened later in the minute is missed from the next.
- Each booking of a late or cancelled operation has a delay, with the setbacks that overlap the
  minutes spent waiting for its recipe. The operation's borrowings are those behind all these
  setbacks, and those of each operation that it waited for. Each of its delays lists them all.
- A cancelled operation has the setbacks of the whole of its last minute, even a late issue to the
  next in its theatre, and all the borrowings of an operation that it waited for, even later ones.
- A machine starts only while someone is at work, but loading takes none of their time. Unloading
  and issuing need nobody. An assembly takes one worker, and has to fit within one stretch of work.
- One worker's shifts that touch, however they're listed, are one stretch of work: for fitting an
  assembly, for deadlines, and for who is free and who leaves first. A gap of a minute splits a
  stretch. An assembly reports the shift in which it starts.
- A load that had to leave out a tray for lack of room counts as full enough.
- A load starts early if that's what leaves time for another program's deadline on the same machine.
- Only sterilizer loads are tested. A test is read before any tray is issued in the same minute.
- A tray may be issued before its load's test is read. A recall names the bookings that had already
  used one of its trays, but not one whose tray comes back unopened, even if it was still out when
  the test was read.
- An unopened tray that's out when its load's test fails is recalled as it comes back, without
  reaching the shelf. It's added to the end of that recall's trays, and is set back from its return.
- An opened or recalled tray goes all the way back, to the washers.
- The planner knows the schedule and the shifts, but not damage or failed tests before they happen,
  nor that a tray is unopened before it comes back.
- A tray takes spares and borrows only when that completes it, and its assembly starts at once.
- For washing, assembly and spares, all the incomplete trays of a recipe work to the deadlines of
  its first booking that has no complete tray in the room. If there's no such booking, they leave
  spares for every recipe that has one. A stand-in works to its own booking's.
- With borrowing on, a washed, incomplete tray stands in for a booking of its recipe whose complete
  tray is dirty or in a washer, and can't be ready in time, given the shifts, even with no queue and
  no margin. That booking is then its own, for deadlines, spares, borrowing and lending, and its
  borrowings name it. The complete tray keeps its deadlines until the stand-in is completed.
- One tray stands in for one booking. The earliest booking goes first, and gets the tray that has
  been washed longest.
- A tray stands in even if it can't be in time either, so a tray may be opened for a booking that's
  already overdue.
- A stand-in doesn't lend to a tray whose booking comes later, even if it can't be completed itself.
- A tray lends only to one whose booking comes before its own, and only while it's washed, packed
  or on the shelf.
- A sealed tray isn't opened once its own deadline for washing has come, unless its operation comes
  after the borrower's in the same theatre. Then it's opened for as long as the borrower could be
  ready by its own operation's latest start, given the shifts, with no queue and no margin.
- With borrowing on, a washed tray with a booking may lack a tool, and have too few spares and
  lenders for it at present, whether or not it's due to borrow yet. Every dirty tray that could lend
  it that tool once washed then has a deadline for washing: the last start, given the shifts and
  with no further margin, that has it out by the borrower's deadline for assembly. If no start does,
  it's due at once. It keeps its own deadline if that's sooner.
- The deadline that a lender is hurried for is the one at which the borrower may borrow, which comes
  from the booking that counts on that tray or that it stands in for.
- A washed tray that's waiting for assembly is already open, so it lends without being washed again.
- A borrowed instrument stays in its new tray, and a repaired one comes back as a clean spare.
- If the room no longer owns enough instruments for a recipe, its trays lend as if they had no
  bookings. Those bookings are reported as never filled.
- While repairs leave the room too few instruments to make a recipe even once, its trays lend in the
  same way. Its bookings keep their turns, for deadlines and spares too, and are filled once they
  can be.
- The plan ends when nothing more can happen. A booking with no tray by then is reported as never
  filled, so the shifts should run past the last booking.
- A delay leaves out a tray's late issue if it has a later one of that tray whose own delay leads to
  it. With no listed operations, that leaves only the latest. If the later one doesn't lead there,
  as when its operation waited only for something else, the earlier one is listed too.
- A delay doesn't list a borrowing that only lengthened a queue, and may list one that made no
  difference.
- A tray counts as waiting for a tool only if someone is free to assemble it, and there are too few
  spares of that tool.

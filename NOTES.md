# Notes
README.md explains the words that are used here, and gives the broad rules by which a plan is made.

## Rules that must always hold
1. A tray is issued only when it's complete, sterilized and cooled.
2. A tray that's opened, in the theatre or to lend a tool, isn't issued again until it has been
   washed, assembled, sterilized and cooled.
3. Every instrument is in exactly one place.
4. A failed test recalls every unused tray from that load, and no other tray.
5. A load holds only trays that need its program, and no more than fit in the machine.
6. Every booking that doesn't get its tray on time, and every late or cancelled operation, is
   reported with the borrowings behind it.
7. Cutting a shift into touching rows changes no time, load, borrowing or delay in the report.
8. No tray borrows for a booking while the complete tray that it counts on could still be in time.
9. A listed operation gets all its trays in one minute, from its due time to its latest start, or
   gets none.
10. A theatre has one operation at a time, in turn, with its turnover between them.
11. An unopened tray comes back with every instrument that it went out with.
12. Planning always ends: no two trays pass a tool back and forth for good.
13. A tray that can't be made until a repair is done keeps no tool from a tray that's due to borrow
    it.

## Other rules

### Rooms that are refused
- A room is refused if a name is empty, repeated, unknown or not UTF-8, if a number is out of range
  (at most 2,147,483,647), if a tray holds something that its recipe doesn't list, if a sterile tray
  is incomplete, if no washer or no sterilizer can take a recipe, if one worker's shifts overlap, or
  if an unopened booking has damage. A lone booking's label may be empty or repeated.
- It's also refused if a listed operation has no bookings, if they're due at different times, or if
  its latest start is before they're due.

### Bookings
- Bookings take turns in order of time, and then as listed. An operation's bookings share the turn
  of the one listed first, for issuing, counting on trays, spares and lending, and among themselves
  go as listed.
- Each booking gets the tray that's been on the shelf longest. A tray isn't issued early, doesn't
  expire, and stays out for the full booked time, even if it's late.
- A recipe's bookings count, in turn, on its complete trays in the supply room, nearest to the shelf
  first, then on its incomplete ones, and then on those that are in use. Deadlines count back from
  the booked time, however late the booking is.
- The plan ends when nothing more can happen. A booking with no tray by then is reported as never
  filled, so the shifts should run past the last booking.

### Operations
- While an operation waits, a recall reaches its trays, and whoever can start, in turn, may take
  them.
- A theatre is free for an operation once every earlier one there has started or been cancelled, the
  last to start has returned all its trays, and that one's turnover has passed.
- A cancelled operation's bookings are never filled, and count on no tray from then on. It takes no
  turnover, so the next may start in the same minute.
- In each minute that an operation is due and can't start, including that of its cancellation, it
  waits for the operation that's using its theatre (turnover included), or else the earlier one
  whose turn it is there, or else each recipe with too few trays on the shelf for it. That's judged
  in its turn, so a tray that's taken or opened later in the minute is missed from the next.

### Staff and loads
- A machine starts only while someone is at work, but loading takes none of their time. Unloading
  and issuing need nobody. An assembly takes one worker, and has to fit within one stretch of work.
- One worker's shifts that touch, however they're listed, are one stretch of work: for fitting an
  assembly, for deadlines, and for who is free and who leaves first. A gap of a minute splits a
  stretch. An assembly reports the shift in which it starts.
- A load that had to leave out a tray for lack of room counts as full enough. A load starts early if
  that's what leaves time for another program's deadline on the same machine.

### Recalls and unopened trays
- Only sterilizer loads are tested. A tray may be issued before its load's test is read, but a test
  is read before any tray is issued in the same minute. A recalled tray goes back to the washers.
- A tray counts as used from the minute it's issued, and a recall names its booking, unless it comes
  back unopened. If such a tray is out when the test is read, it's recalled as it comes back,
  without reaching the shelf. It's added to the end of that recall's trays, and is set back from its
  return.
- Any other unopened tray may be issued or opened to lend in the minute that it comes back. Its time
  on the shelf counts from then, and its next issue names the same load.

### Spares and stand-ins
- A tray takes spares and borrows only when that completes it, and its assembly starts at once.
- For washing, assembly and spares, all the incomplete trays of a recipe work to the deadlines of
  its first booking that has no complete tray in the room. If there's no such booking, they leave
  spares for every recipe that has one.
- With borrowing on, a washed, incomplete tray stands in for a booking of its recipe whose complete
  tray is dirty or in a washer, and can't be ready in time, given the shifts, even with no queue and
  no margin. It does so even if it can't be in time either, or can't be completed, so a tray may be
  opened for a booking that's already overdue.
- One tray stands in for one booking, and the earliest gets the tray that has been washed longest.
  That booking is then the stand-in's own, for deadlines, spares, borrowing and lending, and its
  borrowings name it. The complete tray keeps its deadlines until the stand-in is completed.

### Lending
- A tray lends only while it's washed, packed or on the shelf, and only to one whose booking's turn
  comes before its own, so not within an operation. A washed tray is already open, and isn't washed
  again.
- A sealed tray isn't opened once its own deadline for washing has come, unless its operation comes
  after the borrower's in the same theatre. Then it's opened for as long as the borrower could be
  ready by its own operation's latest start, given the shifts, with no queue and no margin.
- While the room has too few instruments to make a recipe even once, its trays lend as if they had
  no bookings. If repairs will make up the number, its bookings keep their turns, for deadlines and
  spares too, and are filled once they can be. If not, they're reported as never filled.
- With borrowing on, a washed tray with a booking may lack a tool, and have too few spares and
  lenders for it at present, whether or not it's due to borrow yet. A spare that it's leaving for a
  tray that's needed sooner doesn't count. Every dirty tray that could lend it that tool once washed
  is then hurried, even if the borrower also lacks a tool that it can't get.
- A hurried tray's deadline for washing is the last start, given the shifts and with no further
  margin, that has it out when the borrower may borrow. That's the deadline for assembly of the
  booking that counts on the borrower, or that it stands in for. If no start is early enough, it's
  due at once, and it keeps its own deadline if that's sooner.

### Delays
- A tray counts as waiting for a tool only if someone is free to assemble it, and there are too few
  spares of that tool.
- Each booking of a late or cancelled operation has a delay. A cancelled one has the setbacks of the
  whole of its last minute, even a late issue to the next in its theatre.
- A delay leaves out a tray's late issue only if it has a later one of that tray whose own delay
  leads to it. With no listed operations, that leaves only the latest. A later one doesn't lead
  there if its operation waited only for something else.

# Trays Through the Sterilizer

A library, called from Go, that circulates surgical instrument trays through washing, assembly and
sterilizing. You give it recipes, trays, machines, shifts and a schedule. It forms compatible loads,
decides whether to start a partly empty machine, borrows missing tools and recalls loads that fail a
test. An operation that you list waits for all its trays and for its theatre, or is cancelled. It
returns the late trays and operations, each traced through the borrowings behind it, and every event
for your charts.

## Run it
It needs Go 1.24 and a C compiler.
```sh
stet release --lib c trays.stet -o hosts/go/lib
cd hosts/go
go run ./cmd/planner
```
That plans an invented schedule with and without borrowing. One clamp is damaged on Monday, and
borrowing another saves that evening's operation, but makes three trays late on Tuesday:
```text
knee B, due Tue 14:00, got knee tray 1 30 minutes late
  Tue 11:05  knee tray 1 waited for its bone clamp, which was lent to hip tray 1
  The borrowings behind it:
    Mon 14:30  hip tray 1 took bone clamp #8 from shoulder tray 1, as its own was damaged in hip A
    Tue 07:45  shoulder tray 1 took bone clamp #8 from hip tray 1, as its own was lent to hip tray 1
    Tue 10:45  hip tray 1 took bone clamp #5 from knee tray 1, as its own was lent to shoulder tray 1
```
It then puts four of Tuesday's operations in one theatre, where the same clamp holds up the list:
```text
hip C was cancelled Tue 12:30
  Tue 11:00  waited for shoulder A
  Tue 12:05  waited for a hip tray
  The borrowings behind it:
    Mon 14:30  hip tray 1 took bone clamp #8 from shoulder tray 1, as its own was damaged in hip A
    Tue 07:45  shoulder tray 1 took bone clamp #8 from hip tray 1, as its own was lent to hip tray 1
```

## Call it
In your own module, run `go mod edit -require trays@v0.0.0 -replace trays=PATH/hosts/go`.
```go
package main

import (
	"fmt"
	"log"

	"trays"
)

func main() {
	room := trays.Room{
		Programs: []trays.Program{{Name: "wash", Minutes: 30}, {Name: "steam", Minutes: 40}},
		Machines: []trays.Machine{
			{Name: "W1", Kind: trays.Washer, Capacity: 4, Programs: []string{"wash"}},
			{Name: "S1", Kind: trays.Sterilizer, Capacity: 4, Programs: []string{"steam"}},
		},
		Recipes: []trays.Recipe{{
			Name: "hip", Tools: []string{"clamp"}, Size: 1, WashProgram: "wash",
			AssemblyMinutes: 10, SterilizeProgram: "steam", CoolingMinutes: 20,
		}},
		Trays:       []trays.Tray{{Name: "hip 1", Recipe: "hip", Condition: trays.StartsDirty}},
		Instruments: []trays.Instrument{{Name: "C-17", Tool: "clamp", Tray: "hip 1"}},
		Shifts:      []trays.Shift{{Worker: "Ann", Start: 0, End: 480}},
		Bookings:    []trays.Booking{{Operation: "hip A", Recipe: "hip", NeededAt: 90, Minutes: 60}},
		Policy:      trays.Policy{FillPercent: 75, MaxWaitMinutes: 60, MarginMinutes: 15, MayBorrow: true},
	}
	report, err := trays.Plan(room)
	if err != nil {
		log.Fatal(err) // A *trays.InvalidError names the record at fault.
	}
	for _, delay := range report.Delays {
		booking := room.Bookings[delay.Booking]
		if delay.Issue == nil {
			fmt.Println(booking.Operation, "never got a tray")
		} else { // This prints "hip A waited 10 minutes".
			fmt.Println(booking.Operation, "waited", delay.Issue.At-booking.NeededAt, "minutes")
		}
	}
}
```
That booking is filled on its own. To have all the bookings labelled "hip A" go out together, list
the operation. `report.Outcomes` then says when it started or was cancelled, what it waited for, and
the borrowings behind that.
```go
room.Operations = []trays.Operation{{Name: "hip A", LatestStart: 240, Theatre: "1", TurnoverMinutes: 20}}
```
Mark a booking, lone or of a listed operation, if its tray is only on standby and comes back
unopened. Such a booking can't have `Damage`.
```go
room.Bookings[0].Unopened = true
```
Times are minutes from the start of the plan. hosts/go/room.go and hosts/go/report.go describe each
field.

The time grows with the trays times the bookings. These are from one machine, and a slower one may
take twice as long:

| A month with 1,000 trays, 60,000 instruments and 9,000 bookings | Seconds |
|-|-|
| As it is, or with every operation listed | 0.9 to 1.1 |
| With thousands of operations waiting at once | 1.5 to 2.2 |
| With 100 retired trays and 20 spares, or with five drills in repair | 0.9 |
| With 100 more trays that are empty | 1.5 |
| With 100 more that are incomplete, for the costliest reason that was tried | 2 |
| With 3 to 10% of its instruments missing, and hundreds of spares | 1.3 to 1.9 |
| Four times that hospital | 10 |

## How it decides
- **Deadlines.** Each booking counts on one tray, and on a complete one if it can. Working back from
  it through the shifts gives that tray a deadline for each step, with `MarginMinutes` allowed for
  queuing. The earliest goes first.
- **Loads.** A machine starts when its load reaches `FillPercent`, when a tray reaches its deadline,
  or when one has waited `MaxWaitMinutes`.
- **Borrowing.** An incomplete tray takes spares, apart from those that a tray needed sooner lacks.
  At its deadline for assembly it takes any spare, or borrows from the tray that's needed last.
- **Lending within a theatre.** A sealed tray isn't opened once its own deadline for washing has
  come, unless its operation comes after the borrower's in the same theatre. Then it lends while the
  borrower could still be ready by its operation's latest start, given the shifts, with no queue and
  no margin. Operations can still hold each other up across theatres.
- **Repairs.** While repairs leave too few instruments to make a recipe even once, its trays lend as
  if they had no bookings. Its bookings keep their turns, and are filled once they can be.
- **Dirty lenders.** With borrowing on, if a washed tray with a booking lacks a tool, and has no
  spare or lender for it at present, a dirty tray that could lend it has to be out of the washer by
  the borrower's deadline for assembly. A lender that's on its way through the sterilizer, or is
  dirty while the borrower is too, can still cost a night.
- **Stand-ins.** With borrowing on, if a booking's complete tray has yet to be washed and can't be
  in time, a washed, incomplete one takes spares and borrows for that booking.
- **Operations.** A listed operation starts once it's due, its theatre is free for it and all its
  trays are on the shelf, and holds none of them until then. It's cancelled at its latest start.
- **Standby trays.** An unopened tray stays out for its booked time, and then goes straight to the
  shelf. The planner doesn't know until it comes back. It hasn't been used, so a failed test recalls
  it, on its return if it's out at the time, and doesn't name its booking.
- **Traces.** A delay lists what kept any tray of its recipe off the shelf while it waited for one,
  and follows each borrowing back to the first missing tool. An operation has the borrowings of all
  its bookings, and of each operation that it waited for. A trace doesn't say that the booking would
  have been on time without them, or blame a borrowing for only lengthening a queue. Nor does it
  stop at a cancellation: a cancelled operation has all the borrowings of an operation that it
  waited for, even later ones. Of a tray's late issues, a delay lists the latest, and any earlier
  one that a later one doesn't lead to.

These are rules of thumb, and don't search for the best plan. NOTES.md has the finer rules.

## What's proved
The proofs hold for every room, whenever `plan` returns a report. They don't cover the Go package,
which is only tested. The rules' numbers are those in NOTES.md.

**The room.** The planner works from the room that you gave: its programs' times, its machines, each
recipe's tools, size, programs and times, each tray's condition and instruments, each booking's
recipe, times and whether it's unopened, and each listed operation's bookings, latest start, theatre
and turnover. Every program, machine, recipe, tray, instrument, tool, worker, listed operation and
theatre has a name. No unopened booking has damage. Following your shifts and policy is only tested.

**Trays and instruments** (rules 1 to 4 and 11). The planner keeps its own record of each tray
and instrument (src/stock.stet). These hold of that record, whatever the planner decides:
- Each tray starts in the condition, and with the instruments, that it was given. Any other
  instrument is a spare.
- Every instrument is in exactly one place: one slot of one tray, the spares, repair, or lost. A
  lost one never comes back. One leaves a dirty tray only to be repaired or lost.
- A tray is issued only from the shelf, with every tool in its recipe.
- A dirty tray reaches the shelf only by being washed, assembled, sterilized and cooled, in that
  order, and each for its full time. One that starts washed needs only the last three.
- A tray comes back from its booking with every instrument that it went out with. An opened one
  comes back dirty.
- An unopened tray goes straight to the shelf, with the same load, unless that load has been
  recalled. Either way, it has no instrument taken out for repair or lost.
- Taking a tool from a sealed tray sends it back to be washed.
- A recall sends back every tray of that load that's still sealed in the supply room, and changes no
  other tray. No tray of that load is then shelved or issued until it has been processed again, even
  one that was out and comes back unopened.

Two things about that record are only tested. One is that it's told what your room says, at the
right time: **that a failed test leads to a recall of its load**, and that each loss, repair and
unopened return happens. The other is that the report's events match it, including the trays and
bookings that a recall lists.

Of the report itself, it's proved that a tray isn't issued again until its booked time is over.
Unless it was unopened, there's then also the full time to wash, assemble, sterilize and cool it.

**Loads** (rule 5). The trays in each reported load all need its program, its machine runs that
program, and their sizes add up to no more than the machine's capacity.

**Operations** (rules 9 and 10).
- Each listed operation has an outcome. Either it starts, from its due time to its latest start, and
  all its bookings get their trays in that minute, or it gets none and is cancelled at its latest
  start.
- An operation starts only once each earlier one in its theatre has been cancelled, or has had the
  time for its longest booking and its turnover.

That an operation starts as soon as it can, and so isn't cancelled needlessly, is only tested. So is
what it's said to have waited for.

**Delays** (rule 6). A setback is something that kept a tray off the shelf: a missing tool,
being opened to lend, a recall, or going out late.
- Each issue gives a booking a tray of the recipe that it asked for, and isn't early.
- Each booking has an issue in the minute that it's due, or else exactly one delay.
- Of the setbacks that the planner noted for its recipe's trays, a delay lists those that overlap
  its wait, and no others. For a listed operation, only its waits for that recipe count. If a tray
  went out late more than once, the delay may leave out the earlier times.
- A delay lists the borrowings behind its setbacks, including those that made a tray go out late,
  and every borrowing that led to one of them. A listed operation and its delays share one list,
  which also has the borrowings of each operation that it waited for. No others are listed.

So a trace is only as good as what the planner noted, and that's only tested: which setbacks there
were, when each ended, and why each borrower lacked its tool. So is the rule that leaving out an
earlier late issue loses no borrowing.

**Checked on every call:** that the planner asks for no step out of turn, such as assembling an
incomplete tray or starting an operation whose theatre isn't free, that every listed operation has
started or been cancelled by the end, and that it hands over its setbacks, issues and borrowings in
the order that tracing relies on. If it didn't, `Plan` would return an error.

**Also only tested:** that a good room is accepted; that planning ends without an error; that a
booking is filled when it can be, and only once; which tool a booking damages; that a machine runs
one load at a time; and deadlines, staffing, and the choice of loads, spares, stand-ins and lenders,
including rules 7, 8, 12 and 13.

Besides examples, the reports of over 8,000 random rooms are audited, and 500 of those rooms have
numbers at their upper limits. The audit (tests/audit/) checks rules 1 to 6, replays every
instrument's transfers against the bookings' damage, and works out each tray's moves and each
delay's trace again. It also works out each tray's deadlines, and from those which tray is assembled
next, which spares it takes, whether it may borrow and from which trays (rules 8 and 13), which were
passed over for lack of a tool, which are hurried to lend, and which go into each load. Another
1,000 rooms are planned with their shifts cut into short rows (rule 7).

The same audit runs on 3,300 rooms that list operations. There it also checks rules 9 and 10, and
decides again, minute by minute, who starts, who waits and for what, and who is cancelled. It
also runs on 4,300 rooms where trays come back unopened, and checks rule 11. Other random
rooms check that marking a booking unopened changes no move before its tray comes back.

Random rooms with no queues or borrowing check that waiting for a full load makes no booking late,
and that a tray which is needed much later costs no booking its tray. With one booking and no
queues, they check that one more dirty tray doesn't make it late.

Other random rooms check that a theatre with time to spare gets through its list, that no tool is
passed back and forth while operations wait (rule 12), that with no spares or queues a long repair
serves the other bookings just as a loss does, and that holding the wash of its only lender, if
that's incomplete, doesn't delay a borrower.

A Go test checks that the records of a large hospital's month agree with each other, with and
without every operation listed, and with trays on standby. Others check that 100 incomplete trays,
of many kinds, make it take at most three times as long.

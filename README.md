# Trays Through the Sterilizer

A hospital's supply room has to wash, assemble, sterilize and cool each used tray of surgical
instruments before the next operation needs it. This library, which you call from Go, plans that
work. It shows how borrowing one missing tool today can leave several trays incomplete tomorrow.

You give it trays, machines, shifts and a schedule. It forms compatible loads, decides whether to
start a partly empty machine, borrows missing tools and recalls loads that fail a test. It returns
the late trays and operations, each traced through the borrowings behind it, and every event for
your charts.

## Run the sample
You need Stet, Go 1.24 and a C compiler. From the top of the project, build the library and run the
sample planner:
```sh
stet release --lib c trays.stet -o hosts/go/lib
cd hosts/go
go run ./cmd/planner
```
That plans an invented schedule with and without borrowing. One clamp is damaged on Monday, and
borrowing another saves that evening's operation, but makes three trays late on Tuesday:
```text
knee B, due Tue 14:00, got knee tray 1 30 minutes late
  Tue 11:05  knee tray 1 waited for its bone clamp, which was lent to hip tray 1
  The borrowings behind it:
    Mon 14:30  hip tray 1 took bone clamp #8 from shoulder tray 1, as its own was damaged in hip A
    Tue 07:45  shoulder tray 1 took bone clamp #8 from hip tray 1, as its own was lent to hip tray 1
    Tue 10:45  hip tray 1 took bone clamp #5 from knee tray 1, as its own was lent to shoulder tray 1
```
It then puts four of Tuesday's operations in one theatre, where the same clamp holds up the list:
```text
hip C was cancelled Tue 12:30
  Tue 11:00  waited for shoulder A
  Tue 12:05  waited for a hip tray
  The borrowings behind it:
    Mon 14:30  hip tray 1 took bone clamp #8 from shoulder tray 1, as its own was damaged in hip A
    Tue 07:45  shoulder tray 1 took bone clamp #8 from hip tray 1, as its own was lent to hip tray 1
```

## Words
- A **recipe** lists the tools that a kind of tray holds, and how it's processed. An **instrument**
  is one physical copy of a tool, and is a **spare** if it's in no tray and ready for use.
- A **booking** asks for one tray of a recipe at a given time. The tray is **issued** when it leaves
  the shelf for that booking.
- A **listed operation** is one that you put in `Room.Operations`. Its bookings are those labelled
  with exactly its name, and they get their trays together. Any other booking is a **lone** one,
  and is filled on its own.
- A booking **counts on** the tray that the planner expects to fill it. That can change as the plan
  goes on.
- A tray is **sealed** from when it's packed until it's opened. Opening it, even to lend one tool,
  sends it back to be washed. One that was only on standby comes back from the theatre **unopened**.
- A **delay** is a booking that got its tray late, or never. A **setback** is something that kept a
  tray off the shelf: a missing tool, being opened to lend, a recall, or going out late.

## Call it from Go
Build the library as above. Then make a module of your own in a new folder, where PATH stands for
this project's folder:
```sh
go mod init example
go mod edit -require trays@v0.0.0 -replace trays=PATH/hosts/go
```
Save this as main.go. It books a dirty tray, which needs 100 minutes of processing, for minute 90.
```go
package main

import (
	"fmt"
	"log"

	"trays"
)

func main() {
	room := trays.Room{
		Programs: []trays.Program{{Name: "wash", Minutes: 30}, {Name: "steam", Minutes: 40}},
		Machines: []trays.Machine{
			{Name: "W1", Kind: trays.Washer, Capacity: 4, Programs: []string{"wash"}},
			{Name: "S1", Kind: trays.Sterilizer, Capacity: 4, Programs: []string{"steam"}},
		},
		Recipes: []trays.Recipe{{
			Name: "hip", Tools: []string{"clamp"}, Size: 1, WashProgram: "wash",
			AssemblyMinutes: 10, SterilizeProgram: "steam", CoolingMinutes: 20,
		}},
		Trays:       []trays.Tray{{Name: "hip 1", Recipe: "hip", Condition: trays.StartsDirty}},
		Instruments: []trays.Instrument{{Name: "C-17", Tool: "clamp", Tray: "hip 1"}},
		Shifts:      []trays.Shift{{Worker: "Ann", Start: 0, End: 480}},
		Bookings:    []trays.Booking{{Operation: "hip A", Recipe: "hip", NeededAt: 90, Minutes: 60}},
		Policy:      trays.Policy{FillPercent: 75, MaxWaitMinutes: 60, MarginMinutes: 15, MayBorrow: true},
	}
	report, err := trays.Plan(room)
	if err != nil {
		log.Fatal(err) // A *trays.InvalidError names the record at fault.
	}
	for _, delay := range report.Delays {
		booking := room.Bookings[delay.Booking]
		if delay.Issue == nil {
			fmt.Println(booking.Operation, "never got a tray")
		} else {
			fmt.Println(booking.Operation, "waited", delay.Issue.At-booking.NeededAt, "minutes")
		}
	}
}
```
`go run .` then prints:
```text
hip A waited 10 minutes
```
That's a lone booking. To have all the bookings labelled "hip A" go out together, list the
operation. `report.Outcomes` then says when it started or was cancelled, what it waited for, and the
borrowings behind that.
```go
room.Operations = []trays.Operation{{Name: "hip A", LatestStart: 240, Theatre: "1", TurnoverMinutes: 20}}
```
Mark any booking whose tray comes back unopened. Such a booking can't have `Damage`.
```go
room.Bookings[0].Unopened = true
```
Times are minutes from the start of the plan. hosts/go/room.go and hosts/go/report.go describe each
field.

## How it decides
The planner knows the schedule and the shifts. It doesn't know of damage or a failed test before it
happens, nor that a tray is unopened before it comes back.
- **Deadlines.** Each booking counts on one tray, and on a complete one if it can. Working back from
  it through the shifts gives that tray a deadline for each step, with `MarginMinutes` allowed for
  queuing. The earliest deadline goes first.
- **Loads.** A machine starts when its load reaches `FillPercent`, when a tray reaches its deadline,
  or when one has waited `MaxWaitMinutes`.
- **Borrowing.** An incomplete tray takes spares, apart from those that a tray needed sooner lacks.
  At its deadline for assembly it takes any spare, or, with `MayBorrow`, borrows from the tray
  that's needed last. A borrowed instrument stays in its new tray, and a repaired one comes back as
  a spare.
- **Operations.** A listed operation starts in the first minute that it's due, its theatre is free
  for it and all its trays are on the shelf. It holds none of them until then. If it can't start by
  its latest start, it's cancelled in that minute.
- **Unopened trays.** An unopened tray stays out for its booked time, and then goes straight to the
  shelf, unless its load has failed a test.
- **Traces.** A delay lists the setbacks of every tray of its recipe while it waited for one, and
  follows each borrowing back to the first missing tool. An operation has the borrowings of all its
  bookings and of each operation that it waited for, and each of its delays lists them all.

NOTES.md has the finer rules, such as when a sealed tray may be opened, when a dirty tray is washed
early so that it can lend, and when an incomplete tray stands in for a complete one that's late.

## Limits
These are rules of thumb, and don't search for the best plan.
- A load doesn't wait for a more urgent tray that's on its way, so a tray that nobody has booked can
  take the sterilizer for hours. Machines are tried in the order listed, so a tray can be late while
  a machine stands idle.
- An operation that can never start still borrows, and isn't cancelled before its latest start.
- A sealed tray can lend to an operation that's ahead of its own in the same theatre, but operations
  can still hold each other up across theatres.
- A sealed tray may be opened for a booking though a complete tray will be back from the theatre in
  time.
- A lender that's on its way through the sterilizer, or is dirty while the borrower is too, can cost
  the borrower a night. A dirty lender may also be washed early for nothing, if the borrower lacks
  another tool that it can't get.
- A mistyped label takes a booking out of its operation, with no warning.

A trace can say more or less than you might expect.
- It doesn't say that the booking would have been on time without the borrowings that it lists, and
  it doesn't blame a borrowing for only lengthening a queue.
- A recall can hide the borrowing that put the tray in that load, if the tray had reached the shelf
  by then.
- It doesn't stop at a cancellation. A cancelled operation has all the borrowings of an operation
  that it waited for, even later ones.
- Of a tray's late issues, a delay lists the latest, and any earlier one that a later one doesn't
  lead to.

The time grows with the trays times the bookings. These are from one machine, and a slower one may
take twice as long:

| A month with 1,000 trays, 60,000 instruments and 9,000 bookings | Seconds |
|-|-|
| As it is, or with every operation listed | 0.9 to 1.1 |
| With thousands of operations waiting at once | 1.5 to 2.2 |
| With 100 retired trays and 20 spares, or with five drills in repair | 0.9 |
| With 100 more trays that are empty | 1.5 |
| With 100 more that are incomplete, for the costliest reason that was tried | 2 |
| With 3 to 10% of its instruments missing, and hundreds of spares | 1.3 to 1.9 |
| Four times that hospital | 10 |

## What's proved
The proofs hold for every room, whenever `plan` returns a report. They don't cover the Go package,
which is only tested. The rules' numbers are those in NOTES.md. `stet prove` checks the proofs.

**The room.** The planner works from the room that you gave: its programs' times, its machines, each
recipe's tools, size, programs and times, each tray's condition and instruments, each booking's
recipe, times and whether it's unopened, and each listed operation's bookings, latest start, theatre
and turnover. Every program, machine, recipe, tray, instrument, tool, worker, listed operation and
theatre has a name. No unopened booking has damage. Following your shifts and policy is only tested.

**Trays and instruments** (rules 1 to 4 and 11). The planner keeps its own record of each tray
and instrument (src/stock.stet). These hold of that record, whatever the planner decides:
- Each tray starts in the condition, and with the instruments, that it was given. Any other
  instrument is a spare.
- Every instrument is in exactly one place: one slot of one tray, the spares, repair, or lost. A
  lost one never comes back. One leaves a dirty tray only to be repaired or lost.
- A tray is issued only from the shelf, with every tool in its recipe.
- A dirty tray reaches the shelf only by being washed, assembled, sterilized and cooled, in that
  order, and each for its full time. One that starts washed needs only the last three.
- A tray comes back from its booking with every instrument that it went out with. An opened one
  comes back dirty.
- An unopened tray goes straight to the shelf, with the same load, unless that load has been
  recalled. Either way, it has no instrument taken out for repair or lost.
- Taking a tool from a sealed tray sends it back to be washed.
- A recall sends back every tray of that load that's still sealed in the supply room, and changes no
  other tray. No tray of that load is then shelved or issued until it has been processed again, even
  one that was out and comes back unopened.

Two things about that record are only tested. One is that it's told what your room says, at the
right time: **that a failed test leads to a recall of its load**, and that each loss, repair and
unopened return happens. The other is that the report's events match it, including the trays and
bookings that a recall lists.

Of the report itself, it's proved that a tray isn't issued again until its booked time is over.
Unless it was unopened, there's then also the full time to wash, assemble, sterilize and cool it.

**Loads** (rule 5). The trays in each reported load all need its program, its machine runs that
program, and their sizes add up to no more than the machine's capacity.

**Operations** (rules 9 and 10).
- Each listed operation has an outcome. Either it starts, from its due time to its latest start, and
  all its bookings get their trays in that minute, or it gets none and is cancelled at its latest
  start.
- An operation starts only once each earlier one in its theatre has been cancelled, or has had the
  time for its longest booking and its turnover.

That an operation starts as soon as it can, and so isn't cancelled needlessly, is only tested. So is
what it's said to have waited for.

**Delays** (rule 6).
- Each issue gives a booking a tray of the recipe that it asked for, and isn't early.
- Each booking has an issue in the minute that it's due, or else exactly one delay.
- Of the setbacks that the planner noted for its recipe's trays, a delay lists those that overlap
  its wait, and no others. For a listed operation, only its waits for that recipe count. If a tray
  went out late more than once, the delay may leave out the earlier times.
- A delay lists the borrowings behind its setbacks, including those that made a tray go out late,
  and every borrowing that led to one of them. A listed operation and its delays share one list,
  which also has the borrowings of each operation that it waited for. No others are listed.

So a trace is only as good as what the planner noted, and that's only tested: which setbacks there
were, when each ended, and why each borrower lacked its tool. So is the rule that leaving out an
earlier late issue loses no borrowing.

**Checks on every call.** Three more things aren't proved, but `Plan` returns an error if one fails.
The planner asks for no step out of turn, such as assembling an incomplete tray or starting an
operation whose theatre isn't free. Every listed operation has started or been cancelled by the end.
The setbacks, issues and borrowings are in the order that tracing relies on.

## What's only tested
Besides what's named above, these are tested and not proved:
- A good room is accepted, and planning ends without an error (rule 12).
- A booking is filled when it can be, and only once, and it damages the tool that you named.
- A machine runs one load at a time, and work is done only within the shifts, however they're cut
  into rows (rule 7).
- Deadlines are worked out, and loads, spares, stand-ins and lenders are chosen, as this page and
  NOTES.md say (including rules 8 and 13).
- A hundred incomplete trays, of many kinds, make a large hospital take at most three times as long
  to plan.

`stet test --scripts` runs the tests. Along with worked examples, they audit the reports of over
15,000 random rooms, some with numbers at their upper limits. The audit, in tests/audit/, shares no
logic with the planner, and works out the deadlines, the choices of trays and the traces again from
the rules. Other tests plan a room twice with one thing changed, and compare the plans. The Go tests
check that the records of a large hospital's month agree with each other.

# Trays Through the Sterilizer

A library, called from Go, that circulates surgical instrument trays through washing, assembly and
sterilizing. You give it recipes, trays, machines, shifts and a schedule. It forms compatible loads,
decides whether to start a partly empty machine, borrows missing tools and recalls loads that fail a
test. It returns the late trays, each traced through the borrowings behind it, and every event for
your charts.

## Run it
It needs Go 1.24 and a C compiler.
```sh
stet release --lib c trays.stet -o hosts/go/lib
cd hosts/go
go run ./cmd/planner
```
That plans an invented schedule with and without borrowing. One clamp is damaged on Monday, and
borrowing another saves that evening's operation, but makes three trays late on Tuesday:
```text
knee B, due Tue 14:00, got knee tray 1 125 minutes late
  Tue 11:35  knee tray 1 waited for its bone clamp, which was lent to hip tray 1
  The borrowings behind it:
    Mon 14:30  hip tray 1 took bone clamp #8 from shoulder tray 1, as its own was damaged in hip A
    Tue 07:45  shoulder tray 1 took bone clamp #8 from hip tray 1, as its own was lent to hip tray 1
    Tue 11:15  hip tray 1 took bone clamp #5 from knee tray 1, as its own was lent to shoulder tray 1
```

## Call it
In your own module, run `go mod edit -require trays@v0.0.0 -replace trays=PATH/hosts/go`.
```go
package main

import (
	"fmt"
	"log"

	"trays"
)

func main() {
	room := trays.Room{
		Programs: []trays.Program{{Name: "wash", Minutes: 30}, {Name: "steam", Minutes: 40}},
		Machines: []trays.Machine{
			{Name: "W1", Kind: trays.Washer, Capacity: 4, Programs: []string{"wash"}},
			{Name: "S1", Kind: trays.Sterilizer, Capacity: 4, Programs: []string{"steam"}},
		},
		Recipes: []trays.Recipe{{
			Name: "hip", Tools: []string{"clamp"}, Size: 1, WashProgram: "wash",
			AssemblyMinutes: 10, SterilizeProgram: "steam", CoolingMinutes: 20,
		}},
		Trays:       []trays.Tray{{Name: "hip 1", Recipe: "hip", Condition: trays.StartsDirty}},
		Instruments: []trays.Instrument{{Name: "C-17", Tool: "clamp", Tray: "hip 1"}},
		Shifts:      []trays.Shift{{Worker: "Ann", Start: 0, End: 480}},
		Bookings:    []trays.Booking{{Operation: "hip A", Recipe: "hip", NeededAt: 90, Minutes: 60}},
		Policy:      trays.Policy{FillPercent: 75, MaxWaitMinutes: 60, MarginMinutes: 15, MayBorrow: true},
	}
	report, err := trays.Plan(room)
	if err != nil {
		log.Fatal(err) // A *trays.InvalidError names the record at fault.
	}
	for _, delay := range report.Delays {
		booking := room.Bookings[delay.Booking]
		if delay.Issue == nil {
			fmt.Println(booking.Operation, "never got a tray")
		} else { // This prints "hip A waited 10 minutes".
			fmt.Println(booking.Operation, "waited", delay.Issue.At-booking.NeededAt, "minutes")
		}
	}
}
```
Times are minutes from the start of the plan. hosts/go/room.go and hosts/go/report.go describe each
field. A month with 1,000 trays, 60,000 instruments and 9,000 bookings takes about two seconds.

## How it decides
- **Deadlines.** Each booking counts on one tray. Working back from it through the shifts gives that
  tray a deadline for each step, with `MarginMinutes` allowed for queuing. The earliest goes first.
- **Loads.** A machine starts when its load reaches `FillPercent`, when a tray reaches its deadline,
  or when one has waited `MaxWaitMinutes`.
- **Borrowing.** An incomplete tray takes spares if it can. At its deadline for assembly it borrows
  instead, from the tray that's needed last.
- **Traces.** A delay lists what kept any tray of its recipe off the shelf while it waited, and
  follows each borrowing back to the first missing tool. It doesn't say that the booking would have
  been on time without them, or blame a borrowing for only lengthening a queue.

These are rules of thumb, and don't search for the best plan. NOTES.md has the finer rules.

## What's proved
The planner can change trays and instruments only through src/stock.stet. These hold of that record,
whatever the planner decides:
- Every instrument is in exactly one place: one slot of one tray, the spares, repair, or lost.
- A tray is issued only from the shelf, with every tool in its recipe. From the stage that it
  starts in, it moves toward the shelf only a step at a time, and each step takes its full time,
  including cooling. The only way back is to the washers.
- Taking a tool from a sealed tray sends it back to be washed.
- A recall sends back every unused tray of that load and changes no other tray. After that, no tray
  is on the shelf or issued on the strength of that load.

It's also proved that the trays which are put together as a load share one program, and that their
sizes add up to no more than the capacity.

**Checked on every call:** that the planner asks for no step out of turn, such as assembling an
incomplete tray. If it did, `Plan` would return an error.

**Only tested:** checking the input and handing its recipes, times and sizes to the proved parts;
reading each failed test at the right minute; deadlines, staffing, and the choice of loads and
lenders; finding and tracing delays; writing the report; and the Go package. Besides examples, the
reports of over 1,000 random rooms are audited against the rules in NOTES.md.

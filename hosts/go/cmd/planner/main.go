// Planner plans an invented schedule with and without borrowing, and explains each late tray. It
// then lists some of the operations in a theatre, and shows what each waited for.
package main

import (
	"fmt"
	"io"
	"log"
	"os"
	"strings"

	"trays"
)

func main() {
	if err := compare(os.Stdout, sampleRoom()); err != nil {
		log.Fatal(err)
	}
	if err := showList(os.Stdout, sampleWithAList(), sampleTheatre); err != nil {
		log.Fatal(err)
	}
}

func compare(out io.Writer, room trays.Room) error {
	for _, title := range []string{"Without borrowing", "With borrowing"} {
		room.Policy.MayBorrow = title == "With borrowing"
		report, err := trays.Plan(room)
		if err != nil {
			return err
		}
		fmt.Fprintf(out, "== %s: %d of %d trays late\n\n", title, len(report.Delays), len(room.Bookings))
		for _, delay := range report.Delays {
			plan{room, report}.explain(out, delay)
		}
	}
	return nil
}

func showList(out io.Writer, room trays.Room, theatre string) error {
	report, err := trays.Plan(room)
	if err != nil {
		return err
	}
	fmt.Fprintf(out, "== With borrowing: the list for %s\n\n", theatre)
	for index, operation := range room.Operations {
		if operation.Theatre == theatre {
			plan{room, report}.explainOutcome(out, operation.Name, report.Outcomes[index])
		}
	}
	return nil
}

type plan struct {
	room   trays.Room
	report *trays.Report
}

func (p plan) explain(out io.Writer, delay trays.Delay) {
	booking := p.room.Bookings[delay.Booking]
	outcome := "never got a tray"
	if issue := delay.Issue; issue != nil {
		outcome = fmt.Sprintf("got %s %d minutes late", p.tray(issue.Tray), issue.At-booking.NeededAt)
	}
	fmt.Fprintf(out, "%s, due %s, %s\n", booking.Operation, clock(booking.NeededAt), outcome)

	if len(delay.Setbacks) == 0 {
		fmt.Fprintf(out, "  no %s tray was held up by a missing tool, an opening, a recall or a late issue\n", booking.Recipe)
	}
	for _, setback := range delay.Setbacks {
		fmt.Fprintf(out, "  %s  %s %s\n", clock(setback.At), p.tray(setback.Tray), p.cause(setback.Cause))
	}
	p.listBorrowings(out, delay.Borrowings)
}

func (p plan) explainOutcome(out io.Writer, name string, outcome trays.Outcome) {
	verb := "started"
	if outcome.Cancelled {
		verb = "was cancelled"
	}
	fmt.Fprintf(out, "%s %s %s\n", name, verb, clock(outcome.At))
	for _, wait := range outcome.Waits {
		fmt.Fprintf(out, "  %s  waited for %s\n", clock(wait.Start), p.awaited(wait))
	}
	p.listBorrowings(out, outcome.Borrowings)
}

func (p plan) awaited(wait trays.Wait) string {
	if wait.Operation != trays.None {
		return p.room.Operations[wait.Operation].Name
	}
	var names []string
	for _, recipe := range wait.Recipes {
		names = append(names, "a "+p.room.Recipes[recipe].Name+" tray")
	}
	return strings.Join(names, " and ")
}

func (p plan) listBorrowings(out io.Writer, borrowings []int) {
	if len(borrowings) > 0 {
		fmt.Fprintln(out, "  The borrowings behind it:")
	}
	for _, index := range borrowings {
		b := p.report.Borrowings[index]
		fmt.Fprintf(out, "    %s  %s took %s from %s, as its own was %s\n", clock(b.At),
			p.tray(b.Borrower), p.room.Instruments[b.Instrument].Name, p.tray(b.Lender), p.origin(b.Origin))
	}
	fmt.Fprintln(out)
}

func (p plan) cause(cause trays.Cause) string {
	switch c := cause.(type) {
	case trays.Lacked:
		return fmt.Sprintf("waited for its %s, which was %s", c.Tool, p.origin(c.Origin))
	case trays.Opened:
		return "was opened for " + p.tray(p.report.Borrowings[c.Borrowing].Borrower)
	case trays.Recalled:
		load := p.report.Loads[p.report.Recalls[c.Recall].Load]
		return "was recalled after a failed test of the " + p.room.Machines[load.Machine].Name
	case trays.IssuedLate:
		return "went out late for " + p.room.Bookings[c.Booking].Operation
	}
	panic("unknown cause")
}

func (p plan) origin(origin trays.Origin) string {
	switch origin.Kind {
	case trays.Damaged:
		return "damaged in " + p.room.Bookings[origin.Booking].Operation
	case trays.Lent:
		return "lent to " + p.tray(p.report.Borrowings[origin.Borrowing].Borrower)
	}
	return "missing from the start"
}

func (p plan) tray(index int) string { return p.room.Trays[index].Name }

func clock(minute int) string {
	day := []string{"Mon", "Tue", "Wed", "Thu", "Fri", "Sat", "Sun"}[minute/(24*60)%7]
	return fmt.Sprintf("%s %02d:%02d", day, minute/60%24, minute%60)
}

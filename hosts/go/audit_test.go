package trays

import (
	"cmp"
	"slices"
	"testing"
)

// An audit checks that a report's records agree with each other and with the room, as a caller in Go
// sees them. In a large plan few indexes are equal, so a field that's copied wrongly shows up.
type audit struct {
	*testing.T
	room   Room
	report *Report
	moves  map[Move]bool
	issues map[int]Issue // By booking.
}

func auditReport(t *testing.T, room Room, report *Report) {
	a := audit{t, room, report, map[Move]bool{}, map[int]Issue{}}
	for _, move := range report.Moves {
		a.moves[move] = true
	}
	for _, issue := range report.Issues {
		a.issues[issue.Booking] = issue
	}
	a.checkProcessing()
	a.checkIssues()
	a.checkInstruments()
	a.checkDelays()
	a.checkOutcomes()
}

func (a audit) expect(ok bool, record any) {
	if !ok {
		a.Helper()
		a.Fatalf("this doesn't agree with the rest: %T %+v", record, record)
	}
}

func (a audit) checkProcessing() {
	for _, load := range a.report.Loads {
		machine := a.room.Machines[load.Machine]
		first, last := Washing, Washed
		if machine.Kind == Sterilizer {
			first, last = Sterilizing, Cooling
		}
		for _, tray := range load.Trays {
			a.expect(a.moves[Move{load.Start, tray, first}] && a.moves[Move{load.End, tray, last}], load)
		}
		a.expect(load.End == load.Start+a.room.Programs[load.Program].Minutes, load)
		a.expect(load.Used <= machine.Capacity, load)
		if load.Used*100 >= machine.Capacity*a.room.Policy.FillPercent {
			a.expect(load.Reason != Waited, load)
		}
	}
	for _, job := range a.report.Assemblies {
		shift := a.room.Shifts[job.Shift]
		a.expect(a.moves[Move{job.Start, job.Tray, Assembling}], job)
		a.expect(shift.Start <= job.Start && job.End <= shift.End, job)
	}
}

func (a audit) checkIssues() {
	for _, issue := range a.report.Issues {
		a.expect(a.moves[Move{issue.At, issue.Tray, InUse}], issue)
		a.expect(a.room.Trays[issue.Tray].Recipe == a.room.Bookings[issue.Booking].Recipe, issue)
		a.expect(issue.Load == None || slices.Contains(a.report.Loads[issue.Load].Trays, issue.Tray), issue)

		booking, back := a.room.Bookings[issue.Booking], Dirty
		backAt := issue.At + booking.Minutes
		if booking.Unopened && !slices.ContainsFunc(a.report.Recalls, func(r Recall) bool { return r.Load == issue.Load && r.At < backAt }) {
			back = Ready
		}
		a.expect(a.moves[Move{backAt, issue.Tray, back}], issue)
	}
	for _, recall := range a.report.Recalls {
		for _, tray := range recall.Trays {
			a.expect(slices.Contains(a.report.Loads[recall.Load].Trays, tray), recall)
			a.expect(a.moves[Move{a.recalledAt(recall, tray), tray, Dirty}], recall)
		}
		for _, booking := range recall.UsedBy {
			a.expect(a.issues[booking].Load == recall.Load && a.issues[booking].At < recall.At, recall)
			a.expect(!a.room.Bookings[booking].Unopened, recall)
		}
	}
}

// recalledAt returns when a recall reached a tray, which is on its return if it was out on standby.
func (a audit) recalledAt(recall Recall, tray int) int {
	at := recall.At
	for _, issue := range a.report.Issues {
		if booking := a.room.Bookings[issue.Booking]; booking.Unopened && issue.Tray == tray && issue.Load == recall.Load {
			at = max(at, issue.At+booking.Minutes)
		}
	}
	return at
}

func (a audit) checkInstruments() {
	transfers := map[Transfer]bool{}
	latest := map[int]Place{}
	for _, transfer := range a.report.Transfers {
		transfers[transfer] = true
		latest[transfer.Instrument] = transfer.To
	}
	for instrument, place := range a.report.Places {
		if to, moved := latest[instrument]; moved {
			a.expect(place == to, place)
		} else {
			a.expect(a.room.Trays[place.Tray].Name == a.room.Instruments[instrument].Tray, place)
		}
	}
	for _, b := range a.report.Borrowings {
		a.expect(transfers[Transfer{b.At, b.Instrument, Place{InTray, b.Borrower}}], b)
		a.expect(b.Opened == a.moves[Move{b.At, b.Lender, Dirty}], b)
		a.expect(a.room.Bookings[b.Booking].Recipe == a.room.Trays[b.Borrower].Recipe, b)
		a.expect(a.emptied(b.Origin, b.Borrower, a.room.Instruments[b.Instrument].Tool), b)
	}
}

// emptied reports whether the origin names something that took this tool from this tray.
func (a audit) emptied(origin Origin, tray int, tool string) bool {
	switch origin.Kind {
	case Damaged:
		return a.issues[origin.Booking].Tray == tray && a.room.Bookings[origin.Booking].Damage[0].Tool == tool
	case Lent:
		borrowing := a.report.Borrowings[origin.Borrowing]
		return borrowing.Lender == tray && a.room.Instruments[borrowing.Instrument].Tool == tool
	}
	return false // The hospital's trays all start complete.
}

func (a audit) checkDelays() {
	for _, delay := range a.report.Delays {
		issue, filled := a.issues[delay.Booking]
		a.expect(filled == (delay.Issue != nil) && (!filled || *delay.Issue == issue), delay)
		for _, s := range delay.Setbacks {
			a.expect(a.room.Trays[s.Tray].Recipe == a.room.Bookings[delay.Booking].Recipe, s)
			switch cause := s.Cause.(type) {
			case Lacked:
				a.expect(a.emptied(cause.Origin, s.Tray, cause.Tool), s)
				a.expect(cause.Origin.Kind != Lent || slices.Contains(delay.Borrowings, cause.Origin.Borrowing), delay)
			case Opened:
				borrowing := a.report.Borrowings[cause.Borrowing]
				a.expect(borrowing.At == s.At && borrowing.Lender == s.Tray, s)
				a.expect(slices.Contains(delay.Borrowings, cause.Borrowing), delay)
			case Recalled:
				recall := a.report.Recalls[cause.Recall]
				a.expect(a.recalledAt(recall, s.Tray) == s.At && slices.Contains(recall.Trays, s.Tray), s)
			case IssuedLate:
				a.expect(a.issues[cause.Booking].At == s.At && a.issues[cause.Booking].Tray == s.Tray, s)
			}
		}
	}
}

func (a audit) checkOutcomes() {
	a.expect(len(a.report.Outcomes) == len(a.room.Operations), len(a.report.Outcomes))
	bookings := map[string][]int{}
	for index, booking := range a.room.Bookings {
		bookings[booking.Operation] = append(bookings[booking.Operation], index)
	}
	borrowings := map[int][]int{}
	for _, delay := range a.report.Delays {
		borrowings[delay.Booking] = delay.Borrowings
	}

	var started []int
	for index, outcome := range a.report.Outcomes {
		operation := a.room.Operations[index]
		a.expect(outcome.At <= operation.LatestStart && (!outcome.Cancelled || outcome.At == operation.LatestStart), outcome)
		for _, booking := range bookings[operation.Name] {
			issue, filled := a.issues[booking]
			a.expect(filled != outcome.Cancelled && (!filled || issue.At == outcome.At), outcome)
			a.expect(slices.Equal(borrowings[booking], outcome.Borrowings), outcome)
		}
		for _, wait := range outcome.Waits {
			a.expect((wait.Operation == None) == (len(wait.Recipes) > 0), wait)
			a.expect(wait.Operation == None || a.room.Operations[wait.Operation].Theatre == operation.Theatre, wait)
		}
		if !outcome.Cancelled && operation.Theatre != "" {
			started = append(started, index)
		}
	}

	slices.SortFunc(started, func(x, y int) int { return cmp.Compare(a.report.Outcomes[x].At, a.report.Outcomes[y].At) })
	freeAt := map[string]int{}
	for _, index := range started {
		operation, at := a.room.Operations[index], a.report.Outcomes[index].At
		a.expect(freeAt[operation.Theatre] <= at, operation)
		for _, booking := range bookings[operation.Name] {
			end := at + a.room.Bookings[booking].Minutes + operation.TurnoverMinutes
			freeAt[operation.Theatre] = max(freeAt[operation.Theatre], end)
		}
	}
}

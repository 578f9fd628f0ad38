package trays

import (
	"reflect"
	"testing"
	"time"
)

func planAndAudit(t *testing.T, room Room) *Report {
	t.Helper()
	started := time.Now()
	report := mustPlan(t, room)
	t.Logf("%v for %d issues, %d delays and %d borrowings",
		time.Since(started), len(report.Issues), len(report.Delays), len(report.Borrowings))
	auditReport(t, room, report)
	return report
}

func TestAMonthAtALargeHospital(t *testing.T) {
	for name, machines := range map[string]int{"well equipped": wellEquipped, "overloaded": overloaded} {
		t.Run(name, func(t *testing.T) {
			t.Parallel()
			room := hospital(month, machines)
			report := planAndAudit(t, room)

			onTime := 0
			for _, issue := range report.Issues {
				if issue.At == room.Bookings[issue.Booking].NeededAt {
					onTime++
				}
			}
			expectEqual(t, onTime+len(report.Delays), len(room.Bookings))
			expectEqual(t, len(report.Delays) > len(room.Bookings)/10, machines == overloaded)
		})
	}
}

func TestAMonthWithEveryOperationListed(t *testing.T) {
	for name, room := range map[string]Room{
		"well equipped":             listedMonth(wellEquipped, listing{theatres: 40, slack: 240}),
		"too few theatres":          listedMonth(wellEquipped, listing{theatres: 8, slack: year}),
		"overloaded, no cancelling": listedMonth(overloaded, listing{slack: year}),
	} {
		t.Run(name, func(t *testing.T) {
			t.Parallel()
			expectEqual(t, len(planAndAudit(t, room).Issues) > len(room.Bookings)/2, true)
		})
	}
}

func TestAMonthWithATrayOnStandbyForEachOperation(t *testing.T) {
	room := monthWithStandbyTrays()
	expectEqual(t, len(planAndAudit(t, room).Issues) > len(room.Bookings)/2, true)
}

func TestAMonthWithItsRosterInShortRows(t *testing.T) {
	room := hospital(month, wellEquipped)
	whole := mustPlan(t, room)

	// Every assembly is longer than these rows.
	shifts := room.Shifts
	room.Shifts = nil
	for _, shift := range shifts {
		for start := shift.Start; start < shift.End; start += 10 {
			room.Shifts = append(room.Shifts, Shift{Worker: shift.Worker, Start: start, End: start + 10})
		}
	}
	for i, job := range whole.Assemblies {
		whole.Assemblies[i].Shift = job.Shift*48 + (job.Start-shifts[job.Shift].Start)/10
	}
	expectEqual(t, reflect.DeepEqual(mustPlan(t, room), whole), true)
}

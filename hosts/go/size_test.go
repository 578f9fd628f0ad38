package trays

import (
	"reflect"
	"testing"
	"time"
)

func TestAMonthAtALargeHospital(t *testing.T) {
	for name, machines := range map[string]int{"well equipped": 6, "overloaded": 2} {
		t.Run(name, func(t *testing.T) {
			t.Parallel()
			room := hospital(30, machines)
			started := time.Now()
			report := mustPlan(t, room)
			t.Logf("%v for %d issues, %d delays and %d borrowings",
				time.Since(started), len(report.Issues), len(report.Delays), len(report.Borrowings))

			onTime := 0
			for _, issue := range report.Issues {
				if issue.At == room.Bookings[issue.Booking].NeededAt {
					onTime++
				}
			}
			expectEqual(t, onTime+len(report.Delays), len(room.Bookings))
			expectEqual(t, len(report.Delays) > len(room.Bookings)/10, name == "overloaded")
			auditReport(t, room, report)
		})
	}
}

func TestAMonthWithEveryOperationListed(t *testing.T) {
	for name, c := range map[string]struct{ machines, size, theatres, slack int }{
		"well equipped":             {6, 3, 40, 240},
		"too few theatres":          {6, 3, 8, year},
		"overloaded, no cancelling": {2, 3, 0, year},
	} {
		t.Run(name, func(t *testing.T) {
			t.Parallel()
			room := listOperations(hospital(30, c.machines), c.size, c.theatres, c.slack)
			started := time.Now()
			report := mustPlan(t, room)
			t.Logf("%v for %d issues, %d delays and %d borrowings",
				time.Since(started), len(report.Issues), len(report.Delays), len(report.Borrowings))
			expectEqual(t, len(report.Issues) > len(room.Bookings)/2, true)
			auditReport(t, room, report)
		})
	}
}

func TestAMonthWithATrayOnStandbyForEachOperation(t *testing.T) {
	room := listOperations(hospital(30, 6), 3, 40, 240)
	for index := 0; index < len(room.Bookings); index += 3 {
		room.Bookings[index].Unopened = room.Bookings[index].Damage == nil
	}
	started := time.Now()
	report := mustPlan(t, room)
	t.Logf("%v for %d issues, %d delays and %d borrowings",
		time.Since(started), len(report.Issues), len(report.Delays), len(report.Borrowings))
	expectEqual(t, len(report.Issues) > len(room.Bookings)/2, true)
	auditReport(t, room, report)
}

func TestAMonthWithItsRosterInShortRows(t *testing.T) {
	room := hospital(30, 6)
	whole := mustPlan(t, room)

	// Every assembly is longer than these rows.
	shifts := room.Shifts
	room.Shifts = nil
	for _, shift := range shifts {
		for start := shift.Start; start < shift.End; start += 10 {
			room.Shifts = append(room.Shifts, Shift{shift.Worker, start, start + 10})
		}
	}
	for i, job := range whole.Assemblies {
		whole.Assemblies[i].Shift = job.Shift*48 + (job.Start-shifts[job.Shift].Start)/10
	}
	expectEqual(t, reflect.DeepEqual(mustPlan(t, room), whole), true)
}

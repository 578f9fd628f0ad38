package trays

import (
	"fmt"
	"math/rand"
	"reflect"
	"testing"
	"time"
)

const year = 365 * 1440

// hospital has 1,000 trays of 60 instruments each, and 300 bookings a day. It has `machines`
// washers, as many sterilizers, and twice as many workers on each of two shifts.
func hospital(days, machines int) Room {
	random := rand.New(rand.NewSource(1))
	room := Room{
		Programs: []Program{{"wash", 45}, {"steam", 60}, {"long steam", 75}},
		Policy:   Policy{FillPercent: 75, MaxWaitMinutes: 45, MarginMinutes: 20, MayBorrow: true},
	}
	for n := range machines {
		sterilizer := fmt.Sprint("sterilizer ", n)
		room.Machines = append(room.Machines,
			Machine{fmt.Sprint("washer ", n), Washer, 12, []string{"wash"}},
			Machine{sterilizer, Sterilizer, 16, []string{"steam", "long steam"}})
		for cycle := 1 + n; cycle < days*16; cycle += 50 {
			room.FailedTests = append(room.FailedTests, FailedTest{sterilizer, cycle, 180})
		}
	}
	for n := range 200 {
		recipe := Recipe{fmt.Sprint("recipe ", n), nil, 1 + n%3, "wash", 15 + n%20, room.Programs[1+n%2].Name, 40}
		for range 60 {
			recipe.Tools = append(recipe.Tools, fmt.Sprint("tool ", random.Intn(1+random.Intn(1500))))
		}
		room.Recipes = append(room.Recipes, recipe)
	}
	for n := range 1000 {
		recipe, tray := room.Recipes[n%200], fmt.Sprint("tray ", n)
		room.Trays = append(room.Trays, Tray{tray, recipe.Name, StartsSterile})
		for slot, tool := range recipe.Tools {
			room.Instruments = append(room.Instruments, Instrument{fmt.Sprint(tray, " #", slot), tool, tray})
		}
	}
	for day := range days {
		morning := day*1440 + 6*60
		for n := range 4 * machines {
			start := morning + n%2*480
			room.Shifts = append(room.Shifts, Shift{fmt.Sprint("worker ", n), start, start + 480})
		}
		for range 300 {
			recipe := room.Recipes[random.Intn(200)]
			booking := Booking{"op", recipe.Name, morning + 60 + random.Intn(600), 60 + random.Intn(180), nil, false}
			if random.Intn(10) == 0 {
				booking.Damage = []Damage{{recipe.Tools[random.Intn(60)], 7 * 1440, random.Intn(10) == 0}}
			}
			room.Bookings = append(room.Bookings, booking)
		}
	}
	return room
}

func TestAMonthAtALargeHospital(t *testing.T) {
	for name, machines := range map[string]int{"well equipped": 6, "overloaded": 2} {
		t.Run(name, func(t *testing.T) {
			t.Parallel()
			room := hospital(30, machines)
			started := time.Now()
			report := mustPlan(t, room)
			t.Logf("%v for %d issues, %d delays and %d borrowings",
				time.Since(started), len(report.Issues), len(report.Delays), len(report.Borrowings))

			onTime := 0
			for _, issue := range report.Issues {
				if issue.At == room.Bookings[issue.Booking].NeededAt {
					onTime++
				}
			}
			expectEqual(t, onTime+len(report.Delays), len(room.Bookings))
			expectEqual(t, len(report.Delays) > len(room.Bookings)/10, name == "overloaded")
			auditReport(t, room, report)
		})
	}
}

// listOperations gathers each `size` bookings into an operation, which may start up to `slack`
// minutes late, and deals the operations out to the theatres, if there are any.
func listOperations(room Room, size, theatres, slack int) Room {
	for index := range room.Bookings {
		booking := &room.Bookings[index]
		booking.Operation = fmt.Sprint("op ", index/size)
		booking.NeededAt = room.Bookings[index-index%size].NeededAt
		if index%size == 0 {
			operation := Operation{booking.Operation, booking.NeededAt + slack, "", 20}
			if theatres > 0 {
				operation.Theatre = fmt.Sprint("theatre ", index/size%theatres)
			}
			room.Operations = append(room.Operations, operation)
		}
	}
	return room
}

func TestAMonthWithEveryOperationListed(t *testing.T) {
	for name, c := range map[string]struct{ machines, size, theatres, slack int }{
		"well equipped":             {6, 3, 40, 240},
		"too few theatres":          {6, 3, 8, year},
		"overloaded, no cancelling": {2, 3, 0, year},
	} {
		t.Run(name, func(t *testing.T) {
			t.Parallel()
			room := listOperations(hospital(30, c.machines), c.size, c.theatres, c.slack)
			started := time.Now()
			report := mustPlan(t, room)
			t.Logf("%v for %d issues, %d delays and %d borrowings",
				time.Since(started), len(report.Issues), len(report.Delays), len(report.Borrowings))
			expectEqual(t, len(report.Issues) > len(room.Bookings)/2, true)
			auditReport(t, room, report)
		})
	}
}

func TestAMonthWithATrayOnStandbyForEachOperation(t *testing.T) {
	room := listOperations(hospital(30, 6), 3, 40, 240)
	for index := 0; index < len(room.Bookings); index += 3 {
		room.Bookings[index].Unopened = room.Bookings[index].Damage == nil
	}
	started := time.Now()
	report := mustPlan(t, room)
	t.Logf("%v for %d issues, %d delays and %d borrowings",
		time.Since(started), len(report.Issues), len(report.Delays), len(report.Borrowings))
	expectEqual(t, len(report.Issues) > len(room.Bookings)/2, true)
	auditReport(t, room, report)
}

func TestAMonthWithItsRosterInShortRows(t *testing.T) {
	room := hospital(30, 6)
	whole := mustPlan(t, room)

	// Every assembly is longer than these rows.
	shifts := room.Shifts
	room.Shifts = nil
	for _, shift := range shifts {
		for start := shift.Start; start < shift.End; start += 10 {
			room.Shifts = append(room.Shifts, Shift{shift.Worker, start, start + 10})
		}
	}
	for i, job := range whole.Assemblies {
		whole.Assemblies[i].Shift = job.Shift*48 + (job.Start-shifts[job.Shift].Start)/10
	}
	expectEqual(t, reflect.DeepEqual(mustPlan(t, room), whole), true)
}

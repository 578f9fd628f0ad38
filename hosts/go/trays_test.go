package trays

import (
	"errors"
	"reflect"
	"sync"
	"testing"
)

// smallRoom has one dirty hip tray, which is needed at minute 200.
func smallRoom() Room {
	return Room{
		Programs: []Program{{"steam", 40}, {"wash", 30}},
		Machines: []Machine{{"W", Washer, 4, []string{"wash"}}, {"S", Sterilizer, 4, []string{"steam"}}},
		Recipes: []Recipe{
			{"hip", []string{"clamp", "saw"}, 2, "wash", 10, "steam", 20},
			{"knee", []string{"clamp"}, 1, "wash", 10, "steam", 20},
		},
		Trays:       []Tray{{"hip 1", "hip", StartsDirty}},
		Instruments: []Instrument{{"c1", "clamp", "hip 1"}, {"s1", "saw", "hip 1"}},
		Shifts:      []Shift{{"Bo", 2000, 2001}, {"Ann", 5, 1000}},
		Bookings:    []Booking{{"op", "hip", 200, 1900, nil, false}},
	}
}

func mustPlan(t *testing.T, room Room) *Report {
	t.Helper()
	report, err := Plan(room)
	if err != nil {
		t.Fatal(err)
	}
	return report
}

func expectEqual[T any](t *testing.T, got, want T) {
	t.Helper()
	if !reflect.DeepEqual(got, want) {
		t.Errorf("got  %+v\nwant %+v", got, want)
	}
}

func TestATrayGoesRound(t *testing.T) {
	room := smallRoom()
	room.Policy = Policy{FillPercent: 75, MaxWaitMinutes: 60, MarginMinutes: 3}
	report := mustPlan(t, room)
	expectEqual(t, report.Moves, []Move{
		{0, 0, Dirty}, {60, 0, Washing}, {90, 0, Washed}, {90, 0, Assembling}, {100, 0, Packed},
		{137, 0, Sterilizing}, {177, 0, Cooling}, {197, 0, Ready}, {200, 0, InUse}, {2100, 0, Dirty},
	})
	expectEqual(t, report.Loads, []Load{{0, 1, 60, 90, []int{0}, 2, Waited}, {1, 0, 137, 177, []int{0}, 2, Deadline}})
	expectEqual(t, report.Assemblies, []Assembly{{0, 1, 90, 100}})
	expectEqual(t, report.Issues, []Issue{{0, 0, 200, 1}})
}

func TestATrayStartsInItsCondition(t *testing.T) {
	for condition, stage := range map[Condition]Stage{StartsDirty: Dirty, StartsWashed: Washed, StartsSterile: Ready} {
		room := smallRoom()
		room.Trays[0].Condition = condition
		expectEqual(t, mustPlan(t, room).Moves[0], Move{0, 0, stage})
	}
}

func TestDamagedInstrumentsAreRepairedOrLost(t *testing.T) {
	room := smallRoom()
	room.Bookings[0].Damage = []Damage{{Tool: "saw", RepairMinutes: 7}, {Tool: "clamp", Lost: true}}
	report := mustPlan(t, room)
	expectEqual(t, report.Transfers, []Transfer{
		{2100, 1, Place{InRepair, None}}, {2100, 0, Place{Lost, None}}, {2107, 1, Place{Spare, None}},
	})
	expectEqual(t, report.Places, []Place{{Lost, None}, {Spare, None}})
}

// roomShortOfAClamp has two trays that have to share one clamp.
func roomShortOfAClamp() Room {
	room := smallRoom()
	room.Policy.MayBorrow = true
	room.Trays = append(room.Trays, Tray{"knee 1", "knee", StartsSterile})
	room.Instruments = []Instrument{{"s1", "saw", "hip 1"}, {"c1", "clamp", "knee 1"}}
	room.Bookings = []Booking{{"op 1", "hip", 200, 60, nil, false}, {"op 2", "knee", 300, 60, nil, false}}
	return room
}

func TestABorrowingNamesTheOneBehindIt(t *testing.T) {
	report := mustPlan(t, roomShortOfAClamp())
	expectEqual(t, report.Borrowings, []Borrowing{
		{130, 1, 1, 0, 0, true, Origin{MissingAtStart, None, None}},
		{290, 1, 0, 1, 1, false, Origin{Lent, None, 0}},
	})
	expectEqual(t, report.Places, []Place{{InTray, 0}, {InTray, 1}})
}

func TestAFailedTestRecallsItsLoad(t *testing.T) {
	room := smallRoom()
	room.FailedTests = []FailedTest{{"S", 1, 5}, {"S", 2, 100}}
	expectEqual(t, mustPlan(t, room).Recalls, []Recall{{90, 1, []int{0}, nil}, {270, 3, nil, []int{0}}})
}

func TestDelaysCarryTheirCauses(t *testing.T) {
	room := roomShortOfAClamp()
	room.Bookings[1].Damage = []Damage{{Tool: "clamp", Lost: true}}
	room.Bookings = append(room.Bookings, Booking{"op 3", "knee", 500, 60, nil, false})
	room.FailedTests = []FailedTest{{"S", 2, 0}}
	expectEqual(t, mustPlan(t, room).Delays, []Delay{
		{1, &Issue{1, 1, 440, 6}, []Setback{
			{130, 1, Opened{0}}, {160, 1, Lacked{"clamp", Origin{Lent, None, 0}}}, {340, 1, Recalled{0}},
		}, []int{0}},
		{2, nil, []Setback{
			{440, 1, IssuedLate{1}}, {530, 1, Lacked{"clamp", Origin{Damaged, 1, None}}},
		}, []int{0}},
	})
}

func TestOperationsWaitForTheirTraysAndTheirTheatre(t *testing.T) {
	room := roomShortOfAClamp()
	room.Bookings = append(room.Bookings, Booking{"op 3", "hip", 400, 60, nil, false})
	room.Operations = []Operation{{"op 3", 440, "1", 0}, {"op 2", 1000, "1", 15}, {"op 1", 200, "", 0}}
	expectEqual(t, mustPlan(t, room).Outcomes, []Outcome{
		{440, true, []Wait{{400, 435, 1, nil}, {435, 441, None, []int{0}}}, []int{0, 1}},
		{360, false, []Wait{{300, 360, None, []int{1}}}, []int{0}},
		{200, false, nil, nil},
	})
}

func TestAnUnopenedTrayGoesBackOnTheShelf(t *testing.T) {
	room := smallRoom()
	room.Bookings = []Booking{{"op 1", "hip", 200, 60, nil, true}, {"op 2", "hip", 260, 60, nil, false}}
	report := mustPlan(t, room)
	expectEqual(t, report.Moves[8:12], []Move{{200, 0, InUse}, {260, 0, Ready}, {260, 0, InUse}, {320, 0, Dirty}})
	expectEqual(t, report.Issues, []Issue{{0, 0, 200, 1}, {1, 0, 260, 1}})

	// Its load's test fails while it's out.
	room.FailedTests = []FailedTest{{"S", 1, 145}}
	report = mustPlan(t, room)
	expectEqual(t, report.Recalls, []Recall{{230, 1, []int{0}, nil}})
	expectEqual(t, report.Delays, []Delay{{1, &Issue{1, 0, 360, 3}, []Setback{{260, 0, Recalled{0}}}, nil}})
}

func TestAnUnopenedTrayCannotBeDamaged(t *testing.T) {
	for _, damage := range []Damage{{Tool: "clamp", RepairMinutes: 30}, {Tool: "clamp", Lost: true}} {
		room := smallRoom()
		room.Bookings = append(room.Bookings, Booking{"op 2", "hip", 0, 60, []Damage{damage}, true})
		_, err := Plan(room)
		expectEqual[error](t, err, &InvalidError{"bookings", 1, "it's marked unopened but has damage"})
	}
}

func TestAnEmptyRoomGivesAnEmptyReport(t *testing.T) {
	expectEqual(t, mustPlan(t, Room{}), &Report{})
}

func TestAnInvalidRoomNamesItsRecord(t *testing.T) {
	room := smallRoom()
	room.Instruments[1].Tray = "höft"
	_, err := Plan(room)
	var invalid *InvalidError
	if !errors.As(err, &invalid) {
		t.Fatalf("got %v", err)
	}
	expectEqual(t, *invalid, InvalidError{"instruments", 1, `there's no tray "höft"`})
}

func TestANameInLatin1NamesItsRecord(t *testing.T) {
	room := smallRoom()
	room.Instruments[1].Name = "s\xe5g"
	_, err := Plan(room)
	expectEqual[error](t, err, &InvalidError{"instruments", 1, `"s\xe5g" isn't valid UTF-8`})
}

// Go allows any bytes in a string and any number in a kind. This spoils each such field in turn.
func TestEveryMalformedValueNamesItsRecord(t *testing.T) {
	room := roomShortOfAClamp()
	room.Bookings[1].Damage = []Damage{{Tool: "clamp"}}
	room.FailedTests = []FailedTest{{"S", 1, 0}, {"S", 2, 0}}
	room.Operations = []Operation{{"op 1", 1000, "", 0}, {"op 2", 1000, "1", 0}}
	lists := map[string]any{
		"programs": room.Programs, "machines": room.Machines, "recipes": room.Recipes,
		"trays": room.Trays, "instruments": room.Instruments, "shifts": room.Shifts,
		"bookings": room.Bookings, "operations": room.Operations, "failed tests": room.FailedTests,
	}
	for list, records := range lists {
		for position, record := range reflect.ValueOf(records).Seq2() {
			spoilEach(record, func() {
				_, err := Plan(room)
				var invalid *InvalidError
				if !errors.As(err, &invalid) || invalid.List != list || invalid.Position != int(position.Int()) {
					t.Errorf("%s[%v]: got %v", list, position, err)
				}
			})
		}
	}
	mustPlan(t, room)
}

// spoilEach calls check once for each string and kind within a value, while that one is malformed.
func spoilEach(value reflect.Value, check func()) {
	switch value.Kind() {
	case reflect.Struct:
		for i := range value.NumField() {
			spoilEach(value.Field(i), check)
		}
	case reflect.Slice:
		for i := range value.Len() {
			spoilEach(value.Index(i), check)
		}
	case reflect.String:
		defer value.SetString(value.String())
		value.SetString("\xff")
		check()
	case reflect.Uint8:
		defer value.SetUint(value.Uint())
		value.SetUint(7)
		check()
	}
}

func TestGoroutinesCanPlanOneRoomAtOnce(t *testing.T) {
	room := smallRoom()
	want := mustPlan(t, room)
	var group sync.WaitGroup
	for range 16 {
		group.Add(1)
		go func() {
			defer group.Done()
			for range 50 {
				got, err := Plan(room)
				expectEqual(t, err, nil)
				expectEqual(t, got, want)
			}
		}()
	}
	group.Wait()
}

package trays

import (
	"fmt"
	"math/rand"
	"slices"
	"syscall"
	"testing"
	"time"
)

// timeToPlan counts the processor's time, which a busy machine changes less than the clock's.
func timeToPlan(t *testing.T, room Room) time.Duration {
	used := func() time.Duration {
		var usage syscall.Rusage
		if err := syscall.Getrusage(syscall.RUSAGE_SELF, &usage); err != nil {
			t.Fatal(err)
		}
		return time.Duration(usage.Utime.Nano() + usage.Stime.Nano())
	}
	before := used()
	mustPlan(t, room)
	return used() - before
}

// A yardstick is a room without extra trays, and how long it last took to plan.
type yardstick struct {
	room Room
	took time.Duration
}

// expectWithin times both rooms again after a near miss, as the machine's speed may have changed.
func (plain *yardstick) expectWithin(t *testing.T, times float64, room Room) {
	t.Helper()
	for try := 1; ; try++ {
		if plain.took == 0 || try > 1 {
			plain.took = timeToPlan(t, plain.room)
		}
		ratio := float64(timeToPlan(t, room)) / float64(plain.took)
		t.Logf("%.1f times %v", ratio, plain.took)
		if ratio <= times {
			return
		}
		if try == 3 || ratio > 2*times {
			t.Fatalf("it should take at most %v times as long", times)
		}
	}
}

func forceps(count int) []string { return slices.Repeat([]string{"forceps"}, count) }

// addInstruments adds spares if the tray is "".
func addInstruments(room *Room, tray string, tools []string) {
	for _, tool := range tools {
		room.Instruments = append(room.Instruments, Instrument{fmt.Sprint("#", len(room.Instruments)), tool, tray})
	}
}

func addTray(room *Room, recipe string, condition Condition, tools []string) {
	name := fmt.Sprint("tray ", len(room.Trays))
	room.Trays = append(room.Trays, Tray{name, recipe, condition})
	addInstruments(room, name, tools)
}

func addRecipe(room *Room, name string, tools []string) {
	room.Recipes = append(room.Recipes, Recipe{name, tools, 1, "wash", 15, "steam", 40})
}

// hospitalWithForceps has 12 more instruments in each tray, all of one tool.
func hospitalWithForceps(days int) Room {
	room := hospital(days, 6)
	for i := range room.Recipes {
		room.Recipes[i].Tools = append(forceps(12), room.Recipes[i].Tools...)
	}
	for _, tray := range room.Trays {
		addInstruments(&room, tray.Name, forceps(12))
	}
	return room
}

func monthWithRetiredTrays() Room {
	room := hospitalWithForceps(30)
	addRecipe(&room, "old", append(forceps(6), "drill"))
	for range 100 {
		addTray(&room, "old", StartsWashed, nil)
	}
	addInstruments(&room, "", forceps(20))
	return room
}

func TestRetiredTraysAndAFewSparesAddLittleTime(t *testing.T) {
	plain := yardstick{room: hospitalWithForceps(30)}
	plain.expectWithin(t, 3, monthWithRetiredTrays())
}

// monthWithGaps draws 40 of each recipe's 60 tools from 10 common ones, leaves out some of the
// trays' instruments, and has spares of each common tool.
func monthWithGaps(recipes, percentMissing, spares int) Room {
	random := rand.New(rand.NewSource(2))
	room := hospital(30, 6)
	room.Recipes, room.Trays, room.Instruments = room.Recipes[:recipes], nil, nil
	for _, recipe := range room.Recipes {
		for slot := range 40 {
			recipe.Tools[slot] = fmt.Sprint("common ", random.Intn(10))
		}
	}
	for n := range 1000 {
		recipe, condition := room.Recipes[n%recipes], StartsSterile
		tools := slices.DeleteFunc(slices.Clone(recipe.Tools), func(string) bool { return random.Intn(100) < percentMissing })
		if len(tools) < len(recipe.Tools) {
			condition = StartsWashed
		}
		addTray(&room, recipe.Name, condition, tools)
	}
	for n := range 10 {
		addInstruments(&room, "", slices.Repeat([]string{fmt.Sprint("common ", n)}, spares))
	}
	for i := range room.Bookings {
		recipe := room.Recipes[random.Intn(recipes)]
		room.Bookings[i].Recipe = recipe.Name
		for k := range room.Bookings[i].Damage {
			room.Bookings[i].Damage[k].Tool = recipe.Tools[random.Intn(60)]
		}
	}
	return room
}

// These have no exact target, but should take seconds.
func TestAMonthWithMostOfItsTraysIncompleteTakesSeconds(t *testing.T) {
	plain := yardstick{room: hospital(30, 6)}
	plain.expectWithin(t, 10, monthWithGaps(40, 10, 600))

	room := monthWithGaps(200, 5, 400)
	room.Policy.MayBorrow = false
	plain.expectWithin(t, 10, room)
}

func monthWithDrillsInRepair() Room {
	room := hospitalWithForceps(30)
	for n := range 5 {
		name := fmt.Sprint("drill ", n)
		tools := append(forceps(12), name)
		addRecipe(&room, name, tools)
		addTray(&room, name, StartsSterile, tools)
		addTray(&room, name, StartsWashed, nil)
		room.Bookings = append(room.Bookings, Booking{"", name, 500, 60, []Damage{{name, 28 * 1440, false}}, false},
			Booking{"", name, 2000, 60, nil, false}, Booking{"", name, 3500, 60, nil, false})
	}
	return room
}

func TestDrillsInRepairAddLittleTime(t *testing.T) {
	plain := yardstick{room: hospitalWithForceps(30)}
	plain.expectWithin(t, 3, monthWithDrillsInRepair())
}

func monthWithEmptyTrays() Room {
	room := hospital(30, 6)
	for _, recipe := range room.Recipes[:100] {
		addTray(&room, recipe.Name, StartsWashed, nil)
	}
	return room
}

func TestEmptyTraysAddLittleTime(t *testing.T) {
	for _, mayBorrow := range []bool{true, false} {
		t.Run(fmt.Sprint("borrowing ", mayBorrow), func(t *testing.T) {
			plain, room := yardstick{room: hospital(30, 6)}, monthWithEmptyTrays()
			plain.room.Policy.MayBorrow, room.Policy.MayBorrow = mayBorrow, mayBorrow
			plain.expectWithin(t, 3, room)
		})
	}
}

// Each of these keeps a drill from every tray that's booked after minute 0, for at least a year.
var reasonsForNoDrill = []struct {
	name  string
	apply func(room *Room)
}{
	{"not owned", func(room *Room) {}},
	{"lost", func(room *Room) { sendOut(room, "drill", 60, Damage{"drill", 0, true}) }},
	{"in repair", func(room *Room) { sendOut(room, "drill", 60, Damage{"drill", year, false}) }},
	{"in use", func(room *Room) { sendOut(room, "drill", year) }},
	{"in a tray that's needed sooner", func(room *Room) { addStuckTray(room, []string{"drill"}) }},
	{"left for a tray that's needed sooner", func(room *Room) {
		addStuckTray(room, nil)
		addInstruments(room, "", []string{"drill"})
	}},
}

// sendOut adds a tray of one tool, which is issued at 0.
func sendOut(room *Room, tool string, minutes int, damage ...Damage) {
	addRecipe(room, tool, []string{tool})
	addTray(room, tool, StartsSterile, []string{tool})
	room.Bookings = append(room.Bookings, Booking{"", tool, 0, minutes, damage, false})
}

// addStuckTray adds a tray that's needed at 0, and calls for a drill and for a bit that's in use.
func addStuckTray(room *Room, holds []string) {
	sendOut(room, "bit", year)
	addRecipe(room, "stuck", []string{"drill", "bit"})
	addTray(room, "stuck", StartsWashed, holds)
	room.Bookings = append(room.Bookings, Booking{"", "stuck", 0, 60, nil, false})
}

// An extraStock describes 100 washed trays, each of which lacks a drill.
type extraStock struct {
	recipes     int // Each is one of the hospital's, and then a drill.
	lacks       int // How many of its other tools each tray lacks.
	neededAt    int // Each tray has a booking for then, unless it's 0.
	spares      int // Of each of the hospital's tools.
	listedFirst bool
}

func (extra extraStock) addTo(room *Room) {
	tools := map[string]bool{}
	for n, recipe := range room.Recipes[:extra.recipes] {
		addRecipe(room, fmt.Sprint("extra ", n), append(slices.Clone(recipe.Tools), "drill"))
		for _, tool := range recipe.Tools {
			if !tools[tool] {
				addInstruments(room, "", slices.Repeat([]string{tool}, extra.spares))
			}
			tools[tool] = true
		}
	}
	others := len(room.Trays)
	for n := range 100 {
		name := fmt.Sprint("extra ", n%extra.recipes)
		addTray(room, name, StartsWashed, room.Recipes[n%extra.recipes].Tools[extra.lacks:])
		if extra.neededAt > 0 {
			room.Bookings = append(room.Bookings, Booking{"", name, extra.neededAt + n, 60, nil, false})
		}
	}
	if extra.listedFirst {
		room.Trays = slices.Concat(room.Trays[others:], room.Trays[:others])
	}
}

// It plans five days, so that it can afford many kinds of stock: two that are costly, and one drawn.
func TestIncompleteTraysAddLittleTimeWhateverKeepsThemSo(t *testing.T) {
	const days = 5
	random := rand.New(rand.NewSource(3))
	draw := func(choices ...int) int { return choices[random.Intn(len(choices))] }
	for _, mayBorrow := range []bool{true, false} {
		plain := yardstick{room: hospitalWithForceps(days)}
		plain.room.Policy.MayBorrow = mayBorrow
		for _, reason := range reasonsForNoDrill {
			for _, extra := range []extraStock{
				{recipes: 100, lacks: 72, neededAt: 500, listedFirst: true},
				{recipes: 100, lacks: 72, neededAt: days * 1440, spares: 20},
				{draw(1, 10, 100), draw(0, 6, 72), draw(0, 500, days*1440), draw(0, 20), draw(0, 1) == 1},
			} {
				t.Run(fmt.Sprintf("%s, borrowing %v, %+v", reason.name, mayBorrow, extra), func(t *testing.T) {
					room := hospitalWithForceps(days)
					room.Policy.MayBorrow = mayBorrow
					extra.addTo(&room)
					reason.apply(&room)
					plain.expectWithin(t, 3, room)
				})
			}
		}
	}
}

// The extra trays come first among the holders of each common tool, but are mostly needed too soon
// to lend to one another.
func TestHalfEmptyTraysAddLittleTimeWhereMostToolsAreCommon(t *testing.T) {
	plain, room := yardstick{room: monthWithGaps(200, 0, 0)}, monthWithGaps(200, 0, 0)
	extraStock{recipes: 40, lacks: 20, neededAt: 500, listedFirst: true}.addTo(&room)
	sendOut(&room, "drill", year)
	plain.expectWithin(t, 3, room)
}

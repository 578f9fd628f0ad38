package trays

// This file builds the large rooms that size_test.go audits and speed_test.go times.

import (
	"fmt"
	"math/rand"
	"slices"
)

const year = 365 * 1440

// hospital has 1,000 trays of 60 instruments each, and 300 bookings a day. It has `machines`
// washers, as many sterilizers, and twice as many workers on each of two shifts.
func hospital(days, machines int) Room {
	random := rand.New(rand.NewSource(1))
	room := Room{
		Programs: []Program{{"wash", 45}, {"steam", 60}, {"long steam", 75}},
		Policy:   Policy{FillPercent: 75, MaxWaitMinutes: 45, MarginMinutes: 20, MayBorrow: true},
	}
	for n := range machines {
		sterilizer := fmt.Sprint("sterilizer ", n)
		room.Machines = append(room.Machines,
			Machine{fmt.Sprint("washer ", n), Washer, 12, []string{"wash"}},
			Machine{sterilizer, Sterilizer, 16, []string{"steam", "long steam"}})
		for cycle := 1 + n; cycle < days*16; cycle += 50 {
			room.FailedTests = append(room.FailedTests, FailedTest{sterilizer, cycle, 180})
		}
	}
	for n := range 200 {
		recipe := Recipe{fmt.Sprint("recipe ", n), nil, 1 + n%3, "wash", 15 + n%20, room.Programs[1+n%2].Name, 40}
		for range 60 {
			recipe.Tools = append(recipe.Tools, fmt.Sprint("tool ", random.Intn(1+random.Intn(1500))))
		}
		room.Recipes = append(room.Recipes, recipe)
	}
	for n := range 1000 {
		recipe, tray := room.Recipes[n%200], fmt.Sprint("tray ", n)
		room.Trays = append(room.Trays, Tray{tray, recipe.Name, StartsSterile})
		for slot, tool := range recipe.Tools {
			room.Instruments = append(room.Instruments, Instrument{fmt.Sprint(tray, " #", slot), tool, tray})
		}
	}
	for day := range days {
		morning := day*1440 + 6*60
		for n := range 4 * machines {
			start := morning + n%2*480
			room.Shifts = append(room.Shifts, Shift{fmt.Sprint("worker ", n), start, start + 480})
		}
		for range 300 {
			recipe := room.Recipes[random.Intn(200)]
			booking := Booking{"op", recipe.Name, morning + 60 + random.Intn(600), 60 + random.Intn(180), nil, false}
			if random.Intn(10) == 0 {
				booking.Damage = []Damage{{recipe.Tools[random.Intn(60)], 7 * 1440, random.Intn(10) == 0}}
			}
			room.Bookings = append(room.Bookings, booking)
		}
	}
	return room
}

// listOperations gathers each `size` bookings into an operation, which may start up to `slack`
// minutes late, and deals the operations out to the theatres, if there are any.
func listOperations(room Room, size, theatres, slack int) Room {
	for index := range room.Bookings {
		booking := &room.Bookings[index]
		booking.Operation = fmt.Sprint("op ", index/size)
		booking.NeededAt = room.Bookings[index-index%size].NeededAt
		if index%size == 0 {
			operation := Operation{booking.Operation, booking.NeededAt + slack, "", 20}
			if theatres > 0 {
				operation.Theatre = fmt.Sprint("theatre ", index/size%theatres)
			}
			room.Operations = append(room.Operations, operation)
		}
	}
	return room
}

func forceps(count int) []string { return slices.Repeat([]string{"forceps"}, count) }

// addInstruments adds spares if the tray is "".
func addInstruments(room *Room, tray string, tools []string) {
	for _, tool := range tools {
		room.Instruments = append(room.Instruments, Instrument{fmt.Sprint("#", len(room.Instruments)), tool, tray})
	}
}

func addTray(room *Room, recipe string, condition Condition, tools []string) {
	name := fmt.Sprint("tray ", len(room.Trays))
	room.Trays = append(room.Trays, Tray{name, recipe, condition})
	addInstruments(room, name, tools)
}

func addRecipe(room *Room, name string, tools []string) {
	room.Recipes = append(room.Recipes, Recipe{name, tools, 1, "wash", 15, "steam", 40})
}

// hospitalWithForceps has 12 more instruments in each tray, all of one tool.
func hospitalWithForceps(days int) Room {
	room := hospital(days, 6)
	for i := range room.Recipes {
		room.Recipes[i].Tools = append(forceps(12), room.Recipes[i].Tools...)
	}
	for _, tray := range room.Trays {
		addInstruments(&room, tray.Name, forceps(12))
	}
	return room
}

func monthWithRetiredTrays() Room {
	room := hospitalWithForceps(30)
	addRecipe(&room, "old", append(forceps(6), "drill"))
	for range 100 {
		addTray(&room, "old", StartsWashed, nil)
	}
	addInstruments(&room, "", forceps(20))
	return room
}

// monthWithGaps draws 40 of each recipe's 60 tools from 10 common ones, leaves out some of the
// trays' instruments, and has spares of each common tool.
func monthWithGaps(recipes, percentMissing, spares int) Room {
	random := rand.New(rand.NewSource(2))
	room := hospital(30, 6)
	room.Recipes, room.Trays, room.Instruments = room.Recipes[:recipes], nil, nil
	for _, recipe := range room.Recipes {
		for slot := range 40 {
			recipe.Tools[slot] = fmt.Sprint("common ", random.Intn(10))
		}
	}
	for n := range 1000 {
		recipe, condition := room.Recipes[n%recipes], StartsSterile
		tools := slices.DeleteFunc(slices.Clone(recipe.Tools), func(string) bool { return random.Intn(100) < percentMissing })
		if len(tools) < len(recipe.Tools) {
			condition = StartsWashed
		}
		addTray(&room, recipe.Name, condition, tools)
	}
	for n := range 10 {
		addInstruments(&room, "", slices.Repeat([]string{fmt.Sprint("common ", n)}, spares))
	}
	for i := range room.Bookings {
		recipe := room.Recipes[random.Intn(recipes)]
		room.Bookings[i].Recipe = recipe.Name
		for k := range room.Bookings[i].Damage {
			room.Bookings[i].Damage[k].Tool = recipe.Tools[random.Intn(60)]
		}
	}
	return room
}

func monthWithDrillsInRepair() Room {
	room := hospitalWithForceps(30)
	for n := range 5 {
		name := fmt.Sprint("drill ", n)
		tools := append(forceps(12), name)
		addRecipe(&room, name, tools)
		addTray(&room, name, StartsSterile, tools)
		addTray(&room, name, StartsWashed, nil)
		room.Bookings = append(room.Bookings, Booking{"", name, 500, 60, []Damage{{name, 28 * 1440, false}}, false},
			Booking{"", name, 2000, 60, nil, false}, Booking{"", name, 3500, 60, nil, false})
	}
	return room
}

func monthWithEmptyTrays() Room {
	room := hospital(30, 6)
	for _, recipe := range room.Recipes[:100] {
		addTray(&room, recipe.Name, StartsWashed, nil)
	}
	return room
}

// Each of these keeps a drill from every tray that's booked after minute 0, for at least a year.
var reasonsForNoDrill = []struct {
	name  string
	apply func(room *Room)
}{
	{"not owned", func(room *Room) {}},
	{"lost", func(room *Room) { sendOut(room, "drill", 60, Damage{"drill", 0, true}) }},
	{"in repair", func(room *Room) { sendOut(room, "drill", 60, Damage{"drill", year, false}) }},
	{"in use", func(room *Room) { sendOut(room, "drill", year) }},
	{"in a tray that's needed sooner", func(room *Room) { addStuckTray(room, []string{"drill"}) }},
	{"left for a tray that's needed sooner", func(room *Room) {
		addStuckTray(room, nil)
		addInstruments(room, "", []string{"drill"})
	}},
}

// sendOut adds a tray of one tool, which is issued at 0.
func sendOut(room *Room, tool string, minutes int, damage ...Damage) {
	addRecipe(room, tool, []string{tool})
	addTray(room, tool, StartsSterile, []string{tool})
	room.Bookings = append(room.Bookings, Booking{"", tool, 0, minutes, damage, false})
}

// addStuckTray adds a tray that's needed at 0, and calls for a drill and for a bit that's in use.
func addStuckTray(room *Room, holds []string) {
	sendOut(room, "bit", year)
	addRecipe(room, "stuck", []string{"drill", "bit"})
	addTray(room, "stuck", StartsWashed, holds)
	room.Bookings = append(room.Bookings, Booking{"", "stuck", 0, 60, nil, false})
}

// An extraStock describes 100 washed trays, each of which lacks a drill.
type extraStock struct {
	recipes     int // Each is one of the hospital's, and then a drill.
	lacks       int // How many of its other tools each tray lacks.
	neededAt    int // Each tray has a booking for then, unless it's 0.
	spares      int // Of each of the hospital's tools.
	listedFirst bool
}

func (extra extraStock) addTo(room *Room) {
	tools := map[string]bool{}
	for n, recipe := range room.Recipes[:extra.recipes] {
		addRecipe(room, fmt.Sprint("extra ", n), append(slices.Clone(recipe.Tools), "drill"))
		for _, tool := range recipe.Tools {
			if !tools[tool] {
				addInstruments(room, "", slices.Repeat([]string{tool}, extra.spares))
			}
			tools[tool] = true
		}
	}
	others := len(room.Trays)
	for n := range 100 {
		name := fmt.Sprint("extra ", n%extra.recipes)
		addTray(room, name, StartsWashed, room.Recipes[n%extra.recipes].Tools[extra.lacks:])
		if extra.neededAt > 0 {
			room.Bookings = append(room.Bookings, Booking{"", name, extra.neededAt + n, 60, nil, false})
		}
	}
	if extra.listedFirst {
		room.Trays = slices.Concat(room.Trays[others:], room.Trays[:others])
	}
}

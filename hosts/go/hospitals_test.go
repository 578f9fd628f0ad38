package trays

// This file builds the large rooms that size_test.go audits and speed_test.go times.

import (
	"fmt"
	"math/rand"
	"slices"
)

const (
	month = 30         // In days.
	year  = 365 * 1440 // In minutes.
)

// The numbers of machines that make a hospital so.
const (
	wellEquipped = 6
	overloaded   = 2
)

// hospital has 1,000 trays of 60 instruments each, and 300 bookings a day. It has `machines`
// washers, as many sterilizers, and twice as many workers on each of two shifts.
func hospital(days, machines int) Room {
	random := rand.New(rand.NewSource(1))
	room := Room{
		Programs: []Program{{Name: "wash", Minutes: 45}, {Name: "steam", Minutes: 60}, {Name: "long steam", Minutes: 75}},
		Policy:   Policy{FillPercent: 75, MaxWaitMinutes: 45, MarginMinutes: 20, MayBorrow: true},
	}
	for n := range machines {
		sterilizer := fmt.Sprint("sterilizer ", n)
		room.Machines = append(room.Machines,
			Machine{Name: fmt.Sprint("washer ", n), Kind: Washer, Capacity: 12, Programs: []string{"wash"}},
			Machine{Name: sterilizer, Kind: Sterilizer, Capacity: 16, Programs: []string{"steam", "long steam"}})
		for cycle := 1 + n; cycle < days*16; cycle += 50 {
			room.FailedTests = append(room.FailedTests, FailedTest{Sterilizer: sterilizer, Cycle: cycle, ReadAfterMinutes: 180})
		}
	}
	for n := range 200 {
		recipe := Recipe{
			Name: fmt.Sprint("recipe ", n), Size: 1 + n%3, WashProgram: "wash", AssemblyMinutes: 15 + n%20,
			SterilizeProgram: room.Programs[1+n%2].Name, CoolingMinutes: 40,
		}
		for range 60 {
			recipe.Tools = append(recipe.Tools, fmt.Sprint("tool ", random.Intn(1+random.Intn(1500))))
		}
		room.Recipes = append(room.Recipes, recipe)
	}
	for n := range 1000 {
		recipe, tray := room.Recipes[n%200], fmt.Sprint("tray ", n)
		room.Trays = append(room.Trays, Tray{Name: tray, Recipe: recipe.Name, Condition: StartsSterile})
		for slot, tool := range recipe.Tools {
			room.Instruments = append(room.Instruments, Instrument{Name: fmt.Sprint(tray, " #", slot), Tool: tool, Tray: tray})
		}
	}
	for day := range days {
		morning := day*1440 + 6*60
		for n := range 4 * machines {
			start := morning + n%2*480
			room.Shifts = append(room.Shifts, Shift{Worker: fmt.Sprint("worker ", n), Start: start, End: start + 480})
		}
		for range 300 {
			recipe := room.Recipes[random.Intn(200)]
			booking := Booking{
				Operation: "op", Recipe: recipe.Name, NeededAt: morning + 60 + random.Intn(600), Minutes: 60 + random.Intn(180),
			}
			if random.Intn(10) == 0 {
				booking.Damage = []Damage{{Tool: recipe.Tools[random.Intn(60)], RepairMinutes: 7 * 1440, Lost: random.Intn(10) == 0}}
			}
			room.Bookings = append(room.Bookings, booking)
		}
	}
	return room
}

const traysPerOperation = 3

// A listing says how a month's operations are listed.
type listing struct {
	theatres int // They're dealt out to these, if there are any.
	slack    int // How many minutes late each may start.
}

// listedMonth gathers every booking into an operation.
func listedMonth(machines int, list listing) Room {
	room := hospital(month, machines)
	for index := range room.Bookings {
		booking, number := &room.Bookings[index], index/traysPerOperation
		booking.Operation = fmt.Sprint("op ", number)
		booking.NeededAt = room.Bookings[number*traysPerOperation].NeededAt
		if index%traysPerOperation == 0 {
			operation := Operation{Name: booking.Operation, LatestStart: booking.NeededAt + list.slack, TurnoverMinutes: 20}
			if list.theatres > 0 {
				operation.Theatre = fmt.Sprint("theatre ", number%list.theatres)
			}
			room.Operations = append(room.Operations, operation)
		}
	}
	return room
}

// monthWithStandbyTrays has each operation's first tray come back unopened, unless it's damaged.
func monthWithStandbyTrays() Room {
	room := listedMonth(wellEquipped, listing{theatres: 40, slack: 240})
	for index := 0; index < len(room.Bookings); index += traysPerOperation {
		room.Bookings[index].Unopened = room.Bookings[index].Damage == nil
	}
	return room
}

func forceps(count int) []string { return slices.Repeat([]string{"forceps"}, count) }

// addInstruments adds spares if the tray is "".
func addInstruments(room *Room, tray string, tools []string) {
	for _, tool := range tools {
		room.Instruments = append(room.Instruments, Instrument{Name: fmt.Sprint("#", len(room.Instruments)), Tool: tool, Tray: tray})
	}
}

func addTray(room *Room, recipe string, condition Condition, tools []string) {
	name := fmt.Sprint("tray ", len(room.Trays))
	room.Trays = append(room.Trays, Tray{Name: name, Recipe: recipe, Condition: condition})
	addInstruments(room, name, tools)
}

func addRecipe(room *Room, name string, tools []string) {
	room.Recipes = append(room.Recipes, Recipe{
		Name: name, Tools: tools, Size: 1, WashProgram: "wash", AssemblyMinutes: 15,
		SterilizeProgram: "steam", CoolingMinutes: 40,
	})
}

// hospitalWithForceps has 12 more instruments in each tray, all of one tool.
func hospitalWithForceps(days int) Room {
	room := hospital(days, wellEquipped)
	for i := range room.Recipes {
		room.Recipes[i].Tools = append(forceps(12), room.Recipes[i].Tools...)
	}
	for _, tray := range room.Trays {
		addInstruments(&room, tray.Name, forceps(12))
	}
	return room
}

func monthWithRetiredTrays() Room {
	room := hospitalWithForceps(month)
	addRecipe(&room, "old", append(forceps(6), "drill"))
	for range 100 {
		addTray(&room, "old", StartsWashed, nil)
	}
	addInstruments(&room, "", forceps(20))
	return room
}

// A commonStock describes 1,000 trays that are mostly made of the same few tools.
type commonStock struct {
	recipes        int
	percentMissing int // Of the trays' instruments.
	spares         int // Of each common tool.
}

// monthWithCommonTools draws 40 of each recipe's 60 tools from 10 common ones.
func monthWithCommonTools(stock commonStock) Room {
	random := rand.New(rand.NewSource(2))
	room := hospital(month, wellEquipped)
	room.Recipes, room.Trays, room.Instruments = room.Recipes[:stock.recipes], nil, nil
	for _, recipe := range room.Recipes {
		for slot := range 40 {
			recipe.Tools[slot] = fmt.Sprint("common ", random.Intn(10))
		}
	}
	for n := range 1000 {
		recipe, condition := room.Recipes[n%stock.recipes], StartsSterile
		tools := slices.DeleteFunc(slices.Clone(recipe.Tools), func(string) bool { return random.Intn(100) < stock.percentMissing })
		if len(tools) < len(recipe.Tools) {
			condition = StartsWashed
		}
		addTray(&room, recipe.Name, condition, tools)
	}
	for n := range 10 {
		addInstruments(&room, "", slices.Repeat([]string{fmt.Sprint("common ", n)}, stock.spares))
	}
	for i := range room.Bookings {
		recipe := room.Recipes[random.Intn(stock.recipes)]
		room.Bookings[i].Recipe = recipe.Name
		for k := range room.Bookings[i].Damage {
			room.Bookings[i].Damage[k].Tool = recipe.Tools[random.Intn(60)]
		}
	}
	return room
}

func monthWithDrillsInRepair() Room {
	room := hospitalWithForceps(month)
	for n := range 5 {
		name := fmt.Sprint("drill ", n)
		tools := append(forceps(12), name)
		addRecipe(&room, name, tools)
		addTray(&room, name, StartsSterile, tools)
		addTray(&room, name, StartsWashed, nil)
		room.Bookings = append(room.Bookings,
			Booking{Recipe: name, NeededAt: 500, Minutes: 60, Damage: []Damage{{Tool: name, RepairMinutes: 28 * 1440}}},
			Booking{Recipe: name, NeededAt: 2000, Minutes: 60},
			Booking{Recipe: name, NeededAt: 3500, Minutes: 60})
	}
	return room
}

func monthWithEmptyTrays() Room {
	room := hospital(month, wellEquipped)
	for _, recipe := range room.Recipes[:100] {
		addTray(&room, recipe.Name, StartsWashed, nil)
	}
	return room
}

// Each of these keeps a drill from every tray that's booked after minute 0, for at least a year.
var reasonsForNoDrill = []struct {
	name  string
	apply func(room *Room)
}{
	{"not owned", func(room *Room) {}},
	{"lost", func(room *Room) { sendOut(room, "drill", 60, Damage{Tool: "drill", Lost: true}) }},
	{"in repair", func(room *Room) { sendOut(room, "drill", 60, Damage{Tool: "drill", RepairMinutes: year}) }},
	{"in use", func(room *Room) { sendOut(room, "drill", year) }},
	{"in a tray that's needed sooner", func(room *Room) { addStuckTray(room, []string{"drill"}) }},
	{"left for a tray that's needed sooner", func(room *Room) {
		addStuckTray(room, nil)
		addInstruments(room, "", []string{"drill"})
	}},
}

// sendOut adds a tray of one tool, which is issued at 0.
func sendOut(room *Room, tool string, minutes int, damage ...Damage) {
	addRecipe(room, tool, []string{tool})
	addTray(room, tool, StartsSterile, []string{tool})
	room.Bookings = append(room.Bookings, Booking{Recipe: tool, NeededAt: 0, Minutes: minutes, Damage: damage})
}

// addStuckTray adds a tray that's needed at 0, and calls for a drill and for a bit that's in use.
func addStuckTray(room *Room, holds []string) {
	sendOut(room, "bit", year)
	addRecipe(room, "stuck", []string{"drill", "bit"})
	addTray(room, "stuck", StartsWashed, holds)
	room.Bookings = append(room.Bookings, Booking{Recipe: "stuck", NeededAt: 0, Minutes: 60})
}

// An extraStock describes 100 washed trays, each of which lacks a drill.
type extraStock struct {
	recipes     int // Each is one of the hospital's, and then a drill.
	lacks       int // How many of its other tools each tray lacks.
	neededAt    int // Each tray has a booking for then, unless it's 0.
	spares      int // Of each of the hospital's tools.
	listedFirst bool
}

func (extra extraStock) addTo(room *Room) {
	tools := map[string]bool{}
	for n, recipe := range room.Recipes[:extra.recipes] {
		addRecipe(room, fmt.Sprint("extra ", n), append(slices.Clone(recipe.Tools), "drill"))
		for _, tool := range recipe.Tools {
			if !tools[tool] {
				addInstruments(room, "", slices.Repeat([]string{tool}, extra.spares))
			}
			tools[tool] = true
		}
	}
	others := len(room.Trays)
	for n := range 100 {
		name := fmt.Sprint("extra ", n%extra.recipes)
		addTray(room, name, StartsWashed, room.Recipes[n%extra.recipes].Tools[extra.lacks:])
		if extra.neededAt > 0 {
			room.Bookings = append(room.Bookings, Booking{Recipe: name, NeededAt: extra.neededAt + n, Minutes: 60})
		}
	}
	if extra.listedFirst {
		room.Trays = slices.Concat(room.Trays[others:], room.Trays[:others])
	}
}

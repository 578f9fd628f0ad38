package main

import (
	"fmt"

	"trays"
)

const (
	monday = iota
	tuesday
	wednesday
)

func at(day, hour, minute int) int { return (day*24+hour)*60 + minute }

// sampleRoom is an invented schedule. Three kinds of tray need a bone clamp, there's no spare, and
// Monday's first operation sends one away for two days.
func sampleRoom() trays.Room {
	room := trays.Room{
		Programs: []trays.Program{
			{Name: "wash", Minutes: 45}, {Name: "steam", Minutes: 60}, {Name: "plasma", Minutes: 50},
		},
		Machines: []trays.Machine{
			{Name: "washer", Kind: trays.Washer, Capacity: 6, Programs: []string{"wash"}},
			{Name: "autoclave", Kind: trays.Sterilizer, Capacity: 6, Programs: []string{"steam"}},
			{Name: "plasma unit", Kind: trays.Sterilizer, Capacity: 2, Programs: []string{"plasma"}},
		},
		FailedTests: []trays.FailedTest{{Sterilizer: "plasma unit", Cycle: 1, ReadAfterMinutes: 30}},
		Policy:      trays.Policy{FillPercent: 60, MaxWaitMinutes: 90, MarginMinutes: 15, MayBorrow: true},
	}

	addTrays := func(count int, name, program string, size, cooling int, tools ...string) {
		room.Recipes = append(room.Recipes, trays.Recipe{
			Name: name, Tools: tools, Size: size, WashProgram: "wash", AssemblyMinutes: 20,
			SterilizeProgram: program, CoolingMinutes: cooling,
		})
		for n := range count {
			tray := fmt.Sprintf("%s tray %d", name, n+1)
			room.Trays = append(room.Trays, trays.Tray{Name: tray, Recipe: name, Condition: trays.StartsSterile})
			for _, tool := range tools {
				label := fmt.Sprintf("%s #%d", tool, len(room.Instruments)+1)
				room.Instruments = append(room.Instruments, trays.Instrument{Name: label, Tool: tool, Tray: tray})
			}
		}
	}
	addTrays(1, "hip", "steam", 2, 40, "bone clamp", "reamer", "retractor", "retractor")
	addTrays(1, "knee", "steam", 2, 40, "bone clamp", "saw", "retractor")
	addTrays(1, "shoulder", "steam", 2, 40, "bone clamp", "drill", "retractor")
	addTrays(2, "general", "steam", 1, 30, "scalpel", "forceps", "forceps")
	addTrays(1, "scope", "plasma", 1, 0, "camera", "light cable")

	for day := monday; day <= wednesday; day++ {
		room.Shifts = append(room.Shifts,
			trays.Shift{Worker: "Ann", Start: at(day, 7, 0), End: at(day, 15, 0)},
			trays.Shift{Worker: "Bo", Start: at(day, 12, 0), End: at(day, 20, 0)})
	}

	book := func(operation, recipe string, neededAt, minutes int, damage ...trays.Damage) {
		room.Bookings = append(room.Bookings, trays.Booking{
			Operation: operation, Recipe: recipe, NeededAt: neededAt, Minutes: minutes, Damage: damage,
		})
	}
	book("hip A", "hip", at(monday, 8, 0), 120, trays.Damage{Tool: "bone clamp", RepairMinutes: 48 * 60})
	book("hernia A", "general", at(monday, 8, 0), 90)
	book("arthroscopy A", "scope", at(monday, 9, 0), 60)
	book("hernia B", "general", at(monday, 11, 0), 90)
	book("arthroscopy B", "scope", at(monday, 14, 30), 60)
	book("hip B", "hip", at(monday, 17, 0), 180)
	book("knee A", "knee", at(tuesday, 8, 0), 120)
	book("hernia C", "general", at(tuesday, 8, 0), 90)
	book("shoulder A", "shoulder", at(tuesday, 9, 0), 120)
	book("hip C", "hip", at(tuesday, 11, 0), 120)
	book("knee B", "knee", at(tuesday, 14, 0), 120)
	return room
}

const sampleTheatre = "theatre 1"

// sampleWithAList is the same schedule, with four of Tuesday's operations in one theatre.
func sampleWithAList() trays.Room {
	room := sampleRoom()
	room.Bookings = append(room.Bookings,
		trays.Booking{Operation: "shoulder A", Recipe: "general", NeededAt: at(tuesday, 9, 0), Minutes: 120},
		trays.Booking{Operation: "hernia D", Recipe: "general", NeededAt: at(tuesday, 11, 30), Minutes: 60})

	list := func(name string, latestStart int) {
		room.Operations = append(room.Operations, trays.Operation{
			Name: name, LatestStart: latestStart, Theatre: sampleTheatre, TurnoverMinutes: 20,
		})
	}
	list("shoulder A", at(tuesday, 12, 0))
	list("hip C", at(tuesday, 12, 30))
	list("hernia D", at(tuesday, 15, 0))
	list("knee B", at(tuesday, 17, 0))
	return room
}

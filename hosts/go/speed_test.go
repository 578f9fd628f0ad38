package trays

import (
	"fmt"
	"math/rand"
	"syscall"
	"testing"
	"time"
)

// timeToPlan counts the processor's time, which a busy machine changes less than the clock's.
func timeToPlan(t *testing.T, room Room) time.Duration {
	used := func() time.Duration {
		var usage syscall.Rusage
		if err := syscall.Getrusage(syscall.RUSAGE_SELF, &usage); err != nil {
			t.Fatal(err)
		}
		return time.Duration(usage.Utime.Nano() + usage.Stime.Nano())
	}
	before := used()
	mustPlan(t, room)
	return used() - before
}

// A yardstick is a room without extra trays, and how long it last took to plan.
type yardstick struct {
	room Room
	took time.Duration
}

// expectWithin times both rooms again after a near miss, as the machine's speed may have changed.
func (plain *yardstick) expectWithin(t *testing.T, times float64, room Room) {
	t.Helper()
	for try := 1; ; try++ {
		if plain.took == 0 || try > 1 {
			plain.took = timeToPlan(t, plain.room)
		}
		ratio := float64(timeToPlan(t, room)) / float64(plain.took)
		t.Logf("%.1f times %v", ratio, plain.took)
		if ratio <= times {
			return
		}
		if try == 3 || ratio > 2*times {
			t.Fatalf("it should take at most %v times as long", times)
		}
	}
}

func TestRetiredTraysAndAFewSparesAddLittleTime(t *testing.T) {
	plain := yardstick{room: hospitalWithForceps(month)}
	plain.expectWithin(t, 3, monthWithRetiredTrays())
}

// These have no exact target, but should take seconds.
func TestAMonthWithMostOfItsTraysIncompleteTakesSeconds(t *testing.T) {
	plain := yardstick{room: hospital(month, wellEquipped)}
	plain.expectWithin(t, 10, monthWithCommonTools(commonStock{recipes: 40, percentMissing: 10, spares: 600}))

	room := monthWithCommonTools(commonStock{recipes: 200, percentMissing: 5, spares: 400})
	room.Policy.MayBorrow = false
	plain.expectWithin(t, 10, room)
}

func TestDrillsInRepairAddLittleTime(t *testing.T) {
	plain := yardstick{room: hospitalWithForceps(month)}
	plain.expectWithin(t, 3, monthWithDrillsInRepair())
}

func TestEmptyTraysAddLittleTime(t *testing.T) {
	for _, mayBorrow := range []bool{true, false} {
		t.Run(fmt.Sprint("borrowing ", mayBorrow), func(t *testing.T) {
			plain, room := yardstick{room: hospital(month, wellEquipped)}, monthWithEmptyTrays()
			plain.room.Policy.MayBorrow, room.Policy.MayBorrow = mayBorrow, mayBorrow
			plain.expectWithin(t, 3, room)
		})
	}
}

// It plans five days, so that it can afford many kinds of stock: two that are costly, and one drawn.
func TestIncompleteTraysAddLittleTimeWhateverKeepsThemSo(t *testing.T) {
	const days = 5
	random := rand.New(rand.NewSource(3))
	draw := func(choices ...int) int { return choices[random.Intn(len(choices))] }
	for _, mayBorrow := range []bool{true, false} {
		plain := yardstick{room: hospitalWithForceps(days)}
		plain.room.Policy.MayBorrow = mayBorrow
		for _, reason := range reasonsForNoDrill {
			for _, extra := range []extraStock{
				{recipes: 100, lacks: 72, neededAt: 500, listedFirst: true},
				{recipes: 100, lacks: 72, neededAt: days * 1440, spares: 20},
				{
					recipes: draw(1, 10, 100), lacks: draw(0, 6, 72), neededAt: draw(0, 500, days*1440),
					spares: draw(0, 20), listedFirst: draw(0, 1) == 1,
				},
			} {
				t.Run(fmt.Sprintf("%s, borrowing %v, %+v", reason.name, mayBorrow, extra), func(t *testing.T) {
					room := hospitalWithForceps(days)
					room.Policy.MayBorrow = mayBorrow
					extra.addTo(&room)
					reason.apply(&room)
					plain.expectWithin(t, 3, room)
				})
			}
		}
	}
}

// The extra trays come first among the holders of each common tool, but are mostly needed too soon
// to lend to one another.
func TestHalfEmptyTraysAddLittleTimeWhereMostToolsAreCommon(t *testing.T) {
	complete := commonStock{recipes: 200}
	plain, room := yardstick{room: monthWithCommonTools(complete)}, monthWithCommonTools(complete)
	extraStock{recipes: 40, lacks: 20, neededAt: 500, listedFirst: true}.addTo(&room)
	sendOut(&room, "drill", year)
	plain.expectWithin(t, 3, room)
}

# Reviews

## 2027-01-09, at d303b14
I called a release build from Go, and tried:
- 40,000 random rooms with operations, standby trays, damage and failed tests. None gave an error,
  issued a tray from a load known to be bad, or recalled the wrong trays. Waking the planner every
  minute changed none of 10,000 plans.
- 150,000 rooms with no queues. Those with no delay were planned again with one more tray, spare,
  mark or distant booking, and 100,000 with borrowing off. What got worse, in the cases that I read,
  followed from the written rules.
- A test read before, during and after a standby booking; odd and very long names; the largest
  numbers; an empty room; and 32 goroutines at once.
- The hospital's month in about 25 forms: shared tools, spares, missing tools, heavy damage, too few
  machines, and thousands of waiting operations.

I found two bugs. Neither breaks rules 1 to 13. Small rooms below have one washer (30 minutes) and
one sterilizer (40), each of capacity 4. Hip and knee are each one clamp, of size 1, with 10 minutes
of assembly and 20 of cooling. There are no spares, and bookings last 60 minutes. Unless it says
otherwise, Ann works from 0 to 2,000, borrowing is on, and the policy's numbers are 0.

### Bug 1: a few spares make the hospital's month take minutes
**Input.** The month in hosts/go/size_test.go, with 12 forceps in every tray. Add 100 trays that
nobody books, which lack their forceps and a drill that the room doesn't own, and 20 spare forceps:
```go
room := hospital(30, 6)
for i := range room.Recipes {
	room.Recipes[i].Tools = append(slices.Repeat([]string{"forceps"}, 12), room.Recipes[i].Tools...)
}
for n, tray := range room.Trays {
	for k := range 12 {
		room.Instruments = append(room.Instruments, Instrument{fmt.Sprint("f", n, "-", k), "forceps", tray.Name})
	}
}
tools := append(slices.Repeat([]string{"forceps"}, 6), "drill")
room.Recipes = append(room.Recipes, Recipe{"old", tools, 1, "wash", 15, "steam", 40})
for n := range 100 {
	room.Trays = append(room.Trays, Tray{fmt.Sprint("old ", n), "old", StartsWashed})
}
for n := range 20 {
	room.Instruments = append(room.Instruments, Instrument{fmt.Sprint("spare ", n), "forceps", ""})
}
```
**Right answer.** A plan in seconds. README.md gives two or three for a month of about this size,
and says that the time grows with trays times bookings. Without the spares it takes 1.5 s.

**What it did.** It took 69 s, for the same numbers of issues, delays, borrowings, moves, loads and
transfers. With 200 such trays it took 143 s.

Trays that are booked do it too. I kept the month's 1,000 trays, drew 40 of each recipe's 60 tools
from 10 common kinds, left out some instruments at random (those trays start washed), and put spares
of each common kind on the rack:

| Recipes | Instruments missing | Spares of each kind | Borrowing | Time |
|-|-|-|-|-|
| 40 | 3% | 200 | on | 27 s |
| 40 | 5% | 400 | on | 50 s |
| 200 | 5% | 400 | off | 79 s |
| 40 | 10% | 600 | on | 108 s |

### Bug 2: holding a lender's wash for 45 minutes makes the borrower 995 minutes later
**Input.** Ann works from 0 to 480, and from 1,440 to 1,920. A hip tray is washed and lacks its
clamp, and a knee tray is sterile. Knee is booked at 335, and hip at 500. `FillPercent` is 75, and
`MaxWaitMinutes` is 45.

**Right answer.** The hip tray is issued by 550. With `MaxWaitMinutes` 0 it's issued at 505, and
NOTES.md says that "a borrower can be up to `MaxWaitMinutes` later than it need be".

**What it did.** It washed the knee tray at 440, borrowed at 470, sterilized the hip tray the next
morning, and issued it at 1,500. With a wait of 44 it's issued at 539. The owner accepted that a
dirty lender isn't hurried, but the notes promise a limit that doesn't hold at the end of a day.

### For the owner to decide
Each of these follows a written rule, so I haven't counted it as a bug. Each could hurt a user.
1. **Two operations in a theatre can block each other.** A hip tray is washed and lacks its clamp,
   and a knee tray is sterile. A books hip at 200 and B knee at 220, in one theatre, each with a
   latest start of 1,000. B's tray isn't opened, as its deadline for washing has come, and B can't
   use it, as it's A's turn. A is cancelled, and B starts at 1,000. With B due at 231, A is on time
   and B starts at 360. Should a tray lend when its own operation is waiting for the borrower's?
2. **An operation that can never start still borrows.** With the same trays and no theatres, A books
   hip and a recipe that has no tray at 200, with a latest start of 1,000. B books knee at 400, with
   one of 600. The knee tray is opened for A at 130, and both are cancelled. With borrowing off, B
   is on time.
3. **A tray that's waiting for a repair keeps its other tools.** Hip is a clamp and a saw. Its
   sterile tray is booked at 0, when the saw goes for a week's repair, and at 200. A washed knee
   tray lacks its clamp, and is booked at 400. Ann stays on. The knee tray is issued at 10,370,
   though the clamp lay clean and idle all week. If the saw is lost, it's on time.
4. **A delay that a borrowing caused can list no borrowing.** Add a sterile hand tray (one hook) to
   the trays of 1. Hand is booked at 0 and 160, and hip at 125. The opened knee tray takes the
   washer at 55, so the second hand booking is 25 minutes late, with no setback and no borrowing.
   With borrowing off it's on time. This is already decided, and is listed as a reminder.
5. **A recall doesn't name the booking that has one of its trays on standby.** A dirty hip tray is
   booked at 100, unopened, and its load's test fails at 101. The recall lists the tray, but
   `UsedBy` is empty, though the tray stays in the theatre until 160. It's open in NOTES.md.
6. **Reports grow with overdue bookings times recalls.** 2,000 of each give 4 million setbacks, in
   0.2 s. I found no likely room where that matters.

## 2027-01-09, second review, at 9cfafeb
The code hasn't changed since the review above, so its two bugs are still open. I called a release
build from Go, and tried what that review didn't:
- 60,000 random rooms with two sterilizing programs, nights, damage, standby trays and failed tests,
  each planned again in a form whose answer is known. No issue time changed when I shuffled the
  recipes, programs, tools, instruments, shifts and tests, listed each booking as an operation (which
  kept its trace too), or then cut each latest start to the minute that it had started.
- The same rooms a billion minutes later. One plan changed, in which of two early bookings was late.
  No booking was filled twice, or left unfilled without a setback. With borrowing on, none was left
  unfilled while the room owned its tools.
- The hospital for a year (26 to 31 s, 300 MB), with 80 machines, with every booking due at once, and
  with empty or stripped trays. One clamp passed back and forth for two years.
- The Go package: 600,000 calls and 9,000 short-lived threads leaked no memory, and reports were the
  same under profiling and constant garbage collection. I also read the sample planner's output.

I found one more bug, and no break of rules 1 to 13. Small rooms are as in the review above.

### Bug 3: five trays that wait for a repair make the hospital's month take over a minute
**Input.** The month with 12 forceps in every tray, as the first two loops of bug 1 make it, but with
none of its old trays or spares. Add five recipes, each of 12 forceps and a drill that the room has
one of. Each has a sterile tray and an empty one. The drill goes for four weeks' repair on the first
day, and is booked twice more:
```go
for n := range 5 {
	name := fmt.Sprint("drill ", n)
	tools := append(slices.Repeat([]string{"forceps"}, 12), name)
	room.Recipes = append(room.Recipes, Recipe{name, tools, 1, "wash", 15, "steam", 40})
	room.Trays = append(room.Trays, Tray{name, name, StartsSterile}, Tray{name + " b", name, StartsWashed})
	for k, tool := range tools {
		room.Instruments = append(room.Instruments, Instrument{fmt.Sprint(name, " #", k), tool, name})
	}
	repair := []Damage{{name, 28 * 1440, false}}
	room.Bookings = append(room.Bookings, Booking{"", name, 500, 60, repair, false},
		Booking{"", name, 2000, 60, nil, false}, Booking{"", name, 3500, 60, nil, false})
}
```
**Right answer.** A plan in seconds. README.md gives two or three for this month, and says that the
time grows with trays times bookings. This adds 1% to the trays and 0.2% to the bookings, and without
them the month takes 1.4 s.

**What it did.** It took 75 s, for 18 delays and 213 borrowings. Unlike bug 1, it starts with no
spares, and goes away with borrowing off, so a cure for that one may not cure this.

| Such recipes | The drill is | Borrowing | Time |
|-|-|-|-|
| 1 | away for four weeks | on | 17 s |
| 5 | away for four weeks | on | 75 s |
| 10 | away for four weeks | on | 153 s |
| 5 | away for a week | on | 21 s |
| 5 | away for four weeks | off | 1.5 s |
| 5 | lost | on | 1.5 s |

A milder case needs no common tool or repair. The plain month, with one more washed and empty tray
for each of its first 100 recipes, takes 10 or 11 s instead of 1.2, with borrowing on or off.

### More for the owner to decide
These too follow the written rules, and could hurt a user.

7. **A recall can hide the borrowing behind a delay.** A hip tray is washed and lacks its clamp, and
   a knee tray is sterile. Hip is booked at 70 and knee at 400. The sterilizer's third cycle fails,
   and is read 20 minutes after it ends. The knee tray is opened at 0, borrows back at 330, and is
   recalled at 400, as it finishes cooling. It's issued at 500, and the delay lists the recall and
   no borrowing. With borrowing off it's never reprocessed, and is on time. If the test is read a
   minute sooner, the borrowing is listed. Should a recall pass on the setbacks that put a tray in
   that load?
8. **A tray that nobody has booked can take the sterilizer from one that's booked.** The sterilizer
   also runs a 720-minute program, which knee needs. A complete knee tray is washed, and is never
   booked. A dirty hip tray is booked at 300, and `MarginMinutes` is 60. The knee load starts at 10,
   while the hip tray is in the washer, and hip is issued at 790, with no setback. Without the knee
   tray it's on time. Should a load wait for a more urgent tray that's on its way?
9. **The order of the machines can make a tray late beside an idle one.** Knee needs a 40-minute gas
   program. The first sterilizer runs steam and gas, and a second runs only steam. Complete hip and
   knee trays are dirty, and both are booked at 110. Hip takes the first sterilizer, the second
   stays idle, and knee is issued at 140. With the two listed the other way round, both are on time.
   Neither README.md nor NOTES.md says that the order matters.
10. **A sealed tray is opened though a complete one will be back in time.** `MarginMinutes` is 60.
    One hip tray is sterile, another is washed and lacks its clamp, and a knee tray is sterile. Hip
    is booked at 0 for 51 minutes, and at 240. The knee tray is opened at 50, though the first hip
    tray is on the shelf again by 180. If the first booking lasts 50 minutes, nothing is opened.
    Should rule 8 cover a complete tray that's still in the theatre?
11. **A mistyped label takes a booking out of its operation, with no warning.** A is listed, and
    books a sterile hip tray at 0. Its knee booking, whose tray is dirty, is labelled "A " with a
    space. A is reported as starting on time, and the knee tray goes out at 100, as a late lone
    booking. README.md says how labels match, but a room can't ask for every label to be listed.

// Package trays plans how surgical instrument trays circulate through a hospital's supply room.
package trays

// All use of C is in this file, since cgo rejects the header's types if several files name them.

// #cgo LDFLAGS: ${SRCDIR}/lib/libtrays.a
// #include <stdlib.h>
// #include "lib/trays.h"
import "C"

import (
	_ "embed"
	"fmt"
	"runtime"
	"unicode/utf8"
	"unsafe"
)

// Go's build cache ignores an archive in LDFLAGS, but it notices when an embedded file changes.
//
//go:embed lib/libtrays.a
var _ string

// An InvalidError names the record that made Plan refuse a room.
type InvalidError struct {
	List     string // Such as "bookings".
	Position int
	Message  string
}

func (e *InvalidError) Error() string {
	return fmt.Sprintf("%s[%d]: %s", e.List, e.Position, e.Message)
}

// Plan works through the room's schedule. The same room always gives the same report, and any
// number of goroutines may call it at once. A room that doesn't add up gives an *InvalidError.
func Plan(room Room) (*Report, error) {
	// The reason that a call stopped is kept for each thread.
	runtime.LockOSThread()
	defer runtime.UnlockOSThread()

	// Everything that the call allocates, including its result, is freed with this heap.
	heap := (*C.trays_Heap)(C.calloc(1, C.sizeof_trays_Heap))
	if heap == nil {
		return nil, fmt.Errorf("planning stopped: out of memory")
	}
	defer C.free(unsafe.Pointer(heap))
	defer C.trays_free_heap(heap)

	var in encoder
	defer in.Unpin()
	input := in.room(room)
	if in.invalid != nil {
		return nil, in.invalid
	}

	var result C.trays_ReportOrInvalid
	if C.trays_try_plan(heap, &input, &result) != C.trays_RETURNED {
		return nil, fmt.Errorf("planning stopped: %s", C.GoString(C.trays_stopped()))
	}
	if result.kind == C.trays_ReportOrInvalid_failed {
		invalid := (*C.trays_Invalid)(unsafe.Pointer(&result.anon0))
		return nil, &InvalidError{decodeText(invalid.list), int(invalid.position), decodeText(invalid.message)}
	}
	return decodeReport((*C.trays_Report)(unsafe.Pointer(&result.anon0))), nil
}

// An encoder lays a Room out as C structs, and pins their memory until Unpin is called.
type encoder struct {
	runtime.Pinner
	list     string // With position, the record that's being encoded.
	position int
	invalid  *InvalidError // The first record that had a value which the library can't take.
}

// The library would stop at such a value, but couldn't say which record it's in.
func (e *encoder) refuse(format string, value any) {
	if e.invalid == nil {
		e.invalid = &InvalidError{e.list, e.position, fmt.Sprintf(format, value)}
	}
}

func (e *encoder) room(room Room) (out C.trays_Room) {
	out.programs.data, out.programs.size = encodeRecords(e, "programs", room.Programs, e.program)
	out.machines.data, out.machines.size = encodeRecords(e, "machines", room.Machines, e.machine)
	out.recipes.data, out.recipes.size = encodeRecords(e, "recipes", room.Recipes, e.recipe)
	out.trays.data, out.trays.size = encodeRecords(e, "trays", room.Trays, e.tray)
	out.instruments.data, out.instruments.size = encodeRecords(e, "instruments", room.Instruments, e.instrument)
	out.shifts.data, out.shifts.size = encodeRecords(e, "shifts", room.Shifts, e.shift)
	out.bookings.data, out.bookings.size = encodeRecords(e, "bookings", room.Bookings, e.booking)
	out.operations.data, out.operations.size = encodeRecords(e, "operations", room.Operations, e.operation)
	out.failed_tests.data, out.failed_tests.size = encodeRecords(e, "failed tests", room.FailedTests, e.failedTest)
	out.policy = C.trays_Policy{
		fill_percent:     C.int64_t(room.Policy.FillPercent),
		max_wait_minutes: C.int64_t(room.Policy.MaxWaitMinutes),
		margin_minutes:   C.int64_t(room.Policy.MarginMinutes),
		may_borrow:       C.bool(room.Policy.MayBorrow),
	}
	return out
}

func (e *encoder) program(p Program) C.trays_Program {
	return C.trays_Program{name: e.text(p.Name), minutes: C.int64_t(p.Minutes)}
}

func (e *encoder) machine(m Machine) C.trays_Machine {
	if m.Kind > Sterilizer {
		e.refuse("there's no kind of machine %d", m.Kind)
	}
	return C.trays_Machine{
		name:     e.text(m.Name),
		kind:     C.trays_MachineKind(m.Kind),
		capacity: C.int64_t(m.Capacity),
		programs: e.texts(m.Programs),
	}
}

func (e *encoder) recipe(r Recipe) C.trays_Recipe {
	return C.trays_Recipe{
		name:              e.text(r.Name),
		tools:             e.texts(r.Tools),
		size:              C.int64_t(r.Size),
		wash_program:      e.text(r.WashProgram),
		assembly_minutes:  C.int64_t(r.AssemblyMinutes),
		sterilize_program: e.text(r.SterilizeProgram),
		cooling_minutes:   C.int64_t(r.CoolingMinutes),
	}
}

func (e *encoder) tray(t Tray) C.trays_Tray {
	if t.Condition > StartsSterile {
		e.refuse("there's no condition %d", t.Condition)
	}
	return C.trays_Tray{name: e.text(t.Name), recipe: e.text(t.Recipe), condition: C.trays_Condition(t.Condition)}
}

func (e *encoder) instrument(i Instrument) C.trays_Instrument {
	return C.trays_Instrument{
		name: e.text(i.Name),
		tool: e.text(i.Tool),
		tray: C.trays_TextOrNone{is_some: i.Tray != "", value: e.text(i.Tray)},
	}
}

func (e *encoder) shift(s Shift) C.trays_Shift {
	return C.trays_Shift{worker: e.text(s.Worker), start: C.int64_t(s.Start), end: C.int64_t(s.End)}
}

func (e *encoder) booking(b Booking) C.trays_Booking {
	out := C.trays_Booking{
		operation:   e.text(b.Operation),
		recipe:      e.text(b.Recipe),
		needed_at:   C.int64_t(b.NeededAt),
		minutes:     C.int64_t(b.Minutes),
		is_unopened: C.bool(b.Unopened),
	}
	out.damage.data, out.damage.size = encodeAll(e, b.Damage, e.damage)
	return out
}

func (e *encoder) operation(o Operation) C.trays_Operation {
	return C.trays_Operation{
		name:             e.text(o.Name),
		latest_start:     C.int64_t(o.LatestStart),
		theatre:          C.trays_TextOrNone{is_some: o.Theatre != "", value: e.text(o.Theatre)},
		turnover_minutes: C.int64_t(o.TurnoverMinutes),
	}
}

func (e *encoder) damage(d Damage) C.trays_Damage {
	repair := C.trays_IntOrNone{is_some: C.bool(!d.Lost), value: C.int64_t(d.RepairMinutes)}
	return C.trays_Damage{tool: e.text(d.Tool), repair_minutes: repair}
}

func (e *encoder) failedTest(f FailedTest) C.trays_FailedTest {
	return C.trays_FailedTest{
		sterilizer:         e.text(f.Sterilizer),
		cycle:              C.int64_t(f.Cycle),
		read_after_minutes: C.int64_t(f.ReadAfterMinutes),
	}
}

func (e *encoder) text(s string) C.trays_Text {
	if s == "" {
		return C.trays_Text{}
	}
	if !utf8.ValidString(s) {
		e.refuse("%q isn't valid UTF-8", s)
	}
	data := unsafe.StringData(s)
	e.Pin(data)
	return C.trays_Text{data: (*C.char)(unsafe.Pointer(data)), size: C.size_t(len(s))}
}

func (e *encoder) texts(items []string) (out C.trays_TextList) {
	out.data, out.size = encodeAll(e, items, e.text)
	return out
}

func encodeRecords[From, To any](e *encoder, list string, records []From, encode func(From) To) (*To, C.size_t) {
	e.list, e.position = list, -1
	return encodeAll(e, records, func(record From) To {
		e.position++
		return encode(record)
	})
}

func encodeAll[From, To any](e *encoder, items []From, encode func(From) To) (*To, C.size_t) {
	if len(items) == 0 {
		return nil, 0
	}
	out := make([]To, len(items))
	for i, item := range items {
		out[i] = encode(item)
	}
	e.Pin(&out[0])
	return &out[0], C.size_t(len(out))
}

// decodeReport copies a report out of the library's memory.
func decodeReport(r *C.trays_Report) *Report {
	return &Report{
		Delays:     decodeAll(r.delays.data, r.delays.size, decodeDelay),
		Outcomes:   decodeAll(r.outcomes.data, r.outcomes.size, decodeOutcome),
		Moves:      decodeAll(r.moves.data, r.moves.size, decodeMove),
		Loads:      decodeAll(r.loads.data, r.loads.size, decodeLoad),
		Assemblies: decodeAll(r.assemblies.data, r.assemblies.size, decodeAssembly),
		Issues:     decodeAll(r.issues.data, r.issues.size, decodeIssue),
		Borrowings: decodeAll(r.borrowings.data, r.borrowings.size, decodeBorrowing),
		Recalls:    decodeAll(r.recalls.data, r.recalls.size, decodeRecall),
		Transfers:  decodeAll(r.transfers.data, r.transfers.size, decodeTransfer),
		Places:     decodeAll(r.places.data, r.places.size, decodePlace),
	}
}

var stages = [...]Stage{
	C.trays_Stage_dirty:       Dirty,
	C.trays_Stage_washing:     Washing,
	C.trays_Stage_washed:      Washed,
	C.trays_Stage_assembling:  Assembling,
	C.trays_Stage_packed:      Packed,
	C.trays_Stage_sterilizing: Sterilizing,
	C.trays_Stage_cooling:     Cooling,
	C.trays_Stage_ready:       Ready,
	C.trays_Stage_in_use:      InUse,
}

var reasons = [...]Reason{
	C.trays_Reason_full_enough: FullEnough,
	C.trays_Reason_deadline:    Deadline,
	C.trays_Reason_waited:      Waited,
}

var placeKinds = [...]PlaceKind{
	C.trays_Place_in_tray:   InTray,
	C.trays_Place_spare:     Spare,
	C.trays_Place_in_repair: InRepair,
	C.trays_Place_lost:      Lost,
}

func decodeDelay(d C.trays_Delay) Delay {
	delay := Delay{
		Booking:    int(d.booking),
		Setbacks:   decodeAll(d.setbacks.data, d.setbacks.size, decodeSetback),
		Borrowings: decodeInts(d.borrowings),
	}
	if d.issue.is_some {
		issue := decodeIssue(d.issue.value)
		delay.Issue = &issue
	}
	return delay
}

func decodeOutcome(o C.trays_Outcome) Outcome {
	return Outcome{
		At:         int(o.at),
		Cancelled:  bool(o.is_cancelled),
		Waits:      decodeAll(o.waits.data, o.waits.size, decodeWait),
		Borrowings: decodeInts(o.borrowings),
	}
}

func decodeWait(w C.trays_Wait) Wait {
	payload := unsafe.Pointer(&w.holdup.anon0)
	switch w.holdup.kind {
	case C.trays_Holdup_operation:
		return Wait{Start: int(w.start), End: int(w.end), Operation: int(*(*C.int64_t)(payload))}
	case C.trays_Holdup_recipes:
		return Wait{Start: int(w.start), End: int(w.end), Operation: None, Recipes: decodeInts(*(*C.trays_IntList)(payload))}
	}
	panic("trays: unknown kind of holdup")
}

func decodeSetback(s C.trays_Setback) Setback {
	return Setback{At: int(s.at), Tray: int(s.tray), Cause: decodeCause(s.cause)}
}

func decodeCause(c C.trays_Cause) Cause {
	payload := unsafe.Pointer(&c.anon0)
	switch c.kind {
	case C.trays_Cause_lacked:
		shortage := (*C.trays_Shortage)(payload)
		return Lacked{Tool: decodeText(shortage.tool), Origin: decodeOrigin(shortage.origin)}
	case C.trays_Cause_opened:
		return Opened{Borrowing: int(*(*C.int64_t)(payload))}
	case C.trays_Cause_recalled:
		return Recalled{Recall: int(*(*C.int64_t)(payload))}
	case C.trays_Cause_issued_late:
		return IssuedLate{Booking: int(*(*C.int64_t)(payload))}
	}
	panic("trays: unknown kind of cause")
}

func decodeMove(m C.trays_Move) Move {
	return Move{At: int(m.at), Tray: int(m.tray), Stage: stages[m.stage]}
}

func decodeLoad(l C.trays_Load) Load {
	return Load{
		Machine: int(l.machine),
		Program: int(l.program),
		Start:   int(l.start),
		End:     int(l.end),
		Trays:   decodeInts(l.trays),
		Used:    int(l.used),
		Reason:  reasons[l.reason],
	}
}

func decodeAssembly(a C.trays_Assembly) Assembly {
	return Assembly{Tray: int(a.tray), Shift: int(a.shift), Start: int(a.start), End: int(a.end)}
}

func decodeIssue(i C.trays_Issue) Issue {
	return Issue{Booking: int(i.booking), Tray: int(i.tray), At: int(i.at), Load: decodeOptional(i.load)}
}

func decodeBorrowing(b C.trays_Borrowing) Borrowing {
	return Borrowing{
		At:         int(b.at),
		Instrument: int(b.instrument),
		Lender:     int(b.lender),
		Borrower:   int(b.borrower),
		Booking:    int(b.booking),
		Opened:     bool(b.opened),
		Origin:     decodeOrigin(b.origin),
	}
}

func decodeOrigin(o C.trays_Origin) Origin {
	payload := (*C.int64_t)(unsafe.Pointer(&o.anon0))
	switch o.kind {
	case C.trays_Origin_start:
		return Origin{Kind: MissingAtStart, Booking: None, Borrowing: None}
	case C.trays_Origin_damaged:
		return Origin{Kind: Damaged, Booking: int(*payload), Borrowing: None}
	case C.trays_Origin_lent:
		return Origin{Kind: Lent, Booking: None, Borrowing: int(*payload)}
	}
	panic("trays: unknown kind of origin")
}

func decodeRecall(r C.trays_Recall) Recall {
	return Recall{At: int(r.at), Load: int(r.load), Trays: decodeInts(r.trays), UsedBy: decodeInts(r.used_by)}
}

func decodeTransfer(t C.trays_Transfer) Transfer {
	return Transfer{At: int(t.at), Instrument: int(t.instrument), To: decodePlace(t.to)}
}

func decodePlace(p C.trays_Place) Place {
	place := Place{Kind: placeKinds[p.kind], Tray: None}
	if place.Kind == InTray {
		place.Tray = int((*C.trays_SlotId)(unsafe.Pointer(&p.anon0)).tray)
	}
	return place
}

func decodeText(t C.trays_Text) string {
	return string(unsafe.Slice((*byte)(unsafe.Pointer(t.data)), t.size))
}

func decodeOptional(n C.trays_IntOrNone) int {
	if !n.is_some {
		return None
	}
	return int(n.value)
}

func decodeInts(list C.trays_IntList) []int {
	return decodeAll(list.data, list.size, func(n C.int64_t) int { return int(n) })
}

func decodeAll[From, To any](data *From, size C.size_t, decode func(From) To) []To {
	if size == 0 {
		return nil
	}
	out := make([]To, size)
	for i, item := range unsafe.Slice(data, size) {
		out[i] = decode(item)
	}
	return out
}

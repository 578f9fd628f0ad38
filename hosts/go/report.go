package trays

// A Report says what happened, in order of time. A tray, machine, program, shift, booking,
// operation, recipe or instrument is an index into the Room's slice, and a load, borrowing or recall
// is an index into the Report's.
type Report struct {
	Delays     []Delay   // In the order that their trays were needed.
	Outcomes   []Outcome // One for each of the Room's Operations.
	Moves      []Move    // Every change of stage, beginning with each tray's stage at minute 0.
	Loads      []Load
	Assemblies []Assembly
	Issues     []Issue
	Borrowings []Borrowing
	Recalls    []Recall
	Transfers  []Transfer
	Places     []Place // Where each instrument ends up.
}

// A Delay is a booking that got its tray late, or never.
type Delay struct {
	Booking int
	Issue   *Issue // Nil if it never got one.

	// What was keeping the recipe's trays off the shelf while it waited for one. If there's none,
	// it waited for something else, or any trays that it has were in use, in processing, or waiting
	// for a machine or a worker.
	Setbacks []Setback

	// The borrowings behind those setbacks, and all that led to them, from first to last. For a
	// booking of a listed operation, they're all of that operation's.
	Borrowings []int
}

// An Outcome says when a listed operation started or was cancelled.
type Outcome struct {
	At        int
	Cancelled bool

	// Together they cover each minute that it was due and couldn't start, in order.
	Waits []Wait

	// The borrowings behind its delays' setbacks, and those of each operation that it waited for,
	// from first to last.
	Borrowings []int
}

// A Wait says why an operation couldn't start, from Start until just before End.
type Wait struct {
	Start, End int
	Operation  int   // The one that was using the theatre or whose turn it was there, or None.
	Recipes    []int // If that's None, those that had too few trays on the shelf for it.
}

type Setback struct {
	At, Tray int
	Cause    Cause
}

// A Cause is a Lacked, an Opened, a Recalled or an IssuedLate.
type Cause interface{ isCause() }

// Lacked means that someone was free to assemble the tray, but a missing tool had too few spares.
type Lacked struct {
	Tool   string
	Origin Origin
}

// Opened means that the tray was sealed until a borrowing.
type Opened struct{ Borrowing int }

// Recalled means that the tray's load failed its test.
type Recalled struct{ Recall int }

// IssuedLate means that the tray went out late for another booking, and so came back late.
type IssuedLate struct{ Booking int }

func (Lacked) isCause()     {}
func (Opened) isCause()     {}
func (Recalled) isCause()   {}
func (IssuedLate) isCause() {}

// A Stage is a part of a tray's round.
type Stage string

const (
	Dirty       Stage = "dirty" // Waiting for a washer.
	Washing     Stage = "washing"
	Washed      Stage = "washed" // Waiting for a worker, or for a missing tool.
	Assembling  Stage = "assembling"
	Packed      Stage = "packed" // Waiting for a sterilizer.
	Sterilizing Stage = "sterilizing"
	Cooling     Stage = "cooling"
	Ready       Stage = "ready" // On the shelf.
	InUse       Stage = "in use"
)

// A Move says that a tray entered a stage.
type Move struct {
	At, Tray int
	Stage    Stage
}

// A Reason says why a machine was started.
type Reason string

const (
	FullEnough Reason = "full enough"
	Deadline   Reason = "deadline"
	Waited     Reason = "waited"
)

// A Load is one cycle of a washer or a sterilizer.
type Load struct {
	Machine, Program int
	Start, End       int
	Trays            []int
	Used             int // How much of the machine's capacity the trays took.
	Reason           Reason
}

// An Assembly gives the Shift in which it starts. It may run on into that worker's next.
type Assembly struct {
	Tray, Shift int
	Start, End  int
}

type Issue struct {
	Booking, Tray, At int
	Load              int // The load that sterilized it, or None if it has been sterile since the plan began.
}

// None stands for an index that doesn't apply.
const None = -1

type PlaceKind string

const (
	InTray   PlaceKind = "in tray"
	Spare    PlaceKind = "spare"
	InRepair PlaceKind = "in repair"
	Lost     PlaceKind = "lost"
)

// A Place is where an instrument is.
type Place struct {
	Kind PlaceKind
	Tray int // None unless it's in a tray.
}

// A Transfer says that an instrument went to another place.
type Transfer struct {
	At, Instrument int
	To             Place
}

type OriginKind string

const (
	MissingAtStart OriginKind = "missing at start"
	Damaged        OriginKind = "damaged"
	Lent           OriginKind = "lent"
)

// An Origin says why a tray lacked a tool.
type Origin struct {
	Kind      OriginKind
	Booking   int // The booking that damaged it, or None.
	Borrowing int // The borrowing that took it, or None.
}

// A Borrowing moves one instrument from one tray to another, for good.
type Borrowing struct {
	At, Instrument   int
	Lender, Borrower int
	Booking          int    // The booking that counted on the borrower, or that it stood in for.
	Opened           bool   // The lender was sealed, so it went back to be washed.
	Origin           Origin // Why the borrower lacked the tool.
}

// A Recall follows a failed test. It reaches a tray that's out at the time as that tray comes back,
// if it's unopened.
type Recall struct {
	At, Load int
	Trays    []int // The unused trays, which went back to be washed.
	UsedBy   []int // The bookings that got one of the load's trays before the test was read, and opened it.
}

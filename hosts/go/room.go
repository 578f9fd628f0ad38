package trays

// A Room is everything that a plan is made from. Times are whole minutes from the start of the
// plan, and records refer to each other by name.
type Room struct {
	Programs    []Program
	Machines    []Machine
	Recipes     []Recipe
	Trays       []Tray
	Instruments []Instrument
	Shifts      []Shift
	Bookings    []Booking
	Operations  []Operation
	FailedTests []FailedTest
	Policy      Policy
}

// A Program is a washing or sterilizing cycle. Trays share a load only if they need the same one.
type Program struct {
	Name    string
	Minutes int
}

type MachineKind uint8

const (
	Washer MachineKind = iota
	Sterilizer
)

type Machine struct {
	Name     string
	Kind     MachineKind
	Capacity int // In the same unit as a recipe's Size.
	Programs []string
}

type Recipe struct {
	Name             string
	Tools            []string // One entry for each instrument, so two clamps are listed twice.
	Size             int
	WashProgram      string
	AssemblyMinutes  int
	SterilizeProgram string
	CoolingMinutes   int
}

// A Condition is the state of a tray when the plan starts.
type Condition uint8

const (
	StartsDirty Condition = iota
	StartsWashed
	StartsSterile // It's complete and cool, and its load passed its test.
)

type Tray struct {
	Name      string
	Recipe    string
	Condition Condition
}

// An Instrument is one physical copy of a tool.
type Instrument struct {
	Name string
	Tool string
	Tray string // Empty for a spare.
}

// A Shift has one person at work from Start until just before End. Their shifts that touch are one
// stretch of work.
type Shift struct {
	Worker     string
	Start, End int
}

// A Booking needs one tray of a recipe, and returns it Minutes after it's issued. If its
// Operation isn't listed in the Room, it's a lone booking, which is filled on its own.
type Booking struct {
	Operation string
	Recipe    string
	NeededAt  int
	Minutes   int
	Damage    []Damage // The planner doesn't know of this until the tray comes back.
	Unopened  bool     // Nor of this: the tray comes back sealed, and so with no Damage.
}

// An Operation waits for the trays of all the bookings that are labelled with its Name, and for its
// Theatre. Those bookings have to be due at the same time.
type Operation struct {
	Name            string
	LatestStart     int    // It's cancelled in this minute if it can't start.
	Theatre         string // Any name, or empty for none.
	TurnoverMinutes int    // How long its theatre needs once its last tray has come back.
}

// Damage takes one instrument out of a tray when it comes back.
type Damage struct {
	Tool          string
	RepairMinutes int  // After this long, it becomes a spare.
	Lost          bool // It never comes back, and RepairMinutes is ignored.
}

// A FailedTest makes one cycle of a sterilizer fail. The planner doesn't know until it's read.
type FailedTest struct {
	Sterilizer       string
	Cycle            int // Each sterilizer's cycles are counted from 1.
	ReadAfterMinutes int // From the end of the cycle.
}

// The zero Policy starts each machine as soon as it has a tray, and never borrows.
type Policy struct {
	FillPercent    int  // A load that fills this much of a machine is started at once.
	MaxWaitMinutes int  // An idle machine holds a smaller load until a tray has waited this long.
	MarginMinutes  int  // The time allowed for queuing before each of the three steps.
	MayBorrow      bool // A tray that can't wait any longer for a tool may take it from another.
}

package drift

// #include "lib/drift.h"
import "C"

import "unsafe"

// Waits says how reservations have turned out since day 0, and how the open ones stand now.
type Waits struct {
	Collected, Expired, Canceled int
	Days                         *DaysWaited // Of the collected ones, or nil if there are none.

	Paused         int
	LackingACopy   int
	Filled         int // Their copy is on its way, or on the hold shelf.
	LongestLacking int // The most days so far of any that's lacking a copy.

	OnTheWay        int // The filled ones whose copy is on a dock or in a van.
	LongestOnTheWay int // The most days so far of any of those, since it was placed and less its pauses.
}

// DaysWaited counts from placing a reservation until its copy is on the hold shelf, less any pauses.
type DaysWaited struct {
	Mean                          float64
	Median, Percentile90, Longest int
}

// Waits reports on the reservations at all branches.
func (l *Library) Waits() (Waits, error) { return l.waits(C.drift_IntOrNone{}) }

// WaitsAt reports on the reservations for pickup at one branch.
func (l *Library) WaitsAt(pickup BranchID) (Waits, error) {
	return l.waits(C.drift_IntOrNone{is_some: true, value: C.int64_t(pickup)})
}

func (l *Library) waits(pickup C.drift_IntOrNone) (waits Waits, err error) {
	err = l.use(func() error {
		var result C.drift_WaitsOrRefusal
		if err := l.check(C.drift_try_Library_waits(l.heap, l.state, pickup, &result)); err != nil {
			return err
		}
		if result.kind != C.drift_WaitsOrRefusal_ok {
			return *member[Refusal](&result.anon0)
		}
		waits = waitsFromC(*member[C.drift_Waits](&result.anon0))
		return nil
	})
	return waits, err
}

func waitsFromC(c C.drift_Waits) Waits {
	waits := Waits{
		Collected:       int(c.collected),
		Expired:         int(c.expired),
		Canceled:        int(c.canceled),
		Paused:          int(c.paused),
		LackingACopy:    int(c.lacking_a_copy),
		Filled:          int(c.filled),
		LongestLacking:  int(c.longest_lacking),
		OnTheWay:        int(c.on_the_way),
		LongestOnTheWay: int(c.longest_on_the_way),
	}
	if days := c.days.value; c.days.is_some {
		waits.Days = &DaysWaited{
			Mean:         float64(days.mean),
			Median:       int(days.median),
			Percentile90: int(days.percentile_90),
			Longest:      int(days.longest),
		}
	}
	return waits
}

// Crowding describes one branch.
type Crowding struct {
	ShelfSpace                   int
	OnShelf, OnHoldShelf, OnDock int   // Now.
	Nightly                      []int // Copies on the open shelves each night, after the van left.
	NightsOverfull               int
	CopiesSent, CratesSent       int // By its van, since day 0.
	VanTrips                     int // The evenings on which its van left with at least one copy.
}

// Crowding reports on each branch, in order.
func (l *Library) Crowding() (branches []Crowding, err error) {
	err = l.use(func() error {
		var list C.drift_CrowdingList
		if err := l.check(C.drift_try_Library_crowding(l.heap, l.state, &list)); err != nil {
			return err
		}
		branches = convert(unsafe.Slice(list.data, list.size), crowdingFromC)
		return l.check(C.drift_try_drop_CrowdingList(l.heap, &list))
	})
	return branches, err
}

func crowdingFromC(c C.drift_Crowding) Crowding {
	nightly := unsafe.Slice(c.nightly.data, c.nightly.size)
	return Crowding{
		ShelfSpace:     int(c.shelf_space),
		OnShelf:        int(c.on_shelf),
		OnHoldShelf:    int(c.on_hold_shelf),
		OnDock:         int(c.on_dock),
		Nightly:        convert(nightly, func(copies C.int64_t) int { return int(copies) }),
		NightsOverfull: int(c.nights_overfull),
		CopiesSent:     int(c.copies_sent),
		CratesSent:     int(c.crates_sent),
		VanTrips:       int(c.van_trips),
	}
}

// A Step says that a copy came to a place on a day.
type Step struct {
	Day   int
	Place Place
}

// A Place is a Shelf, a HoldShelf, a Dock, a Van or a Loan.
type Place interface{ isPlace() }

type (
	Shelf     struct{ Branch BranchID }
	HoldShelf struct{ Branch BranchID }
	Dock      struct{ From, To BranchID } // It's waiting at From for a run to To, with room in the van.
	Van       struct{ From, To BranchID }
	Loan      struct{ Borrower BorrowerID }
)

func (Shelf) isPlace()     {}
func (HoldShelf) isPlace() {}
func (Dock) isPlace()      {}
func (Van) isPlace()       {}
func (Loan) isPlace()      {}

// Travels lists every place that a copy has been, in order. The last is where it is now.
func (l *Library) Travels(id CopyID) (steps []Step, err error) {
	err = l.use(func() error {
		var result C.drift_StepListOrRefusal
		if err := l.check(C.drift_try_Library_travels(l.heap, l.state, C.int64_t(id), &result)); err != nil {
			return err
		}
		if result.kind != C.drift_StepListOrRefusal_ok {
			return *member[Refusal](&result.anon0)
		}
		list := member[C.drift_StepList](&result.anon0)
		steps = convert(unsafe.Slice(list.data, list.size), stepFromC)
		return l.check(C.drift_try_drop_StepList(l.heap, list))
	})
	return steps, err
}

func stepFromC(c C.drift_Step) Step {
	id, leg := *member[C.int64_t](&c.place.anon0), member[C.drift_Leg](&c.place.anon0)
	step := Step{Day: int(c.day)}
	switch c.place.kind {
	case C.drift_Place_shelf:
		step.Place = Shelf{BranchID(id)}
	case C.drift_Place_hold_shelf:
		step.Place = HoldShelf{BranchID(id)}
	case C.drift_Place_dock:
		step.Place = Dock{From: BranchID(leg.from), To: BranchID(leg.to)}
	case C.drift_Place_van:
		step.Place = Van{From: BranchID(leg.from), To: BranchID(leg.to)}
	case C.drift_Place_loan:
		step.Place = Loan{BorrowerID(id)}
	default:
		panic("drift: the library has a kind of place that this package doesn't know")
	}
	return step
}

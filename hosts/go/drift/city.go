package drift

// #include "lib/drift.h"
import "C"

import (
	"runtime"
	"unsafe"
)

// An id is a position, counted from 0, in one of a City's lists.
type (
	BranchID   int
	TitleID    int
	CopyID     int
	BorrowerID int
)

// A City is what a simulation starts from. New keeps no reference to it.
type City struct {
	Branches []Branch
	// Popularity has an entry for each title. Borrowers ask for titles in proportion to these.
	Popularity []uint32
	Copies     []Copy
	Borrowers  []Borrower
}

type Branch struct {
	ShelfSpace int // How many copies fit on its open shelves, at least 1.
	VanCrates  int // How many crates its van can take away on each evening that it runs, at least 1.

	// These are weekdays from 0 to 6, in any order. A day's weekday is its number modulo 7.
	ClosedDays []int // It lends nothing, and no van leaves it or is unloaded there. It can't be all seven.
	NoVanDays  []int // Its own van doesn't leave.
}

type Copy struct {
	Title TitleID
	Home  BranchID
}

// A Borrower is a made-up reader's habits. Each chance is from 0 to 1.
type Borrower struct {
	Branch            BranchID // Where they borrow, pick up reservations, and usually return things.
	OtherBranch       BranchID // Where else they return things.
	OtherBranchChance float64  // That they return a copy at OtherBranch.
	VisitChance       float64  // Each day, that they come in for a title.
	ReserveChance     float64  // That they reserve it if it's not there, instead of browsing.
	CollectChance     float64  // Each day, that they collect a copy that's ready for them.
	LoanDays          int      // How long they keep a copy, at least 1.
	TripChance        float64  // Each day, that they pause their reservations and leave town.
	TripDays          int      // How long a trip lasts.
}

// Routing says what happens to a copy that nobody has reserved.
type Routing uint8

const (
	// ReturnHome sends it back to its home branch.
	ReturnHome Routing = C.drift_Routing_return_home
	// Float leaves it wherever it's returned.
	Float Routing = C.drift_Routing_float
	// FloatSurplusHome is Float, but a crowded branch sends other branches' copies home.
	FloatSurplusHome Routing = C.drift_Routing_float_surplus_home
	// FloatSurplusToEmptiest is Float, but a crowded branch sends copies to the emptiest one.
	FloatSurplusToEmptiest Routing = C.drift_Routing_float_surplus_to_emptiest
)

type Policy struct {
	Routing   Routing
	HoldDays  int // How many whole days a reader has to collect a copy, at least 1. Closed days don't count.
	CrateSize int // How many copies fit in a crate, at least 1.

	// A branch's copies beyond this share of its shelf space are surplus. Only the surplus routings
	// need it. Once every branch has reached it, only overflow moves.
	FillPercent int
}

func (p Policy) toC() C.drift_GivenPolicy {
	return C.drift_GivenPolicy{
		routing:      C.drift_Routing(p.Routing),
		hold_days:    C.int64_t(p.HoldDays),
		crate_size:   C.int64_t(p.CrateSize),
		fill_percent: C.int64_t(p.FillPercent),
	}
}

// The result points into Go's memory, and can only be passed to C until pins is unpinned.
func (c City) toC(pins *runtime.Pinner) (city C.drift_GivenCity) {
	city.branches.data, city.branches.size = pinned(pins, c.Branches,
		func(branch Branch) C.drift_GivenBranch { return branch.toC(pins) })
	city.copies.data, city.copies.size = pinned(pins, c.Copies, Copy.toC)
	city.borrowers.data, city.borrowers.size = pinned(pins, c.Borrowers, Borrower.toC)
	city.popularity.data, city.popularity.size = pinned(pins, c.Popularity,
		func(weight uint32) C.uint32_t { return C.uint32_t(weight) })
	return city
}

func (b Branch) toC(pins *runtime.Pinner) C.drift_GivenBranch {
	branch := C.drift_GivenBranch{shelf_space: C.int64_t(b.ShelfSpace), van_crates: C.int64_t(b.VanCrates)}
	weekdayToC := func(weekday int) C.int64_t { return C.int64_t(weekday) }
	branch.closed_days.data, branch.closed_days.size = pinned(pins, b.ClosedDays, weekdayToC)
	branch.no_van_days.data, branch.no_van_days.size = pinned(pins, b.NoVanDays, weekdayToC)
	return branch
}

func (c Copy) toC() C.drift_NewCopy {
	return C.drift_NewCopy{title: C.int64_t(c.Title), home: C.int64_t(c.Home)}
}

func (b Borrower) toC() C.drift_GivenBorrower {
	return C.drift_GivenBorrower{
		branch:              C.int64_t(b.Branch),
		other_branch:        C.int64_t(b.OtherBranch),
		other_branch_chance: C.double(b.OtherBranchChance),
		visit_chance:        C.double(b.VisitChance),
		reserve_chance:      C.double(b.ReserveChance),
		collect_chance:      C.double(b.CollectChance),
		loan_days:           C.int64_t(b.LoanDays),
		trip_chance:         C.double(b.TripChance),
		trip_days:           C.int64_t(b.TripDays),
	}
}

func pinned[From, To any](pins *runtime.Pinner, items []From, toC func(From) To) (*To, C.size_t) {
	if len(items) == 0 {
		return nil, 0
	}
	data := unsafe.SliceData(convert(items, toC))
	pins.Pin(data)
	return data, C.size_t(len(items))
}

func convert[From, To any](items []From, f func(From) To) []To {
	converted := make([]To, len(items))
	for i, item := range items {
		converted[i] = f(item)
	}
	return converted
}

package drift

import (
	"fmt"
	"math"
	"reflect"
	"runtime"
	"slices"
	"testing"
	"unsafe"
)

func TestEachHabitReachesTheLibrary(t *testing.T) {
	type outcome struct {
		atlas, novel Step // Where each copy ends up.
		paused       int
	}
	untouched, returned := Step{0, Shelf{north}}, Step{3, Shelf{south}}

	// Ann lives in the south. On day 0 she has the novel, and the atlas is in the north.
	for name, each := range map[string]struct {
		habits   Borrower
		reserves bool // The test reserves the atlas for her.
		want     outcome
	}{
		"none": {want: outcome{untouched, returned, 0}},
		"OtherBranchChance": {
			habits: Borrower{OtherBranchChance: 1},
			want:   outcome{untouched, Step{3, Shelf{east}}, 0},
		},
		"VisitChance": {
			habits: Borrower{VisitChance: 1},
			want:   outcome{untouched, Step{3, Loan{ann}}, 0},
		},
		"ReserveChance": {
			habits: Borrower{VisitChance: 1, ReserveChance: 1},
			want:   outcome{Step{4, Loan{ann}}, Step{3, Loan{ann}}, 0},
		},
		"CollectChance": {
			habits:   Borrower{CollectChance: 1},
			reserves: true,
			want:     outcome{Step{2, Loan{ann}}, returned, 0},
		},
		"TripChance": {
			habits:   Borrower{TripChance: 1, TripDays: 9},
			reserves: true,
			want:     outcome{untouched, Step{0, Loan{ann}}, 1},
		},
		"TripDays": {
			habits: Borrower{TripChance: 1, TripDays: 4},
			want:   outcome{untouched, Step{4, Shelf{south}}, 0},
		},
	} {
		t.Run(name, func(t *testing.T) {
			city := town(Copy{atlas, north}, Copy{novel, north})
			each.habits.Branch, each.habits.OtherBranch, each.habits.LoanDays = south, east, 3
			city.Borrowers = []Borrower{each.habits}
			library := open(t, city, floating)
			must(t, library.Borrow(ann, 1))
			if each.reserves {
				must(t, library.Reserve(ann, atlas, south))
			}
			must(t, library.Simulate(5))

			waits, err := library.Waits()
			expect(t, outcome{lastStep(t, library, 0), lastStep(t, library, 1), waits.Paused}, err, each.want)
		})
	}
}

// A run can't show a chance's exact value, so this looks at what C is given.
func TestEachSettingIsPassedExactly(t *testing.T) {
	b := Borrower{
		Branch: 1, OtherBranch: 2, LoanDays: 3, TripDays: 4,
		OtherBranchChance: 0.1, VisitChance: 0.2, ReserveChance: 0.3, CollectChance: 0.4, TripChance: 0.6,
	}.toC()
	expect(t, fmt.Sprint(b.branch, b.other_branch, b.loan_days, b.trip_days), nil, "1 2 3 4")
	chances := fmt.Sprint(b.other_branch_chance, b.visit_chance, b.reserve_chance, b.collect_chance, b.trip_chance)
	expect(t, chances, nil, "0.1 0.2 0.3 0.4 0.6")

	p := Policy{HoldDays: 7, CrateSize: 20, FillPercent: 85}.toC()
	expect(t, fmt.Sprint(p.hold_days, p.crate_size, p.fill_percent), nil, "7 20 85")

	var pins runtime.Pinner
	defer pins.Unpin()
	popularity := City{Popularity: []uint32{5, 0, math.MaxUint32}}.toC(&pins).popularity
	expect(t, fmt.Sprint(unsafe.Slice(popularity.data, popularity.size)), nil, "[5 0 4294967295]")
}

func TestEachRoutingReachesTheLibrary(t *testing.T) {
	// North has room for four. It gets a fifth copy, from the east, while the south is emptier.
	copies := append(slices.Repeat([]Copy{{atlas, north}}, 4), Copy{atlas, east}, Copy{atlas, east})
	for routing, want := range map[Routing][]int{
		ReturnHome:             {4, 0, 2},
		Float:                  {5, 0, 1},
		FloatSurplusHome:       {4, 0, 2},
		FloatSurplusToEmptiest: {4, 1, 1},
	} {
		policy := floating
		policy.Routing = routing
		library := open(t, town(copies...), policy)
		must(t, library.Borrow(ann, 4), library.Return(4, north))
		_, isOnDock := lastStep(t, library, 4).Place.(Dock)
		expect(t, isOnDock, nil, routing == ReturnHome)

		must(t, library.Simulate(2))
		branches, err := library.Crowding()
		expect(t, convert(branches, func(branch Crowding) int { return branch.OnShelf }), err, want)
	}
}

func TestEachBranchsTimetableReachesTheLibrary(t *testing.T) {
	city := town(Copy{atlas, north})
	city.Branches[north].NoVanDays = []int{1, 0, 1}
	city.Branches[south].ClosedDays = []int{3}
	library := open(t, city, floating)
	must(t, library.Reserve(ann, atlas, south), library.Simulate(5))
	expect(t, lastStep(t, library, 0), nil, Step{4, HoldShelf{south}})
}

func TestTheSeedReachesTheLibrary(t *testing.T) {
	city := town(make([]Copy, 30)...)
	city.Borrowers = slices.Repeat([]Borrower{{VisitChance: 0.5, LoanDays: 3}}, 10)
	run := func(seed uint64) []Crowding {
		library, err := New(city, floating, seed)
		must(t, err)
		defer library.Close()
		must(t, library.Simulate(20))
		branches, err := library.Crowding()
		must(t, err)
		return branches
	}

	expect(t, run(1), nil, run(1))
	for _, other := range []uint64{2, 1 + 1<<63} {
		if reflect.DeepEqual(run(1), run(other)) {
			t.Errorf("seeds 1 and %d gave the same nights", other)
		}
	}
}

package drift

import (
	"slices"
	"testing"
)

func TestTravelsShowEveryKindOfPlace(t *testing.T) {
	library := open(t, town(Copy{atlas, east}), floating)
	must(t, library.Reserve(cy, atlas, south), library.EndDay(), library.EndDay())
	_, err := library.Collect(cy, atlas)
	must(t, err)

	steps, err := library.Travels(0)
	expect(t, steps, err, []Step{
		{0, Shelf{east}}, {0, Dock{east, south}}, {0, Van{east, south}}, {1, HoldShelf{south}}, {2, Loan{cy}},
	})
	if _, err := library.Travels(1); err != ErrUnknownCopy {
		t.Fatalf("got %v", err)
	}
}

func TestCrowdingFollowsSurplusOutOfABranch(t *testing.T) {
	policy := floating
	policy.Routing = FloatSurplusToEmptiest
	library := open(t, town(slices.Repeat([]Copy{{atlas, north}}, 10)...), policy)
	must(t, library.Reserve(ann, atlas, north), library.EndDay(), library.EndDay())

	branches, err := library.Crowding()
	expect(t, branches, err, []Crowding{
		{ShelfSpace: 4, OnShelf: 4, OnHoldShelf: 1, Nightly: []int{6, 4}, NightsOverfull: 1, CopiesSent: 5, CratesSent: 2, VanTrips: 2},
		{ShelfSpace: 4, OnShelf: 3, Nightly: []int{0, 3}},
		{ShelfSpace: 4, Nightly: []int{0, 0}},
	})
}

func TestWaitsForOneCopyThatGoesDownALine(t *testing.T) {
	city := town(Copy{atlas, south})
	city.Borrowers = slices.Repeat([]Borrower{{Branch: south, CollectChance: 1, LoanDays: 3}}, 20)
	city.Borrowers[11].CollectChance = 0
	library := open(t, city, floating)
	for reader := range BorrowerID(20) {
		must(t, library.Reserve(reader, atlas, south))
	}
	must(t, library.Cancel(18, atlas), library.Cancel(19, atlas))
	must(t, library.Pause(15, atlas), library.Pause(16, atlas), library.Pause(17, atlas))

	// Each reader has it for four days. The twelfth leaves it to expire on day 46, and the
	// thirteenth collects it the next day.
	must(t, library.Simulate(47))
	want := Waits{
		Collected: 11, Expired: 1, Canceled: 2, Paused: 3, LackingACopy: 2, Filled: 1, LongestLacking: 47,
		Days: &DaysWaited{Mean: 20, Median: 20, Percentile90: 36, Longest: 40},
	}
	waits, err := library.Waits()
	expect(t, waits, err, want)
	waits, err = library.WaitsAt(south)
	expect(t, waits, err, want)
	waits, err = library.WaitsAt(north)
	expect(t, waits, err, Waits{})
	if _, err := library.WaitsAt(3); err != ErrUnknownBranch {
		t.Fatalf("got %v", err)
	}
}

// Numbers that are equal in the test above differ here, so that none can stand in for another.
func TestWaitsKeepTheirNumbersApart(t *testing.T) {
	city := town(make([]Copy, 5)...)
	city.Borrowers = slices.Repeat([]Borrower{{LoanDays: 1}}, 12)
	library := open(t, city, floating)
	for reader := range BorrowerID(12) {
		must(t, library.Reserve(reader, atlas, north))
	}
	must(t, library.Cancel(11, atlas), library.Pause(9, atlas), library.Pause(10, atlas))
	waits, err := library.Waits()
	expect(t, waits, err, Waits{Canceled: 1, Paused: 2, LackingACopy: 9})

	// Two readers collect a copy that took no days. Three let theirs expire, and two of the next
	// three collect.
	must(t, library.EndDay())
	for _, reader := range []BorrowerID{0, 1} {
		_, err = library.Collect(reader, atlas)
		must(t, err)
	}
	must(t, library.EndDay(), library.EndDay())
	for _, reader := range []BorrowerID{5, 6} {
		_, err = library.Collect(reader, atlas)
		must(t, err)
	}
	waits, err = library.Waits()
	expect(t, waits, err, Waits{
		Collected: 4, Expired: 3, Canceled: 1, Paused: 2, LackingACopy: 1, Filled: 1, LongestLacking: 3,
		Days: &DaysWaited{Mean: 1, Median: 0, Percentile90: 2, Longest: 2},
	})
}

func TestWaitsShowCopiesThatAreStuckOnADock(t *testing.T) {
	city := town(make([]Copy, 10)...)
	city.Borrowers = slices.Repeat([]Borrower{{LoanDays: 1}}, 10)
	library := open(t, city, floating)
	for reader := range BorrowerID(10) {
		must(t, library.Reserve(reader, atlas, south))
	}

	// Three have arrived, three are in the van, and four are on the dock.
	must(t, library.EndDay(), library.EndDay())
	want := Waits{Filled: 10, OnTheWay: 7, LongestOnTheWay: 2}
	waits, err := library.Waits()
	expect(t, waits, err, want)
	waits, err = library.WaitsAt(south)
	expect(t, waits, err, want)
}

func TestCrowdingShowsWhatTheVanLeftOnTheDock(t *testing.T) {
	city := town(slices.Repeat([]Copy{{atlas, east}}, 9)...)
	city.Branches[north].VanCrates = 2
	policy := floating
	policy.Routing = ReturnHome
	library := open(t, city, policy)
	for id := range CopyID(9) {
		must(t, library.Borrow(ann, id), library.Return(id, north))
	}
	must(t, library.EndDay())

	branches, err := library.Crowding()
	must(t, err)
	expect(t, branches[north], nil, Crowding{ShelfSpace: 4, OnDock: 3, Nightly: []int{0}, CopiesSent: 6, CratesSent: 2, VanTrips: 1})
}

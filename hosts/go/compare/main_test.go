package main

import (
	"fmt"
	"io"
	"regexp"
	"slices"
	"strings"
	"testing"

	"bookdrift/drift"
)

const farMeadow = 7

// afterAYear returns each branch's crowding, and how many copies the vans carried.
func afterAYear(t *testing.T, policy drift.Policy) (crowding []drift.Crowding, carried int) {
	library, err := drift.New(inventCity(1, 1), policy, 1)
	if err != nil {
		t.Fatal(err)
	}
	defer library.Close()
	if err := library.Simulate(365); err != nil {
		t.Fatal(err)
	}
	if crowding, err = library.Crowding(); err != nil {
		t.Fatal(err)
	}
	for _, branch := range crowding {
		carried += branch.CopiesSent
	}
	return crowding, carried
}

func TestOnlyFloatingWithoutSurplusRunsLeavesShelvesBare(t *testing.T) {
	_, carriedHome := afterAYear(t, policyFor(drift.ReturnHome))
	for _, each := range routings {
		crowding, carried := afterAYear(t, policyFor(each.routing))
		isBare := crowding[farMeadow].OnShelf*2 < crowding[farMeadow].ShelfSpace
		isPiledUp := crowding[station].NightsOverfull > 0
		if drifts := each.routing == drift.Float; isBare != drifts || isPiledUp != drifts {
			t.Errorf("%s: bare is %v, and piled up is %v", each.heading, isBare, isPiledUp)
		}
		if each.routing != drift.ReturnHome && carried >= carriedHome {
			t.Errorf("%s: vans carried %d copies, against %d", each.heading, carried, carriedHome)
		}
	}
}

func TestAStrictFillPercentLeavesNoShelfOverfull(t *testing.T) {
	for _, routing := range []drift.Routing{drift.FloatSurplusHome, drift.FloatSurplusToEmptiest} {
		policy := policyFor(routing)
		for _, policy.FillPercent = range []int{50, 70} {
			crowding, _ := afterAYear(t, policy)
			for id, branch := range crowding {
				if branch.NightsOverfull > 0 {
					t.Errorf("%+v: %s was overfull on %d nights", policy, branches[id].name, branch.NightsOverfull)
				}
			}
		}
	}
}

func TestTheSeedDecidesTheReport(t *testing.T) {
	report := func(seed uint64) string {
		var out strings.Builder
		if err := compare(&out, options{days: 20, scale: 1, seed: seed, follow: new(drift.CopyID)}); err != nil {
			t.Fatal(err)
		}
		return out.String()
	}
	first := report(1)
	if first != report(1) || first == report(2) {
		t.Error("the report doesn't follow the seed")
	}
	if strings.Count(first, "day   0  on the shelf at Central") != len(routings) {
		t.Errorf("copy 0's travels are missing from:\n%s", first)
	}
}

func TestEachPolicyShowsTheCopiesOnTheWay(t *testing.T) {
	// Everyone at Station reserves a copy from Central, whose van takes 20 a day.
	city := drift.City{
		Branches:   slices.Repeat([]drift.Branch{{ShelfSpace: 100, VanCrates: 1}}, 2),
		Popularity: []uint32{1},
		Copies:     make([]drift.Copy, 90),
		Borrowers:  slices.Repeat([]drift.Borrower{{Branch: station, VisitChance: 1, ReserveChance: 1, LoanDays: 9}}, 90),
	}
	for _, each := range routings {
		var out strings.Builder
		err := simulate(&out, city, each.routing, options{days: 3})
		if err != nil || !strings.Contains(out.String(), "on the way: 50. Most days waited for one so far: 3.") {
			t.Errorf("%s: got %v and:\n%s", each.heading, err, &out)
		}
	}
}

func TestEachPolicyShowsTheTripsOfAllItsVans(t *testing.T) {
	for _, each := range routings {
		crowding, _ := afterAYear(t, policyFor(each.routing))
		trips := 0
		for _, branch := range crowding {
			trips += branch.VanTrips
		}
		var out strings.Builder
		err := simulate(&out, inventCity(1, 1), each.routing, options{days: 365, seed: 1})
		if err != nil || !strings.Contains(out.String(), fmt.Sprintf("Van trips: %d.", trips)) {
			t.Errorf("%s: want %d trips, and got %v and:\n%s", each.heading, trips, err, &out)
		}
	}
}

func TestWeeklyVansRunOnWeekdays0And3(t *testing.T) {
	before := slices.Repeat([]string{"Van trips: 0"}, len(routings))
	for day := range 14 {
		var out strings.Builder
		if err := compare(&out, options{days: day + 1, scale: 1, seed: 1, weekly: true}); err != nil {
			t.Fatal(err)
		}
		after := regexp.MustCompile(`Van trips: \d+`).FindAllString(out.String(), -1)
		for at, each := range routings {
			if ran := after[at] != before[at]; ran != (day%7 == 0 || day%7 == 3) {
				t.Errorf("%s: day %d went from %q to %q", each.heading, day, before[at], after[at])
			}
		}
		before = after
	}
}

func TestWeeklyBranchesCloseOnWeekday6(t *testing.T) {
	city := inventCity(1, 1)
	setWeeklyTimetable(city.Branches)
	for id, branch := range city.Branches {
		if !slices.Equal(branch.ClosedDays, []int{6}) {
			t.Errorf("branch %d is closed on %v", id, branch.ClosedDays)
		}
	}
}

func TestBadOptionsAreRefused(t *testing.T) {
	missing := drift.CopyID(11_100)
	for _, o := range []options{{days: 0, scale: 1}, {days: 1, scale: 0}, {days: 1, scale: 1, follow: &missing}} {
		if compare(io.Discard, o) == nil {
			t.Errorf("%+v was accepted", o)
		}
	}
}

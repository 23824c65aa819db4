package drift

import (
	"errors"
	"fmt"
	"math"
	"strings"
	"testing"
)

const (
	north, south, east BranchID   = 0, 1, 2
	atlas, novel       TitleID    = 0, 1
	ann, bo, cy        BorrowerID = 0, 1, 2
)

var floating = Policy{Routing: Float, HoldDays: 2, CrateSize: 3, FillPercent: 100}

// Nobody in this town does anything unless a test does it for them.
func town(copies ...Copy) City {
	branch, idle := Branch{ShelfSpace: 4, VanCrates: 1}, Borrower{LoanDays: 3}
	return City{
		Branches:   []Branch{branch, branch, branch},
		Popularity: []uint32{1, 0},
		Copies:     copies,
		Borrowers:  []Borrower{idle, idle, idle},
	}
}

func open(t *testing.T, city City, policy Policy) *Library {
	t.Helper()
	library, err := New(city, policy, 1)
	must(t, err)
	t.Cleanup(library.Close)
	return library
}

func must(t *testing.T, errs ...error) {
	t.Helper()
	if err := errors.Join(errs...); err != nil {
		t.Fatal(err)
	}
}

func TestDaysPassInAnEmptyCity(t *testing.T) {
	library := open(t, City{}, floating)
	must(t, library.Simulate(3), library.EndDay(), library.Simulate(0))
	if day, err := library.Day(); day != 4 || err != nil {
		t.Fatalf("got day %d and %v", day, err)
	}
	if library.Simulate(-1) == nil {
		t.Fatal("simulated a negative number of days")
	}
}

func TestABadSetupSaysWhatIsWrong(t *testing.T) {
	for want, spoil := range map[string]func(*City, *Policy){
		"copy 0 has an unknown title":       func(c *City, _ *Policy) { c.Copies[0].Title = 2 },
		"copy 0 has an unknown home branch": func(c *City, _ *Policy) { c.Copies[0].Home = -1 },
		"borrower 2 uses an unknown branch": func(c *City, _ *Policy) { c.Borrowers[2].Branch = 3 },
		"ShelfSpace":                        func(c *City, _ *Policy) { c.Branches[1].ShelfSpace = 0 },
		"VanCrates":                         func(c *City, _ *Policy) { c.Branches[1].VanCrates = 0 },
		"Chance":                            func(c *City, _ *Policy) { c.Borrowers[1].VisitChance = math.NaN() },
		"LoanDays":                          func(c *City, _ *Policy) { c.Borrowers[1].LoanDays = 0 },
		"HoldDays":                          func(_ *City, p *Policy) { p.HoldDays = 0 },
		"CrateSize":                         func(_ *City, p *Policy) { p.CrateSize = 0 },
		"FillPercent":                       func(_ *City, p *Policy) { p.Routing, p.FillPercent = FloatSurplusHome, 0 },
		"Routing":                           func(_ *City, p *Policy) { p.Routing = 4 },
	} {
		city, policy := town(Copy{atlas, north}), floating
		spoil(&city, &policy)
		if _, err := New(city, policy, 1); err == nil || !strings.Contains(err.Error(), want) {
			t.Errorf("got %v, want %q", err, want)
		}

		strand(&city)
		if _, err := New(city, policy, 1); err == nil || !strings.Contains(err.Error(), want) {
			t.Errorf("with a missing run too, got %v, want %q", err, want)
		}
	}
}

func TestABadSettingSaysWhoseItIs(t *testing.T) {
	for _, each := range []struct {
		want  string
		spoil func(*City, *Policy)
	}{
		{"borrower 2: VisitChance must be from 0 to 1", func(c *City, _ *Policy) { c.Borrowers[2].VisitChance = 1.5 }},
		{"borrower 2: VisitChance must be from 0 to 1", func(c *City, _ *Policy) { c.Borrowers[2].VisitChance = math.NaN() }},
		{"branch 1: VanCrates must be at least 1", func(c *City, _ *Policy) { c.Branches[1].VanCrates = 0 }},
		{"branch 1: NoVanDays must be from 0 to 6", func(c *City, _ *Policy) { c.Branches[1].NoVanDays = []int{7, 2} }},
		{"branch 1: NoVanDays must be from 0 to 6", func(c *City, _ *Policy) { c.Branches[1].NoVanDays = []int{2, -1} }},
		{
			"branch 1: ClosedDays must be fewer than all seven weekdays",
			func(c *City, _ *Policy) { c.Branches[1].ClosedDays = []int{6, 5, 4, 3, 2, 1, 0, 3} },
		},
		{
			"policy: FillPercent must be at least 1 with a surplus routing",
			func(_ *City, p *Policy) { p.Routing, p.FillPercent = FloatSurplusHome, 0 },
		},
	} {
		city, policy := town(), floating
		each.spoil(&city, &policy)
		if _, err := New(city, policy, 1); err == nil || err.Error() != "drift: "+each.want {
			t.Errorf("got %v, want %q", err, each.want)
		}
	}
}

func TestACityThatWouldStrandCopiesIsRefused(t *testing.T) {
	city := town(Copy{atlas, north})
	strand(&city)
	_, err := New(city, floating, 1)
	expect(t, fmt.Sprint(err), nil, "drift: branch 0 never has a van run to branch 2")

	city.Branches[east].ClosedDays = []int{6, 1, 1}
	open(t, city, floating)

	// A branch needs no run to itself.
	city.Branches = []Branch{{ShelfSpace: 4, VanCrates: 1, NoVanDays: []int{0, 1, 2, 3, 4, 5, 6}}}
	open(t, city, floating)
}

// North's van only leaves on the evening before East's closed day.
func strand(city *City) {
	city.Branches[north].NoVanDays = []int{0, 1, 2, 3, 4, 5}
	city.Branches[east].ClosedDays = []int{0}
}

func TestAClosedLibraryRefusesCalls(t *testing.T) {
	library := open(t, town(), floating)
	library.Close()
	if err := library.EndDay(); err != ErrClosed {
		t.Fatalf("got %v", err)
	}
}

package drift

import (
	"errors"
	"reflect"
	"testing"
)

const (
	north, south, east BranchID   = 0, 1, 2
	atlas, novel       TitleID    = 0, 1
	ann, bo, cy        BorrowerID = 0, 1, 2
)

var floating = Policy{Routing: Float, HoldDays: 2, CrateSize: 3, FillPercent: 100}

// Nobody in this town does anything unless a test does it for them.
func town(copies ...Copy) City {
	branch, idle := Branch{ShelfSpace: 4, VanCrates: 1}, Borrower{LoanDays: 3}
	return City{
		Branches:   []Branch{branch, branch, branch},
		Popularity: []uint32{1, 0},
		Copies:     copies,
		Borrowers:  []Borrower{idle, idle, idle},
	}
}

func open(t *testing.T, city City, policy Policy) *Library {
	t.Helper()
	library, err := New(city, policy, 1)
	must(t, err)
	t.Cleanup(library.Close)
	return library
}

func must(t *testing.T, errs ...error) {
	t.Helper()
	if err := errors.Join(errs...); err != nil {
		t.Fatal(err)
	}
}

func expect[T any](t *testing.T, got T, err error, want T) {
	t.Helper()
	if err != nil || !reflect.DeepEqual(got, want) {
		t.Fatalf("got %+v and %v, want %+v", got, err, want)
	}
}

func lastStep(t *testing.T, library *Library, id CopyID) Step {
	t.Helper()
	steps, err := library.Travels(id)
	must(t, err)
	return steps[len(steps)-1]
}

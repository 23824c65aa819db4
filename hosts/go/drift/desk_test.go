package drift

import (
	"slices"
	"sync"
	"sync/atomic"
	"testing"
)

func TestAPausedReaderKeepsTheirPlace(t *testing.T) {
	library := open(t, town(Copy{atlas, north}, Copy{novel, north}), floating)
	must(t, library.Borrow(cy, 1))
	for _, reader := range []BorrowerID{ann, bo, cy} {
		must(t, library.Reserve(reader, novel, east))
	}
	must(t, library.Pause(ann, novel))

	for _, next := range []BorrowerID{bo, ann, cy} {
		must(t, library.Return(1, east))
		if id, err := library.Collect(next, novel); id != 1 || err != nil {
			t.Fatalf("reader %d got copy %d and %v", next, id, err)
		}
		if next == bo {
			must(t, library.Resume(ann, novel))
		}
	}
}

func TestEachRefusalReachesGo(t *testing.T) {
	library := open(t, town(Copy{atlas, north}), floating)
	must(t, library.Borrow(cy, 0), library.Reserve(ann, atlas, north), library.Reserve(bo, atlas, north))
	must(t, library.Pause(bo, atlas))
	_, notReady := library.Collect(ann, atlas)

	for want, got := range map[Refusal]error{
		ErrUnknownBranch:   library.Return(0, 3),
		ErrUnknownTitle:    library.Cancel(ann, -1),
		ErrUnknownCopy:     library.Borrow(ann, 1),
		ErrUnknownBorrower: library.Borrow(3, 0),
		ErrNoCopies:        library.Reserve(ann, novel, north),
		ErrAlreadyReserved: library.Reserve(ann, atlas, south),
		ErrNotReserved:     library.Cancel(cy, atlas),
		ErrAlreadyPaused:   library.Pause(bo, atlas),
		ErrNotPaused:       library.Resume(ann, atlas),
		ErrNotReady:        notReady,
		ErrNotOnShelf:      library.Borrow(ann, 0),
		ErrNotOnLoan:       open(t, town(Copy{atlas, north}), floating).Return(0, north),
	} {
		if got != want || refusalMessages[want] == "" {
			t.Errorf("got %v, want refusal %d (%v)", got, want, want)
		}
	}
	must(t, library.Cancel(ann, atlas))
}

func TestAClosedBranchLendsNothing(t *testing.T) {
	city := town(Copy{atlas, south}, Copy{novel, south})
	city.Branches[south].ClosedDays = []int{6, 1, 1}
	library := open(t, city, floating)
	must(t, library.Reserve(ann, atlas, south), library.EndDay())

	_, err := library.Collect(ann, atlas)
	expect(t, []error{err, library.Borrow(bo, 1)}, nil, []error{ErrBranchClosed, ErrBranchClosed})
	expect(t, err.Error(), nil, "drift: the branch is closed")
	must(t, library.EndDay(), library.Borrow(bo, 1))
}

func TestReadersRacingForCopiesGetEachOnce(t *testing.T) {
	copies := make([]Copy, 500)
	library := open(t, town(copies...), floating)

	var loans atomic.Int64
	var readers sync.WaitGroup
	for _, reader := range []BorrowerID{ann, bo, cy} {
		readers.Add(1)
		go func() {
			defer readers.Done()
			for id := range copies {
				if err := library.Borrow(reader, CopyID(id)); err == nil {
					loans.Add(1)
				} else if err != ErrNotOnShelf {
					t.Error(err)
				}
				if err := library.EndDay(); err != nil {
					t.Error(err)
				}
			}
		}()
	}
	readers.Wait()
	if day, _ := library.Day(); loans.Load() != 500 || day != 1500 {
		t.Fatalf("got %d loans by day %d", loans.Load(), day)
	}
}

func TestReadersRacingForADockGetEachCopyOnceAndLeaveAReservedOne(t *testing.T) {
	copies := make([]Copy, 500)
	library := open(t, town(copies...), Policy{Routing: ReturnHome, HoldDays: 2, CrateSize: 1})
	for id := range CopyID(len(copies)) {
		must(t, library.Borrow(ann, id))
	}
	must(t, library.Reserve(cy, atlas, east))
	for id := range CopyID(len(copies)) {
		must(t, library.Return(id, south))
	}

	var loans atomic.Int64
	var readers sync.WaitGroup
	for _, reader := range []BorrowerID{ann, bo} {
		readers.Add(1)
		go func() {
			defer readers.Done()
			for id := range CopyID(len(copies)) {
				if err := library.Borrow(reader, id); err == nil {
					loans.Add(1)
				} else if err != ErrNotOnShelf {
					t.Error(err)
				}
			}
		}()
	}
	readers.Wait()
	expect(t, loans.Load(), nil, 499)

	must(t, library.Borrow(cy, 0))
	steps, err := library.Travels(0)
	expect(t, steps, err, []Step{{0, Shelf{north}}, {0, Loan{ann}}, {0, Dock{south, east}}, {0, Loan{cy}}})
}

func TestABestsellerReachesEveryoneInALongLine(t *testing.T) {
	const copies, readers = 1_000, 20_000
	city := town(make([]Copy, copies)...)
	city.Branches = slices.Repeat([]Branch{{ShelfSpace: 500, VanCrates: 100}}, 3)
	city.Borrowers = slices.Repeat([]Borrower{{Branch: east, CollectChance: 0.5, LoanDays: 3}}, readers)
	library := open(t, city, floating)
	for reader := range BorrowerID(readers) {
		must(t, library.Reserve(reader, atlas, south))
	}

	must(t, library.Simulate(200))
	if waits, err := library.Waits(); err != nil || waits.Collected+waits.Expired != readers {
		t.Fatalf("got %+v and %v", waits, err)
	}
}

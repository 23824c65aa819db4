package drift

import (
	"fmt"
	"slices"
	"syscall"
	"testing"
	"time"
)

// Unlike the clock, this doesn't count the time that other programs had the processor.
func cpuTime(t *testing.T) time.Duration {
	var usage syscall.Rusage
	must(t, syscall.Getrusage(syscall.RUSAGE_SELF, &usage))
	return time.Duration(usage.Utime.Nano() + usage.Stime.Nano())
}

// Times the same work in this many small pieces, such as lines or cities, and then in one large
// piece, which may take up to five times as long. Each gets the best of three tries, since the
// machine may be busy.
func expectOnePieceIsNoSlower(t *testing.T, pieces int, timeIn func(pieces int) time.Duration) {
	t.Helper()
	many := min(timeIn(pieces), timeIn(pieces), timeIn(pieces))
	one := timeIn(1)
	for try := 1; try < 3 && one > 5*many; try++ {
		one = timeIn(1)
	}
	if one > 5*many {
		t.Errorf("took %v in one piece, and %v in %d", one, many, pieces)
	}
}

const eagerReaders = 50_000

// Every reader comes in each day for one of these titles, which have a copy each.
func eagerTown(titles int) City {
	city := town()
	city.Popularity = slices.Repeat([]uint32{1}, titles)
	for title := range TitleID(titles) {
		city.Copies = append(city.Copies, Copy{title, north})
	}
	city.Borrowers = slices.Repeat([]Borrower{{VisitChance: 1, ReserveChance: 1, LoanDays: 3}}, eagerReaders)
	return city
}

func TestABestsellerDoesNotSlowTheSimulation(t *testing.T) {
	expectOnePieceIsNoSlower(t, 1000, func(titles int) time.Duration {
		library := open(t, eagerTown(titles), floating)
		start := cpuTime(t)
		must(t, library.Simulate(3))
		return cpuTime(t) - start
	})
}

func TestNoCallSearchesALineForItsReader(t *testing.T) {
	type call func(*Library, BorrowerID, TitleID) error
	reserve := func(l *Library, reader BorrowerID, title TitleID) error { return l.Reserve(reader, title, north) }
	collect := func(l *Library, reader BorrowerID, title TitleID) error {
		_, err := l.Collect(reader, title)
		return err
	}

	for name, each := range map[string]struct {
		calls []call
		want  error
	}{
		"reserve twice":      {[]call{reserve}, ErrAlreadyReserved},
		"collect too soon":   {[]call{collect}, ErrNotReady},
		"pause and resume":   {[]call{(*Library).Pause, (*Library).Resume}, nil},
		"cancel and reserve": {[]call{(*Library).Cancel, reserve}, nil},
	} {
		t.Run(name, func(t *testing.T) {
			expectOnePieceIsNoSlower(t, 1000, func(titles int) time.Duration {
				library := open(t, eagerTown(titles), floating)
				for reader := range eagerReaders {
					must(t, library.Reserve(BorrowerID(reader), TitleID(reader%titles), north))
				}

				const last = eagerReaders - 1
				start := cpuTime(t)
				for _, call := range slices.Repeat(each.calls, 10_000) {
					if err := call(library, last, TitleID(last%titles)); err != each.want {
						t.Fatalf("got %v, want %v", err, each.want)
					}
				}
				return cpuTime(t) - start
			})
		})
	}
}

func TestABacklogOnADockDoesNotSlowEachEvening(t *testing.T) {
	const backlog = 4_000
	expectOnePieceIsNoSlower(t, 1000, func(titles int) time.Duration {
		// There are copies to spare, but none in the south.
		city := eagerTown(titles)
		city.Copies = slices.Repeat(city.Copies, 2*backlog/titles)
		library := open(t, city, Policy{Routing: Float, HoldDays: 100, CrateSize: 1})
		for reader := range backlog {
			must(t, library.Reserve(BorrowerID(reader), TitleID(reader%titles), south))
		}
		must(t, library.EndDay())

		start := cpuTime(t)
		for range 50 {
			must(t, library.EndDay())
		}
		return cpuTime(t) - start
	})
}

func TestNothingTriesEveryPairOfBranches(t *testing.T) {
	// Either way, there are 40,000 branches in all.
	expectOnePieceIsNoSlower(t, 200, func(cities int) time.Duration {
		branch := Branch{ShelfSpace: 1, VanCrates: 1, ClosedDays: []int{6}}
		city := City{Branches: slices.Repeat([]Branch{branch}, 40_000/cities)}
		start := cpuTime(t)
		for range cities {
			must(t, open(t, city, floating).EndDay())
		}
		return cpuTime(t) - start
	})
}

// Forty branches, and titles that have one copy each.
func wideCity(copies int, branch Branch, home func(TitleID) BranchID) City {
	city := town()
	city.Branches = slices.Repeat([]Branch{branch}, 40)
	city.Popularity = make([]uint32, copies)
	for title := range TitleID(copies) {
		city.Copies = append(city.Copies, Copy{title, home(title)})
	}
	return city
}

func atNorth(TitleID) BranchID { return north }

func roundTheOthers(title TitleID) BranchID { return BranchID(1 + title%39) }

func bringAllNorth(t *testing.T, library *Library, copies int) {
	for id := range CopyID(copies) {
		must(t, library.Borrow(ann, id), library.Return(id, north))
	}
}

// Ends the day, and returns how long that took and how it left North.
func timeEvening(t *testing.T, library *Library) (time.Duration, Crowding) {
	start := cpuTime(t)
	must(t, library.EndDay())
	took := cpuTime(t) - start
	branches, err := library.Crowding()
	must(t, err)
	return took, branches[north]
}

func TestAHugeVanIsPackedInASecondOrSo(t *testing.T) {
	branch := Branch{ShelfSpace: 15_000, VanCrates: 500_000}
	check := func(library *Library, sent, kept int) {
		t.Helper()
		took, got := timeEvening(t, library)
		if got.CopiesSent != sent || got.CratesSent != sent || got.OnShelf != kept || took > 3*time.Second {
			t.Errorf("sent %d copies in %d crates and kept %d, in %v", got.CopiesSent, got.CratesSent, got.OnShelf, took)
		}
	}

	policy := Policy{Routing: FloatSurplusToEmptiest, HoldDays: 2, CrateSize: 1, FillPercent: 85}
	check(open(t, wideCity(500_000, branch, atNorth), policy), 487_250, 12_750)

	policy.Routing = ReturnHome
	library := open(t, wideCity(200_000, branch, roundTheOthers), policy)
	bringAllNorth(t, library, 200_000)
	check(library, 200_000, 0)
}

// Opens a wide city in which every copy is at North, and most have to leave it tonight. Under Float
// that's because they're reserved, and most surplus leaves in the second round.
func openWithAllAtNorth(t *testing.T, copies int, policy Policy, vanPercent int) *Library {
	branch := Branch{ShelfSpace: copies / 30, VanCrates: copies * vanPercent / 100 / policy.CrateSize}
	library := open(t, wideCity(copies, branch, roundTheOthers), policy)
	if policy.Routing != Float {
		bringAllNorth(t, library, copies)
		return library
	}
	for title := range TitleID(copies) {
		must(t, library.Borrow(ann, CopyID(title)), library.Reserve(bo, title, roundTheOthers(title)))
		must(t, library.Return(CopyID(title), north))
	}
	return library
}

// Shares 80,000 copies among this many cities, and times an evening in each.
func timeEvenings(t *testing.T, cities int, policy Policy, vanPercent int) (took time.Duration) {
	copies := 80_000 / cities

	// They're all opened first. A small city that had just been set up would still be in the
	// processor's cache, where a large one doesn't fit.
	libraries := make([]*Library, cities)
	for at := range libraries {
		libraries[at] = openWithAllAtNorth(t, copies, policy, vanPercent)
		defer libraries[at].Close()
	}
	for _, library := range libraries {
		evening, got := timeEvening(t, library)
		if got.CopiesSent < copies/3 {
			t.Fatalf("only %d of %d copies left", got.CopiesSent, copies)
		}
		took += evening
	}
	return took
}

func TestAnEveningTakesTimeInProportionToItsCopies(t *testing.T) {
	for routing := range FloatSurplusToEmptiest + 1 {
		for _, crateSize := range []int{1, 3} {
			// The van has room for half of the copies, or for all.
			for _, vanPercent := range []int{50, 200} {
				policy := Policy{Routing: routing, HoldDays: 2, CrateSize: crateSize, FillPercent: 30}
				t.Run(fmt.Sprintf("%+v, van for %d%%", policy, vanPercent), func(t *testing.T) {
					expectOnePieceIsNoSlower(t, 40, func(cities int) time.Duration {
						return timeEvenings(t, cities, policy, vanPercent)
					})
				})
			}
		}
	}
}

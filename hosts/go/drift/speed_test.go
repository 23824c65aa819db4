package drift

import (
	"slices"
	"testing"
	"time"
)

const readers = 50_000

// Every reader comes in each day for one of these titles, which have a copy each.
func eagerTown(titles int) City {
	city := town()
	city.Popularity = slices.Repeat([]uint32{1}, titles)
	for title := range TitleID(titles) {
		city.Copies = append(city.Copies, Copy{title, north})
	}
	city.Borrowers = slices.Repeat([]Borrower{{VisitChance: 1, ReserveChance: 1, LoanDays: 3}}, readers)
	return city
}

// Times the same work with the readers in 1,000 short lines and in one long one. It takes the best
// of a few tries, since the machine may be busy.
func expectLongLineIsNoSlower(t *testing.T, timeWith func(titles int) time.Duration) {
	t.Helper()
	best := func(titles int) time.Duration { return min(timeWith(titles), timeWith(titles), timeWith(titles)) }
	if short, long := best(1000), best(1); long > 5*short {
		t.Errorf("took %v with one long line, and %v with short ones", long, short)
	}
}

func TestABestsellerDoesNotSlowTheSimulation(t *testing.T) {
	expectLongLineIsNoSlower(t, func(titles int) time.Duration {
		library := open(t, eagerTown(titles), floating)
		start := time.Now()
		must(t, library.Simulate(3))
		return time.Since(start)
	})
}

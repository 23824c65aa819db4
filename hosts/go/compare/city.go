package main

import (
	"math"
	"math/rand/v2"

	"bookdrift/drift"
)

// The library only knows branches by number. Names stay on this side, as a real catalog would.
var branches = []struct {
	name       string
	shelfSpace int
	borrowers  int
	commuters  float64 // The share of its borrowers who pass Central or Station each day.
}{
	{"Central", 4000, 500, 0.05},
	{"Station", 800, 100, 0.05},
	{"Old Town", 1500, 300, 0.1},
	{"Harbor", 1200, 250, 0.2},
	{"Mill Lane", 1200, 250, 0.3},
	{"Orchard", 1000, 200, 0.5},
	{"Hilltop", 800, 160, 0.7},
	{"Far Meadow", 600, 120, 0.9},
}

const central, station drift.BranchID = 0, 1

// inventCity makes a city of 11,100 copies and 1,880 borrowers, times scale.
func inventCity(scale int, seed uint64) drift.City {
	random := rand.New(rand.NewPCG(seed, 0))
	var city drift.City
	for id, branch := range branches {
		home := drift.BranchID(id)
		city.Branches = append(city.Branches, drift.Branch{
			ShelfSpace: branch.shelfSpace * scale,
			VanCrates:  (5 + branch.shelfSpace/500) * scale,
		})
		// A branch owns a shelf-full of copies, since some are always out.
		for range branch.shelfSpace * scale {
			city.Copies = append(city.Copies, drift.Copy{Home: home})
		}
		for range branch.borrowers * scale {
			city.Borrowers = append(city.Borrowers, inventBorrower(random, home, branch.commuters))
		}
	}

	// A few titles are much more popular than the rest, and get more copies, but not in proportion.
	unassigned := random.Perm(len(city.Copies))
	for title := drift.TitleID(0); len(unassigned) > 0; title++ {
		popularity := 1e6 / float64(int(title)/scale+15)
		city.Popularity = append(city.Popularity, uint32(popularity))
		count := min(len(unassigned), 1+int(math.Sqrt(popularity)/14))
		for _, id := range unassigned[:count] {
			city.Copies[id].Title = title
		}
		unassigned = unassigned[count:]
	}
	return city
}

// setWeeklyTimetable closes the branches on weekday 6, and runs their vans on weekdays 0 and 3.
func setWeeklyTimetable(all []drift.Branch) {
	for id := range all {
		all[id].ClosedDays = []int{6}
		all[id].NoVanDays = []int{1, 2, 4, 5, 6}
	}
}

func inventBorrower(random *rand.Rand, home drift.BranchID, commuters float64) drift.Borrower {
	borrower := drift.Borrower{
		Branch:            home,
		OtherBranch:       drift.BranchID(random.IntN(len(branches))),
		OtherBranchChance: 0.05,
		VisitChance:       0.02 + 0.08*random.Float64(),
		ReserveChance:     0.25,
		CollectChance:     0.35,
		LoanDays:          10 + random.IntN(19),
		TripChance:        2.0 / 365,
		TripDays:          4 + random.IntN(14),
	}
	if random.Float64() < commuters {
		borrower.OtherBranch = []drift.BranchID{central, station}[random.IntN(2)]
		borrower.OtherBranchChance = 0.4
	}
	return borrower
}

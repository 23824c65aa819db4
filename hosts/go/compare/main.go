// Compare runs an invented city under each routing policy, and shows where its books end up.
package main

import (
	"errors"
	"flag"
	"fmt"
	"io"
	"os"
	"strings"

	"bookdrift/drift"
)

var routings = []struct {
	routing drift.Routing
	heading string
}{
	{drift.ReturnHome, "Books go back to their home branch"},
	{drift.Float, "Books stay where they're returned"},
	{drift.FloatSurplusHome, "Books stay, and surplus goes home"},
	{drift.FloatSurplusToEmptiest, "Books stay, and surplus goes to the emptiest branch"},
}

func policyFor(routing drift.Routing) drift.Policy {
	return drift.Policy{Routing: routing, HoldDays: 7, CrateSize: 20, FillPercent: 85}
}

type options struct {
	days, scale int
	seed        uint64
	weekly      bool
	follow      *drift.CopyID
}

func main() {
	var o options
	flag.IntVar(&o.days, "days", 365, "how many days to simulate")
	flag.IntVar(&o.scale, "scale", 1, "multiplies the city's copies, borrowers, shelves and vans")
	flag.Uint64Var(&o.seed, "seed", 1, "chooses the city, and what its borrowers do")
	flag.BoolVar(&o.weekly, "weekly", false, "close every branch on weekday 6, and run the vans only on weekdays 0 and 3")
	follow := flag.Int("copy", 0, "also show the travels of the copy with this number")
	flag.Parse()
	flag.Visit(func(given *flag.Flag) {
		if given.Name == "copy" {
			o.follow = (*drift.CopyID)(follow)
		}
	})

	if err := compare(os.Stdout, o); err != nil {
		fmt.Fprintln(os.Stderr, err)
		os.Exit(1)
	}
}

func compare(out io.Writer, o options) error {
	if o.days < 1 || o.scale < 1 {
		return errors.New("-days and -scale have to be at least 1")
	}
	city := inventCity(o.scale, o.seed)
	if o.weekly {
		setWeeklyTimetable(city.Branches)
	}
	fmt.Fprintf(out, "%d copies of %d titles, %d borrowers, %d days\n",
		len(city.Copies), len(city.Popularity), len(city.Borrowers), o.days)
	fmt.Fprintln(out, "Shelves run from ▁ (bare) to ▇ (full), and █ is overfull.")
	for _, each := range routings {
		fmt.Fprintf(out, "\n%s\n", each.heading)
		if err := simulate(out, city, each.routing, o); err != nil {
			return err
		}
	}
	return nil
}

func simulate(out io.Writer, city drift.City, routing drift.Routing, o options) error {
	library, err := drift.New(city, policyFor(routing), o.seed)
	if err != nil {
		return err
	}
	defer library.Close()

	if err := library.Simulate(o.days); err != nil {
		return err
	}
	if err := printShelves(out, library); err != nil {
		return err
	}
	if err := printWaits(out, library); err != nil {
		return err
	}
	if o.follow != nil {
		return printTravels(out, library, *o.follow)
	}
	return nil
}

func printShelves(out io.Writer, library *drift.Library) error {
	crowding, err := library.Crowding()
	if err != nil {
		return err
	}
	copies, crates, trips := 0, 0, 0
	for id, branch := range crowding {
		fmt.Fprintf(out, "  %-10s %s %3d%% full, overfull on %d nights\n", branches[id].name,
			sparkline(branch), branch.OnShelf*100/branch.ShelfSpace, branch.NightsOverfull)
		copies += branch.CopiesSent
		crates += branch.CratesSent
		trips += branch.VanTrips
	}
	fmt.Fprintf(out, "  Vans carried %d copies in %d crates.\n", copies, crates)
	fmt.Fprintf(out, "  Van trips: %d.\n", trips)
	return nil
}

func sparkline(branch drift.Crowding) string {
	var line strings.Builder
	width := min(36, len(branch.Nightly))
	for column := 1; column <= width; column++ {
		copies := branch.Nightly[column*len(branch.Nightly)/width-1]
		if copies > branch.ShelfSpace {
			line.WriteRune('█')
		} else {
			line.WriteRune('▁' + rune((copies*6+branch.ShelfSpace/2)/branch.ShelfSpace))
		}
	}
	return line.String()
}

func printWaits(out io.Writer, library *drift.Library) error {
	waits, err := library.Waits()
	if err != nil {
		return err
	}
	fmt.Fprintf(out, "  Reservations: %d collected, %d expired, %d still lacking a copy.\n",
		waits.Collected, waits.Expired, waits.LackingACopy)
	fmt.Fprintf(out, "  Reserved copies on the way: %d. Most days waited for one so far: %d.\n",
		waits.OnTheWay, waits.LongestOnTheWay)
	if days := waits.Days; days != nil {
		fmt.Fprintf(out, "  Days waited: mean %.1f, 90th percentile %d, longest %d.\n",
			days.Mean, days.Percentile90, days.Longest)
	}
	return nil
}

func printTravels(out io.Writer, library *drift.Library, id drift.CopyID) error {
	steps, err := library.Travels(id)
	if err != nil {
		return err
	}
	fmt.Fprintf(out, "  Copy %d:\n", id)
	for _, step := range steps {
		fmt.Fprintf(out, "    day %3d  %s\n", step.Day, describe(step.Place))
	}
	return nil
}

func describe(place drift.Place) string {
	switch place := place.(type) {
	case drift.Shelf:
		return "on the shelf at " + branches[place.Branch].name
	case drift.HoldShelf:
		return "on the hold shelf at " + branches[place.Branch].name
	case drift.Dock:
		return "at " + branches[place.From].name + ", waiting for a van to " + branches[place.To].name
	case drift.Van:
		return "in the van from " + branches[place.From].name + " to " + branches[place.To].name
	case drift.Loan:
		return fmt.Sprint("lent to borrower ", place.Borrower)
	}
	panic(fmt.Sprintf("unknown place %T", place))
}

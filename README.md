# Books drifting between branches
A library for Go programs that circulates invented copies through loans, reservations and van runs. You supply branches, copies, made-up borrowers and a routing policy. It reports waiting times, shelf crowding and the travels of any copy. Everything is known only by its number, so the real catalog stays with you.

## Try it
You need Stet, Go and a C compiler.

    stet release drift.stet --lib c -o hosts/go/drift/lib
    cd hosts/go
    go run ./compare

That runs an invented city for a year under each policy. `-copy 5` adds one copy's travels, and there are also `-days`, `-seed` and `-scale`. Here's part of what it prints:

    Books stay where they're returned
      Central    ▆▆▆▆▆▆▆▆▆▆▆▆▆▆▆▆▆▆▆▆▆▆▆▆▆▆▆▆▆▆▆▆▆▆▆▆  88% full, overfull on 0 nights
      Station    ▇▆▆▇▇███████████████████████████████ 208% full, overfull on 315 nights
      Far Meadow ▆▆▆▆▆▅▅▅▅▅▅▅▅▅▄▄▄▄▄▄▄▄▄▄▃▃▃▃▃▃▃▃▃▃▃▃  26% full, overfull on 0 nights
      Vans carried 5781 copies in 4564 crates.

## Call it from Go
The package is hosts/go/drift, in the module `bookdrift`.

```go
package main

import (
	"fmt"
	"log"

	"bookdrift/drift"
)

func main() {
	// A commuter borrows at branch 0, and returns everything at branch 1.
	library, err := drift.New(drift.City{
		Branches:   []drift.Branch{{ShelfSpace: 3, VanCrates: 1}, {ShelfSpace: 2, VanCrates: 1}},
		Popularity: []uint32{1},
		Copies:     []drift.Copy{{Title: 0, Home: 0}, {Title: 0, Home: 0}, {Title: 0, Home: 0}},
		Borrowers:  []drift.Borrower{{Branch: 0, OtherBranch: 1, OtherBranchChance: 1, VisitChance: 1, LoanDays: 2}},
	}, drift.Policy{Routing: drift.Float, HoldDays: 7, CrateSize: 20}, 1)
	if err != nil {
		log.Fatal(err)
	}
	defer library.Close()

	if err := library.Simulate(5); err != nil {
		log.Fatal(err)
	}
	branches, err := library.Crowding()
	if err != nil {
		log.Fatal(err)
	}
	fmt.Println(branches[0].Nightly, branches[1].Nightly) // [2 1 0 0 0] [0 0 1 2 3]
}
```

| To | Use |
|-|-|
| Choose where unreserved copies go | `ReturnHome`, `Float`, `FloatSurplusHome` or `FloatSurplusToEmptiest` |
| Let the made-up borrowers act | `Simulate` |
| Act for them yourself, instead or as well | `Borrow`, `Return`, `Reserve`, `Pause`, `Resume`, `Cancel`, `Collect` and `EndDay` |
| See what happened | `Waits`, `WaitsAt`, `Crowding` and `Travels` |

NOTES.md has the detailed rules. Each day visits every copy, and every move is kept in memory. A year takes 0.2 s for 11,000 copies, and about 35 s and 1 GB for 555,000.

## What's proved
These hold for each title's copies and line, and for each van, after any series of calls.
- No copy is lost or doubled, and each has one place. It only gets to another branch in a van or with a borrower, and its travels show an unbroken route to where it is now.
- A reservation claims at most one copy, no two claim the same one, and only its reader can borrow that copy.
- A returned copy goes to the oldest active reservation that lacks one.
- Pausing and resuming change nobody's place in line, and nor does someone else's leaving it.
- Filling reservations goes oldest first, and leaves no unreserved copy on a shelf or a dock while an active one lacks a copy.
- The step that expires a reservation never picks one whose hold days aren't up, and finds one whenever any are.
- A van never has more crates than its limit, nor a crate more copies than fit.

## What's only tested
The evening's order of work, which free copy is chosen, who gets a copy that's freed by a pause, a cancellation or an expiry, what goes in each crate, and where surplus goes are compared with a slow, plain model on random cities. So is finding the right title for each call. Waiting times, crowding, the made-up borrowers and the Go package have tests of their own.

Settings and ids are checked as they come in. Indexes and overflow are checked at run time: a failure there would close that `Library` and return an error.

## Where things are
| Path | What it has |
|-|-|
| drift.stet, evening.stet, borrowers.stet, reports.stet | What Go calls |
| circulation/ | The rules for copies, titles, vans and surplus, with their claims |
| tests/ | The plain model, and the comparison with it |
| hosts/go/ | The Go package and the `compare` program, whose tests test/hosts.sh runs |

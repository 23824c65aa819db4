# Books drifting between branches
A library for Go programs that circulates invented copies through loans, reservations and van runs. You supply branches with their weekly timetables, copies, made-up borrowers and a routing policy. It reports waiting times, shelf crowding and the travels of any copy. Everything is known only by its number, so the real catalog stays with you.

## Try it
You need Stet, Go and a C compiler.

    stet release drift.stet --lib c -o hosts/go/drift/lib
    cd hosts/go
    go run ./compare

That runs an invented city for a year under each policy. `-copy 5` adds one copy's travels, `-weekly` closes every branch on weekday 6 and runs the vans only on weekdays 0 and 3, and there are also `-days`, `-seed` and `-scale`. Here's part of what it prints:

    Books stay where they're returned
      Central    ▆▆▆▆▆▆▆▆▆▆▆▆▆▆▆▆▆▆▆▆▆▆▆▆▆▆▆▆▆▆▆▆▆▆▆▆  88% full, overfull on 0 nights
      Station    ▇▆▆▇████████████████████████████████ 216% full, overfull on 316 nights
      Far Meadow ▆▆▆▆▆▅▅▅▅▅▅▅▅▅▄▄▄▄▄▄▄▄▄▃▃▃▃▃▃▃▃▃▃▃▃▃  27% full, overfull on 0 nights
      Vans carried 5768 copies in 4536 crates.
      Van trips: 2073.
      Reserved copies on the way: 13. Most days waited for one so far: 1.

## Call it from Go
The package is hosts/go/drift, in the module `bookdrift`. Your own module can require it by a `replace` line. Once the library is built as above, `go mod vendor` copies all that it needs.

```go
package main

import (
	"fmt"
	"log"

	"bookdrift/drift"
)

func main() {
	// A commuter borrows at branch 0, and returns everything at branch 1.
	library, err := drift.New(drift.City{
		Branches:   []drift.Branch{{ShelfSpace: 3, VanCrates: 1}, {ShelfSpace: 2, VanCrates: 1}},
		Popularity: []uint32{1},
		Copies:     []drift.Copy{{Title: 0, Home: 0}, {Title: 0, Home: 0}, {Title: 0, Home: 0}},
		Borrowers:  []drift.Borrower{{Branch: 0, OtherBranch: 1, OtherBranchChance: 1, VisitChance: 1, LoanDays: 2}},
	}, drift.Policy{Routing: drift.Float, HoldDays: 7, CrateSize: 20}, 1)
	if err != nil {
		log.Fatal(err)
	}
	defer library.Close()

	if err := library.Simulate(5); err != nil {
		log.Fatal(err)
	}
	branches, err := library.Crowding()
	if err != nil {
		log.Fatal(err)
	}
	fmt.Println(branches[0].Nightly, branches[1].Nightly) // [2 1 0 0 0] [0 0 1 2 3]
}
```

| To | Use |
|-|-|
| Choose where unreserved copies go | `ReturnHome`, `Float`, `FloatSurplusHome` or `FloatSurplusToEmptiest` |
| Close a branch, or keep its van in, on some weekdays | Its `ClosedDays` and `NoVanDays` |
| Let the made-up borrowers act | `Simulate` |
| Act for them yourself, instead or as well | `Borrow`, `Return`, `Reserve`, `Pause`, `Resume`, `Cancel`, `Collect` and `EndDay` |
| See what happened | `Waits`, `WaitsAt`, `Crowding` and `Travels` |

`Borrow` lends a copy from a branch's open shelves or straight from its dock, unless it's set aside for another reader. Made-up borrowers also look on the dock for the title that they came for.

Under the two surplus routings, a branch sends away its copies beyond `FillPercent` of its shelf space, to branches that are below that percent. Once every branch has reached the percent, only overflow moves: an overfull branch sends just enough to get down to its shelf space, to branches that have space left. So a percent that's well below the city's own fullness works much as 100 does.

NOTES.md has the detailed rules. Each day visits every copy and reservation, and every move is kept in memory. A year takes 0.2 s for 11,000 copies, and about 35 s and 1 GB for 555,000.

## What's proved
The proofs cover any city, policy and series of calls, apart from a call that panics. They rely on three things that are only tested:
- Your settings, such as closed days, hold days and crate size, reach the rules just as you gave them, and the answers reach Go unchanged.
- `Simulate` makes the same desk calls that you would, and then ends each day once, as `EndDay` does.
- When a desk call puts a copy on a hold shelf, its hold days are counted from that very day.

Always:
- No copy is lost or doubled, and each id leads to its own copy. Each copy is in one place: at one of the city's branches, in a van between them, or on loan.
- A copy only gets to another branch in a van or with a borrower, and its travels show an unbroken route to where it is now.
- A copy keeps its time on a dock for as long as it stays there, whoever it's for and wherever it's bound. That the van and the search go by that time is only tested.
- A reservation claims at most one copy, no two claim the same one, and only its reader can borrow that copy.
- A copy that's in a van left last night, when its branch was open and had a van, for a branch that's open today.
- No copy is on a hold shelf after its last day, counting only the days on which that branch is open.

At the desk:
- A new reservation joins the end of its title's line, and a returned copy goes to the oldest active reservation that lacks one.
- A copy on the open shelves or the dock of an open branch can be borrowed, unless it's set aside for someone else. Its travels go straight from there to the loan.
- Just after someone borrows or collects a title, they have no reservation for it.
- Pausing and resuming change nobody's place in line.
- Borrowing or collecting at a closed branch is refused.
- Otherwise a call is only refused for a bad id, or when it can't apply, as in returning a copy that isn't on loan or reserving a title that has no copies. A refused call changes nothing.

After a day's end:
- A copy that has hold days left is still on its hold shelf. The reservations whose days are up have ended, and no others have. Each of those had exactly its hold days, and its pickup branch was open on the last.
- Last night's vans have all been unloaded, each at a branch that was open.
- A copy that was on loan is just as it was, so one that was borrowed from a dock and not returned isn't in a van. That it leaves its room to the next copy, and doesn't count as sent, is only tested.
- No unreserved copy is left on a shelf or a dock while an active reservation for its title lacks one.
- No reader's copy is in a van or on a dock if their pickup branch has an unreserved copy of the title, or sent one away that evening.
- Those who are still in a line are in the same order as before.
- The copies that have left a branch fit in that branch's crates, at the policy's crate size.
- A reserved copy that has a run that evening is only left on a dock if it wouldn't fit in the van even with every unreserved copy taken off. So surplus never takes its room.

Each of these is proved of one step inside the library. It's only tested that the rest of the library uses that step rightly:
- When someone joins or leaves a line, the others keep their order.
- A copy that's freed by a pause, a cancellation, a loan, an expiry or an exchange goes to the oldest active reservation that lacks one.
- The evening's search only serves a reservation if it can serve no older one for that title, and never exchanges a copy that's in a van or on a hold shelf.
- No call at the desk moves a copy that's set aside for someone else.
- A copy's hold days start afresh each time that it's put on the hold shelf, even for the same reader.
- The search gives a reservation the free copy that could reach its pickup branch the soonest if every van had room. Behind a full van, it may come much later than another would.
- A made-up borrower who comes for a title picks its first copy on their branch's open shelves, or else the first unreserved one on its dock. That the first has the lowest number is only tested.
- If some branch never has a van run to another, the check of a new city finds such a pair. It never names a pair that has a run.
- Surplus never fills a branch beyond its shelf space, going by that evening's counts. Copies that are returned there before it arrives can still make the branch overfull.
- Surplus only takes a branch past the fill percent on an evening when some branch is overfull. That it then takes no more than the overflow is only tested.
- At a fill percent up to 100, a branch only stays overfull if its van can't take any more surplus, as the routing sends it, to a branch with shelf space left.
- The borrowers' plans (their trips, visits and wanted titles) depend only on their habits, the titles' popularity, the seed and the number of days simulated. No policy, timetable or call at the desk changes them.

## What's only tested
- A slow, plain model runs the same random calls on small random cities, with and without timetables, and has to give the same refusals, collected copies, waits, crowding and travels. That covers whether an unreserved copy stays where it's returned or goes home, which refusal comes first, the reports' numbers, what counts as canceled, which free copy is chosen, the order in which the dock is packed, and whether, which and where surplus is sent.
- In random lines, copies of a title that reach a dock on the same day have to leave in their readers' order.
- Random cities have to be refused just when trying every pair of branches finds a missing run.
- In random runs, each evening's surplus has to fit on the shelves that it's going to, and no branch may stay overfull while its van could relieve it.
- The made-up borrowers' plans and actions have examples, counts over many runs, and a check of each borrower on each day of random runs.
- The Go package's tests follow each setting in and each reported number out, and call it from several goroutines at once. They try each setting at and just past its limits, and check the error's words. They also check that finding a reader, and ending a day with a backlog on a dock, are about as quick with one long line as with many short ones, that starting a city doesn't try every pair of its branches, and that an evening's time grows only as its copies do, however many crates a van takes.
- The example above is built in a module of its own, from its vendor folder alone, and has to print what it says.

## What's checked at run time
Settings and ids are checked as they come in, and a bad one is refused. Indexes and overflow are checked too, and so is that a packed copy really is at the van's branch, that a reserved one has a place in line, that the search can find a run for each free copy, and that no made-up borrower is refused. A failure of one of those inner checks would close that `Library` and return an error.

## Where things are
| Path | What it has |
|-|-|
| drift.stet, evening.stet, borrowers.stet, reports.stet | What Go calls |
| evening_rules.stet | What's claimed of a day's end |
| proofs/ | The lemmas for that, and saved searches |
| circulation/ | The rules for settings, timetables, copies, titles, vans and surplus, with their claims |
| tests/ | The plain model, the comparison with it, and examples of timetables, surplus, turns for the van and lending from a dock |
| hosts/go/ | The Go package and the `compare` program, whose tests test/hosts.sh runs |

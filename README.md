# Books drifting between branches
Letting library books stay at the branch where they're returned saves van trips, but it can pile them up at one branch and leave another bare. This library lets a planner try that out first, from a Go program.

You describe a city's branches, copies and made-up borrowers, and choose a policy. The library then circulates the copies through loans, reservations and vans, a day at a time. It reports how long readers waited, how crowded the shelves were, and where any copy has been. Everything is known only by its number, so the real catalog stays with you.

## Try it
You need Stet, Go and a C compiler. These commands build the library, and run an invented city for a year under each of the four policies.

    stet release drift.stet --lib c -o hosts/go/drift/lib
    cd hosts/go
    go run ./compare

Here's what it prints for one of them. Each bar shows a branch's shelves through the year, from ▁ (bare) to █ (overfull).

```text
Books stay where they're returned
  Central    ▆▆▆▆▆▆▆▆▆▆▆▆▆▆▆▆▆▆▆▆▆▆▆▆▆▆▆▆▆▆▆▆▆▆▆▆  88% full, overfull on 0 nights
  Station    ▇▆▆▇████████████████████████████████ 216% full, overfull on 316 nights
  Old Town   ▆▆▆▆▆▆▆▆▆▆▆▆▆▆▆▆▆▆▆▆▆▆▆▆▆▆▆▆▆▆▆▆▆▆▆▆  81% full, overfull on 0 nights
  Harbor     ▆▆▆▆▆▆▆▆▅▅▆▅▅▅▅▆▆▆▆▆▅▅▅▅▅▅▅▅▅▅▅▅▅▅▅▅  70% full, overfull on 0 nights
  Mill Lane  ▆▆▆▆▆▆▆▅▅▅▅▅▅▅▅▅▅▅▅▅▅▅▅▅▅▅▅▄▅▅▅▄▄▅▄▅  58% full, overfull on 0 nights
  Orchard    ▆▆▆▆▆▆▅▅▅▅▅▅▅▅▅▅▅▅▅▅▅▅▅▄▄▄▄▄▄▄▄▄▄▄▄▄  50% full, overfull on 0 nights
  Hilltop    ▆▆▆▆▆▆▆▆▅▅▅▅▅▅▅▅▅▅▅▅▅▄▄▄▄▄▄▄▄▄▄▄▄▄▃▃  41% full, overfull on 0 nights
  Far Meadow ▆▆▆▆▆▅▅▅▅▅▅▅▅▅▄▄▄▄▄▄▄▄▄▃▃▃▃▃▃▃▃▃▃▃▃▃  27% full, overfull on 0 nights
  Vans carried 5768 copies in 4536 crates.
  Van trips: 2073.
  Reservations: 5413 collected, 290 expired, 2 still lacking a copy.
  Reserved copies on the way: 13. Most days waited for one so far: 1.
  Days waited: mean 1.1, 90th percentile 1, longest 20.
```

Add `-copy 5` to see one copy's travels. Add `-weekly` to close every branch on weekday 6, and run the vans only on weekdays 0 and 3. There are also `-days`, `-seed` and `-scale`.

## How a day goes
A copy is always in one of five places. It's on a branch's **open shelves**, on its **hold shelf** waiting for a reader, on its **dock** waiting for a van, in a van, or on loan.

During the day, readers use the desk. They borrow copies from the open shelves or straight from the dock, and return them at any branch. A reader who reserves a title names a **pickup branch**, and joins that title's **line**. They can pause the reservation without losing their place. A returned copy is set aside for the first active reader in line who lacks one. It goes on the hold shelf if it's at their pickup branch already, and otherwise on the dock.

Four things then happen in the evening, in this order:
1. Last night's vans are unloaded.
2. A reservation expires if its copy has had all its **hold days** on the hold shelf. The copy goes to the next in line.
3. **The search** looks on every branch's open shelves and dock for unreserved copies, and gives them to readers who lack one. If a reader's copy is on a dock while their pickup branch has an unreserved one, it gives them that one instead, which is called an **exchange**.
4. Each branch packs its own van, which takes a set number of crates. A crate goes straight to one other branch, and only if there's a **run** to it. That means that the van's branch is open today, it isn't one of its no-van days, and the other branch is open tomorrow. Reserved copies are packed first, then copies that are going home, and then surplus.

For example, Ann reserves a title on day 0, to collect at South, and its only copy is on North's shelves. That evening the search moves it to North's dock, and the van takes it. It reaches South's hold shelf on the evening of day 1, so Ann waited one day, and she can collect it on day 2.

## The four policies
A policy's routing says what happens to a copy that nobody has reserved.

| Routing | What it does with the copy |
|-|-|
| `ReturnHome` | It sends it back to its home branch. |
| `Float` | It leaves it where it was returned. |
| `FloatSurplusHome` | It leaves it there, but sends surplus copies to their home branches. |
| `FloatSurplusToEmptiest` | It leaves it there, but sends surplus copies to the emptiest branch. |

A branch's **surplus** is its copies beyond `FillPercent` of its shelf space, and it goes to branches that are below that percent. A branch with more copies than shelf space is **overfull**, and the extra ones are its **overflow**.

A low fill percent has a limit. Once every branch has reached the percent, only overflow moves: an overfull branch sends just enough to get down to its shelf space, to branches that have space left. So a percent that's well below the city's own fullness works much as 100 does.

NOTES.md has the finer rules, such as how ties are broken.

## Call it from Go
The package is hosts/go/drift, in the module `bookdrift`. Your own module can require it by a `replace` line. Once the library is built as above, `go mod vendor` copies all that it needs.

```go
package main

import (
	"fmt"
	"log"

	"bookdrift/drift"
)

func main() {
	// A commuter borrows at branch 0, and returns everything at branch 1.
	library, err := drift.New(drift.City{
		Branches:   []drift.Branch{{ShelfSpace: 3, VanCrates: 1}, {ShelfSpace: 2, VanCrates: 1}},
		Popularity: []uint32{1},
		Copies:     []drift.Copy{{Title: 0, Home: 0}, {Title: 0, Home: 0}, {Title: 0, Home: 0}},
		Borrowers:  []drift.Borrower{{Branch: 0, OtherBranch: 1, OtherBranchChance: 1, VisitChance: 1, LoanDays: 2}},
	}, drift.Policy{Routing: drift.Float, HoldDays: 7, CrateSize: 20}, 1)
	if err != nil {
		log.Fatal(err)
	}
	defer library.Close()

	if err := library.Simulate(5); err != nil {
		log.Fatal(err)
	}
	branches, err := library.Crowding()
	if err != nil {
		log.Fatal(err)
	}
	fmt.Println(branches[0].Nightly, branches[1].Nightly) // [2 1 0 0 0] [0 0 1 2 3]
}
```

| To | Use |
|-|-|
| Close a branch, or keep its van in, on some weekdays | Its `ClosedDays` and `NoVanDays` |
| Let the made-up borrowers act | `Simulate` |
| Act for them yourself, instead or as well | `Borrow`, `Return`, `Reserve`, `Pause`, `Resume`, `Cancel`, `Collect` and `EndDay` |
| See what happened | `Waits`, `WaitsAt`, `Crowding` and `Travels` |

Each day visits every copy and reservation, and every move is kept in memory. A year takes 0.2 s for 11,000 copies, and about 35 s and 1 GB for 555,000.

## What's proved, and what's only tested
Each subject below has up to three lists.
- A rule that's **proved** holds for any city, policy and series of calls, unless a call fails one of the checks at run time.
- A rule that's **proved of one step** holds for one function inside the library. That the rest of the library uses that function rightly is only tested.
- A rule that's **only tested** has examples or random runs, and no proof.

All the proofs rely on three things that are only tested:
- Your settings, such as closed days, hold days and crate size, reach the rules just as you gave them, and the answers reach Go unchanged.
- `Simulate` makes the same desk calls that you would, and then ends each day once, as `EndDay` does.
- When a desk call puts a copy on a hold shelf, its hold days are counted from that very day.

### Where copies are
Proved:
- No copy is lost or doubled, and each id leads to its own copy. Each copy is in one place: at one of the city's branches, in a van between them, or on loan.
- A copy only gets to another branch in a van or with a borrower, and its travels show an unbroken route to where it is now.

Only tested:
- An unreserved copy stays where it's returned or goes home, as the routing says.

### Borrowing
Proved:
- A copy on the open shelves or the dock of an open branch can be borrowed, unless it's set aside for someone else. Its travels go straight from there to the loan.
- Borrowing or collecting at a closed branch is refused.
- Otherwise a call is only refused for a bad id, or when it can't apply, as in returning a copy that isn't on loan or reserving a title that has no copies. A refused call changes nothing.
- Just after someone borrows or collects a title, they have no reservation for it.
- A day's end leaves a copy that's on loan just as it was, so no van takes one that was borrowed from a dock and not returned.

Only tested:
- A call that could be refused for several reasons gets the right one.
- A copy that's borrowed from a dock leaves its room in the van to the next copy, and doesn't count as sent.

### Reservations and the line
Proved:
- A reservation claims at most one copy, no two claim the same one, and only its reader can borrow that copy.
- A new reservation joins the end of its title's line, and a returned copy goes to the oldest active reservation that lacks one.
- Pausing and resuming change nobody's place in line, and those who are still in it after a day's end are in the same order as before.

Proved of one step:
- When someone joins or leaves a line, the others keep their order.
- A copy that's freed by a pause, a cancellation, a loan, an expiry or an exchange goes to the oldest active reservation that lacks one.
- No call at the desk moves a copy that's set aside for someone else.

### Hold days
Proved:
- No copy is on a hold shelf after its last day, counting only the days on which that branch is open.
- A day's end leaves a copy that has days left on its hold shelf. It ends the reservations whose days are up, and no others. Each of those had exactly its hold days, and its pickup branch was open on the last.

Proved of one step:
- A copy's hold days start afresh each time that it's put on the hold shelf, even for the same reader.

### The search
Proved:
- After a day's end, no unreserved copy is on a shelf or a dock while an active reservation for its title lacks one.
- After a day's end, no reader's copy is in a van or on a dock if their pickup branch has an unreserved copy of the title, or sent one away that evening.

Proved of one step:
- The search only serves a reservation if it can serve no older one for that title, and never exchanges a copy that's in a van or on a hold shelf.
- It gives a reservation the unreserved copy that could reach its pickup branch the soonest if every van had room. Behind a full van, that copy may come much later than another would.

Only tested:
- Of the copies that could come equally soon, it takes the one that has been longest on its shelf or dock.

### Vans and docks
Proved:
- A copy that's in a van left last night, on a run. So each evening's vans are all unloaded the next evening, at branches that are open.
- The copies that leave a branch on an evening fit in its van's crates, at the policy's crate size.
- A reserved copy that has a run is only left on a dock if it wouldn't fit in the van even with every unreserved copy taken off. So surplus never takes its room.
- A copy keeps its time on a dock for as long as it stays there, whoever it's for and wherever it's bound.

Only tested:
- The van goes by that time, and breaks ties as NOTES.md says.
- Copies that are going home get their room before surplus does.

### Surplus
Proved of one step:
- Surplus never fills a branch beyond its shelf space, going by that evening's counts. Copies that are returned there before it arrives can still make the branch overfull.
- Surplus only takes a branch past the fill percent on an evening when some branch is overfull.
- At a fill percent up to 100, a branch only stays overfull if its van can't take any more surplus, as the routing sends it, to a branch with shelf space left.

Only tested:
- Past the fill percent, a branch gets nothing but overflow.
- The right copies are sent, and to the branches that the routing chooses.

### Made-up borrowers
Proved of one step:
- Their plans (their trips, visits and wanted titles) depend only on their habits, the titles' popularity, the seed and the number of days simulated. No policy, timetable or call at the desk changes them.
- One who comes for a title picks its first copy on their branch's open shelves, or else the first unreserved one on its dock.

Only tested:
- That first copy is the one with the lowest number.
- They visit, reserve, browse, collect, return and leave town as their habits say.

### Settings, reports and speed
Proved of one step:
- If some branch never has a run to another, the check of a new city finds such a pair. It never names a pair that has a run.

Only tested:
- Each setting is refused just when it's out of range, with an error that names it.
- The numbers in the reports are right, including what counts as canceled.
- Several goroutines can call one `Library` at once.
- Finding a reader, and ending a day with a backlog on a dock, are about as quick with one long line as with many short ones. Starting a city doesn't try every pair of its branches, and an evening's time grows only as its copies do, however many crates a van takes.

### How it's tested
Besides the examples, a slow, plain model runs the same random calls on small random cities, with and without timetables. It has to give the same refusals, collected copies, waits, crowding and travels. Other random runs check the rules for surplus, turns for the van, missing runs, and each made-up borrower's day. The Go package's tests follow each setting in and each reported number out. Both examples on this page are run, and have to print what it shows.

To run the proofs, use `stet prove --thorough`. To run all the tests, use `stet test --thorough --scripts`.

### What's checked at run time
Settings and ids are checked as they come in, and a bad one is refused. Indexes and arithmetic are checked too, and so is that a packed copy really is at the van's branch, that the search can find a run for each unreserved copy, and that no made-up borrower is refused. A failure of one of those inner checks would close that `Library` and return an error.

## Where things are
| Path | What it has |
|-|-|
| drift.stet, evening.stet, borrowers.stet, reports.stet | What Go calls: the desk, a day's end, a simulated day and the reports |
| evening_rules.stet, proofs/ | What's claimed of a day's end, the lemmas for that, and the prover's saved searches |
| circulation/city.stet, given.stet and timetable*.stet | The settings, their checks, and each branch's week |
| circulation/book.stet | One copy and its travels |
| circulation/title*.stet | A title's line, its desk, the search, and the terms of their claims |
| circulation/stock.stet and van*.stet | What each branch has and could send, and how its dock is packed |
| circulation/surplus*.stet | The packing of surplus, the terms of its claims, and its invariants |
| circulation/crowd.stet and waits.stet | The made-up borrowers' plans, and the figures for waits |
| tests/ | The shared town, tests by subject, the plain model and the comparison with it |
| drift.tests, circulation/*.tests | The tests that look inside a module |
| hosts/go/ | The Go package and the `compare` program |
| test/hosts.sh | The script that runs the Go tests and this page's examples |

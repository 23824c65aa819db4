# Notes

## Open questions about the spec
None.

## Rules that must always hold
1. Each copy is in exactly one place, and only gets to another branch in a van or with a borrower.
2. My reservation claims at most one copy, and nobody else can borrow that copy.
3. A returned copy goes to the oldest active reservation that still lacks one.
4. I keep my place in line if I pause, and the end of a day never changes the order of those who stay in it.
5. I get all my hold days on days when my pickup branch is open, and no more.
6. Just after I borrow a title, I have no reservation for it.
7. No copy leaves in a van for me, or stays overnight on a dock for me, if that evening's search left an unreserved copy of the title at my pickup branch.
8. Nobody borrows or collects a copy at a closed branch, and no van leaves it or is unloaded there. Nor does a van leave on one of its no-van days.
9. A van never takes more crates than it has, nor a crate more copies than fit.
10. A copy keeps its time on the dock for as long as it stays there, whoever it's for and wherever it's bound.
11. A copy that I borrow from a dock goes straight to my loan, with no shelf between in its travels. It takes no room in that evening's van, unless it has been returned by then.
12. Surplus copies never take a reserved copy's room in the van, and never fill a branch beyond its shelf space, going by that evening's counts.
13. At a fill percent up to 100, a branch only stays overfull if its van can't take any more surplus, as the routing sends it, to a branch with shelf space left.

## Other rules
README.md explains the terms, and has the rules that aren't here.

### At the desk
- A reader can have one open reservation for a title, and none for a title that has no copies. They may reserve a title that they have on loan.
- Until the evening's search, anyone may borrow an unreserved copy, even of a title that was reserved earlier that day.
- A docked copy can be borrowed whether or not the branch that it's bound for is open, and the copies that stay keep their turns. One that's set aside for someone else is refused with "the copy isn't on the open shelves".
- Borrowing a title cancels one's own reservation for it, paused or not, even if that very copy was on the dock for it. That counts as canceled at its pickup branch, and adds no wait.
- "The branch is closed" is only given if no other refusal applies. Readers can reserve, pause, resume and cancel on any day, and a copy that's returned at a closed branch is dealt with at once.

### Pauses and hold days
- A copy that's freed by a pause, a cancellation, a loan, an expiry or an exchange is routed as a returned one is. If it's in a van, it finishes that trip first.
- There's no limit on pausing. A reader who resumes gets the next free copy, and takes nobody else's.
- Hold days are the days on which the pickup branch is open, after the day when the copy reached the hold shelf. One that reaches it on day 10, with 3 hold days, expires on the evening of day 13, or of day 14 if the branch is closed on day 12. An expired reservation is over, and doesn't rejoin the line.

### The evening's search
- The search covers open and closed branches alike. It keeps serving the oldest reservation that it can, by a first copy or an exchange, and a copy at the pickup branch comes before any that needs a van.
- It doesn't spare a copy that a later reader wants where it is, and two readers never swap copies.

### Vans
- A docked copy with no run tonight holds up no others, even unreserved ones.
- A copy that would need another crate is passed over for ones that fit an open crate. If reservations always fill the van, the others never leave.

### Turns and ties
- Between copies that are otherwise equal, the search, the van and surplus all take the one that has been longest on its shelf or dock. A copy that's borrowed and returned starts afresh.
- A further tie between copies goes to the lowest title and then copy number. But the van takes reserved copies of one title by their readers' places in line.
- A tie between branches goes to the lowest number.

### Surplus
- The fullest branch sends first, and fullness is relative to shelf space. Surplus that has no run tonight, no room in the van, or nowhere to go, stays on the shelf.
- A branch has room for surplus until it reaches the fill percent or its shelves are full, whichever comes first. So a fill percent over 100 only delays when a branch starts to send.
- With a fill percent under 100, once every branch's surplus is packed, there's a second round by the same rules, as if the percent were 100. It starts from the counts and the van room that the first left, open crates included. Only this round may take a branch past the fill percent, even one that sent surplus in the first.
- Surplus for the emptiest branch goes a crate at a time, to the emptiest that the van has a run to and room for. Each round chooses afresh, even if a crate is open.

### Made-up borrowers
- Each day they pause, resume and collect, then return what's due, and then make their visits in a random order. They don't collect a copy on the morning when another's trip frees it. They also collect and return what the caller reserved or borrowed for them.
- A visitor takes at most one copy. If their branch has no unreserved copy of the title that they came for, they reserve it or browse. If they've already reserved it, they browse.
- A browser takes any copy from the open shelves, even one that an earlier visitor's loan freed that day, and never one from the dock.
- While out of town they do nothing but pause, and on coming back they resume all their reservations.
- On a day when their own branch is closed, they collect nothing anywhere and lose any visit that they planned, but still return copies, pause and resume. To collect at another branch, they need both to be open.

### Reports
- A wait runs from placing a reservation until the collected copy reached the hold shelf, less the days paused. Closed days count, and so do the days that a reader left a copy on the hold shelf before pausing. A median or a percentile is the fewest days that were enough for that share of readers.
- A filled reservation is on the way while its copy is on a dock or in a van. Its wait so far runs from when it was placed, less the days paused.
- Shelf space never turns a copy away, and copies on the hold shelf or the dock don't count toward it. A branch's nightly counts cover every night, open or closed, and its van trips are the evenings on which its van left with at least one copy.
- A docked copy's travels show each change of destination on its own day.

### Settings
- A day's weekday is its number modulo 7. Order and repeats don't matter in a branch's ClosedDays and NoVanDays.
- A bad setting's error says whose it is, its name in Go and what's allowed, as in "borrower 2: VisitChance must be from 0 to 1". If several are bad, it names one.
- `New` refuses a weekday that isn't from 0 to 6, and a branch that's closed all week. It only refuses a city for a missing run if nothing else is wrong.

# Notes

## Open questions about the spec
None.

## Rules that must always hold
1. Each copy is in exactly one place, and only gets to another branch in a van or with a borrower.
2. My reservation claims at most one copy, and nobody else can borrow that copy.
3. A returned copy goes to the oldest active reservation that still lacks one.
4. If I pause my reservation, I keep my place in line.
5. My copy stays on the hold shelf for all the days that I was promised, and no longer.
6. A van never takes more crates than it has, nor a crate more copies than fit.
7. Surplus copies never take a reserved copy's room in the van, and only go to a branch that has room for them that evening.
8. The end of a day never changes the order of those who stay in a line.
9. Just after I borrow a title, I have no reservation for it.
10. No copy leaves in a van for me, or stays overnight on a dock for me, if that evening's search left an unreserved copy of the title at my pickup branch.

## Other rules
- Each evening the vans are unloaded, uncollected copies expire, the search fills reservations, and then crates are packed. So an expired copy catches that evening's van to its next reader.
- Shelves are only searched in the evening. Until then anyone may borrow a shelved copy, even of a title that was reserved earlier that day.
- A reader can have one open reservation for a title, and none for a title that has no copies.
- Borrowing a title from the open shelves cancels one's own reservation for it, paused or not. That counts as canceled at its pickup branch, and adds no wait. One may still reserve a title that one has on loan.
- If a reader pauses after a copy was set aside for them, it goes to the next in line. One who resumes gets the next free copy, and takes nobody else's.
- There's no limit on pausing. A reader who pauses and resumes gets fresh hold days, and the days that they left the copy on the hold shelf count as waiting.
- A copy that's freed by a pause, a cancellation, an expiry or an exchange is treated as a returned one. If it's in a van, it finishes that trip first.
- A reservation is filled from its pickup branch if possible, and otherwise with the unreserved copy that has been longest on its shelf or dock.
- The evening's search also exchanges a reservation's copy that's on a dock for an unreserved one on the open shelves or the dock of its pickup branch. It always serves the oldest reservation that it can, of either kind, until it can serve none. A copy that's in a van or on a hold shelf is never exchanged.
- A copy that reaches the hold shelf on day 10, with 3 hold days, can be collected through day 13. An expired reservation is over, and doesn't rejoin the line.
- Each branch has its own van, which takes a set number of crates each evening. A crate goes straight to one branch, and is unloaded the next evening. There's no depot, and no closed day.
- A van takes reserved copies, then copies that are going home, each by time on the dock, and then surplus. A copy that would need another crate is passed over for ones that fit an open crate. If reservations always fill the van, the others never leave.
- The fullest branch sends its surplus first, starting with the copies that have been on its shelves the longest. Surplus that has no room in the van, or nowhere to go, stays on the shelf.
- A branch has room for surplus until it reaches the policy's fill percent or its shelves are full, whichever comes first. So a fill percent over 100 only delays when a branch starts to send surplus, and if every branch is full, it all stays where it is.
- Surplus for the emptiest branch goes a crate at a time, to the emptiest that the van has room for. Fullness is relative to shelf space.
- A tie between branches goes to the lowest number. One between copies goes to the lowest title and then copy number, wherever they are.
- Shelf space never turns a copy away. Copies on the hold shelf or the dock don't count toward it.
- A wait runs from placing a reservation until the collected copy reached the hold shelf, less the days paused. A median or a percentile is the fewest days that were enough for that share of readers.
- A filled reservation is on the way while its copy is on a dock or in a van. Its wait so far runs from when it was placed, less the days paused.
- A made-up borrower takes at most one copy on a visit: the title that they came for, or else any copy unless they reserve that title. If they've already reserved it, they take any copy. That may be one that an earlier visitor's loan freed that day.
- Made-up borrowers also collect and return what the caller reserved or borrowed for them. While out of town they do nothing but pause, and on coming back they resume all their reservations.
- Each day, made-up borrowers pause, resume and collect, then return what's due, and then make their visits in a random order.
- A seed gives the same trips, visits and wanted titles under every policy.
- A bad setting's error says whose it is, its name in Go and what's allowed, as in "borrower 2: VisitChance must be from 0 to 1". If several are bad, it names one.

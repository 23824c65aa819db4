# Notes

## Open questions about the spec
None.

## Rules that must always hold
1. Each copy is in exactly one place, and only gets to another branch in a van or with a borrower.
2. My reservation claims at most one copy, and nobody else can borrow that copy.
3. A returned copy goes to the oldest active reservation that still lacks one.
4. If I pause my reservation, I keep my place in line.
5. I get all my hold days on days when my pickup branch is open, and no more.
6. A van never takes more crates than it has, nor a crate more copies than fit.
7. Surplus copies never take a reserved copy's room in the van, and never fill a branch beyond its shelf space, going by that evening's counts.
8. The end of a day never changes the order of those who stay in a line.
9. Just after I borrow a title, I have no reservation for it.
10. No copy leaves in a van for me, or stays overnight on a dock for me, if that evening's search left an unreserved copy of the title at my pickup branch.
11. No copy leaves in a van on a day when its branch is closed or has no van, and no van is unloaded at a closed branch.
12. Nobody borrows or collects a copy at a closed branch.
13. A copy that I borrow from a dock takes no room in that evening's van, unless it has been returned by then.
14. The travels of a copy that I borrow from a dock go straight from the dock to my loan, with no shelf between.
15. At a fill percent up to 100, a branch only stays overfull if its van can't take any more surplus, as the routing sends it, to a branch with shelf space left.
16. A copy keeps its time on the dock for as long as it stays there.

## Other rules
- A day's weekday is its number modulo 7. Order and repeats don't matter in a branch's ClosedDays and NoVanDays.
- There's a run from one branch to another on an evening if the first is open that day, it isn't one of its no-van days, and the second is open the next day. Copies only leave on a run.
- A copy on a dock can be borrowed there, whether or not the branch that it's bound for is open. It doesn't count as sent, and the copies that stay keep their turns.
- A docked copy that's set aside for someone else is refused with "the copy isn't on the open shelves", and made-up borrowers pass it over.
- Borrowing or collecting at a closed branch is refused with "the branch is closed", unless another refusal applies, as one does for a docked copy that's set aside for someone else. Readers can reserve, pause, resume and cancel on any day, and a copy that's returned at a closed branch is dealt with at once.
- Each evening the vans are unloaded, uncollected copies expire, the search fills reservations, and then crates are packed. So an expired copy catches that evening's van to its next reader.
- Shelves are only searched in the evening, at open and closed branches alike. Until then anyone may borrow an unreserved copy from a shelf or a dock, even of a title that was reserved earlier that day.
- A reader can have one open reservation for a title, and none for a title that has no copies.
- Borrowing a title from the open shelves or a dock cancels one's own reservation for it, paused or not, even if that very copy was on the dock for it. That counts as canceled at its pickup branch, and adds no wait. One may still reserve a title that one has on loan.
- If a reader pauses after a copy was set aside for them, it goes to the next in line. One who resumes gets the next free copy, and takes nobody else's.
- There's no limit on pausing. A reader who pauses and resumes gets fresh hold days, and the days that they left the copy on the hold shelf count as waiting.
- A copy that's freed by a pause, a cancellation, an expiry or an exchange is treated as a returned one. If it's in a van, it finishes that trip first.
- A reservation is filled from its pickup branch if possible, and otherwise with the unreserved copy that has the soonest run to it, tonight included, whether or not that van will have room. Ties go to the copy that has been longest on its shelf or dock.
- The evening's search also exchanges a reservation's copy that's on a dock for an unreserved one on the open shelves or the dock of its pickup branch. It always serves the oldest reservation that it can, of either kind, until it can serve none. A copy that's in a van or on a hold shelf is never exchanged.
- Hold days are the days on which the pickup branch is open, after the day when the copy reached the hold shelf. One that reaches it on day 10, with 3 hold days, expires on the evening of day 13, or of day 14 if the branch is closed on day 12. An expired reservation is over, and doesn't rejoin the line.
- Each branch has its own van, which takes a set number of crates on each evening that it runs. A crate goes straight to one branch, and is unloaded the next evening. There's no depot.
- A copy's time on a dock runs from when it came onto that dock until it leaves it, whoever it's for and wherever it's bound. The van and the search both go by that time. Its travels show each change of destination on its own day.
- A docked copy with no run tonight holds up nothing. Others, even unreserved ones, may use the room.
- A van takes reserved copies, then copies that are going home, each by time on the dock, and then surplus. A copy that would need another crate is passed over for ones that fit an open crate. If reservations always fill the van, the others never leave.
- The fullest branch sends its surplus first, starting with the copies that have been on its shelves the longest. Surplus that has no run tonight, no room in the van, or nowhere to go, stays on the shelf.
- A branch has room for surplus until it reaches the policy's fill percent or its shelves are full, whichever comes first. So a fill percent over 100 only delays when a branch starts to send surplus, and if every branch is full, it all stays where it is.
- With a fill percent under 100, once every branch's surplus is packed, there's a second round by the same rules, as if the percent were 100. It starts from the counts and the van room that the first left, open crates included. Only this round may take a branch past the fill percent, even one that sent surplus in the first.
- Surplus for the emptiest branch goes a crate at a time, to the emptiest that the van has a run to and room for. Each round chooses afresh, even if a crate is open. Fullness is relative to shelf space.
- A tie between branches goes to the lowest number. One between copies goes to the lowest title and then copy number, wherever they are. But among reserved copies of one title that came onto a dock on the same day, the van goes by their readers' places in line.
- Shelf space never turns a copy away. Copies on the hold shelf or the dock don't count toward it.
- A wait runs from placing a reservation until the collected copy reached the hold shelf, less the days paused. Closed days count. A median or a percentile is the fewest days that were enough for that share of readers.
- A filled reservation is on the way while its copy is on a dock or in a van. Its wait so far runs from when it was placed, less the days paused.
- A branch's van trips are the evenings on which its van left with at least one copy. Its nightly counts cover every night, open or closed.
- A made-up borrower takes at most one copy on a visit: the title that they came for, or else any copy unless they reserve that title. If they've already reserved it, they take any copy. That may be one that an earlier visitor's loan freed that day.
- A made-up borrower who finds no copy of the title that they came for on their branch's open shelves takes the lowest-numbered unreserved one on its dock, unless they've already reserved that title. Browsing is only from the open shelves.
- Made-up borrowers also collect and return what the caller reserved or borrowed for them. While out of town they do nothing but pause, and on coming back they resume all their reservations.
- On a day when their own branch is closed, made-up borrowers collect nothing anywhere, and lose any visit that they planned, but still return copies, pause and resume. If the caller reserved for them at another branch, they only collect on a day when both are open.
- Each day, made-up borrowers pause, resume and collect, then return what's due, and then make their visits in a random order.
- A made-up borrower doesn't collect a copy on the morning when another's trip frees it.
- A seed gives the same trips, visits and wanted titles under every policy and timetable.
- A bad setting's error says whose it is, its name in Go and what's allowed, as in "borrower 2: VisitChance must be from 0 to 1". If several are bad, it names one.
- `New` refuses a weekday that isn't from 0 to 6, and a branch that's closed all week. If nothing else is wrong, it also refuses a city in which some branch never has a run to some other, and names one such pair.

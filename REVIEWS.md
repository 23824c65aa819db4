# Reviews

## 2027-01-08, at 8de68f4
Everything was tried from Go, on a release build.

### Bugs
**1. A docked copy loses its turn for the van when it's reserved for a branch other than its home.**

Input: three branches, each with shelf space 10 and a one-crate van, under `Policy{Routing: ReturnHome, HoldDays: 2, CrateSize: 1}`. Branch 1 has `NoVanDays: {0, 1, 2, 4, 5, 6}`. Copy 0 is of title 0 and copy 1 is of title 1, and both have their home at branch 0. There are three readers.

    Day 0: Borrow(0, 0), Borrow(0, 1), Return(1, 1), and EndDay twice.
    Day 2: Reserve(1, 1, 2), Reserve(2, 0, 2), Return(0, 1), and EndDay ten times.

Right answer: copy 1 leaves on day 3, and copy 0 on day 10. Both are reserved, and copy 1 has been on branch 1's dock since day 0, against day 2 for copy 0. NOTES.md says that a van takes reserved copies "by time on the dock", and that a docked copy with no run "keeps its time on the dock".

What it did: copy 0 left on day 3, and copy 1 on day 10. So reader 1, who also reserved first, waited 9 days in place of 2. A copy that's reserved for its home branch does keep its turn.

**2. One evening takes over two minutes when a van takes very many crates.** It needs an unusual city, though one that's smaller than README.md's large example.

Input: 40 branches, each with `ShelfSpace: 15000, VanCrates: 500000`, and no borrowers. There are 500,000 titles with one copy each, all at branch 0, as when a new collection is spread from one building with no limit on the vans. The policy is `Policy{Routing: FloatSurplusToEmptiest, HoldDays: 7, CrateSize: 1, FillPercent: 85}`. Call `EndDay` once.

Right answer: a second or so. With `CrateSize: 20`, the same 487,250 copies are sent in 0.3 s.

What it did: it took 131 s. In like cities, 100,000 copies took 4.7 s and 200,000 took 19 s.

### For the owner to decide
The program did each of these, and each is as NOTES.md has it.
- **Should a docked copy that's reserved for one reader be lent to another?** It's refused with "the copy isn't on the open shelves", though the ticket makes no such exception. This is NOTES.md's open question. Under the floating policies every docked copy is reserved, so there the ticket changes nothing for made-up borrowers.
- **Should two readers swap copies that are on each other's docks?** Reader 1's copy is at branch 1 for branch 0, and reader 2's copy of the same title is at branch 0 for branch 1. With weekly vans, each was refused the copy at their own branch, both waited 7 days, and two vans crossed.
- **Should a reservation take a copy from a third branch that could come sooner?** A copy that was returned at a branch with a weekly van took 7 days to reach its reader. All that time, another stood on the shelf at a branch with a nightly van.
- **Should the search look at whether a van has room?** It chose a copy behind 29 other reserved ones for a one-copy van, and the reader waited 30 days. Another stood on the shelf at a branch whose van was idle.
- **Should made-up borrowers collect elsewhere when their own branch is closed?** One with `CollectChance: 1`, for whom the caller had reserved at another branch, lost the reservation. That branch was open on both hold days, but their own was closed.

These were also seen, but an earlier ticket settled them. Two readers who take turns to pause keep a copy from a third for 100 days. A reservation a day keeps a homebound copy on a dock for 100 days. A walk-in can borrow the only copy of a title that was reserved earlier that day, now from a dock too.

### Tried, with nothing found
- 30,000 random small cities, with timetables. The 26,796 that `New` rightly accepted each got 300 calls, which mixed the desk, `EndDay` and `Simulate`. Every crowding number and the count of collected copies were worked out again from the travels, and agreed. No loan was at a closed branch, no van was overfull or off its timetable, no hold ran late, and nothing panicked.
- The largest int for each setting and id, chances of NaN and -0, an empty city, a lone branch with no van, and calls after `Close`.
- 64 libraries at once with 8 goroutines each, which matched one run alone. 100,000 libraries open together. Thousands of `New`, `Close`, refused cities and reports, with no leak.
- 60 days of 500,000 copies at 40, 90 or 1,000 branches, of 20,000 copies of one title, and of 200,000 readers after five titles. Each took under 2 s.
- `compare`, with and without `-weekly`, and with bad numbers. A year at `-scale 50` under all four policies took 47 s and 0.5 GB.

## 2027-01-08, a second review, at 45ae9f3
The code is the same as above. Everything was tried from Go, on a release build. Unless a case says otherwise, each branch has shelf space 10 and a one-crate van, the policy is `Policy{Routing: Float, HoldDays: 2, CrateSize: 1}`, every chance is 0, and the seed is 1.

### Bugs
No new bug was found. But **bug 1 above reaches further than it says: a copy loses its turn even when it ends up bound for the same branch as before.** It happens under `Float` and in `Simulate` too, so try a fix on these two cases. Each has three branches, and copy 0 is of title 0 and copy 1 of title 1. In both, the right answer is that copy 0 leaves on day 3 and copy 1 on day 10, since copy 0 has been on the dock a day longer and has never left it. In both, copy 1 left on day 3 and copy 0 on day 10.

Both copies start at branch 0, whose van only runs on weekday 3. There are four readers, and readers 0 and 1 have `TripChance: 1, TripDays: 30`.

    Day 0: Reserve(0, 0, 1), Reserve(1, 0, 2), Reserve(2, 0, 1), and EndDay.
    Day 1: Reserve(3, 1, 1), EndDay, and Simulate(10).

Reader 2 waited a week longer because of reader 1, who was out of town. Without reader 1's reservation, the answer is right.

The routing is `ReturnHome`, and there's also a copy 2 of title 0. Its home is branch 2, and the others' is branch 0. Branch 1's van only runs on weekday 3. There are two readers.

    Day 0: reader 0 borrows all three. Return(0, 1), and EndDay.
    Day 1: Return(1, 1), Reserve(1, 0, 2), and EndDay.
    Day 2: Return(2, 2), and EndDay ten times.

Here both copies are unreserved and going home when the van comes. Without the reservation, the answer is right.

### For the owner to decide
The program did each of these, and NOTES.md rules none of them out.
- **Should a lower fill percent leave more crowding?** Once every branch is at that percent, no surplus moves, however uneven they are. After a year of `compare`'s city under `FloatSurplusToEmptiest`, Station was 85% full with a fill percent of 85, 118% full with 70, and 190% full with 50, while Far Meadow was at 49%. With 20 it was at 216%, as under `Float`. `FloatSurplusHome` is much the same.
- **Should the days waited include readers who never collected?** One reader waited 100 days and then let the hold expire, and another collected after no wait. `Waits` gave a mean and a longest wait of 0, with one expired.
- **Should the older reservation get the van first?** Two copies of a title came back to one dock on the same day, for two readers at the same pickup branch. The weekly one-copy van took the lower-numbered copy, though it was returned second. The reader who had just reserved waited 1 day, and the one who was a week ahead in line waited 15.
- **Should the search spare a copy that a later reader needs where it is?** With copies at branches 1 and 2, and reservations for branch 0 and then branch 1, it sent branch 1's copy away and fetched the other to branch 1. One trip would have served the first reader as soon, and the second at once.
- **Should a made-up borrower reserve a title that they have on loan?** It counts as a wait. With one copy and one borrower, who visited daily and kept it 21 days, a year showed 16 collected reservations and a mean wait of 20.9 days.
- **Should a made-up borrower collect a copy on the morning that another's trip frees it?** One with `CollectChance: 1` didn't, and at a branch that opens once a week got it on day 8. When the caller made the same pause that morning, they got it on day 1. NOTES.md's "pause, resume and collect" reads as if they would.
- **Should the Go package work with `go mod vendor`?** README.md's example, in a module of its own, then fails to build with "lib/drift.h: No such file or directory". With only a `replace` line, it works.

### Tried, with nothing found
- 10,000 random cities with 800 calls each, in which 193,260 copies were collected. The mean, median, 90th percentile and longest wait, and the counts of collected, expired, canceled, paused and active reservations, were worked out again from the calls and travels. They agreed, for the city and for each branch.
- 10,000 more, changing one thing that shouldn't matter: 40 days at once or singly with reports and refused calls between, an added title with no copies or popularity, and `Float` against each surplus routing with a huge fill percent. The travels and waits were the same.
- Those cities again, with every loan returned and the desk then left alone. The vans always came to a stop, with no active reservation left, no homebound copy away from home, and no surplus that had somewhere to go.
- A million seeds from 2^63 up, with popularities up to the largest uint32. Visits and wanted titles came in the right shares. So did trips, over 40 seeds. A seed's high bits count.
- A century of `compare`'s city took 10 s, and hardly slowed as it went. Two years of ten times that city, with 56,000 reserved copies stuck behind small vans, took 7 s. An evening of surplus among 16,000 branches took 2 s.
- Many copies and many readers of one title together. The evening that fills them, or makes a chain of exchanges, grows as the square, but took only 6 s for 40,000 copies and 80,000 readers.
- Static, position-independent and unoptimized Go builds, the CPU profiler, and Go's strictest pointer checks with constant garbage collection. README.md's example and `compare` print what it says.

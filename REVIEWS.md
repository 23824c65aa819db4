# Reviews

## 2027-01-08, at 8de68f4
Everything was tried from Go, on a release build.

### Bugs
**1. A docked copy loses its turn for the van when it's reserved for a branch other than its home.**

Input: three branches, each with shelf space 10 and a one-crate van, under `Policy{Routing: ReturnHome, HoldDays: 2, CrateSize: 1}`. Branch 1 has `NoVanDays: {0, 1, 2, 4, 5, 6}`. Copy 0 is of title 0 and copy 1 is of title 1, and both have their home at branch 0. There are three readers.

    Day 0: Borrow(0, 0), Borrow(0, 1), Return(1, 1), and EndDay twice.
    Day 2: Reserve(1, 1, 2), Reserve(2, 0, 2), Return(0, 1), and EndDay ten times.

Right answer: copy 1 leaves on day 3, and copy 0 on day 10. Both are reserved, and copy 1 has been on branch 1's dock since day 0, against day 2 for copy 0. NOTES.md says that a van takes reserved copies "by time on the dock", and that a docked copy with no run "keeps its time on the dock".

What it did: copy 0 left on day 3, and copy 1 on day 10. So reader 1, who also reserved first, waited 9 days in place of 2. A copy that's reserved for its home branch does keep its turn.

**2. One evening takes over two minutes when a van takes very many crates.** It needs an unusual city, though one that's smaller than README.md's large example.

Input: 40 branches, each with `ShelfSpace: 15000, VanCrates: 500000`, and no borrowers. There are 500,000 titles with one copy each, all at branch 0, as when a new collection is spread from one building with no limit on the vans. The policy is `Policy{Routing: FloatSurplusToEmptiest, HoldDays: 7, CrateSize: 1, FillPercent: 85}`. Call `EndDay` once.

Right answer: a second or so. With `CrateSize: 20`, the same 487,250 copies are sent in 0.3 s.

What it did: it took 131 s. In like cities, 100,000 copies took 4.7 s and 200,000 took 19 s.

### For the owner to decide
The program did each of these, and each is as NOTES.md has it.
- **Should a docked copy that's reserved for one reader be lent to another?** It's refused with "the copy isn't on the open shelves", though the ticket makes no such exception. This is NOTES.md's open question. Under the floating policies every docked copy is reserved, so there the ticket changes nothing for made-up borrowers.
- **Should two readers swap copies that are on each other's docks?** Reader 1's copy is at branch 1 for branch 0, and reader 2's copy of the same title is at branch 0 for branch 1. With weekly vans, each was refused the copy at their own branch, both waited 7 days, and two vans crossed.
- **Should a reservation take a copy from a third branch that could come sooner?** A copy that was returned at a branch with a weekly van took 7 days to reach its reader. All that time, another stood on the shelf at a branch with a nightly van.
- **Should the search look at whether a van has room?** It chose a copy behind 29 other reserved ones for a one-copy van, and the reader waited 30 days. Another stood on the shelf at a branch whose van was idle.
- **Should made-up borrowers collect elsewhere when their own branch is closed?** One with `CollectChance: 1`, for whom the caller had reserved at another branch, lost the reservation. That branch was open on both hold days, but their own was closed.

These were also seen, but an earlier ticket settled them. Two readers who take turns to pause keep a copy from a third for 100 days. A reservation a day keeps a homebound copy on a dock for 100 days. A walk-in can borrow the only copy of a title that was reserved earlier that day, now from a dock too.

### Tried, with nothing found
- 30,000 random small cities, with timetables. The 26,796 that `New` rightly accepted each got 300 calls, which mixed the desk, `EndDay` and `Simulate`. Every crowding number and the count of collected copies were worked out again from the travels, and agreed. No loan was at a closed branch, no van was overfull or off its timetable, no hold ran late, and nothing panicked.
- The largest int for each setting and id, chances of NaN and -0, an empty city, a lone branch with no van, and calls after `Close`.
- 64 libraries at once with 8 goroutines each, which matched one run alone. 100,000 libraries open together. Thousands of `New`, `Close`, refused cities and reports, with no leak.
- 60 days of 500,000 copies at 40, 90 or 1,000 branches, of 20,000 copies of one title, and of 200,000 readers after five titles. Each took under 2 s.
- `compare`, with and without `-weekly`, and with bad numbers. A year at `-scale 50` under all four policies took 47 s and 0.5 GB.

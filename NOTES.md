# Notes

## Open questions about the spec
- **In what order do the daily jobs run?** SPEC.md lists them without saying. Here uncollected books expire before reservations are filled and crates are packed, so that the next reader's copy catches that evening's van.
- **What if a reader pauses after a copy was set aside for them?** Here the copy goes to the next in line, and the reader keeps their place. One who resumes gets the next free copy, and takes nobody else's.
- **May someone borrow a shelved copy of a title that was reserved earlier that day?** Here they may, since shelves are only searched in the evening.

## Rules that must always hold
1. Each copy is in exactly one place, and only gets to another branch in a van or with a borrower.
2. My reservation claims at most one copy, and nobody else can borrow that copy.
3. A returned copy goes to the oldest active reservation that still lacks one.
4. If I pause my reservation, I keep my place in line.
5. My copy stays on the hold shelf for all the days that I was promised, and no longer.
6. A van never takes more crates than it has, nor a crate more copies than fit.
7. Surplus copies never take a reserved copy's room in the van, or crowd the branch they're sent to.

// The terms in which `pack_surplus` makes its claims. Each compares the vans before and after some
// surplus was packed.

part of surplus

// How many copies were added to a van, for any branch.
spec fn sent_in(before: Van, after: Van) -> Int {
  copies_in(after.crates) - copies_in(before.crates)
}

// How many copies were added for one branch, in all the vans together.
spec fn received_by(before: [Van], after: [Van], to: Int) -> Int {
  after.sum(van => copies_for(van.crates, to)) - before.sum(van => copies_for(van.crates, to))
}

// What a branch's shelves will hold once those copies have moved.
spec fn will_hold(stocks: [Sendable], before: [Van], after: [Van], at: Int) -> Int {
  stocks[at].shelf.size + received_by(before, after, at) - sent_in(before[at], after[at])
}

// Nothing has left the van, and any new crate is for one of the city's branches, on a run tonight.
spec fn one_van_is_topped_up(before: Van, after: Van, runs: Runs) -> Bool {
  Runs { branches, from, today } = runs
  after.extends(before)
    and (if before.is_within(branches.size) { after.is_within(branches.size) })
    and if before.keeps_to_runs(branches, BranchId(from), today) {
      after.keeps_to_runs(branches, BranchId(from), today)
    }
}

spec fn all_vans_are_topped_up(
  before: [Van],
  after: [Van],
  branches: [Branch],
  today: Day,
) -> Bool {
  after.size == before.size and every from, van in after {
    one_van_is_topped_up(before[from], van, Runs { branches, from, today })
  }
}

// The van has no room for this branch, or has every copy that the rule could send there.
spec fn van_is_done_with(van: Van, shelf: [Shelved], rule: SurplusRule, to: Int) -> Bool {
  van.is_full_for(to)
    or (rule is :send_home and every book in shelf {
      if Int(book.home) == to { van.carries(book.id) }
    })
}

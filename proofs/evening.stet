// The steps from what was packed to the promises in evening_rules.stet.

part of drift

proof fn loaded_van_fits(titles: [Title], from: Int, van: Van, branch_count: Int) {
  require every to in 0..branch_count { aboard(titles, from, to) == copies_for(van.crates, to) }
  claim crates_needed(titles, from, branch_count, van.crate_size) <= van.max_crates

  crates_by_branch(van.crates, branch_count)
  prove every to in 0..branch_count {
    aboard(titles, from, to).ceil_div(van.crate_size) <= crates_for(van.crates, to)
  } by {
    copies_fit(van.crates, to, van.crate_size)
  }
}

// Nothing has changed, except that copies have gone from a shelf or a dock into a van.
spec fn only_loads(before: [Title], after: [Title]) -> Bool {
  after.size == before.size and every at, title in before {
    after[at].line == title.line
      and after[at].books.size == title.books.size
      and every slot, was in title.books {
        book = after[at].books[slot]
        book == was
          or (was.place is :shelf(_) | :dock(_) and book.place is :van(_) and book.hold == was.hold)
      }
  }
}

// These copies have gone into the van from one branch to another, and no others have moved.
spec fn loads_copies(before: [Title], after: [Title], from: Int, to: Int, ids: [CopyId]) -> Bool {
  only_loads(before, after) and every start: Size {
    every end: Size {
      added = if start == from and end == to { ids.size } else { 0 }
      aboard(after, start, end) == aboard(before, start, end) + added
    }
  }
}

// The same, for all of a branch's crates.
spec fn loads_van(before: [Title], after: [Title], from: Int, crates: [Crate]) -> Bool {
  only_loads(before, after) and every start: Size {
    every end: Size {
      added = if start == from { copies_for(crates, end) } else { 0 }
      aboard(after, start, end) == aboard(before, start, end) + added
    }
  }
}

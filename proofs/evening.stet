// The steps from what was packed to the promises in evening_rules.stet.

part of drift

proof fn vans_are_empty(titles: [Title]) {
  require every title in titles {
    every book in title.books { book.place is not :van(_) }
  }

  claim every from: Size {
    every to: Size { aboard(titles, from, to) == 0 }
  }
}

proof fn hold_days_pass_singly(titles: [Title], branches: [Branch], hold_days: Int, today: Int) {
  require every title in titles {
    every book in title.books {
      if book.place is :hold_shelf(_) { hold_days_used(book, branches, today - 1) < hold_days }
    }
  }

  claim last_days_are_open(titles, branches, hold_days, today)
}

spec fn are_well_packed(
  vans: [Van],
  stocks: [Sendable],
  branches: [Branch],
  crate_size: Int,
) -> Bool {
  vans.size == branches.size and stocks.size == branches.size and every from, van in vans {
    van.max_crates == branches[from].van_crates
      and van.crate_size == crate_size
      and van.is_within(branches.size)
      and van.serves_reserved_first(stocks[from].parcels)
  }
}

// The first `count` vans have left with just what was packed in them, and the rest are empty.
spec fn have_left(titles: [Title], vans: [Van], stocks: [Sendable], count: Int) -> Bool {
  stocks.size == vans.size and every from, van in vans {
    (every to in 0..vans.size {
      aboard(titles, from, to) == if from < count { copies_for(van.crates, to) } else { 0 }
    }) and if from < count { has_taken(titles, from, van.crates, stocks[from].parcels) }
  }
}

proof fn loaded_vans_keep_rules(
  before: [Title],
  after: [Title],
  stocks: [Sendable],
  vans: [Van],
  branches: [Branch],
  crate_size: CrateSize,
  today: Day,
) {
  require lists_runs(stocks, before, branches, today)
    and are_well_packed(vans, stocks, branches, crate_size)
  require only_loads(before, after) and have_left(after, vans, stocks, vans.size)
  require every title in after { title.is_within(branches.size) }

  // This is for `full_van_has_no_room`, which says why.
  require branches.size <= 1 << 48
  claim vans_fit(after, branches, crate_size)
    and reserved_go_first(after, branches, crate_size, today)

  prove every from, van in vans {
    crates_needed(after, from, vans.size, van.crate_size) <= van.max_crates
  } by {
    loaded_van_fits(after, from, van, vans.size)
  }

  prove every title in after {
    every book in title.books {
      if book.hold is not none
          and book.place is :dock(leg)
          and is_run(branches, leg.from, leg.to, today) {
        has_no_room(after, leg, branches, crate_size)
      }
    }
  } by {
    // It's still on the dock, so it wasn't packed, so reserved copies had filled its van.
    if book.place is :dock(leg) {
      from = Int(leg.from)
      prove not vans[from].carries(book.id)
      prove vans[from].is_full_of_reserved(stocks[from].parcels, Int(leg.to))
      full_van_has_no_room(after, leg, vans[from], stocks[from].parcels, branches)
    }
  }
}

proof fn loaded_van_fits(titles: [Title], from: Int, van: Van, branch_count: Int) {
  require every to in 0..branch_count { aboard(titles, from, to) == copies_for(van.crates, to) }
  claim crates_needed(titles, from, branch_count, van.crate_size) <= van.max_crates

  crates_by_branch(van.crates, branch_count)
  prove every to in 0..branch_count {
    crates_to_hold(aboard(titles, from, to), van.crate_size) <= crates_for(van.crates, to)
  } by {
    copies_fit(van.crates, to, van.crate_size)
  }
}

// Nothing has changed, except that copies have gone from a shelf or a dock into a van.
spec fn only_loads(before: [Title], after: [Title]) -> Bool {
  after.size == before.size and every at, title in before {
    after[at].line == title.line
      and after[at].books.size == title.books.size
      and every slot, was in title.books {
        book = after[at].books[slot]
        book == was
          or (was.place is :shelf(_) | :dock(_)
            and book.place is :van(leg)
            and was.place.branch() == leg.from
            and book.hold == was.hold
            and book.id == was.id)
      }
  }
}

// These copies have gone into the van from one branch to another, and no others have moved.
spec fn loads_copies(before: [Title], after: [Title], from: Int, to: Int, ids: [CopyId]) -> Bool {
  only_loads(before, after)
    and are_in_vans(after, ids)
    and keeps_reserved_aboard(before, after)
    and (every start: Size {
      every end: Size {
        added = if start == from and end == to { ids.size } else { 0 }
        aboard(after, start, end) == aboard(before, start, end) + added
      }
    })
    and every parcels: List<Parcel> {
      if is_right_about_holds(parcels, before) {
        added = ids.count(id => is_reserved_in(parcels, id))
        reserved_aboard(after, from, to) >= reserved_aboard(before, from, to) + added
      }
    }
}

// The same, for all of a branch's crates.
spec fn loads_van(before: [Title], after: [Title], from: Int, crates: [Crate]) -> Bool {
  only_loads(before, after)
    and keeps_reserved_aboard(before, after)
    and (every start: Size {
      every end: Size {
        added = if start == from { copies_for(crates, end) } else { 0 }
        aboard(after, start, end) == aboard(before, start, end) + added
      }
    })
    and every parcels: List<Parcel> {
      if is_right_about_holds(parcels, before) { has_taken(after, from, crates, parcels) }
    }
}

spec fn are_in_vans(titles: [Title], ids: [CopyId]) -> Bool {
  every title in titles {
    every book in title.books {
      if ids.has(book.id) { book.place is :van(_) }
    }
  }
}

spec fn keeps_reserved_aboard(before: [Title], after: [Title]) -> Bool {
  every from: Size {
    every to: Size {
      reserved_aboard(after, from, to) >= reserved_aboard(before, from, to)
    }
  }
}

// Each copy that this list calls reserved really is.
spec fn is_right_about_holds(parcels: [Parcel], titles: [Title]) -> Bool {
  every title in titles {
    every book in title.books {
      if is_reserved_in(parcels, book.id) { book.hold is not none }
    }
  }
}

// The copies in these crates are on their way, and the reserved ones are still reserved.
spec fn has_taken(titles: [Title], from: Int, crates: [Crate], parcels: [Parcel]) -> Bool {
  (every crate in crates { are_in_vans(titles, crate.copies) }) and every to: Size {
    reserved_aboard(titles, from, to) >= reserved_for(crates, to, parcels)
  }
}

proof fn full_van_has_no_room(
  titles: [Title],
  leg: Leg,
  van: Van,
  parcels: [Parcel],
  branches: [Branch],
) {
  spec from = Int(leg.from)

  require is_branch(leg.from, branches.size) and is_branch(leg.to, branches.size)
  require van.is_within(branches.size) and van.max_crates == branches[from].van_crates
  require has_taken(titles, from, van.crates, parcels)
    and van.is_full_of_reserved(parcels, Int(leg.to))

  // Every list in real code is within this limit, so it rules out no city. A lemma's lists have no
  // limit, and the prover is slower to see that each branch's number is a `Size` without one.
  require branches.size <= 1 << 48

  claim has_no_room(titles, leg, branches, van.crate_size)

  crates_by_branch(van.crates, branches.size)
  prove every to in 0..branches.size {
    crates_to_hold(reserved_aboard(titles, from, to) + Int(to == Int(leg.to)), van.crate_size)
      >= crates_for(van.crates, to) + Int(to == Int(leg.to))
  }

  sum_differs_at(
    range_list(0, branches.size),
    Int(leg.to),
    to => crates_for(van.crates, to) + Int(to == Int(leg.to)),
    to => crates_for(van.crates, to),
  )
}

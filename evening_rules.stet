// What the end of a day promises, in terms of where the copies are before and after it. Only claims
// use these, so they share nothing with the code that they judge.

part of drift

spec fn keeps_hold_days(
  before: [Title],
  after: [Title],
  branches: [Branch],
  hold_days: Int,
  today: Int,
) -> Bool {
  after.size == before.size
    and every at, was in before { expires_on_time(was, after[at], branches, hold_days, today) }
}

// What one evening does to a title's hold shelves.
spec fn expires_on_time(
  before: Title,
  after: Title,
  branches: [Branch],
  hold_days: Int,
  today: Int,
) -> Bool {
  after.books.size == before.books.size
    // A copy that has days left stays just as it is.
    and (every slot, was in before.books {
      if was.place is :hold_shelf(_) and hold_days_used(was, branches, today) < hold_days {
        after.books[slot] == was
      }
    })
    // Any other that's there now has just come, and has all its days ahead.
    and (every slot, book in after.books {
      if book.place is :hold_shelf(_) {
        book.since == today
          or (book == before.books[slot] and hold_days_used(book, branches, today) < hold_days)
      }
    })
    // A reservation ends if its days are up, and not otherwise.
    and every reservation in before.line {
      after.has_reader(reservation.hold.borrower)
        == not is_overdue(before, reservation, branches, hold_days, today)
    }
}

spec fn is_overdue(
  title: Title,
  reservation: Reservation,
  branches: [Branch],
  hold_days: Int,
  today: Int,
) -> Bool {
  reservation.status is :filled(slot)
    and title.books.get(slot) is some(book)
    and book.place is :hold_shelf(_)
    and hold_days_used(book, branches, today) >= hold_days
}

// A copy's time only runs out on a day when it could be collected, and after just its hold days.
spec fn last_days_are_open(
  titles: [Title],
  branches: [Branch],
  hold_days: Int,
  today: Int,
) -> Bool {
  every title in titles {
    every book in title.books {
      if book.place is :hold_shelf(at) and hold_days_used(book, branches, today) >= hold_days {
        is_open_on(branches, at, today) and hold_days_used(book, branches, today) == hold_days
      }
    }
  }
}

// Whoever is ahead of someone in line now was ahead of them before.
spec fn keeps_order(before: Title, after: Title) -> Bool {
  every j, behind in after.line {
    every i in 0..j { is_ahead(before.line, after.line[i].hold, behind.hold) }
  }
}

spec fn is_ahead(line: [Reservation], first: Hold, second: Hold) -> Bool {
  any j, behind in line {
    behind.hold == second and any i in 0..j { line[i].hold == first }
  }
}

// No unreserved copy is left on a shelf or a dock while an active reservation lacks one.
spec fn leaves_no_copy_idle(title: Title) -> Bool {
  (every reservation in title.line { reservation.status is not :waiting })
    or every book in title.books { book.hold is not none or book.place is :loan(_) | :van(_) }
}

// No copy is in a van or on a dock for a reader whose pickup branch had one to spare this evening.
spec fn makes_no_needless_trip(title: Title) -> Bool {
  every book in title.books {
    if book.hold is some(hold) and book.place is :dock(_) | :van(_) {
      every other in title.books { not was_spare_at(other, hold.pickup) }
    }
  }
}

// It counts even if it has just left, as surplus or to go home.
spec fn was_spare_at(book: Book, branch: BranchId) -> Bool {
  book.hold is none and match book.place {
    :shelf(here) => here == branch
    :dock(leg) | :van(leg) => leg.from == branch
    :hold_shelf(_) | :loan(_) => false
  }
}

// A copy that's on loan stays just as it is, so no van takes it, even if it was lent from a dock.
spec fn keeps_loans(before: Title, after: Title) -> Bool {
  after.books.size == before.books.size and every slot, was in before.books {
    if was.place is :loan(_) { after.books[slot] == was }
  }
}

// Each copy that's in a van left on this evening, on a run.
spec fn left_on_runs(titles: [Title], branches: [Branch], evening: Int) -> Bool {
  every title in titles {
    every book in title.books {
      if book.place is :van(leg) {
        book.since == evening and is_run(branches, leg.from, leg.to, evening)
      }
    }
  }
}

// No branch has sent more than its crates can hold.
spec fn vans_fit(titles: [Title], branches: [Branch], crate_size: CrateSize) -> Bool {
  every from, branch in branches {
    crates_needed(titles, from, branches.size, crate_size) <= branch.van_crates
  }
}

// How many copies are in the van from one branch to another.
spec fn aboard(titles: [Title], from: Int, to: Int) -> Int {
  titles.sum(title => title.books.count(book => is_aboard(book, from, to)))
}

spec fn is_aboard(book: Book, from: Int, to: Int) -> Bool {
  book.place is :van(leg) and Int(leg.from) == from and Int(leg.to) == to
}

// The fewest crates that could hold all the copies in a branch's van.
spec fn crates_needed(titles: [Title], from: Int, branch_count: Int, crate_size: CrateSize) -> Int {
  range_list(0, branch_count).sum(to => crates_to_hold(aboard(titles, from, to), crate_size))
}

spec fn crates_to_hold(copies: Int, crate_size: CrateSize) -> Int {
  (copies + crate_size - 1) / crate_size
}

// A reserved copy that has a run is only left on a dock if it wouldn't fit in the van even with
// every unreserved copy taken off.
spec fn reserved_go_first(
  titles: [Title],
  branches: [Branch],
  crate_size: CrateSize,
  today: Int,
) -> Bool {
  every title in titles {
    every book in title.books {
      if book.hold is not none
          and book.place is :dock(leg)
          and is_run(branches, leg.from, leg.to, today) {
        has_no_room(titles, leg, branches, crate_size)
      }
    }
  }
}

// The reserved copies in a van would need more crates than it has, if one more joined them.
spec fn has_no_room(titles: [Title], leg: Leg, branches: [Branch], crate_size: CrateSize) -> Bool {
  needed = range_list(0, branches.size).sum(to => {
    crates_to_hold(reserved_aboard(titles, Int(leg.from), to) + Int(to == Int(leg.to)), crate_size)
  })

  branches.get(Int(leg.from)) is some(branch) and needed > branch.van_crates
}

spec fn reserved_aboard(titles: [Title], from: Int, to: Int) -> Int {
  claim result >= 0

  titles.sum(title => {
    title.books.count(book => is_aboard(book, from, to) and book.hold is not none)
  })
}

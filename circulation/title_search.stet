// The evening's search of the shelves and docks, for copies to fill a title's reservations.

part of title

// Keeps serving the oldest reservation that it can: one that lacks a copy, or one whose copy is on
// a dock while another is free at its pickup branch.
pub fn Title.fill(edit self, branches: [Branch], today: Day) {
  claim same_order(old @line, @line) and filled_in_turn(old self, self)
  claim only_rearranges(old @books, @books, today)

  // No copy is left idle while a reader waits for it, or for a van to bring them another.
  claim every reservation in @line { not can_serve(reservation, @books) }

  if @line.is_empty() { return }

  // This has every branch with a free copy, and perhaps some that have run out. It saves a search
  // of the copies, each night, for each reader in a backlog.
  var stocked = branches_with_free_copy(@books), next: Size = 0
  while next < @line.size {
    invariant same_order(old @line, @line) and filled_in_turn(old self, self)
    invariant only_rearranges(old @books, @books, today)
    invariant next <= @line.size
      and every i in 0..next { not may_be_served(@line[i], @books, stocked) }
    invariant has_every_free_copy(stocked, @books)

    position = next
    next += 1
    if not may_be_served(@line[position], @books, stocked) { continue }

    Reservation { hold, status, .. } = @line[position]
    slot = best_free_copy(@books, hold.pickup, branches, today) else return
    if @books[slot].place.branch() != hold.pickup {
      stocked.swap_remove(hold.pickup)
      if status is not :waiting { continue }
    }

    dock = dock_of(status, @books)
    @serve(position, slot, today)

    // The copy that it gave up may be just where an older reservation needs one. This can't go on
    // forever, since each exchange leaves one more copy on a hold shelf.
    if dock is some(branch) and stocked.add(branch) { next = 0 }
  }
}

// Gives a free copy to a reservation. Any that it had goes to the next in line.
fn Title.serve(edit self, position: Size, slot: Slot, today: Day) {
  proved require position < @line.size and slot < @books.size
  proved require can_have(@line[position], @books[slot], @books)

  // Nobody who is further ahead could be served.
  proved require every i in 0..position { not can_serve(@line[i], @books) }
  claim passes_on(old self, self, @line[position].hold.borrower)

  // The only copy that it can free is the one that was given up, which stays at its branch.
  claim every at, book in @books {
    if book.is_free() {
      book == (old @books)[at]
        or book.place.branch() == dock_of((old @line)[position].status, old @books)
    }
  }

  Reservation { hold, status, .. } = @line[position]
  @line[position].status = :filled(slot)
  @books[slot].reassign(hold, today)
  if status is :filled(given_up) {
    @books[given_up].reassign(offer(edit @line, given_up), today)
  }
}

fn may_be_served(reservation: Reservation, books: [Book], stocked: Set<BranchId>) -> Bool {
  reservation.status is :waiting
    or (dock_of(reservation.status, books) is not none and stocked.has(reservation.hold.pickup))
}

// Returns the branch where a reservation's copy is waiting for a van, if it is.
fn dock_of(status: Status, books: [Book]) -> BranchId? {
  if status is :filled(slot) and books[slot].place is :dock(leg) { leg.from } else { none }
}

fn branches_with_free_copy(books: [Book]) -> Set<BranchId> {
  claim has_every_free_copy(result, books)

  var branches = Set<BranchId>()
  for book in books {
    if book.is_free() and book.place.branch() is some(branch) { branches.add(branch) }
  }

  branches
}

// A copy at the pickup branch needs no van. Otherwise the one with the soonest run is best, and
// then the one that has sat the longest.
fn best_free_copy(books: [Book], pickup: BranchId, branches: [Branch], today: Day) -> Slot? {
  claim match result {
    some(slot) => slot < books.size and books[slot].is_free()
    none => every book in books { not book.is_free() }
  }

  claim if result is some(slot) { is_soonest(books[slot], books, pickup, branches, today) }

  var best: Slot? = none, best_days = 0
  for slot, book in books {
    invariant match best {
      some(at) => at < slot
        and books[at].is_free()
        and is_soonest(books[at], books[..slot], pickup, branches, today)
        and 0 <= best_days <= 7
        and books[at].place.branch() is some(here)
        and every days: Size {
          (best_days <= days) == can_arrive(branches, here, pickup, today, days)
        }
      none => every earlier in books[..slot] { not earlier.is_free() }
    }

    if not book.is_free() { continue }
    from = book.place.branch() else continue
    days = days_to_bring(Leg { from, to: pickup }, branches, today)
    if best is some(other) and (best_days, books[other].since) <= (days, book.since) { continue }
    (best, best_days) = (slot, days)
  }

  best
}

// How soon a copy could arrive, if the next van had room for it.
fn days_to_bring(leg: Leg, branches: [Branch], today: Day) -> Int {
  claim 0 <= result <= 7 and every days: Size {
    (result <= days) == can_arrive(branches, leg.from, leg.to, today, days)
  }

  if leg.from == leg.to { return 0 }
  on_dock =
    branches[Int(leg.from)].timetable.days_until_run_to(branches[Int(leg.to)].timetable, today)
  1 + (on_dock else panic("a city has a run from each branch to each other"))
}

spec fn can_serve(reservation: Reservation, books: [Book]) -> Bool {
  any book in books { can_have(reservation, book, books) }
}

// Whether the evening's search may give this copy to this reservation.
spec fn can_have(reservation: Reservation, book: Book, books: [Book]) -> Bool {
  book.hold is none and book.place is :shelf(_) | :dock(_) and match reservation.status {
    :waiting => true
    :paused(_) => false
    :filled(slot) =>
      books.get(slot)?.place is some(:dock(_)) and book.place.branch() == reservation.hold.pickup
  }
}

// No free copy could be at the pickup branch before this one.
spec fn is_soonest(
  chosen: Book,
  books: [Book],
  pickup: BranchId,
  branches: [Branch],
  today: Day,
) -> Bool {
  chosen.place.branch() is some(here) and every book in books {
    if book.hold is none and book.place.branch() is some(there) {
      every days: Size {
        if can_arrive(branches, there, pickup, today, days) {
          can_arrive(branches, here, pickup, today, days)
        }
      }
    }
  }
}

// A reservation was only given a copy if none ahead of it still waits. If it had one already, the
// new one is on its hold shelf.
spec fn filled_in_turn(before: Title, after: Title) -> Bool {
  after.line.size == before.line.size and every i, was in before.line {
    after.line[i] == was
      or (after.line[i].status is :filled(slot)
        and after.line[i] == Reservation { ..was, status: :filled(slot) }
        and (every j in 0..i { after.line[j].status is not :waiting })
        and match was.status {
          :waiting => true
          :paused(_) => false
          :filled(_) => after.books.get(slot)?.place is some(:hold_shelf(_))
        })
  }
}

// Only copies on the open shelves or a dock have moved, and none has left its branch. One that has
// come to a hold shelf has all its days ahead.
spec fn only_rearranges(before: [Book], after: [Book], today: Day) -> Bool {
  after.size == before.size and every slot, was in before {
    after[slot] == was
      or (was.place is :shelf(_) | :dock(_)
        and after[slot].place.branch() == was.place.branch()
        and (after[slot].place is not :hold_shelf(_) or after[slot].since == today))
  }
}

spec fn has_every_free_copy(branches: Set<BranchId>, books: [Book]) -> Bool {
  every book in books {
    if book.is_free() and book.place.branch() is some(branch) { branches.has(branch) }
  }
}

// What a reader can do with a title at the desk.

part of title

pub fn Title.reserve(edit self, hold: Hold, today: Day) fails Refusal {
  claim fails == (old @books.is_empty() or (old self).position_of(hold.borrower) is not none)
  claim if fails { self == old self }
  claim if succeeds {
    @line.last() is some(last)
      and @line == old @line + [Reservation { hold, ticket: last.ticket, waiting_since: today }]
      and @books == old @books
  }

  if @books.is_empty() { fail :no_copies }
  if @position_of(hold.borrower) is not none { fail :already_reserved }

  join_line(edit @line, edit @tickets, hold, today)
}

// Lends a copy from the open shelves or a dock. That cancels the borrower's own reservation, if
// they have one, and returns what it was.
pub fn Title.lend(
  edit self,
  slot: Slot,
  borrower: BorrowerId,
  branches: [Branch],
  today: Day,
) -> Hold? fails Refusal {
  require slot < @books.size
  claim succeeds
    == ((old @books)[slot].is_available_to(borrower)
      and (old @books)[slot].place.branch() is some(at)
      and is_open_on(branches, at, today))
  claim if (old @books)[slot].hold is some(hold) and hold.borrower != borrower { fails }
  claim if fails { self == old self } else { @books[slot].place == :loan(borrower) }
  claim if succeeds {
    @books[slot].steps()
      == (old @books)[slot].steps() + [Step { day: today, place: :loan(borrower) }]
  }

  claim respects_holds(old @books, @books, borrower, today)
  claim if succeeds and (old @books)[slot].hold is none { passes_on(old self, self, borrower) }
  claim if succeeds {
    if result is none { @line == old @line } else { only_leaves(borrower, old @line, @line) }
  }

  if not @books[slot].is_available_to(borrower) { fail :not_on_shelf }
  check_open(@books[slot], branches, today)

  position = @position_of(borrower)

  // If this is the very copy that was set aside for them, there's none to pass on.
  if position is some(at) and @line[at].status == :filled(slot) { @line[at].status = :waiting }
  @books[slot].lend(borrower, today)
  @withdraw(try position, today)
}

pub fn Title.take_back(edit self, slot: Slot, branch: BranchId, today: Day) fails Refusal {
  require slot < @books.size
  claim succeeds == ((old @books)[slot].place is :loan(_))
  claim if fails { self == old self }
  claim if succeeds { goes_to_oldest(old @line, @line, slot) }
  claim respects_holds(old @books, @books, none, today)

  // It never goes back on the open shelves while somebody is waiting.
  claim if succeeds and @books[slot].hold is none { nobody_waits(@line) }

  if @books[slot].place is not :loan(_) { fail :not_on_loan }
  @books[slot].route(branch, offer(edit @line, slot), today)
}

pub data Collected { id: CopyId, pickup: BranchId, days_waited: Int }

// Lends a reader the copy that's on the hold shelf for them, which ends their reservation.
pub fn Title.collect(edit self, borrower: BorrowerId, branches: [Branch], today: Day) -> Collected
    fails Refusal {
  claim succeeds == any book in old @books {
    book.place is :hold_shelf(at)
      and book.hold?.borrower == borrower
      and is_open_on(branches, at, today)
  }

  claim if fails { self == old self } else { only_leaves(borrower, old @line, @line) }
  claim every slot, was in old @books {
    if succeeds and was.hold?.borrower == borrower {
      @books[slot].place == :loan(borrower) and result.id == was.id
    } else {
      @books[slot] == was
    }
  }

  position = @position_of(borrower) else fail :not_reserved
  Reservation { hold, waiting_since, status, .. } = @line[position]
  :filled(slot) = status else fail :not_ready
  if @books[slot].place is not :hold_shelf(_) { fail :not_ready }
  check_open(@books[slot], branches, today)

  days_waited = @books[slot].since - waiting_since
  _ = leave_line(edit @line, edit @tickets, position)
  @books[slot].lend(borrower, today)
  Collected { id: @books[slot].id, pickup: hold.pickup, days_waited }
}

// Lets others go ahead for now. A copy that was set aside goes to the next in line.
pub fn Title.pause(edit self, borrower: BorrowerId, today: Day) fails Refusal {
  claim succeeds == any reservation in old @line {
    reservation.hold.borrower == borrower and reservation.status is not :paused(_)
  }

  claim if fails { self == old self }
  claim same_order(old @line, @line)
  claim if succeeds { @status_of(borrower) == :paused(today) }
  claim respects_holds(old @books, @books, borrower, today)
  claim if succeeds { passes_on(old self, self, borrower) }

  position = @position_of(borrower) else fail :not_reserved
  status = @line[position].status
  if status is :paused(_) { fail :already_paused }

  @line[position].status = :paused(today)
  if status is :filled(slot) { @books[slot].reassign(offer(edit @line, slot), today) }
}

pub fn Title.resume(edit self, borrower: BorrowerId, today: Day) fails Refusal {
  claim succeeds == ((old self).status_of(borrower) is some(:paused(_)))
  claim if fails { self == old self }
  claim same_order(old @line, @line) and @books == old @books
  claim if succeeds { @status_of(borrower) == :waiting }

  position = @position_of(borrower) else fail :not_reserved
  edit reservation = @line[position]
  :paused(since) = reservation.status else fail :not_paused
  reservation.waiting_since += today - since
  reservation.status = :waiting
}

// Ends a reservation, and returns what it was. Its copy goes to the next in line.
pub fn Title.cancel(edit self, borrower: BorrowerId, today: Day) -> Hold fails Refusal {
  claim succeeds == ((old self).status_of(borrower) is not none)
  claim if fails { self == old self } else { only_leaves(borrower, old @line, @line) }
  claim respects_holds(old @books, @books, borrower, today)
  claim if succeeds { passes_on(old self, self, borrower) }

  @withdraw(@position_of(borrower) else fail :not_reserved, today)
}

// Make this check last, since "the branch is closed" is only given if no other refusal applies.
fn check_open(book: Book, branches: [Branch], today: Day) fails Refusal {
  if book.place.branch() is some(at) and not branches[Int(at)].timetable.is_open(today) {
    fail :branch_closed
  }
}

// The terms in which the claims about a title are stated. The search has its own.

part of title

// It names no branch beyond these.
pub spec fn Title.is_within(self, branch_count: Int) -> Bool {
  (every book in @books { book.is_within(branch_count) })
    and every reservation in @line { is_branch(reservation.hold.pickup, branch_count) }
}

pub spec fn Title.has_reader(self, borrower: BorrowerId) -> Bool {
  any reservation in @line { reservation.hold.borrower == borrower }
}

pub spec fn Title.status_of(self, borrower: BorrowerId) -> Status? {
  @line.first_where(reservation => reservation.hold.borrower == borrower)?.status
}

pub spec fn Title.next_in_line(self) -> Hold? {
  @line.first_where(reservation => reservation.status is :waiting)?.hold
}

pub spec fn same_order(before: [Reservation], after: [Reservation]) -> Bool {
  after.size == before.size and every i, was in before { after[i].hold == was.hold }
}

// This reader has left the line, and everyone else is still in it, in the same order.
spec fn only_leaves(borrower: BorrowerId, before: [Reservation], after: [Reservation]) -> Bool {
  before.find_where(reservation => reservation.hold.borrower == borrower) is some(at)
    and same_order(before[..at] + before[at + 1..], after)
}

spec fn nobody_waits(line: [Reservation]) -> Bool {
  every reservation in line { reservation.status is not :waiting }
}

// The first reservation that was waiting now has this copy, and the line is otherwise the same.
spec fn goes_to_oldest(before: [Reservation], after: [Reservation], slot: Slot) -> Bool {
  after.size == before.size and every i, was in before {
    if was.status is :waiting and every j in 0..i { before[j].status is not :waiting } {
      after[i] == Reservation { ..was, status: :filled(slot) }
    } else {
      after[i] == was
    }
  }
}

// A copy that this reader had is now set aside for the oldest reservation that was waiting, if any.
spec fn passes_on(before: Title, after: Title, giver: BorrowerId) -> Bool {
  after.books.size == before.books.size and every slot, was in before.books {
    if was.hold?.borrower == giver { after.books[slot].hold == before.next_in_line() }
  }
}

// A copy that was set aside is left just as it was, unless its reader is the one who gave it up.
// A copy that has come to a hold shelf has all its days ahead.
spec fn respects_holds(before: [Book], after: [Book], giver: BorrowerId?, today: Day) -> Bool {
  after.size == before.size and every slot, was in before {
    after[slot] == was
      or ((was.hold is none or was.hold?.borrower == giver)
        and (after[slot].place is not :hold_shelf(_) or after[slot].since == today))
  }
}

// No reader ever ties up two copies of a title.
pub proof fn one_copy_each(title: Title, a: Slot, b: Slot) {
  require a < b < title.books.size
  claim if title.books[a].hold is some(first) and title.books[b].hold is some(second) {
    first.borrower != second.borrower
  }
}

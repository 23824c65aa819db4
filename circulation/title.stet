// A title's copies, and the line of readers who have reserved it. No copy can fill another title's
// reservation, so every rule about who gets which copy is in this module.
//
// This file has the line itself, and what vans and expiry do to a title. Its parts have the rest.

part title_desk, title_search, title_rules

import ./book { Book, Hold, Leg, Step }
import ./city { Branch, HoldDays }
import ./ids { BorrowerId, BranchId, CopyId, Day, is_branch }
import ./refusal { Refusal }
import ./timetable_rules { can_arrive, hold_days_used, is_open_on }

// A copy's position among its title's books.
pub type Slot = Size

pub type Status =
  | waiting  // It's active, and still lacks a copy.
  | paused(Day)
  | filled(Slot)

// Tickets rise along a line. Unlike a position, a ticket stays the same when others leave.
pub type Ticket = Int

pub data Reservation {
  hold: Hold,
  ticket: Ticket,
  // The day it was placed, moved later by the length of each finished pause.
  waiting_since: Day,
  status: Status = :waiting,
}

pub type Title {
  pub readonly books: List<Book> = [],
  // The open reservations, oldest first.
  pub readonly line: List<Reservation> = [],
  // A bestseller's line is too long to search for a reader.
  tickets: Map<BorrowerId, Ticket> = Map(),
}
  // A reader is in line at most once.
  claim every j in 0..@line.size {
    every i in 0..j { @line[i].hold.borrower != @line[j].hold.borrower }
  }
  // The line is in order of ticket, and `tickets` has just those of the readers in it.
  claim every j in 0..@line.size {
    every i in 0..j { @line[i].ticket < @line[j].ticket }
  }
  claim every reservation in @line {
    @tickets.get(reservation.hold.borrower) == reservation.ticket
  }
  claim every borrower, _ in @tickets {
    any reservation in @line { reservation.hold.borrower == borrower }
  }
  // Reservations and copies agree about who has which.
  claim every reservation in @line {
    if reservation.status is :filled(slot) {
      slot < @books.size and @books[slot].hold == reservation.hold
    }
  }
  claim every slot, book in @books {
    if book.hold is some(hold) {
      any reservation in @line {
        reservation.hold == hold and reservation.status == :filled(slot)
      }
    }
  }
  // No copy is ever lost, doubled or swapped for another.
  claim every method except [add_book] {
    @books.size == old @books.size
      and every slot, book in @books { book.id == (old @books)[slot].id }
  }
  // However a reader gets a copy, they're then out of the line.
  claim every method except [add_book] {
    every slot, book in @books {
      if book.place is :loan(borrower) and book.place != (old @books)[slot].place {
        not @has_reader(borrower)
      }
    }
  }
  // Loading is the only way into a van.
  claim every method except [add_book, load] {
    every slot, book in @books {
      if book.place is :van(_) {
        book.place == (old @books)[slot].place and book.since == (old @books)[slot].since
      }
    }
  }
  // Only a caller can bring in a branch that the title doesn't name already.
  claim every method except [add_book, reserve, take_back, load] {
    every branch_count: Size {
      if (old self).is_within(branch_count) { @is_within(branch_count) }
    }
  }

// Makes a title that has no copies yet, with room for this many.
pub fn Title.new(room: Size = 0) -> Title {
  var books = List<Book>()
  books.reserve(room)
  Title { books }
}

pub fn Title.add_book(edit self, id: CopyId, home: BranchId, floats: Bool) -> Slot {
  @books.push(Book.new(id, home, floats))
  @books.size - 1
}

pub fn Title.position_of(self, borrower: BorrowerId) -> Size? {
  claim result == @line.find_where(reservation => reservation.hold.borrower == borrower)

  ticket = try @tickets.get(borrower)
  @line.partition_point(reservation => reservation.ticket < ticket)
}

// Finds the copy that's set aside for a reader.
pub fn Title.slot_for(self, borrower: BorrowerId) -> Slot? {
  if @line[try @position_of(borrower)].status is :filled(slot) { slot } else { none }
}

// Finds the ticket of the reader that a copy is set aside for.
pub fn Title.ticket_for(self, book: Book) -> Ticket? {
  claim if @books.has(book) { (result is none) == (book.hold is none) }
  claim every reservation in @line {
    if book.hold == reservation.hold { result == reservation.ticket }
  }

  @tickets.get((try book.hold).borrower)
}

// Only these two change who is in line, so that `line` and `tickets` stay in step. They're given
// the fields and not the Title, whose claims may not hold until their caller has finished.
fn join_line(
  edit line: List<Reservation>,
  edit tickets: Map<BorrowerId, Ticket>,
  hold: Hold,
  today: Day,
) {
  ticket = if line.last() is some(last) { last.ticket + 1 } else { 0 }
  tickets[hold.borrower] = ticket
  line.push(Reservation { hold, ticket, waiting_since: today })
}

fn leave_line(
  edit line: List<Reservation>,
  edit tickets: Map<BorrowerId, Ticket>,
  position: Size,
) -> Reservation {
  reservation = line.remove(position)
  tickets.swap_remove(reservation.hold.borrower)
  reservation
}

// Gives a copy to the oldest reservation that's waiting, and returns the hold to put on the copy.
// Every copy that's returned or freed goes through here.
fn offer(edit line: List<Reservation>, slot: Slot) -> Hold? {
  edit oldest = try line.first_where(reservation => reservation.status is :waiting)
  oldest.status = :filled(slot)
  oldest.hold
}

// Ends a reservation without a loan of its copy, which goes to the next in line.
fn Title.withdraw(edit self, position: Size, today: Day) -> Hold {
  require position < @line.size
  claim same_order((old @line)[..position] + (old @line)[position + 1..], @line)
  claim respects_holds(old @books, @books, result.borrower, today)
  claim passes_on(old self, self, result.borrower)

  Reservation { hold, status, .. } = leave_line(edit @line, edit @tickets, position)
  if status is :filled(slot) { @books[slot].reassign(offer(edit @line, slot), today) }
  hold
}

pub fn Title.unload_vans(edit self, today: Day) {
  claim @line == old @line and every book in @books { book.place is not :van(_) }
  claim every slot, was in old @books {
    if was.place is :van(_) { @books[slot].since == today } else { @books[slot] == was }
  }

  for slot in 0..@books.size { @books[slot].unload(today) }
}

// Ends the oldest reservation whose copy has had all its days on the hold shelf, if there is one.
pub fn Title.expire_one(edit self, branches: [Branch], hold_days: HoldDays, today: Day) -> Hold? {
  claim match result {
    some(hold) => any book in old @books {
      book.hold == hold
        and book.place is :hold_shelf(_)
        and hold_days_used(book, branches, today) >= hold_days
    }
    none => self == old self and every book in @books {
      if book.place is :hold_shelf(_) { hold_days_used(book, branches, today) < hold_days }
    }
  }

  claim if result is some(hold) { @status_of(hold.borrower) is none }
  claim if result is some(hold) { only_leaves(hold.borrower, old @line, @line) }
  claim respects_holds(old @books, @books, result?.borrower, today)
  claim if result is some(hold) { passes_on(old self, self, hold.borrower) }

  position = try @line.find_where(reservation => {
    :filled(slot) = reservation.status else return false

    // Most copies haven't been there for that many days of any kind, which is quicker to tell.
    @books[slot].place is :hold_shelf(at)
      and today - @books[slot].since >= hold_days
      and branches[Int(at)].timetable.open_days_after(@books[slot].since, today) >= hold_days
  })

  @withdraw(position, today)
}

pub fn Title.load(edit self, slot: Slot, leg: Leg, today: Day) {
  require slot < @books.size
  require @books[slot].place == :shelf(leg.from) or @books[slot].place == :dock(leg)
  claim @line == old @line and @books[slot].place == :van(leg)

  @books[slot].load(leg, today)
}

// A title's copies, and the line of readers who have reserved it. No copy can fill another title's
// reservation, so every rule about who gets which copy is in this module.

import ./book { Book, Hold, Leg, Step }
import ./city { Branch, HoldDays }
import ./ids { BorrowerId, BranchId, CopyId, Day, is_branch }
import ./refusal { Refusal }
import ./timetable_rules { can_arrive, hold_days_used }

// A copy's position among its title's books.
pub type Slot = Size

pub type Status =
  | waiting  // It's active, and still lacks a copy.
  | paused(Day)
  | filled(Slot)

// Tickets rise along a line. Unlike a position, a ticket stays the same when others leave.
pub type Ticket = Int

pub data Reservation {
  hold: Hold,
  ticket: Ticket,
  // The day it was placed, moved later by the length of each finished pause.
  waiting_since: Day,
  status: Status = :waiting,
}

pub type Title {
  pub readonly books: List<Book> = [],
  // The open reservations, oldest first.
  pub readonly line: List<Reservation> = [],
  // A bestseller's line is too long to search for a reader.
  tickets: Map<BorrowerId, Ticket> = Map(),
}
  // A reader is in line at most once.
  claim every j in 0..@line.size {
    every i in 0..j { @line[i].hold.borrower != @line[j].hold.borrower }
  }
  // The line is in order of ticket, and `tickets` has just those of the readers in it.
  claim every j in 0..@line.size {
    every i in 0..j { @line[i].ticket < @line[j].ticket }
  }
  claim every reservation in @line {
    @tickets.get(reservation.hold.borrower) == reservation.ticket
  }
  claim every borrower, _ in @tickets {
    any reservation in @line { reservation.hold.borrower == borrower }
  }
  // Reservations and copies agree about who has which.
  claim every reservation in @line {
    if reservation.status is :filled(slot) {
      slot < @books.size and @books[slot].hold == reservation.hold
    }
  }
  claim every slot, book in @books {
    if book.hold is some(hold) {
      any reservation in @line {
        reservation.hold == hold and reservation.status == :filled(slot)
      }
    }
  }
  // No copy is ever lost, doubled or swapped for another.
  claim every method except [add_book] {
    @books.size == old @books.size
      and every slot, book in @books { book.id == (old @books)[slot].id }
  }
  // However a reader gets a copy, they're then out of the line.
  claim every method except [add_book] {
    every slot, book in @books {
      if book.place is :loan(borrower) and book.place != (old @books)[slot].place {
        not @has_reader(borrower)
      }
    }
  }
  // Loading is the only way into a van.
  claim every method except [add_book, load] {
    every slot, book in @books {
      if book.place is :van(_) {
        book.place == (old @books)[slot].place and book.since == (old @books)[slot].since
      }
    }
  }
  // Only a caller can bring in a branch that the title doesn't name already.
  claim every method except [add_book, reserve, take_back, load] {
    every branch_count: Size {
      if (old self).is_within(branch_count) { @is_within(branch_count) }
    }
  }

// Makes a title that has no copies yet, with room for this many.
pub fn Title.new(room: Size = 0) -> Title {
  var books = List<Book>()
  books.reserve(room)
  Title { books }
}

pub fn Title.add_book(edit self, id: CopyId, home: BranchId, floats: Bool) -> Slot {
  @books.push(Book.new(id, home, floats))
  @books.size - 1
}

pub fn Title.position_of(self, borrower: BorrowerId) -> Size? {
  claim result == @line.find_where(reservation => reservation.hold.borrower == borrower)

  ticket = try @tickets.get(borrower)
  @line.partition_point(reservation => reservation.ticket < ticket)
}

// Finds the copy that's set aside for a reader.
pub fn Title.slot_for(self, borrower: BorrowerId) -> Slot? {
  if @line[try @position_of(borrower)].status is :filled(slot) { slot } else { none }
}

// Finds the ticket of the reader that a copy is set aside for.
pub fn Title.ticket_for(self, book: Book) -> Ticket? {
  claim if @books.has(book) { (result is none) == (book.hold is none) }
  claim every reservation in @line {
    if book.hold == reservation.hold { result == reservation.ticket }
  }

  @tickets.get((try book.hold).borrower)
}

pub fn Title.reserve(edit self, hold: Hold, today: Day) fails Refusal {
  claim fails == (old @books.is_empty() or (old self).position_of(hold.borrower) is not none)
  claim if fails { self == old self }
  claim if succeeds {
    @line.last() is some(last)
      and @line == old @line + [Reservation { hold, ticket: last.ticket, waiting_since: today }]
      and @books == old @books
  }

  if @books.is_empty() { fail :no_copies }
  if @position_of(hold.borrower) is not none { fail :already_reserved }

  ticket = if @line.last() is some(last) { last.ticket + 1 } else { 0 }
  @tickets[hold.borrower] = ticket
  @line.push(Reservation { hold, ticket, waiting_since: today })
}

// Lends a copy from the open shelves or a dock. That cancels the borrower's own reservation, if
// they have one, and returns what it was.
pub fn Title.lend(edit self, slot: Slot, borrower: BorrowerId, today: Day) -> Hold? fails Refusal {
  require slot < @books.size
  claim succeeds == (old @books)[slot].is_available_to(borrower)
  claim if (old @books)[slot].hold is some(hold) and hold.borrower != borrower { fails }
  claim if fails { self == old self } else { @books[slot].place == :loan(borrower) }
  claim if succeeds {
    @books[slot].steps()
      == (old @books)[slot].steps() + [Step { day: today, place: :loan(borrower) }]
  }

  claim respects_holds(old @books, @books, borrower, today)
  claim if succeeds and (old @books)[slot].hold is none { passes_on(old self, self, borrower) }
  claim if succeeds {
    if result is none { @line == old @line } else { only_leaves(borrower, old @line, @line) }
  }

  if not @books[slot].is_available_to(borrower) { fail :not_on_shelf }
  position = @position_of(borrower)

  // If this is the very copy that was set aside for them, there's none to pass on.
  if position is some(at) and @line[at].status == :filled(slot) { @line[at].status = :waiting }
  @books[slot].lend(borrower, today)
  @withdraw(try position, today)
}

pub fn Title.take_back(edit self, slot: Slot, branch: BranchId, today: Day) fails Refusal {
  require slot < @books.size
  claim succeeds == ((old @books)[slot].place is :loan(_))
  claim if fails { self == old self }
  claim if succeeds { goes_to_oldest(old @line, @line, slot) }
  claim respects_holds(old @books, @books, none, today)

  // It never goes back on the open shelves while somebody is waiting.
  claim if succeeds and @books[slot].hold is none { nobody_waits(@line) }

  if @books[slot].place is not :loan(_) { fail :not_on_loan }
  @books[slot].route(branch, offer(edit @line, slot), today)
}

pub data Collected { id: CopyId, pickup: BranchId, days_waited: Int }

// Lends a reader the copy that's on the hold shelf for them, which ends their reservation.
pub fn Title.collect(edit self, borrower: BorrowerId, today: Day) -> Collected fails Refusal {
  claim succeeds == any book in old @books {
    book.place is :hold_shelf(_) and book.hold?.borrower == borrower
  }

  claim if fails { self == old self } else { only_leaves(borrower, old @line, @line) }
  claim every slot, was in old @books {
    if succeeds and was.hold?.borrower == borrower {
      @books[slot].place == :loan(borrower) and result.id == was.id
    } else {
      @books[slot] == was
    }
  }

  position = @position_of(borrower) else fail :not_reserved
  Reservation { hold, waiting_since, status, .. } = @line[position]
  :filled(slot) = status else fail :not_ready
  if @books[slot].place is not :hold_shelf(_) { fail :not_ready }

  days_waited = @books[slot].since - waiting_since
  _ = @line.remove(position)
  @tickets.swap_remove(borrower)
  @books[slot].lend(borrower, today)
  Collected { id: @books[slot].id, pickup: hold.pickup, days_waited }
}

// Lets others go ahead for now. A copy that was set aside goes to the next in line.
pub fn Title.pause(edit self, borrower: BorrowerId, today: Day) fails Refusal {
  claim succeeds == any reservation in old @line {
    reservation.hold.borrower == borrower and reservation.status is not :paused(_)
  }

  claim if fails { self == old self }
  claim same_order(old @line, @line)
  claim if succeeds { @status_of(borrower) == :paused(today) }
  claim respects_holds(old @books, @books, borrower, today)
  claim if succeeds { passes_on(old self, self, borrower) }

  position = @position_of(borrower) else fail :not_reserved
  status = @line[position].status
  if status is :paused(_) { fail :already_paused }

  @line[position].status = :paused(today)
  if status is :filled(slot) { @books[slot].reassign(offer(edit @line, slot), today) }
}

pub fn Title.resume(edit self, borrower: BorrowerId, today: Day) fails Refusal {
  claim succeeds == ((old self).status_of(borrower) is some(:paused(_)))
  claim if fails { self == old self }
  claim same_order(old @line, @line) and @books == old @books
  claim if succeeds { @status_of(borrower) == :waiting }

  position = @position_of(borrower) else fail :not_reserved
  edit reservation = @line[position]
  :paused(since) = reservation.status else fail :not_paused
  reservation.waiting_since += today - since
  reservation.status = :waiting
}

// Ends a reservation, and returns what it was. Its copy goes to the next in line.
pub fn Title.cancel(edit self, borrower: BorrowerId, today: Day) -> Hold fails Refusal {
  claim succeeds == ((old self).status_of(borrower) is not none)
  claim if fails { self == old self } else { only_leaves(borrower, old @line, @line) }
  claim respects_holds(old @books, @books, borrower, today)
  claim if succeeds { passes_on(old self, self, borrower) }

  @withdraw(@position_of(borrower) else fail :not_reserved, today)
}

// Ends the oldest reservation whose copy has had all its days on the hold shelf, if there is one.
pub fn Title.expire_one(edit self, branches: [Branch], hold_days: HoldDays, today: Day) -> Hold? {
  claim match result {
    some(hold) => any book in old @books {
      book.hold == hold
        and book.place is :hold_shelf(_)
        and hold_days_used(book, branches, today) >= hold_days
    }
    none => self == old self and every book in @books {
      if book.place is :hold_shelf(_) { hold_days_used(book, branches, today) < hold_days }
    }
  }

  claim if result is some(hold) { @status_of(hold.borrower) is none }
  claim if result is some(hold) { only_leaves(hold.borrower, old @line, @line) }
  claim respects_holds(old @books, @books, result?.borrower, today)
  claim if result is some(hold) { passes_on(old self, self, hold.borrower) }

  position = try @line.find_where(reservation => {
    :filled(slot) = reservation.status else return false

    // Most copies haven't been there for that many days of any kind, which is quicker to tell.
    @books[slot].place is :hold_shelf(at)
      and today - @books[slot].since >= hold_days
      and branches[Int(at)].timetable.open_days_after(@books[slot].since, today) >= hold_days
  })

  @withdraw(position, today)
}

// The evening's search. It keeps serving the oldest reservation that it can: one that lacks a copy,
// or one whose copy is on a dock while another is free at its pickup branch.
pub fn Title.fill(edit self, branches: [Branch], today: Day) {
  claim same_order(old @line, @line) and filled_in_turn(old self, self)
  claim only_rearranges(old @books, @books, today)

  // No copy is left idle while a reader waits for it, or for a van to bring them another.
  claim every reservation in @line { not can_serve(reservation, @books) }

  if @line.is_empty() { return }

  // This has every branch with a free copy, and perhaps some that have run out. It saves a search
  // of the copies, each night, for each reader in a backlog.
  var stocked = branches_with_free_copy(@books), next: Size = 0
  while next < @line.size {
    invariant same_order(old @line, @line) and filled_in_turn(old self, self)
    invariant only_rearranges(old @books, @books, today)
    invariant next <= @line.size
      and every i in 0..next { not may_be_served(@line[i], @books, stocked) }
    invariant has_every_free_copy(stocked, @books)

    position = next
    next += 1
    if not may_be_served(@line[position], @books, stocked) { continue }

    Reservation { hold, status, .. } = @line[position]
    slot = best_free_copy(@books, hold.pickup, branches, today) else return
    if @books[slot].place.branch() != hold.pickup {
      stocked.swap_remove(hold.pickup)
      if status is not :waiting { continue }
    }

    dock = dock_of(status, @books)
    @serve(position, slot, today)

    // The copy that it gave up may be just where an older reservation needs one. This can't go on
    // forever, since each exchange leaves one more copy on a hold shelf.
    if dock is some(branch) and stocked.add(branch) { next = 0 }
  }
}

// Gives a free copy to a reservation. Any that it had goes to the next in line.
fn Title.serve(edit self, position: Size, slot: Slot, today: Day) {
  proved require position < @line.size and slot < @books.size
  proved require can_have(@line[position], @books[slot], @books)

  // Nobody who is further ahead could be served.
  proved require every i in 0..position { not can_serve(@line[i], @books) }
  claim passes_on(old self, self, @line[position].hold.borrower)

  // The only copy that it can free is the one that was given up, which stays at its branch.
  claim every at, book in @books {
    if book.is_free() {
      book == (old @books)[at]
        or book.place.branch() == dock_of((old @line)[position].status, old @books)
    }
  }

  Reservation { hold, status, .. } = @line[position]
  @line[position].status = :filled(slot)
  @books[slot].reassign(hold, today)
  if status is :filled(given_up) {
    @books[given_up].reassign(offer(edit @line, given_up), today)
  }
}

fn may_be_served(reservation: Reservation, books: [Book], stocked: Set<BranchId>) -> Bool {
  reservation.status is :waiting
    or (dock_of(reservation.status, books) is not none and stocked.has(reservation.hold.pickup))
}

// Returns the branch where a reservation's copy is waiting for a van, if it is.
fn dock_of(status: Status, books: [Book]) -> BranchId? {
  if status is :filled(slot) and books[slot].place is :dock(leg) { leg.from } else { none }
}

fn branches_with_free_copy(books: [Book]) -> Set<BranchId> {
  claim has_every_free_copy(result, books)

  var branches = Set<BranchId>()
  for book in books {
    if book.is_free() and book.place.branch() is some(branch) { branches.add(branch) }
  }

  branches
}

spec fn has_every_free_copy(branches: Set<BranchId>, books: [Book]) -> Bool {
  every book in books {
    if book.is_free() and book.place.branch() is some(branch) { branches.has(branch) }
  }
}

// A copy at the pickup branch needs no van. Otherwise the one with the soonest run is best, and
// then the one that has sat the longest.
fn best_free_copy(books: [Book], pickup: BranchId, branches: [Branch], today: Day) -> Slot? {
  claim match result {
    some(slot) => slot < books.size and books[slot].is_free()
    none => every book in books { not book.is_free() }
  }

  claim if result is some(slot) { is_soonest(books[slot], books, pickup, branches, today) }

  var best: Slot? = none, best_days = 0
  for slot, book in books {
    invariant match best {
      some(at) => at < slot
        and books[at].is_free()
        and is_soonest(books[at], books[..slot], pickup, branches, today)
        and 0 <= best_days <= 7
        and books[at].place.branch() is some(here)
        and every days: Size {
          (best_days <= days) == can_arrive(branches, here, pickup, today, days)
        }
      none => every earlier in books[..slot] { not earlier.is_free() }
    }

    if not book.is_free() { continue }
    from = book.place.branch() else continue
    days = days_to_bring(Leg { from, to: pickup }, branches, today)
    if best is some(other) and (best_days, books[other].since) <= (days, book.since) { continue }
    (best, best_days) = (slot, days)
  }

  best
}

// How soon a copy could arrive, if the next van had room for it.
fn days_to_bring(leg: Leg, branches: [Branch], today: Day) -> Int {
  claim 0 <= result <= 7 and every days: Size {
    (result <= days) == can_arrive(branches, leg.from, leg.to, today, days)
  }

  if leg.from == leg.to { return 0 }
  on_dock =
    branches[Int(leg.from)].timetable.days_until_run_to(branches[Int(leg.to)].timetable, today)
  1 + (on_dock else panic("a city has a run from each branch to each other"))
}

pub fn Title.load(edit self, slot: Slot, leg: Leg, today: Day) {
  require slot < @books.size
  require @books[slot].place == :shelf(leg.from) or @books[slot].place == :dock(leg)
  claim @line == old @line and @books[slot].place == :van(leg)

  @books[slot].load(leg, today)
}

pub fn Title.unload_vans(edit self, today: Day) {
  claim @line == old @line and every book in @books { book.place is not :van(_) }
  claim every slot, was in old @books {
    if was.place is :van(_) { @books[slot].since == today } else { @books[slot] == was }
  }

  for slot in 0..@books.size { @books[slot].unload(today) }
}

fn Title.withdraw(edit self, position: Size, today: Day) -> Hold {
  require position < @line.size
  claim same_order((old @line)[..position] + (old @line)[position + 1..], @line)
  claim respects_holds(old @books, @books, result.borrower, today)
  claim passes_on(old self, self, result.borrower)

  Reservation { hold, status, .. } = @line.remove(position)
  @tickets.swap_remove(hold.borrower)
  if status is :filled(slot) { @books[slot].reassign(offer(edit @line, slot), today) }
  hold
}

// No reader ever ties up two copies of a title.
pub proof fn one_copy_each(title: Title, a: Slot, b: Slot) {
  require a < b < title.books.size
  claim if title.books[a].hold is some(first) and title.books[b].hold is some(second) {
    first.borrower != second.borrower
  }
}

// It names no branch beyond these.
pub spec fn Title.is_within(self, branch_count: Int) -> Bool {
  (every book in @books { book.is_within(branch_count) })
    and every reservation in @line { is_branch(reservation.hold.pickup, branch_count) }
}

pub spec fn Title.has_reader(self, borrower: BorrowerId) -> Bool {
  any reservation in @line { reservation.hold.borrower == borrower }
}

pub spec fn Title.status_of(self, borrower: BorrowerId) -> Status? {
  @line.first_where(reservation => reservation.hold.borrower == borrower)?.status
}

pub spec fn same_order(before: [Reservation], after: [Reservation]) -> Bool {
  after.size == before.size and every i, was in before { after[i].hold == was.hold }
}

// This reader has left the line, and everyone else is still in it, in the same order.
spec fn only_leaves(borrower: BorrowerId, before: [Reservation], after: [Reservation]) -> Bool {
  before.find_where(reservation => reservation.hold.borrower == borrower) is some(at)
    and same_order(before[..at] + before[at + 1..], after)
}

spec fn can_serve(reservation: Reservation, books: [Book]) -> Bool {
  any book in books { can_have(reservation, book, books) }
}

// Whether the evening's search may give this copy to this reservation.
spec fn can_have(reservation: Reservation, book: Book, books: [Book]) -> Bool {
  book.hold is none and book.place is :shelf(_) | :dock(_) and match reservation.status {
    :waiting => true
    :paused(_) => false
    :filled(slot) =>
      books.get(slot)?.place is some(:dock(_)) and book.place.branch() == reservation.hold.pickup
  }
}

// No free copy could be at the pickup branch before this one.
spec fn is_soonest(
  chosen: Book,
  books: [Book],
  pickup: BranchId,
  branches: [Branch],
  today: Day,
) -> Bool {
  chosen.place.branch() is some(here) and every book in books {
    if book.hold is none and book.place.branch() is some(there) {
      every days: Size {
        if can_arrive(branches, there, pickup, today, days) {
          can_arrive(branches, here, pickup, today, days)
        }
      }
    }
  }
}

// A reservation was only given a copy if none ahead of it still waits. If it had one already, the
// new one is on its hold shelf.
spec fn filled_in_turn(before: Title, after: Title) -> Bool {
  after.line.size == before.line.size and every i, was in before.line {
    after.line[i] == was
      or (after.line[i].status is :filled(slot)
        and after.line[i] == Reservation { ..was, status: :filled(slot) }
        and (every j in 0..i { after.line[j].status is not :waiting })
        and match was.status {
          :waiting => true
          :paused(_) => false
          :filled(_) => after.books.get(slot)?.place is some(:hold_shelf(_))
        })
  }
}

// Only copies on the open shelves or a dock have moved, and none has left its branch. One that has
// come to a hold shelf has all its days ahead.
spec fn only_rearranges(before: [Book], after: [Book], today: Day) -> Bool {
  after.size == before.size and every slot, was in before {
    after[slot] == was
      or (was.place is :shelf(_) | :dock(_)
        and after[slot].place.branch() == was.place.branch()
        and (after[slot].place is not :hold_shelf(_) or after[slot].since == today))
  }
}

// A copy that was set aside is left just as it was, unless its reader is the one who gave it up.
// A copy that has come to a hold shelf has all its days ahead.
spec fn respects_holds(before: [Book], after: [Book], giver: BorrowerId?, today: Day) -> Bool {
  after.size == before.size and every slot, was in before {
    after[slot] == was
      or ((was.hold is none or was.hold?.borrower == giver)
        and (after[slot].place is not :hold_shelf(_) or after[slot].since == today))
  }
}

// A copy that this reader had is now set aside for the oldest reservation that was waiting, if any.
spec fn passes_on(before: Title, after: Title, giver: BorrowerId) -> Bool {
  after.books.size == before.books.size and every slot, was in before.books {
    if was.hold?.borrower == giver { after.books[slot].hold == before.next_in_line() }
  }
}

pub spec fn Title.next_in_line(self) -> Hold? {
  @line.first_where(reservation => reservation.status is :waiting)?.hold
}

spec fn nobody_waits(line: [Reservation]) -> Bool {
  every reservation in line { reservation.status is not :waiting }
}

// The first reservation that was waiting now has this copy, and the line is otherwise the same.
spec fn goes_to_oldest(before: [Reservation], after: [Reservation], slot: Slot) -> Bool {
  after.size == before.size and every i, was in before {
    if was.status is :waiting and every j in 0..i { before[j].status is not :waiting } {
      after[i] == Reservation { ..was, status: :filled(slot) }
    } else {
      after[i] == was
    }
  }
}

// Gives a copy to the oldest reservation that's waiting, and returns the hold to put on the copy.
fn offer(edit line: List<Reservation>, slot: Slot) -> Hold? {
  edit oldest = try line.first_where(reservation => reservation.status is :waiting)
  oldest.status = :filled(slot)
  oldest.hold
}

import ./book { Leg }

const north = BranchId(0)
const south = BranchId(1)
const ann = BorrowerId(0)
const bo = BorrowerId(1)
const cy = BorrowerId(2)
const walk_in = BorrowerId(9)
const always_open = [Branch { shelf_space: 4, van_crates: 1 }; 2]

fn shelved_at(homes: [BranchId]) -> Title {
  var title = Title.new()
  for id, home in homes { _ = title.add_book(CopyId(id), home, floats: true) }
  title
}

// Both copies are out, and Ann, Bo and Cy have reserved the title in that order, on day 1.
fn in_demand() -> Title {
  var title = shelved_at([north, north])
  for slot in 0..2 { _ = title.lend(slot, walk_in, always_open, 0) }
  for borrower in [ann, bo, cy] { title.reserve(Hold { borrower, pickup: north }, 1) }
  title
}

fn Title.statuses(self) -> List<Status> { @line.map(reservation => reservation.status) }

test "returned copies go to the line in order, wherever they're returned" {
  var title = in_demand()
  title.take_back(1, south, 3)
  title.take_back(0, north, 4)
  expect title.statuses() == [:filled(1), :filled(0), :waiting]
  expect title.books[1].place == :dock(Leg { from: south, to: north })
  expect title.books[0].place == :hold_shelf(north)
}

test "a reader's wait ends when the copy reaches the hold shelf" {
  var title = in_demand()
  title.take_back(1, north, 4)
  expect title.collect(ann, always_open, 6)
    == Collected { id: CopyId(1), pickup: north, days_waited: 3 }
  expect title.books[1].place == :loan(ann) and title.position_of(ann) is none
}

test "nobody gets a copy that isn't ready for them" {
  var title = in_demand()
  title.take_back(0, north, 2)
  title.take_back(1, south, 2)
  expect title.lend(0, walk_in, always_open, 2) fails :not_on_shelf
  expect title.collect(each(bo, cy), always_open, 2) fails :not_ready
  expect title.collect(walk_in, always_open, 2) fails :not_reserved
  expect title.take_back(0, north, 2) fails :not_on_loan
}

test "a reader can't join a line twice, or wait for a title that has no copies" {
  var title = in_demand(), missing = Title.new()
  expect title.reserve(Hold { borrower: bo, pickup: south }, 2) fails :already_reserved
  expect missing.reserve(Hold { borrower: bo, pickup: south }, 2) fails :no_copies
}

test "a paused reader is passed over, and is first again when they resume" {
  var title = in_demand()
  title.pause(ann, 2)
  title.take_back(0, north, 3)
  title.resume(ann, 7)
  expect title.statuses() == [:waiting, :filled(0), :waiting]
  title.take_back(1, north, 9)
  expect title.statuses() == [:filled(1), :filled(0), :waiting]

  // She reserved it on day 1, and five of the days since then were paused.
  expect title.collect(ann, always_open, 9).days_waited == 3
}

test "pausing or canceling hands a copy to the next in line" {
  var title = in_demand()
  title.take_back(0, north, 2)
  title.pause(ann, 3)
  expect title.statuses() == [:paused(3), :filled(0), :waiting]
  _ = title.cancel(bo, 4)
  expect title.statuses() == [:paused(3), :filled(0)]
  _ = title.cancel(cy, 5)
  expect title.books[0].place == :shelf(north)
}

test "only an active reservation can be paused, and only a paused one resumed" {
  var title = in_demand()
  title.pause(ann, 2)
  expect title.pause(ann, 3) fails :already_paused
  expect title.resume(bo, 3) fails :not_paused
  expect title.pause(walk_in, 3) fails :not_reserved
  expect title.resume(walk_in, 3) fails :not_reserved
  expect title.cancel(walk_in, 3) fails :not_reserved
}

test "a reservation takes a copy at its own branch, or else the one that has sat the longest" {
  var title = shelved_at([north, north, south])
  for (slot, branch) in [(0, north), (2, south)] {
    _ = title.lend(slot, walk_in, always_open, 1)
    title.take_back(slot, branch, 2)
  }

  for borrower in [ann, bo] { title.reserve(Hold { borrower, pickup: south }, 3) }
  title.fill(always_open, 3)
  expect title.statuses() == [:filled(2), :filled(1)]
}

test "filling skips a paused reader, and stops when the copies run out" {
  var title = shelved_at([north])
  for borrower in [ann, bo, cy] { title.reserve(Hold { borrower, pickup: north }, 0) }
  title.pause(ann, 0)
  title.fill(always_open, 0)
  expect title.statuses() == [:paused(0), :filled(0), :waiting]
}

test "a copy's days on the hold shelf start when its van arrives" {
  var title = in_demand()
  title.take_back(0, south, 2)
  title.load(0, Leg { from: south, to: north }, 9)
  expect title.expire_one(always_open, 3, 9) is none
  title.unload_vans(10)
  expect title.expire_one(always_open, 3, 12) is none
  expect title.expire_one(always_open, 3, 13) == Hold { borrower: ann, pickup: north }

  // Bo is next, and gets three days too.
  expect title.statuses() == [:filled(0), :waiting]
  expect title.expire_one(always_open, 3, 15) is none
}

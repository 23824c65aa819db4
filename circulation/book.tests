const north = BranchId(0)
const south = BranchId(1)
const ann = BorrowerId(0)
const bo = BorrowerId(1)
const northward = Leg { from: south, to: north }

fn lent_from_north(floats: Bool) -> Book {
  var book = Book.new(CopyId(0), north, floats)
  book.lend(ann, 1)
  book
}

test "a floating copy stays where it's returned" {
  var book = lent_from_north(floats: true)
  book.route(south, none, 5)
  expect book.place == :shelf(south) and book.is_free()
}

test "any other copy goes home by van, and its travels show each step" {
  var book = lent_from_north(floats: false)
  book.route(south, none, 5)
  book.load(northward, 6)
  expect not book.is_free()
  book.unload(7)
  expect book.travels() == [
    Step { day: 0, place: :shelf(north) },
    Step { day: 1, place: :loan(ann) },
    Step { day: 5, place: :dock(northward) },
    Step { day: 6, place: :van(northward) },
    Step { day: 7, place: :shelf(north) },
  ]
}

test "a copy that's reserved on the dock keeps its turn for the same van" {
  var book = lent_from_north(floats: false)
  book.route(south, none, 5)
  book.reassign(Hold { borrower: bo, pickup: north }, 8)
  expect book.place == :dock(northward) and book.since == 5 and not book.is_free()
}

test "a copy that's reserved in a van finishes its trip, and then turns back" {
  var book = lent_from_north(floats: false)
  book.route(south, none, 5)
  book.load(northward, 5)
  book.reassign(Hold { borrower: bo, pickup: south }, 6)
  expect book.place == :van(northward)
  book.unload(6)
  expect book.place == :dock(Leg { from: north, to: south })
}

test "the next reader's days on the hold shelf start afresh" {
  var book = Book.new(CopyId(0), north, floats: true)
  book.reassign(Hold { borrower: ann, pickup: north }, 1)
  book.reassign(Hold { borrower: bo, pickup: north }, 8)
  expect book.place == :hold_shelf(north) and book.since == 8
}

// Examples of borrowing a copy from a dock, as a caller sees them.

import /circulation/book { Leg, Place, Step }
import /circulation/city { Borrower, Branch, City, NewCopy, Policy }
import /circulation/ids { BorrowerId, BranchId, CopyId, TitleId }
import /drift { Library }

const north = BranchId(0)
const south = BranchId(1)
const east = BranchId(2)
const homeward = Leg { from: south, to: north }
const eastward = Leg { from: south, to: east }
const ann = BorrowerId(0)
const bo = BorrowerId(1)
const cy = BorrowerId(2)
const atlas = TitleId(0)
const novel = TitleId(1)
const going_home = Policy { routing: :return_home, hold_days: 2, crate_size: 1, fill_percent: 100 }
const idle = Borrower { branch: north, other_branch: north, loan_days: 9 }

// Three branches that are always open, and this many atlases, whose home is North.
fn town(copy_count: Size) -> City {
  City {
    branches: List.filled(3, Branch { shelf_space: 10, van_crates: 1 }),
    popularity: [1],
    copies: List.filled(copy_count, NewCopy { title: atlas, home: north }),
    borrowers: [idle, idle, idle],
  }
}

// Ann has borrowed these copies, and returned them at South in this order.
fn with_docked(city: City, ids: [Int]) -> Library {
  var library = Library(city, going_home)
  for id in ids { library.borrow(ann, CopyId(id)) }
  for id in ids { library.return_copy(CopyId(id), south) }
  library
}

// Copy 0 is on South's dock, and is set aside for Cy to collect at East.
fn with_docked_for_cy(city: City) -> Library {
  var library = Library(city, going_home)
  library.borrow(ann, CopyId(0))
  library.reserve(cy, atlas, east)
  library.return_copy(CopyId(0), south)
  library
}

fn place_of(library: Library, id: Int) -> Place? { library.travels(CopyId(id)).last()?.place }

test "a copy goes straight from the dock to an ordinary loan, and isn't sent" {
  var library = with_docked(town(1), [0])
  library.borrow(bo, CopyId(0))
  library.end_day()
  expect library.travels(CopyId(0)) == [
    Step { day: 0, place: :shelf(north) },
    Step { day: 0, place: :loan(ann) },
    Step { day: 0, place: :dock(homeward) },
    Step { day: 0, place: :loan(bo) },
  ]

  branch = library.crowding()[1]
  expect (branch.on_dock, branch.copies_sent, branch.van_trips) == (0, 0, 0)

  library.return_copy(CopyId(0), east)
  for _ in 0..2 { library.end_day() }
  expect library.travels(CopyId(0))[4..] == [
    Step { day: 1, place: :dock(Leg { from: east, to: north }) },
    Step { day: 1, place: :van(Leg { from: east, to: north }) },
    Step { day: 2, place: :shelf(north) },
  ]
}

test "the copies that stay on the dock keep their turns" {
  var city = town(3)
  for weekday in [0, 1] { city.branches[1].timetable.no_van[weekday] = true }
  var library = Library(city, going_home)
  for id in 0..3 { library.borrow(ann, CopyId(id)) }
  for id in [2, 1] {
    library.return_copy(CopyId(id), south)
    library.end_day()
  }

  library.return_copy(CopyId(0), south)
  library.borrow(bo, CopyId(2))
  for _ in 0..2 { library.end_day() }
  expect library.travels(CopyId(1))[3] == Step { day: 2, place: :van(homeward) }
  expect library.travels(CopyId(0))[3] == Step { day: 3, place: :van(homeward) }
  expect library.crowding()[1].copies_sent == 2 and library.crowding()[1].van_trips == 2
}

test "a copy that's borrowed from the dock and returned that day can catch the van" {
  var library = with_docked(town(1), [0])
  library.borrow(bo, CopyId(0))
  library.return_copy(CopyId(0), south)
  library.end_day()
  expect place_of(library, 0) == :van(homeward) and library.crowding()[1].copies_sent == 1
}

test "the dock's own branch has to be open, and the one that the copy is bound for needn't be" {
  var city = town(1)
  city.branches[1].timetable.closed[1] = true
  city.branches[0].timetable.closed[2] = true
  var library = Library(city, going_home)
  library.borrow(ann, CopyId(0))
  library.end_day()
  library.return_copy(CopyId(0), south)
  expect library.borrow(bo, CopyId(0)) fails :branch_closed
  library.end_day()
  library.borrow(bo, CopyId(0))
  expect place_of(library, 0) == :loan(bo)
}

test "a copy that has left in the van can't be borrowed" {
  var library = with_docked(town(1), [0])
  library.end_day()
  expect place_of(library, 0) == :van(homeward)
  expect library.borrow(bo, CopyId(0)) fails :not_on_shelf
}

test "borrowing from a dock cancels one's own reservation" {
  var library = with_docked(town(1), [0])
  library.reserve(bo, atlas, east)
  library.borrow(bo, CopyId(0))
  expect library.cancel(bo, atlas) fails :not_reserved
  expect library.waits(east).canceled == 1 and library.waits(none).collected == 0
}

test "nobody else can borrow a copy that's on a dock for a reader" {
  var library = with_docked_for_cy(town(1))
  if each(false, true) { library.reserve(bo, atlas, south) }
  expect library.borrow(bo, CopyId(0)) fails :not_on_shelf
  for _ in 0..2 { library.end_day() }
  expect library.collect(cy, atlas) == CopyId(0) and library.waits(none).canceled == 0
}

test "at a closed branch, only its own reader is told that's why a reserved copy is refused" {
  var city = town(1)
  city.branches[1].timetable.closed[0] = true
  var library = with_docked_for_cy(city)
  expect library.borrow(bo, CopyId(0)) fails :not_on_shelf
  expect library.borrow(cy, CopyId(0)) fails :branch_closed
}

test "a reader can borrow the copy that's on a dock for them, and the next in line still waits" {
  var library = with_docked_for_cy(town(1))
  library.reserve(bo, atlas, south)
  library.borrow(cy, CopyId(0))
  library.end_day()
  expect library.travels(CopyId(0))[2..].map(step => step.place) == [:dock(eastward), :loan(cy)]
  expect library.waits(east).canceled == 1 and library.waits(none).collected == 0
  expect library.waits(south).lacking_a_copy == 1 and library.crowding()[1].copies_sent == 0
}

test "a reader who borrows another docked copy passes their own to the next in line" {
  var library = with_docked_for_cy(town(2))
  library.borrow(ann, CopyId(1))
  library.return_copy(CopyId(1), south)
  library.reserve(bo, atlas, south)
  library.borrow(cy, CopyId(1))
  expect library.collect(bo, atlas) == CopyId(0)
}

// Bo belongs to South, plans a visit every day, and always reserves what isn't there.
fn town_with_visitor(copy_count: Size) -> City {
  var city = town(copy_count)
  city.borrowers[1] = Borrower { ..idle, branch: south, visit_chance: 1.0, reserve_chance: 1.0 }
  city
}

test "a visitor takes the lowest-numbered copy on the dock, instead of reserving" {
  var library = with_docked(town_with_visitor(2), [1, 0])
  never_reserved = library.waits(none)
  library.simulate_day()
  expect place_of(library, 0) == :loan(bo) and place_of(library, 1) == :van(homeward)
  expect library.waits(none) == never_reserved
}

test "a visitor takes a copy from the dock, instead of browsing" {
  var city = town_with_visitor(1)
  city.borrowers[1].reserve_chance = 0.0
  city.popularity = [1, 0]
  city.copies.push(NewCopy { title: novel, home: south })
  var library = with_docked(city, [0])
  library.simulate_day()
  expect place_of(library, 0) == :loan(bo) and place_of(library, 1) == :shelf(south)
}

test "a visitor takes a copy from the open shelves before any on the dock" {
  var city = town_with_visitor(2)
  city.copies.push(NewCopy { title: atlas, home: south })
  var library = with_docked(city, [1, 0])
  library.simulate_day()
  expect place_of(library, 2) == :loan(bo)
  expect place_of(library, 0) == :van(homeward) and place_of(library, 1) == :dock(homeward)
}

test "nobody browses the dock" {
  var library = with_docked(City { ..town_with_visitor(1), popularity: [0, 1] }, [0])
  library.simulate_day()
  expect library.travels(CopyId(0))[2..].map(step => step.place)
    == [:dock(homeward), :van(homeward)]
}

test "a visitor who has already reserved the title leaves it on the dock" {
  var library = with_docked(town_with_visitor(1), [0])
  library.reserve(bo, atlas, east)
  library.simulate_day()
  expect place_of(library, 0) == :van(eastward) and library.waits(east).on_the_way == 1
}

test "a visitor passes over a docked copy that's for someone else, and takes the next" {
  var library = with_docked_for_cy(town_with_visitor(2))
  library.borrow(ann, CopyId(1))
  library.return_copy(CopyId(1), south)
  library.simulate_day()
  expect place_of(library, 0) == :van(eastward) and place_of(library, 1) == :loan(bo)
}

test "a visitor reserves a title whose only docked copy is for someone else" {
  var library = with_docked_for_cy(town_with_visitor(1))
  library.simulate_day()
  expect place_of(library, 0) == :van(eastward) and library.waits(south).lacking_a_copy == 1
}

test "a visitor reserves a title that's on another branch's dock, though it's bound for theirs" {
  var city = town_with_visitor(1)
  city.borrowers[1].branch = north
  var library = with_docked(city, [0])
  library.simulate_day()
  expect place_of(library, 0) == :van(homeward) and library.waits(north).on_the_way == 1
}

// Examples of borrowing a copy from a dock, as a caller sees them.

import /circulation/book { Leg, Step }
import /circulation/city { Borrower, City, NewCopy }
import /circulation/ids { CopyId }
import /drift { Library }
import ./town {
  ann, atlas, atlases, bo, carry, close, cy, east, end_days, idle, north, novel, park_van, places,
  policy, south, town,
}

const homeward = Leg { from: south, to: north }
const eastward = Leg { from: south, to: east }

// Ann has borrowed these copies, and returned them at South in this order.
fn with_docked(city: City, ids: [Int]) -> Library {
  var library = Library(city, policy(:return_home))
  carry(edit library, ids, south)
  library
}

// Copy 0 is on South's dock, and is set aside for Cy to collect at East.
fn with_docked_for_cy(city: City) -> Library {
  var library = Library(city, policy(:return_home))
  library.borrow(ann, CopyId(0))
  library.reserve(cy, atlas, east)
  library.return_copy(CopyId(0), south)
  library
}

test "a copy goes straight from the dock to an ordinary loan, and isn't sent" {
  var library = with_docked(town(atlases([1])), [0])
  library.borrow(bo, CopyId(0))
  library.end_day()
  expect library.travels(CopyId(0)) == [
    Step { day: 0, place: :shelf(north) },
    Step { day: 0, place: :loan(ann) },
    Step { day: 0, place: :dock(homeward) },
    Step { day: 0, place: :loan(bo) },
  ]

  branch = library.crowding()[1]
  expect (branch.on_dock, branch.copies_sent, branch.van_trips) == (0, 0, 0)

  library.return_copy(CopyId(0), east)
  end_days(edit library, 2)
  expect library.travels(CopyId(0))[4..] == [
    Step { day: 1, place: :dock(Leg { from: east, to: north }) },
    Step { day: 1, place: :van(Leg { from: east, to: north }) },
    Step { day: 2, place: :shelf(north) },
  ]
}

test "the copies that stay on the dock keep their turns" {
  var city = town(atlases([3]))
  park_van(edit city, south, [0, 1])
  var library = Library(city, policy(:return_home))
  for id in 0..3 { library.borrow(ann, CopyId(id)) }
  for id in [2, 1] {
    library.return_copy(CopyId(id), south)
    library.end_day()
  }

  library.return_copy(CopyId(0), south)
  library.borrow(bo, CopyId(2))
  end_days(edit library, 2)
  expect library.travels(CopyId(1))[3] == Step { day: 2, place: :van(homeward) }
  expect library.travels(CopyId(0))[3] == Step { day: 3, place: :van(homeward) }
  expect library.crowding()[1].copies_sent == 2 and library.crowding()[1].van_trips == 2
}

test "a copy that's borrowed from the dock and returned that day can catch the van" {
  var library = with_docked(town(atlases([1])), [0])
  library.borrow(bo, CopyId(0))
  library.return_copy(CopyId(0), south)
  library.end_day()
  expect places(library)[0] == :van(homeward) and library.crowding()[1].copies_sent == 1
}

test "the dock's own branch has to be open, and the one that the copy is bound for needn't be" {
  var city = town(atlases([1]))
  close(edit city, south, [1])
  close(edit city, north, [2])
  var library = Library(city, policy(:return_home))
  library.borrow(ann, CopyId(0))
  library.end_day()
  library.return_copy(CopyId(0), south)
  expect library.borrow(bo, CopyId(0)) fails :branch_closed
  library.end_day()
  library.borrow(bo, CopyId(0))
  expect places(library)[0] == :loan(bo)
}

test "a copy that has left in the van can't be borrowed" {
  var library = with_docked(town(atlases([1])), [0])
  library.end_day()
  expect places(library)[0] == :van(homeward)
  expect library.borrow(bo, CopyId(0)) fails :not_on_shelf
}

test "borrowing from a dock cancels one's own reservation" {
  var library = with_docked(town(atlases([1])), [0])
  library.reserve(bo, atlas, east)
  library.borrow(bo, CopyId(0))
  expect library.cancel(bo, atlas) fails :not_reserved
  expect library.waits(east).canceled == 1 and library.waits(none).collected == 0
}

test "nobody else can borrow a copy that's on a dock for a reader" {
  var library = with_docked_for_cy(town(atlases([1])))
  if each(false, true) { library.reserve(bo, atlas, south) }
  expect library.borrow(bo, CopyId(0)) fails :not_on_shelf
  end_days(edit library, 2)
  expect library.collect(cy, atlas) == CopyId(0) and library.waits(none).canceled == 0
}

test "at a closed branch, only its own reader is told that's why a reserved copy is refused" {
  var city = town(atlases([1]))
  close(edit city, south, [0])
  var library = with_docked_for_cy(city)
  expect library.borrow(bo, CopyId(0)) fails :not_on_shelf
  expect library.borrow(cy, CopyId(0)) fails :branch_closed
}

test "a reader can borrow the copy that's on a dock for them, and the next in line still waits" {
  var library = with_docked_for_cy(town(atlases([1])))
  library.reserve(bo, atlas, south)
  library.borrow(cy, CopyId(0))
  library.end_day()
  expect library.travels(CopyId(0))[2..].map(step => step.place) == [:dock(eastward), :loan(cy)]
  expect library.waits(east).canceled == 1 and library.waits(none).collected == 0
  expect library.waits(south).lacking_a_copy == 1 and library.crowding()[1].copies_sent == 0
}

test "a reader who borrows another docked copy passes their own to the next in line" {
  var library = with_docked_for_cy(town(atlases([2])))
  carry(edit library, [1], south)
  library.reserve(bo, atlas, south)
  library.borrow(cy, CopyId(1))
  expect library.collect(bo, atlas) == CopyId(0)
}

// Bo belongs to South, plans a visit every day, and always reserves what isn't there.
fn town_with_visitor(copy_count: Size) -> City {
  var city = town(atlases([copy_count]))
  city.borrowers[1] = Borrower { ..idle, branch: south, visit_chance: 1.0, reserve_chance: 1.0 }
  city
}

test "a visitor takes the lowest-numbered copy on the dock, instead of reserving" {
  var library = with_docked(town_with_visitor(2), [1, 0])
  never_reserved = library.waits(none)
  library.simulate_day()
  expect places(library)[0] == :loan(bo) and places(library)[1] == :van(homeward)
  expect library.waits(none) == never_reserved
}

test "a visitor takes a copy from the dock, instead of browsing" {
  var city = town_with_visitor(1)
  city.borrowers[1].reserve_chance = 0.0
  city.copies.push(NewCopy { title: novel, home: south })
  var library = with_docked(city, [0])
  library.simulate_day()
  expect places(library)[0] == :loan(bo) and places(library)[1] == :shelf(south)
}

test "a visitor takes a copy from the open shelves before any on the dock" {
  var city = town_with_visitor(2)
  city.copies.push(NewCopy { title: atlas, home: south })
  var library = with_docked(city, [1, 0])
  library.simulate_day()
  expect places(library)[2] == :loan(bo)
  expect places(library)[0] == :van(homeward) and places(library)[1] == :dock(homeward)
}

test "nobody browses the dock" {
  var library = with_docked(City { ..town_with_visitor(1), popularity: [0, 1] }, [0])
  library.simulate_day()
  expect library.travels(CopyId(0))[2..].map(step => step.place)
    == [:dock(homeward), :van(homeward)]
}

test "a visitor who has already reserved the title leaves it on the dock" {
  var library = with_docked(town_with_visitor(1), [0])
  library.reserve(bo, atlas, east)
  library.simulate_day()
  expect places(library)[0] == :van(eastward) and library.waits(east).on_the_way == 1
}

test "a visitor passes over a docked copy that's for someone else, and takes the next" {
  var library = with_docked_for_cy(town_with_visitor(2))
  carry(edit library, [1], south)
  library.simulate_day()
  expect places(library)[0] == :van(eastward) and places(library)[1] == :loan(bo)
}

test "a visitor reserves a title whose only docked copy is for someone else" {
  var library = with_docked_for_cy(town_with_visitor(1))
  library.simulate_day()
  expect places(library)[0] == :van(eastward) and library.waits(south).lacking_a_copy == 1
}

test "a visitor reserves a title that's on another branch's dock, though it's bound for theirs" {
  var city = town_with_visitor(1)
  city.borrowers[1].branch = north
  var library = with_docked(city, [0])
  library.simulate_day()
  expect places(library)[0] == :van(homeward) and library.waits(north).on_the_way == 1
}

// Relieving overfull shelves, as a caller sees it.

import /circulation/city { Borrower, Branch, City, NewCopy, Policy, VanCrates }
import /circulation/ids { BorrowerId, BranchId, CopyId, TitleId }
import /drift { Library }

const north = BranchId(0)
const south = BranchId(1)
const east = BranchId(2)
const ann = BorrowerId(0)
const idle = Borrower { branch: north, other_branch: north, loan_days: 1 }

const half_full = Policy {
  routing: :float_surplus_to_emptiest,
  hold_days: 2,
  crate_size: 1,
  fill_percent: 50,
}

// Each branch has room for ten copies, and is the home of this many.
fn town(counts: [Size], van_crates: VanCrates) -> City {
  var copies = List<NewCopy>()
  for at, count in counts {
    copies.grow_by(count, NewCopy { title: TitleId(0), home: BranchId(at) })
  }

  branches = List.filled(counts.size, Branch { shelf_space: 10, van_crates })
  City { branches, popularity: [1], copies, borrowers: [idle] }
}

// Someone borrows these copies and returns them at this branch.
fn carry(edit library: Library, ids: [Int], branch: BranchId) {
  for id in ids {
    library.borrow(ann, CopyId(id))
    library.return_copy(CopyId(id), branch)
  }
}

data Trip { day: Int, id: Int, to: BranchId }

// Ends ten days, and returns every trip that a copy has made by van.
fn trips_in_ten_days(edit library: Library, city: City) -> List<Trip> {
  for _ in 0..10 { library.end_day() }
  var trips = List<Trip>()
  for id in 0..city.copies.size {
    for step in library.travels(CopyId(id)) {
      if step.place is :van(leg) { trips.push(Trip { day: step.day, id, to: leg.to }) }
    }
  }

  trips
}

fn shelf_counts(library: Library) -> List<Int> { library.crowding().map(branch => branch.on_shelf) }

test "overflow goes to the emptiest branch, even once all have reached the fill percent" {
  (van_crates, days, nights_overfull) = each((10, [0, 0, 0, 0], 0), (1, [0, 1, 2, 3], 3))
  city = town([14, 4, 6], van_crates)
  var library = Library(city, half_full)
  expect trips_in_ten_days(edit library, city)
    == List.filled_by(4, id => Trip { day: days[id], id, to: if id < 3 { south } else { east } })
  expect shelf_counts(library) == [10, 7, 7]
  expect library.crowding()[0].nights_overfull == nights_overfull
}

test "overflow rides in a crate that the first round left open" {
  city = town([14, 4, 6], van_crates: 1)
  var library = Library(city, Policy { ..half_full, crate_size: 20 })
  expect trips_in_ten_days(edit library, city)
    == List.filled_by(4, id => Trip { day: 0, id, to: south })
}

test "at a fill percent over 100, overflow stays until the branch is past that percent" {
  city = town([14, 4, 6], van_crates: 10)
  var library = Library(city, Policy { ..half_full, fill_percent: 150 })
  expect trips_in_ten_days(edit library, city) == []
}

test "overflow goes home until the shelves there are full" {
  city = town([10, 12, 0], van_crates: 10)
  var library = Library(city, Policy { ..half_full, routing: :float_surplus_home })
  carry(edit library, [10, 11, 12], north)
  expect trips_in_ten_days(edit library, city) == [Trip { day: 0, id: 10, to: south }]
  expect shelf_counts(library) == [12, 10, 0]
}

// Relieving overfull shelves, as a caller sees it.

import random
import /circulation/book { Leg, Place }
import /circulation/city { Borrower, Branch, City, NewCopy, Policy, VanCrates }
import /circulation/ids { BorrowerId, BranchId, CopyId, TitleId }
import /drift { Library }
import ./random_weeks { draw_timetables }

const north = BranchId(0)
const south = BranchId(1)
const east = BranchId(2)
const ann = BorrowerId(0)
const idle = Borrower { branch: north, other_branch: north, loan_days: 1 }

const half_full = Policy {
  routing: :float_surplus_to_emptiest,
  hold_days: 2,
  crate_size: 1,
  fill_percent: 50,
}

// Each branch has room for ten copies, and is the home of this many.
fn town(counts: [Size], van_crates: VanCrates) -> City {
  var copies = List<NewCopy>()
  for at, count in counts {
    copies.grow_by(count, NewCopy { title: TitleId(0), home: BranchId(at) })
  }

  branches = List.filled(counts.size, Branch { shelf_space: 10, van_crates })
  City { branches, popularity: [1], copies, borrowers: [idle] }
}

// Someone borrows these copies and returns them at this branch.
fn carry(edit library: Library, ids: [Int], branch: BranchId) {
  for id in ids {
    library.borrow(ann, CopyId(id))
    library.return_copy(CopyId(id), branch)
  }
}

data Trip { day: Int, id: Int, to: BranchId }

// Ends ten days, and returns every trip that a copy has made by van.
fn trips_in_ten_days(edit library: Library, city: City) -> List<Trip> {
  for _ in 0..10 { library.end_day() }
  var trips = List<Trip>()
  for id in 0..city.copies.size {
    for step in library.travels(CopyId(id)) {
      if step.place is :van(leg) { trips.push(Trip { day: step.day, id, to: leg.to }) }
    }
  }

  trips
}

fn shelf_counts(library: Library) -> List<Int> { library.crowding().map(branch => branch.on_shelf) }

test "overflow goes to the emptiest branch, even once all have reached the fill percent" {
  (van_crates, days, nights_overfull) = each((10, [0, 0, 0, 0], 0), (1, [0, 1, 2, 3], 3))
  city = town([14, 4, 6], van_crates)
  var library = Library(city, half_full)
  expect trips_in_ten_days(edit library, city)
    == List.filled_by(4, id => Trip { day: days[id], id, to: if id < 3 { south } else { east } })
  expect shelf_counts(library) == [10, 7, 7]
  expect library.crowding()[0].nights_overfull == nights_overfull
}

test "overflow rides in a crate that the first round left open" {
  city = town([14, 4, 6], van_crates: 1)
  var library = Library(city, Policy { ..half_full, crate_size: 20 })
  expect trips_in_ten_days(edit library, city)
    == List.filled_by(4, id => Trip { day: 0, id, to: south })
}

test "at a fill percent over 100, overflow stays until the branch is past that percent" {
  city = town([14, 4, 6], van_crates: 10)
  var library = Library(city, Policy { ..half_full, fill_percent: 150 })
  expect trips_in_ten_days(edit library, city) == []
}

test "overflow goes home until the shelves there are full" {
  city = town([10, 12, 0], van_crates: 10)
  var library = Library(city, Policy { ..half_full, routing: :float_surplus_home })
  carry(edit library, [10, 11, 12], north)
  expect trips_in_ten_days(edit library, city) == [Trip { day: 0, id: 10, to: south }]
  expect shelf_counts(library) == [12, 10, 0]
}

// Whether the van that has just left could have taken one more copy on this leg.
fn had_room(places: [Place], leg: Leg, city: City, crate_size: Int, evening: Int) -> Bool {
  (start, end) = (city.branches[Int(leg.from)], city.branches[Int(leg.to)])
  crates = List.filled_by(city.branches.size, at => BranchId(at)).sum(to => {
    (places.count(place => place == :van(Leg { ..leg, to })) + Int(to == leg.to)).ceil_div(
      crate_size
    )
  })

  crates <= start.van_crates and start.timetable.has_run_to(end.timetable, evening)
}

test "a branch only stays overfull if its van can't take surplus to any shelf with space" (
  seed: u64,
) {
  var rng = random.new(seed), city = town(List.filled_by(4, _ => rng.below(12)), van_crates: 1)
  for edit branch in city.branches {
    (branch.shelf_space, branch.van_crates) = (rng.between(1, 10), rng.between(1, 4))
  }

  if each(false, true) { draw_timetables(edit city, edit rng) }
  policy = Policy {
    ..half_full,
    routing: each(:float_surplus_home, :float_surplus_to_emptiest),
    crate_size: rng.between(1, 4),
    fill_percent: rng.between(1, 100),
  }

  var library = Library(city, policy)
  for evening in 0..12 {
    // Readers bring some of the copies that they can borrow to one branch.
    busiest = BranchId(rng.below(4))
    for id in 0..city.copies.size {
      if rng.chance(0.3) {
        carry(edit library, [id], busiest) catch _ {}
      }
    }

    library.end_day()
    var places = List<Place>()
    for id in 0..city.copies.size {
      places.push(library.travels(CopyId(id)).last()?.place else panic("it's somewhere"))
    }

    space_left = List.filled_by(4, at => {
      city.branches[at].shelf_space - places.count(place => {
        place == :shelf(BranchId(at)) or (place is :van(leg) and Int(leg.to) == at)
      })
    })

    for id, place in places {
      if place is :van(leg) { expect space_left[Int(leg.to)] >= 0 }
      :shelf(from) = place else continue
      for at, space in space_left {
        to = BranchId(at)
        is_routed = policy.routing == :float_surplus_to_emptiest or city.copies[id].home == to
        if space_left[Int(from)] < 0 and space > 0 and is_routed {
          expect not had_room(places, Leg { from, to }, city, policy.crate_size, evening)
        }
      }
    }
  }
}

// Sending surplus away from crowded shelves, as a caller sees it.

import random
import /circulation/book { Leg, Place, Step }
import /circulation/city { Branch, City, NewCopy, Policy, Routing }
import /circulation/ids { BranchId, CopyId }
import /drift { Library }
import ./random_weeks { draw_timetables }
import ./town {
  Departure, ann, atlas, atlases, bo, busy_town, carry, close, departures, east, end_days, moves,
  north, novel, park_van, places, policy, shelf_counts, south, town,
}

test "surplus goes to the emptiest branch a crate at a time, until none is left" {
  city = town(atlases([9, 1]), shelf_space: 4)
  var library = Library(city, policy(:float_surplus_to_emptiest, crate_size: 2))
  end_days(edit library, 2)
  expect shelf_counts(library) == [5, 1, 2]
  end_days(edit library, 9)
  expect shelf_counts(library) == [4, 3, 3]
}

test "surplus stays on its shelf when no other branch has room" {
  city = town(atlases([20]), shelf_space: 4)
  var library = Library(city, policy(:float_surplus_to_emptiest, crate_size: 2))
  end_days(edit library, 20)
  expect shelf_counts(library) == [12, 4, 4]
}

test "a policy that puts up with overfull shelves doesn't overfill them by van" {
  city = town(atlases([10, 4, 1]), shelf_space: 4)
  var library = Library(city, policy(:float_surplus_to_emptiest, crate_size: 2, fill_percent: 150))
  end_days(edit library, 4)
  expect shelf_counts(library) == [7, 4, 4]
}

test "surplus rides with a reserved copy, and doesn't take its crate" {
  city = town(atlases([8]) + [(novel, north), (atlas, east)], shelf_space: 4)
  var library = Library(city, policy(:float_surplus_to_emptiest, crate_size: 2))
  library.reserve(bo, novel, east)
  end_days(edit library, 2)
  expect places(library)[8] == :hold_shelf(east)
  expect shelf_counts(library)[1..] == [0, 2]
}

test "only surplus is sent home, starting with the copy that has sat the longest" {
  city = town(atlases([3, 1, 1]), shelf_space: 4)
  var library = Library(city, policy(:float_surplus_home, crate_size: 2))
  carry(edit library, [4], north)
  library.end_day()
  carry(edit library, [3], north)
  end_days(edit library, 2)
  expect places(library)[3..] == [:shelf(north), :shelf(east)]
}

test "surplus goes to the emptiest branch that there's a run to, or stays on the shelf" {
  var city = town(atlases([5, 0, 1]))
  park_van(edit city, north, [1])
  close(edit city, south, [1])
  var library = Library(city, policy(:float_surplus_to_emptiest, fill_percent: 20))
  end_days(edit library, 5)
  (southward, eastward) = (Leg { from: north, to: south }, Leg { from: north, to: east })
  for id, (day, leg) in [(0, eastward), (2, southward), (3, southward)] {
    expect moves(library, id)
      == [Step { day, place: :van(leg) }, Step { day: day + 1, place: :shelf(leg.to) }]
  }

  for id in 3..6 { expect moves(library, id).is_empty() }
  expect library.crowding()[0].nightly == [4, 4, 3, 2, 2] and library.crowding()[0].van_trips == 3
}

test "the largest numbers in a policy or a branch don't overflow" {
  most = Int.max_value()
  var city = town(atlases([6]), shelf_space: 4)
  city.branches[1] = Branch { shelf_space: most, van_crates: most }
  fill_percent = each(100, most)
  largest = Policy {
    routing: :float_surplus_to_emptiest,
    hold_days: most,
    crate_size: most,
    fill_percent,
  }

  var library = Library(city, largest)
  library.reserve(ann, atlas, north)
  end_days(edit library, 3)
  expect shelf_counts(library) == if fill_percent == 100 { [4, 1, 0] } else { [5, 0, 0] }
  expect library.collect(ann, atlas) == CopyId(0)
}

test "overflow goes to the emptiest branch, even once all have reached the fill percent" {
  (van_crates, days, nights_overfull) = each((10, [0, 0, 0, 0], 0), (1, [0, 1, 2, 3], 3))
  city = town(atlases([14, 4, 6]), van_crates: van_crates)
  var library = Library(city, policy(:float_surplus_to_emptiest, fill_percent: 50))
  end_days(edit library, 10)
  expect departures(library) == List.filled_by(4, id => Departure {
    id,
    day: days[id],
    to: if id < 3 { south } else { east },
  })

  expect shelf_counts(library) == [10, 7, 7]
  expect library.crowding()[0].nights_overfull == nights_overfull
}

test "overflow rides in a crate that the first round left open" {
  city = town(atlases([14, 4, 6]))
  var library = Library(city, policy(:float_surplus_to_emptiest, crate_size: 20, fill_percent: 50))
  end_days(edit library, 10)
  expect departures(library) == List.filled_by(4, id => Departure { id, day: 0, to: south })
}

test "at a fill percent over 100, overflow stays until the branch is past that percent" {
  city = town(atlases([14, 4, 6]), van_crates: 10)
  var library = Library(city, policy(:float_surplus_to_emptiest, fill_percent: 150))
  end_days(edit library, 10)
  expect departures(library) == []
}

test "overflow goes home until the shelves there are full" {
  city = town(atlases([10, 12, 0]), van_crates: 10)
  var library = Library(city, policy(:float_surplus_home, fill_percent: 50))
  carry(edit library, [10, 11, 12], north)
  end_days(edit library, 10)
  expect departures(library) == [Departure { id: 10, day: 0, to: south }]
  expect shelf_counts(library) == [12, 10, 0]
}

test "a branch that sent surplus in the first round can get overflow in the second" {
  city = town(atlases([10, 8, 2]), van_crates: 10)
  var library = Library(city, policy(:float_surplus_home, fill_percent: 50))
  carry(edit library, [10, 11], north)
  carry(edit library, [18, 19], south)
  end_days(edit library, 10)
  expect departures(library)
    == [10, 11].map(id => Departure { id, day: 0, to: south })
      + [18, 19].map(id => Departure { id, day: 0, to: east })
  expect shelf_counts(library) == [10, 8, 2]
}

test "the second round chooses the emptiest branch afresh, if the van has another crate" {
  (van_crates, overflow_to, shelves) = each((2, south, [10, 8, 5]), (1, east, [10, 5, 8]))
  city = town(atlases([14, 5, 4]), van_crates: van_crates)
  var library = Library(city, policy(:float_surplus_to_emptiest, crate_size: 20, fill_percent: 50))
  end_days(edit library, 10)
  expect departures(library) == List.filled_by(4, id => Departure {
    id,
    day: 0,
    to: if id == 0 { east } else { overflow_to },
  })

  expect shelf_counts(library) == shelves and library.crowding()[0].crates_sent == van_crates
}

test "surplus that was shelved on the same day leaves by title, and then by copy number" {
  city = town(List.filled(10, (novel, north)) + atlases([2]))
  var library = Library(city, policy(:float_surplus_to_emptiest))
  end_days(edit library, 10)
  expect departures(library)
    == [Departure { id: 10, day: 0, to: south }, Departure { id: 11, day: 1, to: east }]
}

// How many copies are on their way to this branch as surplus. Only surplus goes straight from a
// shelf into a van.
fn surplus_bound_for(library: Library, city: City, to: BranchId) -> Int {
  List.filled_by(city.copies.size, id => library.travels(CopyId(id))).count(steps => {
    steps is [.., before, now]
      and before.place is :shelf(_)
      and now.place is :van(leg)
      and leg.to == to
  })
}

test "whatever the policy, each evening's surplus fits on the shelves that it's going to" (
  seed: u64,
) {
  var rng = random.new(seed), city = busy_town()
  for edit branch in city.branches { branch.shelf_space = rng.between(1, 12) }
  city.copies += List.filled(rng.below(20), NewCopy { title: novel, home: north })
  routing: Routing = each(:float_surplus_home, :float_surplus_to_emptiest)
  fill_percent = rng.between(1, 300)
  var library = Library(city, policy(routing, crate_size: 2, fill_percent: fill_percent), seed)
  for _ in 0..30 {
    library.simulate_day()
    for at, branch in library.crowding() {
      surplus = surplus_bound_for(library, city, BranchId(at))
      expect surplus == 0 or branch.on_shelf + surplus <= branch.shelf_space
    }
  }
}

// Whether the van that has just left could have taken one more copy on this leg.
fn had_room(tonight: [Place], leg: Leg, city: City, crate_size: Int, evening: Int) -> Bool {
  (start, end) = (city.branches[Int(leg.from)], city.branches[Int(leg.to)])
  crates = List.filled_by(city.branches.size, at => BranchId(at)).sum(to => {
    (tonight.count(place => place == :van(Leg { ..leg, to })) + Int(to == leg.to)).ceil_div(
      crate_size
    )
  })

  crates <= start.van_crates and start.timetable.has_run_to(end.timetable, evening)
}

test "a branch only stays overfull if its van can't take surplus to any shelf with space" (
  seed: u64,
) {
  var rng = random.new(seed), city = town(atlases(List.filled_by(4, _ => rng.below(12))))
  city.branches = List.filled_by(4, _ => {
    Branch { shelf_space: rng.between(1, 10), van_crates: rng.between(1, 4) }
  })

  if each(false, true) { draw_timetables(edit city, edit rng) }
  routing: Routing = each(:float_surplus_home, :float_surplus_to_emptiest)
  crate_size = rng.between(1, 4)
  var library = Library(city, policy(routing, crate_size, fill_percent: rng.between(1, 100)))
  for evening in 0..12 {
    // Readers bring some of the copies that they can borrow to one branch.
    busiest = BranchId(rng.below(4))
    for id in 0..city.copies.size {
      if rng.chance(0.3) {
        carry(edit library, [id], busiest) catch _ {}
      }
    }

    library.end_day()
    tonight = places(library)
    space_left = List.filled_by(4, at => {
      city.branches[at].shelf_space - tonight.count(place => {
        place == :shelf(BranchId(at)) or (place is :van(leg) and Int(leg.to) == at)
      })
    })

    for id, place in tonight {
      if place is :van(leg) { expect space_left[Int(leg.to)] >= 0 }
      :shelf(from) = place else continue
      for at, space in space_left {
        to = BranchId(at)
        is_routed = routing == :float_surplus_to_emptiest or city.copies[id].home == to
        if space_left[Int(from)] < 0 and space > 0 and is_routed {
          expect not had_room(tonight, Leg { from, to }, city, crate_size, evening)
        }
      }
    }
  }
}

// Relieving overfull shelves, as a caller sees it.

import random
import /circulation/book { Leg, Place }
import /circulation/city { Branch, City, Routing }
import /circulation/ids { BranchId }
import /drift { Library }
import ./random_weeks { draw_timetables }
import ./town {
  Departure, atlases, carry, departures, east, end_days, north, places, policy, shelf_counts, south,
  town,
}

test "overflow goes to the emptiest branch, even once all have reached the fill percent" {
  (van_crates, days, nights_overfull) = each((10, [0, 0, 0, 0], 0), (1, [0, 1, 2, 3], 3))
  city = town(atlases([14, 4, 6]), van_crates: van_crates)
  var library = Library(city, policy(:float_surplus_to_emptiest, fill_percent: 50))
  end_days(edit library, 10)
  expect departures(library) == List.filled_by(4, id => Departure {
    id,
    day: days[id],
    to: if id < 3 { south } else { east },
  })

  expect shelf_counts(library) == [10, 7, 7]
  expect library.crowding()[0].nights_overfull == nights_overfull
}

test "overflow rides in a crate that the first round left open" {
  city = town(atlases([14, 4, 6]))
  var library = Library(city, policy(:float_surplus_to_emptiest, crate_size: 20, fill_percent: 50))
  end_days(edit library, 10)
  expect departures(library) == List.filled_by(4, id => Departure { id, day: 0, to: south })
}

test "at a fill percent over 100, overflow stays until the branch is past that percent" {
  city = town(atlases([14, 4, 6]), van_crates: 10)
  var library = Library(city, policy(:float_surplus_to_emptiest, fill_percent: 150))
  end_days(edit library, 10)
  expect departures(library) == []
}

test "overflow goes home until the shelves there are full" {
  city = town(atlases([10, 12, 0]), van_crates: 10)
  var library = Library(city, policy(:float_surplus_home, fill_percent: 50))
  carry(edit library, [10, 11, 12], north)
  end_days(edit library, 10)
  expect departures(library) == [Departure { id: 10, day: 0, to: south }]
  expect shelf_counts(library) == [12, 10, 0]
}

// Whether the van that has just left could have taken one more copy on this leg.
fn had_room(tonight: [Place], leg: Leg, city: City, crate_size: Int, evening: Int) -> Bool {
  (start, end) = (city.branches[Int(leg.from)], city.branches[Int(leg.to)])
  crates = List.filled_by(city.branches.size, at => BranchId(at)).sum(to => {
    (tonight.count(place => place == :van(Leg { ..leg, to })) + Int(to == leg.to)).ceil_div(
      crate_size
    )
  })

  crates <= start.van_crates and start.timetable.has_run_to(end.timetable, evening)
}

test "a branch only stays overfull if its van can't take surplus to any shelf with space" (
  seed: u64,
) {
  var rng = random.new(seed), city = town(atlases(List.filled_by(4, _ => rng.below(12))))
  city.branches = List.filled_by(4, _ => {
    Branch { shelf_space: rng.between(1, 10), van_crates: rng.between(1, 4) }
  })

  if each(false, true) { draw_timetables(edit city, edit rng) }
  routing: Routing = each(:float_surplus_home, :float_surplus_to_emptiest)
  crate_size = rng.between(1, 4)
  var library = Library(city, policy(routing, crate_size, fill_percent: rng.between(1, 100)))
  for evening in 0..12 {
    // Readers bring some of the copies that they can borrow to one branch.
    busiest = BranchId(rng.below(4))
    for id in 0..city.copies.size {
      if rng.chance(0.3) {
        carry(edit library, [id], busiest) catch _ {}
      }
    }

    library.end_day()
    tonight = places(library)
    space_left = List.filled_by(4, at => {
      city.branches[at].shelf_space - tonight.count(place => {
        place == :shelf(BranchId(at)) or (place is :van(leg) and Int(leg.to) == at)
      })
    })

    for id, place in tonight {
      if place is :van(leg) { expect space_left[Int(leg.to)] >= 0 }
      :shelf(from) = place else continue
      for at, space in space_left {
        to = BranchId(at)
        is_routed = routing == :float_surplus_to_emptiest or city.copies[id].home == to
        if space_left[Int(from)] < 0 and space > 0 and is_routed {
          expect not had_room(tonight, Leg { from, to }, city, crate_size, evening)
        }
      }
    }
  }
}

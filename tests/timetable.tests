// Examples of closed days and no-van days, as a caller sees them.

import random
import /circulation/book { Leg, Step }
import /circulation/city { Borrower, Branch, City }
import /circulation/ids { CopyId }
import /drift { Library }
import ./random_weeks { random_timetable, stranded_pairs }
import ./town {
  ann, atlas, bo, close, east, end_days, idle, moves, north, novel, park_van, policy, simulate_days,
  south, town,
}

const southward = Leg { from: north, to: south }
const eastward = Leg { from: north, to: east }

test "a closed branch lends nothing, gives any other refusal first, and takes returns" {
  var city = town([(atlas, north), (atlas, north)])
  close(edit city, north, [1])
  var library = Library(city, policy(:float))
  library.borrow(ann, CopyId(0))
  library.end_day()

  library.reserve(bo, atlas, north)
  expect library.borrow(bo, CopyId(1)) fails :branch_closed
  expect library.borrow(bo, CopyId(0)) fails :not_on_shelf
  expect library.collect(bo, atlas) fails :not_ready
  library.return_copy(CopyId(0), north)
  expect moves(library, 0).last() == Step { day: 1, place: :hold_shelf(north) }
  expect library.collect(bo, atlas) fails :branch_closed
  end_days(edit library, 1)

  expect library.collect(bo, atlas) == CopyId(0)
  expect library.waits(none).days?.longest == 0 and library.waits(none).canceled == 0
}

test "a made-up borrower loses their visits to a closed branch, but still returns copies" {
  var city = town([(atlas, north)])
  city.borrowers = [Borrower { ..idle, visit_chance: 1.0, reserve_chance: 1.0, loan_days: 1 }]
  close(edit city, north, [1, 2])
  var library = Library(city, policy(:float))
  simulate_days(edit library, 4)
  expect moves(library, 0) == [
    Step { day: 0, place: :loan(ann) },
    Step { day: 1, place: :shelf(north) },
    Step { day: 3, place: :loan(ann) },
  ]

  expect library.waits(none) == Library(city, policy(:float)).waits(none)
}

test "a made-up borrower reserves nothing while their own branch is closed" {
  var city = town([(atlas, south)])
  city.borrowers = [Borrower { ..idle, visit_chance: 1.0, reserve_chance: 1.0, loan_days: 1 }]
  close(edit city, north, [0, 1])
  var library = Library(city, policy(:float))
  simulate_days(edit library, 3)
  expect moves(library, 0).first()?.day == 2
}

test "a made-up borrower only collects when their own branch and the pickup branch are both open" {
  var city = town([(atlas, south)])
  city.borrowers = [Borrower { ..idle, collect_chance: 1.0 }]
  close(edit city, each(north, south), [1])
  var library = Library(city, policy(:float))
  library.reserve(ann, atlas, south)
  simulate_days(edit library, 3)
  expect moves(library, 0)
    == [Step { day: 0, place: :hold_shelf(south) }, Step { day: 2, place: :loan(ann) }]
}

test "a made-up borrower pauses and resumes while their branch is closed" {
  var city = town([(atlas, north)])
  city.borrowers = [Borrower { ..idle, trip_chance: 1.0, trip_days: 1 }]
  close(edit city, north, [0, 1])
  var library = Library(city, policy(:float))
  library.reserve(ann, atlas, north)
  library.simulate_day()
  expect library.waits(none).paused == 1
  library.simulate_day()
  expect moves(library, 0) == [Step { day: 1, place: :hold_shelf(north) }]
}

test "only open days count as hold days, and a reservation expires on the evening of the last" {
  (closed, last_day): (List<Int>, Size) = each(([1, 2, 4], 5), ([1, 2, 3, 4, 5, 6], 14))
  var city = town([(atlas, north)])
  close(edit city, north, closed)
  var library = Library(city, policy(:float))
  library.reserve(ann, atlas, north)
  end_days(edit library, last_day)
  expect moves(library, 0) == [Step { day: 0, place: :hold_shelf(north) }]
  library.end_day()
  expect moves(library, 0).last() == Step { day: last_day, place: :shelf(north) }
  expect library.waits(none).expired == 1
}

test "a copy can be collected on each of its hold days, and on no other day" {
  var city = town([(atlas, north)])
  close(edit city, north, [1, 2, 4])
  var library = Library(city, policy(:float))
  library.reserve(ann, atlas, north)
  day = each(1..10)
  end_days(edit library, day)
  match day {
    3 | 5 => expect library.collect(ann, atlas) == CopyId(0)
    1 | 2 | 4 => expect library.collect(ann, atlas) fails :branch_closed
    else => expect library.collect(ann, atlas) fails :not_reserved
  }
}

test "a city is refused just when a branch has no run to another, and those two are named" (
  seed: u64,
) {
  var rng = random.new(seed), city = town([])
  for _ in 0..50 {
    // Branches often share a timetable.
    timetables = List.filled_by(3, _ => random_timetable(edit rng))
    city.branches = List.filled_by(rng.between(1, 6), _ => {
      Branch { shelf_space: 1, van_crates: 1, timetable: timetables[rng.below(3)] }
    })

    _ = Library(city, policy(:float)) catch :no_run(leg) {
      expect stranded_pairs(city).has((Int(leg.from), Int(leg.to)))
      continue
    }

    expect stranded_pairs(city).is_empty()
  }
}

test "a copy waits on the dock until its van runs and the other branch will be open" {
  var city = town([(atlas, north)])
  park_van(edit city, north, [0, 1])
  close(edit city, south, [3])
  var library = Library(city, policy(:float))
  library.reserve(ann, atlas, south)
  end_days(edit library, 5)
  expect moves(library, 0) == [
    Step { day: 0, place: :dock(southward) },
    Step { day: 3, place: :van(southward) },
    Step { day: 4, place: :hold_shelf(south) },
  ]

  expect library.collect(ann, atlas) == CopyId(0)
  expect library.waits(none).days?.longest == 4
  expect library.crowding().map(branch => branch.van_trips) == [1, 0, 0]
}

test "a reserved copy with no run leaves its room to an unreserved one" {
  var city = town([(atlas, north), (novel, east)])
  close(edit city, south, [1])
  var library = Library(city, policy(:return_home))
  library.borrow(bo, CopyId(1))
  library.return_copy(CopyId(1), north)
  library.reserve(ann, atlas, south)
  end_days(edit library, 2)
  expect moves(library, 1).has(Step { day: 0, place: :van(eastward) })
  expect moves(library, 0)
    == [Step { day: 0, place: :dock(southward) }, Step { day: 1, place: :van(southward) }]
  expect library.crowding()[0].van_trips == 2
}

// Ann reserves the atlas for East. Returns the first copy to leave in a van, and the day.
fn first_to_leave(city: City) -> (Int, Int)? {
  var library = Library(city, policy(:float))
  library.reserve(ann, atlas, east)
  for day in 0..7 {
    library.end_day()
    for id in 0..city.copies.size {
      if moves(library, id).last()?.place is some(:van(_)) { return (id, day) }
    }
  }

  none
}

test "a reservation gets the copy with the soonest run to its pickup branch" {
  var city = town([(atlas, north), (atlas, south)])
  park_van(edit city, north, [0])
  expect first_to_leave(city) == (1, 0)
  close(edit city, east, [1])
  expect first_to_leave(city) == (0, 1)

  city = town([(atlas, north), (atlas, south)])
  close(edit city, east, [1])
  park_van(edit city, north, [1, 2, 3])
  park_van(edit city, south, [0, 1])
  expect first_to_leave(city) == (1, 2)
}

test "the soonest run wins even if its van will be full" {
  var city = town([(atlas, north), (atlas, south), (atlas, south)])
  park_van(edit city, north, [0])
  var library = Library(city, policy(:float))
  for reader in [ann, bo] { library.reserve(reader, atlas, east) }
  library.end_day()
  expect moves(library, 2) == [Step { day: 0, place: :dock(Leg { from: south, to: east }) }]
}

// Examples of what the made-up borrowers do, as a caller sees them.

import /circulation/book { Step }
import /circulation/city { Borrower, City, Routing }
import /circulation/ids { BorrowerId, BranchId, CopyId, TitleId }
import /drift { Library }
import ./town {
  ann, atlas, atlases, bo, east, north, novel, places, policy, shelf_counts, simulate_days, south,
  town,
}

const commuter = Borrower {
  branch: north,
  other_branch: south,
  other_branch_chance: 1.0,
  visit_chance: 1.0,
  collect_chance: 1.0,
  loan_days: 3,
}

test "a commuter carries a branch's copies away, the wanted title first" {
  city = City { ..town([(novel, north), (novel, north), (atlas, north)]), borrowers: [commuter] }
  var library = Library(city, policy(:float))
  simulate_days(edit library, 1)
  expect places(library) == [:shelf(north), :shelf(north), :loan(ann)]
  simulate_days(edit library, 5)
  expect library.crowding().map(branch => branch.nightly)[..2]
    == [[2, 1, 0, 0, 0, 0], [0, 0, 0, 1, 2, 3]]
}

test "a borrower reserves a title that's at another branch, and collects it" {
  city = City { ..town([(atlas, east)]), borrowers: [Borrower { ..commuter, reserve_chance: 1.0 }] }
  var library = Library(city, policy(:float))
  simulate_days(edit library, 3)
  expect library.travels(CopyId(0))[3..]
    == [Step { day: 1, place: :hold_shelf(north) }, Step { day: 2, place: :loan(ann) }]
}

test "a borrower reserves a title that they have on loan" {
  keen = Borrower { ..commuter, other_branch_chance: 0.0, reserve_chance: 1.0 }
  var library = Library(City { ..town([(atlas, north)]), borrowers: [keen] }, policy(:float))
  simulate_days(edit library, 5)
  expect library.travels(CopyId(0)) == [
    Step { day: 0, place: :shelf(north) },
    Step { day: 0, place: :loan(ann) },
    Step { day: 3, place: :hold_shelf(north) },
    Step { day: 4, place: :loan(ann) },
  ]

  waits = library.waits(none)
  expect (waits.collected, waits.days?.longest, waits.lacking_a_copy) == (1, 2, 1)
}

test "a trip pauses a borrower's reservations, and puts off their returns" {
  traveler = Borrower { ..commuter, visit_chance: 0.0, trip_chance: 1.0, trip_days: 5 }
  var library = Library(
    City { ..town([(atlas, north), (novel, north)]), borrowers: [traveler] },
    policy(:float),
  )
  library.borrow(ann, CopyId(1))
  library.reserve(ann, atlas, north)
  simulate_days(edit library, 5)
  expect library.waits(none).paused == 1 and places(library) == [:shelf(north), :loan(ann)]
  simulate_days(edit library, 1)
  expect places(library) == [:hold_shelf(north), :shelf(south)]
}

test "whatever the habits, every copy is counted once and a seed repeats" (
  habits: List<Borrower>,
  routing: Routing,
  seed: u64,
) {
  var city = town(List.filled_by(12, id => (TitleId(id % 2), BranchId(id % 3))), shelf_space: 4)
  city.popularity = [3, 1, 1]
  city.borrowers = habits.map(borrower => Borrower {
    ..borrower,
    branch: BranchId(Int(borrower.branch).floor_mod(3)),
    other_branch: BranchId(Int(borrower.other_branch).floor_mod(3)),
  })

  var library = Library(city, policy(routing, crate_size: 2), seed)
  var again = Library(city, policy(routing, crate_size: 2), seed)
  for day in 0..30 {
    library.simulate_day()
    branches = library.crowding()
    indoors = branches.sum(branch => branch.nightly[day] + branch.on_hold_shelf + branch.on_dock)
    expect indoors + places(library).count(place => place is :van(_) | :loan(_)) == 12
  }

  simulate_days(edit again, 30)
  for id in 0..12 {
    expect again.travels(CopyId(id)) == library.travels(CopyId(id))
  }
}

test "a visitor who reserves a title takes no other copy until their next visit" {
  keen = Borrower { ..commuter, reserve_chance: 1.0 }
  var library =
    Library(City { ..town([(atlas, east), (novel, north)]), borrowers: [keen] }, policy(:float))
  simulate_days(edit library, 1)
  expect library.waits(north).filled == 1 and places(library)[1] == :shelf(north)
  simulate_days(edit library, 1)
  expect places(library) == [:hold_shelf(north), :loan(ann)]
}

test "a visitor who can't have their title, or wants none, takes any copy" {
  var city = City { ..town([(novel, north), (TitleId(2), east)]), borrowers: [commuter] }
  (city.popularity, city.borrowers[0].reserve_chance) =
    each(([0, 0, 0], 1.0), ([1, 0, 0], 1.0), ([0, 0, 1], 0.0))
  var library = Library(city, policy(:float))
  simulate_days(edit library, 1)
  expect places(library) == [:loan(ann), :shelf(east)]
}

test "a browser looks past the copies that were taken earlier that day" (seed: u64) {
  copies = atlases([4]) + [(novel, north)]
  city = City { ..town(copies), borrowers: List.filled(5, commuter) }
  var library = Library(city, policy(:float), seed)
  simulate_days(edit library, 1)
  expect places(library).all(place => place is :loan(_))
}

test "a browser who picks a title that they've reserved frees its copy for later visitors" (
  seed: u64,
) {
  browser = Borrower { ..commuter, collect_chance: 0.0 }
  city = City { ..town(atlases([3])), borrowers: [browser, browser] }
  var library = Library(city, policy(:float), seed)
  for borrower in [ann, bo] { library.reserve(borrower, atlas, north) }
  library.end_day()

  // Whoever comes first takes the only copy that was on the open shelves this morning.
  simulate_days(edit library, 1)
  expect places(library).has(:loan(ann)) and places(library).has(:loan(bo))
  expect library.waits(north).canceled == 2
}

test "a copy that another's trip frees isn't collected until the next morning" {
  traveler = Borrower { ..commuter, visit_chance: 0.0, trip_chance: 1.0, trip_days: 9 }
  homebody = Borrower { ..commuter, visit_chance: 0.0 }
  var library =
    Library(City { ..town([(atlas, north)]), borrowers: [traveler, homebody] }, policy(:float))
  for borrower in [ann, bo] { library.reserve(borrower, atlas, north) }
  library.end_day()
  simulate_days(edit library, 2)
  expect library.travels(CopyId(0))[2..]
    == [Step { day: 1, place: :hold_shelf(north) }, Step { day: 2, place: :loan(bo) }]
}

test "collecting, returning elsewhere and browsing each follow their chance" {
  habits = Borrower {
    ..commuter,
    visit_chance: 0.0,
    collect_chance: 0.25,
    other_branch_chance: 0.75,
    loan_days: 1,
  }

  browser = Borrower { ..commuter, branch: east }
  copies = atlases([2000]) + List.filled(2000, (novel, east))
  borrowers = List.filled(1000, habits) + List.filled(1000, browser)
  var library = Library(City { ..town(copies), borrowers, popularity: [0, 0] }, policy(:float))
  for id in 0..1000 {
    library.borrow(BorrowerId(id), CopyId(id))
    library.reserve(BorrowerId(id), atlas, north)
  }

  library.end_day()
  simulate_days(edit library, 1)
  expect 200 < library.waits(none).collected < 300
  expect 700 < shelf_counts(library)[1] < 800
  expect 450 < places(library)[3000..].count(place => place is :loan(_)) < 550
}

test "whether a borrower collects follows the seed, and not whether they visit" {
  habits = Borrower { ..commuter, visit_chance: 0.5, collect_chance: 0.5 }
  city = City { ..town([(atlas, north), (novel, north)]), borrowers: [habits] }
  var outcomes = Map<List<Bool>, Int>()
  for seed in 0..800 {
    var library = Library(city, policy(:float), u64(seed))
    library.reserve(ann, atlas, north)
    library.end_day()
    simulate_days(edit library, 1)
    outcomes.increment(places(library).map(place => place is :loan(_)))
  }

  expect outcomes.size == 4 and outcomes.all((_, runs) => 150 < runs < 250)
}

test "a borrower who stays in town doesn't resume what the caller paused" {
  homebody = Borrower { ..commuter, visit_chance: 0.0 }
  var library = Library(City { ..town([(atlas, north)]), borrowers: [homebody] }, policy(:float))
  library.reserve(ann, atlas, north)
  library.pause(ann, atlas)
  simulate_days(edit library, 3)
  expect library.waits(none).paused == 1
}

test "a copy that's returned today is collected tomorrow at the earliest" {
  homebody = Borrower { ..commuter, visit_chance: 0.0, loan_days: 1 }
  city = City { ..town([(atlas, north)]), borrowers: [homebody, homebody] }
  var library = Library(city, policy(:float))
  library.borrow(ann, CopyId(0))
  library.reserve(bo, atlas, south)
  simulate_days(edit library, 3)
  expect library.travels(CopyId(0))[2..]
    == [Step { day: 1, place: :hold_shelf(south) }, Step { day: 2, place: :loan(bo) }]
}

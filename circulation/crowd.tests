import ./ids { BranchId }

const regular = Borrower {
  branch: BranchId(0),
  other_branch: BranchId(0),
  visit_chance: 1.0,
  loan_days: 1,
}

test "titles are wanted in proportion to their popularity" {
  var crowd = Crowd(List.filled(4000, regular), [0, 1, 0, 3, 0], random.new(1))
  visits = crowd.plan_day()
  counts = List.filled_by(5, title => visits.count(visit => visit.wanted == TitleId(title)))
  expect counts[1] + counts[3] == 4000 and 900 < counts[1] < 1100
}

test "if no title is popular, visitors come for nothing in particular" {
  var crowd = Crowd([regular], List.filled(each(0, 2), u32(0)), random.new(1))
  expect crowd.plan_day() == [Visit { borrower: BorrowerId(0), wanted: none, would_reserve: false }]
}

test "a borrower doesn't visit during a trip" {
  var crowd = Crowd([Borrower { ..regular, trip_chance: 1.0, trip_days: 2 }], [1], random.new(1))
  expect List.filled_by(6, _ => crowd.plan_day().size) == [0, 0, 1, 0, 0, 1]
}

test "a low id is no help in getting to the shelves first" {
  var crowd = Crowd(List.filled(3, regular), [1], random.new(1))
  var orders = Map<List<Int>, Int>()
  for _ in 0..1200 {
    orders.increment(crowd.plan_day().map(visit => Int(visit.borrower)))
  }

  // Three visitors can come in six orders, and each is as likely.
  expect orders.size == 6 and orders.all((_, days) => 150 < days < 250)
}

test "trips, visits and reserving each follow their own chance" {
  habits = Borrower {
    ..regular,
    trip_chance: 0.2,
    trip_days: 1,
    visit_chance: 0.5,
    reserve_chance: 0.75,
  }

  var crowd = Crowd(List.filled(5000, habits), [1], random.new(1))
  visits = crowd.plan_day()
  expect 900 < crowd.whereabouts.count(whereabouts => whereabouts is :away(_)) < 1100
  expect 1900 < visits.size < 2100
  expect 1400 < visits.count(visit => visit.would_reserve) < 1600
}

test "nobody leaves on a trip of no days" {
  var crowd = Crowd([Borrower { ..regular, trip_chance: 1.0, trip_days: 0 }], [1], random.new(1))
  expect crowd.plan_day().size == 1 and crowd.whereabouts == [:in_town]
}

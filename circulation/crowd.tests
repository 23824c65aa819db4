import ./ids { BranchId }

const regular = Borrower {
  branch: BranchId(0),
  other_branch: BranchId(0),
  visit_chance: 1.0,
  loan_days: 1,
}

test "titles are wanted in proportion to their popularity" {
  var crowd = Crowd(List.filled(4000, regular), [0, 1, 0, 3, 0], random.new(1))
  visits = crowd.plan_day()
  counts = List.filled_by(5, title => visits.count(visit => visit.wanted == TitleId(title)))
  expect counts[1] + counts[3] == 4000 and 900 < counts[1] < 1100
}

test "if no title is popular, visitors come for nothing in particular" {
  var crowd = Crowd([regular], List.filled(each(0, 2), u32(0)), random.new(1))
  expect crowd.plan_day() == [Visit { borrower: BorrowerId(0), wanted: none, would_reserve: false }]
}

test "a borrower doesn't visit during a trip" {
  var crowd = Crowd([Borrower { ..regular, trip_chance: 1.0, trip_days: 2 }], [1], random.new(1))
  expect List.filled_by(6, _ => crowd.plan_day().size) == [0, 0, 1, 0, 0, 1]
}

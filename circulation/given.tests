fn listed(days: Weekdays) -> List<Int> { List.filled_by(7, day => day).filter(day => days[day]) }

test "any settings that are in range come through their check unchanged" (
  city: City,
  policy: Policy,
) {
  Policy { routing, hold_days, crate_size, fill_percent } = policy
  expect GivenPolicy { routing, hold_days, crate_size, fill_percent }.checked() == policy

  given = GivenCity {
    branches: city.branches.map(branch => GivenBranch {
      shelf_space: branch.shelf_space,
      van_crates: branch.van_crates,
      closed_days: listed(branch.timetable.closed),
      no_van_days: listed(branch.timetable.no_van),
    }),
    popularity: city.popularity,
    copies: city.copies,
    borrowers: city.borrowers.map(habits => GivenBorrower {
      branch: habits.branch,
      other_branch: habits.other_branch,
      other_branch_chance: habits.other_branch_chance,
      visit_chance: habits.visit_chance,
      reserve_chance: habits.reserve_chance,
      collect_chance: habits.collect_chance,
      loan_days: habits.loan_days,
      trip_chance: habits.trip_chance,
      trip_days: habits.trip_days,
    }),
  }

  expect given.checked() == city
}

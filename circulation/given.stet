// A city and a policy as Go passes them in. These have no ranges, since a value that's outside its
// type's range stops the call before the library can say whose it is.

import ./city {
  BadSetting, Borrower, Branch, Chance, City, CityProblem, CrateSize, FillPercent, HoldDays,
  LoanDays, NewCopy, Owner, Policy, Routing, ShelfSpace, TripDays, VanCrates,
}
import ./ids { BranchId }
import ./timetable { ClosedDays, Timetable, Weekdays, weekdays_of }

pub data GivenCity {
  branches: List<GivenBranch>,
  popularity: List<u32>,
  copies: List<NewCopy>,
  borrowers: List<GivenBorrower>,
}

pub fn GivenCity.checked(self) -> City fails CityProblem {
  var city = City { branches: [], popularity: @popularity, copies: @copies, borrowers: [] }
  for id, branch in @branches { city.branches.push(branch.checked(:branch(id))) }
  for id, borrower in @borrowers { city.borrowers.push(borrower.checked(:borrower(id))) }
  city
}

pub data GivenBranch {
  shelf_space: Int,
  van_crates: Int,
  closed_days: List<Int>,
  no_van_days: List<Int>,
}

fn GivenBranch.checked(self, owner: Owner) -> Branch fails CityProblem {
  Branch {
    shelf_space: ShelfSpace.of(@shelf_space) else fail bad(owner, "ShelfSpace", "at least 1"),
    van_crates: VanCrates.of(@van_crates) else fail bad(owner, "VanCrates", "at least 1"),
    timetable: Timetable {
      closed: ClosedDays.of(weekdays(@closed_days, owner, "ClosedDays"))
        else fail bad(owner, "ClosedDays", "fewer than all seven weekdays"),
      no_van: weekdays(@no_van_days, owner, "NoVanDays"),
    },
  }
}

pub data GivenBorrower {
  branch: BranchId,
  other_branch: BranchId,
  other_branch_chance: F64,
  visit_chance: F64,
  reserve_chance: F64,
  collect_chance: F64,
  loan_days: Int,
  trip_chance: F64,
  trip_days: Int,
}

fn GivenBorrower.checked(self, owner: Owner) -> Borrower fails CityProblem {
  Borrower {
    branch: @branch,
    other_branch: @other_branch,
    other_branch_chance: chance(@other_branch_chance, owner, "OtherBranchChance"),
    visit_chance: chance(@visit_chance, owner, "VisitChance"),
    reserve_chance: chance(@reserve_chance, owner, "ReserveChance"),
    collect_chance: chance(@collect_chance, owner, "CollectChance"),
    loan_days: LoanDays.of(@loan_days) else fail bad(owner, "LoanDays", "at least 1"),
    trip_chance: chance(@trip_chance, owner, "TripChance"),
    trip_days: TripDays.of(@trip_days) else fail bad(owner, "TripDays", "at least 0"),
  }
}

pub data GivenPolicy { routing: Routing, hold_days: Int, crate_size: Int, fill_percent: Int }

pub fn GivenPolicy.checked(self) -> Policy fails CityProblem {
  if @routing.surplus is not none and @fill_percent < 1 {
    fail bad(:policy, "FillPercent", "at least 1 with a surplus routing")
  }

  Policy {
    routing: @routing,
    hold_days: HoldDays.of(@hold_days) else fail bad(:policy, "HoldDays", "at least 1"),
    crate_size: CrateSize.of(@crate_size) else fail bad(:policy, "CrateSize", "at least 1"),
    fill_percent: FillPercent.of(@fill_percent) else fail bad(:policy, "FillPercent", "at least 0"),
  }
}

fn chance(value: F64, owner: Owner, name: Str) -> Chance fails CityProblem {
  Chance.of(value) else fail bad(owner, name, "from 0 to 1")
}

fn weekdays(numbers: [Int], owner: Owner, name: Str) -> Weekdays fails CityProblem {
  weekdays_of(numbers) else fail bad(owner, name, "from 0 to 6")
}

fn bad(owner: Owner, name: Str, allowed: Str) -> CityProblem {
  :out_of_range(BadSetting { owner, name, allowed })
}

// What the caller supplies to start a simulation, and the checks that it makes sense. The largest
// of those finds any branch that never has a van run to some other, where a copy would be stranded.

import ./book { Leg }
import ./ids { BranchId, TitleId }
import ./timetable { Timetable, runs_on }

// given.stet puts these ranges into words, so change the two together.
pub type ShelfSpace = Int where it >= 1

// With no van, a copy reserved for another branch would never leave.
pub type VanCrates = Int where it >= 1
pub type LoanDays = Int where it >= 1
pub type TripDays = Int where it >= 0
pub type HoldDays = Int where it >= 1
pub type CrateSize = Int where it >= 1
pub type FillPercent = Int where it >= 0
pub type Chance = F64 where 0.0 <= it <= 1.0

pub data Branch {
  // How many copies fit on its open shelves. It can hold more, and is then overfull.
  shelf_space: ShelfSpace,
  // How many crates its van can take away on each evening that it runs.
  van_crates: VanCrates,
  timetable: Timetable = Timetable {},
}

pub data NewCopy { title: TitleId, home: BranchId }

// A made-up borrower's habits.
pub data Borrower {
  // Where they borrow, pick up reservations, and usually return things.
  branch: BranchId,
  // Where else they return things, such as a branch near work, and the chance of that for each
  // copy.
  other_branch: BranchId,
  other_branch_chance: Chance = 0.0,
  // The chance each day that they come in for a title.
  visit_chance: Chance = 0.0,
  // The chance that they reserve it, if their branch has no unreserved copy on its open shelves or
  // its dock. Otherwise they take any copy from the open shelves.
  reserve_chance: Chance = 0.0,
  // The chance each day that they collect a copy that's ready for them.
  collect_chance: Chance = 0.0,
  // How long they keep a copy.
  loan_days: LoanDays,
  // The chance each day that they pause their reservations and leave town, and for how long.
  trip_chance: Chance = 0.0,
  trip_days: TripDays = 0,
}

// Where a crowded branch sends its surplus.
pub type SurplusRule = send_home | send_to_emptiest

// What happens to a copy that nobody has reserved. One that floats stays wherever it's returned,
// and any other goes back to its home branch.
pub table Routing           | floats: Bool | surplus: SurplusRule? {
  return_home               | false        | none
  float                     | true         | none
  float_surplus_home        | true         | :send_home
  float_surplus_to_emptiest | true         | :send_to_emptiest
}

pub data Policy {
  routing: Routing,
  // How many whole days a reader has to collect a copy, after the day that it's ready. Only the
  // days on which the pickup branch is open count.
  hold_days: HoldDays,
  // How many copies fit in a crate.
  crate_size: CrateSize,
  // A branch's copies beyond this share of its shelf space are surplus, and go to branches that are
  // below it. If it's under 100, a second round then sends what still overflows, as if it were 100.
  fill_percent: FillPercent,
} where fill_percent >= 1 or routing.surplus is none

pub data City {
  branches: List<Branch>,
  // There's one for each title. Borrowers ask for titles in proportion to these.
  popularity: List<u32>,
  copies: List<NewCopy>,
  borrowers: List<Borrower>,
}

// Whose a setting is.
pub type Owner = branch(Int) | borrower(Int) | policy

Owner is Shown {
  fn text(self) -> Text {
    match self {
      :branch(id) => "branch {id}"
      :borrower(id) => "borrower {id}"
      :policy => "policy"
    }
  }
}

// The name is as a Go caller writes it.
pub data BadSetting { owner: Owner, name: Text, allowed: Text }

// The first two hold the position of the copy that's at fault.
pub type CityProblem =
  | unknown_title(Int)
  | unknown_home(Int)
  | unknown_branch(BadSetting)
  | out_of_range(BadSetting)
  | no_run(Leg)

CityProblem is Shown {
  fn text(self) -> Text {
    match self {
      :unknown_title(id) => "copy {id} has an unknown title"
      :unknown_home(id) => "copy {id} has an unknown home branch"
      :unknown_branch(bad) => "{bad.owner} uses an unknown branch: {bad.name} must be {bad.allowed}"
      :out_of_range(bad) => "{bad.owner}: {bad.name} must be {bad.allowed}"
      :no_run(leg) => "branch {Int(leg.from)} never has a van run to branch {Int(leg.to)}"
    }
  }
}

pub fn City.validate(self) fails CityProblem {
  for id, new_copy in @copies {
    if not 0 <= Int(new_copy.title) < @popularity.size { fail :unknown_title(id) }
    if not @has_branch(new_copy.home) { fail :unknown_home(id) }
  }

  for id, borrower in @borrowers {
    if not @has_branch(borrower.branch) { fail @bad_branch(id, "Branch") }
    if not @has_branch(borrower.other_branch) { fail @bad_branch(id, "OtherBranch") }
  }

  // This comes last, since it's only given if nothing else is wrong.
  if leg_with_no_run(@branches) is some(leg) { fail :no_run(leg) }
}

// Finds two branches between which a copy would be stranded.
fn leg_with_no_run(branches: [Branch]) -> Leg? {
  claim match result {
    some(leg) => is_cut_off(branches, Int(leg.from), Int(leg.to))
    none => every from in 0..branches.size {
      every to in 0..branches.size { not is_cut_off(branches, from, to) }
    }
  }

  destinations = sample_destinations(branches)
  for from, branch in branches {
    invariant every start in 0..from {
      every to in destinations { not is_cut_off(branches, start, to) }
    }

    for done, to in destinations {
      invariant every end in destinations[..done] { not is_cut_off(branches, from, end) }

      if from != to and branch.timetable.days_until_run_to(branches[to].timetable, 0) is none {
        return Leg { from: BranchId(from), to: BranchId(to) }
      }
    }
  }

  none
}

// A city may have too many branches to try every pair, but those with the same closed days get the
// same runs. This picks two of each kind, since a branch needs no run to itself.
fn sample_destinations(branches: [Branch]) -> List<Size> {
  claim every at in 0..branches.size { stands_in_for(result, branches, at) }

  var samples = List<Size>()
  for at, branch in branches {
    invariant every j, sample in samples {
      sample < at and every i in 0..j { samples[i] < sample }
    }

    invariant every earlier in 0..at { stands_in_for(samples, branches, earlier) }

    alike = samples.count(other => branches[other].timetable.closed == branch.timetable.closed)
    if alike < 2 { samples.push(at) }
  }

  samples
}

fn City.has_branch(self, branch: BranchId) -> Bool { 0 <= Int(branch) < @branches.size }

fn City.bad_branch(self, borrower: Int, name: Str) -> CityProblem {
  allowed: Text = if @branches.is_empty() {
    "one of the city's branches, and it has none"
  } else {
    "from 0 to {@branches.size - 1}"
  }

  :unknown_branch(BadSetting { owner: :borrower(borrower), name, allowed })
}

spec fn is_cut_off(branches: [Branch], from: Int, to: Int) -> Bool {
  from != to
    and branches.get(from) is some(start)
    and branches.get(to) is some(end)
    and every day in 0..7 { not runs_on(start.timetable, end.timetable, day) }
}

// The samples have this branch, or two others with its closed days.
spec fn stands_in_for(samples: [Size], branches: [Branch], at: Int) -> Bool {
  (any sample in samples { sample == at }) or any first in samples {
    any second in samples {
      first != second and close_alike(branches, first, at) and close_alike(branches, second, at)
    }
  }
}

spec fn close_alike(branches: [Branch], a: Int, b: Int) -> Bool {
  branches.get(a) is some(one)
    and branches.get(b) is some(other)
    and one.timetable.closed == other.timetable.closed
}

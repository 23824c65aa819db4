// What the caller supplies to start a simulation.

import ./ids { BranchId, TitleId }

pub type Positive = Int where it >= 1

pub data Branch {
  // How many copies fit on its open shelves. It can hold more, and is then overfull.
  shelf_space: Positive,
  // How many crates its van can take away each evening.
  van_crates: Size,
}

pub data NewCopy { title: TitleId, home: BranchId }

// Where a crowded branch sends its surplus.
pub type SurplusRule = send_home | send_to_emptiest

// What happens to a copy that nobody has reserved. One that floats stays wherever it's returned,
// and any other goes back to its home branch.
pub table Routing           | floats: Bool | surplus: SurplusRule? {
  return_home               | false        | none
  float                     | true         | none
  float_surplus_home        | true         | :send_home
  float_surplus_to_emptiest | true         | :send_to_emptiest
}

pub data Policy {
  routing: Routing,
  // How many whole days a reader has to collect a copy, after the day that it's ready.
  hold_days: Positive,
  // How many copies fit in a crate.
  crate_size: Positive,
  // A branch's copies beyond this share of its shelf space are surplus.
  fill_percent: Size,
}

pub data City {
  branches: List<Branch>,
  title_count: Size,
  copies: List<NewCopy>,
  borrower_count: Size,
}

// Each case holds the position of the copy that's at fault.
pub type CityProblem = unknown_title(Int) | unknown_home(Int)

CityProblem is Shown {
  fn text(self) -> Text {
    match self {
      :unknown_title(id) => "copy {id} has an unknown title"
      :unknown_home(id) => "copy {id} has an unknown home branch"
    }
  }
}

pub fn City.validate(self) fails CityProblem {
  for id, new_copy in @copies {
    if not 0 <= Int(new_copy.title) < @title_count { fail :unknown_title(id) }
    if not 0 <= Int(new_copy.home) < @branches.size { fail :unknown_home(id) }
  }
}

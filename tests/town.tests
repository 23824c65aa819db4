// The town that the library's tests share. A test that needs a different one says how it differs.

import /circulation/book { Place, Step }
import /circulation/city {
  Borrower, Branch, City, CrateSize, FillPercent, NewCopy, Policy, Routing, ShelfSpace, VanCrates,
}
import /circulation/ids { BorrowerId, BranchId, CopyId, Day, TitleId }
import /drift { Library }

pub const north = BranchId(0)
pub const south = BranchId(1)
pub const east = BranchId(2)
pub const ann = BorrowerId(0)
pub const bo = BorrowerId(1)
pub const cy = BorrowerId(2)
pub const di = BorrowerId(3)
pub const atlas = TitleId(0)
pub const novel = TitleId(1)

// No test lasts long enough for them to do anything by themselves.
pub const idle = Borrower { branch: north, other_branch: north, loan_days: 99 }

// Three branches that are always open, five idle borrowers, and a copy for each title and home.
// A borrower who does visit always wants the atlas.
pub fn town(
  copies: [(TitleId, BranchId)],
  shelf_space: ShelfSpace = 10,
  van_crates: VanCrates = 1,
) -> City {
  City {
    branches: List.filled(3, Branch { shelf_space, van_crates }),
    popularity: [1, 0],
    copies: copies.map(((title, home)) => NewCopy { title, home }),
    borrowers: List.filled(5, idle),
  }
}

// Its borrowers do a bit of everything, and compete for a few copies.
pub fn busy_town() -> City {
  City {
    ..town(List.filled_by(12, id => (TitleId(id % 4), BranchId(id % 3))), shelf_space: 4),
    // The last title has no copies.
    popularity: [5, 3, 1, 1, 1],
    borrowers: List.filled_by(9, id => Borrower {
      branch: BranchId(id % 3),
      other_branch: BranchId(id / 3),
      other_branch_chance: 0.5,
      visit_chance: 0.4,
      reserve_chance: 0.6,
      collect_chance: 0.5,
      loan_days: 1 + id % 4,
      trip_chance: 0.1,
      trip_days: id % 5,
    }),
  }
}

// This many copies of the atlas at North, at South and so on.
pub fn atlases(counts: [Size]) -> List<(TitleId, BranchId)> {
  var copies = List<(TitleId, BranchId)>()
  for at, count in counts { copies.grow_by(count, (atlas, BranchId(at))) }
  copies
}

pub fn policy(
  routing: Routing,
  crate_size: CrateSize = 1,
  fill_percent: FillPercent = 100,
) -> Policy {
  Policy { routing, hold_days: 2, crate_size, fill_percent }
}

pub fn close(edit city: City, branch: BranchId, weekdays: [Int]) {
  for weekday in weekdays { city.branches[Int(branch)].timetable.closed[weekday] = true }
}

pub fn park_van(edit city: City, branch: BranchId, weekdays: [Int]) {
  for weekday in weekdays { city.branches[Int(branch)].timetable.no_van[weekday] = true }
}

pub fn end_days(edit library: Library, days: Size) {
  for _ in 0..days { library.end_day() }
}

pub fn simulate_days(edit library: Library, days: Size) {
  for _ in 0..days { library.simulate_day() }
}

// Ann borrows each of these copies, and returns it at this branch.
pub fn carry(edit library: Library, ids: [Int], branch: BranchId) {
  for id in ids {
    library.borrow(ann, CopyId(id))
    library.return_copy(CopyId(id), branch)
  }
}

// Where each copy is now.
pub fn places(library: Library) -> List<Place> {
  var found = List<Place>()
  loop {
    steps = library.travels(CopyId(found.size)) catch :unknown_copy { return found }
    found.push(steps[steps.size - 1].place)
  }
}

// A copy's travels, after the shelf that it started on.
pub fn moves(library: Library, id: Int) -> List<Step> { library.travels(CopyId(id))[1..] }

pub data Departure { id: Int, day: Day, to: BranchId }

// Every trip that a copy has made by van, in order of copy.
pub fn departures(library: Library) -> List<Departure> {
  var found = List<Departure>()
  for id in 0..places(library).size {
    for step in moves(library, id) {
      if step.place is :van(leg) { found.push(Departure { id, day: step.day, to: leg.to }) }
    }
  }

  found
}

pub fn shelf_counts(library: Library) -> List<Int> {
  library.crowding().map(branch => branch.on_shelf)
}

// What a city's timetables mean. Only claims use these, so they share nothing with the code that
// they judge.

import ./book { Book }
import ./city { Branch }
import ./ids { BranchId }
import ./timetable { open_days_in }

pub spec fn is_open_on(branches: [Branch], at: BranchId, day: Int) -> Bool {
  branches.get(Int(at)) is some(branch) and not branch.timetable.closed[day.floor_mod(7)]
}

pub spec fn is_run(branches: [Branch], from: BranchId, to: BranchId, day: Int) -> Bool {
  is_open_on(branches, from, day)
    and not branches[Int(from)].timetable.no_van[day.floor_mod(7)]
    and is_open_on(branches, to, day + 1)
}

// Whether a copy could be there in this many days from today, if the vans had room.
pub spec fn can_arrive(
  branches: [Branch],
  from: BranchId,
  to: BranchId,
  today: Int,
  days: Int,
) -> Bool {
  from == to or any day in today..today + days { is_run(branches, from, to, day) }
}

// How many days a copy has had on a hold shelf by the end of this one. Only the days on which its
// branch was open count, and not the one on which it came.
pub spec fn hold_days_used(book: Book, branches: [Branch], today: Int) -> Int {
  claim if book.since >= today { result == 0 }

  :hold_shelf(at) = book.place else return 0
  branch = branches.get(Int(at)) else return 0
  open_days_in(branch.timetable, book.since + 1, today + 1)
}

// What a city's timetables mean. Only claims use these, so they share nothing with the code that
// they judge.

import ./city { Branch }
import ./ids { BranchId }

pub spec fn is_open_on(branches: [Branch], at: BranchId, day: Int) -> Bool {
  branches.get(Int(at)) is some(branch) and not branch.timetable.closed[day.floor_mod(7)]
}

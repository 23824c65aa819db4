// Examples of the reports on crowding and waits.

import /circulation/city { City, Policy }
import /circulation/ids { BorrowerId, BranchId, CopyId, TitleId }
import /circulation/waits { DaysWaited, Waits }
import /drift { Crowding, Library }
import ./town { ann, atlas, atlases, bo, east, end_days, north, novel, policy, south, town }

test "crowding shows each night's shelves, and what the van took" {
  city = town(atlases([7]) + [(novel, north)], shelf_space: 4)
  var library = Library(city, policy(:float_surplus_to_emptiest, crate_size: 2))
  library.reserve(ann, novel, south)
  end_days(edit library, 3)
  library.reserve(ann, atlas, north)
  library.end_day()
  expect library.crowding()[0] == Crowding {
    shelf_space: 4,
    on_shelf: 3,
    on_hold_shelf: 1,
    on_dock: 0,
    nightly: [6, 4, 4, 3],
    nights_overfull: 1,
    copies_sent: 4,
    crates_sent: 2,
    van_trips: 2,
  }
}

test "crowding shows a backlog on the dock" {
  var library = Library(town(atlases([3])), policy(:float, crate_size: 2))
  for borrower in 0..3 { library.reserve(BorrowerId(borrower), atlas, south) }
  library.end_day()
  expect library.crowding().map(branch => branch.on_dock) == [1, 0, 0]
}

test "waits account for every reservation, at its pickup branch" {
  var library = Library(town([(atlas, north), (novel, east)]), policy(:float))
  library.reserve(ann, atlas, south)
  for borrower in 0..5 { library.reserve(BorrowerId(borrower), novel, east) }
  library.cancel(bo, novel)
  library.pause(BorrowerId(2), novel)
  end_days(edit library, 3)
  _ = library.collect(ann, atlas)

  days = DaysWaited { mean: 1.0, median: 1, percentile_90: 1, longest: 1 }
  at_east = Waits {
    collected: 0,
    expired: 1,
    canceled: 1,
    days: none,
    paused: 1,
    lacking_a_copy: 1,
    filled: 1,
    longest_lacking: 3,
  }

  expect library.waits(south) == Waits { collected: 1, expired: 0, canceled: 0, days }
  expect library.waits(east) == at_east
  expect library.waits(none) == Waits { ..at_east, collected: 1, days }
}

fn of_filled(waits: Waits) -> (Int, Int, Int) {
  (waits.filled, waits.on_the_way, waits.longest_on_the_way)
}

test "waits show the readers whose copy is on a dock or in a van" {
  city = City { ..town(List.filled_by(3, id => (TitleId(id), north))), popularity: [1, 1, 1] }
  var library = Library(city, Policy { ..policy(:float), hold_days: 3 })
  for id in 0..3 { library.reserve(BorrowerId(id), TitleId(id), south) }
  pickup: BranchId? = each(none, south)
  end_days(edit library, 2)
  expect of_filled(library.waits(pickup)) == (3, 2, 2)
  expect of_filled(library.waits(north)) == (0, 0, 0)
  end_days(edit library, 2)
  expect of_filled(library.waits(pickup)) == (3, 0, 0)
}

test "the wait for a copy that's on the way counts the days without one, but not those paused" {
  var library = Library(town([(atlas, north)]), policy(:float))
  library.borrow(bo, CopyId(0))
  library.reserve(ann, atlas, south)
  end_days(edit library, 2)
  library.pause(ann, atlas)
  end_days(edit library, 4)
  library.resume(ann, atlas)
  library.end_day()
  library.return_copy(CopyId(0), north)
  expect of_filled(library.waits(none)) == (1, 1, 3)
}

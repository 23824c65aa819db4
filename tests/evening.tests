// Expiry, the vans and the search at a day's end, as a caller sees them.

import /circulation/book { Leg, Step }
import /circulation/ids { CopyId }
import /circulation/waits { DaysWaited }
import /drift { Library }
import ./town {
  Departure, ann, atlas, atlases, bo, carry, cy, departures, east, end_days, north, places, policy,
  south, town,
}

test "a reserved copy rides the van for a day, waits its days, and then stays where it expired" {
  var library = Library(town([(atlas, north)]), policy(:float))
  library.reserve(ann, atlas, south)
  end_days(edit library, 5)
  leg = Leg { from: north, to: south }
  expect library.travels(CopyId(0)) == [
    Step { day: 0, place: :shelf(north) },
    Step { day: 0, place: :dock(leg) },
    Step { day: 0, place: :van(leg) },
    Step { day: 1, place: :hold_shelf(south) },
    Step { day: 3, place: :shelf(south) },
  ]

  expect library.day() == 5
  expect library.collect(ann, atlas) fails :not_reserved
}

test "an expired copy catches the same evening's van to the next reader" {
  var library = Library(town([(atlas, north)]), policy(:float))
  library.reserve(ann, atlas, north)
  library.reserve(bo, atlas, east)
  end_days(edit library, 3)
  expect places(library) == [:van(Leg { from: north, to: east })]
}

test "what doesn't fit in the van goes home on a later one" {
  var library = Library(town(atlases([3])), policy(:return_home, crate_size: 2))
  carry(edit library, [0, 1, 2], south)
  leg = Leg { from: south, to: north }
  library.end_day()
  expect places(library) == [:van(leg), :van(leg), :dock(leg)]
  library.end_day()
  expect places(library) == [:shelf(north), :shelf(north), :van(leg)]
}

fn copies_sent(library: Library) -> Int { library.crowding().sum(branch => branch.copies_sent) }

test "no van fetches a title that's on the pickup branch's shelf" {
  var library = Library(town(atlases([1, 1])), policy(:float))
  library.borrow(bo, CopyId(1))
  library.reserve(ann, atlas, north)
  library.return_copy(CopyId(1), south)
  expect places(library)[1] == :dock(Leg { from: south, to: north })
  library.end_day()
  expect library.travels(CopyId(0)).last() == Step { day: 0, place: :hold_shelf(north) }
  expect places(library)[1] == :shelf(south) and copies_sent(library) == 0
  expect library.collect(ann, atlas) == CopyId(0)
  expect library.waits(none).days?.longest == 0 and library.waits(none).canceled == 0
}

test "a copy that has left in a van isn't exchanged" {
  var library = Library(town(atlases([1, 1])), policy(:float))
  library.borrow(bo, CopyId(0))
  library.reserve(ann, atlas, north)
  library.end_day()
  expect places(library)[1] == :van(Leg { from: south, to: north })
  library.return_copy(CopyId(0), north)
  library.end_day()
  expect library.travels(CopyId(1)).last() == Step { day: 1, place: :hold_shelf(north) }
  expect places(library)[0] == :shelf(north)
}

test "a copy that one reader gives up can save an earlier reader's trip" {
  var library = Library(town([(atlas, north), (atlas, south), (atlas, east)]), policy(:float))
  for id in 1..=2 { library.borrow(cy, CopyId(id)) }
  library.reserve(ann, atlas, south)
  library.reserve(bo, atlas, north)
  library.return_copy(CopyId(2), east)
  library.return_copy(CopyId(1), south)
  library.end_day()
  expect library.collect(bo, atlas) == CopyId(0)
  expect library.collect(ann, atlas) == CopyId(1)
  expect places(library)[2] == :shelf(east) and copies_sent(library) == 0
}

test "an exchange doesn't go ahead of an older reservation that lacks a copy" {
  var library = Library(town(atlases([1, 1])), policy(:float))
  library.borrow(cy, CopyId(1))
  library.reserve(ann, atlas, north)
  library.pause(ann, atlas)
  library.reserve(bo, atlas, north)
  library.return_copy(CopyId(1), south)
  library.resume(ann, atlas)
  library.end_day()
  expect library.collect(ann, atlas) == CopyId(0)
  expect places(library)[1] == :van(Leg { from: south, to: north })
  library.end_day()
  expect library.collect(bo, atlas) == CopyId(1)
}

test "two readers don't swap the copies that are on each other's docks" {
  var library = Library(town(atlases([2])), policy(:float))
  for id in 0..2 { library.borrow(ann, CopyId(id)) }
  library.reserve(bo, atlas, north)
  library.reserve(cy, atlas, south)
  library.return_copy(CopyId(0), south)
  library.return_copy(CopyId(1), north)
  end_days(edit library, 2)
  expect departures(library)
    == [Departure { id: 0, day: 0, to: north }, Departure { id: 1, day: 0, to: south }]
  expect library.collect(bo, atlas) == CopyId(0) and library.collect(cy, atlas) == CopyId(1)
  expect library.waits(none).days
    == DaysWaited { mean: 1.0, median: 1, percentile_90: 1, longest: 1 }
}

test "the search doesn't spare a copy for a later reader who wants it where it is" {
  var library = Library(town(atlases([0, 1, 1])), policy(:float))
  library.reserve(ann, atlas, north)
  library.reserve(bo, atlas, south)
  end_days(edit library, 2)
  expect departures(library)
    == [Departure { id: 0, day: 0, to: north }, Departure { id: 1, day: 0, to: south }]
  expect library.collect(ann, atlas) == CopyId(0) and library.collect(bo, atlas) == CopyId(1)
  expect library.waits(none).days
    == DaysWaited { mean: 1.0, median: 1, percentile_90: 1, longest: 1 }
}

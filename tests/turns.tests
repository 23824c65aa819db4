// Which docked copy the van takes first, as a caller sees it.

import random
import /circulation/book { Leg, Step }
import /circulation/city { City, NewCopy, Routing }
import /circulation/ids { BorrowerId, BranchId, CopyId, TitleId }
import /drift { Library }
import ./town {
  ann, atlas, bo, carry, cy, departures, di, east, end_days, idle, north, novel, policy, south,
  town,
}

// The town with a copy of each of these titles at North, and one van that runs only weekly.
fn with_weekly_van(titles: [TitleId], branch: BranchId, weekday: Int) -> City {
  var city = town(titles.map(title => (title, north)))
  for day in 0..7 {
    city.branches[Int(branch)].timetable.no_van[day] = day != weekday
  }

  city
}

// The day on which a copy first left in a van, and where for.
fn first_left(library: Library, id: Int) -> (Int, BranchId)? {
  first = try departures(library).first_where(departure => departure.id == id)
  (first.day, first.to)
}

test "a copy on its way home keeps its turn when it's reserved for another branch" {
  var library = Library(with_weekly_van([atlas, novel], south, weekday: 3), policy(:return_home))
  for id in 0..2 { library.borrow(ann, CopyId(id)) }
  library.return_copy(CopyId(1), south)
  end_days(edit library, 2)
  library.reserve(bo, novel, east)
  library.reserve(cy, atlas, east)
  library.return_copy(CopyId(0), south)
  end_days(edit library, 10)
  expect first_left(library, 1) == (3, east) and first_left(library, 0) == (10, east)
  expect library.travels(CopyId(1))[2..5] == [
    Step { day: 0, place: :dock(Leg { from: south, to: north }) },
    Step { day: 2, place: :dock(Leg { from: south, to: east }) },
    Step { day: 3, place: :van(Leg { from: south, to: east }) },
  ]
}

test "a copy keeps its turn when pauses leave it bound for the same branch as before" {
  var library = Library(with_weekly_van([atlas, novel], north, weekday: 3), policy(:float))
  for (reader, pickup) in [(ann, south), (bo, east), (cy, south)] {
    library.reserve(reader, atlas, pickup)
  }

  library.end_day()
  library.reserve(di, novel, south)
  library.end_day()
  for reader in [ann, bo] { library.pause(reader, atlas) }
  end_days(edit library, 10)
  expect first_left(library, 0) == (3, south) and first_left(library, 1) == (10, south)
}

test "the search takes the copy that has been longest on the dock, whoever it was for" {
  var library = Library(with_weekly_van([atlas, atlas], south, weekday: 3), policy(:return_home))
  for id in 0..2 { library.borrow(ann, CopyId(id)) }
  library.return_copy(CopyId(1), south)
  library.reserve(bo, atlas, east)
  end_days(edit library, 2)
  library.cancel(bo, atlas)
  library.return_copy(CopyId(0), south)
  library.reserve(cy, atlas, east)
  end_days(edit library, 3)
  expect first_left(library, 1) == (3, east) and library.collect(cy, atlas) == CopyId(1)
}

test "a copy keeps its turn to go home when its reader is given another" {
  var city = with_weekly_van([atlas, novel], south, weekday: 3)
  city.copies.push(NewCopy { title: atlas, home: east })
  var library = Library(city, policy(:return_home))
  for id in 0..3 { library.borrow(ann, CopyId(id)) }
  library.return_copy(CopyId(0), south)
  library.end_day()
  library.return_copy(CopyId(1), south)
  library.reserve(bo, atlas, east)
  library.end_day()
  library.return_copy(CopyId(2), east)
  end_days(edit library, 10)
  expect first_left(library, 0) == (3, north) and first_left(library, 1) == (10, north)
}

test "a copy that's borrowed from the dock and returned there goes to the back" {
  var library = Library(with_weekly_van([atlas, atlas], south, weekday: 3), policy(:return_home))
  for id in 0..2 { library.borrow(ann, CopyId(id)) }
  for id in 0..2 {
    library.return_copy(CopyId(id), south)
    library.end_day()
  }

  library.borrow(bo, CopyId(0))
  library.return_copy(CopyId(0), south)
  end_days(edit library, 10)
  expect first_left(library, 1) == (3, north) and first_left(library, 0) == (10, north)
}

test "unreserved copies that came on the same day go home by title, and then by copy number" {
  var library =
    Library(town([(novel, north), (atlas, north), (atlas, north)]), policy(:return_home))
  carry(edit library, [0, 2, 1], south)
  end_days(edit library, 3)
  expect departures(library).map(departure => (departure.id, departure.day))
    == [(0, 2), (1, 0), (2, 1)]
}

test "of two copies that came on the same day, the van takes the one for the reader who's ahead" {
  var library = Library(with_weekly_van([atlas, atlas], south, weekday: 0), policy(:float))
  for id in 0..2 { library.borrow(ann, CopyId(id)) }
  library.reserve(bo, atlas, east)
  end_days(edit library, 7)
  library.reserve(cy, atlas, east)
  for id in [1, 0] { library.return_copy(CopyId(id), south) }
  end_days(edit library, 2)
  expect first_left(library, 1) == (7, east)
  expect library.collect(bo, atlas) == CopyId(1) and library.waits(none).days?.longest == 8
  end_days(edit library, 6)
  expect first_left(library, 0) == (14, east)
}

test "reserved copies that came on the same day leave by title, and then by place in line" (
  seed: u64,
  routing: Routing,
) {
  var rng = random.new(seed)
  titles = List.filled_by(rng.between(2, 8), _ => TitleId(rng.below(2)))
  city = City {
    ..with_weekly_van(titles, north, weekday: 0),
    borrowers: List.filled(titles.size, idle),
  }

  var library = Library(city, policy(routing))

  // There's a reader for each copy, and neither their numbers nor the copies' follow the line.
  var line = List.filled_by(titles.size, id => id), returns = copy line
  rng.shuffle(edit line)
  rng.shuffle(edit returns)
  for id in returns { library.borrow(ann, CopyId(id)) }
  for reader in line {
    pickup = if rng.chance(0.5) { north } else { east }
    library.reserve(BorrowerId(reader), titles[reader], pickup)
  }

  // Those who pause miss the first copy, but keep their places. The last in each line doesn't, so
  // that no copy goes to South's shelves.
  paused = line.filter(reader => {
    line.last_where(other => titles[other] == titles[reader]) != reader and rng.chance(0.3)
  })

  for reader in paused { library.pause(BorrowerId(reader), titles[reader]) }
  library.return_copy(CopyId(returns[0]), south)
  for reader in paused { library.resume(BorrowerId(reader), titles[reader]) }
  for id in returns[1..] { library.return_copy(CopyId(id), south) }

  // South's van takes one copy a night, so one is ready each day. If a copy left out of turn, the
  // reader whose turn it was would be refused with `not_ready`.
  library.end_day()
  for reader in line.sorted_by(reader => Int(titles[reader])) {
    library.end_day()
    expect library.collect(BorrowerId(reader), titles[reader]) succeeds
  }
}

// Which docked copy the van takes first, as a caller sees it.

import random
import /circulation/book { Leg, Step }
import /circulation/city { Borrower, Branch, City, NewCopy, Policy, Routing }
import /circulation/ids { BorrowerId, BranchId, CopyId, TitleId }
import /drift { Library }

const north = BranchId(0)
const south = BranchId(1)
const east = BranchId(2)
const ann = BorrowerId(0)
const bo = BorrowerId(1)
const cy = BorrowerId(2)
const di = BorrowerId(3)
const atlas = TitleId(0)
const novel = TitleId(1)
const idle = Borrower { branch: north, other_branch: north, loan_days: 99 }

// Three branches, and a copy of each of these titles at North. One branch's van runs only weekly.
fn town(titles: [TitleId], weekly: BranchId, weekday: Int) -> City {
  var branches = List.filled(3, Branch { shelf_space: 10, van_crates: 1 })
  for day in 0..7 { branches[Int(weekly)].timetable.no_van[day] = day != weekday }
  copies = titles.map(title => NewCopy { title, home: north })
  City { branches, popularity: [1, 1], copies, borrowers: List.filled(4, idle) }
}

// A van takes one copy at a time.
fn open(city: City, routing: Routing) -> Library {
  Library(city, Policy { routing, hold_days: 2, crate_size: 1, fill_percent: 100 })
}

fn end_days(edit library: Library, days: Size) {
  for _ in 0..days { library.end_day() }
}

// The day on which a copy first left in a van, and where for.
fn departure(library: Library, id: Int) -> (Int, BranchId)? {
  library.travels(CopyId(id))
    .filter_map(step => {
      if step.place is :van(leg) { (step.day, leg.to) } else { none }
    })
    .first()
}

test "a copy on its way home keeps its turn when it's reserved for another branch" {
  var library = open(town([atlas, novel], south, weekday: 3), :return_home)
  for id in 0..2 { library.borrow(ann, CopyId(id)) }
  library.return_copy(CopyId(1), south)
  end_days(edit library, 2)
  library.reserve(bo, novel, east)
  library.reserve(cy, atlas, east)
  library.return_copy(CopyId(0), south)
  end_days(edit library, 10)
  expect departure(library, 1) == (3, east) and departure(library, 0) == (10, east)
  expect library.travels(CopyId(1))[2..5] == [
    Step { day: 0, place: :dock(Leg { from: south, to: north }) },
    Step { day: 2, place: :dock(Leg { from: south, to: east }) },
    Step { day: 3, place: :van(Leg { from: south, to: east }) },
  ]
}

test "a copy keeps its turn when pauses leave it bound for the same branch as before" {
  var library = open(town([atlas, novel], north, weekday: 3), :float)
  for (reader, pickup) in [(ann, south), (bo, east), (cy, south)] {
    library.reserve(reader, atlas, pickup)
  }

  library.end_day()
  library.reserve(di, novel, south)
  library.end_day()
  for reader in [ann, bo] { library.pause(reader, atlas) }
  end_days(edit library, 10)
  expect departure(library, 0) == (3, south) and departure(library, 1) == (10, south)
}

test "the search takes the copy that has been longest on the dock, whoever it was for" {
  var library = open(town([atlas, atlas], south, weekday: 3), :return_home)
  for id in 0..2 { library.borrow(ann, CopyId(id)) }
  library.return_copy(CopyId(1), south)
  library.reserve(bo, atlas, east)
  end_days(edit library, 2)
  library.cancel(bo, atlas)
  library.return_copy(CopyId(0), south)
  library.reserve(cy, atlas, east)
  end_days(edit library, 3)
  expect departure(library, 1) == (3, east) and library.collect(cy, atlas) == CopyId(1)
}

test "a copy keeps its turn to go home when its reader is given another" {
  var city = town([atlas, novel], south, weekday: 3)
  city.copies.push(NewCopy { title: atlas, home: east })
  var library = open(city, :return_home)
  for id in 0..3 { library.borrow(ann, CopyId(id)) }
  library.return_copy(CopyId(0), south)
  library.end_day()
  library.return_copy(CopyId(1), south)
  library.reserve(bo, atlas, east)
  library.end_day()
  library.return_copy(CopyId(2), east)
  end_days(edit library, 10)
  expect departure(library, 0) == (3, north) and departure(library, 1) == (10, north)
}

test "of two copies that came on the same day, the van takes the one for the reader who's ahead" {
  var library = open(town([atlas, atlas], south, weekday: 0), :float)
  for id in 0..2 { library.borrow(ann, CopyId(id)) }
  library.reserve(bo, atlas, east)
  end_days(edit library, 7)
  library.reserve(cy, atlas, east)
  for id in [1, 0] { library.return_copy(CopyId(id), south) }
  end_days(edit library, 2)
  expect departure(library, 1) == (7, east)
  expect library.collect(bo, atlas) == CopyId(1) and library.waits(none).days?.longest == 8
  end_days(edit library, 6)
  expect departure(library, 0) == (14, east)
}

test "reserved copies that came on the same day leave by title, and then by place in line" (
  seed: u64,
  routing: Routing,
) {
  var rng = random.new(seed)
  titles = List.filled_by(rng.between(2, 8), _ => TitleId(rng.below(2)))
  city = City { ..town(titles, north, weekday: 0), borrowers: List.filled(titles.size, idle) }
  var library = open(city, routing)

  // There's a reader for each copy, and neither their numbers nor the copies' follow the line.
  var line = List.filled_by(titles.size, id => id), returns = copy line
  rng.shuffle(edit line)
  rng.shuffle(edit returns)
  for id in returns { library.borrow(ann, CopyId(id)) }
  for reader in line {
    pickup = if rng.chance(0.5) { north } else { east }
    library.reserve(BorrowerId(reader), titles[reader], pickup)
  }

  // Those who pause miss the first copy, but keep their places. The last in each line doesn't, so
  // that no copy goes to South's shelves.
  paused = line.filter(reader => {
    line.last_where(other => titles[other] == titles[reader]) != reader and rng.chance(0.3)
  })

  for reader in paused { library.pause(BorrowerId(reader), titles[reader]) }
  library.return_copy(CopyId(returns[0]), south)
  for reader in paused { library.resume(BorrowerId(reader), titles[reader]) }
  for id in returns[1..] { library.return_copy(CopyId(id), south) }

  // South's van takes one copy a night, so one is ready each day.
  library.end_day()
  for reader in line.sorted_by(reader => Int(titles[reader])) {
    library.end_day()
    _ = library.collect(BorrowerId(reader), titles[reader])
  }
}

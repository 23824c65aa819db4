// The checks of the made-up borrowers that have to look inside a Library, at its lines or at their
// plans. The tests that use it as a caller would are in tests/.

import ./circulation/book { Place }
import ./circulation/city { Borrower, Routing }
import ./circulation/crowd { Whereabouts }
import ./tests/random_weeks { draw_timetables }
import ./tests/town {
  ann, atlas, bo, busy_town, east, idle, north, policy, simulate_days, south, town,
}

test "a borrower who leaves town gives up a copy that was set aside, and keeps their place" {
  traveler = Borrower { ..idle, collect_chance: 1.0, trip_chance: 1.0, trip_days: 2 }
  var library =
    Library(City { ..town([(atlas, north)]), borrowers: [traveler, idle] }, policy(:float))

  // Ann's copy is on the hold shelf, or else in the van.
  library.reserve(ann, atlas, each(north, south))
  library.reserve(bo, atlas, north)
  library.end_day()
  simulate_days(edit library, 1)
  expect library.titles[0].line.map(reservation => reservation.status) == [:paused(1), :filled(0)]
  simulate_days(edit library, 2)
  expect library.titles[0].position_of(ann) == 0 and library.waits(none).paused == 0
}

fn busy_town_with_timetables(seed: u64) -> City {
  var city = busy_town(), rng = random.new(seed)
  draw_timetables(edit city, edit rng)
  city
}

// Who is about to be out of town today, and who is about to visit.
fn Library.plans(self) -> (List<Whereabouts>, List<Visit>) {
  var crowd = copy @crowd
  visits = crowd.plan_day()
  (crowd.whereabouts, visits)
}

test "a seed gives the same trips, visits and wanted titles under every policy and timetable" (
  seed: u64,
  any_policy: Policy,
) {
  var library = Library(each(busy_town(), busy_town_with_timetables(seed)), any_policy, seed)
  var other = Library(busy_town(), policy(each(Routing.all), crate_size: 2), seed)

  // Nor does what the caller does at the desk change them.
  other.reserve(ann, atlas, east)
  other.borrow(bo, CopyId(1))
  for _ in 0..20 {
    expect library.plans() == other.plans()
    library.simulate_day()
    other.simulate_day()
  }
}

test "another seed gives other plans" {
  expect Library(busy_town(), policy(:float), 1).plans()
    != Library(busy_town(), policy(:float), 2).plans()
}

fn Library.reservations_of(self, borrower: BorrowerId) -> List<(Size, Status)> {
  List.filled_by(@titles.size, title => title).filter_map(title => {
    (title, @titles[title].line[try @titles[title].position_of(borrower)].status)
  })
}

// How many copies someone has borrowed today from these places.
fn Library.taken_today(self, borrower: BorrowerId, from: fn(Place) -> Bool) -> Int {
  @titles.sum(
    title => title.books.count(book => @taken_from(book, borrower) is some(place) and from(place))
  )
}

fn Library.took_on_visit(self, borrower: BorrowerId, title: Size) -> Bool {
  @titles[title].books.any(book => @taken_from(book, borrower) is some(:shelf(_) | :dock(_)))
}

// It's none unless they borrowed this copy today.
fn Library.taken_from(self, book: Book, borrower: BorrowerId) -> Place? {
  [.., before, now] = book.travels() else return none
  if now == Step { day: @today, place: :loan(borrower) } { before.place } else { none }
}

// Whether their branch's shelves have nothing but copies that later visitors' loans have freed.
fn Library.was_bare_for(self, borrower: BorrowerId, visits: [Visit], morning: Library) -> Bool {
  turn = visits.find_where(visit => visit.borrower == borrower) else return false
  for at, title in @titles {
    left = title.books.filter(book => book.place == :shelf(@crowd.borrowers[Int(borrower)].branch))
    freed = visits[turn + 1..].count(visit => {
      morning.titles[at].position_of(visit.borrower) is not none
        and @took_on_visit(visit.borrower, at)
    })

    if left.size > freed or left.any(book => book.since < @today) { return false }
  }

  true
}

// Whether an unreserved copy has been on this branch's shelves or dock since the morning.
fn Library.was_free_all_day(self, title: Size, branch: BranchId, morning: Library) -> Bool {
  @titles[title].books.any(book => {
    book.hold is none and book.place.branch() == branch and morning.titles[title].books.has(book)
  })
}

test "each day, every borrower does just what their habits and plans allow" (
  seed: u64,
  routing: Routing,
) {
  city = each(busy_town(), busy_town_with_timetables(seed))
  var library = Library(city, policy(routing, crate_size: 2), seed)
  for _ in 0..40 {
    morning = copy library
    (whereabouts, visits) = library.plans()
    library.act_out_day()
    for id, habits in library.crowd.borrowers {
      borrower = BorrowerId(id)
      is_away = whereabouts[id] is :away(_)
      is_closed = city.branches[Int(habits.branch)].timetable.closed[morning.today % 7]
      (had, has) = (morning.reservations_of(borrower), library.reservations_of(borrower))
      expect has.all(((_, status)) => (status is :paused(_)) == is_away)

      // A visit to an open branch brings one copy or one reservation, unless the shelves are bare.
      collected = library.taken_today(borrower, place => place is :hold_shelf(_))
      ended = had.count(((title, _)) => {
        library.titles[title].books.any(book => library.taken_from(book, borrower) is not none)
      })

      reserved = has.size - (had.size - ended)
      expect not has.any(((title, _)) => library.took_on_visit(borrower, title))
      borrowed = library.taken_today(borrower, place => place is :shelf(_) | :dock(_))
      visit_count = visits.count(visit => visit.borrower == borrower and not is_closed)
      expect borrowed + reserved == visit_count
        or (borrowed + reserved == 0 and library.was_bare_for(borrower, visits, morning))
      expect not (is_away or is_closed) or collected == 0

      // It's from their own branch, and only from the dock if they came for it.
      wanted = visits.first_where(visit => visit.borrower == borrower)?.wanted
      for at, title in library.titles {
        for place in title.books.filter_map(book => library.taken_from(book, borrower)) {
          expect place is :hold_shelf(_) or place.branch() == habits.branch
          if place is :dock(_) { expect wanted == TitleId(at) }
        }
      }

      // Unless they had reserved it, they don't go without a title that was free there all day.
      if wanted is some(title) and not is_closed and not had.any(((at, _)) => at == Int(title)) {
        expect library.took_on_visit(borrower, Int(title))
          or not library.was_free_all_day(Int(title), habits.branch, morning)
      }

      // A copy comes back on the first day that it's due and its borrower is in town.
      for at, title in morning.titles {
        for slot, book in title.books {
          if book.place != :loan(borrower) { continue }
          is_due = morning.today - book.since >= habits.loan_days
          expect (library.titles[at].books[slot] != book) == (is_due and not is_away)
        }
      }
    }

    library.end_day()
  }
}

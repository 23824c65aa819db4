// The checks of the made-up borrowers that have to look inside a Library, at its lines or at their
// plans. The tests that use it as a caller would are in tests/.

import ./circulation/book { Place }
import ./circulation/city { Borrower, Routing }
import ./circulation/crowd { Whereabouts }
import ./tests/random_weeks { draw_timetables }
import ./tests/town {
  ann, atlas, bo, busy_town, east, idle, north, policy, simulate_days, south, town,
}

test "a borrower who leaves town gives up a copy that was set aside, and keeps their place" {
  traveler = Borrower { ..idle, collect_chance: 1.0, trip_chance: 1.0, trip_days: 2 }
  var library =
    Library(City { ..town([(atlas, north)]), borrowers: [traveler, idle] }, policy(:float))

  // Ann's copy is on the hold shelf, or else in the van.
  library.reserve(ann, atlas, each(north, south))
  library.reserve(bo, atlas, north)
  library.end_day()
  simulate_days(edit library, 1)
  expect library.titles[0].line.map(reservation => reservation.status) == [:paused(1), :filled(0)]
  simulate_days(edit library, 2)
  expect library.titles[0].position_of(ann) == 0 and library.waits(none).paused == 0
}

fn busy_town_with_timetables(seed: u64) -> City {
  var city = busy_town(), rng = random.new(seed)
  draw_timetables(edit city, edit rng)
  city
}

// Who is about to be out of town today, and who is about to visit.
fn Library.plans(self) -> (List<Whereabouts>, List<Visit>) {
  var crowd = copy @crowd
  visits = crowd.plan_day()
  (crowd.whereabouts, visits)
}

test "a seed gives the same trips, visits and wanted titles under every policy and timetable" (
  seed: u64,
  any_policy: Policy,
) {
  var library = Library(each(busy_town(), busy_town_with_timetables(seed)), any_policy, seed)
  var other = Library(busy_town(), policy(each(Routing.all), crate_size: 2), seed)

  // Nor does what the caller does at the desk change them.
  other.reserve(ann, atlas, east)
  other.borrow(bo, CopyId(1))
  for _ in 0..20 {
    expect library.plans() == other.plans()
    library.simulate_day()
    other.simulate_day()
  }
}

test "another seed gives other plans" {
  expect Library(busy_town(), policy(:float), 1).plans()
    != Library(busy_town(), policy(:float), 2).plans()
}

fn Library.reservations_of(self, borrower: BorrowerId) -> List<(Size, Status)> {
  List.filled_by(@titles.size, title => title).filter_map(title => {
    (title, @titles[title].line[try @titles[title].position_of(borrower)].status)
  })
}

// How many copies someone has borrowed today from these places.
fn Library.taken_today(self, borrower: BorrowerId, from: fn(Place) -> Bool) -> Int {
  @titles.sum(
    title => title.books.count(book => @taken_from(book, borrower) is some(place) and from(place))
  )
}

fn Library.took_on_visit(self, borrower: BorrowerId, title: Size) -> Bool {
  @titles[title].books.any(book => @taken_from(book, borrower) is some(:shelf(_) | :dock(_)))
}

// It's none unless they borrowed this copy today.
fn Library.taken_from(self, book: Book, borrower: BorrowerId) -> Place? {
  [.., before, now] = book.travels() else return none
  if now == Step { day: @today, place: :loan(borrower) } { before.place } else { none }
}

// Whether their branch's shelves have nothing but copies that later visitors' loans have freed.
fn Library.was_bare_for(self, borrower: BorrowerId, visits: [Visit], morning: Library) -> Bool {
  turn = visits.find_where(visit => visit.borrower == borrower) else return false
  for at, title in @titles {
    left = title.books.filter(book => book.place == :shelf(@crowd.borrowers[Int(borrower)].branch))
    freed = visits[turn + 1..].count(visit => {
      morning.titles[at].position_of(visit.borrower) is not none
        and @took_on_visit(visit.borrower, at)
    })

    if left.size > freed or left.any(book => book.since < @today) { return false }
  }

  true
}

// Whether an unreserved copy has been on this branch's shelves or dock since the morning.
fn Library.was_free_all_day(self, title: Size, branch: BranchId, morning: Library) -> Bool {
  @titles[title].books.any(book => {
    book.hold is none and book.place.branch() == branch and morning.titles[title].books.has(book)
  })
}

// One borrower's day, with the library as it opened and as it closed, before the evening's work.
data BorrowerDay {
  borrower: BorrowerId,
  habits: Borrower,
  is_away: Bool,
  // Whether their own branch is closed.
  is_closed: Bool,
  // Everyone's planned visits, in order.
  visits: [Visit],
  morning: read Library,
  closing: read Library,
}

// The title that they planned to come in for.
fn BorrowerDay.wanted(self) -> TitleId? {
  @visits.first_where(visit => visit.borrower == @borrower)?.wanted
}

// Checks each borrower on each of 40 days in the busy town, with and without timetables.
fn check_each_day(seed: u64, routing: Routing, check: fn(BorrowerDay)) {
  city = each(busy_town(), busy_town_with_timetables(seed))
  var library = Library(city, policy(routing, crate_size: 2), seed)
  for _ in 0..40 {
    morning = copy library
    (whereabouts, visits) = library.plans()
    library.act_out_day()
    for id, habits in city.borrowers {
      check(BorrowerDay {
        borrower: BorrowerId(id),
        habits,
        is_away: whereabouts[id] is :away(_),
        is_closed: city.branches[Int(habits.branch)].timetable.closed[morning.today % 7],
        visits,
        morning,
        closing: library,
      })
    }

    library.end_day()
  }
}

test "a borrower's reservations are paused just while they're away" (seed: u64, routing: Routing) {
  check_each_day(seed, routing, day => {
    for (_, status) in day.closing.reservations_of(day.borrower) {
      expect (status is :paused(_)) == day.is_away
    }
  })
}

test "a visit to an open branch brings one copy or one reservation, unless the shelves are bare" (
  seed: u64,
  routing: Routing,
) {
  check_each_day(seed, routing, day => {
    BorrowerDay { borrower, visits, morning, closing, .. } = day
    (had, has) = (morning.reservations_of(borrower), closing.reservations_of(borrower))
    ended = had.count(((title, _)) => {
      closing.titles[title].books.any(book => closing.taken_from(book, borrower) is not none)
    })

    reserved = has.size - (had.size - ended)
    borrowed = closing.taken_today(borrower, place => place is :shelf(_) | :dock(_))
    visit_count = visits.count(visit => visit.borrower == borrower and not day.is_closed)
    expect borrowed + reserved == visit_count
      or (borrowed + reserved == 0 and closing.was_bare_for(borrower, visits, morning))
  })
}

test "a visitor is left with no reservation for a title that they took" (
  seed: u64,
  routing: Routing,
) {
  check_each_day(seed, routing, day => {
    for (title, _) in day.closing.reservations_of(day.borrower) {
      expect not day.closing.took_on_visit(day.borrower, title)
    }
  })
}

test "a borrower collects nothing while they're away or their branch is closed" (
  seed: u64,
  routing: Routing,
) {
  check_each_day(seed, routing, day => {
    collected = day.closing.taken_today(day.borrower, place => place is :hold_shelf(_))
    expect not (day.is_away or day.is_closed) or collected == 0
  })
}

test "a visitor borrows at their own branch, and only from its dock if they came for that title" (
  seed: u64,
  routing: Routing,
) {
  check_each_day(seed, routing, day => {
    for at, title in day.closing.titles {
      for place in title.books.filter_map(book => day.closing.taken_from(book, day.borrower)) {
        expect place is :hold_shelf(_) or place.branch() == day.habits.branch
        if place is :dock(_) { expect day.wanted() == TitleId(at) }
      }
    }
  })
}

test "unless they had reserved it, a visitor gets their title if it was free there all day" (
  seed: u64,
  routing: Routing,
) {
  check_each_day(seed, routing, day => {
    title = Int(day.wanted() else return)
    had_reserved = day.morning.reservations_of(day.borrower).any(((at, _)) => at == title)
    if day.is_closed or had_reserved { return }
    expect day.closing.took_on_visit(day.borrower, title)
      or not day.closing.was_free_all_day(title, day.habits.branch, day.morning)
  })
}

test "a copy comes back on the first day that it's due and its borrower is in town" (
  seed: u64,
  routing: Routing,
) {
  check_each_day(seed, routing, day => {
    for at, title in day.morning.titles {
      for slot, book in title.books {
        if book.place != :loan(day.borrower) { continue }
        is_due = day.morning.today - book.since >= day.habits.loan_days
        expect (day.closing.titles[at].books[slot] != book) == (is_due and not day.is_away)
      }
    }
  })
}

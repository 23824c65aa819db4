import ./circulation/book { Place }
import ./circulation/city { Borrower, NewCopy, Routing }
import ./circulation/crowd { Whereabouts }
import ./tests/random_weeks { draw_timetables }
import ./tests/town { busy_town }

const north = BranchId(0)
const south = BranchId(1)
const east = BranchId(2)
const ann = BorrowerId(0)
const bo = BorrowerId(1)
const atlas = TitleId(0)
const novel = TitleId(1)
const floating = Policy { routing: :float, hold_days: 2, crate_size: 2, fill_percent: 100 }

// Three branches, each with room for four copies and a van of one crate.
fn town(copies: [(TitleId, BranchId)]) -> City {
  City {
    branches: List.filled(3, Branch { shelf_space: 4, van_crates: 1 }),
    popularity: [1, 0],
    copies: copies.map(((title, home)) => NewCopy { title, home }),
    borrowers: List.filled(5, Borrower { branch: north, other_branch: south, loan_days: 3 }),
  }
}

fn Library.places(self) -> List<Place> {
  @listings.map(listing => @titles[listing.title].books[listing.slot].place)
}

fn Library.end_days(edit self, days: Size) {
  for _ in 0..days { @end_day() }
}

fn Library.shelf_counts(self) -> List<Int> { @crowding().map(branch => branch.on_shelf) }

fn Library.simulate(edit self, days: Size) {
  for _ in 0..days { @simulate_day() }
}

const commuter = Borrower {
  branch: north,
  other_branch: south,
  other_branch_chance: 1.0,
  visit_chance: 1.0,
  collect_chance: 1.0,
  loan_days: 3,
}

test "a commuter carries a branch's copies away, the wanted title first" {
  city = City { ..town([(novel, north), (novel, north), (atlas, north)]), borrowers: [commuter] }
  var library = Library(city, floating)
  library.simulate(1)
  expect library.places() == [:shelf(north), :shelf(north), :loan(ann)]
  library.simulate(5)
  expect library.crowding().map(branch => branch.nightly)[..2]
    == [[2, 1, 0, 0, 0, 0], [0, 0, 0, 1, 2, 3]]
}

test "a borrower reserves a title that's at another branch, and collects it" {
  city = City { ..town([(atlas, east)]), borrowers: [Borrower { ..commuter, reserve_chance: 1.0 }] }
  var library = Library(city, floating)
  library.simulate(3)
  expect library.travels(CopyId(0))[3..]
    == [Step { day: 1, place: :hold_shelf(north) }, Step { day: 2, place: :loan(ann) }]
}

test "a trip pauses a borrower's reservations, and puts off their returns" {
  traveler = Borrower { ..commuter, visit_chance: 0.0, trip_chance: 1.0, trip_days: 5 }
  var library =
    Library(City { ..town([(atlas, north), (novel, north)]), borrowers: [traveler] }, floating)
  library.borrow(ann, CopyId(1))
  library.reserve(ann, atlas, north)
  library.simulate(5)
  expect library.waits(none).paused == 1 and library.places() == [:shelf(north), :loan(ann)]
  library.simulate(1)
  expect library.places() == [:hold_shelf(north), :shelf(south)]
}

test "whatever the habits, every copy is counted once and a seed repeats" (
  habits: List<Borrower>,
  routing: Routing,
  seed: u64,
) {
  var city = town(List.filled_by(12, id => (TitleId(id % 2), BranchId(id % 3))))
  city.popularity = [3, 1, 1]
  city.borrowers = habits.map(borrower => Borrower {
    ..borrower,
    branch: BranchId(Int(borrower.branch).floor_mod(3)),
    other_branch: BranchId(Int(borrower.other_branch).floor_mod(3)),
  })

  policy = Policy { ..floating, routing }
  var library = Library(city, policy, seed), again = Library(city, policy, seed)
  for day in 0..30 {
    library.simulate_day()
    branches = library.crowding()
    indoors = branches.sum(branch => branch.nightly[day] + branch.on_hold_shelf + branch.on_dock)
    expect indoors + library.places().count(place => place is :van(_) | :loan(_)) == 12
  }

  again.simulate(30)
  for id in 0..12 {
    expect again.travels(CopyId(id)) == library.travels(CopyId(id))
  }
}

fn busy_town_with_timetables(seed: u64) -> City {
  var city = busy_town(), rng = random.new(seed)
  draw_timetables(edit city, edit rng)
  city
}

// Who is about to be out of town today, and who is about to visit.
fn Library.plans(self) -> (List<Whereabouts>, List<Visit>) {
  var crowd = copy @crowd
  visits = crowd.plan_day()
  (crowd.whereabouts, visits)
}

test "a seed gives the same trips, visits and wanted titles under every policy and timetable" (
  seed: u64,
  policy: Policy,
) {
  var library = Library(each(busy_town(), busy_town_with_timetables(seed)), policy, seed)
  var other = Library(busy_town(), Policy { ..floating, routing: each(Routing.all) }, seed)

  // Nor does what the caller does at the desk change them.
  other.reserve(ann, atlas, east)
  other.borrow(bo, CopyId(1))
  for _ in 0..20 {
    expect library.plans() == other.plans()
    library.simulate_day()
    other.simulate_day()
  }
}

test "another seed gives other plans" {
  expect Library(busy_town(), floating, 1).plans() != Library(busy_town(), floating, 2).plans()
}

test "a visitor who reserves a title takes no other copy until their next visit" {
  keen = Borrower { ..commuter, reserve_chance: 1.0 }
  var library =
    Library(City { ..town([(atlas, east), (novel, north)]), borrowers: [keen] }, floating)
  library.simulate(1)
  expect library.waits(north).filled == 1 and library.places()[1] == :shelf(north)
  library.simulate(1)
  expect library.places() == [:hold_shelf(north), :loan(ann)]
}

test "a visitor who can't have their title, or wants none, takes any copy" {
  var city = City { ..town([(novel, north), (TitleId(2), east)]), borrowers: [commuter] }
  (city.popularity, city.borrowers[0].reserve_chance) =
    each(([0, 0, 0], 1.0), ([1, 0, 0], 1.0), ([0, 0, 1], 0.0))
  var library = Library(city, floating)
  library.simulate(1)
  expect library.places() == [:loan(ann), :shelf(east)]
}

test "a browser looks past the copies that were taken earlier that day" (seed: u64) {
  copies = List.filled(4, (atlas, north)) + [(novel, north)]
  city = City { ..town(copies), borrowers: List.filled(5, commuter) }
  var library = Library(city, floating, seed)
  library.simulate(1)
  expect library.places().all(place => place is :loan(_))
}

test "a browser who picks a title that they've reserved frees its copy for later visitors" (
  seed: u64,
) {
  browser = Borrower { ..commuter, collect_chance: 0.0 }
  city = City { ..town(List.filled(3, (atlas, north))), borrowers: [browser, browser] }
  var library = Library(city, floating, seed)
  for borrower in [ann, bo] { library.reserve(borrower, atlas, north) }
  library.end_day()

  // Whoever comes first takes the only copy that was on the open shelves this morning.
  library.simulate(1)
  expect library.places().has(:loan(ann)) and library.places().has(:loan(bo))
  expect library.waits(north).canceled == 2
}

test "a borrower who leaves town gives up a copy that was set aside, and keeps their place" {
  traveler = Borrower { ..commuter, visit_chance: 0.0, trip_chance: 1.0, trip_days: 2 }
  homebody = Borrower { ..commuter, visit_chance: 0.0, collect_chance: 0.0 }
  var library =
    Library(City { ..town([(atlas, north)]), borrowers: [traveler, homebody] }, floating)

  // Ann's copy is on the hold shelf, or else in the van.
  library.reserve(ann, atlas, each(north, south))
  library.reserve(bo, atlas, north)
  library.end_day()
  library.simulate(1)
  expect library.titles[0].line.map(reservation => reservation.status) == [:paused(1), :filled(0)]
  library.simulate(2)
  expect library.titles[0].position_of(ann) == 0 and library.waits(none).paused == 0
}

test "a copy that another's trip frees isn't collected until the next morning" {
  traveler = Borrower { ..commuter, visit_chance: 0.0, trip_chance: 1.0, trip_days: 9 }
  homebody = Borrower { ..commuter, visit_chance: 0.0 }
  var library =
    Library(City { ..town([(atlas, north)]), borrowers: [traveler, homebody] }, floating)
  for borrower in [ann, bo] { library.reserve(borrower, atlas, north) }
  library.end_day()
  library.simulate(2)
  expect library.travels(CopyId(0))[2..]
    == [Step { day: 1, place: :hold_shelf(north) }, Step { day: 2, place: :loan(bo) }]
}

test "collecting, returning elsewhere and browsing each follow their chance" {
  habits = Borrower {
    ..commuter,
    visit_chance: 0.0,
    collect_chance: 0.25,
    other_branch_chance: 0.75,
    loan_days: 1,
  }

  browser = Borrower { ..commuter, branch: east }
  copies = List.filled(2000, (atlas, north)) + List.filled(2000, (novel, east))
  borrowers = List.filled(1000, habits) + List.filled(1000, browser)
  var library = Library(City { ..town(copies), borrowers, popularity: [0, 0] }, floating)
  for id in 0..1000 {
    library.borrow(BorrowerId(id), CopyId(id))
    library.reserve(BorrowerId(id), atlas, north)
  }

  library.end_day()
  library.simulate(1)
  expect 200 < library.waits(none).collected < 300
  expect 700 < library.shelf_counts()[1] < 800
  expect 450 < library.places()[3000..].count(place => place is :loan(_)) < 550
}

test "whether a borrower collects follows the seed, and not whether they visit" {
  habits = Borrower { ..commuter, visit_chance: 0.5, collect_chance: 0.5 }
  city = City { ..town([(atlas, north), (novel, north)]), borrowers: [habits] }
  var outcomes = Map<List<Bool>, Int>()
  for seed in 0..800 {
    var library = Library(city, floating, u64(seed))
    library.reserve(ann, atlas, north)
    library.end_day()
    library.simulate(1)
    outcomes.increment(library.places().map(place => place is :loan(_)))
  }

  expect outcomes.size == 4 and outcomes.all((_, runs) => 150 < runs < 250)
}

test "a borrower who stays in town doesn't resume what the caller paused" {
  homebody = Borrower { ..commuter, visit_chance: 0.0 }
  var library = Library(City { ..town([(atlas, north)]), borrowers: [homebody] }, floating)
  library.reserve(ann, atlas, north)
  library.pause(ann, atlas)
  library.simulate(3)
  expect library.waits(none).paused == 1
}

test "a copy that's returned today is collected tomorrow at the earliest" {
  homebody = Borrower { ..commuter, visit_chance: 0.0, loan_days: 1 }
  city = City { ..town([(atlas, north)]), borrowers: [homebody, homebody] }
  var library = Library(city, floating)
  library.borrow(ann, CopyId(0))
  library.reserve(bo, atlas, south)
  library.simulate(3)
  expect library.travels(CopyId(0))[2..]
    == [Step { day: 1, place: :hold_shelf(south) }, Step { day: 2, place: :loan(bo) }]
}

fn Library.reservations_of(self, borrower: BorrowerId) -> List<(Size, Status)> {
  List.filled_by(@titles.size, title => title).filter_map(title => {
    (title, @titles[title].line[try @titles[title].position_of(borrower)].status)
  })
}

// How many copies someone has borrowed today from these places.
fn Library.taken_today(self, borrower: BorrowerId, from: fn(Place) -> Bool) -> Int {
  @titles.sum(
    title => title.books.count(book => @taken_from(book, borrower) is some(place) and from(place))
  )
}

fn Library.took_on_visit(self, borrower: BorrowerId, title: Size) -> Bool {
  @titles[title].books.any(book => @taken_from(book, borrower) is some(:shelf(_) | :dock(_)))
}

// It's none unless they borrowed this copy today.
fn Library.taken_from(self, book: Book, borrower: BorrowerId) -> Place? {
  [.., before, now] = book.travels() else return none
  if now == Step { day: @today, place: :loan(borrower) } { before.place } else { none }
}

// Whether their branch's shelves have nothing but copies that later visitors' loans have freed.
fn Library.was_bare_for(self, borrower: BorrowerId, visits: [Visit], morning: Library) -> Bool {
  turn = visits.find_where(visit => visit.borrower == borrower) else return false
  for at, title in @titles {
    left = title.books.filter(book => book.place == :shelf(@crowd.borrowers[Int(borrower)].branch))
    freed = visits[turn + 1..].count(visit => {
      morning.titles[at].position_of(visit.borrower) is not none
        and @took_on_visit(visit.borrower, at)
    })

    if left.size > freed or left.any(book => book.since < @today) { return false }
  }

  true
}

// Whether an unreserved copy has been on this branch's shelves or dock since the morning.
fn Library.was_free_all_day(self, title: Size, branch: BranchId, morning: Library) -> Bool {
  @titles[title].books.any(book => {
    book.hold is none and book.place.branch() == branch and morning.titles[title].books.has(book)
  })
}

test "each day, every borrower does just what their habits and plans allow" (
  seed: u64,
  routing: Routing,
) {
  city = each(busy_town(), busy_town_with_timetables(seed))
  var library = Library(city, Policy { ..floating, routing }, seed)
  for _ in 0..40 {
    morning = copy library
    (whereabouts, visits) = library.plans()
    library.act_out_day()
    for id, habits in library.crowd.borrowers {
      borrower = BorrowerId(id)
      is_away = whereabouts[id] is :away(_)
      is_closed = city.branches[Int(habits.branch)].timetable.closed[morning.today % 7]
      (had, has) = (morning.reservations_of(borrower), library.reservations_of(borrower))
      expect has.all(((_, status)) => (status is :paused(_)) == is_away)

      // A visit to an open branch brings one copy or one reservation, unless the shelves are bare.
      collected = library.taken_today(borrower, place => place is :hold_shelf(_))
      ended = had.count(((title, _)) => {
        library.titles[title].books.any(book => library.taken_from(book, borrower) is not none)
      })

      reserved = has.size - (had.size - ended)
      expect not has.any(((title, _)) => library.took_on_visit(borrower, title))
      borrowed = library.taken_today(borrower, place => place is :shelf(_) | :dock(_))
      visit_count = visits.count(visit => visit.borrower == borrower and not is_closed)
      expect borrowed + reserved == visit_count
        or (borrowed + reserved == 0 and library.was_bare_for(borrower, visits, morning))
      expect not (is_away or is_closed) or collected == 0

      // It's from their own branch, and only from the dock if they came for it.
      wanted = visits.first_where(visit => visit.borrower == borrower)?.wanted
      for at, title in library.titles {
        for place in title.books.filter_map(book => library.taken_from(book, borrower)) {
          expect place is :hold_shelf(_) or place.branch() == habits.branch
          if place is :dock(_) { expect wanted == TitleId(at) }
        }
      }

      // Unless they had reserved it, they don't go without a title that was free there all day.
      if wanted is some(title) and not is_closed and not had.any(((at, _)) => at == Int(title)) {
        expect library.took_on_visit(borrower, Int(title))
          or not library.was_free_all_day(Int(title), habits.branch, morning)
      }

      // A copy comes back on the first day that it's due and its borrower is in town.
      for at, title in morning.titles {
        for slot, book in title.books {
          if book.place != :loan(borrower) { continue }
          is_due = morning.today - book.since >= habits.loan_days
          expect (library.titles[at].books[slot] != book) == (is_due and not is_away)
        }
      }
    }

    library.end_day()
  }
}

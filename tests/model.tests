// A slow, plain library, written from SPEC.md and NOTES.md. It shares only data types with the real
// one. It has a single line for all titles, and finds everything by searching from the start.

import /circulation/book { Leg, Place, Step }
import /circulation/city { City, Policy }
import /circulation/ids { BorrowerId, BranchId, CopyId, TitleId }
import /circulation/refusal { Refusal }
import /circulation/waits { DaysWaited, Waits }
import /drift { Crowding }

data Request {
  borrower: BorrowerId,
  title: TitleId,
  pickup: BranchId,
  is_paused: Bool = false,
  claimed: Int? = none,
  // The nights that it has spent in line and not paused.
  active_nights: Int = 0,
}

type Ending = collected_after(Int) | expired | canceled

data Ended { pickup: BranchId, ending: Ending }

// One branch after its van has left.
data Night { branch: BranchId, on_shelf: Int, copies_sent: Int, crates_sent: Int }

pub type Model {
  city: City,
  policy: Policy,
  pub readonly travels: List<List<Step>>,
  line: List<Request> = [],
  ended: List<Ended> = [],
  nights: List<Night> = [],
  today: Int = 0,
}

pub fn Model.new(city: City, policy: Policy) -> Model {
  var travels = List<List<Step>>()
  for each_copy in city.copies {
    travels.push([Step { day: 0, place: :shelf(each_copy.home) }])
  }

  Model { city, policy, travels }
}

pub fn Model.borrow(edit self, borrower: BorrowerId, id: Int) fails Refusal {
  if @city.borrowers.get(Int(borrower)) is none { fail :unknown_borrower }
  if @city.copies.get(id) is none { fail :unknown_copy }
  branch = match @now(id).place {
    :shelf(here) => here
    :dock(leg) => leg.from
    else => fail :not_on_shelf
  }

  if @claimant(id) is some(request) and request.borrower != borrower { fail :not_on_shelf }
  if @is_closed(branch, @today) { fail :branch_closed }
  @go(id, :loan(borrower))
  title = @city.copies[id].title
  at = @find(borrower, title) else return
  if @end_request(at, :canceled).claimed is some(other) and other != id { @release(other) }
}

pub fn Model.return_copy(edit self, id: Int, branch: BranchId) fails Refusal {
  if @city.copies.get(id) is none { fail :unknown_copy }
  if not @branches().has(branch) { fail :unknown_branch }
  if @now(id).place is not :loan(_) { fail :not_on_loan }
  @offer(id)
  @put_away(id, branch)
}

pub fn Model.reserve(edit self, borrower: BorrowerId, title: TitleId, pickup: BranchId)
    fails Refusal {
  existing = @find(borrower, title)
  if not @branches().has(pickup) { fail :unknown_branch }
  if existing is not none { fail :already_reserved }
  if not @city.copies.any(each_copy => each_copy.title == title) { fail :no_copies }
  @line.push(Request { borrower, title, pickup })
}

pub fn Model.pause(edit self, borrower: BorrowerId, title: TitleId) fails Refusal {
  at = @find(borrower, title) else fail :not_reserved
  if @line[at].is_paused { fail :already_paused }
  @line[at].is_paused = true
  if @line[at].claimed.take() is some(id) { @release(id) }
}

pub fn Model.resume(edit self, borrower: BorrowerId, title: TitleId) fails Refusal {
  at = @find(borrower, title) else fail :not_reserved
  if not @line[at].is_paused { fail :not_paused }
  @line[at].is_paused = false
}

pub fn Model.cancel(edit self, borrower: BorrowerId, title: TitleId) fails Refusal {
  at = @find(borrower, title) else fail :not_reserved
  if @end_request(at, :canceled).claimed is some(id) { @release(id) }
}

pub fn Model.collect(edit self, borrower: BorrowerId, title: TitleId) -> CopyId fails Refusal {
  at = @find(borrower, title) else fail :not_reserved
  id = @line[at].claimed else fail :not_ready
  if @now(id).place is not :hold_shelf(_) { fail :not_ready }
  if @is_closed(@line[at].pickup, @today) { fail :branch_closed }
  nights_on_hold_shelf = @today - @now(id).day
  _ = @end_request(at, :collected_after(@line[at].active_nights - nights_on_hold_shelf))
  @go(id, :loan(borrower))
  CopyId(id)
}

pub fn Model.end_day(edit self) {
  for id in @ids() {
    if @now(id).place is :van(leg) { @put_away(id, leg.to) }
  }

  for request in copy @line {
    id = request.claimed else continue
    if @now(id).place is :hold_shelf(_) and @today == @last_hold_day(request.pickup, @now(id).day) {
      _ = @end_request(@line.find(request) else panic("it's still in line"), :expired)
      @release(id)
    }
  }

  while @line.find_where(request => @copy_for(request) is not none) is some(at) { @serve(at) }
  for branch in @branches() { @pack_dock(branch) }
  @pack_surplus(@policy.fill_percent)
  if @policy.fill_percent < 100 { @pack_surplus(100) }
  for branch in @branches() { @record_night(branch) }
  for edit request in @line { request.active_nights += Int(not request.is_paused) }
  @today += 1
}

pub fn Model.waits(self, pickup: BranchId?) -> Waits {
  endings = @ended.filter(ended => pickup is none or pickup == ended.pickup).map(e => e.ending)
  open = @line.filter(request => pickup is none or pickup == request.pickup)
  lacking = open.filter(request => not request.is_paused and request.claimed is none)
  coming =
    open.filter(request => request.claimed is some(id) and @now(id).place is not :hold_shelf(_))
  waits = endings.filter_map(ending => if ending is :collected_after(days) { days } else { none })
  Waits {
    collected: waits.size,
    expired: endings.count(ending => ending is :expired),
    canceled: endings.count(ending => ending is :canceled),
    days: summarize(waits),
    paused: open.count(request => request.is_paused),
    lacking_a_copy: lacking.size,
    filled: open.count(request => request.claimed is not none),
    longest_lacking: lacking.map(request => request.active_nights).max() else 0,
    on_the_way: coming.size,
    longest_on_the_way: coming.map(request => request.active_nights).max() else 0,
  }
}

fn summarize(waits: [Int]) -> DaysWaited? {
  DaysWaited {
    longest: try waits.max(),
    mean: F64(waits.sum()) / F64(waits.size),
    median: try enough_for(waits, percent: 50),
    percentile_90: try enough_for(waits, percent: 90),
  }
}

fn enough_for(waits: [Int], percent: Int) -> Int? {
  waits.filter(days => waits.count(wait => wait <= days) * 100 >= waits.size * percent).min()
}

pub fn Model.crowding(self) -> List<Crowding> {
  @branches().map(branch => {
    shelf_space = @city.branches[Int(branch)].shelf_space
    nights = @nights.filter(night => night.branch == branch)
    Crowding {
      shelf_space,
      on_shelf: @count_at(:shelf(branch)),
      on_hold_shelf: @count_at(:hold_shelf(branch)),
      on_dock: @branches().sum(to => @count_at(:dock(Leg { from: branch, to }))),
      nightly: nights.map(night => night.on_shelf),
      nights_overfull: nights.count(night => night.on_shelf > shelf_space),
      copies_sent: nights.sum(night => night.copies_sent),
      crates_sent: nights.sum(night => night.crates_sent),
      van_trips: nights.count(night => night.copies_sent > 0),
    }
  })
}

fn Model.record_night(edit self, from: BranchId) {
  loads = @branches().map(to => @aboard(Leg { from, to }))
  @nights.push(Night {
    branch: from,
    on_shelf: @count_at(:shelf(from)),
    copies_sent: loads.sum(),
    crates_sent: loads.sum(copies => copies.ceil_div(@policy.crate_size)),
  })
}

fn Model.end_request(edit self, at: Int, ending: Ending) -> Request {
  @ended.push(Ended { pickup: @line[at].pickup, ending })
  @line.remove(at)
}

// The copy that the evening's search would give this request now.
fn Model.copy_for(self, request: Request) -> Int? {
  if request.is_paused { return none }
  free = @oldest_first().filter(id => {
    @city.copies[id].title == request.title and @claimant(id) is none and @building(id) is not none
  })

  near = free.filter(id => @building(id) == request.pickup)
  match request.claimed {
    none => near.first() else free.min_by(id => @next_run(id, request.pickup))
    some(id) => if @now(id).place is :dock(_) { near.first() } else { none }
  }
}

// The day on which a copy could next leave for another branch.
fn Model.next_run(self, id: Int, to: BranchId) -> Int {
  from = @building(id) else panic("a free copy is at a branch")
  var day = @today
  while not @has_run(Leg { from, to }, day) { day += 1 }
  day
}

fn Model.serve(edit self, at: Int) {
  id = @copy_for(@line[at]) else panic("it can be served")
  given_up = replace(edit @line[at].claimed, id)
  @put_away(id, @building(id) else panic("a free copy is at a branch"))
  if given_up is some(other) { @release(other) }
}

fn Model.pack_dock(edit self, from: BranchId) {
  reserved = @line.filter_map(request => request.claimed).sorted_by(id => @turn(id))
  for id in reserved + @oldest_first().filter(id => @claimant(id) is none) {
    if @now(id).place is :dock(leg) and leg.from == from and @fits(leg) { @go(id, :van(leg)) }
  }
}

fn Model.pack_surplus(edit self, percent: Int) {
  for from in @branches().sorted_by(branch => -@fullness(branch)) { @relieve(from, percent) }
}

fn Model.relieve(edit self, from: BranchId, percent: Int) {
  var filling: BranchId? = none
  for id in @oldest_first() {
    if @now(id).place != :shelf(from) or @expected(from) <= @allowance(from, percent) { continue }
    open = @branches().filter(to => @has_room(to, percent) and @fits(Leg { from, to }))
    to = match @policy.routing {
      :return_home | :float => continue
      :float_surplus_home => @city.copies[id].home
      :float_surplus_to_emptiest => match filling {
        some(to) if open.has(to) and @aboard(Leg { from, to }) % @policy.crate_size != 0 => to
        else => open.min_by(to => @fullness(to)) else continue
      }
    }

    if not open.has(to) { continue }
    @go(id, :van(Leg { from, to }))
    filling = to
  }
}

fn Model.is_closed(self, branch: BranchId, day: Int) -> Bool {
  @city.branches[Int(branch)].timetable.closed[day % 7]
}

fn Model.last_hold_day(self, pickup: BranchId, arrival: Int) -> Int {
  var day = arrival
  for _ in 0..@policy.hold_days {
    day += 1
    while @is_closed(pickup, day) { day += 1 }
  }

  day
}

fn Model.has_run(self, leg: Leg, day: Int) -> Bool {
  if @is_closed(leg.from, day) or @is_closed(leg.to, day + 1) { return false }
  not @city.branches[Int(leg.from)].timetable.no_van[day % 7]
}

fn Model.fits(self, leg: Leg) -> Bool {
  if not @has_run(leg, @today) { return false }
  crates = @branches().sum(to => {
    (@aboard(Leg { from: leg.from, to }) + Int(to == leg.to)).ceil_div(@policy.crate_size)
  })

  crates <= @city.branches[Int(leg.from)].van_crates
}

fn Model.aboard(self, leg: Leg) -> Int { @count_at(:van(leg)) }

fn Model.count_at(self, place: Place) -> Int { @ids().count(id => @now(id).place == place) }

// The copies on a branch's shelves, and the unreserved ones in a van that's going there.
fn Model.expected(self, branch: BranchId) -> Int {
  @ids().count(id => {
    place = @now(id).place
    place == :shelf(branch) or (place is :van(leg) and leg.to == branch and @claimant(id) is none)
  })
}

fn Model.allowance(self, branch: BranchId, percent: Int) -> Int {
  @city.branches[Int(branch)].shelf_space * percent / 100
}

fn Model.has_room(self, branch: BranchId, percent: Int) -> Bool {
  @expected(branch) < min(@allowance(branch, percent), @city.branches[Int(branch)].shelf_space)
}

fn Model.fullness(self, branch: BranchId) -> F64 {
  F64(@expected(branch)) / F64(@city.branches[Int(branch)].shelf_space)
}

fn Model.release(edit self, id: Int) {
  @offer(id)
  if @building(id) is some(branch) { @put_away(id, branch) }
}

fn Model.offer(edit self, id: Int) {
  title = @city.copies[id].title
  for edit request in @line {
    if request.title == title and not request.is_paused and request.claimed is none {
      request.claimed = id
      return
    }
  }
}

fn Model.put_away(edit self, id: Int, here: BranchId) {
  owner = if @policy.routing == :return_home { @city.copies[id].home } else { here }
  to = @claimant(id)?.pickup else owner
  if to == here {
    @go(id, if @claimant(id) is none { :shelf(here) } else { :hold_shelf(here) })
  } else if @now(id).place != :dock(Leg { from: here, to }) {
    @go(id, :dock(Leg { from: here, to }))
  }
}

fn Model.go(edit self, id: Int, place: Place) { @travels[id].push(Step { day: @today, place }) }

fn Model.now(self, id: Int) -> Step { @travels[id][@travels[id].size - 1] }

fn Model.building(self, id: Int) -> BranchId? {
  match @now(id).place {
    :shelf(branch) | :hold_shelf(branch) => branch
    :dock(leg) => leg.from
    else => none
  }
}

fn Model.claimant(self, id: Int) -> Request? { @line.first_where(request => request.claimed == id) }

fn Model.find(self, borrower: BorrowerId, title: TitleId) -> Size? fails Refusal {
  if @city.borrowers.get(Int(borrower)) is none { fail :unknown_borrower }
  if @city.popularity.get(Int(title)) is none { fail :unknown_title }
  @line.find_where(request => request.borrower == borrower and request.title == title)
}

fn Model.ids(self) -> List<Int> { List.filled_by(@travels.size, id => id) }

fn Model.oldest_first(self) -> List<Int> { @ids().sorted_by(id => @turn(id)) }

fn Model.turn(self, id: Int) -> (Int, Int) { (@came_on(id), Int(@city.copies[id].title)) }

// When a copy came to where it is. Its time on a dock starts at its first step there.
fn Model.came_on(self, id: Int) -> Int {
  steps = @travels[id]
  elsewhere =
    steps.find_last_where(step => step.place is not :dock(_)) else panic("it began on a shelf")
  (steps.get(elsewhere + 1) else steps[elsewhere]).day
}

fn Model.branches(self) -> List<BranchId> {
  List.filled_by(@city.branches.size, at => BranchId(at))
}

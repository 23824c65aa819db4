// One physical copy: where it is, who it's set aside for, and everywhere that it has been.
// It's called a Book because `copy` is a reserved word.

import ./ids { BorrowerId, BranchId, CopyId, Day, is_branch }

pub data Leg { from: BranchId, to: BranchId }

pub type Place =
  | shelf(BranchId)
  | hold_shelf(BranchId)
  | dock(Leg)  // It's waiting at `from` for a run to `to`, with room in the van.
  | van(Leg)
  | loan(BorrowerId)

// A copy came to this place on this day.
pub data Step { day: Day, place: Place }

// The reservation that a copy is set aside for.
pub data Hold { borrower: BorrowerId, pickup: BranchId }

// Returns the branch whose building the place is in.
pub fn Place.branch(self) -> BranchId? {
  match self {
    :shelf(branch) | :hold_shelf(branch) => branch
    :dock(leg) => leg.from
    :van(_) | :loan(_) => none
  }
}

// Whether a real book could go straight from one place to the other.
spec fn can_follow(before: Place, after: Place) -> Bool {
  match after {
    :loan(_) => before is :shelf(_) | :hold_shelf(_) | :dock(_)
    :van(leg) => before == :shelf(leg.from) or before == :dock(leg)
    :shelf(branch) | :hold_shelf(branch) => can_reach(before, branch)
    :dock(leg) => can_reach(before, leg.from)
  }
}

spec fn can_reach(place: Place, branch: BranchId) -> Bool {
  match place {
    :loan(_) => true
    :van(leg) => leg.to == branch
    :shelf(here) | :hold_shelf(here) => here == branch
    :dock(leg) => leg.from == branch
  }
}

// A reserved copy is at its pickup branch or on the way, and the hold shelf has no others. A van
// can't turn around, so it may be going anywhere.
spec fn suits(place: Place, hold: Hold?) -> Bool {
  match place {
    :shelf(_) | :loan(_) => hold is none
    :hold_shelf(branch) => hold is some(held) and held.pickup == branch
    :dock(leg) => if hold is some(held) { held.pickup == leg.to }
    :van(_) => true
  }
}

pub type Book {
  pub readonly id: CopyId,
  pub readonly home: BranchId,
  // A copy that floats stays where it's returned. Any other is sent home.
  floats: Bool,
  pub readonly place: Place,
  // When it came to this shelf, dock, van or loan.
  pub readonly since: Day = 0,
  // The day of the last step in its travels. It's later than `since` if the copy has been given a
  // new destination while on a dock.
  last_step_day: Day = 0,
  pub readonly hold: Hold? = none,
  earlier: List<Step> = [],
}
  claim suits(@place, @hold)
  // Its travels have no gaps, and lead to where it is now.
  claim every i in 1..@earlier.size { can_follow(@earlier[i - 1].place, @earlier[i].place) }
  claim if @earlier.last() is some(step) { can_follow(step.place, @place) }
  // It keeps its time on a dock for as long as it stays there, whoever it's for and wherever it's
  // bound.
  claim @since == stay_began(@earlier, @place, @last_step_day)
  claim every method {
    if old @place is :dock(_) and @place is :dock(_) { @since == old @since }
  }

// The day on which a copy came to where it is, going by its travels. Steps in a row on a dock are
// all one stay.
spec fn stay_began(earlier: [Step], place: Place, day: Int) -> Int {
  if place is :dock(_) and earlier.last() is some(step) and step.place is :dock(_) {
    stay_began(earlier[..earlier.size - 1], step.place, step.day)
  } else {
    day
  }
}

pub fn Book.new(id: CopyId, home: BranchId, floats: Bool) -> Book {
  claim result.place == :shelf(home)

  Book { id, home, floats, place: :shelf(home) }
}

pub fn Book.travels(self) -> List<Step> {
  claim result == @steps()
  claim result.last() == Step { day: @last_step_day, place: @place }
  claim every i in 1..result.size { can_follow(result[i - 1].place, result[i].place) }

  @earlier + [Step { day: @last_step_day, place: @place }]
}

// Its travels, for use in claims.
pub spec fn Book.steps(self) -> [Step] { @earlier + [Step { day: @last_step_day, place: @place }] }

// It names no branch beyond these.
pub spec fn Book.is_within(self, branch_count: Int) -> Bool {
  is_branch(@home, branch_count) and match @place {
    :shelf(branch) | :hold_shelf(branch) => is_branch(branch, branch_count)
    :dock(leg) | :van(leg) => is_branch(leg.from, branch_count) and is_branch(leg.to, branch_count)
    :loan(_) => true
  }
}

// Whether a reservation could have this copy tonight.
pub fn Book.is_free(self) -> Bool { @hold is none and @place is :shelf(_) | :dock(_) }

// Whether this reader could borrow it without collecting it, if its branch is open.
pub fn Book.is_available_to(self, borrower: BorrowerId) -> Bool {
  @place is :shelf(_) | :dock(_) and (@hold is none or @hold?.borrower == borrower)
}

pub fn Book.lend(edit self, borrower: BorrowerId, today: Day) {
  // Nobody borrows a copy that's set aside for someone else.
  proved require match @hold {
    some(hold) => hold.borrower == borrower and @place is :hold_shelf(_) | :dock(_)
    none => @place is :shelf(_) | :dock(_)
  }

  claim @place == :loan(borrower) and @hold is none
  claim @steps() == (old self).steps() + [Step { day: today, place: :loan(borrower) }]

  @move_to(:loan(borrower), none, today)
}

// Decides where a copy goes next, now that it's in a librarian's hands at this branch.
pub fn Book.route(edit self, branch: BranchId, hold: Hold?, today: Day) {
  proved require can_reach(@place, branch)
  claim @hold == hold and @place.branch() == branch

  // The days on the hold shelf start afresh for each reader.
  claim if @place is :hold_shelf(_) { @since == today }

  // Its travels show each change of destination on its own day.
  claim if @place != old @place {
    @steps() == (old self).steps() + [Step { day: today, place: @place }]
  }

  place: Place = match hold {
    some(held) if held.pickup == branch => :hold_shelf(branch)
    some(held) => :dock(Leg { from: branch, to: held.pickup })
    none if @floats or @home == branch => :shelf(branch)
    none => :dock(Leg { from: branch, to: @home })
  }

  // A copy that's still bound for the same branch has no new step to show.
  if place is :dock(_) and place == @place { @hold = hold } else { @move_to(place, hold, today) }
}

// Sets the copy aside for another reservation, or for none. One in a van is routed when it arrives.
pub fn Book.reassign(edit self, hold: Hold?, today: Day) {
  proved require @place is not :loan(_)
  claim @hold == hold and if @place is :hold_shelf(_) { @since == today }

  if @place.branch() is some(branch) { @route(branch, hold, today) } else { @hold = hold }
}

pub fn Book.load(edit self, leg: Leg, today: Day) {
  require @place == :shelf(leg.from) or @place == :dock(leg)
  claim @place == :van(leg) and @hold == old @hold

  @move_to(:van(leg), @hold, today)
}

// Does nothing unless the copy is in a van.
pub fn Book.unload(edit self, today: Day) {
  claim @hold == old @hold and @place is not :van(_)
  claim if (old @place) is :van(_) { @since == today } else { self == old self }

  if @place is :van(leg) { @route(leg.to, @hold, today) }
}

fn Book.move_to(edit self, place: Place, hold: Hold?, today: Day) {
  proved require can_follow(@place, place) and suits(place, hold)
  claim @place == place and @hold == hold and @last_step_day == today
  claim @since == today or (old @place is :dock(_) and place is :dock(_))
  claim @earlier == old @earlier + [Step { day: old @last_step_day, place: old @place }]

  @earlier.push(Step { day: @last_step_day, place: @place })
  stays_on_dock = @place is :dock(_) and place is :dock(_)
  if not stays_on_dock { @since = today }
  @place = place
  @hold = hold
  @last_step_day = today
}

// The made-up borrowers' plans: who is out of town, who visits a branch, and what they come for.
// This module can't see the library, so a seed gives the same plans under every policy and
// timetable.

import random { Rng }
import ./city { Borrower, TripDays }
import ./ids { BorrowerId, TitleId }

pub type Whereabouts =
  | in_town
  | away(TripDays)  // It holds how many more days the trip lasts, after today.
  | just_back

pub data Visit { borrower: BorrowerId, wanted: TitleId?, would_reserve: Bool }

pub type Crowd {
  pub readonly borrowers: List<Borrower>,
  pub readonly whereabouts: List<Whereabouts>,
  // Each title's popularity, added to that of all the titles before it.
  popularity_sums: List<Int>,
  rng: Rng,
}

pub fn Crowd.new(borrowers: [Borrower], popularity: [u32], take rng: Rng) -> Crowd {
  var popularity_sums = List<Int>(), sum = 0
  for weight in popularity {
    sum += weight
    popularity_sums.push(sum)
  }

  whereabouts = List.filled(borrowers.size, Whereabouts.in_town)
  Crowd { borrowers: copy borrowers, whereabouts, popularity_sums, rng }
}

pub fn Crowd.is_away(self, borrower: BorrowerId) -> Bool { @whereabouts[Int(borrower)] is :away(_) }

// Starts and ends trips, and returns the day's visits in the order that they happen.
pub fn Crowd.plan_day(edit self) -> List<Visit> {
  var visits = List<Visit>()
  for id in 0..@borrowers.size {
    habits = @borrowers[id]
    @whereabouts[id] = match @whereabouts[id] {
      :away(0) => :just_back
      :away(left) => :away(left - 1)
      :in_town | :just_back => {
        leaves = habits.trip_days > 0 and @rng.chance(habits.trip_chance)
        if leaves { :away(habits.trip_days - 1) } else { :in_town }
      }
    }

    borrower = BorrowerId(id)
    if @is_away(borrower) or not @rng.chance(habits.visit_chance) { continue }
    wanted = @pick_title()
    visits.push(Visit { borrower, wanted, would_reserve: @rng.chance(habits.reserve_chance) })
  }

  // Otherwise the low ids would always get to the shelves, and into line, first.
  @rng.shuffle(edit visits)
  visits
}

// Returns none if no title has any popularity.
fn Crowd.pick_title(edit self) -> TitleId? {
  total = try @popularity_sums.last()
  if total == 0 { return none }
  drawn = @rng.below(total)
  TitleId(@popularity_sums.partition_point(sum => sum <= drawn))
}

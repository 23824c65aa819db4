// How reservations turned out, and how long their readers waited.

import ./book { Book }
import ./ids { Day }
import ./title { Reservation }

// The days from placing a reservation until its copy was on the hold shelf, less any pauses.
pub data DaysWaited { mean: F64, median: Int, percentile_90: Int, longest: Int }

pub data Waits {
  collected: Int,
  expired: Int,
  canceled: Int,
  // This covers the collected reservations, and is none if there haven't been any.
  days: DaysWaited?,
  // The rest count open reservations, so that a line that never moves doesn't look like no wait.
  paused: Int = 0,
  lacking_a_copy: Int = 0,
  // These have a copy that's on its way or on the hold shelf.
  filled: Int = 0,
  // The most days so far of any that's lacking a copy.
  longest_lacking: Int = 0,
  // The filled ones whose copy is on a dock or in a van, and the most days so far of any of them.
  on_the_way: Int = 0,
  longest_on_the_way: Int = 0,
}

// The books are those of the reservation's title.
pub fn Waits.count_open(edit self, reservation: Reservation, books: [Book], today: Day) {
  days_so_far = today - reservation.waiting_since
  match reservation.status {
    :paused(_) => @paused += 1
    :filled(slot) => {
      @filled += 1
      if books[slot].place is :dock(_) | :van(_) {
        @on_the_way += 1
        @longest_on_the_way = max(@longest_on_the_way, days_so_far)
      }
    }
    :waiting => {
      @lacking_a_copy += 1
      @longest_lacking = max(@longest_lacking, days_so_far)
    }
  }
}

// The reservations that have ended.
pub data Outcomes {
  // How many were collected after a wait of 0 days, 1 day, and so on. The last is never 0.
  collected_after: List<Int> = [],
  expired: Int = 0,
  canceled: Int = 0,
}

pub fn Outcomes.count_collected(edit self, days_waited: Size, count: Int = 1) {
  @collected_after.grow_to(days_waited + 1, 0)
  @collected_after[days_waited] += count
}

pub fn Outcomes.add(edit self, other: Outcomes) {
  for days, count in other.collected_after { @count_collected(days, count) }
  @expired += other.expired
  @canceled += other.canceled
}

pub fn Outcomes.summary(self) -> Waits {
  Waits { collected: @collected_after.sum(), expired: @expired, canceled: @canceled, days: @days() }
}

fn Outcomes.days(self) -> DaysWaited? {
  if @collected_after.is_empty() { return none }

  var total = 0
  for days, count in @collected_after { total += days * count }
  DaysWaited {
    mean: F64(total) / F64(@collected_after.sum()),
    median: @percentile(50),
    percentile_90: @percentile(90),
    longest: @percentile(100),
  }
}

// The fewest days that were enough for at least this share of the readers.
fn Outcomes.percentile(self, percent: Int) -> Int {
  var left = (@collected_after.sum() * percent).ceil_div(100)
  for days, count in @collected_after {
    left -= count
    if left <= 0 { return days }
  }

  panic("a percentile is only asked of some waits, and is at most 100")
}

// A branch's week: when it's open, and when its van runs.

import ./ids { Day }

pub type Weekday = Int where 0 <= it <= 6

// Whether each weekday is one of them.
pub type Weekdays = [Bool; 7]

// At a branch that never opened, a copy would stay on the hold shelf forever.
pub type ClosedDays = Weekdays where it.has(false)

pub data Timetable { closed: ClosedDays = [false; 7], no_van: Weekdays = [false; 7] }

// Returns none if one of the numbers isn't a weekday.
pub fn weekdays_of(numbers: [Int]) -> Weekdays? {
  claim (result is not none) == numbers.all(number => 0 <= number <= 6)
  claim if result is some(days) {
    every weekday in 0..7 { days[weekday] == numbers.has(weekday) }
  }

  var days = [false; 7]
  for number in numbers { days[try Weekday.of(number)] = true }
  days
}

fn weekday_of(day: Day) -> Weekday { day.floor_mod(7) }

pub fn Timetable.is_open(self, day: Day) -> Bool { not @closed[weekday_of(day)] }

// Whether this branch's van can go to the other on that evening, to be unloaded the next day.
pub fn Timetable.has_run_to(self, other: Timetable, day: Day) -> Bool {
  @is_open(day) and not @no_van[weekday_of(day)] and other.is_open(day + 1)
}

// It's 0 if there's a run tonight, and none if there never is one.
pub fn Timetable.days_until_run_to(self, other: Timetable, today: Day) -> Int? {
  for days in 0..7 {
    if @has_run_to(other, today + days) { return days }
  }

  none
}

// Counts the open days after `since`, up to and including today.
pub fn Timetable.open_days_after(self, since: Day, today: Day) -> Int {
  @open_days_through(today) - @open_days_through(since)
}

// Counts from day 0 by whole weeks, so that a long stay on a hold shelf costs no more to check.
fn Timetable.open_days_through(self, day: Day) -> Int {
  each_week = @closed.count(is_closed => not is_closed)
  this_week = @closed[..weekday_of(day) + 1].count(is_closed => not is_closed)
  day.floor_div(7) * each_week + this_week
}

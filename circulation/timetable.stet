// A branch's week: when it's open, and when its van runs.

import ./ids { Day }

pub type Weekday = Int where 0 <= it <= 6

// Whether each weekday is one of them.
pub type Weekdays = [Bool; 7]

// At a branch that never opened, a copy would stay on the hold shelf forever.
pub type ClosedDays = Weekdays where it.has(false)

pub data Timetable { closed: ClosedDays = [false; 7], no_van: Weekdays = [false; 7] }

// Returns none if one of the numbers isn't a weekday.
pub fn weekdays_of(numbers: [Int]) -> Weekdays? {
  claim (result is not none) == numbers.all(number => 0 <= number <= 6)
  claim if result is some(days) {
    every weekday in 0..7 { days[weekday] == numbers.has(weekday) }
  }

  var days = [false; 7]
  for number in numbers { days[try Weekday.of(number)] = true }
  days
}

fn weekday_of(day: Day) -> Weekday { day.floor_mod(7) }

pub fn Timetable.is_open(self, day: Day) -> Bool { not @closed[weekday_of(day)] }

// Whether this branch's van can go to the other on that evening, to be unloaded the next day.
pub fn Timetable.has_run_to(self, other: Timetable, day: Day) -> Bool {
  @is_open(day) and not @no_van[weekday_of(day)] and other.is_open(day + 1)
}

// It's 0 if there's a run tonight, and none if there never is one.
pub fn Timetable.days_until_run_to(self, other: Timetable, today: Day) -> Int? {
  claim match result {
    some(days) => 0 <= days < 7
      and runs_on(self, other, today + days)
      and every day in today..today + days { not runs_on(self, other, day) }
    none => every day in today..today + 7 { not runs_on(self, other, day) }
  }

  for days in 0..7 {
    if @has_run_to(other, today + days) { return days }
  }

  none
}

// Counts the open days after `since`, up to and including today.
pub fn Timetable.open_days_after(self, since: Day, today: Day) -> Int {
  claim if since <= today { result == open_days_in(self, since + 1, today + 1) }
  claim if since > today { result <= 0 }

  proof weeks_add_up(self, min(since, today), max(since, today))
  @open_days_through(today) - @open_days_through(since)
}

// Counts from day 0 by whole weeks, so that a long stay on a hold shelf costs no more to check.
fn Timetable.open_days_through(self, day: Day) -> Int {
  claim result == by_weeks(self, day)

  each_week = @closed.count(is_closed => not is_closed)
  this_week = @closed[..weekday_of(day) + 1].count(is_closed => not is_closed)
  day.floor_div(7) * each_week + this_week
}

pub spec fn runs_on(from: Timetable, to: Timetable, day: Int) -> Bool {
  not (from.closed[day.floor_mod(7)]
    or from.no_van[day.floor_mod(7)]
    or to.closed[(day + 1).floor_mod(7)])
}

// The open days from one day until just before another, taken a day at a time.
pub spec fn open_days_in(timetable: Timetable, from: Int, until: Int) -> Int {
  opaque

  claim 0 <= result <= max(until - from, 0)

  range_list(from, until).count(day => not timetable.closed[day.floor_mod(7)])
}

spec fn by_weeks(timetable: Timetable, day: Int) -> Int {
  day.floor_div(7) * timetable.closed.count(is_closed => not is_closed)
    + timetable.closed[..day.floor_mod(7) + 1].count(is_closed => not is_closed)
}

proof fn weeks_add_up(timetable: Timetable, since: Int, today: Int) {
  require since <= today
  decreases today - since
  claim by_weeks(timetable, today) - by_weeks(timetable, since)
    == open_days_in(timetable, since + 1, today + 1)

  if since < today {
    weeks_add_up(timetable, since, today - 1)
    prove by_weeks(timetable, today) - by_weeks(timetable, today - 1)
      == Int(not timetable.closed[today.floor_mod(7)])
  }
}

import random { Rng }
import /circulation/city { City }
import /circulation/timetable { ClosedDays, Timetable, Weekdays }

// Gives each branch a random timetable, so that there's a run from each to each other.
pub fn draw_timetables(edit city: City, edit rng: Rng) {
  loop {
    for edit branch in city.branches { branch.timetable = random_timetable(edit rng) }
    if stranded_pairs(city).is_empty() { return }
  }
}

pub fn random_timetable(edit rng: Rng) -> Timetable {
  loop {
    closed = ClosedDays.of(random_weekdays(edit rng)) else continue
    return Timetable { closed, no_van: random_weekdays(edit rng) }
  }
}

fn random_weekdays(edit rng: Rng) -> Weekdays {
  share = 0.8 * rng.float()
  var days = [false; 7]
  for edit is_chosen in days { is_chosen = rng.chance(share) }
  days
}

// Each pair of branches with no run from the first to the second, found by trying every day.
pub fn stranded_pairs(city: City) -> List<(Int, Int)> {
  var pairs = List<(Int, Int)>()
  for from, start in city.branches {
    for to, end in city.branches {
      is_cut_off = [0, 1, 2, 3, 4, 5, 6].all(day => {
        start.timetable.closed[day]
          or start.timetable.no_van[day]
          or end.timetable.closed[(day + 1) % 7]
      })

      if from != to and is_cut_off { pairs.push((from, to)) }
    }
  }

  pairs
}

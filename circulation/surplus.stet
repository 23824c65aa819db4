// Sends copies from crowded shelves to branches that have room, in whatever space is left on
// tonight's runs.

part surplus_rules, surplus_invariants

import ./city { Branch, FillPercent, ShelfSpace, SurplusRule }
import ./ids { BranchId, Day }
import ./stock { Sendable, Shelved }
import ./timetable_rules { is_run }
import ./van { Van, copies_for, copies_in }

// How many copies a branch's shelves will hold once the surplus that's packed so far has moved.
data ShelfCount { copies: Size, shelf_space: ShelfSpace, fill_percent: FillPercent }

fn ShelfCount.would_be_crowded(self, extra: Size) -> Bool {
  i128(@copies + extra) * 100 > i128(@shelf_space) * i128(@fill_percent)
}

fn ShelfCount.has_surplus(self) -> Bool { @would_be_crowded(0) }

// A fill percent may be over 100, so a branch can be full without being crowded.
fn ShelfCount.has_room(self) -> Bool { @copies < @shelf_space and not @would_be_crowded(1) }

fn ShelfCount.fullness(self) -> F64 { F64(@copies) / F64(@shelf_space) }

// Where one branch's van can go tonight.
data Runs { branches: [Branch], from: Size, today: Day }

fn Runs.reach(self, to: Size) -> Bool {
  @branches[@from].timetable.has_run_to(@branches[to].timetable, @today)
}

// Evens the shelves out to the fill percent. If that's under 100, a second round then moves what
// still overflows to any branch that has shelf space left.
pub fn pack_surplus(
  edit vans: [Van],
  stocks: [Sendable],
  branches: [Branch],
  rule: SurplusRule,
  fill_percent: FillPercent,
  today: Day,
) {
  proved require vans.size == branches.size and stocks.size == branches.size
  claim all_vans_are_topped_up(old vans, vans, branches, today)

  // All the surplus that's sent to a branch, from all the vans together, fits on its shelves.
  claim every to, branch in branches {
    received_by(old vans, vans, to) == 0
      or will_hold(stocks, old vans, vans, to) <= branch.shelf_space
  }

  // Unless there's overflow for a second round, it fits even if nothing leaves that branch, and
  // none of it is surplus there too.
  claim if fill_percent >= 100
      or every at, branch in branches { stocks[at].shelf.size <= branch.shelf_space } {
    every to, branch in branches {
      received = received_by(old vans, vans, to)
      received == 0
        or (stocks[to].shelf.size + received) * 100 <= branch.shelf_space * min(fill_percent, 100)
    }
  }

  // A branch only stays overfull if its van can take no more surplus to one with shelf space left.
  claim if fill_percent <= 100 {
    every from, start in branches {
      every to, end in branches {
        if will_hold(stocks, old vans, vans, from) > start.shelf_space
            and will_hold(stocks, old vans, vans, to) < end.shelf_space
            and is_run(branches, BranchId(from), BranchId(to), today) {
          van_is_done_with(vans[from], stocks[from].shelf, rule, to)
        }
      }
    }
  }

  var counts = List.filled_by(branches.size, at => {
    ShelfCount {
      copies: stocks[at].shelf.size,
      shelf_space: branches[at].shelf_space,
      fill_percent,
    }
  })

  // What each branch could still send. One that isn't crowded now sends nothing in either round.
  var unsent = List.filled_by(branches.size, at => {
    if counts[at].has_surplus() { stocks[at].shelf_in_turn() } else { List<Shelved>() }
  })

  pack_round(edit vans, edit counts, edit unsent, branches, rule, today)
  if fill_percent < 100 {
    counts = counts.map(count => ShelfCount { ..count, fill_percent: 100 })
    pack_round(edit vans, edit counts, edit unsent, branches, rule, today)
  }
}

// The most crowded branch has the first pick.
fn pack_round(
  edit vans: [Van],
  edit counts: [ShelfCount],
  edit unsent: [List<Shelved>],
  branches: [Branch],
  rule: SurplusRule,
  today: Day,
) {
  proved require vans.size == branches.size and counts.size == branches.size
  proved require unsent.size == branches.size
  proved require every at, count in counts {
    if count.has_surplus() { unsent[at].size == count.copies }
  }

  claim all_vans_are_topped_up(old vans, vans, branches, today)
  claim counts_follow_all_vans(old vans, vans, old counts, counts, old unsent, unsent)
  claim if every count in old counts { not count.has_surplus() } { identical(vans, old vans) }
  claim every from, van in vans {
    has_sent_all_it_can(van, counts, Runs { branches, from, today }, unsent[from], rule)
  }

  // A copy that an earlier round packed is still in its van, so rounds can follow one another.
  claim every at, van in vans {
    every shelf: List<Shelved> {
      if all_are_left_or_packed(shelf, (old unsent)[at], (old vans)[at]) {
        all_are_left_or_packed(shelf, unsent[at], van)
      }
    }
  }

  var crowded = List.filled_by(counts.size, at => at).filter(at => counts[at].has_surplus())
  crowded.sort_by(at => -counts[at].fullness())
  for done, from in crowded {
    invariant counts_follow_all_vans(old vans, vans, old counts, counts, old unsent, unsent)
    invariant every at, van in vans {
      crowded[done..].has(at)
        or has_sent_all_it_can(van, counts, Runs { branches, from: at, today }, unsent[at], rule)
    }

    runs = Runs { branches, from, today }
    unsent[from] = match rule {
      :send_home => pack_for_home(edit vans[from], edit counts, runs, unsent[from])
      :send_to_emptiest => pack_for_emptiest(edit vans[from], edit counts, runs, unsent[from])
    }
  }
}

// Returns the copies that it leaves on the shelf.
fn pack_for_home(
  edit van: Van,
  edit counts: [ShelfCount],
  runs: Runs,
  shelf: [Shelved],
) -> List<Shelved> {
  proved require runs.from < counts.size and counts.size == runs.branches.size
  claim one_van_is_topped_up(old van, van, runs)
  claim counts_follow_one_van(old van, van, old counts, counts, runs.from)
  claim shelf_follows_van(old van, van, shelf, result)
  claim has_sent_all_it_can(van, counts, runs, result, :send_home)

  var left = List<Shelved>()
  for done, book in shelf {
    invariant one_van_is_topped_up(old van, van, runs)
    invariant counts_follow_one_van(old van, van, old counts, counts, runs.from)
    invariant shelf_follows_van(old van, van, shelf[..done], left)
    invariant has_sent_all_it_can(van, counts, runs, left, :send_home)

    if not counts[runs.from].has_surplus() { return left + shelf[done..] }
    home = Int(book.home)
    if can_send(van, counts, runs, home) {
      send(edit van, edit counts, book, runs, home)
    } else {
      left.push(book)
    }
  }

  left
}

// Returns the copies that it leaves on the shelf.
fn pack_for_emptiest(
  edit van: Van,
  edit counts: [ShelfCount],
  runs: Runs,
  shelf: [Shelved],
) -> List<Shelved> {
  proved require runs.from < counts.size and counts.size == runs.branches.size
  proved require if counts[runs.from].has_surplus() { shelf.size == counts[runs.from].copies }
  claim one_van_is_topped_up(old van, van, runs)
  claim counts_follow_one_van(old van, van, old counts, counts, runs.from)
  claim shelf_follows_van(old van, van, shelf, result)
  claim has_sent_all_it_can(van, counts, runs, result, :send_to_emptiest)

  var previous: Size? = none
  for done, book in shelf {
    invariant shelf_follows_van(old van, van, shelf[..done], [])

    if not counts[runs.from].has_surplus() { return copy shelf[done..] }

    // Filling a crate before choosing again keeps branches that tie from getting a crate for each
    // copy.
    to = match previous {
      some(at) if counts[at].has_room() and van.open_crate(BranchId(at)) is not none => at
      else => emptiest_in_reach(van, counts, runs) else return copy shelf[done..]
    }

    send(edit van, edit counts, book, runs, to)
    previous = to
  }

  []
}

fn emptiest_in_reach(van: Van, counts: [ShelfCount], runs: Runs) -> Size? {
  claim if result is some(to) {
    to < counts.size
      and can_send(van, counts, runs, to)
      and is_run(runs.branches, BranchId(runs.from), BranchId(to), runs.today)
  }

  claim if result is none {
    every to, count in counts {
      if count.has_room() and is_run(runs.branches, BranchId(runs.from), BranchId(to), runs.today) {
        van.is_full_for(to)
      }
    }
  }

  var best: Size? = none
  for to, count in counts {
    if not can_send(van, counts, runs, to) { continue }
    if best is some(at) and counts[at].fullness() <= count.fullness() { continue }
    best = to
  }

  best
}

fn can_send(van: Van, counts: [ShelfCount], runs: Runs, to: Size) -> Bool {
  counts[to].has_room() and runs.reach(to) and van.has_room_for(BranchId(to))
}

fn send(edit van: Van, edit counts: [ShelfCount], book: Shelved, runs: Runs, to: Size) {
  proved require runs.from < counts.size and to < counts.size and counts.size == runs.branches.size
  proved require van.has_room_for(BranchId(to))

  // A crate that's already open is on a run, so topping it up needs no second look at the runs.
  proved require van.open_crate(BranchId(to)) is not none
    or is_run(runs.branches, BranchId(runs.from), BranchId(to), runs.today)

  // Only a crowded branch loses a copy, and the one that gets it doesn't become crowded.
  proved require counts[runs.from].has_surplus() and counts[to].has_room()
  claim runs.from != to
    and counts[to].copies * 100 <= counts[to].shelf_space * counts[to].fill_percent
  claim one_van_is_topped_up(old van, van, runs)
  claim counts_follow_one_van(old van, van, old counts, counts, runs.from)

  van.pack(book.id, BranchId(to))
  counts[runs.from].copies -= 1
  counts[to].copies += 1
}

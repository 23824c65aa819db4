// Sends copies from crowded shelves to branches that have room, in whatever space is left on
// tonight's runs.

import ./city { Branch, FillPercent, ShelfSpace, SurplusRule }
import ./ids { BranchId, Day }
import ./stock { Shelved, Stock }
import ./timetable_rules { is_run }
import ./van { Van, copies_for, copies_in }

// A branch's shelves as they'll be once the surplus that's packed so far has arrived.
data Load { copies: Size, shelf_space: ShelfSpace, fill_percent: FillPercent }

fn Load.would_be_crowded(self, extra: Size) -> Bool {
  i128(@copies + extra) * 100 > i128(@shelf_space) * i128(@fill_percent)
}

fn Load.has_surplus(self) -> Bool { @would_be_crowded(0) }

// A fill percent may be over 100, so a branch can be full without being crowded.
fn Load.has_room(self) -> Bool { @copies < @shelf_space and not @would_be_crowded(1) }

fn Load.fullness(self) -> F64 { F64(@copies) / F64(@shelf_space) }

// Where one branch's van can go tonight.
data Runs { branches: [Branch], from: Size, today: Day }

fn Runs.reach(self, to: Size) -> Bool {
  @branches[@from].timetable.has_run_to(@branches[to].timetable, @today)
}

spec fn Runs.cover(self, van: Van) -> Bool { van.keeps_to_runs(@branches, BranchId(@from), @today) }

// The most crowded branch has the first pick, and sends the copies that have sat the longest.
pub fn pack_surplus(
  edit vans: [Van],
  stocks: [Stock],
  branches: [Branch],
  rule: SurplusRule,
  fill_percent: FillPercent,
  today: Day,
) {
  proved require vans.size == branches.size and stocks.size == branches.size
  claim every at, van in vans { tops_up((old vans)[at], van, branches.size) }
  claim every at, van in vans {
    if (old vans)[at].keeps_to_runs(branches, BranchId(at), today) {
      van.keeps_to_runs(branches, BranchId(at), today)
    }
  }

  // All the surplus that's sent to a branch, from all the vans together, fits on its shelves.
  claim every to, branch in branches {
    sent = bound_for(vans, to) - bound_for(old vans, to)
    sent == 0 or stocks[to].shelf.size + sent <= branch.shelf_space
  }

  // None of it is surplus there too.
  claim every to, branch in branches {
    sent = bound_for(vans, to) - bound_for(old vans, to)
    sent == 0 or (stocks[to].shelf.size + sent) * 100 <= branch.shelf_space * fill_percent
  }

  // A branch only stays overfull if its van can take no more surplus to one with shelf space left.
  claim if fill_percent <= 100 {
    every from, start in branches {
      every to, end in branches {
        if will_hold(stocks, old vans, vans, from) > start.shelf_space
            and will_hold(stocks, old vans, vans, to) < end.shelf_space
            and is_run(branches, BranchId(from), BranchId(to), today) {
          takes_no_more(vans[from], stocks[from].shelf, rule, to)
        }
      }
    }
  }

  var loads = List.filled_by(branches.size, at => {
    Load { copies: stocks[at].shelf.size, shelf_space: branches[at].shelf_space, fill_percent }
  })

  var crowded = List.filled_by(loads.size, at => at).filter(at => loads[at].has_surplus())
  crowded.sort_by(at => -loads[at].fullness())
  for from in crowded {
    invariant loads.size == branches.size and every to, branch in branches {
      start = Load { copies: stocks[to].shelf.size, shelf_space: branch.shelf_space, fill_percent }
      takes_in(start, loads[to], bound_for(vans, to) - bound_for(old vans, to))
    }

    var shelf = copy stocks[from].shelf
    shelf.sort_by_int(book => book.since)
    runs = Runs { branches, from, today }
    match rule {
      :send_home => pack_for_home(edit vans[from], edit loads, runs, shelf)
      :send_to_emptiest => pack_for_emptiest(edit vans[from], edit loads, runs, shelf)
    }
  }
}

fn pack_for_home(edit van: Van, edit loads: [Load], runs: Runs, shelf: [Shelved]) {
  claim tops_up(old van, van, loads.size) and evens_out(old van, van, old loads, loads)
  claim if runs.cover(old van) { runs.cover(van) }

  for book in shelf {
    if not loads[runs.from].has_surplus() { return }
    home = Int(book.home)
    if can_send(van, loads, runs, home) { send(edit van, edit loads, book, runs.from, home) }
  }
}

fn pack_for_emptiest(edit van: Van, edit loads: [Load], runs: Runs, shelf: [Shelved]) {
  claim tops_up(old van, van, loads.size) and evens_out(old van, van, old loads, loads)
  claim if runs.cover(old van) { runs.cover(van) }

  var previous: Size? = none
  for book in shelf {
    // A crate that's already open is on a run, so topping it up needs no second look at the runs.
    invariant evens_out(old van, van, old loads, loads)
      and if runs.cover(old van) { runs.cover(van) }

    if not loads[runs.from].has_surplus() { return }

    // Filling a crate before choosing again keeps branches that tie from getting a crate for each
    // copy.
    to = match previous {
      some(at) if loads[at].has_room() and van.open_crate(BranchId(at)) is not none => at
      else => emptiest_in_reach(van, loads, runs) else return
    }

    send(edit van, edit loads, book, runs.from, to)
    previous = to
  }
}

fn emptiest_in_reach(van: Van, loads: [Load], runs: Runs) -> Size? {
  var best: Size? = none
  for to, load in loads {
    if not can_send(van, loads, runs, to) { continue }
    if best is some(at) and loads[at].fullness() <= load.fullness() { continue }
    best = to
  }

  best
}

fn can_send(van: Van, loads: [Load], runs: Runs, to: Size) -> Bool {
  loads[to].has_room() and runs.reach(to) and van.has_room_for(BranchId(to))
}

fn send(edit van: Van, edit loads: [Load], book: Shelved, from: Size, to: Size) {
  proved require from < loads.size and to < loads.size and van.has_room_for(BranchId(to))

  // Only a crowded branch loses a copy, and the one that gets it doesn't become crowded.
  proved require loads[from].has_surplus() and loads[to].has_room()
  claim from != to and loads[to].copies * 100 <= loads[to].shelf_space * loads[to].fill_percent
  claim evens_out(old van, van, old loads, loads)

  van.pack(book.id, BranchId(to))
  loads[from].copies -= 1
  loads[to].copies += 1
}

// Nothing has left the van, and any new crate is for one of these branches.
pub spec fn tops_up(before: Van, after: Van, branch_count: Int) -> Bool {
  after.extends(before) and if before.is_within(branch_count) { after.is_within(branch_count) }
}

spec fn bound_for(vans: [Van], to: Int) -> Int { vans.sum(van => copies_for(van.crates, to)) }

// What a branch's shelves will hold once the copies that were added to the vans have moved.
spec fn will_hold(stocks: [Stock], before: [Van], after: [Van], at: Int) -> Int {
  stocks[at].shelf.size
    + (bound_for(after, at) - bound_for(before, at))
    - (copies_in(after[at].crates) - copies_in(before[at].crates))
}

// The van has no room for this branch, or has every copy that the rule could send there.
spec fn takes_no_more(van: Van, shelf: [Shelved], rule: SurplusRule, to: Int) -> Bool {
  van.is_full_for(to)
    or (rule is :send_home and every book in shelf {
      if Int(book.home) == to { van.carries(book.id) }
    })
}

// Each branch's load has kept up with what was added to the van.
spec fn evens_out(before: Van, after: Van, old_loads: [Load], loads: [Load]) -> Bool {
  loads.size == old_loads.size and every to, load in loads {
    takes_in(old_loads[to], load, copies_for(after.crates, to) - copies_for(before.crates, to))
  }
}

// A branch either gets copies that it has room for, or gives up ones that it has no room for.
spec fn takes_in(before: Load, after: Load, sent: Int) -> Bool {
  limit = before.shelf_space * before.fill_percent
  after.shelf_space == before.shelf_space
    and after.fill_percent == before.fill_percent
    and if sent == 0 {
      after.copies == before.copies
        or (after.copies < before.copies and (after.copies + 1) * 100 > limit)
    } else {
      sent > 0
        and after.copies == before.copies + sent
        and after.copies * 100 <= limit
        and after.copies <= before.shelf_space
    }
}

// Sends copies from crowded shelves to branches that have room, in whatever space is left on
// tonight's runs.

import ./city { Branch, FillPercent, ShelfSpace, SurplusRule }
import ./ids { BranchId, Day }
import ./stock { Sendable, Shelved }
import ./timetable_rules { is_run }
import ./van { Van, copies_for, copies_in }

// A branch's shelves as they'll be once the surplus that's packed so far has arrived.
data Load { copies: Size, shelf_space: ShelfSpace, fill_percent: FillPercent }

fn Load.would_be_crowded(self, extra: Size) -> Bool {
  i128(@copies + extra) * 100 > i128(@shelf_space) * i128(@fill_percent)
}

fn Load.has_surplus(self) -> Bool { @would_be_crowded(0) }

// A fill percent may be over 100, so a branch can be full without being crowded.
fn Load.has_room(self) -> Bool { @copies < @shelf_space and not @would_be_crowded(1) }

fn Load.fullness(self) -> F64 { F64(@copies) / F64(@shelf_space) }

// Where one branch's van can go tonight.
data Runs { branches: [Branch], from: Size, today: Day }

fn Runs.reach(self, to: Size) -> Bool {
  @branches[@from].timetable.has_run_to(@branches[to].timetable, @today)
}

spec fn Runs.cover(self, van: Van) -> Bool { van.keeps_to_runs(@branches, BranchId(@from), @today) }

// Evens the shelves out to the fill percent. If that's under 100, a second round then moves what
// still overflows to any branch that has shelf space left.
pub fn pack_surplus(
  edit vans: [Van],
  stocks: [Sendable],
  branches: [Branch],
  rule: SurplusRule,
  fill_percent: FillPercent,
  today: Day,
) {
  proved require vans.size == branches.size and stocks.size == branches.size
  claim top_up_on_runs(old vans, vans, branches, today)

  // All the surplus that's sent to a branch, from all the vans together, fits on its shelves.
  claim every to, branch in branches {
    bound_for(vans, to) == bound_for(old vans, to)
      or will_hold(stocks, old vans, vans, to) <= branch.shelf_space
  }

  // Unless there's overflow for a second round, it fits even if nothing leaves that branch, and
  // none of it is surplus there too.
  claim if fill_percent >= 100
      or every at, branch in branches { stocks[at].shelf.size <= branch.shelf_space } {
    every to, branch in branches {
      sent = bound_for(vans, to) - bound_for(old vans, to)
      sent == 0
        or (stocks[to].shelf.size + sent) * 100 <= branch.shelf_space * min(fill_percent, 100)
    }
  }

  // A branch only stays overfull if its van can take no more surplus to one with shelf space left.
  claim if fill_percent <= 100 {
    every from, start in branches {
      every to, end in branches {
        if will_hold(stocks, old vans, vans, from) > start.shelf_space
            and will_hold(stocks, old vans, vans, to) < end.shelf_space
            and is_run(branches, BranchId(from), BranchId(to), today) {
          takes_no_more(vans[from], stocks[from].shelf, rule, to)
        }
      }
    }
  }

  var loads = List.filled_by(branches.size, at => {
    Load { copies: stocks[at].shelf.size, shelf_space: branches[at].shelf_space, fill_percent }
  })

  // What each branch could still send. One that isn't crowded now sends nothing in either round.
  var unsent = List.filled_by(branches.size, at => {
    if loads[at].has_surplus() { stocks[at].shelf_in_turn() } else { List<Shelved>() }
  })

  pack_round(edit vans, edit loads, edit unsent, branches, rule, today)
  prove every at, stock in stocks {
    if loads[at].has_surplus() { accounts_for(stock.shelf, unsent[at], vans[at]) }
  }

  if fill_percent < 100 {
    spec first_vans = vans
    spec first_unsent = unsent
    loads = loads.map(load => Load { ..load, fill_percent: 100 })
    prove every at, load in loads {
      if load.has_surplus() { stocks[at].shelf.size > branches[at].shelf_space }
    }

    pack_round(edit vans, edit loads, edit unsent, branches, rule, today)
    prove every at, stock in stocks {
      if loads[at].copies > loads[at].shelf_space {
        accounts_for(stock.shelf, unsent[at], vans[at])
      }
    } by {
      still_accounted_for(stock.shelf, first_unsent[at], unsent[at], first_vans[at], vans[at])
    }
  }
}

// The most crowded branch has the first pick.
fn pack_round(
  edit vans: [Van],
  edit loads: [Load],
  edit unsent: [List<Shelved>],
  branches: [Branch],
  rule: SurplusRule,
  today: Day,
) {
  proved require vans.size == branches.size and loads.size == branches.size
  proved require unsent.size == branches.size
  proved require every at, load in loads {
    if load.has_surplus() { unsent[at].size == load.copies }
  }

  claim top_up_on_runs(old vans, vans, branches, today)
  claim keep_count(old vans, vans, old loads, loads, old unsent, unsent)
  claim if every load in old loads { not load.has_surplus() } { identical(vans, old vans) }
  claim every from, van in vans {
    has_sent_all_it_can(van, loads, Runs { branches, from, today }, unsent[from], rule)
  }

  var crowded = List.filled_by(loads.size, at => at).filter(at => loads[at].has_surplus())
  crowded.sort_by(at => -loads[at].fullness())
  for done, from in crowded {
    invariant keep_count(old vans, vans, old loads, loads, old unsent, unsent)
    invariant every at, van in vans {
      crowded[done..].has(at)
        or has_sent_all_it_can(van, loads, Runs { branches, from: at, today }, unsent[at], rule)
    }

    runs = Runs { branches, from, today }
    unsent[from] = match rule {
      :send_home => pack_for_home(edit vans[from], edit loads, runs, unsent[from])
      :send_to_emptiest => pack_for_emptiest(edit vans[from], edit loads, runs, unsent[from])
    }
  }
}

// Returns the copies that it leaves on the shelf.
fn pack_for_home(edit van: Van, edit loads: [Load], runs: Runs, shelf: [Shelved]) -> List<Shelved> {
  proved require runs.from < loads.size and loads.size == runs.branches.size
  claim tops_up(old van, van, loads.size) and evens_out(old van, van, old loads, loads, runs.from)
  claim if runs.cover(old van) { runs.cover(van) }
  claim takes_from(old van, van, shelf, result)
  claim has_sent_all_it_can(van, loads, runs, result, :send_home)

  var left = List<Shelved>()
  for done, book in shelf {
    invariant tops_up(old van, van, loads.size)
      and evens_out(old van, van, old loads, loads, runs.from)
    invariant takes_from(old van, van, shelf[..done], left)
    invariant has_sent_all_it_can(van, loads, runs, left, :send_home)

    if not loads[runs.from].has_surplus() { return left + shelf[done..] }
    home = Int(book.home)
    if can_send(van, loads, runs, home) {
      send(edit van, edit loads, book, runs.from, home)
    } else {
      left.push(book)
    }
  }

  left
}

// Returns the copies that it leaves on the shelf.
fn pack_for_emptiest(
  edit van: Van,
  edit loads: [Load],
  runs: Runs,
  shelf: [Shelved],
) -> List<Shelved> {
  proved require runs.from < loads.size and loads.size == runs.branches.size
  proved require if loads[runs.from].has_surplus() { shelf.size == loads[runs.from].copies }
  claim tops_up(old van, van, loads.size) and evens_out(old van, van, old loads, loads, runs.from)
  claim if runs.cover(old van) { runs.cover(van) }
  claim takes_from(old van, van, shelf, result)
  claim has_sent_all_it_can(van, loads, runs, result, :send_to_emptiest)

  var previous: Size? = none
  for done, book in shelf {
    // A crate that's already open is on a run, so topping it up needs no second look at the runs.
    invariant evens_out(old van, van, old loads, loads, runs.from)
      and if runs.cover(old van) { runs.cover(van) }
    invariant takes_from(old van, van, shelf[..done], [])

    if not loads[runs.from].has_surplus() { return copy shelf[done..] }

    // Filling a crate before choosing again keeps branches that tie from getting a crate for each
    // copy.
    to = match previous {
      some(at) if loads[at].has_room() and van.open_crate(BranchId(at)) is not none => at
      else => emptiest_in_reach(van, loads, runs) else return copy shelf[done..]
    }

    send(edit van, edit loads, book, runs.from, to)
    previous = to
  }

  []
}

fn emptiest_in_reach(van: Van, loads: [Load], runs: Runs) -> Size? {
  claim if result is none {
    every to, load in loads {
      if load.has_room() and is_run(runs.branches, BranchId(runs.from), BranchId(to), runs.today) {
        van.is_full_for(to)
      }
    }
  }

  var best: Size? = none
  for to, load in loads {
    if not can_send(van, loads, runs, to) { continue }
    if best is some(at) and loads[at].fullness() <= load.fullness() { continue }
    best = to
  }

  best
}

fn can_send(van: Van, loads: [Load], runs: Runs, to: Size) -> Bool {
  loads[to].has_room() and runs.reach(to) and van.has_room_for(BranchId(to))
}

fn send(edit van: Van, edit loads: [Load], book: Shelved, from: Size, to: Size) {
  proved require from < loads.size and to < loads.size and van.has_room_for(BranchId(to))

  // Only a crowded branch loses a copy, and the one that gets it doesn't become crowded.
  proved require loads[from].has_surplus() and loads[to].has_room()
  claim from != to and loads[to].copies * 100 <= loads[to].shelf_space * loads[to].fill_percent
  claim evens_out(old van, van, old loads, loads, from)

  van.pack(book.id, BranchId(to))
  loads[from].copies -= 1
  loads[to].copies += 1
}

// Nothing has left the van, and any new crate is for one of these branches.
pub spec fn tops_up(before: Van, after: Van, branch_count: Int) -> Bool {
  after.extends(before) and if before.is_within(branch_count) { after.is_within(branch_count) }
}

// Each van has only been topped up, and only for tonight's runs.
spec fn top_up_on_runs(before: [Van], after: [Van], branches: [Branch], today: Int) -> Bool {
  after.size == before.size and every at, van in after {
    tops_up(before[at], van, branches.size)
      and if before[at].keeps_to_runs(branches, BranchId(at), today) {
        van.keeps_to_runs(branches, BranchId(at), today)
      }
  }
}

spec fn bound_for(vans: [Van], to: Int) -> Int { vans.sum(van => copies_for(van.crates, to)) }

// What a branch's shelves will hold once the copies that were added to the vans have moved.
spec fn will_hold(stocks: [Sendable], before: [Van], after: [Van], at: Int) -> Int {
  stocks[at].shelf.size
    + (bound_for(after, at) - bound_for(before, at))
    - (copies_in(after[at].crates) - copies_in(before[at].crates))
}

// The van has no room for this branch, or has every copy that the rule could send there.
spec fn takes_no_more(van: Van, shelf: [Shelved], rule: SurplusRule, to: Int) -> Bool {
  van.is_full_for(to)
    or (rule is :send_home and every book in shelf {
      if Int(book.home) == to { van.carries(book.id) }
    })
}

// If its branch still has surplus, the van can take no more to any branch that has room.
spec fn has_sent_all_it_can(
  van: Van,
  loads: [Load],
  runs: Runs,
  shelf: [Shelved],
  rule: SurplusRule,
) -> Bool {
  if loads[runs.from].has_surplus() {
    every to, load in loads {
      if load.has_room() and is_run(runs.branches, BranchId(runs.from), BranchId(to), runs.today) {
        takes_no_more(van, shelf, rule, to)
      }
    }
  }
}

// What has gone from the shelf is just what was added to the van.
spec fn takes_from(before: Van, after: Van, shelf: [Shelved], left: [Shelved]) -> Bool {
  shelf.size - left.size == copies_in(after.crates) - copies_in(before.crates)
    and accounts_for(shelf, left, after)
}

spec fn accounts_for(shelf: [Shelved], left: [Shelved], van: Van) -> Bool {
  every book in shelf { left.has(book) or van.carries(book.id) }
}

proof fn still_accounted_for(
  shelf: [Shelved],
  left: [Shelved],
  later: [Shelved],
  before: Van,
  after: Van,
) {
  claim if after.extends(before)
      and accounts_for(shelf, left, before)
      and accounts_for(left, later, after) {
    accounts_for(shelf, later, after)
  }
}

// Each branch's load has kept up with what was added to the van.
spec fn evens_out(before: Van, after: Van, old_loads: [Load], loads: [Load], from: Int) -> Bool {
  loads.size == old_loads.size and every at, load in loads {
    received = copies_for(after.crates, at) - copies_for(before.crates, at)
    sent = if at == from { copies_in(after.crates) - copies_in(before.crates) } else { 0 }
    takes_in(old_loads[at], load, received, sent)
  }
}

// Each branch's load and unsent copies have kept up with what was added to all the vans.
spec fn keep_count(
  before: [Van],
  after: [Van],
  old_loads: [Load],
  loads: [Load],
  shelves: [List<Shelved>],
  unsent: [List<Shelved>],
) -> Bool {
  every at, load in loads {
    received = bound_for(after, at) - bound_for(before, at)
    sent = copies_in(after[at].crates) - copies_in(before[at].crates)
    takes_in(old_loads[at], load, received, sent)
      and takes_from(before[at], after[at], shelves[at], unsent[at])
  }
}

// In one round, a branch either gets copies that it has room for, or gives up ones that it has no
// room for.
spec fn takes_in(before: Load, after: Load, received: Int, sent: Int) -> Bool {
  limit = before.shelf_space * before.fill_percent
  after.shelf_space == before.shelf_space
    and after.fill_percent == before.fill_percent
    and after.copies == before.copies + received - sent
    and if received == 0 {
      sent == 0 or (sent > 0 and (after.copies + 1) * 100 > limit)
    } else {
      received > 0
        and sent == 0
        and after.copies * 100 <= limit
        and after.copies <= before.shelf_space
    }
}

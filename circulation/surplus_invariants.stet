// What the packing keeps true from one copy to the next, from which the claims of `pack_surplus`
// follow.

part of surplus

// A branch's count has kept up with what it received and sent. In one round, it either gets copies
// that it has room for, or gives up ones that it has no room for.
spec fn count_follows(before: ShelfCount, after: ShelfCount, received: Int, sent: Int) -> Bool {
  limit = before.shelf_space * before.fill_percent
  after.shelf_space == before.shelf_space
    and after.fill_percent == before.fill_percent
    and after.copies == before.copies + received - sent
    and if received == 0 {
      sent == 0 or (sent > 0 and (after.copies + 1) * 100 > limit)
    } else {
      received > 0
        and sent == 0
        and after.copies * 100 <= limit
        and after.copies <= before.shelf_space
    }
}

// Every count has kept up with what was added to the van of the branch `from`.
spec fn counts_follow_one_van(
  before: Van,
  after: Van,
  old_counts: [ShelfCount],
  counts: [ShelfCount],
  from: Int,
) -> Bool {
  counts.size == old_counts.size and every at, count in counts {
    received = copies_for(after.crates, at) - copies_for(before.crates, at)
    sent = if at == from { sent_in(before, after) } else { 0 }
    count_follows(old_counts[at], count, received, sent)
  }
}

// Every count, and every list of unsent copies, has kept up with what was added to all the vans.
spec fn counts_follow_all_vans(
  before: [Van],
  after: [Van],
  old_counts: [ShelfCount],
  counts: [ShelfCount],
  old_unsent: [List<Shelved>],
  unsent: [List<Shelved>],
) -> Bool {
  every at, count in counts {
    count_follows(
      old_counts[at],
      count,
      received_by(before, after, at),
      sent_in(before[at], after[at]),
    ) and shelf_follows_van(before[at], after[at], old_unsent[at], unsent[at])
  }
}

// What has gone from the shelf is just what was added to the van.
spec fn shelf_follows_van(before: Van, after: Van, shelf: [Shelved], left: [Shelved]) -> Bool {
  shelf.size - left.size == sent_in(before, after) and all_are_left_or_packed(shelf, left, after)
}

spec fn all_are_left_or_packed(shelf: [Shelved], left: [Shelved], van: Van) -> Bool {
  every book in shelf { left.has(book) or van.carries(book.id) }
}

// If its branch still has surplus, the van can take no more to any branch that has room.
spec fn has_sent_all_it_can(
  van: Van,
  counts: [ShelfCount],
  runs: Runs,
  shelf: [Shelved],
  rule: SurplusRule,
) -> Bool {
  if counts[runs.from].has_surplus() {
    every to, count in counts {
      if count.has_room() and is_run(runs.branches, BranchId(runs.from), BranchId(to), runs.today) {
        van_is_done_with(van, shelf, rule, to)
      }
    }
  }
}

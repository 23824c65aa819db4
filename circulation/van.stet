// One branch's van for one evening. Each crate goes to a single branch, so the van can be out of
// room for one branch and still have room for another.

part van_lemmas

import ./city { Branch, CrateSize, VanCrates }
import ./ids { BranchId, CopyId, Day, is_branch }
import ./timetable_rules { is_run }
import ./title { Ticket }

pub data Crate { to: BranchId, copies: List<CopyId> }

pub type Van {
  pub readonly max_crates: VanCrates,
  pub readonly crate_size: CrateSize,
  pub readonly crates: List<Crate> = [],
  // Where each branch's open crate is, if it has one. There may be too many crates to search.
  open_crates: Map<BranchId, Size> = Map(),
}
  claim @crates.size <= @max_crates
  claim every crate in @crates { 1 <= crate.copies.size <= @crate_size }
  // `open_crates` has just the crates that aren't full.
  claim every at, crate in @crates {
    if crate.copies.size < @crate_size { @open_crates.get(crate.to) == at }
  }
  claim every to, at in @open_crates {
    @crates.get(at) is some(crate) and crate.to == to and crate.copies.size < @crate_size
  }
  // The copies for a branch would never fit in fewer crates.
  claim every to: Size {
    copies_for(@crates, to) > (crates_for(@crates, to) - 1) * @crate_size
  }

pub fn Van.new(max_crates: VanCrates, crate_size: CrateSize) -> Van {
  Van { max_crates, crate_size }
}

pub fn Van.copy_count(self) -> Int { @crates.sum(crate => crate.copies.size) }

// Finds a crate for this branch that has been started and isn't full.
pub fn Van.open_crate(self, to: BranchId) -> Size? {
  claim result
    == @crates.find_last_where(crate => crate.to == to and crate.copies.size < @crate_size)

  @open_crates.get(to)
}

pub fn Van.has_room_for(self, to: BranchId) -> Bool {
  @crates.size < @max_crates or @open_crate(to) is not none
}

pub fn Van.pack(edit self, id: CopyId, to: BranchId) {
  proved require @has_room_for(to)
  claim any crate in @crates { crate.to == to and crate.copies.last() == id }
  claim @extends(old self) and copies_in(@crates) == copies_in(old @crates) + 1
  claim every branch: Size {
    copies_for(@crates, branch) == copies_for(old @crates, branch) + Int(branch == Int(to))
  }

  proof full_crates(@crates, Int(to), @crate_size)
  match @open_crate(to) {
    some(open) => {
      @crates[open].copies.push(id)
      if @crates[open].copies.size == @crate_size { @open_crates.swap_remove(to) }
    }
    none => {
      if @crate_size > 1 { @open_crates[to] = @crates.size }
      @crates.push(Crate { to, copies: [id] })
    }
  }
}

// Why a copy is on the dock. A reserved one has its reader's ticket in its title's line.
pub type Errand = reserved(Ticket) | going_home

// A copy that's waiting on the dock.
pub data Parcel { id: CopyId, to: BranchId, since: Day, title: Size, errand: Errand }

pub fn Parcel.is_reserved(self) -> Bool { @errand is :reserved(_) }

// Among copies of one title, a reserved one goes by its reader's place in line, and any other by
// its number.
fn Parcel.rank_in_title(self) -> Int {
  match @errand {
    :reserved(ticket) => ticket
    :going_home => Int(@id)
  }
}

// Orders parcels that are all reserved, or all going home: by time on the dock, then by title, and
// then by their rank in it. On a large backlog, two stable sorts are much faster than one by all
// three.
fn in_turn(take parcels: List<Parcel>) -> List<Parcel> {
  claim every parcel in old parcels { result.has(parcel) }
  claim every parcel in result { (old parcels).has(parcel) }

  var sorted = parcels
  sorted.sort_by(parcel => (parcel.title, parcel.rank_in_title()))
  sorted.sort_by_int(parcel => parcel.since)
  sorted
}

// Packs the reserved copies and then the others, each in their turn.
pub fn Van.pack_dock(edit self, parcels: [Parcel]) {
  proved require @crates.is_empty()
  claim @extends(old self) and @serves_reserved_first(parcels)
  claim every crate in @crates {
    any parcel in parcels { parcel.to == crate.to }
  }

  // On a large backlog, this is quicker than filtering it twice.
  var reserved = List<Parcel>(), going_home = List<Parcel>()
  reserved.reserve(parcels.size)
  going_home.reserve(parcels.size)
  for done, parcel in parcels {
    invariant reserved == parcels[..done].filter(earlier => earlier.is_reserved())
    invariant going_home == parcels[..done].filter(earlier => not earlier.is_reserved())

    if parcel.is_reserved() { reserved.push(parcel) } else { going_home.push(parcel) }
  }

  @pack_each(in_turn(reserved))
  spec reserved_only = self
  proof packs_reserved_tightly(self, parcels)
  @pack_each(in_turn(going_home))
  proof extending_displaces_nothing(reserved_only, self, parcels)
}

// Packs those that there's room for.
fn Van.pack_each(edit self, parcels: [Parcel]) {
  claim @extends(old self)
  claim every parcel in parcels { @carries(parcel.id) or not @has_room_for(parcel.to) }
  claim every at, crate in @crates {
    at < old @crates.size or any parcel in parcels { parcel.to == crate.to }
  }

  claim if old @crates.is_empty() {
    every crate in @crates {
      every id in crate.copies {
        any parcel in parcels { parcel.id == id }
      }
    }
  }

  for parcel in parcels {
    if @has_room_for(parcel.to) { @pack(parcel.id, parcel.to) }
  }
}

// It's the same van, and all that was in it is still in the same crate.
pub spec fn Van.extends(self, before: Van) -> Bool {
  @max_crates == before.max_crates
    and @crate_size == before.crate_size
    and @crates.size >= before.crates.size
    and every at, was in before.crates {
      @crates[at].to == was.to and was.copies.is_prefix_of(@crates[at].copies)
    }
}

pub spec fn Van.carries(self, id: CopyId) -> Bool {
  any crate in @crates { crate.copies.has(id) }
}

// It has all its crates, and those for this branch are full.
pub spec fn Van.is_full_for(self, to: Int) -> Bool {
  @crates.size == @max_crates and every crate in @crates {
    if Int(crate.to) == to { crate.copies.size == @crate_size }
  }
}

// A reserved copy is only left behind if other reserved copies leave no room for it.
pub spec fn Van.serves_reserved_first(self, parcels: [Parcel]) -> Bool {
  every parcel in parcels {
    if parcel.is_reserved() {
      @carries(parcel.id) or @is_full_of_reserved(parcels, Int(parcel.to))
    }
  }
}

// Its reserved copies alone need all its crates, and fill those that go to this branch.
pub spec fn Van.is_full_of_reserved(self, parcels: [Parcel], to: Int) -> Bool {
  @crates.size == @max_crates
    and reserved_for(@crates, to, parcels) >= crates_for(@crates, to) * @crate_size
    and every other: Size {
      reserved_for(@crates, other, parcels) > (crates_for(@crates, other) - 1) * @crate_size
    }
}

pub spec fn is_reserved_in(parcels: [Parcel], id: CopyId) -> Bool {
  any parcel in parcels { parcel.id == id and parcel.is_reserved() }
}

pub spec fn reserved_for(crates: [Crate], to: Int, parcels: [Parcel]) -> Int {
  crates.sum(crate => {
    if Int(crate.to) == to { crate.copies.count(id => is_reserved_in(parcels, id)) } else { 0 }
  })
}

pub spec fn Van.is_within(self, branch_count: Int) -> Bool {
  every crate in @crates { is_branch(crate.to, branch_count) }
}

pub spec fn Van.keeps_to_runs(self, branches: [Branch], from: BranchId, today: Int) -> Bool {
  every crate in @crates { is_run(branches, from, crate.to, today) }
}

pub spec fn crates_for(crates: [Crate], to: Int) -> Int {
  crates.count(crate => Int(crate.to) == to)
}

pub spec fn copies_for(crates: [Crate], to: Int) -> Int {
  crates.sum(crate => if Int(crate.to) == to { crate.copies.size } else { 0 })
}

pub spec fn copies_in(crates: [Crate]) -> Int { crates.sum(crate => crate.copies.size) }

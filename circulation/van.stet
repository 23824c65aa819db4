// One branch's van for one evening. Each crate goes to a single branch, so the van can be out of
// room for one branch and still have room for another.

import ./city { CrateSize, VanCrates }
import ./ids { BranchId, CopyId, Day, is_branch }

pub data Crate { to: BranchId, copies: List<CopyId> }

pub type Van {
  pub readonly max_crates: VanCrates,
  pub readonly crate_size: CrateSize,
  pub readonly crates: List<Crate> = [],
}
  claim @crates.size <= @max_crates
  claim every crate in @crates { 1 <= crate.copies.size <= @crate_size }

pub fn Van.new(max_crates: VanCrates, crate_size: CrateSize) -> Van {
  Van { max_crates, crate_size }
}

pub fn Van.copy_count(self) -> Int { @crates.sum(crate => crate.copies.size) }

// Finds a crate for this branch that has been started and isn't full.
pub fn Van.open_crate(self, to: BranchId) -> Size? {
  @crates.find_last_where(crate => crate.to == to and crate.copies.size < @crate_size)
}

pub fn Van.has_room_for(self, to: BranchId) -> Bool {
  @crates.size < @max_crates or @open_crate(to) is not none
}

pub fn Van.pack(edit self, id: CopyId, to: BranchId) {
  proved require @has_room_for(to)
  claim any crate in @crates { crate.to == to and crate.copies.last() == id }
  claim @max_crates == old @max_crates and @crate_size == old @crate_size

  match @open_crate(to) {
    some(open) => @crates[open].copies.push(id)
    none => @crates.push(Crate { to, copies: [id] })
  }
}

// A copy that's waiting on the dock.
pub data Parcel { id: CopyId, to: BranchId, is_reserved: Bool, since: Day }

// Packs reserved copies and then the others, each in order of how long they've waited.
pub fn Van.pack_dock(edit self, dock: [Parcel]) {
  claim @max_crates == old @max_crates and @crate_size == old @crate_size
  claim every branch_count: Size {
    if (old self).is_within(branch_count)
        and every parcel in dock { is_branch(parcel.to, branch_count) } {
      @is_within(branch_count)
    }
  }

  for parcel in dock.sorted_by(parcel => (not parcel.is_reserved, parcel.since)) {
    if @has_room_for(parcel.to) { @pack(parcel.id, parcel.to) }
  }
}

pub spec fn Van.is_within(self, branch_count: Int) -> Bool {
  every crate in @crates { is_branch(crate.to, branch_count) }
}

pub spec fn crates_for(crates: [Crate], to: Int) -> Int {
  crates.count(crate => Int(crate.to) == to)
}

pub spec fn copies_for(crates: [Crate], to: Int) -> Int {
  crates.sum(crate => if Int(crate.to) == to { crate.copies.size } else { 0 })
}

pub proof fn copies_fit(crates: [Crate], to: Int, crate_size: Int) {
  require every crate in crates { crate.copies.size <= crate_size }
  claim copies_for(crates, to) <= crates_for(crates, to) * crate_size
}

pub proof fn crates_by_branch(crates: [Crate], branch_count: Int) {
  claim range_list(0, branch_count).sum(to => crates_for(crates, to))
    == crates.count(crate => 0 <= Int(crate.to) < branch_count)
}

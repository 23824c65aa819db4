// Facts about counting crates and copies, which the proofs about vans use.

part of van

pub proof fn copies_fit(crates: [Crate], to: Int, crate_size: Int) {
  require every crate in crates { crate.copies.size <= crate_size }
  claim copies_for(crates, to) <= crates_for(crates, to) * crate_size
}

pub proof fn crates_by_branch(crates: [Crate], branch_count: Int) {
  claim range_list(0, branch_count).sum(to => crates_for(crates, to))
    == crates.count(crate => 0 <= Int(crate.to) < branch_count)
}

proof fn packs_reserved_tightly(van: Van, dock: [Parcel]) {
  require every crate in van.crates {
    every id in crate.copies { is_reserved_in(dock, id) }
  }

  require every parcel in dock {
    if parcel.is_reserved() { van.carries(parcel.id) or not van.has_room_for(parcel.to) }
  }

  claim van.serves_reserved_first(dock)

  prove every to: Int {
    reserved_for(van.crates, to, dock) == copies_for(van.crates, to)
  }

  prove every parcel in dock {
    if not van.has_room_for(parcel.to) { van.is_full_of_reserved(dock, Int(parcel.to)) }
  } by {
    full_crates(van.crates, Int(parcel.to), van.crate_size)
  }
}

proof fn full_crates(crates: [Crate], to: Int, crate_size: Int) {
  claim if every crate in crates { Int(crate.to) != to or crate.copies.size == crate_size } {
    copies_for(crates, to) == crates_for(crates, to) * crate_size
  }
}

pub proof fn extending_displaces_nothing(before: Van, after: Van, dock: [Parcel]) {
  require after.extends(before) and before.serves_reserved_first(dock)
  claim after.serves_reserved_first(dock)

  if before.crates.size == before.max_crates {
    prove every to: Int {
      crates_for(after.crates, to) == crates_for(before.crates, to)
        and reserved_for(after.crates, to, dock) >= reserved_for(before.crates, to, dock)
    } by {
      fuller_crates(before.crates, after.crates, to, dock)
    }
  }
}

proof fn fuller_crates(before: [Crate], after: [Crate], to: Int, dock: [Parcel]) {
  require after.size == before.size
  require every at, was in before {
    after[at].to == was.to and was.copies.is_prefix_of(after[at].copies)
  }

  claim crates_for(after, to) == crates_for(before, to)
  claim reserved_for(after, to, dock) >= reserved_for(before, to, dock)
}

// Facts about counting crates and copies, which the proofs about vans use.

part of van

pub proof fn copies_fit(crates: [Crate], to: Int, crate_size: Int) {
  require every crate in crates { crate.copies.size <= crate_size }
  claim copies_for(crates, to) <= crates_for(crates, to) * crate_size
}

pub proof fn crates_by_branch(crates: [Crate], branch_count: Int) {
  claim range_list(0, branch_count).sum(to => crates_for(crates, to))
    == crates.count(crate => 0 <= Int(crate.to) < branch_count)
}

proof fn packs_reserved_tightly(van: Van, parcels: [Parcel]) {
  require every crate in van.crates {
    every id in crate.copies { is_reserved_in(parcels, id) }
  }

  require every parcel in parcels {
    if parcel.is_reserved() { van.carries(parcel.id) or not van.has_room_for(parcel.to) }
  }

  claim van.serves_reserved_first(parcels)

  prove every to: Int {
    reserved_for(van.crates, to, parcels) == copies_for(van.crates, to)
  }

  prove every parcel in parcels {
    if not van.has_room_for(parcel.to) { van.is_full_of_reserved(parcels, Int(parcel.to)) }
  } by {
    full_crates(van.crates, Int(parcel.to), van.crate_size)
  }
}

proof fn full_crates(crates: [Crate], to: Int, crate_size: Int) {
  claim if every crate in crates { Int(crate.to) != to or crate.copies.size == crate_size } {
    copies_for(crates, to) == crates_for(crates, to) * crate_size
  }
}

pub proof fn extending_displaces_nothing(before: Van, after: Van, parcels: [Parcel]) {
  require after.extends(before) and before.serves_reserved_first(parcels)
  claim after.serves_reserved_first(parcels)

  if before.crates.size == before.max_crates {
    prove every to: Int {
      crates_for(after.crates, to) == crates_for(before.crates, to)
        and reserved_for(after.crates, to, parcels) >= reserved_for(before.crates, to, parcels)
    } by {
      fuller_crates(before.crates, after.crates, to, parcels)
    }
  }
}

proof fn fuller_crates(before: [Crate], after: [Crate], to: Int, parcels: [Parcel]) {
  require after.size == before.size
  require every at, was in before {
    after[at].to == was.to and was.copies.is_prefix_of(after[at].copies)
  }

  claim crates_for(after, to) == crates_for(before, to)
  claim reserved_for(after, to, parcels) >= reserved_for(before, to, parcels)
}

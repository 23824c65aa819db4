const north = BranchId(0)
const south = BranchId(1)
const east = BranchId(2)

fn parcel(id: Int, to: BranchId, since: Day, errand: Errand = :going_home) -> Parcel {
  Parcel { id: CopyId(id), to, since, title: 0, errand }
}

fn packed(max_crates: VanCrates, dock: [Parcel]) -> List<(BranchId, List<Int>)> {
  var van = Van.new(max_crates, crate_size: 2)
  van.pack_dock(dock)
  van.crates.map(crate => (crate.to, crate.copies.map(id => Int(id))))
}

test "a reserved copy goes first, and then the one that has waited the longest" {
  dock = [parcel(0, north, 2), parcel(1, north, 1), parcel(2, north, 5, errand: :reserved(0))]
  expect packed(1, dock) == [(north, [2, 1])]
  expect packed(2, dock) == [(north, [2, 1]), (north, [0])]
}

test "a later copy rides in an open crate, past one that would need a new crate" {
  dock = [parcel(0, north, 1), parcel(1, south, 2), parcel(2, east, 3), parcel(3, north, 4)]
  expect packed(2, dock) == [(north, [0, 3]), (south, [1])]
}

test "ties go by title, and then by place in line or copy number, however the dock is listed" {
  var dock = [
    Parcel { ..parcel(5, north, 1, errand: :reserved(7)), title: 0 },
    Parcel { ..parcel(4, north, 1, errand: :reserved(8)), title: 0 },
    Parcel { ..parcel(3, north, 1, errand: :reserved(0)), title: 1 },
    Parcel { ..parcel(1, north, 1), title: 0 },
    Parcel { ..parcel(2, north, 1), title: 0 },
    Parcel { ..parcel(0, north, 1), title: 1 },
  ]

  if each(false, true) { dock.reverse() }
  expect packed(3, dock) == [(north, [5, 4]), (north, [3, 1]), (north, [2, 0])]
}

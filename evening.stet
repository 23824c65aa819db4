// What the library does after it closes each day.

part of drift

// Unloads yesterday's vans, expires uncollected copies, fills reservations, and packs tonight's
// vans. It's then the next day.
export fn Library.end_day(edit self) {
  for edit title in @titles {
    title.unload_vans(@today)
    while title.expire_one(@policy.hold_days, @today) is some(hold) {
      @records[Int(hold.pickup)].outcomes.expired += 1
    }

    title.fill(@today)
  }

  stocks = take_stock(@titles, @branches.size)
  var vans = @branches.map(branch => Van.new(branch.van_crates, @policy.crate_size))
  for from, stock in stocks { vans[from].pack_dock(stock.dock) }

  // Surplus is packed last, so that it only gets room that nothing else could use.
  if @policy.routing.surplus is some(rule) {
    pack_surplus(edit vans, stocks, @branches, rule, @policy.fill_percent)
  }

  for from, van in vans { @send(van, from, on_shelf: stocks[from].shelf.size) }
  @today += 1
}

export fn Library.day(self) -> Day { @today }

// Moves the packed copies into a branch's van, and records how that leaves its shelves.
fn Library.send(edit self, van: Van, from: Size, on_shelf: Size) {
  var left_on_shelf: Int = on_shelf
  for crate in van.crates {
    for id in crate.copies {
      Listing { title, slot } = @listings[Int(id)]
      if @titles[title].books[slot].place is :shelf(_) { left_on_shelf -= 1 }
      @titles[title].load(slot, Leg { from: BranchId(from), to: crate.to }, @today)
    }
  }

  edit records = @records[from]
  records.nightly.push(left_on_shelf)
  records.copies_sent += van.copy_count()
  records.crates_sent += van.crates.size
}

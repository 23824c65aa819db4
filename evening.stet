// What the library does after it closes each day.

part of drift

// Unloads yesterday's vans, expires uncollected copies, fills reservations, and packs tonight's
// vans. It's then the next day.
export fn Library.end_day(edit self) {
  for edit title in @titles {
    title.unload_vans(@today)
    while title.expire_one(@policy.hold_days, @today) is not none {}
    title.fill(@today)
  }

  stocks = take_stock(@titles, @branches.size)
  var vans = @branches.map(branch => Van.new(branch.van_crates, @policy.crate_size))
  for from, stock in stocks { vans[from].pack_dock(stock.dock) }

  // Surplus is packed last, so that it only gets room that nothing else could use.
  if @policy.routing.surplus is some(rule) {
    pack_surplus(edit vans, stocks, @branches, rule, @policy.fill_percent)
  }

  for from, van in vans { @send(van, BranchId(from)) }
  @today += 1
}

export fn Library.day(self) -> Day { @today }

fn Library.send(edit self, van: Van, from: BranchId) {
  for crate in van.crates {
    for id in crate.copies {
      Listing { title, slot } = @listings[Int(id)]
      @titles[title].load(slot, Leg { from, to: crate.to }, @today)
    }
  }
}

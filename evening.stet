// What the library does after it closes each day.

part of drift

// Unloads yesterday's vans, expires uncollected copies, fills reservations, and packs tonight's
// vans. It's then the next day.
export fn Library.end_day(edit self) {
  claim @today == old @today + 1
  claim keeps_hold_days(old @titles, @titles, @policy.hold_days, old @today)
  claim every title in @titles { leaves_no_copy_idle(title) }

  for edit title in @titles { settle(edit title, edit @records, @policy.hold_days, @today) }

  spec settled = @titles
  stocks = take_stock(@titles, @branches.size)
  var vans = @branches.map(branch => Van.new(branch.van_crates, @policy.crate_size))
  for from, stock in stocks { vans[from].pack_dock(stock.dock) }

  // Surplus is packed last, so that it only gets room that nothing else could use.
  if @policy.routing.surplus is some(rule) {
    pack_surplus(edit vans, stocks, @branches, rule, @policy.fill_percent)
  }

  for from, van in vans {
    invariant only_loads(settled, @titles)

    @send(van, from, on_shelf: stocks[from].shelf.size)
  }

  @today += 1
}

export fn Library.day(self) -> Day { @today }

// Does the part of the evening's work that concerns one title alone.
fn settle(edit title: Title, edit records: [Records], hold_days: HoldDays, today: Day) {
  claim expires_on_time(old title, title, hold_days, today) and leaves_no_copy_idle(title)
  claim every slot, book in title.books { book.id == (old title).books[slot].id }

  title.unload_vans(today)
  while title.expire_one(hold_days, today) is some(hold) {
    invariant title.books.size == (old title).books.size
    invariant every slot, was in (old title).books {
      book = title.books[slot]
      book.id == was.id
        and (book == was or book.since == today or book.place is not :hold_shelf(_))
        and if was.place is :hold_shelf(_) and was.hold is some(held) {
          if today - was.since < hold_days {
            book == was
          } else {
            book == was or not title.has_reader(held.borrower)
          }
        }
    }

    invariant every reservation in (old title).line {
      is_overdue(old title, reservation, hold_days, today)
        or title.has_reader(reservation.hold.borrower)
    }

    records[Int(hold.pickup)].outcomes.expired += 1
  }

  title.fill(today)
}

// Moves the packed copies into a branch's van, and records how that leaves its shelves.
fn Library.send(edit self, van: Van, from: Size, on_shelf: Size) {
  claim @today == old @today and only_loads(old @titles, @titles)

  var left_on_shelf: Int = on_shelf
  for crate in van.crates {
    for id in crate.copies {
      Listing { title, slot } = @listings[Int(id)]
      if @titles[title].books[slot].place is :shelf(_) { left_on_shelf -= 1 }
      @titles[title].load(slot, Leg { from: BranchId(from), to: crate.to }, @today)
    }
  }

  edit records = @records[from]
  records.nightly.push(left_on_shelf)
  records.copies_sent += van.copy_count()
  records.crates_sent += van.crates.size
}

// Nothing has changed, except that copies have gone from a shelf or a dock into a van.
spec fn only_loads(before: [Title], after: [Title]) -> Bool {
  after.size == before.size and every at, title in before {
    after[at].line == title.line
      and after[at].books.size == title.books.size
      and every slot, was in title.books {
        book = after[at].books[slot]
        book == was
          or (was.place is :shelf(_) | :dock(_) and book.place is :van(_) and book.hold == was.hold)
      }
  }
}

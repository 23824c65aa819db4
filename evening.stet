// What the library does after it closes each day.

part of drift

// Unloads yesterday's vans, expires uncollected copies, fills reservations, and packs tonight's
// vans. It's then the next day.
export fn Library.end_day(edit self) {
  claim @today == old @today + 1
  claim keeps_hold_days(old @titles, @titles, @branches, @policy.hold_days, old @today)
  claim last_days_are_open(old @titles, @branches, @policy.hold_days, old @today)
  claim every at, was in old @titles { keeps_order(was, @titles[at]) }
  claim every title in @titles { leaves_no_copy_idle(title) }
  claim every title in @titles { makes_no_needless_trip(title) }
  claim left_on_runs(@titles, @branches, old @today)
  claim every at, was in old @titles { keeps_loans(was, @titles[at]) }
  claim vans_fit(@titles, @branches, @policy.crate_size)
  claim reserved_go_first(@titles, @branches, @policy.crate_size, old @today)

  proof hold_days_pass_singly(@titles, @branches, @policy.hold_days, @today)
  for edit title in @titles {
    settle(edit title, edit @records, @branches, @policy.hold_days, @today)
  }

  spec settled = @titles
  proof vans_are_empty(settled)
  stocks = sendable_tonight(@titles, @branches, @today)
  vans = pack_vans(stocks, @branches, @policy, @today)
  for from, van in vans {
    // Loading can't undo what was settled above.
    invariant only_loads(settled, @titles)
    invariant every stock in stocks { is_right_about_holds(stock.parcels, @titles) }
    invariant left_on_runs(@titles, @branches, @today)
    invariant have_left(@titles, vans, stocks, from)

    @send(van, from, on_shelf: stocks[from].shelf.size)
  }

  proof loaded_vans_keep_rules(
    settled, @titles, stocks, vans, @branches, @policy.crate_size, @today,
  )
  @today += 1
}

export fn Library.day(self) -> Day { @today }

// Does the part of the evening's work that concerns one title alone.
fn settle(
  edit title: Title,
  edit records: [Records],
  branches: [Branch],
  hold_days: HoldDays,
  today: Day,
) {
  claim expires_on_time(old title, title, branches, hold_days, today) and leaves_no_copy_idle(title)
  claim keeps_order(old title, title) and makes_no_needless_trip(title)
  claim every book in title.books { book.place is not :van(_) }
  claim keeps_loans(old title, title)
  claim if (old title).is_within(records.size) { title.is_within(records.size) }
  claim every slot, book in title.books { book.id == (old title).books[slot].id }

  title.unload_vans(today)
  while title.expire_one(branches, hold_days, today) is some(hold) {
    invariant keeps_order(old title, title) and keeps_loans(old title, title)
    invariant title.books.size == (old title).books.size
    invariant every slot, was in (old title).books {
      book = title.books[slot]
      book.id == was.id
        and book.place is not :van(_)
        and (book == was or book.since == today or book.place is not :hold_shelf(_))
        and if was.place is :hold_shelf(_) and was.hold is some(held) {
          if hold_days_used(was, branches, today) < hold_days {
            book == was
          } else {
            book == was or not title.has_reader(held.borrower)
          }
        }
    }

    invariant every reservation in (old title).line {
      is_overdue(old title, reservation, branches, hold_days, today)
        or title.has_reader(reservation.hold.borrower)
    }

    records[Int(hold.pickup)].outcomes.expired += 1
  }

  title.fill(branches, today)
}

// Decides what each branch's van takes tonight.
fn pack_vans(stocks: [Sendable], branches: [Branch], policy: Policy, today: Day) -> List<Van> {
  proved require stocks.size == branches.size
  proved require every from, stock in stocks {
    every parcel in stock.parcels { is_run(branches, BranchId(from), parcel.to, today) }
  }

  claim are_well_packed(result, stocks, branches, policy.crate_size)
  claim every from, van in result { van.keeps_to_runs(branches, BranchId(from), today) }

  var vans = branches.map(branch => Van.new(branch.van_crates, policy.crate_size))
  for from, stock in stocks {
    invariant every at, van in vans {
      van.is_within(branches.size)
        and van.keeps_to_runs(branches, BranchId(at), today)
        and if at < from {
          van.serves_reserved_first(stocks[at].parcels)
        } else {
          van.crates.is_empty()
        }
    }

    vans[from].pack_dock(stock.parcels)
  }

  // Surplus is packed last, so that it only gets room that nothing else could use.
  if policy.routing.surplus is some(rule) {
    spec before = vans
    pack_surplus(edit vans, stocks, branches, rule, policy.fill_percent, today)
    prove every from, van in vans { van.serves_reserved_first(stocks[from].parcels) } by {
      extending_displaces_nothing(before[from], van, stocks[from].parcels)
    }
  }

  vans
}

// Moves the packed copies into a branch's van, and records how that leaves its shelves.
fn Library.send(edit self, van: Van, from: Size, on_shelf: Size) {
  proved require from < @branches.size and van.is_within(@branches.size)
  proved require van.keeps_to_runs(@branches, BranchId(from), @today)
  proved require left_on_runs(@titles, @branches, @today)
  claim left_on_runs(@titles, @branches, @today)
  claim @today == old @today and loads_van(old @titles, @titles, from, van.crates)

  var left_on_shelf: Int = on_shelf
  for done, crate in van.crates {
    invariant @today == old @today and loads_van(old @titles, @titles, from, van.crates[..done])

    left_on_shelf -= @load_crate(crate, from)
  }

  edit records = @records[from]
  records.nightly.push(left_on_shelf)
  records.copies_sent += van.copy_count()
  records.crates_sent += van.crates.size
  if not van.crates.is_empty() { records.van_trips += 1 }
}

// Returns how many of its copies came off the shelves.
fn Library.load_crate(edit self, crate: Crate, from: Size) -> Size {
  proved require is_run(@branches, BranchId(from), crate.to, @today)
  proved require left_on_runs(@titles, @branches, @today)
  claim @today == old @today and left_on_runs(@titles, @branches, @today)
  claim loads_copies(old @titles, @titles, from, Int(crate.to), crate.copies)

  var off_shelf: Size = 0
  for done, id in crate.copies {
    invariant loads_copies(old @titles, @titles, from, Int(crate.to), crate.copies[..done])
    invariant left_on_runs(@titles, @branches, @today)

    Listing { title, slot } = @listings[Int(id)]
    if @titles[title].books[slot].place is :shelf(_) { off_shelf += 1 }
    @titles[title].load(slot, Leg { from: BranchId(from), to: crate.to }, @today)
  }

  off_shelf
}

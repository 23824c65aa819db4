// Has the made-up borrowers use the library, by the same desk that a caller uses.

part of drift

// The borrowers act out a day by their habits, and then the day ends as in `end_day`.
export fn Library.simulate_day(edit self) {
  // How their plans go on depends on nothing but the plans so far.
  claim identical(@crowd, a_day_later(old @crowd))

  @act_out_day() catch refusal { panic("a made-up borrower was refused: {refusal}") }
  @end_day()
}

fn Library.act_out_day(edit self) fails Refusal {
  claim identical(@crowd, a_day_later(old @crowd))

  visits = @crowd.plan_day()
  for title in 0..@titles.size {
    @tend_reservations(title)
    @return_finished_loans(title)
  }

  var stocks = take_stock(@titles, @branches.size)
  for visit in visits {
    branch = @crowd.borrowers[Int(visit.borrower)].branch
    if not @is_open(branch) { continue }
    if not @seek_wanted(visit, branch) { @browse(visit.borrower, branch, edit stocks) }
  }
}

fn Library.tend_reservations(edit self, title: Size) fails Refusal {
  for reservation in copy @titles[title].line {
    borrower = reservation.hold.borrower
    match (@crowd.whereabouts[Int(borrower)], reservation.status) {
      (:away(_), :waiting | :filled(_)) => @pause(borrower, TitleId(title))
      (:just_back, :paused(_)) => @resume(borrower, TitleId(title))
      (_, :filled(slot)) if @titles[title].books[slot].place is :hold_shelf(_) => {
        habits = @crowd.borrowers[Int(borrower)]

        // The caller may have reserved for them at a branch that isn't their own.
        can_come = @is_open(habits.branch) and @is_open(reservation.hold.pickup)
        if can_come and @whims.chance(habits.collect_chance) {
          _ = @collect(borrower, TitleId(title))
        }
      }
      else => {}
    }
  }
}

fn Library.return_finished_loans(edit self, title: Size) fails Refusal {
  for slot in 0..@titles[title].books.size {
    :loan(borrower) = @titles[title].books[slot].place else continue
    habits = @crowd.borrowers[Int(borrower)]
    days_out = @today - @titles[title].books[slot].since
    if days_out < habits.loan_days or @crowd.is_away(borrower) { continue }

    branch = if @whims.chance(habits.other_branch_chance) {
      habits.other_branch
    } else {
      habits.branch
    }

    @return_copy(@titles[title].books[slot].id, branch)
  }
}

// Returns whether the visitor borrowed or reserved the title that they came for.
fn Library.seek_wanted(edit self, visit: Visit, branch: BranchId) -> Bool fails Refusal {
  wanted = visit.wanted else return false
  title = Int(wanted)
  if @titles[title].books.is_empty() or @titles[title].position_of(visit.borrower) is not none {
    return false
  }

  if copy_for_visitor(@titles[title].books, branch) is some(slot) {
    @borrow(visit.borrower, @titles[title].books[slot].id)
    return true
  }

  if visit.would_reserve { @reserve(visit.borrower, wanted, branch) }
  visit.would_reserve
}

// Finds the first copy on a branch's open shelves, or else the first unreserved one on its dock.
fn copy_for_visitor(books: [Book], branch: BranchId) -> Slot? {
  claim result
    == (books.find_where(book => book.place == :shelf(branch)) else books.find_where(
      book => book.hold is none and book.place is :dock(leg) and leg.from == branch
    ))

  var docked: Slot? = none
  for slot, book in books {
    match book.place {
      :shelf(at) if at == branch => return slot
      :dock(leg) if leg.from == branch and book.hold is none and docked is none => docked = slot
      else => {}
    }
  }

  docked
}

// Borrows any copy from a branch's shelves, unless they're bare.
fn Library.browse(edit self, borrower: BorrowerId, branch: BranchId, edit stocks: [Stock])
    fails Refusal {
  while not stocks[Int(branch)].shelf.is_empty() {
    edit shelf = stocks[Int(branch)].shelf
    id = shelf.swap_remove(@whims.below(shelf.size)).id
    title = @listing(id).title
    set_aside = @titles[title].slot_for(borrower)

    // The list was made this morning, and someone may have come for this very title since.
    @borrow(borrower, id) catch :not_on_shelf { continue }

    // The loan frees any copy that was set aside for them, and a later visitor may find it.
    freed = @titles[title].books[set_aside else return]
    if freed.place is :shelf(at) { stocks[Int(at)].shelf.push(Shelved(freed)) }
    return
  }
}

fn Library.is_open(self, branch: BranchId) -> Bool {
  @branches[Int(branch)].timetable.is_open(@today)
}

// This is for claims, which can't call a method that edits.
fn a_day_later(crowd: Crowd) -> Crowd {
  var later = copy crowd
  _ = later.plan_day()
  later
}

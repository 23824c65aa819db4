// What the caller can ask about a library.

part of drift

// What a branch has recorded since day 0.
type Records {
  outcomes: Outcomes = Outcomes {},
  nightly: List<Int> = [],
  copies_sent: Int = 0,
  crates_sent: Int = 0,
  van_trips: Int = 0,
}

pub data Crowding {
  shelf_space: Int,
  // These three are counted now.
  on_shelf: Int,
  on_hold_shelf: Int,
  on_dock: Int,
  // How many copies were on the open shelves each night, after the van had left.
  nightly: List<Int>,
  nights_overfull: Int,
  // What the branch's van has taken away since day 0.
  copies_sent: Int,
  crates_sent: Int,
  // The evenings on which it left with at least one copy.
  van_trips: Int,
}

// Reports on each branch, in order.
export fn Library.crowding(self) -> List<Crowding> {
  stocks = take_stock(@titles, @branches.size)
  List.filled_by(@branches.size, at => {
    shelf_space = @branches[at].shelf_space
    records = @records[at]
    Crowding {
      shelf_space,
      on_shelf: stocks[at].shelf.size,
      on_hold_shelf: stocks[at].on_hold_shelf,
      on_dock: stocks[at].dock.size,
      nightly: records.nightly,
      nights_overfull: records.nightly.count(copies => copies > shelf_space),
      copies_sent: records.copies_sent,
      crates_sent: records.crates_sent,
      van_trips: records.van_trips,
    }
  })
}

// Reports on the reservations for pickup at one branch, or with none, at any.
export fn Library.waits(self, pickup: BranchId?) -> Waits fails Refusal {
  if pickup is some(branch) { @check_branch(branch) }

  var outcomes = Outcomes {}
  for at, records in @records {
    if pickup is none or pickup == BranchId(at) { outcomes.add(records.outcomes) }
  }

  var waits = outcomes.summary()
  for title in @titles {
    for reservation in title.line {
      if pickup is none or pickup == reservation.hold.pickup {
        waits.count_open(reservation, title.books, @today)
      }
    }
  }

  waits
}

// Every place that a copy has been, in order. The last is where it is now.
export fn Library.travels(self, id: CopyId) -> List<Step> fails Refusal {
  Listing { title, slot } = @listing(id)
  @titles[title].books[slot].travels()
}

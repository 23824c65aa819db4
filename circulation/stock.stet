// A count of what's in each branch's building. It's taken from the copies each time that it's
// needed, so there's no second record of where a copy is.

import ./book { Book }
import ./city { Branch }
import ./ids { BranchId, CopyId, Day }
import ./timetable_rules { is_run }
import ./title { Title }
import ./van { Errand, Parcel }

pub data Shelved { id: CopyId, home: BranchId, since: Day }

pub fn Shelved.new(book: Book) -> Shelved {
  Shelved { id: book.id, home: book.home, since: book.since }
}

// All that's at one branch. The lists are in order of title, and then of copy number.
pub data Stock { shelf: List<Shelved> = [], dock: List<Parcel> = [], on_hold_shelf: Int = 0 }

pub fn take_stock(titles: [Title], branch_count: Size) -> List<Stock> {
  claim result.size == branch_count
  claim every at, stock in result {
    stock.shelf.size
      == titles.sum(title => title.books.count(book => book.place == :shelf(BranchId(at))))
  }

  // A branch's dock has just the copies that are waiting there.
  claim every from, stock in result {
    every parcel in stock.dock {
      any title in titles {
        any book in title.books { describes(parcel, book, from) }
      }
    }
  }

  claim lists_docks(result, titles)

  var stocks = List.filled(branch_count, Stock {})
  for at, title in titles {
    for book in title.books {
      match book.place {
        :shelf(branch) => stocks[Int(branch)].shelf.push(Shelved(book))
        :dock(leg) => {
          errand: Errand = if title.ticket_for(book) is some(ticket) {
            :reserved(ticket)
          } else {
            :going_home
          }

          parcel = Parcel { id: book.id, to: leg.to, since: book.since, title: at, errand }
          stocks[Int(leg.from)].dock.push(parcel)
        }
        :hold_shelf(branch) => stocks[Int(branch)].on_hold_shelf += 1
        :van(_) | :loan(_) => {}
      }
    }
  }

  stocks
}

// What one branch could send tonight.
pub type Sendable {
  pub readonly shelf: List<Shelved>,
  // Just the docked copies that have a run tonight, so that the others hold up nothing.
  pub readonly parcels: List<Parcel>,
}

pub fn sendable_tonight(titles: [Title], branches: [Branch], today: Day) -> List<Sendable> {
  claim result.size == branches.size and lists_runs(result, titles, branches, today)
  claim every from, stock in result {
    every parcel in stock.parcels {
      is_run(branches, BranchId(from), parcel.to, today) and any title in titles {
        any book in title.books { describes(parcel, book, from) }
      }
    }
  }

  var sendable = List<Sendable>()
  for from, stock in take take_stock(titles, branches.size) {
    var parcels = take stock.dock
    parcels.retain(parcel => {
      branches[from].timetable.has_run_to(branches[Int(parcel.to)].timetable, today)
    })

    sendable.push(Sendable { shelf: take stock.shelf, parcels })
  }

  sendable
}

// The order in which surplus leaves: by time on the shelf, then by title, and then by copy number.
// The sort is stable, and `take_stock` has already put the shelf in order of the last two.
pub fn Sendable.shelf_in_turn(self) -> List<Shelved> {
  claim result.size == @shelf.size and every book in @shelf { result.has(book) }

  var sorted = copy @shelf
  sorted.sort_by_int(book => book.since)
  sorted
}

spec fn describes(parcel: Parcel, book: Book, from: Int) -> Bool {
  book.place is :dock(leg)
    and Int(leg.from) == from
    and parcel.to == leg.to
    and parcel.id == book.id
    and parcel.is_reserved() == (book.hold is not none)
    and parcel.since == book.since
}

// No copy that's on a dock is left out.
spec fn lists_docks(stocks: [Stock], titles: [Title]) -> Bool {
  every title in titles {
    every book in title.books {
      if book.place is :dock(leg) {
        stocks.get(Int(leg.from)) is some(stock)
          and any parcel in stock.dock { describes(parcel, book, Int(leg.from)) }
      }
    }
  }
}

// No docked copy that has a run tonight is left out.
pub spec fn lists_runs(
  stocks: [Sendable],
  titles: [Title],
  branches: [Branch],
  today: Int,
) -> Bool {
  every title in titles {
    every book in title.books {
      if book.place is :dock(leg) and is_run(branches, leg.from, leg.to, today) {
        stocks.get(Int(leg.from)) is some(stock)
          and any parcel in stock.parcels { describes(parcel, book, Int(leg.from)) }
      }
    }
  }
}

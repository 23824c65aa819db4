// A count of what's in each branch's building. It's taken from the copies each time that it's
// needed, so there's no second record of where a copy is.

import ./book { Book }
import ./city { Branch }
import ./ids { BranchId, CopyId, Day }
import ./timetable_rules { is_run }
import ./title { Title }
import ./van { Parcel }

pub data Shelved { id: CopyId, home: BranchId, since: Day }

pub fn Shelved.new(book: Book) -> Shelved {
  Shelved { id: book.id, home: book.home, since: book.since }
}

// The lists are in order of title, and then of copy.
pub data Stock { shelf: List<Shelved> = [], dock: List<Parcel> = [], on_hold_shelf: Int = 0 }

pub fn take_stock(titles: [Title], branch_count: Size) -> List<Stock> {
  claim result.size == branch_count
  claim every at, stock in result {
    stock.shelf.size
      == titles.sum(title => title.books.count(book => book.place == :shelf(BranchId(at))))
  }

  // A branch's dock has just the copies that are waiting there.
  claim every from, stock in result {
    every parcel in stock.dock {
      any title in titles {
        any book in title.books { describes(parcel, book, from) }
      }
    }
  }

  claim lists_docks(result, titles)

  var stocks = List.filled(branch_count, Stock {})
  for at, title in titles {
    for book in title.books {
      match book.place {
        :shelf(branch) => stocks[Int(branch)].shelf.push(Shelved(book))
        :dock(leg) => {
          ticket = title.ticket_for(book)
          parcel = Parcel { id: book.id, to: leg.to, since: book.since, title: at, ticket }
          stocks[Int(leg.from)].dock.push(parcel)
        }
        :hold_shelf(branch) => stocks[Int(branch)].on_hold_shelf += 1
        :van(_) | :loan(_) => {}
      }
    }
  }

  stocks
}

// Leaves out the docked copies that have no run tonight, so that they hold up nothing.
pub fn stock_for_vans(titles: [Title], branches: [Branch], today: Day) -> List<Stock> {
  claim result.size == branches.size and lists_runs(result, titles, branches, today)
  claim every from, stock in result {
    every parcel in stock.dock {
      is_run(branches, BranchId(from), parcel.to, today) and any title in titles {
        any book in title.books { describes(parcel, book, from) }
      }
    }
  }

  var stocks = take_stock(titles, branches.size)
  for from, branch in branches {
    stocks[from].dock.retain(parcel => {
      branch.timetable.has_run_to(branches[Int(parcel.to)].timetable, today)
    })
  }

  stocks
}

spec fn describes(parcel: Parcel, book: Book, from: Int) -> Bool {
  book.place is :dock(leg)
    and Int(leg.from) == from
    and parcel.to == leg.to
    and parcel.id == book.id
    and parcel.is_reserved() == (book.hold is not none)
    and parcel.since == book.since
}

// No copy that's on a dock is left out.
spec fn lists_docks(stocks: [Stock], titles: [Title]) -> Bool {
  every title in titles {
    every book in title.books {
      if book.place is :dock(leg) {
        stocks.get(Int(leg.from)) is some(stock)
          and any parcel in stock.dock { describes(parcel, book, Int(leg.from)) }
      }
    }
  }
}

// No docked copy that has a run tonight is left out.
pub spec fn lists_runs(stocks: [Stock], titles: [Title], branches: [Branch], today: Int) -> Bool {
  every title in titles {
    every book in title.books {
      if book.place is :dock(leg) and is_run(branches, leg.from, leg.to, today) {
        stocks.get(Int(leg.from)) is some(stock)
          and any parcel in stock.dock { describes(parcel, book, Int(leg.from)) }
      }
    }
  }
}

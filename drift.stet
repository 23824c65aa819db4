// Circulates invented library copies through loans, reservations and van runs.
//
// This file has the library system's state, and what a reader can do at a desk.

part evening, evening_rules, borrowers, reports, proofs/evening

import random { Rng }
import ./circulation/book { Book, Hold, Leg, Step }
import ./circulation/city { Branch, City, CityProblem, CrateSize, HoldDays, Policy }
import ./circulation/crowd { Crowd, Visit }
import ./circulation/given { GivenCity, GivenPolicy }
import ./circulation/ids { BorrowerId, BranchId, CopyId, Day, TitleId, is_branch }
import ./circulation/refusal { Refusal }
import ./circulation/stock { Sendable, Shelved, Stock, lists_runs, sendable_tonight, take_stock }
import ./circulation/surplus { pack_surplus }
import ./circulation/timetable_rules { hold_days_used, is_open_on, is_run }
import ./circulation/title { Reservation, Slot, Status, Title, same_order }
import ./circulation/van {
  Crate, Parcel, Van, copies_fit, copies_for, crates_by_branch, crates_for,
  extending_displaces_nothing, is_reserved_in, reserved_for,
}
import ./circulation/waits { Outcomes, Waits }

// Which title's books a copy is among. It never changes, wherever the copy goes.
type Listing { title: Size, slot: Slot }

// A city's branches and everything that circulates among them.
pub type Library {
  policy: Policy,
  branches: List<Branch>,
  records: List<Records>,
  titles: List<Title>,
  listings: List<Listing>,
  crowd: Crowd,
  // For borrowers' choices that depend on what the library has done, and so can't be in their
  // plans.
  whims: Rng,
  today: Day = 0,
}
  claim lists_each_copy_once(@listings, @titles)
  claim @records.size == @branches.size
  // Every copy is at one of the city's branches, between two of them, or on loan.
  claim every title in @titles { title.is_within(@branches.size) }
  // No copy is on a hold shelf after its last day.
  claim every title in @titles {
    every book in title.books {
      if book.place is :hold_shelf(_) {
        hold_days_used(book, @branches, @today - 1) < @policy.hold_days
      }
    }
  }
  // Between calls, whatever is in a van left on last night's run, so its branch is open to unload
  // it.
  claim every pub method {
    if left_on_runs(old @titles, @branches, old @today - 1) {
      left_on_runs(@titles, @branches, @today - 1)
    }
  }
  // No copy is added or lost, and the caller's settings stay as they were given.
  claim every method {
    @listings == old @listings and @policy == old @policy and @branches == old @branches
  }
  // Nothing that happens in the library can change the borrowers' plans.
  claim every method except [simulate_day, act_out_day] { identical(@crowd, old @crowd) }

// Each id leads to the book that has it, and there are no other books.
spec fn lists_each_copy_once(listings: [Listing], titles: [Title]) -> Bool {
  (every id, listing in listings {
    listing.title < titles.size
      and listing.slot < titles[listing.title].books.size
      and Int(titles[listing.title].books[listing.slot].id) == id
  })
    and every at, title in titles {
      every slot, book in title.books {
        listings.get(Int(book.id)) is some(listing) and listing.title == at and listing.slot == slot
      }
    }
}

// Starts on day 0, with each copy on the shelf at its home branch. The same arguments, followed by
// the same calls, always give the same results.
pub fn Library.new(city: City, policy: Policy, seed: u64 = 0) -> Library fails CityProblem {
  claim if succeeds { result.policy == policy and result.branches == city.branches }
  claim if succeeds {
    result.listings.size == city.copies.size
      and every id, new_copy in city.copies { result.listings[id].title == Int(new_copy.title) }
  }

  claim if succeeds {
    left_on_runs(result.titles, result.branches, result.today - 1)
  }

  // The policy has no part in the borrowers' plans.
  claim if succeeds {
    identical(result.crowd, Crowd.new(city.borrowers, city.popularity, random.stream(seed, 0)))
  }

  city.validate()

  // Each day visits every copy in order of title, so allocate their memory in that order too.
  var copy_counts = List.filled(city.popularity.size, 0)
  for new_copy in city.copies { copy_counts[Int(new_copy.title)] += 1 }
  var titles = copy_counts.map(count => Title.new(room: count)), listings = List<Listing>()
  for id, new_copy in city.copies {
    invariant listings.size == id and lists_each_copy_once(listings, titles)
    invariant every title in titles { title.is_within(city.branches.size) }

    title = Int(new_copy.title)
    slot = titles[title].add_book(CopyId(id), new_copy.home, policy.routing.floats)
    listings.push(Listing { title, slot })
  }

  Library {
    policy,
    branches: city.branches,
    records: List.filled(city.branches.size, Records {}),
    titles,
    listings,
    crowd: Crowd.new(city.borrowers, city.popularity, random.stream(seed, 0)),
    whims: random.stream(seed, 1),
  }
}

// Does as `new` does, with settings that may be out of range.
export fn Library.from_given(city: GivenCity, policy: GivenPolicy, seed: u64) -> Library
    fails CityProblem {
  Library(city.checked(), policy.checked(), seed)
}

export fn describe_problem(problem: CityProblem) -> Text { "{problem}" }

// Lends a copy from the open shelves or a dock, unless it's set aside for someone else. That
// cancels the borrower's own reservation for its title.
export fn Library.borrow(edit self, borrower: BorrowerId, id: CopyId) fails Refusal {
  claim succeeds
    == (@has_borrower(borrower)
      and (old self).book(id) is some(book)
      and book.place is :shelf(_) | :dock(_)
      and (book.hold is none or book.hold?.borrower == borrower)
      and book.place.branch() is some(at)
      and is_open_on(@branches, at, @today))
  claim if fails { identical(self, old self) } else { @book(id)?.place == :loan(borrower) }
  claim if (old self).book(id)?.hold is some(hold) and hold.borrower != borrower { fails }
  claim if succeeds { not @titles[@listings[Int(id)].title].has_reader(borrower) }

  // Its travels go straight from where it was to the loan.
  claim if succeeds {
    (old self).book(id) is some(was)
      and @book(id) is some(book)
      and book.steps() == was.steps() + [Step { day: @today, place: :loan(borrower) }]
  }

  @check_borrower(borrower)
  Listing { title, slot } = @listing(id)
  if @titles[title].lend(slot, borrower, @branches, @today) is some(hold) {
    @records[Int(hold.pickup)].outcomes.canceled += 1
  }
}

// Takes back a copy at any branch. It goes to the oldest active reservation that lacks one.
export fn Library.return_copy(edit self, id: CopyId, branch: BranchId) fails Refusal {
  claim succeeds
    == (is_branch(branch, @branches.size) and (old self).book(id)?.place is some(:loan(_)))
  claim if fails { identical(self, old self) }
  claim if succeeds {
    @book(id) is some(book)
      and book.place.branch() == branch
      and book.hold == (old @titles)[@listings[Int(id)].title].next_in_line()
  }

  Listing { title, slot } = @listing(id)
  @check_branch(branch)
  @titles[title].take_back(slot, branch, @today)
}

// Puts a reader at the end of a title's line.
export fn Library.reserve(edit self, borrower: BorrowerId, title: TitleId, pickup: BranchId)
    fails Refusal {
  claim succeeds
    == (@has_borrower(borrower)
      and is_branch(pickup, @branches.size)
      and (old @titles).get(Int(title)) is some(wanted)
      and not wanted.books.is_empty()
      and not wanted.has_reader(borrower))
  claim if fails { identical(self, old self) }
  claim if succeeds {
    @titles[Int(title)].line.last()?.hold == Hold { borrower, pickup }
  }

  @check_request(borrower, title)
  @check_branch(pickup)
  @titles[Int(title)].reserve(Hold { borrower, pickup }, @today)
}

// Lets others go ahead of a reader, who keeps their place in line.
export fn Library.pause(edit self, borrower: BorrowerId, title: TitleId) fails Refusal {
  claim succeeds == ((old self).status(borrower, title) is some(:waiting | :filled(_)))
  claim if succeeds { @status(borrower, title) == :paused(@today) }
  claim if fails { identical(self, old self) }
  claim every at, was in old @titles { same_order(was.line, @titles[at].line) }

  @check_request(borrower, title)
  @titles[Int(title)].pause(borrower, @today)
}

export fn Library.resume(edit self, borrower: BorrowerId, title: TitleId) fails Refusal {
  claim succeeds == ((old self).status(borrower, title) is some(:paused(_)))
  claim if succeeds { @status(borrower, title) == :waiting }
  claim if fails { identical(self, old self) }
  claim every at, was in old @titles { same_order(was.line, @titles[at].line) }

  @check_request(borrower, title)
  @titles[Int(title)].resume(borrower, @today)
}

export fn Library.cancel(edit self, borrower: BorrowerId, title: TitleId) fails Refusal {
  claim succeeds == ((old self).status(borrower, title) is not none)
  claim if fails { identical(self, old self) } else { @status(borrower, title) is none }

  @check_request(borrower, title)
  hold = @titles[Int(title)].cancel(borrower, @today)
  @records[Int(hold.pickup)].outcomes.canceled += 1
}

// Lends a reader the copy that's on the hold shelf for them, and says which it is.
export fn Library.collect(edit self, borrower: BorrowerId, title: TitleId) -> CopyId fails Refusal {
  claim succeeds
    == ((old self).status(borrower, title) is some(:filled(slot))
      and (old @titles)[Int(title)].books[slot].place is :hold_shelf(at)
      and is_open_on(@branches, at, @today))
  claim if fails { identical(self, old self) }
  claim if succeeds {
    (old self).book(result)?.hold?.borrower == borrower and @book(result)?.place == :loan(borrower)
  }

  claim if succeeds { not @titles[Int(title)].has_reader(borrower) }

  @check_request(borrower, title)
  collected = @titles[Int(title)].collect(borrower, @branches, @today)
  @records[Int(collected.pickup)].outcomes.count_collected(collected.days_waited)
  collected.id
}

spec fn Library.book(self, id: CopyId) -> Book? {
  listing = try @listings.get(Int(id))
  @titles[listing.title].books[listing.slot]
}

spec fn Library.has_borrower(self, borrower: BorrowerId) -> Bool {
  0 <= Int(borrower) < @crowd.borrowers.size
}

// It's none unless they have an open reservation.
spec fn Library.status(self, borrower: BorrowerId, title: TitleId) -> Status? {
  if not @has_borrower(borrower) { return none }
  (try @titles.get(Int(title))).status_of(borrower)
}

fn Library.listing(self, id: CopyId) -> Listing fails Refusal {
  @listings.get(Int(id)) else fail :unknown_copy
}

fn Library.check_branch(self, branch: BranchId) fails Refusal {
  if not 0 <= Int(branch) < @branches.size { fail :unknown_branch }
}

fn Library.check_borrower(self, borrower: BorrowerId) fails Refusal {
  if not 0 <= Int(borrower) < @crowd.borrowers.size { fail :unknown_borrower }
}

fn Library.check_request(self, borrower: BorrowerId, title: TitleId) fails Refusal {
  @check_borrower(borrower)
  if not 0 <= Int(title) < @titles.size { fail :unknown_title }
}

import random { Rng }
import /circulation/city { Borrower, Branch, City, NewCopy, Policy, Routing }
import /circulation/ids { BorrowerId, BranchId, CopyId, TitleId }
import /circulation/refusal { Refusal }
import /drift { Library }
import ./model { Model }
import ./random_weeks { draw_timetables }

const branch_count = 4
const title_count = 3
const borrower_count = 5

// It's small, so that readers compete for copies, and copies for crates and shelves.
fn small_city(edit rng: Rng, has_timetables: Bool) -> City {
  branches = List.filled_by(branch_count, _ => {
    Branch { shelf_space: rng.between(1, 5), van_crates: rng.between(1, 2) }
  })

  copies = List.filled_by(rng.between(1, 16), _ => {
    NewCopy { title: TitleId(rng.below(title_count)), home: BranchId(rng.below(branch_count)) }
  })

  // Their habits don't matter, since the test acts for them.
  borrower = Borrower { branch: BranchId(0), other_branch: BranchId(0), loan_days: 1 }
  var city = City {
    branches,
    popularity: List.filled(title_count, u32(1)),
    copies,
    borrowers: List.filled(borrower_count, borrower),
  }

  if has_timetables { draw_timetables(edit city, edit rng) }
  city
}

type Answer = done | lent(CopyId) | refused(Refusal)

fn answer(action: fn() fails Refusal) -> Answer {
  action() catch refusal { return :refused(refusal) }
  :done
}

fn loan(action: fn() -> CopyId fails Refusal) -> Answer {
  :lent(action() catch refusal { return :refused(refusal) })
}

// Now and then it's just out of range.
fn random_id(edit rng: Rng, count: Size) -> Int {
  match rng.below(60) {
    0 => -1
    1 => count
    else => rng.below(count)
  }
}

// Makes the same call of the library and of the model, and returns both answers.
fn take_random_step(
  edit library: Library,
  edit model: Model,
  edit rng: Rng,
  copy_count: Size,
) -> (Answer, Answer) {
  borrower = BorrowerId(random_id(edit rng, borrower_count))
  title = TitleId(random_id(edit rng, title_count))
  branch = BranchId(random_id(edit rng, branch_count))
  id = random_id(edit rng, copy_count)
  match rng.below(16) {
    0..=1 =>
      (answer(() => library.borrow(borrower, CopyId(id))), answer(() => model.borrow(borrower, id)))
    2..=4 => (
      answer(() => library.return_copy(CopyId(id), branch)),
      answer(() => model.return_copy(id, branch)),
    )
    5..=6 => (
      answer(() => library.reserve(borrower, title, branch)),
      answer(() => model.reserve(borrower, title, branch)),
    )
    7 => (answer(() => library.pause(borrower, title)), answer(() => model.pause(borrower, title)))
    8..=9 =>
      (answer(() => library.resume(borrower, title)), answer(() => model.resume(borrower, title)))
    10 => (
      answer(() => library.cancel(borrower, title)),
      answer(() => model.cancel(borrower, title)),
    )
    11..=13 =>
      (loan(() => library.collect(borrower, title)), loan(() => model.collect(borrower, title)))
    else => {
      library.end_day()
      model.end_day()
      (:done, :done)
    }
  }
}

test "the library and the plain model give the same answers, reports and travels" (
  seed: u32,
  routing: Routing,
) {
  var rng = random.new(seed)
  city = small_city(edit rng, has_timetables: each(false, true))
  policy = Policy {
    routing,
    hold_days: rng.between(1, 3),
    crate_size: rng.between(1, 3),
    fill_percent: rng.between(40, 130),
  }

  var library = Library(city, policy), model = Model(city, policy)
  for step in 0..330 {
    (real, plain) = take_random_step(edit library, edit model, edit rng, city.copies.size)
    expect real == plain
    expect library.crowding() == model.crowding()
    expect library.waits(none) == model.waits(none)
    pickup = BranchId(step % branch_count)
    expect library.waits(pickup) == model.waits(pickup)
  }

  for id, travels in model.travels { expect library.travels(CopyId(id)) == travels }
}

// The calls above seldom leave several copies of a title on docks, where one exchange leads to
// another.
test "the library and the plain model untangle crowded docks in the same order" (
  seed: u32,
  routing: Routing,
) {
  var rng = random.new(seed), city = small_city(edit rng, has_timetables: each(false, true))
  title = TitleId(0)
  for edit each_copy in city.copies { each_copy.title = title }
  city.borrowers = List.filled(city.copies.size, city.borrowers[0])

  // Every copy is lent on day 0.
  for edit branch in city.branches { branch.timetable.closed[0] = false }
  policy = Policy { routing, hold_days: 1, crate_size: 1, fill_percent: 100 }
  var library = Library(city, policy), model = Model(city, policy)

  // Most readers are given a copy that's returned somewhere. The others are paused meanwhile.
  var paused = List<BorrowerId>()
  for id in 0..city.copies.size {
    reader = BorrowerId(id)
    (pickup, branch) = (BranchId(rng.below(branch_count)), BranchId(rng.below(branch_count)))
    library.borrow(reader, CopyId(id))
    model.borrow(reader, id)
    library.reserve(reader, title, pickup)
    model.reserve(reader, title, pickup)
    if rng.chance(0.3) {
      paused.push(reader)
      library.pause(reader, title)
      model.pause(reader, title)
    }

    library.return_copy(CopyId(id), branch)
    model.return_copy(id, branch)
  }

  for reader in paused {
    if rng.chance(0.5) { continue }
    library.resume(reader, title)
    model.resume(reader, title)
  }

  for _ in 0..10 {
    library.end_day()
    model.end_day()
    reader = BorrowerId(rng.below(city.borrowers.size))
    expect loan(() => library.collect(reader, title)) == loan(() => model.collect(reader, title))
    expect library.waits(none) == model.waits(none)
  }

  for id, travels in model.travels { expect library.travels(CopyId(id)) == travels }
}

import random { Rng }
import /circulation/city { Borrower, Branch, City, NewCopy, Policy, Routing }
import /circulation/ids { BorrowerId, BranchId, CopyId, TitleId }
import /circulation/refusal { Refusal }
import /drift { Library }
import ./model { Model }

const branch_count = 4
const title_count = 3
const borrower_count = 5

// It's small, so that readers compete for copies, and copies for crates and shelves.
fn small_city(edit rng: Rng) -> City {
  branches = List.filled_by(branch_count, _ => {
    Branch { shelf_space: rng.between(1, 5), van_crates: rng.between(1, 2) }
  })

  copies = List.filled_by(rng.between(1, 16), _ => {
    NewCopy { title: TitleId(rng.below(title_count)), home: BranchId(rng.below(branch_count)) }
  })

  // Their habits don't matter, since the test acts for them.
  borrower = Borrower { branch: BranchId(0), other_branch: BranchId(0), loan_days: 1 }
  City {
    branches,
    popularity: List.filled(title_count, u32(1)),
    copies,
    borrowers: List.filled(borrower_count, borrower),
  }
}

fn is_allowed(action: fn() fails Refusal) -> Bool {
  action() catch _ { return false }
  true
}

fn take_random_step(
  edit library: Library,
  edit model: Model,
  edit rng: Rng,
  copy_count: Size,
) -> Bool {
  borrower = BorrowerId(rng.below(borrower_count))
  title = TitleId(rng.below(title_count))
  branch = BranchId(rng.below(branch_count))
  id = rng.below(copy_count)
  (real, plain) = match rng.below(16) {
    0..=1 => (is_allowed(() => library.borrow(borrower, CopyId(id))), model.borrow(borrower, id))
    2..=4 =>
      (is_allowed(() => library.return_copy(CopyId(id), branch)), model.return_copy(id, branch))
    5..=6 => (
      is_allowed(() => library.reserve(borrower, title, branch)),
      model.reserve(borrower, title, branch),
    )
    7 => (is_allowed(() => library.pause(borrower, title)), model.pause(borrower, title))
    8..=9 => (is_allowed(() => library.resume(borrower, title)), model.resume(borrower, title))
    10 => (is_allowed(() => library.cancel(borrower, title)), model.cancel(borrower, title))
    11..=13 =>
      (is_allowed(() => { _ = library.collect(borrower, title) }), model.collect(borrower, title))
    else => {
      library.end_day()
      model.end_day()
      (true, true)
    }
  }

  real == plain
}

test "the library and the plain model refuse the same things and move copies alike" (
  seed: u32,
  routing: Routing,
) {
  var rng = random.new(seed)
  city = small_city(edit rng)
  policy = Policy {
    routing,
    hold_days: rng.between(1, 3),
    crate_size: rng.between(1, 3),
    fill_percent: rng.between(40, 130),
  }

  var library = Library(city, policy), model = Model(city, policy)
  for _ in 0..300 {
    expect take_random_step(edit library, edit model, edit rng, city.copies.size)
  }

  for id, travels in model.travels { expect library.travels(CopyId(id)) == travels }
}

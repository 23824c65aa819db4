// Starting a library, and borrowing and reserving at its desks, as a caller sees them.

import /circulation/city { Borrower, City }
import /circulation/ids { BorrowerId, BranchId, CopyId, TitleId }
import /drift { Library, describe_problem }
import ./town { ann, atlas, atlases, bo, east, north, novel, places, policy, south, town }

fn problem_with(city: City) -> Text {
  _ = Library(city, policy(:float)) catch problem { return describe_problem(problem) }
  "none"
}

test "a city can't name a title or a branch that it doesn't have" {
  expect Library(
    town([(atlas, north), (TitleId(each(-1, 2)), north)]),
    policy(:float),
  ) fails :unknown_title(1)
  expect Library(town([(atlas, BranchId(each(-1, 3)))]), policy(:float)) fails :unknown_home(0)

  var city = town([])
  (name, branch, other_branch) =
    each(("Branch", BranchId(3), east), ("OtherBranch", east, BranchId(-1)))
  city.borrowers[3] = Borrower { ..city.borrowers[3], branch, other_branch }
  expect problem_with(city) == "borrower 3 uses an unknown branch: {name} must be from 0 to 2"

  city.branches = []
  expect problem_with(city)
    .ends_with(": Branch must be one of the city's branches, and it has none")
}

test "a returned copy only goes to a reader of its own title" {
  var library = Library(town([(novel, north), (atlas, north), (novel, south)]), policy(:float))
  for id in 0..3 { library.borrow(ann, CopyId(id)) }
  library.reserve(bo, novel, east)
  library.return_copy(CopyId(1), east)
  library.return_copy(CopyId(2), east)
  expect places(library) == [:loan(ann), :shelf(east), :hold_shelf(east)]
  expect library.collect(bo, novel) == CopyId(2)
  expect library.travels(CopyId(2)).map(step => step.place)
    == [:shelf(south), :loan(ann), :hold_shelf(east), :loan(bo)]
}

test "an unknown id is refused at the desk" {
  var library = Library(town([(atlas, north)]), policy(:float))
  (borrower, id, title, branch) = each((-1, -1, -1, -1), (5, 1, 2, 3))
  expect library.borrow(BorrowerId(borrower), CopyId(0)) fails :unknown_borrower
  expect library.borrow(ann, CopyId(id)) fails :unknown_copy
  expect library.return_copy(CopyId(id), north) fails :unknown_copy
  expect library.return_copy(CopyId(0), BranchId(branch)) fails :unknown_branch
  expect library.reserve(BorrowerId(borrower), atlas, north) fails :unknown_borrower
  expect library.reserve(ann, TitleId(title), north) fails :unknown_title
  expect library.reserve(ann, atlas, BranchId(branch)) fails :unknown_branch
  expect library.pause(ann, TitleId(title)) fails :unknown_title
  expect library.resume(ann, TitleId(title)) fails :unknown_title
  expect library.cancel(ann, TitleId(title)) fails :unknown_title
  expect library.collect(ann, TitleId(title)) fails :unknown_title
  expect library.travels(CopyId(id)) fails :unknown_copy
  expect library.waits(BranchId(branch)) fails :unknown_branch
}

test "borrowing a title ends one's reservation, and its copy goes to the next in line" {
  var library = Library(town(atlases([1, 1])), policy(:float))
  library.reserve(ann, atlas, south)
  library.end_day()
  library.reserve(bo, atlas, south)
  library.borrow(ann, CopyId(0))
  expect library.collect(ann, atlas) fails :not_reserved
  expect library.waits(south).canceled == 1 and library.waits(north).canceled == 0
  expect library.waits(none).days is none
  expect library.collect(bo, atlas) == CopyId(1)
}

test "a loan ends a paused reservation too, and a refused one ends nothing" {
  var library = Library(town(atlases([1, 1])), policy(:float))
  library.reserve(ann, atlas, south)
  library.pause(ann, atlas)
  library.borrow(bo, CopyId(1))
  expect library.borrow(ann, CopyId(1)) fails :not_on_shelf
  expect library.waits(none).paused == 1
  library.borrow(ann, CopyId(0))
  expect library.waits(none).paused == 0 and library.waits(none).canceled == 1
  expect library.resume(ann, atlas) fails :not_reserved

  // She may still reserve what she has on loan.
  library.reserve(ann, atlas, south)
}

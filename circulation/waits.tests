import ./book { Hold }
import ./ids { BorrowerId, BranchId, CopyId }
import ./title { Status }

fn collected_after(waits: [Size]) -> Outcomes {
  var outcomes = Outcomes {}
  for days in waits { outcomes.count_collected(days) }
  outcomes
}

expect Outcomes {}.summary().days is none

expect collected_after([9, 0, 2, 4]).summary().days
  == DaysWaited { mean: 3.75, median: 2, percentile_90: 9, longest: 9 }

test "two branches' waits add up to what one sorted list shows" (
  first: List<u8>,
  second: List<u8>,
) {
  var outcomes = collected_after(first.map(days => Size(days)))
  outcomes.add(collected_after(second.map(days => Size(days))))
  all = (first + second).map(days => Int(days)).sorted()
  expect outcomes.summary().collected == all.size
  if all.is_empty() { return }

  expect outcomes.summary().days == DaysWaited {
    mean: F64(all.sum()) / F64(all.size),
    median: all[(all.size - 1) / 2],
    percentile_90: all[all.size - 1 - all.size / 10],
    longest: all[all.size - 1],
  }
}

test "the longest wait for a copy is found wherever it comes in the count" {
  var waits = Outcomes {}.summary()
  hold = Hold { borrower: BorrowerId(0), pickup: BranchId(0) }
  var book = Book.new(CopyId(0), hold.pickup, floats: true)
  book.reassign(hold, 0)
  for waiting_since in each([2, 5, 9], [5, 2, 9], [9, 5, 2]) {
    waits.count_open(Reservation { hold, ticket: 0, waiting_since }, [book], 10)
  }

  // These are older, and don't lack a copy.
  for status in [Status.paused(1), :filled(0)] {
    waits.count_open(Reservation { hold, ticket: 0, waiting_since: 0, status }, [book], 10)
  }

  expect waits.lacking_a_copy == 3 and waits.longest_lacking == 8
}

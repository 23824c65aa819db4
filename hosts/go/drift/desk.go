package drift

// #include "lib/drift.h"
import "C"

// A Refusal is why the library said no to a call, which then changed nothing.
type Refusal uint8

const (
	ErrUnknownBranch   Refusal = C.drift_Refusal_unknown_branch
	ErrUnknownTitle    Refusal = C.drift_Refusal_unknown_title
	ErrUnknownCopy     Refusal = C.drift_Refusal_unknown_copy
	ErrUnknownBorrower Refusal = C.drift_Refusal_unknown_borrower
	ErrNoCopies        Refusal = C.drift_Refusal_no_copies
	ErrAlreadyReserved Refusal = C.drift_Refusal_already_reserved
	ErrNotReserved     Refusal = C.drift_Refusal_not_reserved
	ErrAlreadyPaused   Refusal = C.drift_Refusal_already_paused
	ErrNotPaused       Refusal = C.drift_Refusal_not_paused
	ErrNotReady        Refusal = C.drift_Refusal_not_ready
	ErrNotOnShelf      Refusal = C.drift_Refusal_not_on_shelf
	ErrNotOnLoan       Refusal = C.drift_Refusal_not_on_loan
	ErrBranchClosed    Refusal = C.drift_Refusal_branch_closed
)

var refusalMessages = map[Refusal]string{
	ErrUnknownBranch:   "there's no such branch",
	ErrUnknownTitle:    "there's no such title",
	ErrUnknownCopy:     "there's no such copy",
	ErrUnknownBorrower: "there's no such borrower",
	ErrNoCopies:        "the title has no copies",
	ErrAlreadyReserved: "the borrower has already reserved the title",
	ErrNotReserved:     "the borrower has no reservation for the title",
	ErrAlreadyPaused:   "the reservation is already paused",
	ErrNotPaused:       "the reservation isn't paused",
	ErrNotReady:        "no copy is on the hold shelf for the reservation",
	ErrNotOnShelf:      "the copy isn't on the open shelves",
	ErrNotOnLoan:       "the copy isn't on loan",
	ErrBranchClosed:    "the branch is closed",
}

func (r Refusal) Error() string { return "drift: " + refusalMessages[r] }

// Borrow lends a copy from the open shelves or a dock, which cancels the borrower's own reservation for its title.
// The branch that it's at has to be open. A copy that's set aside for someone else gets ErrNotOnShelf.
func (l *Library) Borrow(borrower BorrowerID, id CopyID) error {
	return l.atDesk(func(result *C.drift_NothingOrRefusal) C.drift_TryStatus {
		return C.drift_try_Library_borrow(l.heap, l.state, C.int64_t(borrower), C.int64_t(id), result)
	})
}

// Return takes back a copy at any branch. It goes to the oldest active reservation that lacks one.
func (l *Library) Return(id CopyID, branch BranchID) error {
	return l.atDesk(func(result *C.drift_NothingOrRefusal) C.drift_TryStatus {
		return C.drift_try_Library_return_copy(l.heap, l.state, C.int64_t(id), C.int64_t(branch), result)
	})
}

// Reserve puts a reader at the end of a title's line.
func (l *Library) Reserve(borrower BorrowerID, title TitleID, pickup BranchID) error {
	return l.atDesk(func(result *C.drift_NothingOrRefusal) C.drift_TryStatus {
		return C.drift_try_Library_reserve(
			l.heap, l.state, C.int64_t(borrower), C.int64_t(title), C.int64_t(pickup), result)
	})
}

// Pause lets others go ahead of a reader, who keeps their place in line.
func (l *Library) Pause(borrower BorrowerID, title TitleID) error {
	return l.atDesk(func(result *C.drift_NothingOrRefusal) C.drift_TryStatus {
		return C.drift_try_Library_pause(l.heap, l.state, C.int64_t(borrower), C.int64_t(title), result)
	})
}

// Resume makes a paused reservation active again.
func (l *Library) Resume(borrower BorrowerID, title TitleID) error {
	return l.atDesk(func(result *C.drift_NothingOrRefusal) C.drift_TryStatus {
		return C.drift_try_Library_resume(l.heap, l.state, C.int64_t(borrower), C.int64_t(title), result)
	})
}

// Cancel ends a reservation. If it had a copy, that goes to the next in line.
func (l *Library) Cancel(borrower BorrowerID, title TitleID) error {
	return l.atDesk(func(result *C.drift_NothingOrRefusal) C.drift_TryStatus {
		return C.drift_try_Library_cancel(l.heap, l.state, C.int64_t(borrower), C.int64_t(title), result)
	})
}

// Collect lends a reader the copy that's on the hold shelf for them, and says which it is.
// The branch has to be open.
func (l *Library) Collect(borrower BorrowerID, title TitleID) (id CopyID, err error) {
	err = l.use(func() error {
		var result C.drift_IntOrRefusal
		status := C.drift_try_Library_collect(l.heap, l.state, C.int64_t(borrower), C.int64_t(title), &result)
		if err := l.check(status); err != nil {
			return err
		}
		if result.kind != C.drift_IntOrRefusal_ok {
			return *member[Refusal](&result.anon0)
		}
		id = CopyID(*member[C.int64_t](&result.anon0))
		return nil
	})
	return id, err
}

func (l *Library) atDesk(call func(*C.drift_NothingOrRefusal) C.drift_TryStatus) error {
	return l.use(func() error {
		var result C.drift_NothingOrRefusal
		if err := l.check(call(&result)); err != nil {
			return err
		}
		if result.kind != C.drift_NothingOrRefusal_ok {
			return *member[Refusal](&result.anon0)
		}
		return nil
	})
}

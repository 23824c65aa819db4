// Why something was refused at the desk. A refused call changes nothing.
pub type Refusal =
  | unknown_branch
  | unknown_title
  | unknown_copy
  | unknown_borrower
  | no_copies
  | already_reserved
  | not_reserved
  | already_paused
  | not_paused
  | not_ready
  | not_on_shelf
  | not_on_loan
  | branch_closed

// Why something was refused at the desk. A refused call changes nothing.
pub type Refusal =
  | no_copies
  | already_reserved
  | not_reserved
  | not_ready
  | not_on_shelf
  | not_on_loan

// The caller keeps the catalog, so everything here is known only by its position, counted from 0,
// in the list that the caller supplied.

pub type BranchId = distinct Int
pub type TitleId = distinct Int
pub type CopyId = distinct Int
pub type BorrowerId = distinct Int

pub spec fn is_branch(branch: BranchId, branch_count: Int) -> Bool {
  0 <= Int(branch) < branch_count
}

// Days are counted from 0, the day on which every copy starts on its home branch's shelf.
pub type Day = Int

// Applicants and openings are each numbered from 0, by the position of their own ranking.

pub type Applicant = distinct u32
pub type Opening = distinct u32

// Rotations are numbered from 0, in an order in which they can all be made.
pub type Rotation = distinct u32

// These stand for "none" in a packed table. Nothing else has this number.
pub const nobody: Applicant = 0xffff_ffff
pub const nowhere: Opening = 0xffff_ffff
pub const no_rotation: Rotation = 0xffff_ffff

// This is worse than any rank that a manager gives.
pub const unranked: u32 = 0xffff_ffff

pub data Placement { applicant: Applicant, opening: Opening }

Placement is Shown {
  fn text(self) -> Text { "applicant {@applicant} in opening {@opening}" }
}

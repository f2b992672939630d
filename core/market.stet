// What's left of the rankings once the starting plan is known.
import ./batched_rows { BatchedRows }
import ./ids { Applicant, Opening, Placement, nobody, unranked }
import ./numbering { Numbering }
import ./stability { Rankings }

// The largest tables use 16 bits for each number if they can, and otherwise 32.
pub trait Width: Plain {
  pack(number: Int) -> Self
  unpack(self) -> u32
}

pub u16 is Width {
  fn pack(number: Int) -> u16 { u16(number) }
  fn unpack(self) -> u32 { self }
}

pub u32 is Width {
  fn pack(number: Int) -> u32 { u32(number) }
  fn unpack(self) -> u32 { self }
}

// An opening on an applicant's list, and where its manager ranks that applicant, with 0 for best.
pub data Choice<W: Width> { opening: W, rank: W }

// Who holds an opening, and how its manager ranks them. The defaults are a vacant opening. If it
// has several seats, its holder is its least favorite hire, and it's vacant until they're all
// taken.
pub data Holder { applicant: Applicant = nobody, rank: u32 = unranked }

pub spec fn pairing_of(holders: [Holder]) -> [Applicant] { holders.map(holder => holder.applicant) }

// Both sides go by their numbers in a roster here, and not by their ids.
pub data Market<W: Width> {
  // The starting plan.
  holders: List<Holder>,

  // For each applicant, best first, the openings whose manager would rather have them.
  shortlists: BatchedRows<Choice<W>>,
}

// Who is in a market. Everyone else has the same placement in every stable plan, or none.
pub data Roster {
  applicants: Numbering,
  openings: Numbering,

  // Every opening's holder in the starting plan, by their ids.
  hired: List<Applicant>,
}

pub spec fn Roster.is_for(self, rankings: Rankings) -> Bool {
  @applicants.id_count == rankings.applicants.size and @openings.id_count == rankings.managers.size
}

pub fn Roster.has_all(self) -> Bool { @applicants.has_all() and @openings.has_all() }

pub fn Roster.with_ids(self, numbered: Placement) -> Placement {
  Placement {
    applicant: Applicant(@applicants.id_of(Int(numbered.applicant))),
    opening: Opening(@openings.id_of(Int(numbered.opening))),
  }
}

pub inline fn Roster.knows(self, placement: Placement) -> Bool {
  Int(placement.applicant) < @applicants.id_count and Int(placement.opening) < @hired.size
}

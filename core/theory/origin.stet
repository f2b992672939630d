// How a market, which goes by its roster's numbers, stands for the caller's rankings.
import ../bits { ascends }
import ../ids { Applicant, Opening, Placement, nobody, nowhere, unranked }
import ../market { Choice, Holder, Market, Roster, Width }
import ../stability { Pairing, Rankings }
import ./acceptance { is_start }
import ./course { Course }
import ./opposition { is_ceiling, is_open, stops_within }

// `applicants` and `openings` have the id for each number.
pub spec data Origin { rankings: Rankings, start: Pairing, applicants: [Int], openings: [Int] }

pub spec fn Origin.of(rankings: Rankings, roster: Roster) -> Origin {
  Origin {
    rankings,
    start: roster.hired,
    applicants: roster.applicants.all(),
    openings: roster.openings.all(),
  }
}

pub spec fn Origin.applicant(self, number: Applicant) -> Applicant {
  id = @applicants.get(Int(number)) else return nobody
  Applicant(u32.of(id) else u32(nobody))
}

pub spec fn Origin.opening(self, number: Int) -> Int { @openings.get(number) else -1 }

pub spec fn Origin.placement(self, numbered: Placement) -> Placement {
  Placement {
    applicant: @applicant(numbered.applicant),
    opening: Opening(u32.of(@opening(Int(numbered.opening))) else u32(nowhere)),
  }
}

pub spec fn Origin.placements(self, numbered: [Placement]) -> [Placement] {
  numbered.map(each => @placement(each))
}

pub spec fn Origin.is_sound(self) -> Bool {
  is_start(@rankings, @start)
    and @has_all_unsettled(@start)
    and @applicants.size <= @rankings.applicants.size < unranked
    and @openings.size <= @start.size < unranked
    and ascends(@applicants)
    and (every id in @applicants { 0 <= id < @rankings.applicants.size })
    and ascends(@openings)
    and every id in @openings { 0 <= id < @start.size }
}

// Whether everyone's number is their id.
pub spec fn Origin.has_everyone(self) -> Bool {
  @applicants.size == @rankings.applicants.size
    and @openings.size == @start.size
    and (every number, id in @applicants { id == number })
    and every number, id in @openings { id == number }
}

// Whether the openings that aren't on the roster can do no better than in this pairing.
pub spec fn Origin.has_all_unsettled(self, pairing: Pairing) -> Bool {
  every opening, holder in pairing {
    @openings.has(opening) or is_ceiling(@rankings, opening, holder)
  }
}

// Whether this is who has the opening with that number in the pairing.
pub spec fn Origin.is_holder(
  self,
  pairing: Pairing,
  number: Int,
  holder: Applicant,
  rank: u32,
) -> Bool {
  (holder == nobody or Int(holder) < @applicants.size)
    and pairing.get(@opening(number)) == @applicant(holder)
    and rank == @rankings.rank(@opening(number), @applicant(holder))
}

pub spec fn Origin.opening_in<W: Width>(self, choice: Choice<W>) -> Int {
  @opening(choice.opening.unpack())
}

// Whether these are, in order, all the applicant's first `count` choices that start out open.
pub spec fn Origin.lists_open<W: Width>(
  self,
  applicant: Applicant,
  choices: [Choice<W>],
  count: Int,
) -> Bool {
  (every at, choice in choices {
    opening = @opening_in(choice)
    is_open(@rankings, @start, applicant, opening)
      and choice.rank.unpack() == @rankings.rank(opening, applicant)
      and @rankings.wish(applicant, opening) < count
      and every earlier in 0..at {
        @rankings.wish(applicant, @opening_in(choices[earlier]))
          < @rankings.wish(applicant, opening)
      }
  })
    and every opening in 0..@start.size {
      if is_open(@rankings, @start, applicant, opening)
          and @rankings.wish(applicant, opening) < count {
        any choice in choices { @opening_in(choice) == opening }
      }
    }
}

pub spec fn Origin.is_shortlist<W: Width>(
  self,
  applicant: Applicant,
  choices: [Choice<W>],
) -> Bool {
  opaque
  any count: u32 {
    @lists_open(applicant, choices, count) and stops_within(@rankings, applicant, count)
  }
}

// Whether these are the shortlists of the applicants whose numbers start at `first`.
pub spec fn Origin.are_shortlists<W: Width>(
  self,
  shortlists: [List<Choice<W>>],
  first: Int,
) -> Bool {
  every at, choices in shortlists {
    0 <= first + at < unranked and @is_shortlist(@applicant(Applicant(first + at)), choices)
  }
}

pub spec fn Origin.are_holders(self, holders: [Holder]) -> Bool {
  holders.size == @openings.size and every number, holder in holders {
    @is_holder(@start, number, holder.applicant, holder.rank)
  }
}

pub spec fn Origin.starts(self, course: Course) -> Bool {
  course.is_sound() and course.rankings == @rankings and course.stage(0) == @start
}

pub spec fn Origin.gave<W: Width>(self, market: Market<W>) -> Bool {
  @is_sound()
    and @are_holders(market.holders)
    and market.shortlists.count == @applicants.size
    and @are_shortlists(market.shortlists.lists(), 0)
}

// Whether these are the course's rotations, going by numbers.
pub spec fn Origin.numbers(self, course: Course, rotations: [List<Placement>]) -> Bool {
  course.is_sound()
    and course.stage(0) == @start
    and rotations.size == course.size()
    and every at, moves in rotations {
      course.rotations[at] == @placements(moves) and every move in moves {
        Int(move.applicant) < @applicants.size and Int(move.opening) < @openings.size
      }
    }
}

// Finds every rotation, in time linear in the rankings (Gusfield, 1987).
//
// An applicant's next choice is the first opening further down their list whose manager would
// rather have them. Following each applicant to the holder of their next choice leads either to a
// circle, which is a rotation, or to someone who can't move. Making rotations until nobody can move
// meets each rotation once, whatever their order.
import /core/ids { Applicant, Placement, nobody }
import ./market { Choice, Market }
import ./proposals { Holder, Proposals }
import ./rows { Rows }

// Someone who is settled has reached their last opening in any stable plan.
type Status = waiting | on_path | settled

type Step { applicant: Applicant, next: Choice }

type Search {
  holders: List<Holder>,

  // How many of each applicant's choices can no longer be their next. A manager's holder only gets
  // better, so this never goes back.
  passed: List<u32>,
  statuses: List<Status>,

  // Each step's next choice is held by the applicant of the step after it.
  path: List<Step> = [],
  found: Rows<Placement>,
}

// Returns a row for each rotation, with the placements that it makes. Each applicant in a row takes
// the opening of the one after them, and the last takes the first's. The rotations can be made in
// the order of their rows.
pub fn find_rotations(market: Market, start: Proposals) -> Rows<Placement> {
  var search = Search {
    holders: start.holders,
    passed: start.tried,
    statuses: List.filled(market.applicant_count(), Status.waiting),
    found: Rows.new(),
  }

  for first in 0..market.applicant_count() {
    while search.statuses[first] == :waiting { search.follow(market, Applicant(first)) }
  }

  take search.found
}

// Follows next choices from `first`, until the path is empty again.
fn Search.follow(edit self, market: Market, first: Applicant) {
  var applicant = first
  while applicant != nobody {
    match @statuses[Int(applicant)] {
      :waiting => {
        next = @next_choice(market, applicant) else break
        @statuses[Int(applicant)] = :on_path
        @path.push(Step { applicant, next })
        applicant = @holders[Int(next.opening)].applicant
      }
      :on_path => {
        @rotate(applicant)

        // Only the last step that's left led into the rotation, so only it is out of date.
        step = @path.pop() else return
        applicant = step.applicant
        @statuses[Int(applicant)] = :waiting
      }
      :settled => break
    }
  }

  // The path ends at someone who can't move, or at an opening that's vacant in every stable plan.
  // Nobody on it can take their next choice, and going past it would make the plan unstable.
  if applicant != nobody { @statuses[Int(applicant)] = :settled }
  for step in @path { @statuses[Int(step.applicant)] = :settled }
  @path.clear()
}

fn Search.next_choice(edit self, market: Market, applicant: Applicant) -> Choice? {
  choices = market.choices.row(Int(applicant))
  for at in Int(@passed[Int(applicant)])..choices.size {
    choice = choices[at]
    if choice.rank < @holders[Int(choice.opening)].rank {
      @passed[Int(applicant)] = u32(at)
      return choice
    }
  }

  none
}

// Moves `first`, and everyone after them on the path, to their next choices.
fn Search.rotate(edit self, first: Applicant) {
  start = @path.find_last_where(step => step.applicant == first) else panic("first is on the path")
  for step in @path[start..] {
    Step { applicant, next } = step
    @holders[Int(next.opening)] = Holder { applicant, rank: next.rank }
    @passed[Int(applicant)] += 1
    @statuses[Int(applicant)] = :waiting
    @found.push(Placement { applicant, opening: next.opening })
  }

  @found.end_row()
  @path.truncate(start)
}

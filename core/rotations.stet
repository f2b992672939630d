// Finds every rotation, in time linear in the rankings (Gusfield, 1987).
//
// An applicant's next choice is the first opening further down their list whose manager would
// rather have them. Following each applicant to the holder of their next choice leads either to a
// circle, which is a rotation, or to someone who can't move. Making rotations until nobody can move
// meets each rotation once, whatever their order.
import ./ids { Applicant, Opening, Placement, nobody }
import ./market { Choice, Holder, Market, Width }
import ./rows { Rows }

pub data Found<W: Width> {
  // A row for each rotation, with the placements that it makes. Each applicant in a row takes the
  // opening of the one after them, and the last takes the first's. The rotations can be made in the
  // order of their rows.
  moves: Rows<Placement>,

  // One for each of those moves.
  spans: List<Span<W>>,
}

// A move takes an applicant down their shortlist, to an opening whose manager gives them `rank`.
// `from` is where their last move took them, or 0.
pub data Span<W: Width> { from: W, to: W, rank: W }

pub fn Span.size(self) -> Size { @to.unpack() - @from.unpack() }

// Someone who is settled has reached their last opening in any stable plan.
type Status = waiting | on_path | settled

type Mover<W: Width> {
  shortlist: [Choice<W>],

  // How many of their choices can no longer be their next. A manager's holder only gets better, so
  // this never goes back.
  passed: u32 = 0,
  held: u32 = 0,
  status: Status = :waiting,
}

type Search<W: Width> {
  holders: List<Applicant>,
  ranks: List<u32>,
  movers: List<Mover<W>>,

  // Each one's next choice is held by the one after them.
  path: List<Applicant> = [],
  found: Found<W>,
}

pub fn find_rotations<W: Width>(market: Market<W>) -> Found<W> {
  var search = Search {
    holders: market.holders.map(holder => holder.applicant),
    ranks: market.holders.map(holder => holder.rank),
    movers: List.filled_by(market.shortlists.count, at => Mover {
      shortlist: market.shortlists.row(at),
    }),
    found: Found<W> { moves: Rows.new(), spans: [] },
  }

  for first in 0..market.shortlists.count {
    while search.movers[first].status == :waiting { search.follow(Applicant(first)) }
  }

  take search.found
}

// Follows next choices from `first`, until the path is empty again.
fn Search.follow(edit self, first: Applicant) {
  var applicant = first
  while applicant != nobody {
    edit mover = @movers[Int(applicant)]
    match mover.status {
      :waiting => {
        opening = mover.next_choice(@ranks) else break
        mover.status = :on_path
        @path.push(applicant)
        applicant = @holders[opening]
      }
      :on_path => {
        @rotate(applicant)

        // Only the last step that's left led into the rotation, so only it is out of date.
        applicant = @path.pop() else return
        @movers[Int(applicant)].status = :waiting
      }
      :settled => break
    }
  }

  // The path ends at someone who can't move, or at an opening that's vacant in every stable plan.
  // Nobody on it can take their next choice, and going past it would make the plan unstable.
  if applicant != nobody { @movers[Int(applicant)].status = :settled }
  for stuck in @path { @movers[Int(stuck)].status = :settled }
  @path.clear()
}

// Returns its opening. `ranks` has how each manager ranks their holder.
inline fn Mover.next_choice(edit self, ranks: [u32]) -> u32? {
  for at in Int(@passed)..@shortlist.size {
    choice = @shortlist[at]
    if choice.rank.unpack() < ranks[choice.opening.unpack()] {
      @shortlist.prefetch(at + 16)
      @shortlist.prefetch(at + 32)
      @passed = u32(at)
      return choice.opening.unpack()
    }
  }

  none
}

// Moves `first`, and everyone after them on the path, to their next choices.
fn Search.rotate(edit self, first: Applicant) {
  start = @path.find_last(first) else panic("first is on the path")
  for applicant in @path[start..] {
    edit mover = @movers[Int(applicant)]
    Choice { opening, rank } = mover.shortlist[mover.passed]
    @holders[opening.unpack()] = applicant
    @ranks[opening.unpack()] = rank.unpack()
    @found.moves.push(Placement { applicant, opening: Opening(opening.unpack()) })
    @found.spans.push(Span { from: W.pack(mover.held), to: W.pack(mover.passed), rank })
    mover.held = mover.passed
    mover.passed += 1
    mover.status = :waiting
  }

  @found.moves.end_row()
  @path.truncate(start)
}

// Finds every rotation, in time linear in the rankings (Gusfield, 1987).
//
// An applicant's next choice is the first opening further down their list whose manager would
// rather have them. Following each applicant to the holder of their next choice leads either to a
// circle, which is a rotation, or to someone who can't move. Making rotations until nobody can move
// meets each rotation once, whatever their order.
//
// With seats it's the same, since only an opening's holder, its least favorite hire, ever leaves.
// Any other hire's next choice is their own opening, so they wait there until they're its holder.
import ./ids { Applicant, Opening, Placement, nobody, nowhere, unranked }
import ./market { Choice, Holder, Market, Roster, Width }
import ./rows { Rows }
import ./seats/staffing { Staffing, as_jobs, make_moves }
import ./stability { Pairing, Rankings, job_is_best_offer }
import ./theory/course { Course }
import ./theory/opposition { is_ceiling, is_next }
import ./theory/origin { Origin }
import ./theory/rotation { are_apart, is_circle, is_rotation, next_around, successor }

part proofs/rotations

pub data Found<W: Width> {
  // A row for each rotation, with the placements that it makes. Each applicant in a row takes the
  // opening of the one after them, and the last takes the first's. The rotations can be made in the
  // order of their rows.
  moves: Rows<Placement>,

  // One for each of those moves.
  spans: List<Span<W>>,
  course: ProofOnly<Course>,
}

// Whether the moves and the spans record the course.
pub spec fn Found.is_from(self, source: Origin, shortlists: [List<Choice<W>>]) -> Bool {
  opaque

  claim if result {
    @course.is_sound() and @course.rankings == source.rankings and @course.stage(0) == source.start
  }

  claim if result {
    @moves.starts.size == @course.size() + 1
      and @moves.starts[@course.size()] == @moves.items.size == @spans.size
  }

  @course.is_sound()
    and @course.rankings == source.rankings
    and @course.stage(0) == source.start
    and @moves.starts.size == @course.size() + 1
    and @moves.starts[@course.size()] == @moves.items.size == @spans.size
    and every number, made in @course.rotations {
      (start, end) = (Int(@moves.starts[number]), Int(@moves.starts[number + 1]))
      made.size == end - start and every at in start..end {
        move = @moves.items[at]
        made[at - start] == source.placement(move)
          and shortlists.get(Int(move.applicant)) is some(shortlist)
          and is_span(source, @course.stage(number), shortlist, move, @spans[at])
      }
    }
}

// A move takes an applicant down their shortlist, to an opening whose holder then has `rank`.
// `from` is where their last move took them, or 0.
pub data Span<W: Width> { from: W, to: W, rank: W }

pub fn Span.size(self) -> Size { @to.unpack() - @from.unpack() }

// Someone who is settled has reached their last opening in any stable plan.
type Status = waiting | on_path | settled

type Mover<W: Width> {
  shortlist: [Choice<W>],

  // How many of their choices can no longer be their next. A manager's holder only gets better, so
  // this never goes back.
  passed: u32 = 0,
  held: u32 = 0,
  status: Status = :waiting,
}

type Search<W: Width> {
  holders: List<Applicant>,
  ranks: List<u32>,
  movers: List<Mover<W>>,
  staffing: Staffing?,

  // Each one's next choice is held by the one after them.
  path: List<Applicant> = [],
  found: Found<W>,
  source: ProofOnly<Origin>,
  shortlists: ProofOnly<[List<Choice<W>>]>,
}

// `staffing` is the starting plan, if openings may have several seats. Everyone's number is then
// their id.
pub fn find_rotations<W: Width>(
  market: Market<W>,
  take staffing: Staffing?,
  source: ProofOnly<Origin>,
) -> Found<W> {
  proved require source.gave(market) and has_jobs(staffing, source, source.start)
  claim result.is_from(source, market.shortlists.lists()) and result.course.is_whole()

  var search = Search {
    holders: market.holders.map(holder => holder.applicant),
    ranks: market.holders.map(holder => holder.rank),
    movers: List.filled_by(market.shortlists.count, at => Mover {
      shortlist: market.shortlists.row(at),
    }),
    staffing,
    found: Found<W> {
      moves: Rows.new(),
      spans: [],
      course: proof_only(
        Course { rankings: source.rankings, stages: [source.start], rotations: [] }
      ),
    },
    source,
    shortlists: proof_only(market.shortlists.lists()),
  }

  prove every number, mover in search.movers { search.knows_way(Applicant(number), mover) }

  for first in 0..market.shortlists.count {
    invariant search.is_sound()
      and search.path.is_empty()
      and search.is_about(source, market.shortlists.lists())
    invariant every done in 0..first { search.movers[done].status == :settled }

    while search.movers[first].status != :settled { search.follow(Applicant(first)) }
  }

  proof settled_is_whole(search)
  take search.found
}

// Returns the same moves, with ids in place of the roster's numbers.
pub fn rotations_with_ids(
  take moves: Rows<Placement>,
  roster: Roster,
  course: ProofOnly<Course>,
) -> Rows<Placement> {
  spec source = Origin.of(course.rankings, roster)
  proved require source.is_sound() and source.numbers(course, moves.lists())
  claim result.lists() == course.rotations

  proof rows.rows_are_slices(moves)
  if not roster.has_all() { moves.replace_each(move => roster.with_ids(move)) }
  proof rows.rows_are_slices(moves)

  prove every number, row in moves.lists() {
    every at, move in row { move == source.placement((old moves).lists()[number][at]) }
  }

  moves
}

// Follows next choices from `first`, until the path is empty again.
fn Search.follow(edit self, first: Applicant) {
  proved require @is_sound() and @path.is_empty()
  claim @is_sound() and @path.is_empty() and @continues(old self)

  var applicant = first
  while applicant != nobody {
    invariant @is_sound() and @leads_to(applicant) and @continues(old self)

    match @movers[Int(applicant)].status {
      :waiting => applicant = @step_from(applicant) else break
      :on_path => {
        @rotate(applicant)

        // Only the last step that's left led into the rotation, so only it is out of date.
        applicant = @path.pop() else return
        @movers[Int(applicant)].status = :waiting
      }
      :settled => break
    }
  }

  proof vacancies_stay(@source.rankings, @now())
  @settle(applicant)
}

// Puts them on the path and returns who holds their next choice, if they have one.
inline fn Search.step_from(edit self, applicant: Applicant) -> Applicant? {
  proved require @is_sound()
    and @leads_to(applicant)
    and @movers.get(Int(applicant))?.status == Status.waiting
  claim @is_sound() and @continues(old self) and @leads_to(result else applicant)
  claim if result is none { @is_stuck(applicant) }

  opening = @movers[Int(applicant)].next_choice(@ranks) else {
    proof no_choice_is_stuck(self, applicant)
    return none
  }

  @movers[Int(applicant)].status = :on_path
  @path.push(applicant)
  @holders[opening]
}

// The path ends at someone who can't move, or at an opening that's vacant in every stable plan.
// Nobody on it can take their next choice, and going past it would make the plan unstable.
inline fn Search.settle(edit self, end: Applicant) {
  proved require @is_sound() and @leads_to(end) and @is_stuck(end)
  claim @is_sound() and @path.is_empty() and @continues(old self)

  prove every at, stuck in @path { @is_stuck(stuck) } by { path_is_stuck(self, end, at) }
  if end != nobody { @movers[Int(end)].status = :settled }
  for stuck in @path { @movers[Int(stuck)].status = :settled }

  @path.clear()
}

// Returns its opening. `ranks` has how each manager ranks their holder.
inline fn Mover.next_choice(edit self, ranks: [u32]) -> u32? {
  proved require are_closed(@shortlist, @passed, ranks)
  claim identical(self, Mover { ..old self, passed: @passed })
    and are_closed(@shortlist, @passed, ranks)
  claim if result is some(opening) {
    @shortlist.get(@passed) is some(choice)
      and choice.opening.unpack() == opening
      and not is_closed(choice, ranks)
  } else {
    are_closed(@shortlist, @shortlist.size, ranks)
  }

  for at in Int(@passed)..@shortlist.size {
    choice = @shortlist[at]
    if choice.rank.unpack() < ranks[choice.opening.unpack()] {
      @shortlist.prefetch(at + 16)
      @shortlist.prefetch(at + 32)
      @passed = u32(at)
      return choice.opening.unpack()
    }
  }

  none
}

// Moves `first`, and everyone after them on the path, to their next choices.
fn Search.rotate(edit self, first: Applicant) {
  proved require @is_sound() and @leads_to(first)
  claim @is_sound() and @continues(old self)
  claim if @path.last() is some(last) {
    rest = @path[..@path.size - 1]
    Search { ..self, path: rest }.leads_to(last)
      and not rest.has(last)
      and @movers.get(Int(last))?.status == Status.on_path
  }

  start = @path.find_last(first) else panic("first is on the path")
  spec moves = @path[start..].map(applicant => @move_of(applicant))
  proof circle_is_rotation(self, start, moves)
  first_move = @found.moves.items.size
  @move_all(start, proof_only(moves))
  spec moved = self
  @found.moves.end_row()
  if edit @staffing is some(staffing) {
    make_moves(edit staffing.jobs, @found.moves.items[first_move..])
  }

  @found.course = proof_only(@found.course.then(@source.placements(moves)))
  @path.truncate(start)
  proof rotation_keeps_sound(old self, moved, self, moves)
  proof rest_of_path_stays(old self, moved, start, moves)
}

// Makes and records the moves of everyone on the path from `start` on.
inline fn Search.move_all(edit self, start: Size, moves: ProofOnly<[Placement]>) {
  proved require start <= @path.size
    and moves == @path[start..].map(applicant => @move_of(applicant))
  proved require are_apart(moves) and @holders.size == @ranks.size
  claim @has_moved(old self, moves, moves.size)

  for applicant in @path[start..] {
    edit mover = @movers[Int(applicant)]
    Choice { opening, rank } = mover.shortlist[mover.passed]
    move = Placement { applicant, opening: Opening(opening.unpack()) }
    holder = holder_after(move, rank.unpack(), @ranks, @staffing)
    @holders[opening.unpack()] = holder.applicant
    @ranks[opening.unpack()] = holder.rank
    @found.moves.push(move)
    @found.spans.push(Span {
      from: W.pack(mover.held),
      to: W.pack(mover.passed),
      rank: W.pack(holder.rank),
    })

    // Only a holder looks further down their list. Any other hire keeps this opening as their next
    // choice, which leads the search to its holder, who has to leave first.
    is_holder = holder.applicant == applicant
    mover.held = mover.passed
    mover.passed += u32(is_holder)
    mover.status = :waiting
  }
}

// Returns who holds an opening once someone with this rank there has replaced its holder. That's
// the newcomer, unless it has other seats, and one of their hires is ranked lower.
inline fn holder_after(move: Placement, rank: u32, ranks: [u32], staffing: Staffing?) -> Holder {
  newcomer = Holder { applicant: move.applicant, rank }
  seated = staffing else return newcomer
  seated.next_holder(move.opening, newcomer, old_rank: ranks[Int(move.opening)])
}

// What the search keeps true. Its tables always show the last plan of the course so far.
part of rotations

// Whether a move's span runs from its applicant's last opening to their new one.
pub spec fn is_span<W: Width>(
  source: Origin,
  before: Pairing,
  shortlist: [Choice<W>],
  move: Placement,
  span: Span<W>,
) -> Bool {
  opaque
  shortlist.get(span.to.unpack()) is some(choice)
    and choice.opening.unpack() == u32(move.opening)
    and span.rank.unpack() == source.rankings.rank(
      source.opening_in(choice),
      successor(source.rankings, before, source.placement(move)),
    )
    and has_left_behind(source, before, move.applicant, shortlist, span.from.unpack())
}

// Whether the applicant likes just the first `count` choices better than the opening that they
// have.
pub spec fn has_left_behind<W: Width>(
  source: Origin,
  pairing: Pairing,
  number: Applicant,
  shortlist: [Choice<W>],
  count: Int,
) -> Bool {
  every at, choice in shortlist {
    (at < count) == source.rankings.applicant_would_rather(
      pairing,
      source.applicant(number),
      source.opening_in(choice),
    )
  }
}

// Whether there's a staffing just when it's needed, and it has the pairing's jobs.
pub spec fn has_jobs(staffing: Staffing?, source: Origin, pairing: Pairing) -> Bool {
  if staffing is some(known) {
    source.has_everyone()
      and known.is_for(source.rankings)
      and as_jobs(known.jobs) == source.rankings.jobs(pairing)
  } else {
    source.rankings.has_single_seats()
  }
}

spec fn Search.now(self) -> Pairing { @found.course.last() }

spec fn Search.is_about(self, source: Origin, shortlists: [List<Choice<W>>]) -> Bool {
  @source == source and identical(@shortlists, shortlists)
}

// Whether it's the same search, and whoever was settled still is.
spec fn Search.continues(self, before: Search<W>) -> Bool {
  @is_about(before.source, before.shortlists)
    and @movers.size == before.movers.size
    and every number, mover in @movers {
      mover.status == :settled or before.movers[number].status != :settled
    }
}

spec fn Search.is_sound(self) -> Bool {
  @source.is_sound()
    and @found.is_from(@source, @shortlists)
    and @source.has_all_unsettled(@now())
    and @source.rankings.is_stable(@now())
    and @source.rankings.suits_managers(@now(), @source.start)
    and has_jobs(@staffing, @source, @now())
    and @holders.size == @ranks.size == @source.openings.size
    and @movers.size == @shortlists.size == @source.applicants.size
    and (every number, holder in @holders {
      @source.is_holder(@now(), number, holder, @ranks[number])
    })
    and every number, mover in @movers {
      identical(mover.shortlist, @shortlists[number]) and @knows_way(Applicant(number), mover)
    }
}

spec fn Search.knows_way(self, number: Applicant, mover: Mover<W>) -> Bool {
  @source.is_shortlist(@source.applicant(number), mover.shortlist)
    and has_left_behind(@source, @now(), number, mover.shortlist, mover.held)
    and are_closed(mover.shortlist, mover.passed, @ranks)
    and (mover.status != :settled or @is_stuck(number))
}

spec fn Search.is_stuck(self, number: Applicant) -> Bool {
  is_at_ceiling(@source.rankings, @now(), @source.applicant(number))
}

// Whether the applicant's opening can do no better, or for `nobody`, whether no vacant one can.
spec fn is_at_ceiling(rankings: Rankings, pairing: Pairing, applicant: Applicant) -> Bool {
  opaque
  every opening, holder in pairing {
    (holder != applicant and rankings.job(pairing, applicant) != opening)
      or is_ceiling(rankings, opening, holder)
  }
}

spec fn is_closed<W: Width>(choice: Choice<W>, ranks: [u32]) -> Bool {
  ranks.get(choice.opening.unpack()) is some(rank) and rank <= choice.rank.unpack()
}

spec fn are_closed<W: Width>(shortlist: [Choice<W>], count: Int, ranks: [u32]) -> Bool {
  every at, choice in shortlist { at >= count or is_closed(choice, ranks) }
}

// Whether the path leads, by next choices, to `end`.
spec fn Search.leads_to(self, end: Applicant) -> Bool {
  every at, member in @path {
    @wants_opening_of(member, @path.get(at + 1) else end)
      and every earlier in 0..at { @path[earlier] != member }
  }
}

spec fn Search.wants_opening_of(self, number: Applicant, holder: Applicant) -> Bool {
  @movers.get(Int(number)) is some(mover)
    and mover.status == :on_path
    and mover.shortlist.get(mover.passed) is some(choice)
    and not is_closed(choice, @ranks)
    and @holders.get(choice.opening.unpack()) == holder
}

// The move to someone's next choice.
spec fn Search.move_of(self, applicant: Applicant) -> Placement {
  mover = @movers.get(Int(applicant)) else return Placement { applicant, opening: nowhere }
  choice = mover.shortlist.get(mover.passed) else return Placement { applicant, opening: nowhere }
  Placement { applicant, opening: Opening(choice.opening.unpack()) }
}

// Whether the tables are `before`'s, with the first `count` of these moves made.
spec fn Search.has_moved(self, before: Search<W>, moves: [Placement], count: Int) -> Bool {
  identical(self, Search {
    ..before,
    holders: @holders,
    ranks: @ranks,
    movers: @movers,
    found: @found,
  })
    and @holders.size == before.holders.size == @ranks.size == before.ranks.size
    and @movers.size == before.movers.size
    and @found.course == before.found.course
    and @found.moves.starts == before.found.moves.starts
    and 0 <= count <= moves.size
    and @found.moves.items == before.found.moves.items + moves[..count]
    and @found.spans.size == before.found.spans.size + count
    and (every at, span in before.found.spans { identical(@found.spans[at], span) })
    and (every at in 0..count {
      @has_made(before, moves[at], @found.spans[before.found.spans.size + at])
    })
    and (every number, holder in @holders {
      (holder == before.holders[number] and @ranks[number] == before.ranks[number])
        or any at in 0..count { Int(moves[at].opening) == number }
    })
    and every number, mover in @movers {
      identical(mover, before.movers[number])
        or any at in 0..count { Int(moves[at].applicant) == number }
    }
}

spec fn Search.has_made(self, before: Search<W>, move: Placement, span: Span<W>) -> Bool {
  before.movers.get(Int(move.applicant)) is some(was)
    and @movers.get(Int(move.applicant)) is some(mover)
    and was.shortlist.get(was.passed) is some(choice)
    and identical(mover.shortlist, was.shortlist)
    and mover.held == was.passed
    and mover.status == :waiting
    and @holders.get(Int(move.opening)) is some(applicant)
    and @ranks.get(Int(move.opening)) is some(rank)
    and mover.passed == was.passed + Int(applicant == move.applicant)
    and before.brings_in(move, choice.rank.unpack(), Holder { applicant, rank })
    and span.from.unpack() == was.held
    and span.to.unpack() == was.passed
    and span.rank.unpack() == rank
}

// Whether this is who holds the opening after a move by someone with that rank there.
spec fn Search.brings_in(self, move: Placement, rank: u32, holder: Holder) -> Bool {
  newcomer = Holder { applicant: move.applicant, rank }
  known = @staffing else return holder == newcomer
  @ranks.get(Int(move.opening)) is some(old_rank)
    and known.is_next_holder(move.opening, newcomer, old_rank, holder)
}

// Whether `after` is `before` with these moves made.
spec fn has_restaffed(after: Staffing?, before: Staffing?, moves: [Placement]) -> Bool {
  was = before else return after is none
  after is some(now)
    and now.managers == was.managers
    and as_jobs(now.jobs) == rotation.moved(as_jobs(was.jobs), moves)
}

proof fn passed_are_closed<W: Width>(search: Search<W>, number: Applicant, at: Int) {
  spec source = search.source
  spec shortlist = search.movers[Int(number)].shortlist

  require search.is_sound(), Int(number) < search.movers.size, 0 <= at < shortlist.size
  require are_closed(shortlist, at, search.ranks), not is_closed(shortlist[at], search.ranks)

  claim is_next(
    source.rankings,
    search.now(),
    source.applicant(number),
    source.opening_in(shortlist[at]),
  )
  claim shortlist[at].rank.unpack()
    == source.rankings.rank(source.opening_in(shortlist[at]), source.applicant(number))

  unfold source.is_shortlist(source.applicant(number), shortlist)
}

proof fn no_choice_is_stuck<W: Width>(search: Search<W>, number: Applicant) {
  spec shortlist = search.movers[Int(number)].shortlist

  require search.is_sound(),
    Int(number) < search.movers.size,
    are_closed(shortlist, shortlist.size, search.ranks)

  claim search.is_stuck(number)

  (rankings, now, applicant) =
    (search.source.rankings, search.now(), search.source.applicant(number))
  job = rankings.job(now, applicant)
  unfold search.source.is_shortlist(applicant, shortlist)

  // Someone who isn't a holder would still have their own opening as a choice.
  job_is_best_offer(rankings, now, applicant)

  prove not opposition.is_open(rankings, now, applicant, job)
  prove job == -1 or now[job] == applicant
  prove every other: List<Applicant> {
    if rankings.is_stable(other) { not opposition.gains(rankings, now, other, job) }
  } by {
    opposition.holder_moves_down(rankings, now, other, job)
  }
}

proof fn vacancies_stay(rankings: Rankings, pairing: Pairing) {
  require rankings.is_stable(pairing)
  claim is_at_ceiling(rankings, pairing, nobody)

  prove every opening, holder in pairing {
    if holder == nobody { is_ceiling(rankings, opening, holder) }
  } by {
    opposition.dead_end_is_ceiling(rankings, pairing, opening)
  }
}

proof fn path_is_stuck<W: Width>(search: Search<W>, end: Applicant, at: Int) {
  require search.is_sound(), search.leads_to(end), search.is_stuck(end), 0 <= at < search.path.size
  decreases search.path.size - at
  claim search.is_stuck(search.path[at])

  if at + 1 < search.path.size { path_is_stuck(search, end, at + 1) }
  (source, now, mover) = (search.source, search.now(), search.movers[Int(search.path[at])])
  applicant = source.applicant(search.path[at])
  next = source.opening_in(mover.shortlist[mover.passed])
  passed_are_closed(search, search.path[at], mover.passed)
  job = source.rankings.job(now, applicant)
  if now[job] == applicant { opposition.ceiling_spreads(source.rankings, now, job, next) }
}

proof fn circle_is_rotation<W: Width>(search: Search<W>, start: Int, moves: [Placement]) {
  spec made = search.source.placements(moves)

  require search.is_sound(), 0 <= start < search.path.size, search.leads_to(search.path[start])
  require moves == search.path[start..].map(applicant => search.move_of(applicant))

  claim are_apart(moves) and is_rotation(search.source.rankings, search.now(), made)

  prove every at, move in moves {
    move == search.move_of(search.path[start + at])
      and search.wants_opening_of(move.applicant, moves[next_around(at, moves.size)].applicant)
  }

  prove every at, move in moves {
    search.holders.get(Int(move.opening)) == moves[next_around(at, moves.size)].applicant
      and Int(move.applicant) < search.movers.size
  }

  prove every j, move in moves {
    every i, other in moves { i == j or move.applicant != other.applicant }
  }

  prove are_apart(moves)
  prove are_apart(made)
  prove is_circle(search.now(), made)
  prove every at, move in made {
    is_next(search.source.rankings, search.now(), move.applicant, Int(move.opening))
  } by {
    passed_are_closed(search, moves[at].applicant, search.movers[Int(moves[at].applicant)].passed)
  }
}

proof fn holder_is_successor<W: Width>(before: Search<W>, move: Placement, holder: Holder) {
  spec source = before.source
  spec made = source.placement(move)
  spec opening = source.opening(Int(move.opening))
  spec rank = source.rankings.rank(opening, made.applicant)

  require before.is_sound(),
    Int(move.opening) < before.holders.size,
    Int(move.applicant) < before.movers.size
  require source.rankings.manager_would_rather(before.now(), made.applicant, opening)
  require before.brings_in(move, u32(rank), holder)

  claim Int(holder.applicant) < before.movers.size
  claim source.applicant(holder.applicant) == successor(source.rankings, before.now(), made)
  claim holder.rank == source.rankings.rank(opening, source.applicant(holder.applicant))

  if before.staffing is some(known) {
    newcomer = Holder { applicant: move.applicant, rank: u32(rank) }
    old_rank = before.ranks[Int(move.opening)]
    staffing.next_holder_succeeds(source.rankings, known, move.opening, newcomer, old_rank, holder)
  }
}

// `moved` has made the moves, and `after` has also recorded them as a rotation.
proof fn rotation_keeps_sound<W: Width>(
  before: Search<W>,
  moved: Search<W>,
  after: Search<W>,
  moves: [Placement],
) {
  spec source = before.source
  spec made = source.placements(moves)

  require before.is_sound(), moved.has_moved(before, moves, moves.size)
  require is_rotation(source.rankings, before.now(), made),
    every move in moves { move == before.move_of(move.applicant) }
  require identical(after, Search {
    ..moved,
    found: after.found,
    path: after.path,
    staffing: after.staffing,
  })

  require has_restaffed(after.staffing, before.staffing, moves)
  require identical(after.found.spans, moved.found.spans),
    after.found.moves.items == moved.found.moves.items
  require after.found.moves.starts.size == before.found.moves.starts.size + 1
  require every at, start in after.found.moves.starts {
    start
      == (before.found.moves.starts.get(at).map(each => Int(each))
        else after.found.moves.items.size)
  }

  require after.found.course == before.found.course.then(made)

  claim after.is_sound()

  (rankings, was, now) = (source.rankings, before.now(), after.now())
  course.one_more_rotation(before.found.course, made)
  rotation.rotation_keeps_stable(rankings, was, made, now)
  prove every at, move in moves {
    number = Int(move.opening)
    Int(made[at].opening) == source.opening(number)
      and source.is_holder(now, number, after.holders[number], after.ranks[number])
  } by {
    unfold source.is_shortlist(made[at].applicant, before.movers[Int(move.applicant)].shortlist)
    number = Int(move.opening)
    holder_is_successor(before, move, Holder {
      applicant: after.holders[number],
      rank: after.ranks[number],
    })
  }

  prove has_jobs(after.staffing, source, now) by { prove before.staffing is none or made == moves }

  prove rankings.suits_managers(now, was)
  prove source.has_all_unsettled(now)
  prove every number, holder in after.holders {
    source.is_holder(now, number, holder, after.ranks[number])
  }

  prove every number, rank in after.ranks { rank <= before.ranks[number] }
  prove every at, move in moves {
    after.knows_way(move.applicant, after.movers[Int(move.applicant)])
  } by {
    unfold source.is_shortlist(made[at].applicant, before.movers[Int(move.applicant)].shortlist)
    rotation.job_after(rankings, was, made, now, made[at].applicant)
    prove rankings.job(now, made[at].applicant) == Int(made[at].opening)
  }

  // Everyone else is where they were.
  prove every number, mover in after.movers { after.knows_way(Applicant(number), mover) } by {
    applicant = source.applicant(Applicant(number))
    prove every move in moves { Int(move.applicant) != number }
    prove every move in made { move.applicant != applicant }
    rotation.job_after(rankings, was, made, now, applicant)
    job = rankings.job(now, applicant)
    prove job == rankings.job(was, applicant)
    prove job == -1
      or not is_ceiling(rankings, job, was[job])
      or is_ceiling(rankings, job, now[job])
    unfold is_at_ceiling(rankings, was, applicant)
    unfold is_at_ceiling(rankings, now, applicant)
  }

  first = before.found.spans.size
  prove every at in first..first + moves.size {
    move = after.found.moves.items[at]
    move == moves[at - first]
      and is_span(source, was, before.shortlists[Int(move.applicant)], move, after.found.spans[at])
  } by {
    move = moves[at - first]
    unfold is_span(source, was, before.shortlists[Int(move.applicant)], move, after.found.spans[at])
  }

  prove after.found.is_from(source, before.shortlists) by {
    unfold before.found.is_from(source, before.shortlists)
    unfold after.found.is_from(source, before.shortlists)
  }
}

proof fn rest_of_path_stays<W: Width>(
  before: Search<W>,
  moved: Search<W>,
  start: Int,
  moves: [Placement],
) {
  spec path = before.path

  require 0 <= start < path.size,
    before.leads_to(path[start]),
    moved.has_moved(before, moves, moves.size)
  require moves == path[start..].map(applicant => before.move_of(applicant))

  claim every at in 0..start {
    identical(moved.movers[Int(path[at])], before.movers[Int(path[at])])
  }

  claim every at in 0..start - 1 { moved.wants_opening_of(path[at], path[at + 1]) }
}

proof fn settled_is_whole<W: Width>(search: Search<W>) {
  require search.is_sound(), every mover in search.movers { mover.status == :settled }
  claim search.found.course.is_whole()

  (source, now) = (search.source, search.now())
  vacancies_stay(source.rankings, now)
  prove every number, opening in source.openings {
    is_ceiling(source.rankings, opening, now[opening])
  } by {
    prove search.is_stuck(search.holders[number])
  }
}

pub proof fn rows_are_rotations<W: Width>(
  found: Found<W>,
  source: Origin,
  shortlists: [List<Choice<W>>],
) {
  require source.is_sound(), found.is_from(source, shortlists)
  claim source.numbers(found.course, found.moves.lists())

  unfold found.is_from(source, shortlists)

  prove every number, moves in found.moves.lists() {
    every at, move in moves {
      Int(move.applicant) < source.applicants.size and Int(move.opening) < source.openings.size
    }
  } by {
    course.one_step(found.course, number)
    prove found.course.rotations[number][at] == source.placement(move)
  }
}

// Whether the move at this position is one by which the rotation gives an opening someone better.
pub spec fn Found.is_change(self, source: Origin, number: Int, at: Int) -> Bool {
  move = @moves.items.get(at) else return false
  span = @spans.get(at) else return false
  opening = source.opening(Int(move.opening))
  (not source.rankings.has_single_seats()
      or @course.stage(number + 1).get(opening) == source.applicant(move.applicant))
    and (every other in 0..at {
      not @moves.is_in_row(other, number) or @moves.items[other].opening != move.opening
    })
    and span.rank.unpack() == @course.bar(number + 1, opening)
    and @course.bar(number + 1, opening)
      < @course.bar(number, opening)
      <= @course.bar(0, opening)
      < unranked
}

// Whether the moves are just the changes that the course makes.
pub spec fn Found.has_changes(self, source: Origin) -> Bool {
  opaque

  claim if result {
    source.starts(@course)
      and @moves.starts.size == @course.size() + 1
      and @moves.starts[@course.size()] == @moves.items.size
  }

  source.starts(@course)
    and @moves.starts.size == @course.size() + 1
    and @moves.starts[@course.size()] == @moves.items.size
    and every number in 0..@course.size() {
      (every at in 0..@moves.items.size {
        not @moves.is_in_row(at, number) or @is_change(source, number, at)
      })
        and every opening in 0..source.start.size {
          @course.bar(number + 1, opening) == @course.bar(number, opening)
            or any at, move in @moves.items {
              @moves.is_in_row(at, number) and source.opening(Int(move.opening)) == opening
            }
        }
    }
}

pub proof fn moves_are_changes<W: Width>(
  found: Found<W>,
  source: Origin,
  shortlists: [List<Choice<W>>],
) {
  require source.is_sound(), found.is_from(source, shortlists), source.are_shortlists(shortlists, 0)
  claim found.has_changes(source)

  unfold found.is_from(source, shortlists)
  prove every number in 0..found.course.size() {
    every at, move in found.moves.items {
      not found.moves.is_in_row(at, number) or found.is_change(source, number, at)
    }
  } by {
    shortlist = shortlists[Int(move.applicant)]
    prove found.course.rotations[number][at - found.moves.starts[number]] == source.placement(move)
    course.one_step(found.course, number)
    prove every other in found.moves.starts[number]..at {
      found.course.rotations[number][other - found.moves.starts[number]]
        == source.placement(found.moves.items[other])
    }

    course.bars_only_rise(found.course, 0, number, source.opening(Int(move.opening)))
    course.bars_only_rise(found.course, 0, number + 1, source.opening(Int(move.opening)))
    unfold is_span(source, found.course.stage(number), shortlist, move, found.spans[at])
  }

  prove every number, moves in found.course.rotations {
    every opening in 0..source.start.size {
      found.course.bar(number + 1, opening) == found.course.bar(number, opening)
        or any at, move in found.moves.items {
          found.moves.is_in_row(at, number) and source.opening(Int(move.opening)) == opening
        }
    }
  } by {
    course.one_step(found.course, number)
    index = moves.find_where(move => Int(move.opening) == opening) else 0
    prove moves[index] == source.placement(found.moves.items[found.moves.starts[number] + index])
  }
}

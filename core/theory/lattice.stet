// The stable plans are just the sets of rotations that have their members' prerequisites (Irving
// and Leather, 1986). A plan that makes more of them is better for every manager.
part of course

// How an opening's manager ranks its holder, once the first `made` rotations have been made.
pub spec fn Course.bar(self, made: Int, opening: Int) -> Int { @rank_in(@stage(made), opening) }

pub spec fn Course.rank_in(self, pairing: Pairing, opening: Int) -> Int {
  @rankings.rank(opening, pairing.get(opening) else nobody)
}

// Whether this is the rotation that first gives the opening someone of this rank, or better.
pub spec fn Course.raises(self, number: Int, opening: Int, rank: Int) -> Bool {
  0 <= number < @size() and @bar(number + 1, opening) <= rank < @bar(number, opening)
}

// Whether a stable plan is one of those that come after the rotation.
pub spec fn Course.makes(self, pairing: Pairing, number: Int) -> Bool {
  opaque
  move = @rotations.get(number)?.first() else return false
  @rank_in(pairing, Int(move.opening)) < @bar(number, Int(move.opening))
}

// Whether a rotation's move takes its applicant from this opening, or past it.
pub spec fn Course.passes(self, number: Int, move: Placement, opening: Int) -> Bool {
  not @rankings.applicant_would_rather(@stage(number), move.applicant, opening)
    and @rankings.wish(move.applicant, opening) < @rankings.wish(move.applicant, Int(move.opening))
}

// Whether `earlier` is what shuts a move's applicant out of an opening that they pass.
pub spec fn Course.waits_for(self, number: Int, move: Placement, earlier: Int) -> Bool {
  opaque
  any opening in 0..@rankings.managers.size {
    @passes(number, move, opening)
      and @raises(earlier, opening, @rankings.rank(opening, move.applicant))
  }
}

pub spec fn Course.needs(self, number: Int, earlier: Int) -> Bool {
  opaque

  claim if result { 0 <= number < @size() and 0 <= earlier < @size() }

  0 <= number < @size()
    and 0 <= earlier < @size()
    and any move in @rotations[number] { @waits_for(number, move, earlier) }
}

// Whether these are the prerequisites of the rotations from `first` on.
pub spec fn Course.has_edges(self, edges: Graph, first: Int) -> Bool {
  every at, row in edges { @needs_just(first + at, row) }
}

pub spec fn Course.needs_just(self, number: Int, row: [Rotation]) -> Bool {
  opaque
  every earlier: Rotation { row.has(earlier) == @needs(number, Int(earlier)) }
}

// `chosen` says which rotations to make.
pub spec fn Course.is_closed(self, chosen: [Bool]) -> Bool {
  chosen.size == @size() and every number in 0..@size() {
    every earlier in 0..@size() {
      if chosen[number] and @needs(number, earlier) { chosen[earlier] }
    }
  }
}

pub proof fn one_step(course: Course, number: Int) {
  spec before = course.stage(number)
  spec after = course.stage(number + 1)

  require course.is_sound(), 0 <= number < course.size()

  claim is_rotation(course.rankings, before, course.rotations[number])
    and is_outcome(course.rankings, after, before, course.rotations[number])
  claim before.size == course.rankings.managers.size

  stage_is_stable(course, number)
}

pub proof fn bars_only_rise(course: Course, earlier: Int, later: Int, opening: Int) {
  require course.is_sound(), 0 <= earlier <= later <= course.size()
  decreases later
  claim course.bar(later, opening) <= course.bar(earlier, opening)
  claim course.bar(earlier, opening) < unranked or course.bar(later, opening) == unranked

  if earlier < later {
    bars_only_rise(course, earlier, later - 1, opening)
    one_step(course, later - 1)
    unfold is_circle(course.stage(later - 1), course.rotations[later - 1])
  }
}

pub proof fn plan_is_between(course: Course, pairing: Pairing, opening: Int) {
  require course.is_whole(), course.rankings.is_stable(pairing)
  claim course.bar(course.size(), opening)
    <= course.rank_in(pairing, opening)
    <= course.bar(0, opening)
}

// Any opening that a rotation changes shows whether a stable plan has made it.
pub proof fn any_opening_tells(
  course: Course,
  pairing: Pairing,
  number: Int,
  opening: Int,
  rank: Int,
) {
  require course.is_sound(),
    course.rankings.is_stable(pairing),
    course.raises(number, opening, rank)
  claim course.makes(pairing, number) == (course.rank_in(pairing, opening) <= rank)

  (before, moves) = (course.stage(number), course.rotations[number])
  one_step(course, number)
  stage_is_stable(course, number)
  at = moves.find_where(move => Int(move.opening) == opening) else 0
  if course.makes(pairing, number) {
    rotation.all_or_nothing(course.rankings, before, moves, pairing, 0)
  }

  if course.rank_in(pairing, opening) <= rank {
    rotation.all_or_nothing(course.rankings, before, moves, pairing, at)
  }
}

// Finds the rotation that `raises`, among the first `count`.
pub spec fn Course.raiser(self, opening: Int, rank: Int, count: Int) -> Int {
  opaque

  claim if 0 <= count <= @size() and @bar(count, opening) <= rank < @bar(0, opening) {
    @raises(result, opening, rank)
  }

  if count <= 0 or rank < @bar(count - 1, opening) {
    count - 1
  } else {
    @raiser(opening, rank, count - 1)
  }
}

pub proof fn raised_from_then_on(course: Course, number: Int, opening: Int, rank: Int, made: Int) {
  require course.is_sound(), course.raises(number, opening, rank), 0 <= made <= course.size()
  claim (course.bar(made, opening) <= rank) == (number < made)

  if number < made {
    bars_only_rise(course, number + 1, made, opening)
  } else {
    bars_only_rise(course, made, number, opening)
  }
}

pub proof fn stage_makes_the_first(course: Course, made: Int) {
  require course.is_sound(), 0 <= made <= course.size()
  claim course.rankings.is_stable(course.stage(made))
  claim every number in 0..course.size() {
    course.makes(course.stage(made), number) == (number < made)
  }

  stage_is_stable(course, made)
  prove every number in 0..course.size() {
    course.makes(course.stage(made), number) == (number < made)
  } by {
    opening = Int(course.rotations[number][0].opening)
    raised_from_then_on(course, number, opening, course.bar(number, opening) - 1, made)
  }
}

pub proof fn more_suits_managers(course: Course, fewer: Pairing, more: Pairing) {
  require course.is_whole(), course.rankings.is_stable(fewer), course.rankings.is_stable(more)
  require every number in 0..course.size() {
    course.makes(more, number) or not course.makes(fewer, number)
  }

  claim course.rankings.suits_managers(more, fewer)
    and course.rankings.suits_applicants(fewer, more)

  prove every opening in 0..more.size {
    course.rank_in(more, opening) <= course.rank_in(fewer, opening)
  } by {
    rank = course.rank_in(fewer, opening)
    plan_is_between(course, fewer, opening)
    number = course.raiser(opening, rank, course.size())
    any_opening_tells(course, fewer, number, opening, rank)
  }
}

pub proof fn start_suits_applicants(course: Course) {
  require course.is_whole()
  claim every other: List<Applicant> {
    if course.rankings.is_stable(other) { course.rankings.suits_applicants(course.stage(0), other) }
  }
}

pub proof fn needs_are_real(course: Course, pairing: Pairing, number: Int, earlier: Int) {
  require course.is_sound(),
    course.rankings.is_stable(pairing),
    course.makes(pairing, number),
    course.needs(number, earlier)
  claim course.makes(pairing, earlier)

  prove every at, move in course.rotations[number] {
    if course.waits_for(number, move, earlier) { course.makes(pairing, earlier) }
  } by {
    mover_stays_past(course, pairing, number, at)
    prove every opening in 0..pairing.size {
      not (course.passes(number, move, opening)
        and course.raises(earlier, opening, course.rankings.rank(opening, move.applicant)))
    } by {
      any_opening_tells(
        course,
        pairing,
        earlier,
        opening,
        course.rankings.rank(opening, move.applicant),
      )
    }
  }
}

pub proof fn plan_is_closed(course: Course, pairing: Pairing) {
  require course.is_sound(), course.rankings.is_stable(pairing)
  claim every later in 0..course.size() {
    every earlier in 0..course.size() {
      if course.makes(pairing, later) and course.needs(later, earlier) {
        course.makes(pairing, earlier)
      }
    }
  } by {
    needs_are_real(course, pairing, later, earlier)
  }
}

proof fn mover_stays_past(course: Course, pairing: Pairing, number: Int, at: Int) {
  spec moves = course.rotations[number]
  spec mover = moves[at].applicant

  require course.is_sound(), course.rankings.is_stable(pairing), course.makes(pairing, number)
  require 0 <= number < course.size(), 0 <= at < moves.size

  claim course.rankings.wish(mover, Int(moves[at].opening))
    <= course.rankings.wish(mover, course.rankings.job(pairing, mover))

  one_step(course, number)
  stage_is_stable(course, number)
  neighbors(course.stage(number), moves, at)
  left = Int(moves[previous_around(at, moves.size)].opening)
  any_opening_tells(course, pairing, number, left, course.bar(number + 1, left))
  opposition.gain_spreads(
    course.rankings,
    course.stage(number),
    pairing,
    left,
    Int(moves[at].opening),
  )
}

pub proof fn needs_come_first(course: Course, number: Int, earlier: Int) {
  about course.needs(number, earlier)
  claim if course.is_sound() and course.needs(number, earlier) { earlier < number }

  if course.is_sound() and course.needs(number, earlier) {
    one_step(course, number)
    unfold course.needs(number, earlier)
    prove every move in course.rotations[number] {
      if course.waits_for(number, move, earlier) { earlier < number }
    } by {
      unfold course.waits_for(number, move, earlier)
      prove every opening in 0..course.rankings.managers.size {
        course.bar(earlier, opening) <= course.bar(number, opening)
      } by {
        bars_only_rise(course, number, earlier, opening)
      }
    }
  }
}

// Whether the plan has made all of a rotation's prerequisites, but not the rotation.
pub spec fn Course.is_ready(self, pairing: Pairing, number: Int) -> Bool {
  0 <= number < @size()
    and @rankings.is_stable(pairing)
    and not @makes(pairing, number)
    and every earlier in 0..@size() { @makes(pairing, earlier) or not @needs(number, earlier) }
}

// Whether both plans are stable, and differ only in that `after` has made this rotation.
pub spec fn Course.differ_by(self, before: Pairing, number: Int, after: Pairing) -> Bool {
  @rankings.is_stable(before)
    and @rankings.is_stable(after)
    and @makes(after, number)
    and not @makes(before, number)
    and every other in 0..@size() {
      other == number or @makes(after, other) == @makes(before, other)
    }
}

proof fn passed_is_shut(course: Course, pairing: Pairing, number: Int, at: Int, opening: Int) {
  spec move = course.rotations[number][at]

  require course.is_whole(),
    course.is_ready(pairing, number),
    0 <= at < course.rotations[number].size
  require course.passes(number, move, opening), 0 <= opening < pairing.size

  claim course.rank_in(pairing, opening) <= course.rankings.rank(opening, move.applicant)

  rank = course.rankings.rank(opening, move.applicant)
  one_step(course, number)
  plan_is_between(course, pairing, opening)
  if rank < course.bar(0, opening) {
    earlier = course.raiser(opening, rank, number)
    any_opening_tells(course, pairing, earlier, opening, rank)
    unfold course.waits_for(number, move, earlier)
  }
}

pub proof fn needs_are_enough(course: Course, pairing: Pairing, number: Int) {
  spec moves = course.rotations[number]

  require course.is_whole(), course.is_ready(pairing, number)

  claim is_rotation(course.rankings, pairing, moves)
  claim every move in moves {
    course.rank_in(pairing, Int(move.opening)) == course.bar(number, Int(move.opening))
  }

  before = course.stage(number)
  one_step(course, number)
  stage_is_stable(course, number)
  prove every at, move in moves { pairing[Int(move.opening)] == before[Int(move.opening)] } by {
    opening = Int(move.opening)
    any_opening_tells(course, pairing, number, opening, course.bar(number, opening) - 1)
    passed_is_shut(course, pairing, number, rotation.next_around(at, moves.size), opening)
  }

  prove every at, move in moves {
    is_next(course.rankings, pairing, move.applicant, Int(move.opening))
  } by {
    neighbors(before, moves, at)
    prove course.rankings.job(pairing, move.applicant)
      == course.rankings.job(before, move.applicant)
    prove every opening in 0..pairing.size {
      if course.passes(number, move, opening) {
        course.rank_in(pairing, opening) <= course.rankings.rank(opening, move.applicant)
      }
    }
  }
}

pub proof fn making_one(course: Course, before: Pairing, number: Int, after: Pairing) {
  require course.is_whole(),
    course.is_ready(before, number),
    is_outcome(course.rankings, after, before, course.rotations[number])
  claim course.differ_by(before, number, after)

  needs_are_enough(course, before, number)
  prove every move in course.rotations[number] {
    after[Int(move.opening)] == course.stage(number + 1)[Int(move.opening)]
  } by {
    one_step(course, number)
    stage_is_stable(course, number)
    rotation.same_successor(course.rankings, before, course.stage(number), move)
  }

  rotation.rotation_keeps_stable(course.rankings, before, course.rotations[number], after)
  one_step(course, number)
  prove every other in 0..course.size() {
    other == number or course.makes(after, other) == course.makes(before, other)
  } by {
    prove course.makes(course.stage(number), other)
        == course.makes(course.stage(number + 1), other) by {
      stage_makes_the_first(course, number)
      stage_makes_the_first(course, number + 1)
    }
  }
}

// The plan that makes the chosen ones among the first `count` rotations.
pub spec fn Course.plan_for(self, chosen: [Bool], count: Int) -> Pairing {
  opaque
  if count <= 0 { return @stage(0) }
  before = @plan_for(chosen, count - 1)
  if chosen.get(count - 1) == true {
    outcome(@rankings, before, @rotations.get(count - 1) else [])
  } else {
    before
  }
}

pub proof fn closed_set_has_plan(course: Course, chosen: [Bool], count: Int) {
  spec pairing = course.plan_for(chosen, count)

  require course.is_whole(), course.is_closed(chosen), 0 <= count <= course.size()
  decreases count

  claim course.rankings.is_stable(pairing)
  claim every number, is_chosen in chosen {
    course.makes(pairing, number) == (is_chosen and number < count)
  }

  unfold course.plan_for(chosen, count)
  if count == 0 {
    // The starting plan has made none.
    stage_makes_the_first(course, 0)
  } else {
    before = course.plan_for(chosen, count - 1)
    closed_set_has_plan(course, chosen, count - 1)
    if chosen[count - 1] {
      needs_are_enough(course, before, count - 1)
      making_one(course, before, count - 1, pairing)
    }
  }
}

// The rotations that a plan has made, but for one.
pub spec fn Course.made_except(self, pairing: Pairing, except: Int) -> [Bool] {
  range_list(0, @size()).map(number => number != except and @makes(pairing, number))
}

pub spec fn Course.without(self, pairing: Pairing, number: Int) -> Pairing {
  @plan_for(@made_except(pairing, number), @size())
}

pub proof fn undoing_one(course: Course, after: Pairing, number: Int) {
  spec before = course.without(after, number)

  require course.is_whole(),
    course.rankings.is_stable(after),
    0 <= number < course.size(),
    course.makes(after, number)
  require every later in 0..course.size() {
    not (course.makes(after, later) and course.needs(later, number))
  }

  claim course.differ_by(before, number, after)
  claim is_circle(before, course.rotations[number])
    and is_outcome(course.rankings, after, before, course.rotations[number])

  plan_is_closed(course, after)
  closed_set_has_plan(course, course.made_except(after, number), course.size())
  prove every other in 0..course.size() {
    course.makes(before, other) == (other != number and course.makes(after, other))
  }

  needs_are_enough(course, before, number)

  // Making it again gives a plan with the same rotations, and so the same plan.
  again = outcome(course.rankings, before, course.rotations[number])
  making_one(course, before, number, again)
  more_suits_managers(course, again, after)
  more_suits_managers(course, after, again)
}

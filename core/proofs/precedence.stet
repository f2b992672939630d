// Why the choices that a rotation's moves pass give just its prerequisites.
part of precedence

spec fn Trail.is_sound(self) -> Bool {
  @source.is_sound()
    and @found.is_from(@source, @shortlists.lists())
    and @source.are_shortlists(@shortlists.lists(), 0)
    and @starts == @found.moves.starts
    and @moves == @found.moves.items
    and identical(@spans, @found.spans)
}

// `passed_by` for claims.
spec fn Trail.passed(self, move: Int) -> [Choice<W>] {
  opaque
  span = @spans.get(move) else return []
  made = @moves.get(move) else return []
  shortlist = @shortlists.lists().get(Int(made.applicant)) else return []
  if span.from.unpack() <= span.to.unpack() <= shortlist.size {
    shortlist[span.from.unpack()..span.to.unpack()]
  } else {
    []
  }
}

// Whether these choices are shut by just what a rotation's first `count` moves wait for.
spec fn Trail.are_waits(self, choices: [Choice<W>], rotation: Int, count: Int) -> Bool {
  opaque
  course = @found.course
  moves = course.rotations.get(rotation) else return false
  count <= moves.size
    and (every choice in choices { is_ever_shut(@source, course, choice) })
    and every earlier: Rotation {
      (any choice in choices { shuts(@source, course, earlier, choice) })
        == any at in 0..count { course.waits_for(rotation, moves[at], Int(earlier)) }
    }
}

proof fn one_move_waits<W: Width>(trail: Trail<W>, rotation: Int, at: Int) {
  spec source = trail.source
  spec course = trail.found.course
  spec move = course.rotations[rotation][at - trail.starts[rotation]]

  require trail.is_sound(), trail.found.moves.is_in_row(at, rotation)

  claim at - trail.starts[rotation] < course.rotations[rotation].size
  claim every choice in trail.passed(at) { is_ever_shut(source, course, choice) }
  claim every earlier: Rotation {
    course.waits_for(rotation, move, Int(earlier))
      == any choice in trail.passed(at) { shuts(source, course, earlier, choice) }
  }

  unfold trail.found.is_from(source, trail.shortlists.lists())
  (shortlist, span) = (trail.shortlists.lists()[Int(trail.moves[at].applicant)], trail.spans[at])
  (start, end) = (Int(span.from.unpack()), Int(span.to.unpack()))
  prove move == source.placement(trail.moves[at])
  one_step(course, rotation)
  stage_is_stable(course, rotation)
  unfold rotations.is_span(source, course.stage(rotation), shortlist, trail.moves[at], span)
  unfold source.is_shortlist(move.applicant, shortlist)
  unfold trail.passed(at)
  prove source.opening_in(shortlist[end]) == Int(move.opening) and start <= end
  prove every index, choice in shortlist {
    course.passes(rotation, move, source.opening_in(choice)) == (start <= index < end)
  }

  prove every choice in trail.passed(at) { is_ever_shut(source, course, choice) } by {
    bars_only_rise(course, rotation, course.size(), source.opening_in(choice))
  }

  prove every earlier: Rotation {
    course.waits_for(rotation, move, Int(earlier))
      == any choice in trail.passed(at) { shuts(source, course, earlier, choice) }
  } by {
    unfold course.waits_for(rotation, move, Int(earlier))
    prove every opening in 0..source.start.size {
      course.bar(Int(earlier), opening) <= course.bar(0, opening)
    } by {
      bars_only_rise(course, 0, Int(earlier), opening)
    }
  }
}

proof fn one_more_move<W: Width>(trail: Trail<W>, choices: [Choice<W>], rotation: Int, at: Int) {
  spec count = at - trail.starts[rotation]

  require trail.is_sound(),
    trail.found.moves.is_in_row(at, rotation),
    trail.are_waits(choices, rotation, count)

  claim trail.are_waits(choices + trail.passed(at), rotation, count + 1)

  one_move_waits(trail, rotation, at)
}

proof fn firsts_are_needs<W: Width>(
  trail: Trail<W>,
  past: History,
  choices: [Choice<W>],
  rotation: Int,
  firsts: [Rotation],
) {
  spec course = trail.found.course

  require trail.is_sound(), past.tells(trail.source, course), 0 <= rotation < course.size()
  require trail.are_waits(choices, rotation, trail.starts[rotation + 1] - trail.starts[rotation])
  require firsts.size == choices.size,
    every at, choice in choices { firsts[at] == past.first_for(choice) }

  claim every earlier: Rotation { firsts.has(earlier) == course.needs(rotation, Int(earlier)) }

  prove every at, choice in choices {
    history.alone_shuts(trail.source, course, firsts[at], choice)
  } by {
    history.first_alone_shuts(past, trail.source, course, choice)
  }

  prove every earlier: Rotation { firsts.has(earlier) == course.needs(rotation, Int(earlier)) } by {
    unfold course.needs(rotation, Int(earlier))
  }
}

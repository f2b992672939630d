// Why regions that work at the same time still carry out deferred acceptance.
part of rounds

pub spec fn holders_of(hires: [Hire]) -> Pairing { hires.map(hire => hire.applicant) }

// The hires are fair so far, each proposal is its applicant's next, and nobody has gone missing.
spec fn is_between_rounds(
  rankings: Rankings,
  hires: [Hire],
  sent: [Mail],
  region_count: Int,
) -> Bool {
  board = holders_of(hires)
  are_checked(rankings)
    and is_provisional(rankings, board)
    and are_hires(rankings, hires, 0)
    and (every mail in sent {
      mail.size == region_count and is_mail_due(rankings, board, mail)
    })
    and every applicant: Applicant {
      is_resting(rankings, board, applicant) or any mail in sent { is_in_mail(mail, applicant) }
    }
}

spec fn is_fresh(mail: Mail, region_count: Int) -> Bool {
  mail.size == region_count and every proposal: Proposal {
    not is_posted(mail, proposal) or (proposal.applicant != nobody and proposal.at == 0)
  }
}

spec fn has_first_choices(
  mail: Mail,
  applicants: [List<Opening>],
  start: Int,
  end: Int,
  opening_count: Int,
) -> Bool {
  applicants.size < unranked and every owner, ranking in applicants {
    if start <= owner < end {
      is_ranking_of_openings(ranking, opening_count)
        and (ranking.is_empty() or is_in_mail(mail, Applicant(owner)))
    }
  }
}

spec fn is_first_mail(applicants: [List<Opening>], sent: [Mail], region_count: Int) -> Bool {
  applicants.size < unranked
    and (every mail in sent { is_fresh(mail, region_count) })
    and every owner, ranking in applicants {
      ranking.is_empty() or any mail in sent { is_in_mail(mail, Applicant(owner)) }
    }
}

spec fn is_sent_to(sent: [Mail], region: Int, proposal: Proposal) -> Bool {
  any mail in sent { 0 <= region < mail.size and mail[region].has(proposal) }
}

spec fn are_bounds(bounds: [Int], count: Int) -> Bool {
  bounds.first() == 0 and bounds.last() == count and every j, bound in bounds {
    0 <= bound <= count and every i in 0..j { bounds[i] <= bound }
  }
}

spec fn is_ready(
  rankings: Rankings,
  board: Pairing,
  sent: [Mail],
  first: Int,
  hires: [Hire],
) -> Bool {
  opaque
  is_ready_to_hear(rankings, board, first, hires)
    and every mail in sent { is_mail_due(rankings, board, mail) }
}

spec fn is_done(
  rankings: Rankings,
  board: Pairing,
  sent: [Mail],
  region: Int,
  first: Int,
  hires: [Hire],
  mail: Mail,
) -> Bool {
  opaque
  has_heard(rankings, board, first, hires, mail) and every proposal: Proposal {
    not is_sent_to(sent, region, proposal)
      or is_dealt_with(rankings, overlay(board, first, hires), mail, proposal.applicant)
  }
}

spec fn region_of(bounds: [Int], opening: Int) -> Int {
  opaque

  claim if bounds.first() == 0 and 0 <= opening < (bounds.last() else 0) {
    0 <= result < bounds.size - 1 and bounds[result] <= opening < bounds[result + 1]
  }

  (bounds.find_where(bound => bound > opening) else 0) - 1
}

// The holders as one region knows them after a round.
spec fn view_from(region: Int, bounds: [Int], board: Pairing, hires: [Hire]) -> Pairing {
  require are_bounds(bounds, hires.size), 0 <= region < bounds.size - 1

  overlay(board, bounds[region], hires[bounds[region]..bounds[region + 1]])
}

proof fn first_round(rankings: Rankings, hires: [Hire], sent: [Mail], region_count: Int) {
  require are_checked(rankings), is_first_mail(rankings.applicants, sent, region_count)
  require hires.size == rankings.managers.size, every hire in hires { hire == Hire {} }
  claim is_between_rounds(rankings, hires, sent, region_count)
}

proof fn regions_are_ready(rankings: Rankings, hires: [Hire], sent: [Mail], bounds: [Int]) {
  require are_bounds(bounds, hires.size), is_between_rounds(rankings, hires, sent, bounds.size - 1)
  claim every region in 0..bounds.size - 1 {
    is_ready(
      rankings,
      holders_of(hires),
      sent,
      bounds[region],
      hires[bounds[region]..bounds[region + 1]],
    )
  }
}

proof fn regions_combine(
  rankings: Rankings,
  before: [Hire],
  sent: [Mail],
  bounds: [Int],
  hires: [Hire],
  next: [Mail],
) {
  spec board = holders_of(before)

  require are_bounds(bounds, hires.size), before.size == hires.size, next.size == bounds.size - 1
  require is_between_rounds(rankings, before, sent, next.size)
  require every region, mail in next {
    mail.size == next.size
      and is_done(
        rankings,
        board,
        sent,
        region,
        bounds[region],
        hires[bounds[region]..bounds[region + 1]],
        mail,
      )
  }

  claim is_between_rounds(rankings, hires, next, next.size)

  // Each opening is as its own region left it, and that's no worse than any other region thinks.
  now = holders_of(hires)
  prove every opening, hire in hires {
    region = region_of(bounds, opening)
    view = view_from(region, bounds, board, hires)
    view[opening] == hire.applicant
      and is_hire_of(rankings, view, board, opening, hire)
      and is_dealt_with(rankings, view, next[region], board[opening])
  }

  prove improves_on(rankings, now, board)
  prove every region in 0..next.size {
    improves_on(rankings, now, view_from(region, bounds, board, hires))
  }

  prove is_provisional(rankings, now)
  prove every region, mail in next { is_mail_due(rankings, now, mail) } by {
    unfold is_done(
      rankings,
      board,
      sent,
      region,
      bounds[region],
      hires[bounds[region]..bounds[region + 1]],
      mail,
    )
  }

  // Whoever a region leaves at rest is at rest now, or was displaced by another and dealt with.
  prove every opening, holder in board { is_accounted_for(rankings, now, next, holder) } by {
    region = region_of(bounds, opening)
    view = view_from(region, bounds, board, hires)
    unfold is_resting(rankings, view, holder)
    prove every other, held in view { holder == nobody or held != holder or now[other] == holder }
  }

  prove every region, mail in next {
    every applicant: Applicant {
      if is_dealt_with(rankings, view_from(region, bounds, board, hires), mail, applicant) {
        is_accounted_for(rankings, now, next, applicant)
      }
    }
  } by {
    unfold is_resting(rankings, view_from(region, bounds, board, hires), applicant)
  }

  prove every mail in sent {
    every region, box in mail {
      every proposal in box { is_accounted_for(rankings, now, next, proposal.applicant) }
    }
  } by {
    unfold is_done(
      rankings,
      board,
      sent,
      region,
      bounds[region],
      hires[bounds[region]..bounds[region + 1]],
      next[region],
    )
    prove is_dealt_with(
      rankings,
      view_from(region, bounds, board, hires),
      next[region],
      proposal.applicant,
    )
  }

  prove every applicant: Applicant { is_accounted_for(rankings, now, next, applicant) }
}

spec fn is_hire_of(
  rankings: Rankings,
  view: Pairing,
  board: Pairing,
  opening: Int,
  hire: Hire,
) -> Bool {
  hearing.is_hire(rankings, opening, hire)
    and 0 <= opening < board.size
    and hire.rank <= rankings.rank(opening, board[opening])
    and (hire.applicant == nobody or is_earned(rankings, view, opening, hire.applicant))
}

spec fn is_accounted_for(
  rankings: Rankings,
  now: Pairing,
  sent: [Mail],
  applicant: Applicant,
) -> Bool {
  is_resting(rankings, now, applicant) or any mail in sent { is_in_mail(mail, applicant) }
}

proof fn last_round(
  rankings: Rankings,
  before: [Hire],
  sent: [Mail],
  region_count: Int,
  inbox: [Proposal],
  hires: [Hire],
  mail: Mail,
) {
  spec board = holders_of(before)

  require is_between_rounds(rankings, before, sent, region_count),
    hires.size == before.size,
    mail.is_empty()
  require every proposal: Proposal {
    inbox.has(proposal) == any each in sent { is_posted(each, proposal) }
  }

  require has_heard(rankings, board, 0, hires, mail)
  require every proposal in inbox {
    is_dealt_with(rankings, overlay(board, 0, hires), mail, proposal.applicant)
  }

  claim is_start(rankings, holders_of(hires))

  now = holders_of(hires)
  prove overlay(board, 0, hires) == now
  prove every proposal: Proposal { not is_posted(mail, proposal) }
  prove every applicant: Applicant { acceptance.is_at_rest(rankings, now, applicant) }

  acceptance.rest_is_start(rankings, now)
}

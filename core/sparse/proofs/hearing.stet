// What a region keeps true: every proposal is its applicant's next, and nobody goes missing.
part of hearing

pub spec fn are_checked(rankings: Rankings) -> Bool {
  rankings.has_single_seats()
    and rankings.are_valid()
    and rankings.applicants.size < unranked
    and rankings.managers.size < unranked
}

// The board, with one region's holders brought up to date.
pub spec fn overlay(board: Pairing, first: Int, hires: [Hire]) -> Pairing {
  opaque

  claim result.size == board.size
  claim every opening, holder in result {
    holder
      == if 0 <= opening - first < hires.size {
        hires[opening - first].applicant
      } else {
        board[opening]
      }
  }

  range_list(0, board.size)
    .map(opening => hires.get(opening - first)?.applicant else board[opening])
}

pub spec fn is_hire(rankings: Rankings, opening: Int, hire: Hire) -> Bool {
  hire.rank == rankings.rank(opening, hire.applicant)
    and (hire.applicant == nobody or hire.at == rankings.wish(hire.applicant, opening))
}

pub spec fn are_hires(rankings: Rankings, hires: [Hire], first: Int) -> Bool {
  every at, hire in hires { is_hire(rankings, first + at, hire) }
}

pub spec fn improves_on(rankings: Rankings, now: Pairing, before: Pairing) -> Bool {
  now.size == before.size and rankings.suits_managers(now, before)
}

// Whether all the choices before this one have turned the applicant away.
pub spec fn is_due(rankings: Rankings, now: Pairing, applicant: Applicant, at: Int) -> Bool {
  opaque

  claim if result { applicant != nobody }

  applicant != nobody and has_passed(rankings, now, applicant, at)
}

pub spec fn is_resting(rankings: Rankings, now: Pairing, applicant: Applicant) -> Bool {
  opaque
  is_at_rest(rankings, now, applicant)
}

pub spec fn is_posted(mail: Mail, proposal: Proposal) -> Bool {
  opaque
  any box in mail { box.has(proposal) }
}

pub spec fn are_due(rankings: Rankings, now: Pairing, proposals: [Proposal]) -> Bool {
  every proposal in proposals { is_due(rankings, now, proposal.applicant, proposal.at) }
}

pub spec fn is_mail_due(rankings: Rankings, now: Pairing, mail: Mail) -> Bool {
  every proposal: Proposal {
    not is_posted(mail, proposal) or is_due(rankings, now, proposal.applicant, proposal.at)
  }
}

spec fn is_all_due(rankings: Rankings, now: Pairing, seekers: Crowd) -> Bool {
  every seeker: Seeker {
    not seekers.has(seeker) or is_due(rankings, now, seeker.applicant, seeker.at)
  }
}

pub spec fn is_in_mail(mail: Mail, applicant: Applicant) -> Bool {
  any proposal: Proposal {
    is_posted(mail, proposal) and proposal.applicant == applicant
  }
}

spec fn is_in_crowd(seekers: Crowd, applicant: Applicant) -> Bool {
  any seeker: Seeker { seekers.has(seeker) and seeker.applicant == applicant }
}

pub spec fn is_dealt_with(
  rankings: Rankings,
  now: Pairing,
  mail: Mail,
  applicant: Applicant,
) -> Bool {
  is_resting(rankings, now, applicant) or is_in_mail(mail, applicant)
}

spec fn is_tracked(
  rankings: Rankings,
  now: Pairing,
  mail: Mail,
  seekers: Crowd,
  applicant: Applicant,
) -> Bool {
  is_dealt_with(rankings, now, mail, applicant) or is_in_crowd(seekers, applicant)
}

pub spec fn is_ready_to_hear(
  rankings: Rankings,
  board: Pairing,
  first: Int,
  hires: [Hire],
) -> Bool {
  are_checked(rankings)
    and is_provisional(rankings, board)
    and are_hires(rankings, hires, first)
    and 0 <= first <= board.size - hires.size
    and every at, hire in hires { hire.applicant == board[first + at] }
}

pub spec fn has_heard(
  rankings: Rankings,
  board: Pairing,
  first: Int,
  hires: [Hire],
  mail: Mail,
) -> Bool {
  now = overlay(board, first, hires)
  is_provisional(rankings, now)
    and improves_on(rankings, now, board)
    and are_hires(rankings, hires, first)
    and is_mail_due(rankings, now, mail)
    and every opening, holder in board {
      not (0 <= opening - first < hires.size) or is_dealt_with(rankings, now, mail, holder)
    }
}

spec fn has_admitted(
  seekers: Crowd,
  before: Crowd,
  inbox: [Proposal],
  start: Int,
  end: Int,
) -> Bool {
  require 0 <= start, end <= inbox.size

  (every at in start..end {
    seekers.has(Seeker { applicant: inbox[at].applicant, at: inbox[at].at })
  })
    and every seeker: Seeker {
      seekers.has(seeker) == before.has(seeker) or any at in start..end {
        seeker == Seeker { applicant: inbox[at].applicant, at: inbox[at].at }
      }
    }
}

spec fn has_sent_on(
  rankings: Rankings,
  now: Pairing,
  seekers_before: Crowd,
  mail_before: Mail,
  seekers: Crowd,
  mail: Mail,
) -> Bool {
  if is_all_due(rankings, now, seekers_before) and is_mail_due(rankings, now, mail_before) {
    is_all_due(rankings, now, seekers)
      and is_mail_due(rankings, now, mail)
      and every applicant: Applicant {
        not is_tracked(rankings, now, mail_before, seekers_before, applicant)
          or is_tracked(rankings, now, mail, seekers, applicant)
      }
  }
}

spec fn has_proposed(
  rankings: Rankings,
  before: Pairing,
  seekers_before: Crowd,
  now: Pairing,
  seekers: Crowd,
  displaced: [Seeker],
) -> Bool {
  is_provisional(rankings, now)
    and improves_on(rankings, now, before)
    and is_all_due(rankings, now, seekers)
    and (every seeker in displaced { is_due(rankings, now, seeker.applicant, seeker.at) })
    and every applicant: Applicant {
      if is_resting(rankings, before, applicant) or is_in_crowd(seekers_before, applicant) {
        is_resting(rankings, now, applicant)
          or is_in_crowd(seekers, applicant)
          or any seeker in displaced { seeker.applicant == applicant }
      }
    }
}

// A manager only ever trades up, so no later proposal can make them regret an earlier one.
pub proof fn stays_due(
  rankings: Rankings,
  now: Pairing,
  before: Pairing,
  applicant: Applicant,
  at: Int,
) {
  about is_due(rankings, before, applicant, at), is_due(rankings, now, applicant, at)
  claim if improves_on(rankings, now, before) and is_due(rankings, before, applicant, at) {
    is_due(rankings, now, applicant, at)
  }
}

proof fn hiring_is_safe(rankings: Rankings, before: Pairing, seeker: Applicant, opening: Int) {
  spec now = before.with_item_at(opening, seeker)
  spec holder = before[opening]

  require is_provisional(rankings, before), rankings.manager_would_rather(before, seeker, opening)
  require rankings.wish(seeker, opening) < unranked,
    is_due(rankings, before, seeker, rankings.wish(seeker, opening))

  claim is_provisional(rankings, now)
    and improves_on(rankings, now, before)
    and is_resting(rankings, now, seeker)
  claim holder == nobody or is_due(rankings, now, holder, rankings.wish(holder, opening) + 1)
  claim every other: Applicant {
    if is_resting(rankings, before, other) {
      is_resting(rankings, now, other) or (other == holder and holder != nobody)
    }
  }

  acceptance.accept(rankings, before, seeker, opening)
}

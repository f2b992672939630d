// Hears the proposals for one region of openings, until all who are left want one elsewhere.
import ../ids { Applicant, Opening, nobody, unranked }
import ../stability { Pairing, Rankings }
import ../theory/acceptance { has_passed, is_at_rest, is_provisional }
import ./crowd { Crowd, Seeker, choice_of }
import ./ranks { Ranks }

part proofs/hearing

// Who holds an opening, how its manager ranks them, and where it is on their own list.
pub data Hire { applicant: Applicant = nobody, rank: u32 = unranked, at: u32 = 0 }

pub data Proposal { applicant: Applicant = nobody, opening: u32 = 0, at: u32 = 0 }

// The proposals that one sender has for each region.
pub type Mail = List<List<Proposal>>

// `hires` is for the region's openings, which start at `first`. `board` has every region's holders,
// as they were when the round began.
pub simd fn hear(
  applicants: [List<Opening>],
  ranks: Ranks,
  inbox: [Proposal],
  edit hires: [Hire],
  first: Size,
  region_count: Size,
  region_size: u32,
  board: ProofOnly<Pairing>,
) -> Mail {
  spec rankings = Rankings { applicants, managers: ranks.managers }
  spec is_ready =
    is_ready_to_hear(rankings, board, first, old hires) and are_due(rankings, board, inbox)
  claim result.size == region_count
  claim if is_ready { has_heard(rankings, board, first, hires, result) }
  claim if is_ready {
    every proposal in inbox {
      is_dealt_with(rankings, overlay(board, first, hires), result, proposal.applicant)
    }
  }

  var seekers = Crowd.new(applicants, ranks), heard: Size = 0
  var mail: Mail = List.filled(region_count, []), displaced = List<Seeker>()
  while heard < inbox.size or not seekers.is_empty() {
    spec now = overlay(board, first, hires)

    invariant if is_ready {
      is_provisional(rankings, now)
        and improves_on(rankings, now, board)
        and are_hires(rankings, hires, first)
        and is_all_due(rankings, now, seekers)
        and is_mail_due(rankings, now, mail)
    }

    invariant if is_ready {
      (every at in 0..heard {
        is_tracked(rankings, now, mail, seekers, inbox[at].applicant)
      }) and every hire in old hires { is_tracked(rankings, now, mail, seekers, hire.applicant) }
    }

    admit_more(edit seekers, inbox, edit heard)
    send_on(edit seekers, ranks, hires, first, edit mail, region_size, proof_only(now))
    propose(edit seekers, ranks, edit hires, first, edit displaced, board)
  }

  mail
}

inline fn admit_more(edit seekers: Crowd, inbox: [Proposal], edit heard: Size) {
  proved require heard <= inbox.size
  claim old heard <= heard <= inbox.size and seekers.applicants == old seekers.applicants
  claim has_admitted(seekers, old seekers, inbox, old heard, heard)

  while heard < inbox.size and seekers.has_room() {
    seekers.admit(Seeker { applicant: inbox[heard].applicant, at: inbox[heard].at })
    heard += 1
  }
}

// Leaves in the crowd only those whose next opening is in the region.
inline fn send_on(
  edit seekers: Crowd,
  ranks: Ranks,
  hires: [Hire],
  first: Size,
  edit mail: Mail,
  region_size: u32,
  now: ProofOnly<Pairing>,
) {
  spec rankings = Rankings { applicants: old seekers.applicants, managers: ranks.managers }
  claim mail.size == old mail.size
    and seekers.current() is none
    and seekers.applicants == old seekers.applicants
  claim has_sent_on(rankings, now, old seekers, old mail, seekers, mail)

  while seekers.next_up() is some(Seeker { applicant, at, .. }) {
    var is_here = false
    if seekers.aim() is some(opening) {
      is_here = 0 <= opening - first < hires.size
      if is_here {
        hires.prefetch(opening - first)
        ranks.managers.prefetch(opening)
      } else {
        post(edit mail, opening / region_size, Proposal { applicant, opening, at })
      }
    }

    seekers.end_turn(stays: is_here)
  }
}

pub inline fn post(edit mail: Mail, region: Size, proposal: Proposal) {
  claim mail.size == old mail.size and is_posted(mail, proposal)
  claim every other: Proposal {
    other == proposal or is_posted(mail, other) == is_posted(old mail, other)
  }

  mail[region].push(proposal)
}

// Has everyone propose to the opening that they aimed at. Those whom they displace join the crowd.
inline fn propose(
  edit seekers: Crowd,
  ranks: Ranks,
  edit hires: [Hire],
  first: Size,
  edit displaced: List<Seeker>,
  board: ProofOnly<Pairing>,
) {
  spec rankings = Rankings { applicants: old seekers.applicants, managers: ranks.managers }
  spec before = overlay(board, first, old hires)
  spec is_ready = are_checked(rankings)
    and first + old hires.size <= board.size
    and is_provisional(rankings, before)
    and are_hires(rankings, old hires, first)
    and is_all_due(rankings, before, old seekers)
  proved require seekers.current() is none
  claim seekers.applicants == old seekers.applicants
  claim if is_ready {
    are_hires(rankings, hires, first)
      and has_proposed(rankings, before, old seekers, overlay(board, first, hires), seekers, [])
  }

  displaced.clear()
  seekers.start_asking()
  while seekers.next_up() is some(seeker) {
    invariant if is_ready {
      are_hires(rankings, hires, first)
        and has_proposed(
          rankings,
          before,
          old seekers,
          overlay(board, first, hires),
          seekers,
          displaced,
        )
    }

    opening = seekers.ask()
    is_hired = consider(
      seeker,
      opening,
      ranks,
      edit hires,
      first,
      edit displaced,
      proof_only(rankings),
      board,
    )
    seekers.move_on(stays: not is_hired)
  }

  seekers.regroup()
  spec stayed = seekers
  for at, seeker in displaced {
    invariant every other: Seeker {
      seekers.has(other) == (stayed.has(other) or displaced[..at].has(other))
    }

    seekers.admit(seeker)
  }

  prove every seeker in displaced { seekers.has(seeker) }
}

// Hires the seeker if the manager would rather have them, and returns whether it did.
inline fn consider(
  seeker: Seeker,
  opening: u32,
  ranks: Ranks,
  edit hires: [Hire],
  first: Size,
  edit displaced: List<Seeker>,
  rankings: ProofOnly<Rankings>,
  board: ProofOnly<Pairing>,
) -> Bool {
  spec before = overlay(board, first, old hires)
  spec is_ready = are_checked(rankings)
    and first + old hires.size <= board.size
    and is_provisional(rankings, before)
    and are_hires(rankings, old hires, first)
    and is_due(rankings, before, seeker.applicant, seeker.at)
  proved require ranks.managers == rankings.managers
    and choice_of(rankings.applicants, seeker) == opening
  claim if is_ready {
    now = overlay(board, first, hires)
    are_hires(rankings, hires, first)
      and is_provisional(rankings, now)
      and improves_on(rankings, now, before)
      and (if result {
        is_resting(rankings, now, seeker.applicant)
      } else {
        is_due(rankings, now, seeker.applicant, seeker.at + 1)
      })
      and (every other in old displaced { displaced.has(other) })
      and (every other in displaced {
        (old displaced).has(other) or is_due(rankings, now, other.applicant, other.at)
      })
      and every applicant: Applicant {
        not is_resting(rankings, before, applicant)
          or is_resting(rankings, now, applicant)
          or any other in displaced { other.applicant == applicant }
      }
  }

  prove if is_ready {
    rankings.wish(seeker.applicant, opening) == seeker.at < unranked
  } by {
    stability.wishes_are_places(rankings, seeker.applicant)
  }

  hire = hires[opening - first]
  if hire.applicant == seeker.applicant { panic("nobody proposes while they hold an opening") }
  rank = ranks.rank(opening, seeker.applicant, to_beat: hire.rank)
  prove if is_ready {
    before[opening] == hire.applicant
      and min(rank, hire.rank) == min(rankings.rank(opening, seeker.applicant), hire.rank)
  }

  if rank >= hire.rank { return false }
  if hire.applicant != nobody {
    displaced.push(Seeker { applicant: hire.applicant, at: hire.at + 1 })
  }

  hires[opening - first] = Hire { applicant: seeker.applicant, rank, at: seeker.at }
  proof if is_ready { hiring_is_safe(rankings, before, seeker.applicant, opening) }

  true
}

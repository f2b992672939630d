// Finds the starting plan by deferred acceptance, whose result doesn't depend on the order of the
// proposals. So they're made in the order that suits the cache, and on every core.
//
// The openings are split into regions. In a round, each region hears the proposals that were sent
// to it in order of opening, and sends on those who next want an opening elsewhere.
import parallel
import ../batches { batch_start, map_batches, work_per_visit }
import ../ids { Applicant, Opening, nobody, unranked }
import ../rankings { Checker }
import ../rows { Buckets }
import ../stability { Pairing, Rankings, is_ranking_of_openings }
import ../theory/acceptance { is_earned, is_provisional, is_start }
import ./hearing {
  Hire, Mail, Proposal, are_checked, are_due, are_hires, has_heard, hear, improves_on,
  is_dealt_with, is_in_mail, is_mail_due, is_posted, is_ready_to_hear, is_resting, overlay, post,
}
import ./ranks { Ranks }

part proofs/rounds

// A round isn't worth starting for fewer proposals than this.
const min_round = 256

// Openings are put in order only as far as blocks of this many.
const block_size = 16

// Also checks the applicants' rankings.
pub fn propose_in_rounds(
  applicants: [List<Opening>],
  ranks: Ranks,
  region_size: u32,
) -> List<Hire> {
  spec rankings = Rankings { applicants, managers: ranks.managers }
  proved require applicants.size < unranked and ranks.managers.size < unranked
  proved require every ranking in ranks.managers {
    stability.is_ranking_of_applicants(ranking, applicants.size)
  }

  claim succeeds == rankings.are_valid()
  claim if fails fault { fault.is_in_applicants(applicants, ranks.managers.size) }
  claim if succeeds {
    is_start(rankings, holders_of(result)) and are_hires(rankings, result, 0)
  }

  var hires = List.filled(ranks.managers.size, Hire {})
  region_count = hires.size.ceil_div(region_size)
  var sent = first_mail(applicants, hires.size, region_count, region_size)
  proof first_round(rankings, hires, sent, region_count)
  while sent.sum(mail => mail.sum(each => each.size)) >= min_round {
    invariant is_between_rounds(rankings, hires, sent, region_count)

    sent = run_round(applicants, ranks, edit hires, sent, region_count, region_size)
  }

  board: ProofOnly<Pairing> = proof_only(holders_of(hires))
  spec before = hires
  inbox = all_proposals(sent)
  _no_mail = hear(applicants, ranks, inbox, edit hires, 0, 0, region_size, board)
  proof last_round(rankings, before, sent, region_count, inbox, hires, _no_mail)
  hires
}

fn first_mail(
  applicants: [List<Opening>],
  opening_count: Size,
  region_count: Size,
  region_size: u32,
) -> List<Mail> {
  proved require applicants.size < unranked
  claim succeeds == every ranking in applicants { is_ranking_of_openings(ranking, opening_count) }
  claim if fails fault { fault.is_in_applicants(applicants, opening_count) }
  claim if succeeds { is_first_mail(applicants, result, region_count) }

  work = work_per_visit * applicants.size
  sent = map_batches(applicants.size, work, (start, end) => {
    first_proposals(applicants, start, end, opening_count, region_count, region_size)
  })

  prove every at, mail in sent {
    (start, end) =
      (batch_start(at, applicants.size, work), batch_start(at + 1, applicants.size, work))
    is_fresh(mail, region_count) and has_first_choices(mail, applicants, start, end, opening_count)
  }

  sent
}

// Reads each first choice while the check of its ranking has it in the cache.
fn first_proposals(
  applicants: [List<Opening>],
  start: Size,
  end: Size,
  opening_count: Size,
  region_count: Size,
  region_size: u32,
) -> Mail {
  // Not making this a `proved require` keeps callers releasable (RELEASABLE.md, rule 1).
  require applicants.size < unranked
  claim if succeeds {
    is_fresh(result, region_count)
      and has_first_choices(result, applicants, start, end, opening_count)
  }

  claim if fails fault { fault.is_in_applicants(applicants, opening_count) }

  var mail: Mail = List.filled(region_count, []), checker = Checker.new(opening_count)
  for owner in start..end {
    invariant checker.is_ready(opening_count) and is_fresh(mail, region_count)
    invariant has_first_choices(mail, applicants, start, owner, opening_count)

    checker.check_applicant(applicants, owner, opening_count)
    opening = u32(applicants[owner].first() else continue)
    post(edit mail, opening / region_size, Proposal { applicant: Applicant(owner), opening })
  }

  mail
}

// Returns what each region sends on.
fn run_round(
  applicants: [List<Opening>],
  ranks: Ranks,
  edit hires: [Hire],
  sent: [Mail],
  region_count: Size,
  region_size: u32,
) -> List<Mail> {
  spec rankings = Rankings { applicants, managers: ranks.managers }
  proved require region_size > 0 and region_count == hires.size.ceil_div(region_size)
  proved require is_between_rounds(rankings, hires, sent, region_count)
  claim is_between_rounds(rankings, hires, result, region_count)

  board: ProofOnly<Pairing> = proof_only(holders_of(hires))
  bounds = region_bounds(hires.size, region_size)
  proof regions_are_ready(rankings, hires, sent, bounds)
  next = parallel.map_parts(edit hires, bounds, (region, edit own) => {
    hear_region(
      applicants,
      ranks,
      sent,
      region,
      edit own,
      bounds[region],
      region_count,
      region_size,
      board,
    )
  })

  // Each region has done its part, knowing only how the others stood when the round began.
  prove every region, mail in next {
    mail.size == region_count
      and is_done(
        rankings,
        board,
        sent,
        region,
        bounds[region],
        hires[bounds[region]..bounds[region + 1]],
        mail,
      )
  }

  proof regions_combine(rankings, old hires, sent, bounds, hires, next)
  next
}

fn region_bounds(opening_count: Size, region_size: u32) -> List<Int> {
  require region_size > 0
  claim result.size == opening_count.ceil_div(region_size) + 1 and are_bounds(result, opening_count)

  List.filled_by(
    opening_count.ceil_div(region_size) + 1,
    region => min(region * region_size, opening_count),
  )
}

fn hear_region(
  applicants: [List<Opening>],
  ranks: Ranks,
  sent: [Mail],
  region: Size,
  edit hires: [Hire],
  first: Size,
  region_count: Size,
  region_size: u32,
  board: ProofOnly<Pairing>,
) -> Mail {
  spec rankings = Rankings { applicants, managers: ranks.managers }
  claim result.size == region_count
  claim if is_ready(rankings, board, sent, first, old hires) {
    is_done(rankings, board, sent, region, first, hires, result)
  }

  inbox = sorted_inbox(sent, region, first, hires.size)
  hear(applicants, ranks, inbox, edit hires, first, region_count, region_size, board)
}

fn all_proposals(sent: [Mail]) -> List<Proposal> {
  claim every proposal: Proposal {
    result.has(proposal) == any mail in sent { is_posted(mail, proposal) }
  }

  sent.flatten().flatten()
}

fn sorted_inbox(sent: [Mail], region: Int, first: Size, size: Size) -> List<Proposal> {
  claim every proposal: Proposal { result.has(proposal) == is_sent_to(sent, region, proposal) }

  // Sorting takes time for every block, which a few proposals wouldn't repay.
  if sent.sum(mail => mail[region].size) < size / (4 * block_size) {
    return sent.flat_map(mail => mail[region])
  }

  var sizes = List.filled(size.ceil_div(block_size), u32(0))
  for mail in sent {
    for proposal in mail[region] { sizes[(proposal.opening - first) / block_size] += 1 }
  }

  var inbox = Buckets.new(sizes, Proposal { applicant: 0 })
  for sender, mail in sent {
    invariant every other: Proposal {
      inbox.has(other) == is_sent_to(sent[..sender], region, other)
    }

    for at, proposal in mail[region] {
      invariant every other: Proposal {
        inbox.has(other)
          == (is_sent_to(sent[..sender], region, other) or mail[region][..at].has(other))
      }

      inbox.add((proposal.opening - first) / block_size, proposal)
    }
  }

  inbox.into_items()
}

// Finds the starting plan by deferred acceptance, whose result doesn't depend on the order of the
// proposals. So they're made in the order that suits the cache, and on every core.
//
// The openings are split into regions. In a round, each region hears the proposals that were sent
// to it in order of opening, and sends on those who next want an opening elsewhere.
import parallel
import ../batches { map_batches }
import ../ids { Applicant, Opening, nobody, unranked }
import ../rankings { Checker }
import ../rows { Buckets }
import ./crowd { Crowd, Seeker }
import ./ranks { Ranks }

// Who holds an opening, how its manager ranks them, and where it is on their own list.
pub data Hire { applicant: Applicant = nobody, rank: u32 = unranked, at: u32 = 0 }

type Proposal { applicant: Applicant = nobody, opening: u32 = 0, at: u32 = 0 }

// The proposals that one sender has for each region.
type Mail = List<List<Proposal>>

// A round isn't worth starting for fewer proposals than this.
const min_round = 256

// Openings are put in order only as far as blocks of this many.
const block_size = 16

// Also checks the applicants' rankings.
pub fn propose_in_rounds(
  applicants: [List<Opening>],
  ranks: Ranks,
  region_size: u32,
) -> List<Hire> {
  var hires = List.filled(ranks.managers.size, Hire {})
  region_count = hires.size.ceil_div(region_size)
  bounds = List.filled_by(region_count + 1, region => min(region * region_size, hires.size))
  var sent = map_batches(applicants.size, 10 * applicants.size, (start, end) => {
    first_proposals(applicants, start, end, hires.size, region_count, region_size)
  })

  while sent.sum(mail => mail.sum(each => each.size)) >= min_round {
    sent = parallel.map_parts(edit hires, bounds, (region, edit own) => {
      var mail: Mail = List.filled(region_count, [])
      inbox = sorted_inbox(sent, region, bounds[region], own.size)
      hear(applicants, ranks, inbox, edit own, bounds[region], edit mail, region_size)
      mail
    })
  }

  var no_mail: Mail = []
  hear(applicants, ranks, sent.flatten().flatten(), edit hires, 0, edit no_mail, region_size)
  hires
}

// Reads each ranking's first choice while checking it has it in the cache.
fn first_proposals(
  applicants: [List<Opening>],
  start: Size,
  end: Size,
  opening_count: Size,
  region_count: Size,
  region_size: u32,
) -> Mail {
  var mail: Mail = List.filled(region_count, []), checker = Checker.new(opening_count)
  for owner in start..end {
    invariant checker.is_ready(opening_count)

    checker.check_applicant(applicants, owner, opening_count)
    opening = u32(applicants[owner].first() else continue)
    mail[opening / region_size].push(Proposal { applicant: Applicant(owner), opening })
  }

  mail
}

fn sorted_inbox(sent: [Mail], region: Int, first: Size, size: Size) -> List<Proposal> {
  // Sorting takes time for every block, which a few proposals wouldn't repay.
  if sent.sum(mail => mail[region].size) < size / (4 * block_size) {
    return sent.flat_map(mail => mail[region])
  }

  var sizes = List.filled(size.ceil_div(block_size), u32(0))
  for mail in sent {
    for proposal in mail[region] { sizes[(proposal.opening - first) / block_size] += 1 }
  }

  var inbox = Buckets.new(sizes, Proposal { applicant: 0 })
  for mail in sent {
    for proposal in mail[region] { inbox.add((proposal.opening - first) / block_size, proposal) }
  }

  inbox.into_rows().into_items()
}

// `hires` is for the region's openings, which start at `first`.
simd fn hear(
  applicants: [List<Opening>],
  ranks: Ranks,
  inbox: [Proposal],
  edit hires: [Hire],
  first: Size,
  edit mail: Mail,
  region_size: u32,
) {
  var seekers = Crowd.new(applicants, ranks), displaced = List<Hire>(), heard: Size = 0
  while heard < inbox.size or not seekers.is_empty() {
    while heard < inbox.size and seekers.has_room() {
      seekers.admit(Seeker { applicant: inbox[heard].applicant, at: inbox[heard].at })
      heard += 1
    }

    while seekers.next_up() is some(Seeker { applicant, at, .. }) {
      var is_here = false
      if seekers.aim() is some(opening) {
        is_here = 0 <= opening - first < hires.size
        if is_here {
          hires.prefetch(opening - first)
          ranks.managers.prefetch(opening)
        } else {
          mail[opening / region_size].push(Proposal { applicant, opening, at })
        }
      }

      seekers.end_turn(stays: is_here)
    }

    seekers.start_asking()
    while seekers.next_up() is some(seeker) {
      opening = seekers.ask()
      edit hire = hires[opening - first]
      rank = ranks.rank(opening, seeker.applicant, to_beat: hire.rank)
      is_refused = rank >= hire.rank
      if not is_refused {
        if hire.applicant != nobody { displaced.push(hire) }
        hire = Hire { applicant: seeker.applicant, rank, at: seeker.at }
      }

      seekers.move_on(stays: is_refused)
    }

    seekers.regroup()
    for hire in displaced {
      seekers.admit(Seeker { applicant: hire.applicant, at: hire.at + 1 })
    }

    displaced.clear()
  }
}

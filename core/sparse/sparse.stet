// Finds the starting plan and the shortlists without a table of every rank. In a large market with
// short lists few people can ever move, so only they get a shortlist.
import ../batched_rows { BatchedRows }
import ../batches { batch_size }
import ../bits { Bits }
import ../ids { Applicant, Opening, nobody, nowhere }
import ../market { Choice, Holder, Market, Roster }
import ../numbering { Numbering }
import ../rankings { check_ids, prefetch_ranking }
import ../rows { Rows }
import ./ranks { Ranks }
import ./rounds { Hire, propose_in_rounds }

// Also checks both sides' rankings.
pub fn market_of(
  applicants: [List<Opening>],
  managers: [List<Applicant>],
) -> (Market<u32>, Roster) {
  check_ids(applicants, managers)
  lookup = Ranks.new(managers)
  region_bits = (batch_size(managers.size, 10 * applicants.size) - 1).bit_width()
  hires = propose_in_rounds(applicants, lookup, region_bits)
  roster = roster_of(hires, find_fates(next_choices(applicants, lookup, hires)), applicants.size)
  var holders = List<Holder>(), movers = List.filled(roster.applicants.size, Hire {})
  for number in 0..roster.openings.size {
    hire = hires[roster.openings.id_of(number)]
    mover = roster.applicants.number_of(Int(hire.applicant)) else panic("a holder is on the roster")
    holders.push(Holder { applicant: Applicant(mover), rank: hire.rank })
    movers[mover] = hire
  }

  shortlists = BatchedRows<Choice<u32>>.build(movers.size, 100 * movers.size, (start, end) => {
    shortlists_of(movers[start..end], applicants, lookup, hires, roster.openings)
  })

  (Market { holders, shortlists }, roster)
}

fn roster_of(hires: [Hire], fates: [Fate], applicant_count: Size) -> Roster {
  var applicants = Bits.new(applicant_count), openings = Bits.new(hires.size)
  for opening, fate in fates {
    if fate == :may_change {
      applicants.add(Int(hires[opening].applicant))
      openings.add(opening)
    }
  }

  Roster {
    applicants: Numbering.of(applicants),
    openings: Numbering.of(openings),
    hired: hires.map(hire => hire.applicant),
  }
}

// Returns the next choice of each opening's holder, or `nowhere`.
fn next_choices(applicants: [List<Opening>], lookup: Ranks, hires: [Hire]) -> List<Opening> {
  var next = List.filled(hires.size, nowhere)
  next.parallel_chunks(batch_size(hires.size, 10 * hires.size), (first, edit batch) => {
    fill_next_choices(edit batch, first, applicants, lookup, hires)
  })

  next
}

simd fn fill_next_choices(
  edit next: [Opening],
  first: Size,
  applicants: [List<Opening>],
  lookup: Ranks,
  hires: [Hire],
) {
  for held in first..first + next.size {
    if hires.get(held + 16) is some(later) { applicants.prefetch(Int(later.applicant)) }
    if hires.get(held + 8) is some(soon) and soon.applicant != nobody {
      applicants[Int(soon.applicant)].prefetch(Int(soon.at) + 1)
      applicants[Int(soon.applicant)].prefetch(Int(soon.at) + 10)
    }

    hire = hires[held]
    if hire.applicant == nobody { continue }
    for opening in applicants[Int(hire.applicant)][hire.at + 1..] {
      if lookup.rank(Int(opening), hire.applicant) < hires[Int(opening)].rank {
        next[held - first] = opening
        break
      }
    }
  }
}

// An opening can only change hands if next choices lead from it to a circle.
type Fate = unknown | may_change | settled

fn find_fates(next: [Opening]) -> List<Fate> {
  var fates = List.filled(next.size, Fate.unknown)
  for first in 0..next.size {
    // The path is marked as it's followed, so one that meets itself is already marked correctly.
    var end = Opening(first)
    while end != nowhere and fates[Int(end)] == :unknown {
      fates[Int(end)] = :may_change
      end = next[Int(end)]
    }

    if end != nowhere and fates[Int(end)] == :may_change { continue }
    var opening = Opening(first)
    while opening != end {
      fates[Int(opening)] = :settled
      opening = next[Int(opening)]
    }
  }

  fates
}

// Each stops short of a settled opening, which its applicant can neither take nor pass.
simd fn shortlists_of(
  movers: [Hire],
  applicants: [List<Opening>],
  lookup: Ranks,
  hires: [Hire],
  openings: Numbering,
) -> Rows<Choice<u32>> {
  var shortlists = Rows<Choice<u32>>.new()
  for mover in movers {
    for opening in applicants[Int(mover.applicant)][mover.at + 1..] {
      rank = lookup.rank(Int(opening), mover.applicant)
      if rank >= hires[Int(opening)].rank { continue }
      number = openings.number_of(Int(opening)) else break
      shortlists.push(Choice { opening: u32(number), rank })
    }

    shortlists.end_row()
  }

  shortlists
}

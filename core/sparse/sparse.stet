// Finds the starting plan and the shortlists without a table of every rank. In a large market with
// short lists few people can ever move, so only they get a shortlist.
import ../batched_rows { BatchedRows }
import ../batches { batch_count, work_per_shortlist, work_per_visit }
import ../bits { Bits }
import ../ids { Applicant, Opening, nobody, unranked }
import ../market { Choice, Holder, Market, Roster }
import ../numbering { Numbering }
import ../rankings { check_managers, max_count, prefetch_ranking }
import ../rows { Rows }
import ../stability { Rankings }
import ../theory/opposition { has_none_open, is_open, stops_within }
import ../theory/origin { Origin }
import ./hearing { Hire }
import ./ranks { Ranks }
import ./rounds { holders_of, propose_in_rounds }
import ./unsettled { are_stable, find_unsettled }

part proofs/sparse

// With more regions than this, too many proposals have to cross between them.
const max_regions = 4

// Also checks both sides' rankings.
pub fn market_of(
  applicants: [List<Opening>],
  managers: [List<Applicant>],
) -> (Market<u32>, Roster) {
  spec given = Rankings { applicants, managers }
  require applicants.size <= max_count, managers.size <= max_count
  claim succeeds == given.are_valid()
  claim if fails fault { fault.is_true(given) }
  claim if succeeds {
    Origin.of(given, result.1).gave(result.0) and result.1.is_for(given)
  }

  check_managers(managers, applicants.size)
  ranks = Ranks.new(managers)
  region_count = min(batch_count(work_per_visit * applicants.size), max_regions)
  hires = propose_in_rounds(applicants, ranks, u32(max(managers.size.ceil_div(region_count), 1)))
  roster = roster_of(hires, find_unsettled(applicants, ranks, hires), applicants.size)
  source: ProofOnly<Origin> = proof_only(Origin.of(given, roster))
  prove is_origin_of(source, applicants, ranks, hires, roster.openings)
  (holders, movers) = renumbered(hires, roster, source)
  work = work_per_shortlist * movers.size
  shortlists = BatchedRows<Choice<u32>>.build(movers.size, work, (start, end) => {
    shortlists_of(movers[..end], start, applicants, ranks, hires, roster.openings, source)
  })

  proof batched_rows.rows_are_in_batches(shortlists)
  (Market { holders, shortlists }, roster)
}

fn roster_of(hires: [Hire], changing: [u32], applicant_count: Size) -> Roster {
  claim result.hired == holders_of(hires)
  claim result.applicants.id_count == applicant_count and result.openings.id_count == hires.size
  claim every opening in changing { result.openings.all().has(opening) }

  var applicants = Bits.new(applicant_count), openings = Bits.new(hires.size)
  for opening in changing {
    applicants.add(Int(hires[opening].applicant))
    openings.add(opening)
  }

  Roster {
    applicants: Numbering.of(applicants),
    openings: Numbering.of(openings),
    hired: hires.map(hire => hire.applicant),
  }
}

// Returns the roster's hires twice: by their openings' numbers, and by their applicants'.
fn renumbered(
  hires: [Hire],
  roster: Roster,
  source: ProofOnly<Origin>,
) -> (List<Holder>, List<Hire>) {
  proved require source == Origin.of(source.rankings, roster) and source.is_sound()
  proved require source.start == holders_of(hires) and are_stable(source.rankings, hires)
  claim result.0.size == roster.openings.size and result.1.size == roster.applicants.size
  claim every number, holder in result.0 {
    source.is_holder(source.start, number, holder.applicant, holder.rank)
  }

  claim are_movers(source, result.1)

  var holders = List<Holder>(), movers = List.filled(roster.applicants.size, Hire {})
  for number in 0..roster.openings.size {
    hire = hires[roster.openings.id_of(number)]
    mover = roster.applicants.number_of(Int(hire.applicant)) else panic("a holder is on the roster")
    holders.push(Holder { applicant: Applicant(mover), rank: hire.rank })
    movers[mover] = hire
  }

  (holders, movers)
}

// Returns a row for each mover from `first` on.
simd fn shortlists_of(
  movers: [Hire],
  first: Size,
  applicants: [List<Opening>],
  ranks: Ranks,
  hires: [Hire],
  openings: Numbering,
  source: ProofOnly<Origin>,
) -> Rows<Choice<u32>> {
  proved require is_origin_of(source, applicants, ranks, hires, openings)
    and are_movers(source, movers)
  claim source.are_shortlists(result.lists(), first)

  var shortlists = Rows<Choice<u32>>.new()
  for turn in first..movers.size {
    invariant shortlists.lists().size == turn - first and shortlists.open_row().is_empty()

    if movers.get(turn + 2) is some(later) { applicants.prefetch(Int(later.applicant)) }
    if movers.get(turn + 1) is some(soon) { prefetch_ranking(applicants[Int(soon.applicant)]) }
    push_shortlist(edit shortlists, movers[turn], applicants, ranks, hires, openings, source)
    shortlists.end_row()
  }

  shortlists
}

// It stops short of a settled opening, which its applicant can neither take nor pass.
inline fn push_shortlist(
  edit shortlists: Rows<Choice<u32>>,
  mover: Hire,
  applicants: [List<Opening>],
  ranks: Ranks,
  hires: [Hire],
  openings: Numbering,
  source: ProofOnly<Origin>,
) {
  proved require is_origin_of(source, applicants, ranks, hires, openings)
    and shortlists.open_row().is_empty()
  proved require has_none_open(source.rankings, source.start, mover.applicant, mover.at + 1)
  claim shortlists.lists() == (old shortlists).lists()
  claim mover.applicant != nobody and source.is_shortlist(mover.applicant, shortlists.open_row())

  rest = applicants[Int(mover.applicant)][mover.at + 1..]
  for opening in rest {
    hires.prefetch(Int(opening))
    ranks.prefetch(Int(opening), mover.applicant)
  }

  proof stability.wishes_are_places(source.rankings, mover.applicant)
  for at, opening in rest {
    invariant source.lists_open(mover.applicant, shortlists.open_row(), mover.at + 1 + at)

    to_beat = hires[Int(opening)].rank
    rank = ranks.rank(Int(opening), mover.applicant, to_beat)
    prove source.rankings.wish(mover.applicant, Int(opening)) == mover.at + 1 + at
    prove min(rank, to_beat) == min(source.rankings.rank(Int(opening), mover.applicant), to_beat)
    if rank >= to_beat { continue }
    number = openings.number_of(Int(opening)) else {
      proof opposition.nobody_passes_ceiling(
        source.rankings,
        source.start,
        mover.applicant,
        Int(opening),
      )
      return
    }

    shortlists.push(Choice { opening: u32(number), rank })
  }
}

// Finds the starting plan and the shortlists without a table of every rank. In a large market with
// short lists few people can ever move, so only they get a shortlist.
import ../batched_rows { BatchedRows }
import ../batches { batch_count, batch_size }
import ../bits { Bits }
import ../ids { Applicant, Opening, nobody, nowhere }
import ../market { Choice, Holder, Market, Roster }
import ../numbering { Numbering }
import ../rankings { check_managers, max_count, prefetch_ranking }
import ../rows { Rows }
import ./crowd { Crowd, Seeker }
import ./ranks { Ranks }
import ./hearing { Hire }
import ./rounds { propose_in_rounds }

// With more regions than this, too many proposals have to cross between them.
const max_regions = 4

// Also checks both sides' rankings.
pub fn market_of(
  applicants: [List<Opening>],
  managers: [List<Applicant>],
) -> (Market<u32>, Roster) {
  require applicants.size <= max_count, managers.size <= max_count

  check_managers(managers, applicants.size)
  lookup = Ranks.new(managers)
  region_count = min(batch_count(10 * applicants.size), max_regions)
  hires = propose_in_rounds(applicants, lookup, u32(max(managers.size.ceil_div(region_count), 1)))
  roster =
    roster_of(hires, unsettled_openings(next_choices(applicants, lookup, hires)), applicants.size)
  var holders = List<Holder>(), movers = List.filled(roster.applicants.size, Hire {})
  for number in 0..roster.openings.size {
    hire = hires[roster.openings.id_of(number)]
    mover = roster.applicants.number_of(Int(hire.applicant)) else panic("a holder is on the roster")
    holders.push(Holder { applicant: Applicant(mover), rank: hire.rank })
    movers[mover] = hire
  }

  shortlists = BatchedRows<Choice<u32>>.build(movers.size, 100 * movers.size, (start, end) => {
    shortlists_of(movers[start..end], applicants, lookup, hires, roster.openings)
  })

  (Market { holders, shortlists }, roster)
}

fn roster_of(hires: [Hire], unsettled: [u32], applicant_count: Size) -> Roster {
  var applicants = Bits.new(applicant_count), openings = Bits.new(hires.size)
  for opening in unsettled {
    applicants.add(Int(hires[opening].applicant))
    openings.add(opening)
  }

  Roster {
    applicants: Numbering.of(applicants),
    openings: Numbering.of(openings),
    hired: hires.map(hire => hire.applicant),
  }
}

// Returns the next choice of each opening's holder, or `nowhere`.
fn next_choices(applicants: [List<Opening>], lookup: Ranks, hires: [Hire]) -> List<Opening> {
  var next = List.filled(hires.size, nowhere)
  next.parallel_chunks(batch_size(hires.size, 10 * hires.size), (first, edit batch) => {
    fill_next_choices(edit batch, first, applicants, lookup, hires)
  })

  next
}

simd fn fill_next_choices(
  edit next: [Opening],
  first: Size,
  applicants: [List<Opening>],
  lookup: Ranks,
  hires: [Hire],
) {
  var seekers = Crowd.new(applicants, lookup), admitted: Size = 0
  while admitted < next.size or not seekers.is_empty() {
    while admitted < next.size and seekers.has_room() {
      Hire { applicant, at, .. } = hires[first + admitted]
      if applicant != nobody {
        seekers.admit(Seeker { applicant, at: at + 1, tag: u32(admitted) })
      }

      admitted += 1
    }

    while seekers.next_up() is not none {
      aimed = seekers.aim()
      if aimed is some(opening) {
        hires.prefetch(opening)
        lookup.managers.prefetch(opening)
      }

      seekers.end_turn(stays: aimed is not none)
    }

    seekers.start_asking()
    while seekers.next_up() is some(seeker) {
      opening = seekers.ask()
      to_beat = hires[opening].rank
      is_refused = lookup.rank(opening, seeker.applicant, to_beat) >= to_beat
      next[seeker.tag] = if is_refused { nowhere } else { Opening(opening) }
      seekers.move_on(stays: is_refused)
    }

    seekers.regroup()
  }
}

// An opening can only change hands if next choices lead from it to a circle. Each pass has every
// opening look twice as far along its path, and drops those that see the end of it.
fn unsettled_openings(take ahead: List<Opening>) -> List<u32> {
  var unsettled = List.filled_by(ahead.size, opening => u32(opening))
  loop {
    var kept: Size = 0
    for at in 0..unsettled.size {
      opening = unsettled[at]
      near = ahead[opening]
      far = ahead[if near == nowhere { opening } else { u32(near) }]
      ahead[opening] = far
      unsettled[kept] = opening
      kept += Int(far != nowhere)
    }

    if kept == unsettled.size { return unsettled }
    unsettled.truncate(kept)
  }
}

// Each stops short of a settled opening, which its applicant can neither take nor pass.
simd fn shortlists_of(
  movers: [Hire],
  applicants: [List<Opening>],
  lookup: Ranks,
  hires: [Hire],
  openings: Numbering,
) -> Rows<Choice<u32>> {
  var shortlists = Rows<Choice<u32>>.new()
  for turn, mover in movers {
    if movers.get(turn + 2) is some(later) { applicants.prefetch(Int(later.applicant)) }
    if movers.get(turn + 1) is some(soon) { prefetch_ranking(applicants[Int(soon.applicant)]) }
    rest = applicants[Int(mover.applicant)][mover.at + 1..]
    for opening in rest {
      hires.prefetch(Int(opening))
      lookup.prefetch(Int(opening), mover.applicant)
    }

    for opening in rest {
      to_beat = hires[Int(opening)].rank
      rank = lookup.rank(Int(opening), mover.applicant, to_beat)
      if rank >= to_beat { continue }
      number = openings.number_of(Int(opening)) else break
      shortlists.push(Choice { opening: u32(number), rank })
    }

    shortlists.end_row()
  }

  shortlists
}

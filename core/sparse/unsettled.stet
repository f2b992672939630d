// Finds the few openings that may change hands after the starting plan.
import ../batches { batch_size, work_per_visit }
import ../ids { Opening, nobody, nowhere, unranked }
import ../stability { Rankings }
import ../theory/opposition { has_none_open, is_ceiling, is_next }
import ./crowd { Crowd, Seeker }
import ./hearing { Hire, are_checked, are_hires }
import ./ranks { Ranks }
import ./rounds { holders_of }

part proofs/unsettled

pub fn find_unsettled(applicants: [List<Opening>], ranks: Ranks, hires: [Hire]) -> List<u32> {
  spec rankings = Rankings { applicants, managers: ranks.managers }
  proved require are_stable(rankings, hires)
  claim every opening, hire in hires {
    is_among(result, opening) or is_ceiling(rankings, opening, hire.applicant)
  }

  next = next_choices(applicants, ranks, hires)
  proof ceilings_spread_back(rankings, hires, next)
  unsettled_openings(next)
}

// Returns the next choice of each opening's holder, or `nowhere`.
fn next_choices(applicants: [List<Opening>], ranks: Ranks, hires: [Hire]) -> List<Opening> {
  spec rankings = Rankings { applicants, managers: ranks.managers }
  proved require are_stable(rankings, hires)
  claim result.size == hires.size
    and every opening, choice in result { is_next_choice(rankings, hires, opening, choice) }

  var next = List.filled(hires.size, nowhere)
  next.parallel_chunks(batch_size(hires.size, work_per_visit * hires.size), (first, edit batch) => {
    fill_next_choices(edit batch, first, applicants, ranks, hires)
  })

  next
}

simd fn fill_next_choices(
  edit next: [Opening],
  first: Size,
  applicants: [List<Opening>],
  ranks: Ranks,
  hires: [Hire],
) {
  spec rankings = Rankings { applicants, managers: ranks.managers }
  spec is_blank = every choice in old next { choice == nowhere }
  proved require are_stable(rankings, hires)
  claim if is_blank {
    every at, choice in next { is_next_choice(rankings, hires, first + at, choice) }
  }

  var seekers = Crowd.new(applicants, ranks), admitted: Size = 0
  while admitted < next.size or not seekers.is_empty() {
    invariant seekers.applicants == applicants
    invariant if is_blank {
      is_under_way(rankings, hires, first, next, admitted, seekers)
    }

    while admitted < next.size and seekers.has_room() {
      invariant seekers.applicants == applicants
      invariant if is_blank {
        is_under_way(rankings, hires, first, next, admitted, seekers)
      }

      Hire { applicant, at, .. } = hires[first + admitted]
      proof nothing_better_is_open(rankings, hires, first + admitted)
      if applicant != nobody {
        seekers.admit(Seeker { applicant, at: at + 1, tag: u32(admitted) })
      }

      admitted += 1
    }

    while seekers.next_up() is not none {
      invariant seekers.applicants == applicants
      invariant if is_blank {
        is_under_way(rankings, hires, first, next, admitted, seekers)
      }

      aimed = seekers.aim()
      if aimed is some(opening) {
        hires.prefetch(opening)
        ranks.managers.prefetch(opening)
      }

      seekers.end_turn(stays: aimed is not none)
    }

    seekers.start_asking()
    while seekers.next_up() is some(seeker) {
      invariant seekers.applicants == applicants
      invariant if is_blank {
        is_under_way(rankings, hires, first, next, admitted, seekers)
      }

      opening = seekers.ask()
      proof if is_blank { stability.wishes_are_places(rankings, seeker.applicant) }
      to_beat = hires[opening].rank
      is_refused = ranks.rank(opening, seeker.applicant, to_beat) >= to_beat
      prove if is_blank {
        rankings.wish(seeker.applicant, opening) == seeker.at
          and is_refused
            != opposition.is_open(rankings, holders_of(hires), seeker.applicant, opening)
      }

      next[seeker.tag] = if is_refused { nowhere } else { Opening(opening) }
      seekers.move_on(stays: is_refused)
    }

    seekers.regroup()
  }
}

// An opening can only change hands if next choices lead from it to a circle. Each pass has every
// opening look twice as far along its path, and drops those that see the end of it.
fn unsettled_openings(take ahead: List<Opening>) -> List<u32> {
  claim every settled: List<Bool> {
    if spreads_back(settled, old ahead) {
      every opening, is_settled in settled { is_settled or is_among(result, opening) }
    }
  }

  var unsettled = List.filled_by(ahead.size, opening => u32(opening))
  loop {
    var kept: Size = 0
    for at in 0..unsettled.size {
      invariant kept <= at and looks_further(ahead, old ahead)
      invariant every opening, far in ahead {
        far == nowhere
          or any index, other in unsettled { other == opening and not (kept <= index < at) }
      }

      opening = unsettled[at]
      near = ahead[opening]
      far = ahead[if near == nowhere { opening } else { u32(near) }]
      ahead[opening] = far
      unsettled[kept] = opening
      kept += Int(far != nowhere)
    }

    if kept == unsettled.size { return unsettled }
    unsettled.truncate(kept)
  }
}

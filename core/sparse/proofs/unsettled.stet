// Why an opening whose path of next choices ends has the same holder in every stable plan.
part of unsettled

pub spec fn are_stable(rankings: Rankings, hires: [Hire]) -> Bool {
  are_checked(rankings) and are_hires(rankings, hires, 0) and rankings.is_stable(holders_of(hires))
}

pub spec fn is_among(openings: [u32], opening: Int) -> Bool {
  any other in openings { other == opening }
}

spec fn is_next_choice(rankings: Rankings, hires: [Hire], opening: Int, choice: Opening) -> Bool {
  hire = hires.get(opening) else return false
  if choice == nowhere {
    has_none_open(rankings, holders_of(hires), hire.applicant, unranked)
  } else {
    is_next(rankings, holders_of(hires), hire.applicant, Int(choice))
  }
}

// Each holder who was admitted has their answer, or is still in the crowd and has passed none.
spec fn is_under_way(
  rankings: Rankings,
  hires: [Hire],
  first: Int,
  next: [Opening],
  admitted: Int,
  seekers: Crowd,
) -> Bool {
  (every seeker: Seeker {
    if seekers.has(seeker) {
      seeker.tag < admitted
        and seeker.applicant != nobody
        and hires.get(first + seeker.tag)?.applicant == seeker.applicant
        and has_none_open(rankings, holders_of(hires), seeker.applicant, seeker.at)
    }
  })
    and every at, choice in next {
      is_next_choice(rankings, hires, first + at, choice)
        or (choice == nowhere
          and (at >= admitted or any seeker: Seeker { seekers.has(seeker) and seeker.tag == at }))
    }
}

// Whether an opening is settled whenever what's ahead of it is nowhere, or settled.
spec fn spreads_back(settled: [Bool], ahead: [Opening]) -> Bool {
  settled.size == ahead.size and every opening, far in ahead {
    if far == nowhere or settled.get(Int(far)) == true { settled[opening] }
  }
}

spec fn looks_further(ahead: [Opening], before: [Opening]) -> Bool {
  every settled: List<Bool> {
    not spreads_back(settled, before) or spreads_back(settled, ahead)
  }
}

spec fn ceilings(rankings: Rankings, hires: [Hire]) -> [Bool] {
  range_list(0, hires.size).map(opening => is_ceiling(rankings, opening, hires[opening].applicant))
}

pub proof fn nothing_better_is_open(rankings: Rankings, hires: [Hire], opening: Int) {
  require are_stable(rankings, hires), 0 <= opening < hires.size
  claim has_none_open(rankings, holders_of(hires), hires[opening].applicant, hires[opening].at + 1)
}

proof fn ceilings_spread_back(rankings: Rankings, hires: [Hire], next: [Opening]) {
  spec settled = ceilings(rankings, hires)

  require are_stable(rankings, hires), next.size == hires.size
  require every opening, choice in next { is_next_choice(rankings, hires, opening, choice) }

  claim spreads_back(settled, next)

  prove every opening, choice in next {
    if choice == nowhere or settled.get(Int(choice)) == true { settled[opening] }
  } by {
    if choice == nowhere {
      opposition.dead_end_is_ceiling(rankings, holders_of(hires), opening)
    } else {
      opposition.ceiling_spreads(rankings, holders_of(hires), opening, Int(choice))
    }
  }
}

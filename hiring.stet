// Holds every stable pairing of applicants and openings as one starting plan and a graph of
// rotations, and answers questions about those plans without listing them.
//
// This file has the types that all callers share. `StablePlans` is in single.stet, `SeatedPlans` is
// in seated.stet, and requests.stet has what they both do with a caller's placements.

pub module

import ./core/batches { run_both, work_per_visit }
import ./core/checkpoints { Checkpoint, are_stages, find_checkpoints, plan_at }
import ./core/dense/dense
import ./core/graph { Graph, leads_to }
import ./core/history { History, are_handovers }
import ./core/holders { Holders, moves_are_arrivals }
import ./core/ids { no_rotation, nobody, unranked }
import ./core/market { Market, Roster, Width }
import ./core/order { Cut, Order }
import ./core/plan { is_in_order }
import ./core/precedence { find_prerequisites }
import ./core/rankings { fits, max_count }
import ./core/rotations { Found, find_rotations, rotations_with_ids }
import ./core/rows { Rows }
import ./core/seats/plan as seated_plan
import ./core/seats/seats as seating
import ./core/seats/stability as seated_stability { has_seat, have_same_team, hire_alike }
import ./core/seats/staffing { Staffing }
import ./core/seats/stays { Stay, are_stays, find_candidates, find_stays, staying_at }
import ./core/sparse/sparse
import ./core/stability { Jobs, Pairing, agree_on, has_placement, job_in, spares_as_many }
import ./core/theory/course as theory { Course, with_moves }
import ./core/theory/opposition
import ./core/theory/origin { Origin }
import ./core/theory/rotation as circles { moved, next_around }

part single, seated, requests, proofs/single, proofs/seated, proofs/requests

pub type Applicant = ids.Applicant
pub type Opening = ids.Opening
pub type Placement = ids.Placement
pub type Plan = plan.Plan
pub type RankingError = rankings.RankingError
pub type Rotation = ids.Rotation

// This one is only for claims. core/stability.stet defines the words that they use.
pub type Rankings = stability.Rankings

pub type Side = applicants | managers

// Why no stable plan has all the placements that were asked for. One or two of them are always
// enough to show it.
pub type Refusal = never_stable(Placement) | conflict(Placement, Placement)

// Whether it names the first placement that no stable plan has, or if there's none, two that no
// stable plan has together, in the order that they were asked for.
pub spec fn Refusal.is_true(self, given: Rankings, asked: [Placement]) -> Bool {
  match self {
    :never_stable(one) => not given.allow([one])
      and any at, placement in asked { placement == one and given.allow_each(asked[..at]) }
    :conflict(one, other) => not given.allow([one, other])
      and given.allow_each(asked)
      and any at, placement in asked { placement == other and asked[..at].has(one) }
  }
}

Refusal is Shown {
  fn text(self) -> Text {
    match self {
      :never_stable(placement) => "no stable plan has {placement}"
      :conflict(one, other) => "no stable plan has both {one} and {other}"
    }
  }
}

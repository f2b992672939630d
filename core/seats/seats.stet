// Finds the starting plan and the shortlists, for openings that have any number of seats.
import ../batched_rows { BatchedRows }
import ../batches { work_per_shortlist }
import ../ids { Applicant, Opening }
import ../market { Choice, Market, Roster, pairing_of }
import ../numbering { Numbering }
import ../rankings { check_applicants, check_managers, max_count }
import ../rows { Rows }
import ../sparse/ranks { Ranks }
import ../stability { Rankings }
import ../theory/origin { Origin }
import ./proposals { Preferences, Proposals, propose_all }
import ./staffing { as_jobs }

// Also checks both sides' rankings, and returns each applicant's opening in the starting plan.
pub fn market_of(
  applicants: [List<Opening>],
  managers: [List<Applicant>],
  seats: [Size],
) -> (Market<u32>, Roster, List<Opening>) {
  spec given = Rankings { applicants, managers, seats }
  require applicants.size <= max_count, managers.size <= max_count, seats.size == managers.size
  claim succeeds == given.are_valid()
  claim if fails fault { fault.is_true(given) }
  claim if succeeds {
    source = Origin.of(given, result.1)
    source.gave(result.0)
      and source.has_everyone()
      and as_jobs(result.2) == given.jobs(source.start)
  }

  check_managers(managers, applicants.size)
  check_applicants(applicants, managers.size)
  ranks = Ranks.new(managers)
  preferences = Preferences { applicants, ranks, seats }
  proposals = propose_all(preferences)
  roster = Roster {
    applicants: Numbering.of_all(applicants.size),
    openings: Numbering.of_all(managers.size),
    hired: proposals.holders.map(holder => holder.applicant),
  }

  source: ProofOnly<Origin> = proof_only(Origin.of(given, roster))
  work = work_per_shortlist * applicants.size
  shortlists = BatchedRows<Choice<u32>>.build(applicants.size, work, (start, end) => {
    shortlists_of(start, end, preferences, proposals, source)
  })

  proof batched_rows.rows_are_in_batches(shortlists)
  (Market { holders: proposals.holders, shortlists }, roster, proposals.staffing.jobs)
}

// The shortlist of a hire who isn't a holder begins with their own opening.
fn shortlists_of(
  start: Size,
  end: Size,
  preferences: Preferences,
  proposals: Proposals,
  source: ProofOnly<Origin>,
) -> Rows<Choice<u32>> {
  // Not making this a `proved require` keeps callers releasable (RELEASABLE.md, rule 1).
  spec is_ready = preferences.are_checked()
    and source.rankings == preferences.rankings()
    and proposals.is_sound(source.rankings)
    and source.start == pairing_of(proposals.holders)
    and source.has_everyone()
  claim if is_ready { source.are_shortlists(result.lists(), start) }

  var shortlists = Rows<Choice<u32>>.new()
  for index in start..end {
    invariant shortlists.lists().size == index - start and shortlists.open_row().is_empty()

    (applicant, passed) = (Applicant(index), Int(proposals.passed[index]))
    proof if is_ready { stability.wishes_are_places(source.rankings, applicant) }
    spec done = shortlists.lists()
    for at, opening in preferences.applicants[index][passed..] {
      invariant shortlists.lists() == done
      invariant if is_ready {
        source.lists_open(applicant, shortlists.open_row(), passed + at)
      }

      prove if is_ready { source.rankings.wish(applicant, Int(opening)) == passed + at }
      rank = preferences.offer(applicant, opening, proposals.holders[Int(opening)]) else continue
      prove if is_ready { source.opening(Int(opening)) == Int(opening) }
      shortlists.push(Choice { opening: u32(opening), rank })
    }

    shortlists.end_row()
  }

  shortlists
}

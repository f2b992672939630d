// Finds the starting plan and the shortlists, for openings that have any number of seats.
import ../batched_rows { BatchedRows }
import ../ids { Applicant, Opening }
import ../market { Choice, Market, Roster }
import ../numbering { Numbering }
import ../rankings { check_applicants, check_managers }
import ../rows { Rows }
import ../sparse/ranks { Ranks }
import ./proposals { Preferences, Proposals, propose_all }

// Also checks both sides' rankings, and returns each applicant's opening in the starting plan.
pub fn market_of(
  applicants: [List<Opening>],
  managers: [List<Applicant>],
  seats: [Size],
) -> (Market<u32>, Roster, List<Opening>) {
  check_managers(managers, applicants.size)
  check_applicants(applicants, managers.size)
  ranks = Ranks.new(managers)
  preferences = Preferences { applicants, ranks, seats }
  proposals = propose_all(preferences)
  roster = Roster {
    applicants: Numbering.of_all(applicants.size),
    openings: Numbering.of_all(managers.size),
    hired: proposals.holders.map(holder => holder.applicant),
  }

  work = 100 * applicants.size
  shortlists = BatchedRows<Choice<u32>>.build(applicants.size, work, (start, end) => {
    shortlists_of(start, end, preferences, proposals)
  })

  (Market { holders: proposals.holders, shortlists }, roster, proposals.staffing.jobs)
}

// The shortlist of a hire who isn't a holder begins with their own opening.
fn shortlists_of(
  start: Size,
  end: Size,
  preferences: Preferences,
  proposals: Proposals,
) -> Rows<Choice<u32>> {
  var shortlists = Rows<Choice<u32>>.new()
  for applicant in start..end {
    for opening in preferences.applicants[applicant][proposals.passed[applicant]..] {
      holder = proposals.holders[Int(opening)]
      rank = preferences.offer(Applicant(applicant), opening, holder) else continue
      shortlists.push(Choice { opening: u32(opening), rank })
    }

    shortlists.end_row()
  }

  shortlists
}

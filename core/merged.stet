// Checks both sides' rankings, and merges them into one table in time linear in their size.
import ./ids { Applicant, Opening, nobody }
import ./rankings { RankingError, max_count }
import ./rows { Buckets, Rows }

// This is worse than any rank that a manager gives.
pub const unranked: u32 = 0xffff_ffff

// An opening on an applicant's list, and where its manager ranks that applicant, with 0 for best.
pub data Choice { opening: Opening, rank: u32 }

pub data Market {
  // Each applicant's openings, best first, without those whose manager didn't list the applicant.
  choices: Rows<Choice>,
  opening_count: Size,
} where choices.count() <= max_count

pub fn Market.new(applicants: [List<Opening>], managers: [List<Applicant>]) -> Market {
  if not fits(applicants, max_count) or not fits(managers, max_count) {
    fail RankingError.too_large
  }

  var choices = offers_by_applicant(managers, applicants.size)
  put_in_applicants_order(edit choices, applicants, managers.size)
  Market { choices, opening_count: managers.size }
}

pub fn Market.applicant_count(self) -> Size { @choices.count() }

// These two read `choices` for claims, which need a value even where an index is out of range.
pub spec fn Market.choice_count(self, applicant: Int) -> Int {
  Int(@choices.starts.get(applicant + 1) else 0) - Int(@choices.starts.get(applicant) else 0)
}

pub spec fn Market.choice(self, applicant: Int, at: Int) -> Choice {
  @choices.items.get(Int(@choices.starts.get(applicant) else 0) + at)
    else Choice { opening: 0, rank: unranked }
}

fn fits<T: Plain>(rankings: [List<T>], limit: Int) -> Bool {
  rankings.size <= limit and rankings.sum(ranking => ranking.size) <= limit
}

// Returns, for each applicant, the openings whose manager listed them.
fn offers_by_applicant(managers: [List<Applicant>], applicant_count: Size) -> Rows<Choice> {
  blank = Choice { opening: 0, rank: unranked }
  var offers = Buckets<Choice>.new(count_offers(managers, applicant_count), blank)
  for opening, ranking in managers {
    for rank, applicant in ranking {
      offers.add(Int(applicant), Choice { opening: Opening(opening), rank: u32(rank) })
    }
  }

  offers.into_rows()
}

// Checks the managers' rankings, and returns how many of them each applicant is on.
fn count_offers(managers: [List<Applicant>], applicant_count: Size) -> List<u32> {
  var counts = List.filled(applicant_count, u32(0))
  var last_listed_by = List<Opening?>.filled(applicant_count, none)
  for index, ranking in managers {
    opening = Opening(index)
    for applicant in ranking {
      at = Int(applicant)
      if at >= applicant_count { fail RankingError.unknown_applicant(opening, applicant) }
      if last_listed_by[at] == opening { fail RankingError.repeated_applicant(opening, applicant) }
      last_listed_by[at] = opening
      counts[at] += 1
    }
  }

  counts
}

// Checks the applicants' rankings, orders each row of offers by its ranking, and drops the offers
// that aren't on it.
fn put_in_applicants_order(
  edit offers: Rows<Choice>,
  applicants: [List<Opening>],
  opening_count: Size,
) {
  // An entry names the applicant that it was written for, so nothing is cleared between rows.
  var seen = List.filled(opening_count, Seen {})
  offers.rewrite_each((index, edit row) => {
    applicant = Applicant(index)
    for offer in row {
      seen[Int(offer.opening)] = Seen { applicant, rank: offer.rank }
    }

    var kept: Size = 0
    for opening in applicants[index] {
      edit entry = seen.get(Int(opening)) else fail RankingError.unknown_opening(applicant, opening)
      if entry.applicant == applicant {
        if entry.rank == unranked { fail RankingError.repeated_opening(applicant, opening) }
        row[kept] = Choice { opening, rank: entry.rank }
        kept += 1
      }

      entry = Seen { applicant, rank: unranked }
    }

    kept
  })
}

// An opening's offer to an applicant. The rank becomes `unranked` once they have listed the
// opening.
type Seen { applicant: Applicant = nobody, rank: u32 = unranked }

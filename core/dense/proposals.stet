// Finds the starting plan by Gale and Shapley's deferred acceptance, with applicants proposing.
import ../ids { Applicant, Opening, nobody }
import ../market { Choice, Holder, unranked }
import ./rank_table { RankTable, max_side }

// The applicants' rankings haven't been checked yet. An opening that doesn't exist is passed over.
pub data Preferences { applicants: [List<Opening>], ranks: read RankTable, opening_count: Size }
  where applicants.size <= max_side

fn Preferences.applicant_count(self) -> Size { @applicants.size }

// These two are for claims, which need a value even where an index is out of range.
spec fn Preferences.choice_count(self, applicant: Int) -> Int {
  @applicants.get(applicant)?.size else 0
}

spec fn Preferences.choice(self, applicant: Int, at: Int) -> Choice<u32> {
  opening = @applicants.get(applicant)?.get(at) else return Choice { opening: 0, rank: unranked }
  Choice { opening: u32(opening), rank: @ranks.stored_rank(opening, applicant) }
}

pub data Proposals {
  holders: List<Holder>,

  // How many of their choices each applicant has tried. Whoever is hired holds the last of those.
  tried: List<u32>,
}

// Returns the stable plan that is best for every applicant.
pub fn propose_all(preferences: Preferences) -> Proposals {
  claim result.is_sound(preferences)
  claim every applicant in 0..preferences.applicant_count() {
    result.is_at_rest(preferences, applicant)
  }

  // If a manager would rather have an applicant, that applicant holds an opening they like better.
  claim every applicant in 0..preferences.applicant_count() {
    every at in 0..preferences.choice_count(applicant) {
      result.is_closed_to(preferences.choice(applicant, at)) or any better in 0..at {
        result.holds(applicant, preferences.choice(applicant, better))
      }
    }
  }

  var proposals = Proposals {
    holders: List.filled(preferences.opening_count, Holder {}),
    tried: List.filled(preferences.applicant_count(), u32(0)),
  }

  for newcomer in 0..preferences.applicant_count() {
    invariant every holder in proposals.holders {
      holder.applicant == nobody or Int(holder.applicant) < newcomer
    }

    var seeker = Applicant(newcomer)
    while seeker != nobody {
      // A manager only ever trades up, so no later proposal can make them regret an earlier one.
      invariant proposals.is_sound(preferences)
      invariant every applicant in 0..newcomer + 1 {
        applicant == Int(seeker) or proposals.is_at_rest(preferences, applicant)
      }

      invariant seeker == nobody or (Int(seeker) <= newcomer and proposals.is_free(seeker))

      seeker = proposals.propose(preferences, seeker)
    }
  }

  proposals
}

// Has the seeker go down their list until a manager takes them, and returns who that displaced.
fn Proposals.propose(edit self, preferences: Preferences, seeker: Applicant) -> Applicant {
  proved require @is_sound(preferences) and seeker != nobody and @is_free(seeker)
  claim @is_sound(preferences)
  claim result == nobody or (@is_free(result) and not (old self).is_free(result))
  claim every opening, holder in @holders {
    holder.applicant == seeker or holder == (old self).holders[opening]
  }

  claim every applicant in 0..preferences.applicant_count() {
    if applicant == Int(seeker) or (old self).is_at_rest(preferences, applicant) {
      applicant == Int(result) or @is_at_rest(preferences, applicant)
    }
  }

  choices = preferences.applicants[Int(seeker)]
  for at in Int(@tried[Int(seeker)])..choices.size {
    opening = choices[at]
    holder = @holders.get(Int(opening)) else continue
    rank = preferences.ranks.rank(opening, Int(seeker))
    if rank < holder.rank {
      @holders[Int(opening)] = Holder { applicant: seeker, rank }
      @tried[Int(seeker)] = u32(at + 1)
      return holder.applicant
    }
  }

  @tried[Int(seeker)] = u32(choices.size)
  nobody
}

// Whether the choice's manager holds this applicant, or someone better.
spec fn Proposals.is_closed_to(self, choice: Choice<u32>) -> Bool {
  Int(choice.opening) >= @holders.size or @holders[Int(choice.opening)].rank <= choice.rank
}

// Every holder has the last choice that they tried, and no manager regrets turning anyone away.
spec fn Proposals.is_sound(self, preferences: Preferences) -> Bool {
  @tried.size == preferences.applicant_count()
    and @holders.size == preferences.opening_count
    and (every applicant, tried in @tried {
      every at in 0..Int(tried) { @is_closed_to(preferences.choice(applicant, at)) }
    })
    and every opening, holder in @holders {
      holder.applicant == nobody
        or @is_last_tried(preferences, Int(holder.applicant), opening, holder.rank)
    }
}

spec fn Proposals.is_last_tried(
  self,
  preferences: Preferences,
  applicant: Int,
  opening: Int,
  rank: u32,
) -> Bool {
  tried = @tried.get(applicant) else return false
  last = preferences.choice(applicant, Int(tried) - 1)
  1 <= tried <= preferences.choice_count(applicant)
    and Int(last.opening) == opening
    and last.rank == rank
}

// Whether an applicant holds the last choice that they tried, or has none left to try.
spec fn Proposals.is_at_rest(self, preferences: Preferences, applicant: Int) -> Bool {
  tried = @tried.get(applicant) else return false
  last = preferences.choice(applicant, Int(tried) - 1)
  tried == preferences.choice_count(applicant) or (tried > 0 and @holds(applicant, last))
}

spec fn Proposals.holds(self, applicant: Int, choice: Choice<u32>) -> Bool {
  @holders.get(Int(choice.opening)) is some(holder) and Int(holder.applicant) == applicant
}

spec fn Proposals.is_free(self, applicant: Applicant) -> Bool {
  every holder in @holders { holder.applicant != applicant }
}

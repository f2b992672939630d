// Finds the starting plan by Gale and Shapley's deferred acceptance, with applicants proposing.
import ./ids { Applicant, nobody }
import ./merged { Choice, Market, unranked }

// Who holds an opening, and how its manager ranks them. The defaults are a vacant opening.
pub data Holder { applicant: Applicant = nobody, rank: u32 = unranked }

pub data Proposals {
  holders: List<Holder>,

  // How many of their choices each applicant has tried. Whoever is hired holds the last of those.
  tried: List<u32>,
}

// Returns the stable plan that is best for every applicant.
pub fn propose_all(market: Market) -> Proposals {
  claim result.is_sound(market)
  claim every applicant in 0..market.applicant_count() { result.is_at_rest(market, applicant) }

  // If a manager would rather have an applicant, that applicant holds an opening they like better.
  claim every applicant in 0..market.applicant_count() {
    every at in 0..market.choice_count(applicant) {
      result.is_closed_to(market.choice(applicant, at))
        or any better in 0..at { result.holds(applicant, market.choice(applicant, better)) }
    }
  }

  var proposals = Proposals {
    holders: List.filled(market.opening_count, Holder {}),
    tried: List.filled(market.applicant_count(), u32(0)),
  }

  for newcomer in 0..market.applicant_count() {
    invariant every holder in proposals.holders {
      holder.applicant == nobody or Int(holder.applicant) < newcomer
    }

    var seeker = Applicant(newcomer)
    while seeker != nobody {
      // A manager only ever trades up, so no later proposal can make them regret an earlier one.
      invariant proposals.is_sound(market)
      invariant every applicant in 0..newcomer + 1 {
        applicant == Int(seeker) or proposals.is_at_rest(market, applicant)
      }

      invariant seeker == nobody or (Int(seeker) <= newcomer and proposals.is_free(seeker))

      seeker = proposals.propose(market, seeker)
    }
  }

  proposals
}

// Has the seeker go down their list until a manager takes them, and returns who that displaced.
fn Proposals.propose(edit self, market: Market, seeker: Applicant) -> Applicant {
  proved require @is_sound(market) and seeker != nobody and @is_free(seeker)
  claim @is_sound(market)
  claim result == nobody or (@is_free(result) and not (old self).is_free(result))
  claim every opening, holder in @holders {
    holder.applicant == seeker or holder == (old self).holders[opening]
  }

  claim every applicant in 0..market.applicant_count() {
    if applicant == Int(seeker) or (old self).is_at_rest(market, applicant) {
      applicant == Int(result) or @is_at_rest(market, applicant)
    }
  }

  choices = market.choices.row(Int(seeker))
  for at in Int(@tried[Int(seeker)])..choices.size {
    choice = choices[at]
    holder = @holders[Int(choice.opening)]
    if choice.rank < holder.rank {
      @holders[Int(choice.opening)] = Holder { applicant: seeker, rank: choice.rank }
      @tried[Int(seeker)] = u32(at + 1)
      return holder.applicant
    }
  }

  @tried[Int(seeker)] = u32(choices.size)
  nobody
}

// Whether the choice's manager holds this applicant, or someone better.
spec fn Proposals.is_closed_to(self, choice: Choice) -> Bool {
  Int(choice.opening) < @holders.size and @holders[Int(choice.opening)].rank <= choice.rank
}

// Every holder has the last choice that they tried, and no manager regrets turning anyone away.
spec fn Proposals.is_sound(self, market: Market) -> Bool {
  @tried.size == market.applicant_count()
    and @holders.size == market.opening_count
    and (every applicant, tried in @tried {
      every at in 0..Int(tried) { @is_closed_to(market.choice(applicant, at)) }
    })
    and every opening, holder in @holders {
      holder.applicant == nobody
        or @is_last_tried(market, Int(holder.applicant), opening, holder.rank)
    }
}

spec fn Proposals.is_last_tried(
  self,
  market: Market,
  applicant: Int,
  opening: Int,
  rank: u32,
) -> Bool {
  tried = @tried.get(applicant) else return false
  last = market.choice(applicant, Int(tried) - 1)
  1 <= tried <= market.choice_count(applicant)
    and Int(last.opening) == opening
    and last.rank == rank
}

// Whether an applicant holds the last choice that they tried, or has none left to try.
spec fn Proposals.is_at_rest(self, market: Market, applicant: Int) -> Bool {
  tried = @tried.get(applicant) else return false
  last = market.choice(applicant, Int(tried) - 1)
  tried == market.choice_count(applicant) or (tried > 0 and @holds(applicant, last))
}

spec fn Proposals.holds(self, applicant: Int, choice: Choice) -> Bool {
  @holders.get(Int(choice.opening)) is some(holder) and Int(holder.applicant) == applicant
}

spec fn Proposals.is_free(self, applicant: Applicant) -> Bool {
  every holder in @holders { holder.applicant != applicant }
}

// Finds the starting plan by Gale and Shapley's deferred acceptance, with applicants proposing.
import /core/ids { Applicant, nobody }
import ./market { Choice, Market, unranked }

// Who holds an opening, and how its manager ranks them. The defaults are a vacant opening.
pub data Holder { applicant: Applicant = nobody, rank: u32 = unranked }

pub data Proposals {
  holders: List<Holder>,

  // How many of their choices each applicant has tried. Whoever is hired holds the last of those.
  tried: List<u32>,
}

// Returns the stable plan that is best for every applicant.
pub fn propose_all(market: Market) -> Proposals {
  var proposals = Proposals {
    holders: List.filled(market.opening_count, Holder {}),
    tried: List.filled(market.applicant_count(), u32(0)),
  }

  for newcomer in 0..market.applicant_count() {
    var seeker = Applicant(newcomer)
    while seeker != nobody { seeker = proposals.propose(market, seeker) }
  }

  proposals
}

// Has the seeker go down their list until a manager takes them, and returns who that displaced.
fn Proposals.propose(edit self, market: Market, seeker: Applicant) -> Applicant {
  choices = market.choices.row(Int(seeker))
  for at in Int(@tried[Int(seeker)])..choices.size {
    choice = choices[at]
    holder = @holders[Int(choice.opening)]
    if choice.rank < holder.rank {
      @holders[Int(choice.opening)] = Holder { applicant: seeker, rank: choice.rank }
      @tried[Int(seeker)] = u32(at + 1)
      return holder.applicant
    }
  }

  @tried[Int(seeker)] = u32(choices.size)
  nobody
}

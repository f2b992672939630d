// Finds the starting plan by Gale and Shapley's deferred acceptance, with applicants proposing.
import ../ids { Applicant, Opening, nobody, unranked }
import ../market { Holder, pairing_of }
import ../stability { Rankings }
import ../theory/acceptance { has_passed, is_at_rest, is_provisional, is_start }
import ./rank_table { RankTable, max_side }

// The applicants' rankings haven't been checked yet. An opening that doesn't exist is passed over.
pub data Preferences { applicants: [List<Opening>], ranks: read RankTable, opening_count: Size }
  where applicants.size <= max_side

fn Preferences.applicant_count(self) -> Size { @applicants.size }

pub spec fn Preferences.rankings(self) -> Rankings {
  Rankings { applicants: @applicants, managers: @ranks.managers }
}

pub spec fn Preferences.is_whole(self) -> Bool {
  @ranks.applicant_count == @applicants.size and @ranks.managers.size == @opening_count
}

pub data Proposals {
  holders: List<Holder>,

  // How many of their choices each applicant has tried. Whoever is hired holds the last of those.
  tried: List<u32>,
}

// Returns the stable plan that is best for every applicant.
pub fn propose_all(preferences: Preferences) -> Proposals {
  spec rankings = preferences.rankings()
  proved require preferences.is_whole()
  claim is_start(rankings, pairing_of(result.holders))
  claim every opening, holder in result.holders {
    holder.rank == rankings.rank(opening, holder.applicant)
  }

  var proposals = Proposals {
    holders: List.filled(preferences.opening_count, Holder {}),
    tried: List.filled(preferences.applicant_count(), u32(0)),
  }

  for newcomer in 0..preferences.applicant_count() {
    invariant proposals.is_sound(rankings) and proposals.has_heard(rankings, newcomer, but: nobody)

    var seeker = Applicant(newcomer)
    while seeker != nobody {
      invariant proposals.is_sound(rankings)
        and proposals.has_heard(rankings, newcomer + 1, but: seeker)
      invariant seeker == nobody
        or (Int(seeker) <= newcomer and proposals.is_seeking(rankings, seeker))

      seeker = proposals.propose(preferences, seeker)
    }
  }

  proof acceptance.rest_is_start(rankings, pairing_of(proposals.holders))
  proposals
}

// Has the seeker go down their list until a manager takes them, and returns who that displaced.
fn Proposals.propose(edit self, preferences: Preferences, seeker: Applicant) -> Applicant {
  spec rankings = preferences.rankings()
  proved require preferences.is_whole() and @is_sound(rankings) and @is_seeking(rankings, seeker)
  claim @is_sound(rankings)
  claim result == nobody or (@is_seeking(rankings, result) and (old @tried)[Int(result)] > 0)
  claim every other, tried in @tried { other == Int(seeker) or tried == (old @tried)[other] }
  claim every other: Applicant {
    if other == seeker or is_at_rest(rankings, pairing_of(old @holders), other) {
      other == result or is_at_rest(rankings, pairing_of(@holders), other)
    }
  }

  spec before = pairing_of(@holders)
  choices = preferences.applicants[Int(seeker)]
  for at in Int(@tried[Int(seeker)])..choices.size {
    invariant has_passed(rankings, before, seeker, at)

    opening = choices[at]
    holder = @holders.get(Int(opening)) else continue
    rank = preferences.ranks.rank(opening, Int(seeker))
    prove rank == rankings.rank(Int(opening), seeker)
    if rank < holder.rank {
      @holders[Int(opening)] = Holder { applicant: seeker, rank }
      @tried[Int(seeker)] = u32(at + 1)
      prove pairing_of(@holders) == before.with_item_at(Int(opening), seeker)
      proof acceptance.accept(rankings, before, seeker, Int(opening))
      return holder.applicant
    }
  }

  @tried[Int(seeker)] = u32(choices.size)
  nobody
}

// Every holder has the last choice that they tried, and no manager regrets turning anyone away.
spec fn Proposals.is_sound(self, rankings: Rankings) -> Bool {
  @tried.size == rankings.applicants.size
    and is_provisional(rankings, pairing_of(@holders))
    and every opening, holder in @holders {
      holder.rank == rankings.rank(opening, holder.applicant)
        and (holder.applicant == nobody
          or (@tried.get(Int(holder.applicant)) is some(tried)
            and tried == rankings.wish(holder.applicant, opening) + 1))
    }
}

spec fn Proposals.is_seeking(self, rankings: Rankings, seeker: Applicant) -> Bool {
  @tried.get(Int(seeker)) is some(tried)
    and has_passed(rankings, pairing_of(@holders), seeker, tried)
}

// Whether the first `count` applicants are at rest, but for one, and the others haven't begun.
spec fn Proposals.has_heard(self, rankings: Rankings, count: Int, but: Applicant) -> Bool {
  (every later, tried in @tried { later < count or tried == 0 }) and every applicant: Applicant {
    Int(applicant) >= count
      or applicant == but
      or is_at_rest(rankings, pairing_of(@holders), applicant)
  }
}

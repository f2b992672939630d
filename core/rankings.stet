// What can be wrong with the rankings.
import ./batches { map_batches }
import ./ids { Applicant, Opening }

// Ids, ranks and positions are packed into 32 bits, and the largest value stands for "none".
pub const max_count = 0xffff_fffe

// The first id in each case says whose ranking is at fault.
pub type RankingError =
  | unknown_opening(Applicant, Opening)
  | repeated_opening(Applicant, Opening)
  | unknown_applicant(Opening, Applicant)
  | repeated_applicant(Opening, Applicant)
  | too_large

RankingError is Shown {
  fn text(self) -> Text {
    match self {
      :unknown_opening(owner, id) => "applicant {owner} ranks opening {id}, which doesn't exist"
      :repeated_opening(owner, id) => "applicant {owner} ranks opening {id} twice"
      :unknown_applicant(owner, id) => "opening {owner} ranks applicant {id}, who doesn't exist"
      :repeated_applicant(owner, id) => "opening {owner} ranks applicant {id} twice"
      :too_large => "one side has more than {max_count} rankings, or entries in them"
    }
  }
}

pub fn entry_count<T: Plain>(rankings: [List<T>]) -> Int {
  map_batches(
    rankings.size,
    rankings.size,
    (start, end) => rankings[start..end].sum(each => each.size),
  ).sum()
}

pub fn fits<T: Plain>(rankings: [List<T>], limit: Int) -> Bool {
  rankings.size <= limit and entry_count(rankings) <= limit
}

// Fails with the managers' first fault, or else the applicants'.
pub fn check_ids(applicants: [List<Opening>], managers: [List<Applicant>]) {
  check_side(managers, applicants.size, id => u32(id)) catch fault {
    (owner, id) = (Opening(fault.owner), Applicant(fault.id))
    if fault.id < applicants.size { fail RankingError.repeated_applicant(owner, id) }
    fail RankingError.unknown_applicant(owner, id)
  }

  check_side(applicants, managers.size, id => u32(id)) catch fault {
    (owner, id) = (Applicant(fault.owner), Opening(fault.id))
    if fault.id < managers.size { fail RankingError.repeated_opening(owner, id) }
    fail RankingError.unknown_opening(owner, id)
  }
}

type Fault { owner: Size, id: u32 }

fn check_side<T: Plain>(rankings: [List<T>], id_count: Size, number: pure fn(T) -> u32) {
  _ = map_batches(rankings.size, 10 * rankings.size, (start, end) => {
    // Each ranking marks its ids with a stamp of its own, so these are seldom cleared.
    var stamps = List.filled(id_count, u16(0)), stamp: u16 = 0
    for owner in start..end {
      if rankings.get(owner + 8) is some(soon) { prefetch_ranking(soon) }
      if stamp == u16.max_value() {
        stamps.fill(0)
        stamp = 0
      }

      stamp += 1
      for id in rankings[owner] {
        edit last = stamps.get(number(id)) else fail Fault { owner, id: number(id) }
        if replace(edit last, stamp) == stamp { fail Fault { owner, id: number(id) } }
      }
    }
  })
}

// Starts to load a ranking of the usual length into the cache.
pub inline fn prefetch_ranking<T: Plain>(ranking: [T]) {
  ranking.prefetch(0)
  ranking.prefetch(ranking.size / 2)
  ranking.prefetch(ranking.size - 1)
}

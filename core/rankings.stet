// What can be wrong with the rankings.
import ./batches { map_batches }
import ./bits { Bits }
import ./ids { Applicant, Opening }

// Ids, ranks and positions are packed into 32 bits, and the largest value stands for "none".
pub const max_count = 0xffff_fffe

// The first id in each case says whose ranking is at fault.
pub type RankingError =
  | unknown_opening(Applicant, Opening)
  | repeated_opening(Applicant, Opening)
  | unknown_applicant(Opening, Applicant)
  | repeated_applicant(Opening, Applicant)
  | too_large

RankingError is Shown {
  fn text(self) -> Text {
    match self {
      :unknown_opening(owner, id) => "applicant {owner} ranks opening {id}, which doesn't exist"
      :repeated_opening(owner, id) => "applicant {owner} ranks opening {id} twice"
      :unknown_applicant(owner, id) => "opening {owner} ranks applicant {id}, who doesn't exist"
      :repeated_applicant(owner, id) => "opening {owner} ranks applicant {id} twice"
      :too_large => "one side has more than {max_count} rankings, or entries in them"
    }
  }
}

pub fn entry_count<T: Plain>(rankings: [List<T>]) -> Int {
  map_batches(
    rankings.size,
    rankings.size,
    (start, end) => rankings[start..end].sum(each => each.size),
  ).sum()
}

pub fn fits<T: Plain>(rankings: [List<T>], limit: Int) -> Bool {
  rankings.size <= limit and entry_count(rankings) <= limit
}

// Fails with the first fault in these managers' rankings.
pub fn check_managers(managers: [List<Applicant>], start: Size, end: Size, applicant_count: Size) {
  var checker = Checker.new(applicant_count)
  for owner in start..end {
    id = checker.first_fault(managers, owner, id => u32(id)) else continue
    if Int(id) < applicant_count { fail RankingError.repeated_applicant(Opening(owner), id) }
    fail RankingError.unknown_applicant(Opening(owner), id)
  }
}

// Fails with the first fault in these applicants' rankings. Each good one is passed to `visit`,
// while it's still in the cache.
pub fn check_applicants(
  applicants: [List<Opening>],
  start: Size,
  end: Size,
  opening_count: Size,
  visit: fn(Applicant, [Opening]),
) {
  var checker = Checker.new(opening_count)
  for owner in start..end {
    if checker.first_fault(applicants, owner, id => u32(id)) is some(id) {
      if Int(id) < opening_count { fail RankingError.repeated_opening(Applicant(owner), id) }
      fail RankingError.unknown_opening(Applicant(owner), id)
    }

    visit(Applicant(owner), applicants[owner])
  }
}

// This many stamps stay in the nearest cache. Ids share them, so a repeated stamp is only a
// suspicion.
const stamp_count = 1 << 15

// Each ranking marks its ids with a new stamp, so that those seldom have to be cleared.
type Checker { stamps: List<u8>, stamp: u8 = 0, listed: Bits }

fn Checker.new(id_count: Size) -> Checker {
  Checker { stamps: List.filled(min(id_count, stamp_count), 0), listed: Bits.new(id_count) }
}

// Returns the first id on a ranking that's unknown or repeated.
inline fn Checker.first_fault<T: Plain>(
  edit self,
  rankings: [List<T>],
  owner: Size,
  number: pure fn(T) -> u32,
) -> T? {
  rankings.prefetch(owner + 48)
  if rankings.get(owner + 12) is some(soon) { prefetch_ranking(soon) }
  if @stamp == u8.max_value() {
    @stamps.fill(0)
    @stamp = 0
  }

  @stamp += 1
  for id in rankings[owner] {
    if number(id) >= @listed.limit
        or replace(edit @stamps[number(id) % stamp_count], @stamp) == @stamp {
      return look_closely(edit @listed, rankings[owner], number)
    }
  }

  none
}

// `listed` is left clear if there's no fault.
fn look_closely<T: Plain>(edit listed: Bits, ranking: [T], number: pure fn(T) -> u32) -> T? {
  for id in ranking {
    if number(id) >= listed.limit or listed.has(number(id)) { return id }
    listed.add(number(id))
  }

  for id in ranking { listed.remove(number(id)) }
  none
}

// Starts to load a ranking of the usual length into the cache.
pub inline fn prefetch_ranking<T: Plain>(ranking: [T]) {
  ranking.prefetch(0)
  ranking.prefetch(ranking.size / 2)
  ranking.prefetch(ranking.size - 1)
}

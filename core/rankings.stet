// What can be wrong with the rankings.
import ./batches { batch_start, map_batches, work_per_visit }
import ./bits { Bits }
import ./ids { Applicant, Opening }
import ./stability { Rankings, is_ranking_of_applicants, is_ranking_of_openings }

// Ids, ranks and positions are packed into 32 bits, and the largest value stands for "none".
pub const max_count = 0xffff_fffe

// The first id in each case says whose ranking is at fault.
pub type RankingError =
  | unknown_opening(Applicant, Opening)
  | repeated_opening(Applicant, Opening)
  | unknown_applicant(Opening, Applicant)
  | repeated_applicant(Opening, Applicant)
  | too_large

// Whether the rankings really have this fault.
pub spec fn RankingError.is_true(self, given: Rankings) -> Bool {
  (self == :too_large and given.are_too_large())
    or @is_in_applicants(given.applicants, given.managers.size)
    or @is_in_managers(given.managers, given.applicants.size)
}

pub spec fn RankingError.is_in_applicants(
  self,
  applicants: [List<Opening>],
  opening_count: Int,
) -> Bool {
  match self {
    :unknown_opening(owner, id) =>
      Int(id) >= opening_count and (applicants.get(Int(owner)) else []).has(id)
    :repeated_opening(owner, id) => has_twice(applicants.get(Int(owner)) else [], id)
    else => false
  }
}

pub spec fn RankingError.is_in_managers(
  self,
  managers: [List<Applicant>],
  applicant_count: Int,
) -> Bool {
  match self {
    :unknown_applicant(owner, id) =>
      Int(id) >= applicant_count and (managers.get(Int(owner)) else []).has(id)
    :repeated_applicant(owner, id) => has_twice(managers.get(Int(owner)) else [], id)
    else => false
  }
}

spec fn has_twice<T: Plain + Equal>(ranking: [T], id: T) -> Bool {
  any at, each in ranking { each == id and ranking[..at].has(id) }
}

RankingError is Shown {
  fn text(self) -> Text {
    match self {
      :unknown_opening(owner, id) => "applicant {owner} ranks opening {id}, which doesn't exist"
      :repeated_opening(owner, id) => "applicant {owner} ranks opening {id} twice"
      :unknown_applicant(owner, id) => "opening {owner} ranks applicant {id}, who doesn't exist"
      :repeated_applicant(owner, id) => "opening {owner} ranks applicant {id} twice"
      :too_large => "one side has more than {max_count} rankings, or entries in them"
    }
  }
}

// This isn't just an Int, since the `where` keeps callers releasable (RELEASABLE.md, rule 2).
type Tally { entries: Int } where entries >= 0

pub fn entry_count<T: Plain>(rankings: [List<T>]) -> Int {
  claim result == rankings.sum(each => each.size)

  tallies = map_batches(rankings.size, rankings.size, (start, end) => {
    Tally { entries: rankings[start..end].sum(each => each.size) }
  })

  counts = tallies.map(tally => tally.entries)
  proof batches_add_up(rankings, counts, counts.size)
  counts.sum()
}

proof fn batches_add_up<T: Plain>(rankings: [List<T>], counts: [Int], done: Int) {
  spec size = rankings.size

  require 0 <= done <= counts.size, size <= Size.largest()
  require every at, count in counts {
    (start, end) = (batch_start(at, size, size), batch_start(at + 1, size, size))
    0 <= start <= end <= size and count == rankings[start..end].sum(each => each.size)
  }

  decreases done

  claim counts[..done].sum() == rankings[..batch_start(done, size, size)].sum(each => each.size)

  if done > 0 { batches_add_up(rankings, counts, done - 1) }
}

pub fn fits<T: Plain>(rankings: [List<T>], limit: Int) -> Bool {
  rankings.size <= limit and entry_count(rankings) <= limit
}

// Fails with the first fault in the managers' rankings.
pub fn check_managers(managers: [List<Applicant>], applicant_count: Size) {
  claim succeeds == every ranking in managers { is_ranking_of_applicants(ranking, applicant_count) }
  claim if fails fault { fault.is_in_managers(managers, applicant_count) }

  work = work_per_visit * managers.size
  _checked = map_batches(managers.size, work, (start, end) => {
    check_some_managers(managers, start, end, applicant_count)
  })

  prove every at in 0.._checked.size {
    are_good(
      managers,
      batch_start(at, managers.size, work),
      batch_start(at + 1, managers.size, work),
      applicant_count,
    )
  }
}

spec fn are_good(managers: [List<Applicant>], start: Int, end: Int, applicant_count: Int) -> Bool {
  opaque
  every owner, ranking in managers {
    not (start <= owner < end) or is_ranking_of_applicants(ranking, applicant_count)
  }
}

fn check_some_managers(managers: [List<Applicant>], start: Size, end: Size, applicant_count: Size) {
  claim succeeds == are_good(managers, start, end, applicant_count)
  claim if fails fault { fault.is_in_managers(managers, applicant_count) }

  var checker = Checker.new(applicant_count)
  for owner in start..end {
    id = checker.first_fault(managers, owner, id => u32(id)) else continue
    if Int(id) < applicant_count { fail RankingError.repeated_applicant(Opening(owner), id) }
    fail RankingError.unknown_applicant(Opening(owner), id)
  }
}

// Fails with the first fault in the applicants' rankings.
pub fn check_applicants(applicants: [List<Opening>], opening_count: Size) {
  claim succeeds == every ranking in applicants { is_ranking_of_openings(ranking, opening_count) }
  claim if fails fault { fault.is_in_applicants(applicants, opening_count) }

  var checker = Checker.new(opening_count)
  for owner in 0..applicants.size { checker.check_applicant(applicants, owner, opening_count) }
}

// Fails with the first fault in one applicant's ranking. Call it for each of them in order.
pub inline fn Checker.check_applicant(
  edit self,
  applicants: [List<Opening>],
  owner: Size,
  opening_count: Size,
) {
  proved require @is_ready(opening_count)
  claim owner < applicants.size
    and succeeds == is_ranking_of_openings(applicants[owner], opening_count)
  claim if succeeds { @is_ready(opening_count) }
  claim if fails fault { fault.is_in_applicants(applicants, opening_count) }

  id = @first_fault(applicants, owner, id => u32(id)) else return
  if Int(id) < opening_count { fail RankingError.repeated_opening(Applicant(owner), id) }
  fail RankingError.unknown_opening(Applicant(owner), id)
}

// This many stamps stay in the nearest cache. Ids share them, so a repeated stamp is only a
// suspicion.
const stamp_count = 1 << 15

// Each ranking marks its ids with a new stamp, so that those seldom have to be cleared.
pub type Checker { stamps: List<u8>, stamp: u8 = 0, listed: Bits }

pub spec fn Checker.is_ready(self, id_count: Int) -> Bool {
  @listed.limit == id_count and is_clear(@listed)
}

spec fn is_clear(listed: Bits) -> Bool {
  every id: u32 { not listed.holds(id) }
}

spec fn is_good(ids: [u32], count: Int, limit: Int) -> Bool {
  every at, id in ids {
    at >= count or (id < limit and every earlier in 0..at { ids[earlier] != id })
  }
}

spec fn is_at_fault(ids: [u32], id: u32, limit: Int) -> Bool {
  if id < limit { has_twice(ids, id) } else { ids.has(id) }
}

pub fn Checker.new(id_count: Size) -> Checker {
  claim result.is_ready(id_count)

  Checker { stamps: List.filled(min(id_count, stamp_count), 0), listed: Bits.new(id_count) }
}

// Returns the first id on a ranking that's unknown or repeated.
inline fn Checker.first_fault<T: Plain>(
  edit self,
  rankings: [List<T>],
  owner: Size,
  number: pure fn(T) -> u32,
) -> T? {
  spec ids = (rankings.get(owner) else []).map(id => number(id))
  proved require is_clear(@listed)
  claim owner < rankings.size and @listed.limit == old @listed.limit
  claim (result is none) == is_good(ids, ids.size, @listed.limit)
  claim if result is some(id) {
    is_at_fault(ids, number(id), @listed.limit)
  } else {
    is_clear(@listed)
  }

  rankings.prefetch(owner + 48)
  if rankings.get(owner + 12) is some(soon) { prefetch_ranking(soon) }
  if @stamp == u8.max_value() {
    @stamps.fill(0)
    @stamp = 0
  }

  @stamp += 1
  for at, id in rankings[owner] {
    invariant every earlier in 0..at { @stamps.get(ids[earlier] % stamp_count) == @stamp }

    if number(id) >= @listed.limit
        or replace(edit @stamps[number(id) % stamp_count], @stamp) == @stamp {
      return look_closely(edit @listed, rankings[owner], number)
    }
  }

  none
}

// `listed` is left clear if there's no fault.
fn look_closely<T: Plain>(edit listed: Bits, ranking: [T], number: pure fn(T) -> u32) -> T? {
  spec ids = ranking.map(id => number(id))
  proved require is_clear(listed)
  claim listed.limit == old listed.limit
    and (result is none) == is_good(ids, ids.size, listed.limit)
  claim if result is some(id) {
    is_at_fault(ids, number(id), listed.limit)
  } else {
    is_clear(listed)
  }

  for at, id in ranking {
    invariant listed.limit == old listed.limit and is_good(ids, at, listed.limit)
    invariant every other: u32 {
      listed.holds(other) == any earlier in 0..at { ids[earlier] == other }
    }

    if number(id) >= listed.limit or listed.has(number(id)) { return id }
    listed.add(number(id))
  }

  for at, id in ranking {
    invariant every other: u32 {
      not listed.holds(other) or any later in at..ids.size { ids[later] == other }
    }

    listed.remove(number(id))
  }

  none
}

// Starts to load a ranking of the usual length into the cache.
pub inline fn prefetch_ranking<T: Plain>(ranking: [T]) {
  ranking.prefetch(0)
  ranking.prefetch(ranking.size / 2)
  ranking.prefetch(ranking.size - 1)
}

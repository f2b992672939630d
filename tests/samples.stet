// Rankings of several shapes, for tests and timings.
import hiring { Applicant, Opening }
import random

// Seats are given last, since the methods that add or renumber openings leave them alone.
pub data Rankings {
  applicants: List<List<Opening>>,
  managers: List<List<Applicant>>,
  given_seats: List<Size>? = none,
}

pub fn Rankings.seats_in(self, opening: Opening) -> Size {
  if @given_seats is some(seats) { seats[Int(opening)] } else { 1 }
}

pub fn Rankings.seats(self) -> List<Size> {
  List.filled_by(@managers.size, o => @seats_in(Opening(o)))
}

// Irving and Leather's family, which has the most rotations possible: n (n - 1) / 2.
pub fn tangled(n: Size) -> Rankings {
  require n.is_power_of_two()

  Rankings {
    applicants: List.filled_by(n, a => List.filled_by(n, k => Opening(a ^ k))),
    managers: List.filled_by(n, o => List.filled_by(n, k => Applicant(o ^ (n - 1 - k)))),
  }
}

// Complete lists in which managers like best those who like them least, which makes many plans.
// `taste` is the weight that managers give to an opinion of their own.
pub fn opposed(
  edit rng: random.Rng,
  applicant_count: Size,
  opening_count: Size,
  taste: F64 = 0.0,
) -> Rankings {
  scores =
    List.filled_by(applicant_count, _ => List.filled_by(opening_count, _ => rng.below(1 << 30)))
  var rankings = shuffled(edit rng, applicant_count, opening_count)
  for a, edit list in rankings.applicants { list.sort_by_int(o => scores[a][Int(o)]) }
  for o, edit list in rankings.managers {
    rank_by(edit list, a => taste * rng.float() - F64(scores[Int(a)][o]) / F64(1 << 30))
  }

  rankings
}

// Sorts a list by a cost that's drawn once for each item.
fn rank_by<T: Plain>(edit list: List<T>, cost: fn(T) -> F64) {
  var costs = list.map(item => (cost(item), item))
  costs.sort_by(each => each.0)
  for at, each in costs { list[at] = each.1 }
}

const store_size = 20

// A chain whose stores lie on a square grid. Each of n applicants lives anywhere on it, and ranks
// 10 to 40 openings at the nine nearest stores. Managers rank nine in ten of those who applied, by
// a shared merit and by taste.
pub fn chain(edit rng: random.Rng, n: Size) -> Rankings {
  require n % store_size == 0, n >= 9 * store_size

  store_count = n / store_size
  width = store_count.isqrt()
  var applicants = List.filled(n, List<Opening>()), managers = List.filled(n, List<Applicant>())
  for a, edit list in applicants {
    home = rng.below(store_count)
    length = rng.between(10, 40)
    while list.size < length {
      store = (home + rng.between(-1, 1) * width + rng.between(-1, 1)).floor_mod(store_count)
      list.push_unique(Opening(store * store_size + rng.below(store_size)))
    }

    for opening in list {
      if rng.chance(0.9) { managers[Int(opening)].push(Applicant(a)) }
    }
  }

  merits = List.filled_by(n, _ => rng.float())
  for edit list in managers { rank_by(edit list, a => rng.float() - merits[Int(a)]) }
  Rankings { applicants, managers }
}

// Complete lists in random orders.
pub fn shuffled(edit rng: random.Rng, applicant_count: Size, opening_count: Size) -> Rankings {
  var applicants = List.filled(applicant_count, List.filled_by(opening_count, o => Opening(o)))
  var managers = List.filled(opening_count, List.filled_by(applicant_count, a => Applicant(a)))
  for edit list in applicants { rng.shuffle(edit list) }
  for edit list in managers { rng.shuffle(edit list) }
  Rankings { applicants, managers }
}

// Each of n applicants lists a few of n openings, whose managers rank just those who applied.
pub fn short_lists(edit rng: random.Rng, n: Size, length: Size) -> Rankings {
  Rankings { ..warehouses(edit rng, n, n, length), given_seats: none }
}

// The same, but with `opening_count` openings that share n seats evenly.
pub fn warehouses(edit rng: random.Rng, n: Size, opening_count: Size, length: Size) -> Rankings {
  require length <= opening_count

  var applicants = List.filled(n, List<Opening>())
  var managers = List.filled(opening_count, List<Applicant>())
  for a, edit list in applicants {
    while list.size < length { list.push_unique(Opening(rng.below(opening_count))) }
    for opening in list { managers[Int(opening)].push(Applicant(a)) }
  }

  for edit list in managers { rng.shuffle(edit list) }
  Rankings {
    applicants,
    managers,
    given_seats: List<Size>.filled(opening_count, n / opening_count),
  }
}

// Each of n applicants lists all the openings at their own store, whose managers list them all.
pub fn stores(
  edit rng: random.Rng,
  n: Size,
  store_count: Size,
  seats: Size,
  store_of: fn(Int) -> Int,
) -> Rankings {
  var applicants = List.filled(n, List<Opening>())
  var managers = List.filled(store_count * seats, List<Applicant>())
  for a, edit list in applicants {
    first = store_of(a) * seats
    for o in first..first + seats {
      list.push(Opening(o))
      managers[o].push(Applicant(a))
    }

    rng.shuffle(edit list)
  }

  for edit list in managers { rng.shuffle(edit list) }
  Rankings { applicants, managers }
}

// Shares ids among four stores by the usual multiplicative hash.
pub fn hashed_store(id: Int) -> Int { Int((u32(id) *% 2_654_435_769) >> 30) }

// Separate circles of people that can each swap once, which makes 2^count plans. Applicant a starts
// in opening a, and the swap moves them to the next opening of their circle.
pub fn circles(count: Size, size: Size) -> Rankings {
  Rankings {
    applicants: List.filled_by(count * size, a => [Opening(a), Opening(around(a, 1, size))]),
    managers: List.filled_by(count * size, o => [
      Applicant(around(o, size - 1, size)),
      Applicant(o),
    ]),
  }
}

fn around(member: Int, steps: Int, size: Int) -> Int {
  member / size * size + (member + steps) % size
}

// Applicant 0 swaps with each of the others in turn, so each rotation needs the one before it.
pub fn ladder(n: Size) -> Rankings {
  require n >= 2

  var applicants: List<List<Opening>> = [List.filled_by(n, o => Opening(o))]
  var managers: List<List<Applicant>> = [[1, 0]]
  for rung in 1..n {
    applicants.push([Opening(rung), Opening(rung - 1)])
    managers.push([0, Applicant(rung)])
    if rung + 1 < n { managers[rung].insert(0, Applicant(rung + 1)) }
  }

  Rankings { applicants, managers }
}

// Two openings with `size` seats each. The first `size` applicants start in opening 0, and the rest
// in opening 1, but each manager would rather have everyone whom the other starts with.
pub fn two_teams(size: Size) -> Rankings {
  everyone = List.filled_by(2 * size, a => Applicant(a))
  Rankings {
    applicants: List.filled_by(2 * size, a => [Opening(a / size), Opening(1 - a / size)]),
    managers: [everyone[size..] + everyone[..size], everyone],
    given_seats: [size, size],
  }
}

// Rankings that are small enough for their plans to be listed. Purely random ones seldom have more
// than two plans, so most of these are a richer shape that has been disturbed.
pub fn small(seed: Int) -> Rankings {
  var rng = random.new(seed)
  var rankings = match rng.below(8) {
    0 => shuffled(edit rng, rng.below(7), rng.below(7))
    1 | 2 => opposed(edit rng, rng.between(5, 7), rng.between(5, 7))
    3 | 4 => opposed(edit rng, 7, 7)
    5 => tangled(4)
    else => tangled(8)
  }

  if rng.chance(0.3) { rankings.add_applicant(edit rng) }
  if rng.chance(0.3) { rankings.add_opening(edit rng) }
  rate = rng.float() * 0.6
  for edit list in rankings.applicants { disturb(edit rng, edit list, rate) }
  for edit list in rankings.managers { disturb(edit rng, edit list, rate) }
  rankings
}

// Rankings with up to a few hundred on each side. They're one or more markets side by side, which
// a few people then join together.
pub fn medium(seed: Int) -> Rankings {
  var rng = random.new(seed)
  var rankings = Rankings { applicants: [], managers: [] }
  for _ in 0..if rng.chance(0.5) { 1 } else { rng.between(2, 6) } {
    n = rng.between(2, 50)
    rankings.add_market(match rng.below(8) {
      0 => shuffled(edit rng, n, n + rng.between(-1, 1))
      1 => opposed(edit rng, n, n + rng.between(-1, 1))
      2 | 3 => opposed(edit rng, n, n, taste: rng.float())
      4 => tangled(16)
      5 => short_lists(edit rng, n, rng.between(1, min(n, 12)))
      6 => circles(n, rng.between(2, 4))
      else => small(rng.below(1 << 30))
    })
  }

  for _ in 0..rng.below(10) { rankings.add_pair(edit rng) }
  rate = rng.float() * 0.3
  for edit list in rankings.applicants { disturb(edit rng, edit list, rate) }
  for edit list in rankings.managers { disturb(edit rng, edit list, rate) }
  if rng.chance(0.5) { rankings.renumbered(edit rng) } else { rankings }
}

// Like `small`, but with about as many seats as applicants, in fewer openings.
pub fn small_with_seats(seed: Int) -> Rankings {
  var rng = random.new(seed)
  var rankings = match rng.below(8) {
    0 => shuffled(edit rng, rng.below(8), rng.below(5))
    1 => small(seed)
    else => opposed(edit rng, rng.between(8, 11), rng.between(2, 5))
  }

  rate = rng.float() * 0.4
  for edit list in rankings.applicants { disturb(edit rng, edit list, rate) }
  for edit list in rankings.managers { disturb(edit rng, edit list, rate) }
  rankings.deal_seats(edit rng)
  rankings
}

// Deals out a seat for each applicant, and may then change a few counts.
pub fn Rankings.deal_seats(edit self, edit rng: random.Rng) {
  if @managers.is_empty() { return }
  var seats = List<Size>.filled(@managers.size, 0)
  for turn in 0..@applicants.size {
    seats[if rng.chance(0.9) { turn % seats.size } else { rng.below(seats.size) }] += 1
  }

  while rng.chance(0.3) {
    edit count = seats[rng.below(seats.size)]
    count = [0, max(count - 1, 0), count + 1, 1 << 40][rng.below(4)]
  }

  @given_seats = seats
}

// Adds another market's people, with new numbers.
pub fn Rankings.add_market(edit self, other: Rankings) {
  (first_applicant, first_opening) = (@applicants.size, @managers.size)
  for list in other.applicants {
    @applicants.push(list.map(o => Opening(first_opening + Int(o))))
  }

  for list in other.managers {
    @managers.push(list.map(a => Applicant(first_applicant + Int(a))))
  }
}

// Returns the same market, with both sides numbered in a random order.
pub fn Rankings.renumbered(self, edit rng: random.Rng) -> Rankings {
  var applicant_ids = List.filled_by(@applicants.size, a => Applicant(a))
  var opening_ids = List.filled_by(@managers.size, o => Opening(o))
  rng.shuffle(edit applicant_ids)
  rng.shuffle(edit opening_ids)
  var moved = copy self
  for a, list in @applicants {
    moved.applicants[Int(applicant_ids[a])] = list.map(o => opening_ids[Int(o)])
  }

  for o, list in @managers {
    moved.managers[Int(opening_ids[o])] = list.map(a => applicant_ids[Int(a)])
  }

  moved
}

// Has some applicant and some manager list each other, if they don't yet.
pub fn Rankings.add_pair(edit self, edit rng: random.Rng) {
  if @applicants.is_empty() or @managers.is_empty() { return }
  (a, o) = (rng.below(@applicants.size), rng.below(@managers.size))
  if not @applicants[a].has(Opening(o)) {
    insert_anywhere(edit rng, edit @applicants[a], Opening(o))
  }

  if not @managers[o].has(Applicant(a)) {
    insert_anywhere(edit rng, edit @managers[o], Applicant(a))
  }
}

// Adds an unknown or repeated id to some list.
pub fn Rankings.spoil(edit self, edit rng: random.Rng) {
  (applicant_count, opening_count) = (@applicants.size, @managers.size)
  if applicant_count > 0 and rng.chance(0.5) {
    edit list = @applicants[rng.below(applicant_count)]
    spoil_list(edit rng, edit list, Opening(unknown_id(edit rng, opening_count)))
  } else if opening_count > 0 {
    edit list = @managers[rng.below(opening_count)]
    spoil_list(edit rng, edit list, Applicant(unknown_id(edit rng, applicant_count)))
  }
}

fn unknown_id(edit rng: random.Rng, count: Int) -> Int {
  [count, count.round_up(1 << 16), 0x8000_0000, 0xffff_ffff][rng.below(4)]
}

fn spoil_list<T: Plain>(edit rng: random.Rng, edit list: List<T>, unknown: T) {
  id = if rng.chance(0.6) { rng.choice(list) else unknown } else { unknown }
  insert_anywhere(edit rng, edit list, id)
}

fn insert_anywhere<T: Plain>(edit rng: random.Rng, edit list: List<T>, item: T) {
  list.insert(rng.between(0, list.size), item)
}

// Adds an applicant with one choice. They may never be hired, and still rule plans out.
fn Rankings.add_applicant(edit self, edit rng: random.Rng) {
  if @managers.is_empty() { return }
  opening = rng.below(@managers.size)
  @managers[opening].insert(rng.between(0, @managers[opening].size), Applicant(@applicants.size))
  @applicants.push([Opening(opening)])
}

// Adds an opening with one candidate. It may never be filled, and still rule plans out.
fn Rankings.add_opening(edit self, edit rng: random.Rng) {
  if @applicants.is_empty() { return }
  applicant = rng.below(@applicants.size)
  @applicants[applicant].insert(
    rng.between(0, @applicants[applicant].size),
    Opening(@managers.size),
  )
  @managers.push([Applicant(applicant)])
}

// Swaps or drops a few entries.
fn disturb<T: Plain>(edit rng: random.Rng, edit list: List<T>, rate: F64) {
  while not list.is_empty() and rng.chance(rate) {
    at = rng.below(list.size)
    if at > 0 and rng.chance(0.6) { list.swap(at - 1, at) } else { _ = list.remove(at) }
  }
}

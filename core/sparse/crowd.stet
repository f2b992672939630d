// Applicants who go down their lists side by side. One step takes several loads from memory, each
// of which needs the last, so each load is started for the whole crowd before any is waited for.
//
// A step gives everyone two turns. The first is `aim` and `end_turn`. After `start_asking`, the
// second is `ask` and `move_on`. Then `regroup` lets in those who were admitted meanwhile.
import ../ids { Applicant, Opening }
import ./ranks { Ranks }

const capacity = 96

// How many members ahead a manager's list starts to load.
const lead = 20

// `at` is a place on the applicant's list. The caller can use `tag` for anything.
pub data Seeker { applicant: Applicant, at: u32, tag: u32 = 0 }

type Member { seeker: Seeker, ranking: [Opening] }

pub type Crowd {
  pub readonly applicants: [List<Opening>],
  ranks: read Ranks,
  arriving: List<Seeker> = [],

  // The first `kept` have had their turn and stayed, and those from `turn` on are waiting for it.
  members: List<Member> = [],
  kept: Size = 0,
  turn: Size = 0,
}
  claim @kept <= @turn <= @members.size
  claim every member in @members {
    @applicants.get(Int(member.seeker.applicant)) is some(own) and own == member.ranking
  }
  claim every method { @applicants == old @applicants }

pub spec fn Crowd.has(self, seeker: Seeker) -> Bool {
  opaque
  @arriving.has(seeker)
    or any at, member in @members { member.seeker == seeker and not (@kept <= at < @turn) }
}

pub spec fn Crowd.current(self) -> Seeker? {
  claim if result is some(seeker) { @has(seeker) }

  @members.get(@turn)?.seeker
}

pub fn Crowd.new(applicants: [List<Opening>], ranks: read Ranks) -> Crowd {
  claim result.applicants == applicants and every seeker: Seeker { not result.has(seeker) }

  Crowd { applicants, ranks }
}

pub fn Crowd.has_room(self) -> Bool { @members.size + @arriving.size < capacity }

pub fn Crowd.is_empty(self) -> Bool {
  claim if result {
    every seeker: Seeker { not @has(seeker) }
  }

  @members.is_empty() and @arriving.is_empty()
}

pub inline fn Crowd.admit(edit self, seeker: Seeker) {
  claim @current() == (old self).current()
  claim @has(seeker)
    and every other: Seeker { other == seeker or @has(other) == (old self).has(other) }

  @applicants.prefetch(Int(seeker.applicant))
  @arriving.push(seeker)
}

// Returns whose turn it is, or none if everyone has had theirs.
pub inline fn Crowd.next_up(self) -> Seeker? {
  claim result == @current()

  @members.get(@turn)?.seeker
}

// Returns their next opening, or none if they're at the end of their list.
pub inline fn Crowd.aim(self) -> u32? {
  claim @current() is some(seeker) and result == choice_of(@applicants, seeker)

  member = @members[@turn]
  u32(try member.ranking.get(member.seeker.at))
}

pub spec fn choice_of(applicants: [List<Opening>], seeker: Seeker) -> u32? {
  opening = applicants.get(Int(seeker.applicant))?.get(seeker.at) else return none
  u32(opening)
}

pub inline fn Crowd.end_turn(edit self, stays: Bool) {
  claim every other: Seeker {
    if stays or other != (old self).current() { @has(other) == (old self).has(other) }
  }

  @members[@kept] = @members[@turn]
  @kept += Int(stays)
  @turn += 1
}

pub inline fn Crowd.start_asking(edit self) {
  proved require @current() is none
  claim every seeker: Seeker { @has(seeker) == (old self).has(seeker) }

  @close_ranks()
  for index in 0..min(lead, @members.size) { @prefetch_rank(index) }
  for index in @members.size..@arriving.size { @prefetch_arrival(index) }
}

// Returns the opening that they aimed at. Their rank there is now quick to look up.
pub inline fn Crowd.ask(self) -> u32 {
  claim @current() is some(seeker) and result == choice_of(@applicants, seeker)

  @prefetch_rank(@turn + lead)
  @prefetch_arrival(@turn)
  @members[@turn].opening()
}

// Ends a turn. If they stay, it's to try the opening after this one.
pub inline fn Crowd.move_on(edit self, stays: Bool) {
  claim (old self).current() is some(seeker) and seeker.at < u32.max_value() and {
    moved = Seeker { ..seeker, at: u32(seeker.at + 1) }
    (not stays or @has(moved)) and every other: Seeker {
      other == seeker or (stays and other == moved) or @has(other) == (old self).has(other)
    }
  }

  var member = @members[@turn]
  member.seeker.at += 1
  member.ranking.prefetch(Int(member.seeker.at) + 1)
  @members[@kept] = member
  @kept += Int(stays)
  @turn += 1
}

pub inline fn Crowd.regroup(edit self) {
  proved require @current() is none
  claim every seeker: Seeker { @has(seeker) == (old self).has(seeker) }

  @close_ranks()
  spec before = @members
  for at, seeker in @arriving {
    invariant @members.size == before.size + at and @members[..before.size] == before

    @members.push(Member { seeker, ranking: @applicants[Int(seeker.applicant)] })
  }

  @arriving.clear()
}

inline fn Crowd.close_ranks(edit self) {
  proved require @current() is none
  claim @turn == 0 and every seeker: Seeker { @has(seeker) == (old self).has(seeker) }

  @members.truncate(@kept)
  (@kept, @turn) = (0, 0)
}

inline fn Member.opening(self) -> u32 { u32(@ranking[@seeker.at]) }

inline fn Crowd.prefetch_rank(self, index: Size) {
  member = @members.get(index) else return
  @ranks.prefetch(member.opening(), member.seeker.applicant)
}

inline fn Crowd.prefetch_arrival(self, index: Size) {
  seeker = @arriving.get(index) else return
  @applicants[Int(seeker.applicant)].prefetch(seeker.at)
}

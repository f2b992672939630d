// Applicants who go down their lists side by side. One step takes several loads from memory, each
// of which needs the last, so each load is started for the whole crowd before any is waited for.
import ../ids { Applicant, Opening }
import ./ranks { Ranks }

const capacity = 96

// How many members ahead a manager's list starts to load.
const lead = 20

// `opening` is the one at `at` on the applicant's list. The caller can use `tag` for anything.
pub data Seeker { applicant: Applicant, at: u32, tag: u32 = 0, opening: u32 = 0 }

type Member { seeker: Seeker, ranking: [Opening] }

pub type Crowd {
  applicants: [List<Opening>],
  ranks: read Ranks,
  arriving: List<Seeker> = [],
  members: List<Member> = [],
}

pub fn Crowd.new(applicants: [List<Opening>], ranks: read Ranks) -> Crowd {
  Crowd { applicants, ranks }
}

pub fn Crowd.has_room(self) -> Bool { @members.size + @arriving.size < capacity }

pub fn Crowd.is_empty(self) -> Bool { @members.is_empty() and @arriving.is_empty() }

pub inline fn Crowd.admit(edit self, seeker: Seeker) {
  @applicants.prefetch(Int(seeker.applicant))
  @arriving.push(seeker)
}

// Turns everyone to their next opening. They leave if there's none, or if `stays` returns false.
pub inline fn Crowd.aim(edit self, stays: fn(Seeker) -> Bool) {
  var kept: Size = 0
  for index in 0..@members.size {
    var member = @members[index]
    member.seeker.opening = u32(member.ranking.get(member.seeker.at) else continue)
    if not stays(member.seeker) { continue }
    @ranks.managers.prefetch(member.seeker.opening)
    @members[kept] = member
    kept += 1
  }

  @members.truncate(kept)
}

// Calls `goes_on` for each of them, once their rank at that opening is quick to look up. They leave
// if it returns false.
pub inline fn Crowd.ask(edit self, goes_on: fn(Seeker) -> Bool) {
  for index in 0..min(lead, @members.size) { @prefetch_rank(index) }
  for index in @members.size..@arriving.size { @prefetch_arrival(index) }
  var kept: Size = 0
  for index in 0..@members.size {
    @prefetch_rank(index + lead)
    @prefetch_arrival(index)
    var member = @members[index]
    is_kept = goes_on(member.seeker)
    member.seeker.at += 1
    member.ranking.prefetch(Int(member.seeker.at) + 1)
    @members[kept] = member
    kept += Int(is_kept)
  }

  @members.truncate(kept)
  for seeker in @arriving {
    @members.push(Member { seeker, ranking: @applicants[Int(seeker.applicant)] })
  }

  @arriving.clear()
}

inline fn Crowd.prefetch_rank(self, index: Size) {
  seeker = (@members.get(index) else return).seeker
  @ranks.prefetch(seeker.opening, seeker.applicant)
}

inline fn Crowd.prefetch_arrival(self, index: Size) {
  seeker = @arriving.get(index) else return
  @applicants[Int(seeker.applicant)].prefetch(seeker.at)
}

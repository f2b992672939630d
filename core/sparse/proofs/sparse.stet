// What's known while the shortlists are made.
part of sparse

spec fn is_origin_of(
  source: Origin,
  applicants: [List<Opening>],
  ranks: Ranks,
  hires: [Hire],
  openings: Numbering,
) -> Bool {
  source.rankings == Rankings { applicants, managers: ranks.managers }
    and source.start == holders_of(hires)
    and source.openings == openings.all()
    and source.is_sound()
    and are_stable(source.rankings, hires)
}

// Whether each is the hire of the applicant with its number, or is blank.
spec fn are_movers(source: Origin, movers: [Hire]) -> Bool {
  every at, mover in movers {
    mover.applicant == nobody
      or (source.applicants.get(at) == Int(mover.applicant)
        and has_none_open(source.rankings, source.start, mover.applicant, mover.at + 1))
  }
}

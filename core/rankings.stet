// What can be wrong with the rankings.
import ./ids { Applicant, Opening }

// Ids, ranks and positions are packed into 32 bits, and the largest value stands for "none".
pub const max_count = 0xffff_fffe

// The first id in each case says whose ranking is at fault.
pub type RankingError =
  | unknown_opening(Applicant, Opening)
  | repeated_opening(Applicant, Opening)
  | unknown_applicant(Opening, Applicant)
  | repeated_applicant(Opening, Applicant)
  | too_large

RankingError is Shown {
  fn text(self) -> Text {
    match self {
      :unknown_opening(owner, id) => "applicant {owner} ranks opening {id}, which doesn't exist"
      :repeated_opening(owner, id) => "applicant {owner} ranks opening {id} twice"
      :unknown_applicant(owner, id) => "opening {owner} ranks applicant {id}, who doesn't exist"
      :repeated_applicant(owner, id) => "opening {owner} ranks applicant {id} twice"
      :too_large => "one side has more than {max_count} rankings, or entries in them"
    }
  }
}

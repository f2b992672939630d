# Notes

## Open questions
- Can an opening take several people? The spec speaks of pairings, so each opening takes one. A store with three seats lists three openings.
- Can a ranking have ties? We assume not. With ties, the stable plans don't form the graph of rotations that the spec asks for.
- Which plan should be returned when several honor the placements? We return the applicants' favorite, unless the caller asks for the managers'.
- Are two plans equal if they have the same placements, but come from rankings with different numbers of applicants or openings? We assume not, so adding an applicant who isn't hired makes `==` false. To ask whether any hire changed, compare `placements()`.
- Does any caller keep the plans, or one plan, in a `const`? We assume that one might. If not, plans could share pages by `Frozen`, and a large chain's requests would take under half the time.
- Does `prerequisites` have to list edges that its others imply? We assume that callers may rely on them. They're over half of the memory that's kept for an opposed fair.

## Rules that must always hold
1. In a plan that I'm given, no applicant and manager would both rather have each other.
2. Nobody is given two openings, and no opening is given to two people.
3. Nobody is paired with a choice that they left off their list.
4. The plan that I'm given has every placement that I asked for.
5. My placements are refused only when no stable plan contains them all.
6. The people who could fill my opening are exactly those who fill it in some stable plan.
7. I never wait for the plans to be listed, however many there are.

## Other rules
- Someone who lists a choice that doesn't list them back is never paired with it, and that isn't an error.
- Asking for the same placement twice is the same as asking once.
- A placement with an unknown id is refused as never stable, and `could_fill` is false for it. Anywhere else, asking about an unknown id is the caller's bug, and panics as an index would.
- If several things are wrong with a request, the refusal names its first placement that's never stable, or else one conflict, with its two placements in the order they were asked for.
- If several things are wrong with the rankings, the error names the first in the managers' lists, or else the first in the applicants'. Being too large comes before either.
- Ids are packed into 32 bits, so a side with more than 2^32 - 2 lists, or entries in them, is refused as too large.

# Notes

## Open questions
There are none.

## Rules that must always hold
1. In a plan that I'm given, no applicant and manager would both rather have each other. A manager would rather have an applicant on their list if the opening has an empty seat, or holds someone whom they rank lower.
2. Nobody is given two openings, and no opening is given more people than it has seats.
3. Nobody is paired with a choice that they left off their list.
4. The plan that I'm given has every placement that I asked for.
5. My placements are refused only when no stable plan contains them all. Whether they're refused, and why, depends on the placements, and not on the question or on any openings that I name.
6. The people who could fill my opening are exactly those who have a seat there in some stable plan.
7. An opening's sure hires, and the season's early offers, are exactly those who have their seat in every stable plan with my placements.
8. Each opening that I name gets just the hires that it would get if every manager were favored, given the same placements.
9. The graph holds each stable plan once, and no other plan.
10. I never wait for the plans to be listed, however many there are. Building and keeping them takes time and memory about in proportion to the rankings, however many seats there are.
11. The package never stops my program from being proved and released, whichever of its requests I use, and even if I keep the plans, or one plan, in a `const`.

## Other rules
- A rotation's `prerequisites` may leave out those that the others imply.
- Without seats too, each of a rotation's `moves` takes the opening that the next mover leaves.
- An opening with no seats hires nobody and upsets no plan, though its list is still checked.
- It isn't an error to list a choice that doesn't list you back.
- Asking for the same placement twice is the same as asking once.
- A request with more people than seats has no refusal of its own. It's refused as never stable or as a conflict, like any other.
- A placement with an unknown id is refused as never stable, and `could_fill` is false for it. Anywhere else, asking about an unknown id is the caller's bug, and panics as an index would.
- If several things are wrong with the rankings, being too large comes first, then not having one count of seats for each opening, then the first fault in the managers' lists, and then the first in the applicants'.

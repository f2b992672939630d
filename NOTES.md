# Notes

## Open questions
There are none.

## Rules that must always hold
1. In a plan that I'm given, no applicant and manager would both rather have each other. A manager would rather have an applicant on their list if the opening has an empty seat, or holds someone whom they rank lower.
2. Nobody is given two openings, and no opening is given more people than it has seats.
3. No seat stays empty while someone on its manager's list would rather have it.
4. Nobody is paired with a choice that they left off their list.
5. The plan that I'm given has every placement that I asked for.
6. My placements are refused only when no stable plan contains them all.
7. The people who could fill my opening are exactly those who have a seat there in some stable plan.
8. Someone who I'm told is sure of a seat has it in every stable plan with my placements, and nobody who has is left out.
9. The graph holds each stable plan once, and no other plan.
10. I never wait for the plans to be listed, however many there are. Building and keeping them takes time and memory about in proportion to the rankings, however many seats there are.
11. Each opening that I name gets just the hires that it would get if every manager were favored, given the same placements.
12. Naming openings never changes whether my placements are refused, or why.
13. The package never stops my program from being proved and released, whichever of its requests I use.
14. The season's early offers are exactly the sure hires of all its openings, given the same placements.

## Other rules
- Rankings have no ties.
- If several plans honor the placements, the applicants' favorite is returned, unless the caller asks for the managers'. There each opening's first hire, its second, and so on, are each ranked at least as high as in any other.
- If the caller names openings to favor, the plan is the applicants' favorite of the stable plans that have the placements and meet rule 11. The order of the names doesn't matter, and nor do repeats.
- An opening that isn't named changes its hires just when no stable plan that has the placements, and favors the named openings, lets it keep them. There's no limit on how many change.
- Early offers come in order of applicant, and are refused for the same reason as a plan with those placements.
- A plan without seats can be a key of a Set or a Map. Plans with seats are a kind of their own, and only plans of the same kind can be compared.
- A caller may keep the plans, or one plan, in a `const`.
- A rotation's `prerequisites` may leave out those that the others imply.
- A rotation's `moves` name only people who change opening, and each takes the opening that the next one leaves.
- Two plans are equal just when they have the same placements and the same numbers of applicants and openings. Their seats and their managers' orders don't count.
- An opening with no seats hires nobody and upsets no plan, though its list is still checked.
- Someone who lists a choice that doesn't list them back is never paired with it, and that isn't an error.
- Asking for the same placement twice is the same as asking once.
- A placement with an unknown id is refused as never stable, and `could_fill` is false for it. Anywhere else, asking about an unknown id is the caller's bug, and panics as an index would. That includes naming an unknown opening to favor, even with placements that would be refused.
- If several things are wrong with a request, the refusal names its first placement that's never stable, or else one conflict, with its two placements in the order they were asked for. That includes a request with more people than seats.
- If several things are wrong with the rankings, being too large comes first, then not having one count of seats for each opening, then the first fault in the managers' lists, and then the first in the applicants'.
- Ids are packed into 32 bits, so a side with more than 2^32 - 2 lists, or entries in them, is refused as too large. Seats don't count toward that.

# Notes

## Open questions
- May today's plans stop being keys of a Set or a Map? A plan with seats keeps its managers' order, which `==` has to ignore, and Stet doesn't let such a type be a key. We assume that today's programs may rely on that, so seats have types of their own: `SeatedPlans` and `SeatedPlan`. The price is that `==` can't compare a `Plan` with a `SeatedPlan`. If the answer is yes, `StablePlans.new` could take the seats. Its `candidates_with` would then return a list and not a slice, since the answer is no longer a run of the candidates.

## Rules that must always hold
1. In a plan that I'm given, no applicant and manager would both rather have each other. A manager would rather have an applicant on their list if the opening has an empty seat, or holds someone whom they rank lower.
2. Nobody is given two openings, and no opening is given more people than it has seats.
3. No seat stays empty while someone on its manager's list would rather have it.
4. Nobody is paired with a choice that they left off their list.
5. The plan that I'm given has every placement that I asked for.
6. My placements are refused only when no stable plan contains them all.
7. The people who could fill my opening are exactly those who have a seat there in some stable plan.
8. Someone who I'm told is sure of a seat has it in every stable plan with my placements, and nobody who has is left out.
9. The graph holds each stable plan once, and no other plan.
10. I never wait for the plans to be listed, however many there are. Building and keeping them takes time and memory about in proportion to the rankings, however many seats there are.

## Other rules
- Rankings have no ties.
- If several plans honor the placements, the applicants' favorite is returned, unless the caller asks for the managers'. There each opening's first hire, its second, and so on, are each ranked at least as high as in any other.
- A caller may keep the plans, or one plan, in a `const`.
- A rotation's `prerequisites` may leave out those that the others imply.
- A rotation's `moves` name only people who change opening, and each takes the opening that the next one leaves.
- Two plans are equal just when they have the same placements and the same numbers of applicants and openings. Their seats and their managers' orders don't count.
- An opening with no seats hires nobody and upsets no plan, though its list is still checked.
- Someone who lists a choice that doesn't list them back is never paired with it, and that isn't an error.
- Asking for the same placement twice is the same as asking once.
- A placement with an unknown id is refused as never stable, and `could_fill` is false for it. Anywhere else, asking about an unknown id is the caller's bug, and panics as an index would.
- If several things are wrong with a request, the refusal names its first placement that's never stable, or else one conflict, with its two placements in the order they were asked for. That includes a request with more people than seats.
- If several things are wrong with the rankings, being too large comes first, then not having one count of seats for each opening, then the first fault in the managers' lists, and then the first in the applicants'.
- Ids are packed into 32 bits, so a side with more than 2^32 - 2 lists, or entries in them, is refused as too large. Seats don't count toward that.

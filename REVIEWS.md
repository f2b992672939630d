# Reviews

## 2027-01-08, at ebd15f0

**No bug found.**

### For the owner to decide
**Naming one store can cost applicants nearly as much as favoring every manager.** This is the open question in NOTES.md. The ticket says that the other openings keep their hires, and wants to favor one store "without making the whole chain's applicants pay for it". The program changes other openings whenever stability needs it to, and the plan doesn't say that it has. No stable plan changes fewer, so it isn't a bug, but it's the usual case and not a corner.

Each store was named alone, with no placements, in two seasons of 100,000 seats from tests/samples.stet, drawn in this order from `random.new(1)`:

| Season | Worse off if all managers are favored | Stores that gain by being named | Of those, how many change other stores | Worse off when one of them is named |
|-|-:|-:|-:|-|
| `chain(edit rng, 100_000)`, where people apply near home, and a store is 20 openings | 406 | 352 of 5,000 | 334 | 3 at the median, 9 at most |
| `warehouses(edit rng, 100_000, 1000, 20)`, where they apply anywhere, and a store is one opening | 44,850 | All 1,000 | 1,000 | 44,415 at the median, 44,838 at most |

Naming a whole town doesn't prevent it, even if nobody moves between towns. Let applicants rank [0, 2, 1], [1, 0], [2, 3] and [3, 2], and managers rank [1, 0], [0, 1], [3, 0, 2] and [2, 3]. Naming 0 and 1 puts applicants [1, 0, 3, 2] in openings 0 to 3, where the ticket's words give [1, 0, 2, 3]. That plan is unstable, because applicant 0 and manager 2 would rather have each other. So applicants 2 and 3 lose their first choices too.

Is that acceptable? Today a caller only finds out by comparing the plan with `plan_with`'s.

### What was tried
- **Against a new brute-force model:** 70,000 requests in 5,800 small markets, with seats and without. They compared `plan_favoring`, `candidates_with`, `sure_hires` and refusals, and had repeated names, repeated placements and unknown ids.
- **For panics, and for the two kinds of plans disagreeing:** 20,000 medium markets, 20 large ones joined from hundreds of those, empty sides, and sizes on each side of 8, 256, 2^15 and 2^16. With seats, the counts ran from 0 to 2^56.
- **For time:** ladders, one great circle, separate towns and a line of displacements at a million a side, and cyclic, unanimous, lopsided and tangled lists. Each was also run with its sides swapped, and renumbered. The slowest `new` took 3.1 s, for 9 million entries a side, and no request took over 0.5 s.
- **From another program, by `stet add`:** README.md's three examples, both kinds of plans in a `const` at 100,000 a side, 2,000 large plans as keys, `==` on plans with different seats, and the panic on an unknown opening when the placements would be refused.
- **Which fault is named** when large rankings have several, for short lists, full lists and seats.

Not tried: rankings near the limit of 2^32 - 2 entries, and how much memory is used.

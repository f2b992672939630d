# Reviews

## 2027-01-08, second review, at c8bae49

**One bug, which stops callers from shipping.** No wrong answer was found.

### Bug: a program that adds the package and uses `StablePlans` can't be released
**Input.** Make a program with `stet new app tool`, and empty its src/ and test/. Add this package as README.md says, with `stet add DIR store/hiring`. Save README.md's first example as src/main.stet, or just this, and run `stet release`:

```stet
import store/hiring { StablePlans }

fn main() {
  plans = StablePlans.new(applicants: [[0]], managers: [[0]])
  Console.print("{plans.candidates(0)}")
}
```

**The right answer** is a release in out/main. SPEC.md asks for "a package that other programs import", and `stet release` is how a program ships.

**What it did,** with stet 20270105-b000e3838. It built nothing, and exited with 1:

```
deps/store.hiring/core/dense/rank_table.stet:23: not proved: its proof doesn't get past `find_shortlists`, and Stet can't say why.
  This may be a gap in Stet, so please report it, with the program. If it's a claim, `tested claim` can stand in.
…
release: FAILED: the claim at deps/store.hiring/core/dense/rank_table.stet:23 isn't proved.
```

- It failed for every caller of `StablePlans` that was tried, including README.md's second example and demo/main.stet. The example with seats, which only uses `SeatedPlans`, is released.
- The caller's `stet prove` fails on the same claim. `--fresh`, `--thorough` and a passing `stet prove deps` don't help. `stet check` and `stet build` pass, and the built program is right.
- Nothing shows it from inside this project. Here `stet release --no-tests` passes for the package, the demo and README.md's first example.
- The program above is released with the package as it was at a1be254, and fails with it at 4823f9f and 67e832e.

### For the owner to decide
**Asking about every opening is slow once many placements are fixed.** Each call of `sure_hires` or `candidates_with` goes through all the placements again, and README.md's times for a question don't say so. In `chain(edit rng, 100_000)`, with 50,000 of the starting plan's placements, asking `sure_hires` for all 100,000 openings took 23 s, or 148 s with one seat each. With 50 placements it took 23 ms and 106 ms. Each call is quick, so it isn't counted as a bug. But that loop is the plain way to find everyone who can be sent an offer, and comparing the two sides' `plan_with` found as many people in 3 ms. Should there be a call for it, or a line in README.md?

### What was tried
- **Rankings built from a chosen graph,** so that every answer is known: 32,640 requests on grids, trees, layers, stars and random graphs of up to 300,000 rotations, with one seat or three, in order and renumbered. They checked both sides' plans, `plan_favoring`, `candidates_with`, `sure_hires` and refusals. No `plan_favoring` took over 0.13 s.
- **The graph as a caller reads it:** walking `prerequisites` and `moves` for `tangled(16)` gives the known 195,472 plans, with seats and without, and they make as many keys.
- **Memory:** nine shapes, at up to 99 million entries. `new` peaked at no more than about 35 bytes for each entry and list, however large the rankings or the counts of seats. README.md's three figures for what's kept are right. 12,000 large builds in one process, two thirds of them refused, didn't leak.
- **The limits:** 2^32 - 2 entries in the applicants' lists are accepted without seats, and one more is refused as too large, with seats too. Managers' lists that are a quarter full work at 65,534 and 65,535 a side.
- **Several callers at once,** by `parallel.map`, `cores.map` and `tasks.map`, with their own plans or shared ones. Also `new` in a canceled task, and after others were stopped midway by a limit on time or memory.
- **Other builds:** 2,014 markets give the same answers on one core, on several, and as JavaScript and Wasm.
- **Unknown ids** panic in a plan's readers, `moves`, `prerequisites`, `candidates_with` and `sure_hires`.

Not tried: near 2^32 - 2 entries in the managers' lists, which needs more memory than there was.

## 2027-01-08, at ebd15f0

**No bug found.**

### For the owner to decide
**Naming one store can cost applicants nearly as much as favoring every manager.** This is the open question in NOTES.md. The ticket says that the other openings keep their hires, and wants to favor one store "without making the whole chain's applicants pay for it". The program changes other openings whenever stability needs it to, and the plan doesn't say that it has. No stable plan changes fewer, so it isn't a bug, but it's the usual case and not a corner.

Each store was named alone, with no placements, in two seasons of 100,000 seats from tests/samples.stet, drawn in this order from `random.new(1)`:

| Season | Worse off if all managers are favored | Stores that gain by being named | Of those, how many change other stores | Worse off when one of them is named |
|-|-:|-:|-:|-|
| `chain(edit rng, 100_000)`, where people apply near home, and a store is 20 openings | 406 | 352 of 5,000 | 334 | 3 at the median, 9 at most |
| `warehouses(edit rng, 100_000, 1000, 20)`, where they apply anywhere, and a store is one opening | 44,850 | All 1,000 | 1,000 | 44,415 at the median, 44,838 at most |

Naming a whole town doesn't prevent it, even if nobody moves between towns. Let applicants rank [0, 2, 1], [1, 0], [2, 3] and [3, 2], and managers rank [1, 0], [0, 1], [3, 0, 2] and [2, 3]. Naming 0 and 1 puts applicants [1, 0, 3, 2] in openings 0 to 3, where the ticket's words give [1, 0, 2, 3]. That plan is unstable, because applicant 0 and manager 2 would rather have each other. So applicants 2 and 3 lose their first choices too.

Is that acceptable? Today a caller only finds out by comparing the plan with `plan_with`'s.

### What was tried
- **Against a new brute-force model:** 70,000 requests in 5,800 small markets, with seats and without. They compared `plan_favoring`, `candidates_with`, `sure_hires` and refusals, and had repeated names, repeated placements and unknown ids.
- **For panics, and for the two kinds of plans disagreeing:** 20,000 medium markets, 20 large ones joined from hundreds of those, empty sides, and sizes on each side of 8, 256, 2^15 and 2^16. With seats, the counts ran from 0 to 2^56.
- **For time:** ladders, one great circle, separate towns and a line of displacements at a million a side, and cyclic, unanimous, lopsided and tangled lists. Each was also run with its sides swapped, and renumbered. The slowest `new` took 3.1 s, for 9 million entries a side, and no request took over 0.5 s.
- **From another program, by `stet add`:** README.md's three examples, both kinds of plans in a `const` at 100,000 a side, 2,000 large plans as keys, `==` on plans with different seats, and the panic on an unknown opening when the placements would be refused.
- **Which fault is named** when large rankings have several, for short lists, full lists and seats.

Not tried: rankings near the limit of 2^32 - 2 entries, and how much memory is used.

# hiring

A Stet package that holds every stable pairing of applicants and openings, and answers questions about them without listing them.

A plan is *stable* when no applicant and manager would both rather have each other. There can be exponentially many. The package keeps one starting plan and a packed graph of *rotations*, the circular swaps that lead from plan to plan. Its size is at worst proportional to the rankings.

## Using it

Add this folder to your program with `stet add DIR store/hiring`.

```stet
import store/hiring { Placement, StablePlans }

fn main() {
  // Both sides are numbered from 0, and each list has its owner's favorite first.
  plans = StablePlans.new(
    applicants: [[0, 1, 2], [1, 2, 0], [2, 0, 1]],  // The openings that each applicant would take.
    managers: [[1, 2, 0], [2, 0, 1], [0, 1, 2]],  // The applicants that each manager would hire.
  )

  Console.print("{plans.candidates(0)}")  // [1, 2, 0]

  plan = plans.plan_with([Placement { applicant: 2, opening: 0 }])
  for placement in plan.placements() { Console.print("{placement}") }
  // applicant 0 in opening 1
  // applicant 1 in opening 2
  // applicant 2 in opening 0
}
```

Each opening takes one person, and rankings have no ties. Lists may be short or empty, and the sides may differ in size. demo/main.stet is a longer example, with names and refusals: `stet build demo/main.stet -o tmp/demo && tmp/demo`.

| Call | What it returns |
|-|-|
| `StablePlans.new(applicants, managers)` | All the stable plans, in time linear in the rankings. It fails with a `RankingError` if a list has an unknown or repeated id. |
| `candidates(opening)` | Everyone who fills the opening in some stable plan, with the manager's favorite first, in constant time. |
| `could_fill(applicant, opening)` | Whether some stable plan has that placement, by one binary search. |
| `plan_with(placements, favor)` | The stable plan with those placements that's best for `:applicants` (the default) or `:managers`. Read it with `opening_of`, `applicant_in` or `placements`. |
| `candidates_with(opening, placements)` | Who could still fill the opening, given those placements. |
| `starting_plan`, `rotation_count()`, `moves(rotation)`, `prerequisites(rotation)` | The graph itself. |

If no stable plan has all the placements, `plan_with` and `candidates_with` fail with a `Refusal`. That names one that is `:never_stable`, or two that `:conflict`.

## Speed

These are from one core. To repeat them, run `stet build test/large.stet -o tmp/large && tmp/large 8`.

| Rankings | People on each side | Rotations | `new` | `could_fill` | `plan_with`, 3 placements |
|-|-:|-:|-:|-:|-:|
| Random lists of 10 | 1,000,000 | 0 | 1.5 s | 30 ns | 25 ms |
| Separate swaps (2^500,000 plans) | 1,000,000 | 500,000 | 0.15 s | 10 ns | 10 ms |
| Full random lists | 4,096 | 416 | 0.5 s | 20 ns | 0.15 ms |
| Full lists, with the sides opposed | 4,096 | 185,250 | 2.5 s | 700 ns | 20 to 50 ms |
| Full lists, with the most rotations possible | 4,096 | 8,386,560 | 2 s | 500 ns | 20 to 60 ms |

## What's proved, checked and tested

**Proved,** for calls that return:
- A plan never gives an applicant two openings, or an opening two people. That rests on a check that runs on every hire, and would panic rather than return such a plan.
- The search for the starting plan leaves no applicant and manager who would both rather have each other, and only makes pairs that are in its table of choices. Building that table from the rankings, and copying the result into a plan, are only tested.
- A walk of the graph includes the rotations that it starts from, and everything that their edges lead to. That it includes no others, and that the edges are right, is only tested.

**Only tested:** that every returned plan is stable, has the requested placements and pairs nobody with a choice they left off; that placements are refused only when no stable plan has them all; that candidates are exact; and that the graph holds each stable plan once. These are compared with a plain search that lists every plan, on generated rankings of up to nine a side (tests/). test/large.stet checks the plans that are returned for large rankings.

## The code

hiring.stet is the interface. In core/, `market` merges the rankings, `proposals` finds the starting plan, `rotations` the graph's nodes and `precedence` its edges. Questions are answered from `holders` and `order`, and `rows` packs them all.

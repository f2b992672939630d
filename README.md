# hiring

A Stet package that holds every stable pairing of applicants and openings, and answers questions about them without listing them.

A plan is *stable* when no applicant and manager would both rather have each other. There can be exponentially many. The package keeps one starting plan and a packed graph of *rotations*, the circular swaps that lead from plan to plan. Its size is at worst proportional to the rankings.

## Using it

Add this folder to your program with `stet add DIR store/hiring`.

```stet
import store/hiring { Placement, StablePlans }

fn main() {
  // Both sides are numbered from 0, and each list has its owner's favorite first.
  plans = StablePlans.new(
    applicants: [[0, 1, 2], [1, 2, 0], [2, 0, 1]],  // The openings that each applicant would take.
    managers: [[1, 2, 0], [2, 0, 1], [0, 1, 2]],  // The applicants that each manager would hire.
  )

  Console.print("{plans.candidates(0)}")  // [1, 2, 0]

  plan = plans.plan_with([Placement { applicant: 2, opening: 0 }])
  for placement in plan.placements() { Console.print("{placement}") }
  // applicant 0 in opening 1
  // applicant 1 in opening 2
  // applicant 2 in opening 0
}
```

Each opening takes one person, and rankings have no ties. Lists may be short or empty, and the sides may differ in size. demo/main.stet is a longer example, with names and refusals: `stet build demo/main.stet -o tmp/demo && tmp/demo`.

| Call | What it returns |
|-|-|
| `StablePlans.new(applicants, managers)` | All the stable plans, in time about linear in the rankings, using every core if they're large. It fails with a `RankingError` if a list has an unknown or repeated id. |
| `candidates(opening)` | Everyone who fills the opening in some stable plan, with the manager's favorite first, in constant time. |
| `could_fill(applicant, opening)` | Whether some stable plan has that placement, by one lookup, or at worst a binary search. |
| `plan_with(placements, favor)` | The stable plan with those placements that's best for `:applicants` (the default) or `:managers`. Read it with `opening_of`, `applicant_in` or `placements`. |
| `candidates_with(opening, placements)` | Who could still fill the opening, given those placements. |
| `starting_plan`, `rotation_count()`, `moves(rotation)`, `prerequisites(rotation)` | The graph itself. |

If no stable plan has all the placements, `plan_with` and `candidates_with` fail with a `Refusal`. That names one that is `:never_stable`, or two that `:conflict`.

## Speed

bench/main.stet runs the three seasons of TICKET.md: `stet build bench/main.stet -o tmp/bench && tmp/bench 20`. A request there is five calls of `candidates_with` and one of `plan_with`. These times are from four shared cores, and vary by a third from run to run.

| Season | Rotations | `new` | A million `could_fill` | 500 requests | In all | On one core | Memory that's kept |
|-|-:|-:|-:|-:|-:|-:|-:|
| A chain, 500,000 a side | 629 | 78 ms | 5 ms | 37 ms | 123 ms | 310 ms | 10 MB |
| A fair, 3,000 a side | 306 | 15 ms | 2.5 ms | 3.5 ms | 21 ms | 45 ms | 2.4 MB |
| An opposed fair, 2,000 a side | 9,251 | 34 ms | 2 ms | 6 ms | 42 ms | 77 ms | 19 MB |

Requests are slower if many rotations are independent of each other and still have many prerequisites. With the most rotations that 4,096 a side can have, 8,386,560, `new` takes under 2 s and a plan up to about 120 ms. To time such shapes, build test/large.stet and pass it 8, or build bench/unusual.stet.

## What's proved, checked and tested

**Proved,** for calls that return:
- If the lists are mostly full, the search for the starting plan leaves no applicant and manager who would both rather have each other, going by its table of the managers' ranks. Filling that table, and copying the result into a plan, are only tested. So is the other search, which is used if managers list under a quarter of the applicants on average, or a side has over 65,534 people.
- A plan's `placements` lists exactly the hires that its `opening_of` gives, in order of applicant.

**Only tested:** that every returned plan is stable, gives no applicant two openings and no opening two people, has the requested placements and pairs nobody with a choice they left off; that placements are refused only when no stable plan has them all; that candidates are exact; that a walk of the graph misses no prerequisite; and that the graph holds each stable plan once.

These are compared with a search that lists every plan, on generated rankings of up to nine a side (tests/). Every kind of answer and error is also compared with the untuned package's (tests/plain/), on generated rankings, and on ones large enough to use every core (test/against_plain.stet). test/large.stet checks the plans that are returned for large rankings.

## The code

hiring.stet is the interface, and the rest is in core/.
- `dense/` or `sparse/` checks the rankings, finds the starting plan and leaves a `market` of the choices that still matter.
- `rotations` finds the graph's nodes, and `precedence` its edges, from each opening's `history`.
- Questions are answered from `holders`, from `order` and its `closures`, and from `checkpoints`, which are some of the plans.
- `rows`, `batched_rows`, `pages`, `bits`, `subset` and `numbering` pack them all, and `batches` shares out the work.

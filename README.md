# hiring

A Stet package that holds every stable pairing of applicants and openings, and answers questions about them without listing them.

A plan is *stable* when no applicant and manager would both rather have each other. There can be exponentially many. The package keeps one starting plan and a packed graph of *rotations*, the circular swaps that lead from plan to plan. Its size is at worst proportional to the rankings.

## Using it

Add this folder to your program with `stet add DIR store/hiring`.

```stet
import store/hiring { Placement, StablePlans }

fn main() {
  // Both sides are numbered from 0, and each list has its owner's favorite first.
  plans = StablePlans.new(
    applicants: [[0, 1, 2], [1, 2, 0], [2, 0, 1]],  // The openings that each applicant would take.
    managers: [[1, 2, 0], [2, 0, 1], [0, 1, 2]],  // The applicants that each manager would hire.
  )

  Console.print("{plans.candidates(0)}")  // [1, 2, 0]

  plan = plans.plan_with([Placement { applicant: 2, opening: 0 }])
  for placement in plan.placements() { Console.print("{placement}") }
  // applicant 0 in opening 1
  // applicant 1 in opening 2
  // applicant 2 in opening 0
}
```

Each opening takes one person, and rankings have no ties. Lists may be short or empty, and the sides may differ in size. demo/main.stet is a longer example, with names and refusals: `stet build demo/main.stet -o tmp/demo && tmp/demo`.

| Call | What it returns |
|-|-|
| `StablePlans.new(applicants, managers)` | All the stable plans, in time about linear in the rankings, using every core if they're large. It fails with a `RankingError` if a list has an unknown or repeated id. |
| `candidates(opening)` | Everyone who fills the opening in some stable plan, with the manager's favorite first, in constant time. |
| `could_fill(applicant, opening)` | Whether some stable plan has that placement, by one lookup, or at worst a binary search. |
| `plan_with(placements, favor)` | The stable plan with those placements that's best for `:applicants` (the default) or `:managers`. Read it with `opening_of`, `applicant_in` or `placements`. |
| `candidates_with(opening, placements)` | Who could still fill the opening, given those placements. |
| `starting_plan`, `rotation_count()`, `moves(rotation)`, `prerequisites(rotation)` | The graph itself. |

If no stable plan has all the placements, `plan_with` and `candidates_with` fail with a `Refusal`. That names one that is `:never_stable`, or two that `:conflict`.

## Speed

bench/main.stet runs three hiring seasons: `stet build bench/main.stet -o tmp/bench && tmp/bench 20`. A request there is five calls of `candidates_with` and one of `plan_with`. These times are from four shared cores, and vary by a third from run to run.

| Season | Rotations | `new` | A million `could_fill` | 500 requests | In all | On one core | Memory that's kept |
|-|-:|-:|-:|-:|-:|-:|-:|
| A chain, 500,000 a side | 629 | 78 ms | 5 ms | 37 ms | 123 ms | 310 ms | 10 MB |
| A fair, 3,000 a side | 306 | 15 ms | 2.5 ms | 3.5 ms | 21 ms | 45 ms | 2.4 MB |
| An opposed fair, 2,000 a side | 9,251 | 34 ms | 2 ms | 6 ms | 42 ms | 77 ms | 19 MB |

Requests are slower if many rotations are independent of each other and still have many prerequisites. With the most rotations that 4,096 a side can have, 8,386,560, `new` takes under 2 s and a plan up to about 120 ms. To time such shapes, build test/large.stet and pass it 8, or build bench/unusual.stet.

## What's proved, checked and tested

**Proved,** for all rankings, of the code that ships. The claims are in hiring.stet and core/plan.stet. They speak of the caller's own lists, in words that core/stability.stet defines.
- Every plan that's returned is stable, gives no applicant two openings and no opening two people, and pairs nobody with a choice that they left off.
- `plan_with` returns a plan with all the requested placements, and no other such stable plan is better for anyone on the favored side. No stable plan is better for any applicant than `starting_plan`.
- Placements are refused exactly when no stable plan has them all. The refusal names the first that no stable plan has, or else two that none has together, in the order that they were asked for.
- `candidates`, `candidates_with` and `could_fill` are exact, and both lists are in the manager's order.
- A plan's `opening_of`, `applicant_in` and `placements` all give the same hires, and `placements` is in order of applicant.
- The graph holds each stable plan once, and no other plan. To get one, choose rotations along with their `prerequisites`, and make their `moves` in order from `starting_plan`.
- `new` accepts rankings exactly when no list has an unknown or repeated id, and neither side has more than 2^32 - 2 lists or entries. Otherwise its error names a fault that they really have.

**Where the proofs stop.** They cover calls that return or fail. They don't show that a call ends, how long it takes, or that it doesn't panic.

**Checked at run time.** No finished plan or refusal is checked, but the proofs rely on guards, which would panic. Besides indexes and conversions, those are that a packed row or batch has the size it was given room for, that an id fits its table, and, when lists are short, that nobody proposes to an opening they hold and that each holder who may move has a number.

**Only tested:**
- That calls end without a panic, except on a question about an unknown id, and that there's no wait for the plans to be listed. test/large.stet asks about 2^62,500 of them.
- That a call takes about as long however people are numbered or placements are ordered. test/any_order.stet times some hard cases of each.
- The order of a rotation's `moves`, and that its `prerequisites` have no repeats.
- Which of several faults a `RankingError` names, the messages, and comparing plans with `==`.

The tests compare answers with three references:

| Reference | How it works | On what |
|-|-|-|
| tests/model.tests | It lists every plan. | Generated rankings of up to nine a side |
| tests/direct.stet | It answers each request from the rankings, with no rotations. | Plans and refusals, at up to 125,000 a side (test/against_direct.stet, test/large.stet) |
| tests/plain/ | It's the untuned package. | Every kind of answer and error, up to sizes that use every core (test/against_plain.stet) |

## The code

hiring.stet is the interface, and the rest is in core/. `stet doc FILE --code` prints a file without its proofs.
- `dense/` or `sparse/` checks the rankings, finds the starting plan and leaves a `market` of the choices that still matter.
- `rotations` finds the graph's nodes, and `precedence` its edges, from each opening's `history`.
- Questions are answered from `holders`, from `order` and its `closures`, and from `checkpoints`, which are some of the plans.
- `rows`, `batched_rows`, `pages`, `bits`, `subset` and `numbering` pack them all, and `batches` shares out the work.

Nothing in `stability`, `graph`, `theory/` or a `proofs/` folder is built, and nor is a `ProofOnly` value.
- `theory/` has the mathematics. Read `acceptance`, `opposition`, `rotation`, `course`, `lattice` and `requests` in that order. `origin` ties a market's numbers to the caller's ids.
- Each `proofs/` file has the invariants and lemmas of the module with its name.

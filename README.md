# hiring

A Stet package that holds every stable pairing of applicants and openings, and answers questions about them without listing them.

A plan is *stable* when no applicant and manager would both rather have each other. There can be exponentially many. The package keeps one starting plan and a packed graph of *rotations*, the circular swaps that lead from plan to plan. Its size is at worst proportional to the rankings.

## Using it

Add this folder to your program with `stet add DIR store/hiring`. Your first `stet prove` or `stet release` then takes a minute or two, since it proves the parts of the package that you rely on.

```stet
import store/hiring { Placement, StablePlans }

fn main() {
  // Both sides are numbered from 0, and each list has its owner's favorite first.
  plans = StablePlans.new(
    applicants: [[0, 1, 2], [1, 2, 0], [2, 0, 1]],  // The openings that each applicant would take.
    managers: [[1, 2, 0], [2, 0, 1], [0, 1, 2]],  // The applicants that each manager would hire.
  )

  Console.print("{plans.candidates(0)}")  // [1, 2, 0]

  plan = plans.plan_with([Placement { applicant: 2, opening: 0 }])
  for placement in plan.placements() { Console.print("{placement}") }
  // applicant 0 in opening 1
  // applicant 1 in opening 2
  // applicant 2 in opening 0
}
```

Here each opening takes one person, and [Seats](#seats) shows how to hire more. Rankings have no ties. Lists may be short or empty, and the sides may differ in size. demo/main.stet is a longer example, with names and refusals: `stet build demo/main.stet -o tmp/demo && tmp/demo`.

| Call | What it returns |
|-|-|
| `StablePlans.new(applicants, managers)` | All the stable plans, in time about linear in the rankings, using every core if they're large. It fails with a `RankingError` if a list has an unknown or repeated id. |
| `candidates(opening)` | Everyone who fills the opening in some stable plan, with the manager's favorite first, in constant time. |
| `could_fill(applicant, opening)` | Whether some stable plan has that placement, by one lookup, or at worst a binary search. |
| `plan_with(placements, favor)` | The stable plan with those placements that's best for `:applicants` (the default) or `:managers`. Read it with `opening_of`, `applicant_in` or `placements`. |
| `plan_favoring(openings, placements)` | The stable plan with those placements that [favors just those openings' managers](#favoring-some-managers). |
| `candidates_with(opening, placements)` | Who could still fill the opening, given those placements. |
| `sure_hires(opening, placements)` | Who has a seat there in every stable plan with those placements, and so can be sent an offer early. |
| `early_offers(placements)` | [Every opening's sure hires](#early-offers) at once, each with its opening, in order of applicant. |
| `starting_plan`, `rotation_count()`, `moves(rotation)`, `prerequisites(rotation)` | The graph itself. |

If no stable plan has all the placements, `plan_with`, `plan_favoring`, `candidates_with`, `sure_hires` and `early_offers` fail with a `Refusal`. That names one that is `:never_stable`, or two that `:conflict`.

### Early offers

To find everyone in the season who can be sent an offer, ask once for `early_offers`. They include the placements that you've fixed.

```stet
import store/hiring { Placement, StablePlans }

fn main() {
  plans = StablePlans.new(
    applicants: [[0, 1, 2], [1, 2, 0], [2, 0, 1], [3, 4], [4, 3]],
    managers: [[1, 2, 0], [2, 0, 1], [0, 1, 2], [4, 3], [3, 4]],
  )

  Console.print("{plans.early_offers([])}")  // []

  fixed = [Placement { applicant: 4, opening: 3 }]
  for offer in plans.early_offers(fixed) { Console.print("{offer}") }
  // applicant 3 in opening 4
  // applicant 4 in opening 3
}
```

**Each question about one opening, given placements, takes longer the more placements there are,** because `sure_hires` and `candidates_with` go through them all on every call. With 50,000 fixed, asking about each of 100,000 openings in turn takes from ten seconds to minutes, where `early_offers` takes milliseconds.

### Favoring some managers

To give one store or town the strongest team that it can have, name its openings. Each gets the hires that it has when all managers are favored, given the same placements.

```stet
import store/hiring { Placement, StablePlans }

fn main() {
  // Openings 0 to 2 are in one town, and 3 and 4 in another.
  plans = StablePlans.new(
    applicants: [[0, 1, 2], [1, 2, 0], [2, 0, 1], [3, 4], [4, 3]],
    managers: [[1, 2, 0], [2, 0, 1], [0, 1, 2], [4, 3], [3, 4]],
  )

  plan = plans.plan_favoring([3, 4], [])
  Console.print("{plan.placements().map(held => held.opening)}")  // [0, 1, 2, 4, 3]
  Console.print("{plan == plans.plan_with([Placement { applicant: 4, opening: 3 }])}")  // true

  // Opening 0 takes applicant 1 from opening 1, so the rest of its town has to change too.
  other = plans.plan_favoring([0], [])
  Console.print("{other.placements().map(held => held.opening)}")  // [2, 0, 1, 3, 4]
}
```

Any other opening keeps the hires that it has when applicants are favored, **unless no stable plan lets it.** It may lose a hire to a named opening, or have a manager who would rather have someone who has been displaced. Then as few openings change as can, and applicants do as well as they can.

The names may repeat, and come in any order. They never change a refusal, but an unknown one panics, whatever the placements.

### Seats

To hire several people from one ranking, use `SeatedPlans`, and give each opening's number of seats, from zero up.

```stet
import store/hiring { Placement, SeatedPlans }

fn main() {
  plans = SeatedPlans.new(
    applicants: [[0, 1], [0, 1], [1, 0], [1, 0], [0], [0, 1]],
    managers: [[2, 4, 3, 0, 1, 5], [0, 1, 2, 3, 5]],
    seats: [3, 2],  // A list that you build has to be a List<Size>.
  )

  Console.print("{plans.starting_plan.hires(0)}")  // [4, 0, 1]
  Console.print("{plans.candidates(0)}")  // [2, 4, 3, 0, 1]
  Console.print("{plans.sure_hires(0, [])}")  // [4]

  request = [Placement { applicant: 1, opening: 1 }]
  Console.print("{plans.plan_with(request).hires(0)}")  // [4, 3, 0]
  Console.print("{plans.sure_hires(0, request)}")  // [4, 3]
}
```

It has all the calls above, with these differences:
- Seats aren't numbered, and a request may place several people in one opening.
- `new` also fails, with a `SeatCountError`, unless there's one count for each opening.
- A plan is a `SeatedPlan`. Its `hires(opening)` has the manager's favorite first, and `applicant_in` is the first of those.
- Favoring `:managers` gives each opening its best first hire, its best second, and so on.
- Two plans are `==` if they have the same placements, and the same numbers of applicants and openings. Unlike a `Plan`, a `SeatedPlan` can't be a key, and the two types can't be compared. For either job, use `placements()`.

## Speed

bench/main.stet runs three hiring seasons: `stet build bench/main.stet -o tmp/bench && tmp/bench 20`. A request there is five calls of `candidates_with` and one of `plan_with`. These times are from four shared cores, and vary by a third from run to run.

| Season | Rotations | `new` | A million `could_fill` | 500 requests | In all | On one core | Memory that's kept |
|-|-:|-:|-:|-:|-:|-:|-:|
| A chain, 500,000 a side | 629 | 78 ms | 5 ms | 37 ms | 123 ms | 310 ms | 10 MB |
| A fair, 3,000 a side | 306 | 15 ms | 2.5 ms | 3.5 ms | 21 ms | 45 ms | 2.4 MB |
| An opposed fair, 2,000 a side | 9,251 | 34 ms | 2 ms | 6 ms | 42 ms | 77 ms | 19 MB |

Requests are slower if many rotations are independent of each other and still have many prerequisites. With the most rotations that 4,096 a side can have, 8,386,560, `new` takes under 2 s and a plan up to about 120 ms. To time such shapes, build test/large.stet and pass it 8, or build bench/unusual.stet.

`plan_favoring` takes about as long as two plans, one of which has a placement for each hire of a named opening. On the short lists of test/large_favoring.stet, with 200,000 a side, that's up to about 7 ms, or 20 ms with seats, whether one opening is named or all.

`early_offers` takes about as long as two plans and a list of placements. In test/large_offers.stet, with up to 200,000 a side and 100,000 placements, that's up to about 12 ms, or 20 ms with seats.

With seats, `new` takes time and memory in proportion to the rankings, however many seats there are. For 200,000 applicants who each rank 8 of 200 openings with 1,000 seats, it takes about 0.2 s, a question 0.1 ms and a plan 1.5 ms. A plan takes time in proportion to all the openings' candidates. test/large_seats.stet times that and two harder shapes. If every opening has one seat, `StablePlans` is several times faster.

## What's proved, checked and tested

**Proved,** for all rankings, with seats or without, of the code that ships. The claims are in single.stet, seated.stet, core/plan.stet and core/seats/plan.stet. They speak of the caller's own lists and seats, in words that core/stability.stet and core/seats/stability.stet define.
- Every plan that's returned is stable, gives no applicant two openings and no opening more people than seats, and pairs nobody with a choice that they left off. No seat stays empty while someone on its manager's list would rather have it.
- `plan_with` and `plan_favoring` return a plan with all the requested placements.
- No stable plan with those placements is better than `plan_with`'s for anyone on the favored side. For a manager with several seats, that goes for the first hire, the second, and so on. No stable plan is better for any applicant than `starting_plan`.
- `plan_favoring` gives each named opening just the hires that `plan_with` gives it for `:managers`. Of the stable plans that do so and have the placements, it returns the best for every applicant.
- An opening that isn't named keeps the hires that `plan_with` gives it for `:applicants`, if any of those plans lets it. **That puts no limit on how many change.** Where people apply all over the chain, naming one store can move nearly as many as favoring every manager.
- Placements are refused exactly when no stable plan has them all. The refusal names the first that no stable plan has, or else two that none has together, in the order that they were asked for. Naming openings never changes whether they're refused, or why.
- `candidates` lists just those who have a seat in the opening in some stable plan, and `could_fill` is true of just those. `candidates_with` lists those who have one in some stable plan with the placements, and `sure_hires` those who have one in every such plan. All three lists are in the manager's order.
- `early_offers` lists just the placements that every stable plan with the requested ones has, once each and in order of applicant. So they're exactly the sure hires of all the openings.
- A plan's `opening_of`, `applicant_in` and `placements` agree, and `placements` is in order of applicant. With seats, `hires` agrees too and is in the manager's order, and `applicant_in` is its first.
- Two `SeatedPlan`s are `==` just when they have the same placements and the same numbers of applicants and openings. For `Plan`s, that's only tested.
- The graph holds each stable plan once, and no other plan. To get one, choose rotations, along with all that their `prerequisites` lead to. Then make their `moves` from `starting_plan`, with the lowest-numbered rotation first. With seats, each move changes someone's opening, and takes the one that the next mover leaves.
- `new` accepts rankings exactly when no list has an unknown or repeated id, neither side has more than 2^32 - 2 lists or entries, and any seats have one count for each opening. Otherwise its error names a fault that they really have. With seats, being too large comes first, and the wrong number of counts next.

**Where the proofs stop.** They cover calls that return or fail. They don't show that a call ends, how long it takes, or that it doesn't panic.

**Checked at run time.** No finished plan or refusal is checked. But the proofs rely on checks along the way, such as that an index is in range, that a table has the size it was given room for, and that both placements of a conflict are found. If one failed, the call would panic, and not give a wrong answer.

**Only tested:**
- That calls end without a panic, except on a question about an unknown id, and that there's no wait for the plans to be listed. test/large.stet asks about 2^62,500 of them.
- That time doesn't grow with the number of seats. test/large_seats.stet limits it for up to 100,000 seats in an opening. Memory was only measured by hand.
- That `plan_favoring` is quick however many openings are named, and however often. test/large_favoring.stet limits its time.
- That `early_offers` is quick however many placements there are. test/large_offers.stet limits its time.
- That a program which adds the package can be proved and released. slow/callers.sh releases the examples above, the demo, a program that makes every request, and others with claims or constants of their own. It takes minutes, so the gate doesn't run it.
- That a call takes about as long however people are numbered or placements are ordered. test/any_order.stet times some hard cases of each.
- The order of a rotation's `moves` in `StablePlans`, and that `prerequisites` have no repeats.
- Which of several faults a `RankingError` names, the messages, and comparing `Plan`s or using them as keys.

The tests compare answers with four references:

| Reference | How it works | On what |
|-|-|-|
| tests/model.tests | It lists every plan. | Generated rankings of up to nine a side, or with seats up to 11 applicants |
| tests/direct.stet | It answers each request from the rankings, with no rotations. | Plans and refusals, at up to 125,000 a side (test/against_direct.stet, test/large.stet) |
| tests/plain/ | It's the untuned package. | Every kind of answer and error, up to sizes that use every core (test/against_plain.stet) |
| tests/numbered_seats.stet | It gives `StablePlans` an opening for each seat. | Plans, candidates and refusals with seats, at up to 600 applicants (test/large_seats.stet) |

## The code

hiring.stet and its parts single.stet, seated.stet and requests.stet are the interface, and the rest is in core/. `stet doc FILE --code` prints a file without its proofs.
- `dense/`, `sparse/` or `seats/` checks the rankings, finds the starting plan and leaves a `market` of the choices that still matter.
- `rotations` finds the graph's nodes, and `precedence` its edges, from each opening's `history`. With seats, they treat an opening's least favorite hire as its holder.
- Questions are answered from `holders`, from `order` and its `closures`, and from `checkpoints`, which are some of the plans. With seats, `seats/stays` and `seats/plan` take the place of `holders` and `checkpoints`.
- `rows`, `batched_rows`, `pages`, `bits`, `subset` and `numbering` pack them all, and `batches` shares out the work.

Nothing in either `stability`, `graph`, `theory/` or a `proofs/` folder is built, and nor is a `ProofOnly` value.
- `theory/` has the mathematics. Read `acceptance`, `headcounts`, `opposition`, `rotation`, `course`, `lattice` and `requests` in that order, and then `seating` and `seated_requests` for seats. `origin` ties a market's numbers to the caller's ids.
- Each `proofs/` file has the invariants and lemmas of the module with its name.

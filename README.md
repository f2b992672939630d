# hiring

This Stet package helps you to fill seasonal jobs. Applicants rank the openings that they would take, and each opening's manager ranks the applicants. A hiring plan is *stable* when no applicant and manager would both rather have each other than what the plan gives them, so nobody has a reason to make a deal on the side.

The same rankings can have far too many stable plans to list. The package holds them all in memory that's at worst proportional to the rankings, and quickly answers a manager's questions. It can say who could fill an opening, find a stable plan that puts chosen people in chosen openings, and tell you who can safely be sent an offer now.

Its plans, refusals and lists of people are proved to be right for all rankings. Its speed, and that it always answers without a panic, are only tested. [What's proved, and what's only tested](#whats-proved-and-whats-only-tested) gives the details.

## Finding a plan

Add this folder to your program with `stet add DIR store/hiring`. Your first `stet prove` or `stet release` then takes a minute or two, since it proves the parts of the package that you rely on.

Give the rankings to `StablePlans.new`, and then ask your questions. A *placement* is one applicant in one opening.

```stet
import store/hiring { Placement, StablePlans }

fn main() {
  // Both sides are numbered from 0, and each list has its owner's favorite first.
  plans = StablePlans.new(
    applicants: [[0, 1, 2], [1, 2, 0], [2, 0, 1]],  // The openings that each applicant would take.
    managers: [[1, 2, 0], [2, 0, 1], [0, 1, 2]],  // The applicants that each manager would hire.
  )

  Console.print("opening 0 could go to applicants {plans.candidates(0)}")
  // opening 0 could go to applicants [1, 2, 0]

  // Ask for a stable plan in which applicant 2 has opening 0.
  wanted = Placement { applicant: 2, opening: 0 }
  for placement in plans.plan_with([wanted]).placements() { Console.print("{placement}") }
  // applicant 0 in opening 1
  // applicant 1 in opening 2
  // applicant 2 in opening 0

  // If no stable plan has all your placements, the refusal says which are at fault.
  _ = plans.plan_with([wanted, Placement { applicant: 1, opening: 1 }]) catch refusal {
    Console.print("{refusal}")
    // no stable plan has both applicant 2 in opening 0 and applicant 1 in opening 1
  }
}
```

Here each opening takes one person, and [Seats](#seats) shows how to hire more. Rankings have no ties. Lists may be short or empty, and the sides may differ in size. demo/main.stet is a longer example, with people's names, which you can run with `stet run demo/main.stet`.

## What you can ask

| Call | What it does |
|-|-|
| `StablePlans.new(applicants, managers)` | It finds all the stable plans, or fails with a `RankingError` if a list has an unknown or repeated id. |
| `candidates(opening)` | It lists everyone who fills the opening in some stable plan, with the manager's favorite first. |
| `could_fill(applicant, opening)` | It says whether some stable plan has that placement. |
| `plan_with(placements, favor)` | It returns the stable plan with those placements that's best for `:applicants` (the default) or `:managers`. Read the plan with `opening_of`, `applicant_in` or `placements`. |
| `plan_favoring(openings, placements)` | It returns the stable plan with those placements that [favors just those openings' managers](#favoring-some-managers). |
| `candidates_with(opening, placements)` | It lists who could still fill the opening, given those placements. |
| `sure_hires(opening, placements)` | It lists who has the opening in every stable plan with those placements, and so can be sent an offer early. |
| `early_offers(placements)` | It lists [every opening's sure hires](#early-offers) at once, as placements in order of applicant. |

If no stable plan has all the placements, each call that takes them fails with the same `Refusal`. That names one that is `:never_stable`, or two that `:conflict`. Asking about an opening that doesn't exist panics, except in `could_fill` or in a placement.

You can also read how the plans are stored. `starting_plan` is the applicants' favorite, and every other is reached from it by *rotations*, which are circular swaps of openings. They form a graph, which `rotation_count()`, `moves(rotation)` and `prerequisites(rotation)` describe.

### Early offers

To find everyone in the season who can be sent an offer, ask once for `early_offers`. They include the placements that you've fixed.

```stet
import store/hiring { Placement, StablePlans }

fn main() {
  plans = StablePlans.new(
    applicants: [[0, 1, 2], [1, 2, 0], [2, 0, 1], [3, 4], [4, 3]],
    managers: [[1, 2, 0], [2, 0, 1], [0, 1, 2], [4, 3], [3, 4]],
  )

  Console.print("{plans.early_offers([]).size} offers are safe at first")
  // 0 offers are safe at first

  // Fixing applicant 4's opening settles applicant 3's too.
  fixed = [Placement { applicant: 4, opening: 3 }]
  for offer in plans.early_offers(fixed) { Console.print("{offer}") }
  // applicant 3 in opening 4
  // applicant 4 in opening 3
}
```

**Each question about one opening, given placements, takes longer the more placements there are,** because `sure_hires` and `candidates_with` go through them all on every call. With 50,000 fixed, asking about each of 100,000 openings in turn takes from ten seconds to minutes, where `early_offers` takes milliseconds.

### Favoring some managers

To give one store or town the strongest team that it can have, name its openings. Each gets the hires that it has when all managers are favored, given the same placements.

```stet
import store/hiring { Opening, StablePlans }

fn main() {
  // Openings 0 to 2 are in one town, and 3 and 4 in another.
  plans = StablePlans.new(
    applicants: [[0, 1, 2], [1, 2, 0], [2, 0, 1], [3, 4], [4, 3]],
    managers: [[1, 2, 0], [2, 0, 1], [0, 1, 2], [4, 3], [3, 4]],
  )

  // Naming an opening that doesn't exist would panic, so check the names first.
  town: List<Opening> = [3, 4]
  if town.any(opening => Int(opening) >= plans.opening_count) {
    Log.line("there's no such opening")
    return
  }

  // The first town's applicants keep their first choices, and the second's managers get theirs.
  for placement in plans.plan_favoring(town, []).placements() { Console.print("{placement}") }
  // applicant 0 in opening 0
  // applicant 1 in opening 1
  // applicant 2 in opening 2
  // applicant 3 in opening 4
  // applicant 4 in opening 3
}
```

Any other opening keeps the hires that it has when applicants are favored, **unless no stable plan lets it.** It may lose a hire to a named opening, or have a manager who would rather have someone who has been displaced. Then as few openings change as can, and applicants do as well as they can. In the example, naming just opening 0 would take applicant 1 from opening 1, and so change the whole of the first town.

The names may repeat, and come in any order. They never change a refusal, but an unknown one panics, whatever the placements. If your code doesn't check them first, Stet gives a slow-guard warning for the call, which then checks them itself.

### Seats

To hire several people from one ranking, use `SeatedPlans`, and give each opening's number of seats, from zero up.

```stet
import store/hiring { Placement, SeatedPlans }

fn main() {
  plans = SeatedPlans.new(
    applicants: [[0, 1], [0, 1], [1, 0], [1, 0], [0], [0, 1]],
    managers: [[2, 4, 3, 0, 1, 5], [0, 1, 2, 3, 5]],
    seats: [3, 2],  // A list that you build has to be a List<Size>.
  )

  // Each of these is a list of applicants for opening 0, with its manager's favorite first.
  Console.print("hired: {plans.starting_plan.hires(0)}")  // hired: [4, 0, 1]
  Console.print("possible: {plans.candidates(0)}")        // possible: [2, 4, 3, 0, 1]
  Console.print("sure: {plans.sure_hires(0, [])}")        // sure: [4]

  request = [Placement { applicant: 1, opening: 1 }]
  Console.print("now hired: {plans.plan_with(request).hires(0)}")  // now hired: [4, 3, 0]
  Console.print("now sure: {plans.sure_hires(0, request)}")        // now sure: [4, 3]
}
```

It has all the calls above, with these differences:
- Seats aren't numbered, and a request may place several people in one opening.
- `new` also fails, with a `SeatCountError`, unless there's one count for each opening.
- A plan is a `SeatedPlan`. Its `hires(opening)` has the manager's favorite first, and `applicant_in` is the first of those.
- Favoring `:managers` gives each opening its best first hire, its best second, and so on.
- Unlike a `Plan`, a `SeatedPlan` can't be a key of a Set or a Map, and the two types can't be compared. For either job, use `placements()`. Two plans of the same type are `==` just when they have the same placements, and the same numbers of applicants and openings.

## What's proved, and what's only tested

**These rules are proved** of the code that ships, for all rankings, with seats or without.
- Every plan that's returned is stable, gives no applicant two openings and no opening more people than seats, and pairs nobody with a choice that they left off. No seat stays empty while someone on its manager's list would rather have it.
- `plan_with` and `plan_favoring` return a plan with all the requested placements.
- No stable plan with those placements is better than `plan_with`'s for anyone on the favored side. For a manager with several seats, that goes for the first hire, the second, and so on. No stable plan is better for any applicant than `starting_plan`.
- `plan_favoring` gives each named opening just the hires that `plan_with` gives it for `:managers`. Of the stable plans that do so and have the placements, it returns the best for every applicant.
- An opening that isn't named keeps the hires that `plan_with` gives it for `:applicants`, if any of those plans lets it. **That puts no limit on how many change.** Where people apply all over the chain, naming one store can move nearly as many as favoring every manager.
- Placements are refused exactly when no stable plan has them all. The refusal names the first that no stable plan has, or else two that none has together, in the order that they were asked for. Naming openings never changes whether they're refused, or why.
- `candidates` lists just those who have a seat in the opening in some stable plan, and `could_fill` is true of just those. `candidates_with` lists those who have one in some stable plan with the placements, and `sure_hires` those who have one in every such plan. All three lists are in the manager's order.
- `early_offers` lists just the placements that every stable plan with the requested ones has, once each and in order of applicant. So they're exactly the sure hires of all the openings.
- A plan's `opening_of`, `applicant_in` and `placements` agree, and `placements` is in order of applicant. With seats, `hires` agrees too and is in the manager's order, and `applicant_in` is its first.
- Two `SeatedPlan`s are `==` just when they have the same placements and the same numbers of applicants and openings. For `Plan`s, that's only tested.
- The graph holds each stable plan once, and no other plan. To get one, choose rotations, along with all that their `prerequisites` lead to. Then make their `moves` from `starting_plan`, with the lowest-numbered rotation first. With seats, each move changes someone's opening, and takes the one that the next mover leaves.
- `new` accepts rankings exactly when no list has an unknown or repeated id, neither side has more than 2^32 - 2 lists or entries, and any seats have one count for each opening. Otherwise its error names a fault that they really have. With seats, being too large comes first, and the wrong number of counts next.

The claims are in single.stet, seated.stet, core/plan.stet and core/seats/plan.stet. They speak of your own lists and seats, in words that core/stability.stet and core/seats/stability.stet define.

**The proofs only cover calls that return or fail.** They don't show that a call ends, how long it takes, or that it doesn't panic.

**Some things are checked at run time.** No finished plan or refusal is checked. But the proofs rely on checks along the way, such as that an index is in range, that a table has the size it was given room for, and that both placements of a conflict are found. If one failed, the call would panic, and not give a wrong answer.

**These are only tested:**
- Calls end without a panic, except on a question about an unknown id, and never wait for the plans to be listed. test/large.stet asks about 2^62,500 of them.
- Time doesn't grow with the number of seats. test/large_seats.stet limits it for up to 100,000 seats in an opening. Memory was only measured by hand.
- `plan_favoring` is quick however many openings are named, and however often. test/large_favoring.stet limits its time.
- `early_offers` is quick however many placements there are. test/large_offers.stet limits its time.
- A call takes about as long however people are numbered or placements are ordered. test/any_order.stet times some hard cases of each.
- A program that adds the package can be proved and released. slow/callers.sh releases the examples above, the demo, a program that makes every request, and others with claims or constants of their own. It takes minutes, so the gate doesn't run it.
- If a request has several conflicts, `candidates_with` and `sure_hires` name the same one as `plan_with`.
- A rotation's `moves` in `StablePlans` are in the order of their circle, and its `prerequisites` have no repeats.
- A `RankingError` names the first of several faults, the messages read as they should, and `Plan`s can be compared and used as keys.

The tests compare the package's answers with four references.

| Reference | How it works | What is compared |
|-|-|-|
| tests/model.tests | It lists every plan. | Every question is asked of generated rankings, with up to nine a side, or with seats up to 11 applicants. |
| tests/direct.stet | It answers each request from the rankings, with no rotations. | test/against_direct.stet and test/large.stet compare plans and refusals without seats, at up to 125,000 a side. |
| tests/plain/ | It's an untuned `StablePlans`, with no sure hires, favoring of named openings or early offers. | test/against_plain.stet compares the graph, `candidates`, `could_fill`, `candidates_with`, `plan_with`, refusals and errors, up to sizes that use every core. |
| tests/numbered_seats.stet | It gives `StablePlans` an opening for each seat. | test/large_seats.stet compares plans, candidates and refusals with seats, at up to 600 applicants. |

## Speed

`StablePlans.new` takes time about in proportion to the rankings, and uses every core if they're large. `candidates` takes constant time, and `could_fill` takes one lookup, or at worst a binary search.

bench/main.stet runs three hiring seasons: `stet build bench/main.stet -o tmp/bench && tmp/bench 20`. A request there is five calls of `candidates_with` and one of `plan_with`. These times are from four shared cores, and vary by a third from run to run.

| Season | Rotations | `new` | A million `could_fill` | 500 requests | In all | On one core | Memory that's kept |
|-|-:|-:|-:|-:|-:|-:|-:|
| A chain, 500,000 a side | 629 | 78 ms | 5 ms | 37 ms | 123 ms | 310 ms | 10 MB |
| A fair, 3,000 a side | 306 | 15 ms | 2.5 ms | 3.5 ms | 21 ms | 45 ms | 2.4 MB |
| An opposed fair, 2,000 a side | 9,251 | 34 ms | 2 ms | 6 ms | 42 ms | 77 ms | 19 MB |

Requests are slower if many rotations are independent of each other and still have many prerequisites. With the most rotations that 4,096 a side can have, 8,386,560, `new` takes under 2 s and a plan up to about 120 ms. To time such shapes, build test/large.stet and pass it 8, or build bench/unusual.stet.

`plan_favoring` takes about as long as two plans, one of which has a placement for each hire of a named opening. On the short lists of test/large_favoring.stet, with 200,000 a side, that's up to about 7 ms, or 20 ms with seats, whether one opening is named or all.

`early_offers` takes about as long as two plans and a list of placements. In test/large_offers.stet, with up to 200,000 a side and 100,000 placements, that's up to about 12 ms, or 20 ms with seats.

With seats, `new` takes time and memory in proportion to the rankings, however many seats there are. For 200,000 applicants who each rank 8 of 200 openings with 1,000 seats, it takes about 0.2 s, a question 0.1 ms and a plan 1.5 ms. A plan takes time in proportion to all the openings' candidates. test/large_seats.stet times that and two harder shapes. If every opening has one seat, `StablePlans` is several times faster.

## The code

The interface is hiring.stet and its three parts. hiring.stet has the types that all callers share, single.stet has `StablePlans`, seated.stet has `SeatedPlans`, and requests.stet has what both do with a caller's placements. `stet doc FILE --code` prints a file without its proofs.

The rest of the package is in core/.
- `dense/`, `sparse/` or `seats/` checks the rankings, finds the starting plan and leaves a `market` of the choices that still matter.
- `rotations` finds the graph's nodes, and `precedence` its edges, from each opening's `history`. With seats, they treat an opening's least favorite hire as its holder.
- A placement's *stay* is the rotation that begins it and the one that ends it, and a *cut* is a set of rotations that makes one stable plan. A request's stays give the two cuts that its plans lie between.
- Questions are answered from `holders`, from `order` and its `closures`, and from `checkpoints`, which are some of the plans. With seats, `seats/stays` and `seats/plan` take the place of `holders` and `checkpoints`.
- `rows`, `batched_rows`, `pages`, `bits`, `subset` and `numbering` pack them all, and `batches` shares out the work.

Nothing in either `stability`, `graph`, `theory/` or a `proofs/` folder is built, and nor is a `ProofOnly` value.
- `theory/` has the mathematics. Read `acceptance`, `headcounts`, `opposition`, `rotation`, `course`, `lattice` and `requests` in that order, and then `seating` and `seated_requests` for seats. `origin` ties a market's numbers to the caller's ids.
- Each `proofs/` file has the invariants and lemmas of the module with its name. A lemma called `seated_x` is the twin of `x` for seats, and the top of proofs/seated.stet says how they differ.

The checks are in three folders, because they're run in three ways.
- `stet test` runs the .tests files, which are in tests/ or beside the code. tests/ also has the samples, references and helpers that the other checks share.
- `stet test --scripts` also runs each program in test/, which is the folder where Stet looks for scripts. They need a real clock, every core or a large input.
- You run slow/callers.sh by hand, after any change to the code or the proofs. Read RELEASABLE.md before you simplify code that mentions it.

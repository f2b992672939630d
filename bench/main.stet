// Times three hiring seasons, as an ordinary caller would use the package.
// The arguments are how many times to repeat each season, and optionally the name of just one.
import hiring { Applicant, Opening, Placement, Side, StablePlans }
import random
import ../tests/samples { Rankings }

// The last two only run by name. They show what happens on either side of `opposed`.
type Season = chain | fair | opposed | exactly_opposed | loosely_opposed

fn Season.rankings(self, edit rng: random.Rng) -> Rankings {
  match self {
    :chain => samples.chain(edit rng, 500_000)
    :fair => samples.shuffled(edit rng, 3000, 3000)
    :opposed => samples.opposed(edit rng, 2000, 2000, taste: 0.1)
    :exactly_opposed => samples.opposed(edit rng, 2000, 2000)
    :loosely_opposed => samples.opposed(edit rng, 2000, 2000, taste: 1.0)
  }
}

data Request { placements: List<Placement>, openings: List<Opening> }
data Questions { pairs: List<Placement>, requests: List<Request> }

data Times {
  build: Duration = 0s,
  candidates: Duration = 0s,
  could_fill: Duration = 0s,
  requests: Duration = 0s,
}

fn main() {
  args = Env.args()
  repeats = args.get(0)?.to_int() else 1
  var seasons: List<Season> = [:chain, :fair, :opposed]
  if args.get(1) is some(name) {
    seasons = [Season.from_name("{name}") else panic("no such season")]
  }

  for season in seasons { time_season(season, repeats) }
}

fn time_season(season: Season, repeats: Int) {
  var rng = random.new(1)
  rankings = season.rankings(edit rng)
  questions = draw_questions(edit rng, rankings)
  var times = Times {}, answers = Answers {}
  start = Clock.monotonic()
  for _ in 0..repeats { answers = run(rankings, questions, edit times) }
  total = Clock.monotonic() - start

  Console.print("{season.name}: {answers.refused} requests refused, digest {answers.digest}")
  Log.line(
    "  {total / repeats}: new {times.build / repeats}, candidates {times.candidates / repeats}, could_fill {times.could_fill / repeats}, requests {times.requests / repeats}"
  )
}

// Two builds of the package should print the same digest.
type Answers { digest: u64 = 0, refused: Int = 0 }

fn Answers.add(edit self, number: Int) { @digest = @digest *% 31 +% u64(number) }

fn Answers.add_list(edit self, applicants: [Applicant]) {
  @add(applicants.size)
  if applicants.first() is some(favorite) { @add(Int(favorite)) }
}

fn run(rankings: Rankings, questions: Questions, edit times: Times) -> Answers {
  var answers = Answers {}
  plans = timed(edit times.build, () => StablePlans.new(rankings.applicants, rankings.managers))
  timed(edit times.candidates, () => {
    for opening in 0..plans.opening_count { answers.add_list(plans.candidates(Opening(opening))) }
  })

  timed(edit times.could_fill, () => {
    answers.add(questions.pairs.count(pair => plans.could_fill(pair.applicant, pair.opening)))
  })

  timed(edit times.requests, () => {
    for turn, request in questions.requests {
      ask(plans, request, Side.all[turn % 2], edit answers)
    }
  })

  answers
}

fn timed<T: Owned, E>(edit total: Duration, work: fn() -> T fails E) -> T fails E {
  start = Clock.monotonic()
  value = work()
  total += Clock.monotonic() - start
  value
}

fn ask(plans: StablePlans, request: Request, favor: Side, edit answers: Answers) {
  for opening in request.openings {
    answers.add_list(plans.candidates_with(opening, request.placements) catch _ { continue })
  }

  plan = plans.plan_with(request.placements, favor) catch refusal {
    answers.refused += 1
    if refusal is :conflict(one, other) {
      answers.add_list([one.applicant])
      answers.add_list([other.applicant])
    }

    return
  }

  for opening in request.openings {
    if plan.applicant_in(opening) is some(hired) { answers.add(Int(hired)) }
  }
}

fn draw_questions(edit rng: random.Rng, rankings: Rankings) -> Questions {
  plans = StablePlans.new(rankings.applicants, rankings.managers)
  openings = List.filled_by(plans.opening_count, index => Opening(index))
  filled = openings.filter(opening => plans.candidates(opening).size > 0)
  contested = openings.filter(opening => plans.candidates(opening).size > 1)
  Questions {
    pairs: List.filled_by(1_000_000, _ => draw_pair(edit rng, rankings, filled)),
    requests: List.filled_by(500, _ => Request {
      placements: draw_placements(edit rng, plans, filled, contested),
      openings: List.filled_by(5, _ => draw_opening(edit rng, filled, contested)),
    }),
  }
}

fn pick<T: Plain>(edit rng: random.Rng, items: [T]) -> T { items[rng.below(items.size)] }

// A manager asks about someone on their own list.
fn draw_pair(edit rng: random.Rng, rankings: Rankings, filled: [Opening]) -> Placement {
  opening = pick(edit rng, filled)
  Placement { applicant: pick(edit rng, rankings.managers[Int(opening)]), opening }
}

// Half of the interest is in openings with several candidates, however few those are.
fn draw_opening(edit rng: random.Rng, filled: [Opening], contested: [Opening]) -> Opening {
  if rng.chance(0.5) { pick(edit rng, contested) } else { pick(edit rng, filled) }
}

fn draw_candidate(edit rng: random.Rng, plans: StablePlans, opening: Opening) -> Placement {
  Placement { applicant: pick(edit rng, plans.candidates(opening)), opening }
}

// Returns 1 to 50 placements from one stable plan. One time in five, one is from another plan, and
// is drawn again until it's refused.
fn draw_placements(
  edit rng: random.Rng,
  plans: StablePlans,
  filled: [Opening],
  contested: [Opening],
) -> List<Placement> {
  first = pick(edit rng, contested)
  var placements: List<Placement> = [draw_candidate(edit rng, plans, first)]
  plan = plans.plan_with(placements, pick(edit rng, Side.all))
  is_refused = rng.chance(0.2)
  for _ in 0..rng.below(if is_refused { 49 } else { 50 }) {
    opening = draw_opening(edit rng, filled, contested)
    applicant = plan.applicant_in(opening) else panic("every plan fills the same openings")
    placements.push(Placement { applicant, opening })
  }

  while is_refused {
    opening = pick(edit rng, contested)
    placements.push(draw_candidate(edit rng, plans, opening))
    _ = plans.candidates_with(opening, placements) catch _ { break }
    placements.pop()
  }

  rng.shuffle(edit placements)
  placements
}

// The least that a caller can ask of plans without seats.
import hiring { StablePlans }

fn main() {
  plans = StablePlans.new(applicants: [[0]], managers: [[0]])
  Console.print("{plans.candidates(0)}")  // [0]
}

import random

fn random_steps(seed: u8, count: Size) -> List<Step> {
  var rng = random.new(seed)
  List.filled_by(count, _ => u8(rng.below(4)))
}

test "steps read back, twice around" (steps: List<Step>) {
  word = Word.new(steps)
  for at in 0..2 * steps.size { expect word.step(at) == steps[at % steps.size] }
}

test "a retraced stretch ends at its first wrong step, in any machine word" (
  seed: u8,
  turns: Turns,
) {
  (lead, stretch) = (random_steps(seed, seed), random_steps(seed, 100))
  var steps = lead + stretch
  for step in reverse stretch { steps.push(u8((step + turns) % 4)) }
  expect Word.new(steps).retraced_size(lead.size, steps.size, turns, 100) == 100

  for wrong in [99, 64, 63, 32, 31, 5, 0] {
    steps[steps.size - 1 - wrong] = (steps[steps.size - 1 - wrong] + 1 + u8(wrong % 3)) % 4
    expect Word.new(steps).retraced_size(lead.size, steps.size, turns, 100) == wrong
    expect Word.new(steps).retraced_size(lead.size, steps.size, turns, 40) == min(wrong, 40)
  }
}

test "a reflected stretch ends at its first wrong step, in any machine word" (
  seed: u8,
  turns: Turns,
) {
  (lead, stretch) = (random_steps(seed, seed), random_steps(seed, 100))
  var steps = lead + stretch
  for step in stretch { steps.push(u8((4 - step + turns) % 4)) }

  for wrong in [99, 64, 63, 32, 31, 5, 0] {
    steps[lead.size + 100 + wrong] = (steps[lead.size + 100 + wrong] + 1 + u8(wrong % 3)) % 4
    expect Word.new(steps).is_reflected(lead.size, lead.size + 100, wrong, turns)
    expect not Word.new(steps).is_reflected(lead.size, lead.size + 100, wrong + 1, turns)
  }
}

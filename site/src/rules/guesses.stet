// Lets the coordinator's guess stand in for a rate, until the counts show the real one.
import ./amounts
import ./estimate { Estimate }
import ./stretches { Stretch }
import ./supplies { Guess }

// Forgotten stretches count too, so that a guess doesn't return when a shelf keeps running out.
pub fn shows_real_rate(all: [Stretch]) -> Bool {
  all.any(it => it.evidence == :measured and it.load > 0)
}

// Returns the estimate to go by, or none if there's neither a guess nor an open day to learn from.
pub fn estimate_with(guess: Guess?, all: [Stretch]) -> Estimate? {
  learned = estimate.of(all)
  hundredths = guess else return learned
  if shows_real_rate(all) { return learned }

  // Stretches that ran out give only the least that was needed, so they can raise it and no more.
  rate = hundredths * estimate.one_a_day / amounts.one
  if (learned?.rate else 0) > rate { return learned }
  Estimate { rate, measured_load: 0, is_guess: true }
}

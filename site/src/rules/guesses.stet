// Lets the coordinator's guess stand in for a rate, until the counts show the real one.
import ./amounts
import ./calendar
import ./estimate { Estimate }
import ./stretches { Stretch }
import ./supplies { Guess }

// A guess stands in until the measured stretches add up to this many open days.
pub const days_to_replace = 10

// Forgotten stretches count too, so that a guess doesn't return when a shelf keeps running out.
fn shows_real_rate(all: [Stretch]) -> Bool {
  measured = all.sum(it => if it.evidence == :measured { it.load } else { 0 })
  measured >= days_to_replace * calendar.ordinary_day
}

pub spec fn measured_load(all: [Stretch]) -> Int {
  all.filter(it => it.evidence == :measured).sum(it => it.load)
}

// Returns the estimate to go by, or none if there's neither a guess nor an open day to learn from.
pub fn estimate_with(guess: Guess?, all: [Stretch]) -> Estimate? {
  // With no guess, or once the counts have shown the real rate, it's just what the counts give.
  spec is_shown = measured_load(all) >= 1000
  claim if guess is none or is_shown { result == estimate.of(all) }

  // Until then it's the guess, unless the counts give more.
  spec least = estimate.of(all)?.rate else 0
  claim if guess is some(given) and not is_shown {
    result is some(it)
      and it.rate == max(given * 10_000, least)
      and it.is_guess == (given * 10_000 >= least)
      and (not it.is_guess or it.measured_load == 0)
  }

  // No guess passes for something learned, and nothing learned is called a guess.
  claim if result is some(it) {
    if it.is_guess { it.rate == (guess else -1) * 10_000 } else { estimate.of(all) == it }
  }

  learned = estimate.of(all)
  hundredths = guess else return learned
  if shows_real_rate(all) { return learned }

  // A few days may all be quiet ones, so until then the counts can raise it and no more.
  rate = hundredths * estimate.one_a_day / amounts.one
  if (learned?.rate else 0) > rate { return learned }
  Estimate { rate, measured_load: 0, is_guess: true }
}

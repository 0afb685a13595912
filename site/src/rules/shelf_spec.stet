// What a shelf's movements mean, for the claims in stretches.stet. None of this is built, and it
// shares no code with what it checks. Movements are in the order that they happened.
import ./stretches { Movement }

// `count` is more than `earlier[from]` was, plus all that's been delivered since. A confirmation
// settles whatever came before it.
pub spec fn rises_from(earlier: [Movement], from: Int, count: Movement) -> Bool {
  count.kind == :counted and is_bound(earlier, from) and count.amount > bound(earlier, from)
}

spec fn is_bound(movements: [Movement], from: Int) -> Bool {
  movements[from].kind != :delivered
    and every i in from + 1..movements.size { movements[i].kind != :confirmed }
}

spec fn bound(movements: [Movement], from: Int) -> Int {
  movements[from].amount
    + movements[from + 1..].sum(it => if it.kind == :delivered { it.amount } else { 0 })
}

// The most that could be on the shelf after these, or none if it has never been counted.
pub spec fn ceiling(movements: [Movement]) -> Int? {
  claim (result is none) == movements.all(it => it.kind == :delivered)
  claim (result else 0) >= 0

  last = try movements.last()
  before = ceiling(movements[..movements.size - 1])
  match last.kind {
    :delivered => (try before) + last.amount
    :confirmed => last.amount
    :counted => min(before else last.amount, last.amount)
  }
}

pub spec fn is_unexplained(earlier: [Movement], count: Movement) -> Bool {
  count.kind == :counted and ceiling(earlier) is some(most) and count.amount > most
}

// A count is unexplained just when it rises from some earlier count, however far back. So a fair
// count never is, and neither is a count of 0.
pub proof fn only_a_rise_is_unexplained(earlier: [Movement], count: Movement) {
  claim is_unexplained(earlier, count)
    == any from in 0..earlier.size { rises_from(earlier, from, count) }

  the_ceiling_is_the_least_bound(earlier)
}

proof fn the_ceiling_is_the_least_bound(movements: [Movement]) {
  claim every from in 0..movements.size {
    if is_bound(movements, from) {
      ceiling(movements) is some(most) and most <= bound(movements, from)
    }
  }

  claim if ceiling(movements) is some(most) {
    any from in 0..movements.size { is_bound(movements, from) and most == bound(movements, from) }
  }

  if movements.last() is some(last) {
    earlier = movements[..movements.size - 1]
    the_ceiling_is_the_least_bound(earlier)
    prove bound(movements, earlier.size) == last.amount
    prove is_bound(movements, earlier.size) == (last.kind != :delivered)
    prove every from in 0..earlier.size {
      is_bound(movements, from) == (is_bound(earlier, from) and last.kind != :confirmed)
        and bound(movements, from)
          == bound(earlier, from) + if last.kind == :delivered { last.amount } else { 0 }
    }
  }
}

pub spec fn unexplained(movements: [Movement]) -> [Movement] {
  last = movements.last() else return []
  earlier = movements[..movements.size - 1]
  if is_unexplained(earlier, last) { unexplained(earlier) + [last] } else { unexplained(earlier) }
}

pub spec fn explained(movements: [Movement]) -> [Movement] {
  last = movements.last() else return []
  earlier = movements[..movements.size - 1]
  if is_unexplained(earlier, last) { explained(earlier) } else { explained(earlier) + [last] }
}

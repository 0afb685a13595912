// What a shelf's movements mean, for the claims in stretches.stet. None of this is built, and it
// shares no code with what it checks. Movements are in the order that they happened.
import ./calendar { Calendar }
import ./days { Day }
import ./stretches { Evidence, Movement, Stretch }

// `count` is more than `earlier[from]` was, plus all that's been delivered since. A confirmation
// settles whatever came before it.
pub spec fn rises_from(earlier: [Movement], from: Int, count: Movement) -> Bool {
  count.kind == :counted and is_bound(earlier, from) and count.amount > bound(earlier, from)
}

spec fn is_bound(movements: [Movement], from: Int) -> Bool {
  movements[from].kind != :delivered
    and every i in from + 1..movements.size { movements[i].kind != :confirmed }
}

spec fn bound(movements: [Movement], from: Int) -> Int {
  movements[from].amount
    + movements[from + 1..].sum(it => if it.kind == :delivered { it.amount } else { 0 })
}

// The most that could be on the shelf after these, or none if it has never been counted.
pub spec fn ceiling(movements: [Movement]) -> Int? {
  claim (result is none) == movements.all(it => it.kind == :delivered)
  claim (result else 0) >= 0

  last = try movements.last()
  before = ceiling(movements[..movements.size - 1])
  match last.kind {
    :delivered => (try before) + last.amount
    :confirmed => last.amount
    :counted | :tick => min(before else last.amount, last.amount)
  }
}

pub spec fn is_queried(earlier: [Movement], count: Movement) -> Bool {
  count.kind == :counted and ceiling(earlier) is some(most) and count.amount > most
}

// A count is queried just when it rises from some earlier count, however far back. So a fair
// count never is, and neither is a count of 0.
pub proof fn only_a_rise_is_queried(earlier: [Movement], count: Movement) {
  claim is_queried(earlier, count)
    == any from in 0..earlier.size { rises_from(earlier, from, count) }

  the_ceiling_is_the_least_bound(earlier)
}

proof fn the_ceiling_is_the_least_bound(movements: [Movement]) {
  claim every from in 0..movements.size {
    if is_bound(movements, from) {
      ceiling(movements) is some(most) and most <= bound(movements, from)
    }
  }

  claim if ceiling(movements) is some(most) {
    any from in 0..movements.size { is_bound(movements, from) and most == bound(movements, from) }
  }

  if movements.last() is some(last) {
    earlier = movements[..movements.size - 1]
    the_ceiling_is_the_least_bound(earlier)
  }
}

pub spec fn queried(movements: [Movement]) -> [Movement] {
  last = movements.last() else return []
  earlier = movements[..movements.size - 1]
  if is_queried(earlier, last) { queried(earlier) + [last] } else { queried(earlier) }
}

pub spec fn trusted(movements: [Movement]) -> [Movement] {
  last = movements.last() else return []
  earlier = movements[..movements.size - 1]
  if is_queried(earlier, last) { trusted(earlier) } else { trusted(earlier) + [last] }
}

// A stretch, in a proof's numbers.
pub spec data Finding { from: Int, to: Int, used: Int, load: Int, evidence: Evidence }

pub spec fn as_finding(stretch: Stretch) -> Finding {
  Finding {
    from: stretch.from,
    to: stretch.to,
    used: stretch.used,
    load: stretch.load,
    evidence: stretch.evidence,
  }
}

// Each count that's trusted ends a stretch, apart from the first.
pub spec fn findings(movements: [Movement], studio: Calendar) -> [Finding] {
  last = movements.last() else return []
  earlier = movements[..movements.size - 1]
  if ends_a_stretch(earlier, last) {
    findings(earlier, studio) + [ended_by(earlier, last, studio)]
  } else {
    findings(earlier, studio)
  }
}

pub spec fn ends_a_stretch(earlier: [Movement], last: Movement) -> Bool {
  last.kind != :delivered and ceiling(earlier) is not none and not is_queried(earlier, last)
}

pub spec fn ended_by(earlier: [Movement], count: Movement, studio: Calendar) -> Finding {
  (begun, most) = (beginning(earlier), ceiling(earlier) else 0)
  load = studio.exact_load(begun.stocked_from, count.day)
  evidence = if count.amount > most {
    Evidence.stock_found
  } else if most == 0 {
    :held_nothing
  } else if count.amount == 0 {
    :ran_out
  } else if begun.has_query {
    :in_doubt
  } else {
    :measured
  }

  Finding { from: begun.day, to: count.day, used: max(0, most - count.amount), load, evidence }
}

// How the stretch that hasn't ended yet began. Its days of use start once there's stock to use.
pub spec data Beginning { day: Day, stocked_from: Day, has_query: Bool }

pub spec fn beginning(movements: [Movement]) -> Beginning {
  last = movements.last() else return Beginning { day: 0, stocked_from: 0, has_query: false }
  earlier = movements[..movements.size - 1]
  begun = beginning(earlier)
  if last.kind == :delivered {
    if ceiling(earlier) == 0 { Beginning { ..begun, stocked_from: last.day } } else { begun }
  } else if is_queried(earlier, last) {
    Beginning { ..begun, has_query: true }
  } else {
    Beginning { day: last.day, stocked_from: last.day, has_query: false }
  }
}

// Lemmas about which movements end a stretch, and what that stretch then goes by.
import ../../rules/calendar { Calendar }
import ../../rules/shelf_spec { beginning, ceiling, findings }
import ../../rules/stretches { Movement }
import ../terms { place_of }

pub proof fn later_movements_change_no_stretch(movements: [Movement], at: Size, studio: Calendar) {
  require at < movements.size and shelf_spec.ends_a_stretch(movements[..at], movements[at])

  spec place = place_of(movements, at, studio)
  claim place < findings(movements, studio).size
  claim findings(movements, studio)[place]
    == shelf_spec.ended_by(movements[..at], movements[at], studio)

  if at < movements.size - 1 {
    later_movements_change_no_stretch(movements[..movements.size - 1], at, studio)
  }
}

pub proof fn deliveries_end_no_stretch(movements: [Movement], goods: [Movement], studio: Calendar) {
  require every it in goods { it.kind == :delivered }
  claim findings(movements + goods, studio) == findings(movements, studio)

  if goods.size > 0 {
    deliveries_end_no_stretch(movements, goods[..goods.size - 1], studio)
  }
}

pub spec fn is_alike(one: Movement, other: Movement) -> Bool {
  one.day == other.day and one.kind == other.kind and one.amount == other.amount
}

// Neither the entries' ids nor the way that the movements were put in order reach the stretches.
pub proof fn only_figures_matter(one: [Movement], other: [Movement], studio: Calendar) {
  require one.size == other.size and every i, it in one { is_alike(it, other[i]) }
  claim ceiling(one) == ceiling(other) and beginning(one) == beginning(other)
  claim findings(one, studio) == findings(other, studio)

  if one.size > 0 {
    only_figures_matter(one[..one.size - 1], other[..one.size - 1], studio)
  }
}

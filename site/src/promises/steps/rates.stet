// Lemmas that compare the rates from two lists of stretches.
import ../../rules/estimate {
  Rate, best_excess, best_excess_with_days, fastest_pool, half_days, is_at_most, is_left_out,
  memory, one_a_day,
}
import ../../rules/guesses { measured_load }
import ../../rules/shelf_spec { as_finding }
import ../../rules/stretches { Stretch }
import ./last_day { counted_use, outweighs }

// Wherever it comes in a shelf's history, a stretch that ran out never lowers the estimate. Nor
// does any other that isn't measured.
pub proof fn an_empty_shelf_never_lowers_the_estimate(all: [Stretch], others: [Stretch], at: Size) {
  require at < all.size and all[at].evidence != :measured
  require others == all[..at] + all[at + 1..]
  claim (estimate.of(all)?.rate else 0) >= (estimate.of(others)?.rate else 0)

  (with_it, without_it) = (fastest_pool(all).rate(), fastest_pool(others).rate())
  if with_it < without_it {
    one_more_gives_no_less_excess(all, others, at, memory, with_it)
    a_faster_rate_leaves_no_more_excess(others, memory, with_it, without_it - 1)
  }
}

// A stretch that ran out is the least that was needed. Wherever it comes, the estimate is at least
// what it would be had that much, or any less, been counted in full over the same days.
pub proof fn an_empty_shelf_counts_for_at_least_its_use(
  all: [Stretch],
  others: [Stretch],
  at: Size,
) {
  require at < all.size and others.size == all.size
  require every i in 0..all.size { i == at or others[i] == all[i] }
  require all[at].evidence == :ran_out and others[at].evidence == :measured
  require others[at].used <= all[at].used and others[at].load == all[at].load
  claim (estimate.of(all)?.rate else 0) >= (estimate.of(others)?.rate else 0)

  (ran_out, in_full) = (fastest_pool(all).rate(), fastest_pool(others).rate())
  if ran_out < in_full {
    measuring_gives_no_more_excess(all, others, memory, ran_out)
    a_faster_rate_leaves_no_more_excess(others, memory, ran_out, in_full - 1)
  }
}

// Nor is it lower than it would be had that stretch been left out, as one with a query in it is.
pub proof fn an_empty_shelf_gives_no_less_than_a_doubt(
  all: [Stretch],
  others: [Stretch],
  at: Size,
) {
  require at < all.size and others.size == all.size
  require every i in 0..all.size { i == at or others[i] == all[i] }
  require all[at].evidence != :measured and is_left_out(others[at])
  claim (estimate.of(all)?.rate else 0) >= (estimate.of(others)?.rate else 0)

  (ran_out, left_out) = (fastest_pool(all).rate(), fastest_pool(others).rate())
  if ran_out < left_out {
    measuring_gives_no_more_excess(all, others, memory, ran_out)
    a_faster_rate_leaves_no_more_excess(others, memory, ran_out, left_out - 1)
  }
}

// Use that's moved to a later stretch of the last day, which has no open days, counts for no less.
proof fn a_heavier_last_day_lowers_no_estimate(all: [Stretch], others: [Stretch], at: Size) {
  require at < all.size and at <= others.size and all[..at] == others[..at]
  require outweighs(all[at..].map(as_finding), others[at..].map(as_finding))
  claim (estimate.of(all)?.rate else 0) >= (estimate.of(others)?.rate else 0)

  (heavier, lighter) = (fastest_pool(all).rate(), fastest_pool(others).rate())
  if heavier < lighter {
    shut_days_only_add(all, at + 1, heavier)
    shut_days_only_add(others, min(at + 1, others.size), heavier)
    prove is_at_most(best_excess_with_days(others, heavier), best_excess_with_days(all, heavier))
    a_faster_rate_leaves_no_more_excess(others, memory, heavier, lighter - 1)
  }
}

proof fn shut_days_only_add(all: [Stretch], count: Size, rate: Rate) {
  require count <= all.size and every i in count..all.size { all[i].load == 0 }

  spec used = all[count..].map(as_finding).sum(counted_use)
  claim match (best_excess_with_days(all, rate), best_excess_with_days(all[..count], rate)) {
    (some(with_them), some(without)) => with_them == without + used * one_a_day
    (none, none) => true
    else => false
  }

  if count < all.size { shut_days_only_add(all[..all.size - 1], count, rate) }
}

proof fn one_more_gives_no_less_excess(
  all: [Stretch],
  others: [Stretch],
  at: Size,
  room: Int,
  rate: Rate,
) {
  require at < all.size and all[at].evidence != :measured
  require others == all[..at] + all[at + 1..]
  claim best_excess(all, room, rate) >= best_excess(others, room, rate)
  claim room != memory
    or is_at_most(best_excess_with_days(others, rate), best_excess_with_days(all, rate))

  last = all.size - 1
  if at < last {
    one_more_gives_no_less_excess(all[..last], others[..last - 1], at, room, rate)
    one_more_gives_no_less_excess(
      all[..last],
      others[..last - 1],
      at,
      room - half_days(all[last]),
      rate,
    )
  }
}

proof fn measuring_gives_no_more_excess(all: [Stretch], others: [Stretch], room: Int, rate: Rate) {
  require others.size == all.size
  require every i in 0..all.size {
    others[i] == all[i]
      or (all[i].evidence != :measured and is_left_out(others[i]))
      or (all[i].evidence == :ran_out
        and others[i].evidence == :measured
        and others[i].used <= all[i].used
        and others[i].load == all[i].load)
  }

  claim best_excess(all, room, rate) >= best_excess(others, room, rate)
  claim room != memory
    or is_at_most(best_excess_with_days(others, rate), best_excess_with_days(all, rate))

  if all.last() is some(newest) {
    last = all.size - 1
    measuring_gives_no_more_excess(all[..last], others[..last], room, rate)
    measuring_gives_no_more_excess(all[..last], others[..last], room - half_days(newest), rate)
  }
}

proof fn a_faster_rate_leaves_no_more_excess(all: [Stretch], room: Int, slow: Rate, fast: Rate) {
  require slow <= fast
  claim best_excess(all, room, slow) >= best_excess(all, room, fast)
  claim room != memory
    or is_at_most(best_excess_with_days(all, fast), best_excess_with_days(all, slow))

  if all.last() is some(newest) {
    a_faster_rate_leaves_no_more_excess(all[..all.size - 1], room, slow, fast)
    a_faster_rate_leaves_no_more_excess(all[..all.size - 1], room - half_days(newest), slow, fast)
  }
}

// The counts of `more` give no lower a rate, and go no further toward ending a guess.
pub spec fn gives_no_less(more: [Stretch], less: [Stretch]) -> Bool {
  (estimate.of(more)?.rate else 0) >= (estimate.of(less)?.rate else 0)
    and measured_load(more) <= measured_load(less)
}

pub proof fn a_heavier_last_day_gives_no_less(more: [Stretch], less: [Stretch], at: Size) {
  require at < more.size and at <= less.size and more[..at] == less[..at]
  require outweighs(more[at..].map(as_finding), less[at..].map(as_finding))
  claim gives_no_less(more, less)

  a_heavier_last_day_lowers_no_estimate(more, less, at)
  shut_days_measure_nothing(more, at + 1)
  shut_days_measure_nothing(less, min(at + 1, less.size))
  prove measured_load(more[..at + 1]) <= measured_load(less[..min(at + 1, less.size)])
}

proof fn shut_days_measure_nothing(all: [Stretch], count: Size) {
  require count <= all.size and every i in count..all.size { all[i].load == 0 }
  claim measured_load(all) == measured_load(all[..count])

  if count < all.size { shut_days_measure_nothing(all[..all.size - 1], count) }
}

pub proof fn measured_loads_add_up(older: [Stretch], middle: [Stretch], newer: [Stretch]) {
  claim measured_load(older + middle + newer)
    == measured_load(older) + measured_load(middle) + measured_load(newer)
}

// Learns how fast a supply is used.
//
// The estimate is the slowest rate that accounts for all that was used lately. Measured stretches
// offset one another, so by themselves they give their total use over their total open days. A
// stretch that ran out only says that at least so much was needed. It pulls the rate up if it was
// faster, and is passed over if it was slower.
import ./amounts { Amount }
import ./calendar { Load }
import ./stretches { Stretch }

// Millionths of a tub or a meter in an ordinary open day.
pub type Rate = Int where it >= 0

pub const one_a_day = 1_000_000

// Older stretches are forgotten once the newer ones have measured this many open days.
pub const days_remembered = 100

const memory = days_remembered * calendar.ordinary_day

// An estimate that `is_floor` comes only from stretches that ran out.
pub data Estimate { rate: Rate, is_floor: Bool }

// Returns none while there's nothing to learn from.
pub fn of(all: [Stretch]) -> Estimate? {
  rate = slowest_rate(all)
  is_measured = all.any(it => it.evidence == :measured)
  if rate == 0 and not is_measured { return none }
  Estimate { rate, is_floor: not is_measured }
}

// Rates are rounded up, so rounding down here makes three days at a third of a tub exactly one.
pub fn used_over(load: Load, rate: Rate) -> Amount { rate * load / one_a_day }

// Only measured days fill the memory, or an empty shelf could push a fast stretch out of it.
fn measured_load(stretch: Stretch) -> Load {
  if stretch.evidence == :measured { stretch.load } else { 0 }
}

// Returns how many of the oldest stretches are forgotten.
pub fn forgotten(all: [Stretch]) -> Size {
  claim result <= all.size and all[result..] == remembered(all, memory)

  var count = all.size, room = memory
  while count > 0 and room > 0 {
    invariant remembered(all, memory) == remembered(all[..count], room) + all[count..]

    count -= 1
    room -= measured_load(all[count])
  }

  count
}

// How much more was used than `rate` accounts for.
fn excess(stretch: Stretch, rate: Rate) -> Int {
  claim result == exact_excess(stretch, rate)

  difference = stretch.used * one_a_day - rate * stretch.load
  match stretch.evidence {
    :measured => difference
    :ran_out => max(0, difference)
    else => 0
  }
}

fn accounts_for(recent: [Stretch], rate: Rate) -> Bool {
  claim result == (recent.sum(it => exact_excess(it, rate)) <= 0)

  recent.sum(it => excess(it, rate)) <= 0
}

fn slowest_rate(all: [Stretch]) -> Rate {
  claim unexplained(all, memory, result) <= 0
  claim result == 0 or unexplained(all, memory, result - 1) > 0

  recent = all[forgotten(all)..]
  var low: Rate = 0, high: Rate = one_a_day
  while not accounts_for(recent, high) { high *= 2 }
  while low < high {
    // `high` is always fast enough, and the rate just below `low` never is.
    invariant low <= high and unexplained(all, memory, high) <= 0
    invariant low == 0 or unexplained(all, memory, low - 1) > 0

    middle = low + (high - low) / 2
    if accounts_for(recent, middle) { high = middle } else { low = middle + 1 }
  }

  high
}

spec fn remembered(all: [Stretch], room: Int) -> [Stretch] {
  if all.is_empty() or room <= 0 { return [] }
  newest = all[all.size - 1]
  remembered(all[..all.size - 1], room - measured_load(newest)) + [newest]
}

spec fn unexplained(all: [Stretch], room: Int, rate: Rate) -> Int {
  remembered(all, room).sum(it => exact_excess(it, rate))
}

// This is `excess` in numbers that can't overflow.
spec fn exact_excess(stretch: Stretch, rate: Int) -> Int {
  difference = stretch.used * one_a_day - rate * stretch.load
  is_counted = stretch.evidence == :measured or (stretch.evidence == :ran_out and difference > 0)
  if is_counted { difference } else { 0 }
}

// Wherever it comes in a shelf's history, a stretch that ran out never lowers the estimate. Nor
// does any other that isn't measured.
pub proof fn an_empty_shelf_never_lowers_the_estimate(all: [Stretch], others: [Stretch], at: Size) {
  require at < all.size and all[at].evidence != :measured
  require others == all[..at] + all[at + 1..]
  claim (of(all)?.rate else 0) >= (of(others)?.rate else 0)

  (with_it, without_it) = (slowest_rate(all), slowest_rate(others))
  if with_it < without_it {
    leaves_more_unexplained(all, others, at, memory, with_it, without_it - 1)
  }
}

// A stretch that ran out is the least that was needed. Wherever it comes, the estimate is at least
// what it would be had that much, or any less, been counted in full over the same days.
pub proof fn an_empty_shelf_counts_for_at_least_its_use(
  all: [Stretch],
  others: [Stretch],
  at: Size,
) {
  require at < all.size and others.size == all.size
  require every i in 0..all.size { i == at or others[i] == all[i] }
  require all[at].evidence == :ran_out and others[at].evidence == :measured
  require others[at].used <= all[at].used and others[at].load == all[at].load
  claim (of(all)?.rate else 0) >= (of(others)?.rate else 0)
}

proof fn leaves_more_unexplained(
  all: [Stretch],
  others: [Stretch],
  at: Size,
  room: Int,
  slow: Rate,
  fast: Rate,
) {
  require at < all.size and all[at].evidence != :measured and slow <= fast
  require others == all[..at] + all[at + 1..]
  claim unexplained(all, room, slow) >= unexplained(others, room, fast)

  last = all.size - 1
  if at == last {
    faster_explains_more(others, room, slow, fast)
  } else {
    leaves_more_unexplained(
      all[..last],
      others[..last - 1],
      at,
      room - measured_load(all[last]),
      slow,
      fast,
    )
  }
}

proof fn faster_explains_more(all: [Stretch], room: Int, slow: Rate, fast: Rate) {
  require slow <= fast
  claim unexplained(all, room, slow) >= unexplained(all, room, fast)

  if all.last() is some(newest) {
    faster_explains_more(all[..all.size - 1], room - measured_load(newest), slow, fast)
  }
}

// Learns how fast a supply is used.
//
// The estimate is the total use over the total open days of a pool of recent stretches. A measured
// stretch is in the pool until it's forgotten. One that ran out only says that at least so much was
// needed, so each is taken in whichever of three ways makes the estimate highest:
// - It's counted in full, as if it were measured, so its days push older stretches out of memory.
// - It joins the pool, and pushes nothing out.
// - It's passed over.
//
// A stretch with no open days adds its use and nothing else. A pool needs an open day to have a
// rate, so only mixes that give it one are compared.
import ./amounts { Amount }
import ./calendar { Load }
import ./stretches { Stretch }

// Millionths of a tub or a meter in an ordinary open day.
pub type Rate = Int where it >= 0

pub const one_a_day = 1_000_000

// Older stretches are forgotten once newer ones with this many open days are counted in full.
pub const days_remembered = 100
const load_remembered = days_remembered * calendar.ordinary_day

// Memory, and the room that's left in it, go by half days.
pub const memory = load_remembered / calendar.half_day

// `measured_load` has the open days that it goes by of stretches that didn't run out.
pub data Estimate { rate: Rate, measured_load: Load, is_guess: Bool = false }

// With no such day, a rate from the counts is only the least that was needed.
pub fn Estimate.is_floor(self) -> Bool { @measured_load == 0 and not @is_guess }

// `is_counted` says which stretches are in the pool. It begins with the newest, and stops short of
// those that are forgotten.
pub type Pool {
  pub readonly is_counted: List<Bool> = [],
  used: Amount = 0,
  load: Load = 0,
  measured_load: Load = 0,
}

// Returns none while there's no open day to learn from.
pub fn of(all: [Stretch]) -> Estimate? {
  // It's the use over the open days of just those stretches that are said to be counted.
  spec pooled = counted(all, fastest_pool(all).is_counted)
  claim (result is none) == not all.any(has_open_days)
  claim if result is some(learned) {
    learned.rate == (pooled.sum(it => it.used) * one_a_day).ceil_div(pooled.sum(it => it.load))
      and learned.measured_load
        == pooled.sum(it => if it.evidence == :measured { it.load } else { 0 })
      and learned.is_floor() == not pooled.any(it => it.evidence == :measured and it.load > 0)
  }

  pool = fastest_pool(all)
  if pool.load == 0 { return none }
  Estimate { rate: pool.rate(), measured_load: pool.measured_load }
}

// Rates are rounded up, so rounding down here makes three days at a third of a tub exactly one.
pub fn used_over(load: Load, rate: Rate) -> Amount { rate * load / one_a_day }

pub fn Pool.rate(self) -> Rate {
  if @load == 0 { 0 } else { (@used * one_a_day).ceil_div(@load) }
}

// How much more was used than `rate` accounts for.
fn excess(stretch: Stretch, rate: Rate) -> Int { stretch.used * one_a_day - rate * stretch.load }

spec fn Pool.excess(self, rate: Int) -> Int { @used * one_a_day - rate * @load }

pub spec fn is_left_out(stretch: Stretch) -> Bool { stretch.evidence is not :measured | :ran_out }

spec fn has_open_days(stretch: Stretch) -> Bool { stretch.load > 0 and not is_left_out(stretch) }

// Only days can water a rate down, so one that ran out with none is always counted.
fn may_be_passed_over(stretch: Stretch) -> Bool {
  stretch.evidence == :ran_out and stretch.load > 0
}

fn measured_load(stretch: Stretch) -> Load {
  if stretch.evidence == :measured { stretch.load } else { 0 }
}

pub fn half_days(stretch: Stretch) -> Int { stretch.load / calendar.half_day }

fn measured_half_days(stretch: Stretch) -> Int {
  if stretch.evidence == :measured { half_days(stretch) } else { 0 }
}

// The stretches that `is_counted` picks, newest first.
spec fn counted(all: [Stretch], is_counted: [Bool]) -> [Stretch] {
  claim every it in result { all.has(it) }

  if is_counted.is_empty() or is_counted.size > all.size { return [] }
  age = is_counted.size - 1
  newer = counted(all, is_counted[..age])
  if is_counted[age] { newer + [all[all.size - 1 - age]] } else { newer }
}

// The totals are those of the stretches that are said to be counted.
spec fn Pool.adds_up(self, all: [Stretch]) -> Bool {
  pooled = counted(all, @is_counted)
  @is_counted.size <= all.size
    and @used == pooled.sum(it => it.used)
    and @load == pooled.sum(it => it.load)
    and @measured_load == pooled.sum(measured_load)
}

// Of the stretches that aren't forgotten, only one that ran out over open days may go either way.
spec fn Pool.follows_the_evidence(self, all: [Stretch]) -> Bool {
  @is_counted.size <= all.size and every age, is_counted in @is_counted {
    it = all[all.size - 1 - age]
    (it.evidence == :ran_out and it.load > 0) or is_counted == (it.evidence is :measured | :ran_out)
  }
}

// Returns the stretches that the estimate goes by.
pub fn fastest_pool(all: [Stretch]) -> Pool {
  claim result.adds_up(all) and result.follows_the_evidence(all)

  // Nothing is forgotten until enough newer days are counted.
  claim result.is_counted.size == all.size or result.load >= load_remembered

  // It has an open day if any pool has, and no other way to take those that ran out is faster.
  claim (result.load > 0) == all.any(has_open_days)
  claim (best_excess_with_days(all, result.rate()) else 0) <= 0
  claim result.rate() == 0 or (best_excess_with_days(all, result.rate() - 1) else 0) > 0

  recent = all[out_of_reach(all)..]

  // A pool with any excess over a rate is faster than it, so this climbs until none has one.
  var pool = furthest_ahead(recent, 0)
  loop {
    invariant (pool.load > 0) == recent.any(has_open_days)
    invariant every rate: Rate {
      pool.load == 0 or is_at_most(pool.excess(rate), best_excess_with_days(recent, rate))
    }

    invariant pool.adds_up(recent) and pool.follows_the_evidence(recent)

    rival = furthest_ahead(recent, pool.rate())
    if rival.rate() <= pool.rate() { return pool }
    pool = rival
  }
}

// Returns how many of the oldest stretches are forgotten, however those that ran out are taken.
fn out_of_reach(all: [Stretch]) -> Size {
  claim result <= all.size
  claim result == 0 or all[result..].sum(measured_half_days) >= memory
  claim every rate: Rate {
    best_excess_with_days(all[result..], rate) == best_excess_with_days(all, rate)
  }

  var count = all.size, room = memory
  while count > 0 and room > 0 {
    count -= 1
    room -= measured_half_days(all[count])
  }

  if count > 0 {
    prove every rate: Rate {
      best_excess_with_days(all[count..], rate) == best_excess_with_days(all, rate)
    } by {
      a_full_memory_hides_the_rest(all, count, memory, rate)
    }
  }

  count
}

// Returns the pool with the greatest excess over `rate`, among any that have an open day.
fn furthest_ahead(all: [Stretch], rate: Rate) -> Pool {
  claim result.adds_up(all) and result.follows_the_evidence(all)
  claim result.is_counted.size == all.size or result.load >= load_remembered
  claim all.sum(measured_half_days) < memory or result.load >= load_remembered
  claim (result.load > 0) == all.any(has_open_days)
  claim result.load == 0 or best_excess_with_days(all, rate) == result.excess(rate)
  claim every other: Rate {
    result.load == 0 or is_at_most(result.excess(other), best_excess_with_days(all, other))
  }

  greatest = greatest_excesses(all, rate)
  with_days = greatest_with_days(all, greatest, rate)
  var pool = Pool {}, count = all.size, room = memory
  while count > 0 and room > 0 {
    invariant pool.is_counted.size == all.size - count
    invariant pool.adds_up(all) and pool.follows_the_evidence(all)
    invariant pool.load >= (memory - room) * calendar.half_day
    invariant memory - room >= all[count..].sum(measured_half_days)
    invariant pool.load > 0 or room == memory
    invariant pool.at_best(all[..count], room, rate) == best_excess_with_days(all, rate)
    invariant every other: Rate {
      is_at_most(pool.at_best(all[..count], room, other), best_excess_with_days(all, other))
    }

    count -= 1
    stretch = all[count]
    (older, own) = (greatest[count], excess(stretch, rate))
    (in_full, joined) = (own + older[max(0, room - half_days(stretch))], own + older[room])

    // This is none if passing it over would leave the pool with no open day.
    passed_over: Int? = if pool.load > 0 { older[room] } else { with_days[count] }
    is_counted = if may_be_passed_over(stretch) and passed_over is some(without) {
      max(in_full, joined) > without
    } else {
      stretch.evidence is :measured | :ran_out
    }

    pool.is_counted.push(is_counted)
    if is_counted {
      pool.used += stretch.used
      pool.load += stretch.load
      pool.measured_load += measured_load(stretch)

      // One that ran out is counted in full only if that does better than pushing nothing out.
      if stretch.evidence == :measured or in_full > joined { room -= half_days(stretch) }
    }
  }

  pool
}

// The greatest excess that this pool could end with, and have an open day, once `older` are taken.
spec fn Pool.at_best(self, older: [Stretch], room: Int, rate: Int) -> Int? {
  if @load > 0 { return @excess(rate) + best_excess(older, room, rate) }
  @excess(rate) + (try best_excess_with_days(older, rate))
}

// `result[count][room]` is the greatest excess of any pool from the oldest `count` stretches. It
// saves trying every mix of ways, of which there are three times as many for each that ran out.
fn greatest_excesses(all: [Stretch], rate: Rate) -> List<List<Int>> {
  claim is_table_for(all, rate, result)

  var rows: List<List<Int>> = [List.filled(memory + 1, 0)]
  for count, stretch in all {
    invariant rows.size == count + 1
    invariant every done in 0..=count {
      rows[done].size == memory + 1
        and every room in 0..=memory { rows[done][room] == best_excess(all[..done], room, rate) }
    }

    (older, length, own) = (rows[count], half_days(stretch), excess(stretch, rate))
    row = List.filled_by(memory + 1, room => {
      in_full = own + older[max(0, room - length)]
      match stretch.evidence {
        _ if room == 0 => 0
        :measured => in_full
        :ran_out => max(in_full, max(0, own) + older[room])
        else => older[room]
      }
    })

    rows.push(row)
  }

  rows
}

spec fn is_table_for(all: [Stretch], rate: Int, rows: [List<Int>]) -> Bool {
  rows.size == all.size + 1 and every count in 0..=all.size {
    rows[count].size == memory + 1
      and every room in 0..=memory { rows[count][room] == best_excess(all[..count], room, rate) }
  }
}

// `result[count]` is the same for the pools that have an open day. It needs no `room`, since until
// its first open day a pool has used none.
fn greatest_with_days(all: [Stretch], greatest: [List<Int>], rate: Rate) -> List<Int?> {
  proved require is_table_for(all, rate, greatest)
  claim result.size == all.size + 1
  claim every count in 0..=all.size { result[count] == best_excess_with_days(all[..count], rate) }

  var found: List<Int?> = [none]
  for count, stretch in all {
    (older, own, passed_over) = (greatest[count], excess(stretch, rate), found[count])
    in_full = own + older[max(0, memory - half_days(stretch))]
    best: Int? = match stretch.evidence {
      :measured | :ran_out if stretch.load == 0 => passed_over.map(it => own + it)
      :measured => in_full
      :ran_out => max(max(in_full, own + older[memory]), passed_over else in_full)
      else => passed_over
    }

    found.push(best)
  }

  found
}

// The greatest excess over `rate` of any pool, with `room` left in memory.
pub spec fn best_excess(all: [Stretch], room: Int, rate: Int) -> Int {
  if all.is_empty() or room <= 0 { return 0 }
  (older, newest) = (all[..all.size - 1], all[all.size - 1])
  own = newest.used * one_a_day - rate * newest.load
  in_full = own + best_excess(older, room - half_days(newest), rate)
  passed_over = best_excess(older, room, rate)
  match newest.evidence {
    :measured => in_full
    :ran_out => max(in_full, max(own + passed_over, passed_over))
    else => passed_over
  }
}

// The greatest excess over `rate` of any pool that has an open day, or none if no pool has one.
pub spec fn best_excess_with_days(all: [Stretch], rate: Int) -> Int? {
  claim (result is not none) == all.any(has_open_days)

  newest = try all.last()
  older = all[..all.size - 1]
  passed_over = best_excess_with_days(older, rate)
  if newest.evidence is not :measured | :ran_out { return passed_over }
  own = newest.used * one_a_day - rate * newest.load
  if newest.load == 0 { return own + (try passed_over) }
  in_full = own + best_excess(older, memory - half_days(newest), rate)
  if newest.evidence == :measured { return in_full }
  taken = max(in_full, own + best_excess(older, memory, rate))
  max(taken, passed_over else taken)
}

// None is less than any number.
pub spec fn is_at_most(less: Int?, more: Int?) -> Bool {
  (less is none) or (less is some(low) and more is some(high) and low <= high)
}

proof fn a_full_memory_hides_the_rest(all: [Stretch], count: Size, room: Int, rate: Rate) {
  require count <= all.size and all[count..].sum(measured_half_days) >= room
  claim best_excess(all[count..], room, rate) == best_excess(all, room, rate)
  claim room != memory
    or best_excess_with_days(all[count..], rate) == best_excess_with_days(all, rate)

  if count < all.size {
    last = all.size - 1
    a_full_memory_hides_the_rest(all[..last], count, room - measured_half_days(all[last]), rate)
    a_full_memory_hides_the_rest(all[..last], count, room - half_days(all[last]), rate)
  }
}

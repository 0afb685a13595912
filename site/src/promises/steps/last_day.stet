// Lemmas about the stretches that end on a shelf's last day, and when one such day outweighs
// another.
import ../../rules/calendar { Calendar }
import ../../rules/days { Day }
import ../../rules/shelf_spec { Finding, beginning, ceiling, findings }
import ../../rules/stretches { Movement }

pub spec fn counted_use(it: Finding) -> Int {
  if it.evidence is :measured | :ran_out { it.used } else { 0 }
}

// Of the stretches that end on one day, only the first can have open days.
spec fn end_on_one_day(all: [Finding]) -> Bool {
  every i in 1..all.size { all[i].load == 0 }
}

spec fn days_in(all: [Finding]) -> Int {
  if all.first() is some(it) and it.evidence is :measured | :ran_out { it.load } else { 0 }
}

spec fn has_measured_days(all: [Finding]) -> Bool {
  days_in(all) > 0 and all[0].evidence == :measured
}

spec fn shut_use(all: [Finding]) -> Int {
  all.sum(counted_use) - if days_in(all) > 0 { all[0].used } else { 0 }
}

// However a pool takes `less`, it can take `more` for as much use over the same days.
pub spec fn outweighs(more: [Finding], less: [Finding]) -> Bool {
  end_on_one_day(more)
    and end_on_one_day(less)
    and (days_in(less) == 0
      or (days_in(more) == days_in(less) and more.sum(counted_use) >= less.sum(counted_use)))
    and (has_measured_days(less)
      or (not has_measured_days(more) and shut_use(more) >= shut_use(less)))
}

// The goods are either in a closing count of 0, or, with no such count, in the `count` before it.
// `between` has the deliveries and ticks that came after `count`. A tick would count all of `count`
// as used on no days, so it can't be allowed where the stretch that led there is in doubt.
pub proof fn goods_weigh_most_in_the_0(
  earlier: [Movement],
  count: Movement,
  between: [Movement],
  goods: [Movement],
  bare: Movement,
  studio: Calendar,
) {
  require count.kind == :counted and bare.kind != :delivered and bare.amount == 0
  require count.day == bare.day and only_empties(between, bare.day)
  require every it in goods { it.kind == :delivered and it.day == bare.day }

  spec shared = findings(earlier, studio)
  spec with_0 = findings(earlier + [count] + (between + goods + [bare]), studio)
  spec without = findings(earlier + goods + [count] + between, studio)

  require between.all(it => it.kind == :delivered)
    or not without.any(it => it.to == bare.day and it.evidence == :in_doubt)

  claim with_0.size > shared.size and with_0[..shared.size] == shared
  claim without.size >= shared.size and without[..shared.size] == shared
  claim outweighs(with_0[shared.size..], without[shared.size..])

  deliveries_only_add(earlier, goods, bare.day, studio)
  all_that_came_is_used(earlier + [count], between + goods + [bare], bare.day, studio)
  all_that_came_is_used(earlier + goods + [count], between, bare.day, studio)
  prove delivered(between + goods + [bare]) == delivered(between) + delivered(goods)
  prove between.all(it => it.kind == :delivered)
    or before_a_count(between + goods + [bare]) == before_a_count(between)
  prove end_on_one_day(with_0[shared.size..]) and end_on_one_day(without[shared.size..])
}

// Each is a delivery on `day`, or finds the shelf empty then.
spec fn only_empties(movements: [Movement], day: Day) -> Bool {
  every it in movements { it.day == day and (it.kind == :delivered or it.amount == 0) }
}

spec fn delivered(movements: [Movement]) -> Int { movements.sum(it => it.amount) }

spec fn before_a_count(movements: [Movement]) -> Int {
  delivered(movements[..movements.find_where(it => it.kind != :delivered) else movements.size])
}

spec fn load_until(earlier: [Movement], day: Day, studio: Calendar) -> Int {
  studio.exact_load(beginning(earlier).stocked_from, day)
}

proof fn deliveries_only_add(earlier: [Movement], goods: [Movement], day: Day, studio: Calendar) {
  require every it in goods { it.kind == :delivered and it.day == day }

  spec (was, now) = (beginning(earlier), beginning(earlier + goods))
  claim findings(earlier + goods, studio) == findings(earlier, studio)
  claim if ceiling(earlier) is some(most) { ceiling(earlier + goods) == most + delivered(goods) }
  claim now.has_query == was.has_query
  claim now.stocked_from
    == if ceiling(earlier) == 0 and goods.size > 0 { day } else { was.stocked_from }

  if goods.size > 0 {
    deliveries_only_add(earlier, goods[..goods.size - 1], day, studio)
  }
}

proof fn all_that_came_is_used(earlier: [Movement], rest: [Movement], day: Day, studio: Calendar) {
  require ceiling(earlier) is not none and only_empties(rest, day)

  spec most = ceiling(earlier) else 0
  spec (before, all) = (findings(earlier, studio), findings(earlier + rest, studio))
  claim all.size >= before.size and all[..before.size] == before

  spec ended = all[before.size..]
  claim ended.is_empty() == rest.all(it => it.kind == :delivered)
  claim end_on_one_day(ended)
  claim ceiling(earlier + rest) == most + delivered(rest) - ended.sum(counted_use)
  claim if ended.first() is some(first) {
    first.used == most + before_a_count(rest)
      and first.evidence == if first.used > 0 { :ran_out } else { :held_nothing }
      and first.load
        == if most == 0 and rest[0].kind == :delivered {
          0
        } else {
          load_until(earlier, day, studio)
        }
      and beginning(earlier + rest).stocked_from == day
  }

  if rest.size > 0 {
    sooner = rest[..rest.size - 1]
    all_that_came_is_used(earlier, sooner, day, studio)
    if sooner.all(it => it.kind == :delivered) { deliveries_only_add(earlier, sooner, day, studio) }
  }
}

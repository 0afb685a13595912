// Lemmas that compare two shelves whose movements differ only on the day of their last count.
import ../../rules/calendar { Calendar }
import ../../rules/late_goods { arranged, is_count_on }
import ../../rules/shelf_spec { as_finding, beginning, ceiling, findings }
import ../../rules/stretches { Movement, Stretch }
import ../terms { ends_on_a_tick }
import ./last_day { outweighs }
import ./rates { gives_no_less }
import ./stretch_ends { is_alike }

// `bare` is a count of 0, and `count` is another for that day or is empty.
pub spec fn is_bare_instead_of(bare: Movement, count: [Movement]) -> Bool {
  bare.kind != :delivered
    and bare.amount == 0
    and not bare.is_late
    and count.size <= 1
    and count.all(it => is_count_on(it, bare.day))
}

proof fn ending_bare_gives_the_most(
  empty: [Stretch],
  other: [Stretch],
  earlier: [Movement],
  bare: Movement,
  count: [Movement],
  studio: Calendar,
) {
  require is_bare_instead_of(bare, count)
  require empty.map(as_finding) == findings(earlier + [bare], studio)
  require other.map(as_finding) == findings(earlier + count, studio)
  claim gives_no_less(empty, other)

  last = findings(earlier, studio).size

  prove empty[..last] == other[..last]
  if empty.size > last {
    rates.an_empty_shelf_never_lowers_the_estimate(empty, empty[..last], last)
  }

  if other.size > last {
    match other[last].evidence {
      :measured => rates.an_empty_shelf_counts_for_at_least_its_use(empty, other, last)
      // Both counts were 0.
      :ran_out => { prove empty == other }
      else => rates.an_empty_shelf_gives_no_less_than_a_doubt(empty, other, last)
    }
  }
}

// `first` and `last` were written on the day of `bare`, before it and after it. Any late goods go
// to the same place on both shelves, so those have the same movements ahead of `bare` or `count`.
pub proof fn late_goods_stay_put(
  empty: [Stretch],
  other: [Stretch],
  sooner: [Movement],
  first: [Movement],
  bare: Movement,
  count: [Movement],
  goods: [Movement],
  last: [Movement],
  later: [Movement],
  studio: Calendar,
) {
  require is_bare_instead_of(bare, count)
  require every it in goods + last { it.kind == :delivered and it.day == bare.day }
  require goods.all(it => not it.is_late) and later.all(it => it.kind == :delivered)
  require if bare.kind != :tick {
    count.size == 1 or not last.any(it => it.is_late)
  } else {
    count.is_empty()
  }

  require empty.map(as_finding)
    == findings(sooner + arranged(first + ([bare] + goods) + last) + later, studio)
  require other.map(as_finding)
    == findings(sooner + arranged(first + (count + goods) + last) + later, studio)
  claim gives_no_less(empty, other)

  late_goods.closing_deliveries(first + [bare], goods + last, bare.day)
  late_goods.closing_deliveries(first + count, goods + last, bare.day)
  so_far = arranged(first)
  (late, rest) =
    ((goods + last).filter(it => it.is_late), (goods + last).filter(it => not it.is_late))
  (ahead, behind) = if bare.kind != :tick {
    (so_far + late, rest)
  } else if so_far.find_last_where(it => is_count_on(it, bare.day)) is some(at) {
    (so_far[..at] + late + so_far[at..], rest)
  } else {
    (so_far, goods + last)
  }

  prove arranged(first + [bare]) == so_far + [bare] and arranged(first + count) == so_far + count
  prove arranged(first + [bare] + (goods + last)) == ahead + [bare] + behind
  prove arranged(first + count + (goods + last)) == ahead + count + behind
  stretch_ends.deliveries_end_no_stretch(sooner + ahead + [bare], behind + later, studio)
  stretch_ends.deliveries_end_no_stretch(sooner + ahead + count, behind + later, studio)
  ending_bare_gives_the_most(empty, other, sooner + ahead, bare, count, studio)
}

// The late goods in `last` go before `bare` on one shelf, and before the day's last count on the
// other.
pub proof fn late_goods_count_most_in_a_0(
  empty: [Stretch],
  other: [Stretch],
  sooner: [Movement],
  first: [Movement],
  bare: Movement,
  last: [Movement],
  later: [Movement],
  studio: Calendar,
) {
  require is_bare_instead_of(bare, []) and bare.kind != :tick
  require every it in first { it.day == bare.day }
  require every it in last { it.kind == :delivered and it.day == bare.day }
  require later.all(it => it.kind == :delivered)

  spec without = sooner + arranged(first + last) + later

  require empty.map(as_finding)
    == findings(sooner + arranged(first + [bare] + last) + later, studio)
  require other.map(as_finding) == findings(without, studio)
  require not without.any(it => it.day == bare.day and it.kind == :confirmed)
  require not (ends_on_a_tick(without)
    and other.any(it => it.to == bare.day and it.evidence == :in_doubt))

  claim gives_no_less(empty, other)

  late_goods.closing_deliveries(first + [bare], last, bare.day)
  late_goods.closing_deliveries(first, last, bare.day)
  late_goods.keeps_the_items(first)
  so_far = arranged(first)
  (late, rest) = (last.filter(it => it.is_late), last.filter(it => not it.is_late))
  prove arranged(first + [bare]) == so_far + [bare]
  prove arranged(first + [bare] + last) == so_far + late + [bare] + rest
  stretch_ends.deliveries_end_no_stretch(sooner + so_far + late + [bare], rest + later, studio)
  if so_far.find_last_where(it => is_count_on(it, bare.day)) is some(at) {
    (earlier, count, between) = (sooner + so_far[..at], so_far[at], so_far[at + 1..])
    prove without == earlier + late + [count] + between + (rest + later)
    prove sooner + so_far + late + [bare] == earlier + [count] + (between + late + [bare])
    stretch_ends.deliveries_end_no_stretch(earlier + late + [count] + between, rest + later, studio)
    prove without[(earlier + late).size] == count
    prove between.all(it => it.kind == :delivered) or ends_on_a_tick(without)
    last_day.goods_weigh_most_in_the_0(earlier, count, between, late, bare, studio)
    rates.a_heavier_last_day_gives_no_less(empty, other, findings(earlier, studio).size)
  } else {
    stretch_ends.deliveries_end_no_stretch(sooner + so_far, last + later, studio)
    stretch_ends.deliveries_end_no_stretch(sooner + so_far, late, studio)
    ending_bare_gives_the_most(empty, other, sooner + so_far + late, bare, [], studio)
  }
}

pub proof fn a_tick_only_adds(
  ticked: [Stretch],
  unticked: [Stretch],
  earlier: [Movement],
  bare: Movement,
  goods: Movement,
  same_goods: Movement,
  count: Movement,
  studio: Calendar,
) {
  require bare.kind == :tick and count.kind != :delivered
  require goods.kind == :delivered and is_alike(goods, same_goods)
  require bare.day == count.day and goods.day == count.day
  require ticked.map(as_finding) == findings(earlier + [bare, goods] + [count], studio)
  require unticked.map(as_finding) == findings(earlier + [same_goods] + [count], studio)
  claim gives_no_less(ticked, unticked)

  at = findings(earlier, studio).size
  prove earlier + [bare, goods] == earlier + [bare] + [goods]
  prove findings(earlier + [same_goods], studio) == findings(earlier, studio)
  prove findings(earlier + [bare] + [goods], studio) == findings(earlier + [bare], studio)
  prove ceiling(earlier + [bare] + [goods]) == goods.amount
  prove beginning(earlier + [bare] + [goods]).stocked_from == count.day
  prove ticked[..at] == unticked[..at]
  if ticked.size > at {
    prove outweighs(ticked[at..].map(as_finding), unticked[at..].map(as_finding))
    rates.a_heavier_last_day_gives_no_less(ticked, unticked, at)
  } else {
    prove ticked == unticked
  }
}

// All that the page saves. It holds only what the coordinator said, and every estimate is worked
// out afresh from that, so correcting an old entry corrects all that followed from it.
import json { Json }
import unicode
import ./amounts { EnteredAmount }
import ./calendar { Calendar }
import ./date_order
import ./days { Day, EnteredDay, Weekday }
import ./diary_spec
import ./entries { Count, Entry, Event, TruckNumber }
import ./late_goods
import ./stretches { Movement }
import ./supplies { Supply }
import ./trucks { Trucks, Turn }

pub type ChosenCartons = Int where 0 <= it <= 999, "Give a whole number from 0 to 999."

pub type Diary {
  pub readonly supplies: List<Supply>,
  pub readonly entries: List<Entry>,
  pub readonly next_id: Int,
  pub week: List<Weekday> = [:monday, :tuesday, :wednesday, :thursday, :friday],
  pub trucks: Trucks,
  pub readonly next_truck: TruckNumber = 0,
  // The numbers of cartons that the coordinator has chosen in place of the draft's, by supply.
  // They hold only while the draft is for the truck `chosen_for`.
  pub chosen: Map<Int, ChosenCartons> = Map(),
  pub chosen_for: TruckNumber = 0,
  pub is_example: Bool = false,
}
  // No two supplies or entries share an id. A backup that breaks this can't be read.
  claim every supply in @supplies { supply.id < @next_id }
  claim every entry in @entries { entry.id < @next_id }
  claim every i in 1..@supplies.size { @supplies[i - 1].id < @supplies[i].id }
  claim every i in 1..@entries.size { @entries[i - 1].id < @entries[i].id }
  // No order is further down the line of trucks than it could have been put.
  claim every entry in @entries { is_in_line(entry.event, @next_truck) }

pub Diary is Json

pub fn Diary.new(trucks: Trucks) -> Diary {
  Diary { supplies: [], entries: [], next_id: 1, trucks }
}

fn is_in_line(event: Event, next_truck: TruckNumber) -> Bool {
  :order(order) = event else return true
  order.truck - next_truck <= trucks.last_turn
}

// Moves every order one place up the line.
pub fn Diary.count_truck(edit self) { @next_truck += 1 }

pub fn Diary.turn_of(self, truck: TruckNumber) -> Turn { max(0, truck - @next_truck) }

// The truck that today's draft is for.
pub fn Diary.draft_truck(self, today: Day) -> TruckNumber { @next_truck + @trucks.drafted(today) }

pub fn Diary.supply(self, id: Int) -> Supply? { @supplies.first_where(it => it.id == id) }

pub fn Diary.entry(self, id: Int) -> Entry? { @entries.first_where(it => it.id == id) }

pub fn Diary.supply_named(self, name: Str) -> Supply? {
  @supplies.first_where(it => unicode.name_key(it.name) == unicode.name_key(name))
}

// Counts the entries that say something happened after `today`, which takes a wrong clock.
pub fn Diary.dated_after(self, today: Day) -> Size {
  @entries.count(it => it.day > today and it.event is :count(_) | :delivery(_) | :order(_))
}

// Replaces the supply that has this one's id, or else adds it under a new id.
pub fn Diary.put_supply(edit self, supply: Supply) {
  // Chosen cartons stay, whatever is changed about a supply.
  claim identical(@chosen, old @chosen) and @chosen_for == old @chosen_for
  claim @trucks == old @trucks and @next_truck == old @next_truck

  if @supplies.find_where(it => it.id == supply.id) is some(at) {
    @supplies[at] = supply
  } else {
    @supplies.push(Supply { ..supply, id: @next_id })
    @next_id += 1
  }
}

pub fn Diary.remove_supply(edit self, id: Int) {
  _ = @supplies.remove(@supplies.find_where(it => it.id == id) else return)
  for edit entry in @entries { entry.event.drop_lines_for(id) }
  @entries.retain(entry => not entry.event.is_count_of(id) and not entry.event.has_no_lines())
}

pub spec fn Diary.differs_only_in_entries(self, other: Diary) -> Bool {
  identical(@supplies, other.supplies)
    and @week == other.week
    and @trucks == other.trucks
    and @next_truck == other.next_truck
    and identical(@chosen, other.chosen)
    and @chosen_for == other.chosen_for
    and @is_example == other.is_example
}

// Adds an entry, or rewrites the one that it's `replacing` if that's still there.
pub fn Diary.write(edit self, day: EnteredDay, event: Event, replacing: Int? = none) {
  require is_in_line(event, @next_truck)

  spec before = old @entries
  claim @differs_only_in_entries(old self)
  claim every at, it in before {
    if it.id == replacing {
      @entries == before[..at] + [Entry { id: it.id, day, event }] + before[at + 1..]
    }
  }

  claim if before.all(it => it.id != replacing) {
    @entries == before + [Entry { id: old @next_id, day, event }]
  }

  if @entries.find_where(it => it.id == replacing) is some(at) {
    @entries[at] = Entry { id: @entries[at].id, day, event }
  } else {
    @entries.push(Entry { id: @next_id, day, event })
    @next_id += 1
  }
}

pub fn Diary.erase(edit self, id: Int) {
  spec before = old @entries
  claim @differs_only_in_entries(old self)
  claim every at, it in before {
    if it.id == id { @entries == before[..at] + before[at + 1..] }
  }

  claim if before.all(it => it.id != id) { @entries == before }

  _ = @entries.remove(@entries.find_where(it => it.id == id) else return)
}

// A second count on one day corrects the first, unless a delivery came between them.
pub fn Diary.record_count(edit self, supply: Int, day: EnteredDay, amount: EnteredAmount) {
  // The count is saved, and all that it can overwrite is another of that shelf on that day.
  claim @entries.any(
    it => it.day == day
      and it.event is :count(count)
      and count.supply == supply
      and count.amount == amount
  )
  claim every at, it in old @entries {
    @entries.get(at) == it or (it.day == day and it.event.is_count_of(supply))
  }

  earlier = @closing_count(supply, day)
  if earlier is some(count) and count.amount == amount { return }
  @write(day, :count(Count { supply, amount }), replacing: earlier?.entry)
}

// Returns the day's last count, unless a delivery followed it.
pub fn Diary.closing_count(self, supply: Int, day: Day) -> Movement? {
  // It's never a tick, whose entry is the delivery.
  claim if result is some(found) {
    @entries.any(it => diary_spec.is_count(it, supply, found)) and found.day == day
  }

  proof diary_spec.a_day_never_closes_on_a_tick(@entries, supply, day)
  last = try @movements(supply).last_where(it => it.day == day)
  if last.kind == :delivered { none } else { last }
}

pub fn Diary.confirm_count(edit self, id: Int) {
  // It answers one query, and changes no figure.
  claim @entries.size == old @entries.size
  claim every at, it in old @entries {
    @entries[at] == match it.event {
      :count(count) if it.id == id => Entry {
        ..it,
        event: :count(Count { ..count, is_confirmed: true }),
      }
      else => it
    }
  }

  entry = @entry(id) else return
  :count(count) = entry.event else return
  @write(entry.day, :count(Count { ..count, is_confirmed: true }), replacing: id)
}

// Makes these the open days from the start of the diary to the first change after `day`.
pub fn Diary.set_week_all_along(edit self, week: [Weekday], day: Day) {
  claim @week == week
  claim every it in old @entries {
    @entries.has(it) == (it.event is not :open_days(_) or it.day > day)
  }

  @week = week
  @entries.retain(entry => not (entry.event is :open_days(_) and entry.day <= day))
}

pub fn Diary.calendar(self) -> Calendar {
  claim result.week == @week and result.periods == @entries.flat_map(diary_spec.periods_in)
  claim result.changes
    == date_order.of(@entries.flat_map(diary_spec.changes_in), diary_spec.start_of)

  var studio = Calendar { week: @week }
  for entry in @entries {
    match entry.event {
      :period(it) => studio.periods.push(calendar.Period {
        first: entry.day,
        last: it.last,
        pace: it.pace,
        opens_every_day: it.opens_every_day,
      })
      :open_days(week) => studio.changes.push(calendar.WeekChange { from: entry.day, week })
      else => {}
    }
  }

  spec unsorted = studio.changes
  studio.changes.sort_by(change => change.from)
  proof date_order.is_the_stable_sort(studio.changes, unsorted, diary_spec.start_of)
  studio
}

// Returns what happened at one shelf, in the order that it happened.
pub fn Diary.movements(self, supply: Int) -> List<Movement> {
  claim result == diary_spec.movements(@entries, supply)

  var found = late_goods.put_back(@written_movements(supply))
  spec unsorted = found
  found.sort_by(it => it.day)
  proof date_order.is_the_stable_sort(found, unsorted, diary_spec.day_of)
  found
}

fn Diary.written_movements(self, supply: Int) -> List<Movement> {
  claim result == diary_spec.written(@entries, supply)

  var found = List<Movement>()
  for at, entry in @entries {
    invariant found == diary_spec.written(@entries[..at], supply)

    match entry.event {
      :count(count) if count.supply == supply => {
        found.push(
          movement(entry, if count.is_confirmed { :confirmed } else { :counted }, count.amount)
        )
      }
      :delivery(delivery) => for done, line in delivery.lines {
        invariant found
          == diary_spec.written(@entries[..at], supply)
            + delivery.lines[..done].flat_map(it => diary_spec.written_by(entry, it, supply))

        if line.supply != supply { continue }
        is_late = line.shelf.is_in_count()
        if line.shelf.was_found_empty() { found.push(movement(entry, :tick, 0, is_late)) }
        found.push(movement(entry, :delivered, line.amount, is_late))
      }
      else => {}
    }
  }

  found
}

fn movement(
  entry: Entry,
  kind: stretches.Kind,
  amount: EnteredAmount,
  is_late: Bool = false,
) -> Movement {
  Movement { entry: entry.id, day: entry.day, kind, amount, is_late }
}

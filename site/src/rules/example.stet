// A made-up studio for the first visit. Its diary is written by playing out the last four months,
// so that its counts and deliveries agree, apart from one count that's there to be queried.
import colors
import ./amounts { EnteredAmount }
import ./calendar { Calendar, Pace }
import ./days { Day, EnteredDay }
import ./diary { Diary }
import ./entries { Arrival, Delivery, Order, OrderLine, Period }
import ./supplies { CartonSize, Supply, Unit }
import ./trucks { Trucks }

// `daily` is the hundredths used in an open day, and `cartons` is how many each truck brought.
table Stocked | title: Str | color: Str | unit: Unit | per_carton: CartonSize | daily: Int
    | opening: Int | cartons: Int {
  white     | "Titanium white" | "#f4f0e6" | :tub   | 12 | 110 | 44 | 2
  black     | "Carbon black"   | "#2b2724" | :tub   | 12 | 92  | 43 | 1
  red_oxide | "Red oxide"      | "#9c3a22" | :tub   | 6  | 62  | 8  | 3
  ochre     | "Yellow ochre"   | "#d39a2c" | :tub   | 6  | 48  | 19 | 2
  sienna    | "Burnt sienna"   | "#74412a" | :tub   | 6  | 25  | 22 | 1
  orange    | "Orange"         | "#ec6f22" | :tub   | 6  | 36  | 22 | 1
  magenta   | "Magenta"        | "#c22a72" | :tub   | 6  | 33  | 9  | 1
  violet    | "Violet"         | "#63429b" | :tub   | 6  | 14  | 7  | 1
  blue      | "Ultramarine"    | "#27479f" | :tub   | 6  | 27  | 15 | 1
  turquoise | "Turquoise"      | "#1f9f9c" | :tub   | 6  | 18  | 8  | 1
  green     | "Sage green"     | "#869a62" | :tub   | 6  | 21  | 8  | 1
  narrow    | "Canvas 90 cm"   | "#e3d3b4" | :meter | 10 | 85  | 30 | 2
  medium    | "Canvas 150 cm"  | "#d2bc94" | :meter | 10 | 55  | 38 | 1
  wide      | "Canvas 210 cm"  | "#b9a078" | :meter | 10 | 26  | 11 | 1
}

const days_played = 120

// Trucks come every four weeks, but rain stopped the one 73 days ago.
const trucks_came = [101, 45, 17]

pub fn diary(today: Day) -> Diary {
  var story =
    Diary(Trucks { next: on(today + 11), after_next: on(today + 39), usual_gap: 28, notice: 7 })
  story.is_example = true
  for it in Stocked.all {
    color = colors.parse(it.color) else panic("the example has a bad color")
    story.put_supply(Supply {
      id: 0,
      name: it.title,
      color,
      unit: it.unit,
      per_carton: it.per_carton,
    })
  }

  add_week(edit story, today - 84, :double, "Young artists' week")
  add_week(edit story, today - 56, :closed, "Away at the art fair")
  add_week(edit story, today + 28, :double, "Exhibition workshop")
  play(edit story, today)

  lines = [Stocked.white, :red_oxide, :narrow].map(it => OrderLine {
    supply: it.id(),
    amount: it.truckload(),
  })

  story.write(on(today - 3), :order(Order { lines }))
  story.record_count(Stocked.turquoise.id(), on(today - 1), 1600)
  story
}

fn play(edit story: Diary, today: Day) {
  studio = story.calendar()
  var shelves = Stocked.all.map(it => it.opening * amounts.one)
  for ago in reverse 2..=days_played {
    day = on(today - ago)
    for i, it in Stocked.all {
      shelves[i] = max(0, shelves[i] - it.used_on(day, ago, studio))

      // A few shelves are counted at a time, to the nearest half.
      if ago == days_played or (ago + i / 4 * 3) % 13 == 0 {
        story.record_count(it.id(), day, amount((shelves[i] + 25) / 50 * 50))
      }
    }

    if trucks_came.has(ago) { story.write(day, :delivery(unpack(edit shelves))) }
  }
}

fn unpack(edit shelves: List<Int>) -> Delivery {
  var lines = List<Arrival>()
  for i, it in Stocked.all {
    lines.push(Arrival {
      supply: it.id(),
      amount: it.truckload(),
      shelf: if shelves[i] == 0 { :was_empty } else { :stocked },
    })

    shelves[i] += it.truckload()
  }

  Delivery { lines }
}

fn add_week(edit story: Diary, within: Day, pace: Pace, name: Str) {
  monday = within - Int(days.weekday(within))
  story.write(on(monday), :period(Period { last: on(monday + 4), pace, name }))
}

// Colors go in and out of favor, by up to a fifth.
fn Stocked.used_on(self, day: Day, ago: Int, studio: Calendar) -> Int {
  favor = 80 + (ago / 10 * 3 + Int(self)) % 5 * 10
  @daily * studio.load_on(day) * favor / 10_000
}

fn Stocked.id(self) -> Int { Int(self) + 1 }

fn Stocked.truckload(self) -> EnteredAmount { amount(@cartons * @per_carton * amounts.one) }

fn on(day: Day) -> EnteredDay { EnteredDay.of(day) else panic("the example is out of range") }

fn amount(hundredths: Int) -> EnteredAmount {
  EnteredAmount.of(hundredths) else panic("the example is out of range")
}

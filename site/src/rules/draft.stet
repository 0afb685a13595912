// The order for the next truck.
import ./amounts { Amount, EnteredAmount }
import ./days { Day, EnteredDay }
import ./diary { Diary }
import ./entries { Order, OrderLine }
import ./need { Cartons, Need, Stock }
import ./outlook { Outlook }
import ./supplies { Supply }
import ./usage { Usage }

// `need` is none until the supply has an estimate.
pub data Line { supply: Supply, on_order: Amount, chosen: Cartons?, need: Need? = none }

pub fn Line.suggested(self) -> Cartons { @need?.cartons() else 0 }

pub fn Line.cartons(self) -> Cartons { @chosen else @suggested() }

pub fn lines(diary: Diary, outlooks: [Outlook], today: Day) -> List<Line> {
  (studio, trucks) = (diary.calendar(), diary.trucks.schedule(today))
  outlooks.map(it => {
    var line = Line {
      supply: it.supply,
      on_order: it.on_order,
      chosen: diary.chosen.get(it.supply.id),
    }

    if it.estimate is some(learned) and it.on_shelf is some(on_shelf) {
      stock = Stock { on_shelf, on_order: it.on_order, carton: it.supply.carton() }
      line.need = Need.of(stock, Usage { rate: learned.rate, studio }, trucks, today)
    }

    line
  })
}

// Returns none if a line is too large to record, which only a wild count could cause.
pub fn as_order(draft: [Line]) -> Order? {
  var order = Order { lines: [] }
  for line in draft {
    amount = try EnteredAmount.of(line.cartons() * line.supply.carton())
    if amount > 0 {
      order.lines.push(OrderLine { supply: line.supply.id, amount })
    }
  }

  order
}

// The choices for the draft are dropped, or the cartons that were chosen would be offered again.
pub fn place(edit diary: Diary, order: Order, day: EnteredDay) {
  diary.write(day, :order(order))
  diary.chosen = Map()
}

// The part of a new delivery's form that asks whether it was the truck, and when the next is
// expected if it was late.
import time
import ../rules/days { Day }
import ../rules/trucks
import ../state
import ./form_parts { DateField, Mistake }

// A date field holds none while it's blank or unfinished.
type FieldDate = time.Date?

// What's been given by hand. A part that's none is filled in.
pub data TruckAnswers { is_truck: Bool? = none, next: FieldDate? = none }

pub fn TruckAnswers.is_the_truck(self, day: Day) -> Bool {
  @is_truck else state.diary.trucks.is_likely_on(day)
}

// Orders on later trucks move up only when this one is logged, even if it brought nothing.
pub live may_bring_nothing = state.outlooks.any(it => it.owed.any(owed => owed.turn > 0))

fn is_late(day: Day) -> Bool { day > state.diary.trucks.next }

pub view TruckFields(day: Day, edit answers: TruckAnswers) {
  live is_truck = @answers.is_the_truck(day)

  <label>
    <input type="checkbox" checked={@is_truck} on.change={@answers.is_truck = checked}/>
    "This was the truck due on {days.short(state.diary.trucks.next)}"
  </label>
  if @is_truck and @may_bring_nothing {
    <small class="muted">"If it brought nothing, leave the amounts blank."</small>
  }
  if @is_truck and is_late(day) {
    <NextTruckField offer={state.diary.trucks.schedule(day).after_next} given={edit @answers.next}/>
  }
}

view NextTruckField(offer: Day, edit given: FieldDate?) {
  // A date field that isn't tied to a var would throw away a half-typed date.
  var date: FieldDate = @given else some(days.date(offer))

  task follow_the_offer {
    run while @given is none
    restart on offer

    @date = days.date(offer)
  }

  <div on.input={@given = some(@date)}>
    <DateField label="Next truck expected on" date={edit @date}/>
  </div>
}

// Returns the date that was given for the next truck, if that's being asked for.
pub fn TruckAnswers.read_next(self, came_on: Day) -> Day? fails Mistake {
  if not is_late(came_on) { return none }
  next = days.entered(try @next)
    else fail Mistake { message: "Say when the next truck is expected." }
  match trucks.spacing(came_on, next) {
    :out_of_turn => fail Mistake { message: "The next truck has to come later than this one did." }
    :too_far => fail Mistake { message: "The next truck is too far off. Check its year." }
    :fine => next
  }
}

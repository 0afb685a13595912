// Leaves the example for a diary of one's own.
import router
import ../lasting_storage
import ../rules/diary { Diary }
import ../rules/supplies { Supply }
import ../rules/trucks { Trucks }
import ../state
import ./forms
import ./trucks_form { TrucksDialog }

pub view ExampleBanner() {
  if state.diary.is_example {
    <div class="example">
      <p><b>"This is a made-up studio."</b>" Try anything, and start afresh when you’re ready."</p>
      <button class="small" on.click={forms.open(:start)}>"Start my own diary"</button>
    </div>
  }
}

pub view StartForm() {
  var keeps_supplies = true

  fn start(expected: Trucks) {
    var own = Diary(expected)
    if @keeps_supplies {
      for supply in state.diary.supplies {
        own.put_supply(Supply { ..supply, id: supplies.unsaved_id })
      }
    }

    // Another tab may have started the diary while this form was open.
    state.change_with_undo("Your diary is ready.", diary => if diary.is_example {
      diary = copy own
    })

    lasting_storage.ask()
    router.push("/studio")
  }

  <TrucksDialog title="Start your own diary" submit="Start" first_notice={0} on.save={start(value)}>
    <p class="muted">
      "This clears every count, delivery and order. A best guess will do for the trucks."
    </p>
    <label>
      <input type="checkbox" checked={edit @keeps_supplies}/>
      "Keep the list of colors and canvas widths"
    </label>
  </TrucksDialog>
}

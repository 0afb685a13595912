// Keeps the rule that a press changes only what the screen was showing.
//
// Timers stand still while a computer sleeps, so the date may be days old when the page is next
// used. The first press brings it up to date, which can redraw the order under that very press. So
// the order of a press's events matters:
//
// 1. The pointerdown or keydown reaches the control. One that acts on the draft holds the date, and
//    "Mark as ordered" also remembers the draft that it's showing.
// 2. That event reaches the window, where the date catches up unless it was held. The hold ends.
// 3. The click reaches the control, which hasn't moved. A line's buttons choose cartons by the old
//    date, and so for the truck that was showing. "Mark as ordered" catches up first, and then
//    marks the draft that it remembers, if neither the date nor another tab has changed that.
// 4. The click reaches the window, where the date catches up.
//
// A double click's second half is a press too. Stet ignores it if another control has taken the
// first one's place, so a button that may have a new meaning by then has a `key` that changes.
import widgets/toasts
import ../rules/draft { Line }
import ../rules/entries { Order }
import ../state

var is_date_held = false

task catch_up_with_the_date {
  loop {
    await Window.wait_for(["visibilitychange", "pointerdown", "keydown", "click"])
    if not @is_date_held { state.catch_up() }
    @is_date_held = false
  }
}

// A press on a control in here doesn't bring the date up to date until its click is over.
pub view HoldsTheDate(children: view(), ...div) {
  <div on.pointerdown={@is_date_held = true} on.keydown={@is_date_held = true} ...>children()</div>
}

// `is_refused` says that the last press marked nothing, because the draft had changed.
pub view MarkButton(lines: List<Line>, edit is_refused: Bool) {
  var at_start_of_press: Order? = none

  // A press either adds an entry or adds to these, and both are in the button's key.
  var refused_presses = 0

  live showing = draft.as_order(lines, state.diary, state.today)

  fn begin_press() {
    @at_start_of_press = @showing
    @is_date_held = true
  }

  fn mark() {
    // A screen reader's click may have no pointerdown or keydown before it.
    shown = (@at_start_of_press.take() else @showing)
      else return toasts.show("That’s too much to order. Check the counts.", kind: :error)
    state.catch_up()
    today = state.today
    state.change_with_undo(
      "Marked as ordered.",
      diary => draft.mark(edit diary, shown, today),
    ) catch draft.Changed(_) {
      @refused_presses += 1
      @is_refused = true
      return
    }

    @is_refused = false
  }

  <button
    class="primary"
    key="{state.diary.entries.size} {@refused_presses}"
    on.pointerdown={begin_press()}
    on.keydown={begin_press()}
    on.blur={@at_start_of_press = none}
    on.click={mark()}
  >
    "Mark as ordered"
  </button>
}

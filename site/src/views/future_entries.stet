// Points to entries that are dated after today. They're trusted, since it may be today that's
// wrong.
import ../rules/days
import ../state

pub view FutureNotice() {
  live count = state.diary.dated_after(state.today)

  if @count > 0 {
    <div class="notice">
      <p>
        <b class="future">"{@count.with_noun("entry is", "entries are")} dated after today."</b>
        " This computer says that it’s {days.with_year(state.today)}. A wrong date can make the order wrong. "
        <a href="/diary">"Check the diary"</a>
      </p>
    </div>
  }
}

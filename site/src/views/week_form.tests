import test_tabs { BrowserTab, css, role }
import ../rules/days { Weekday }
import ../rules/entries { Count, Event }
import ../rules/helpers { delivery_of, march, red, small_studio, working_studio }
import ./pages { drafted, facts_about, open_with, saved_diary }

with test_tabs

fn drop_wednesdays_and_thursdays(tab: BrowserTab) {
  tab.click("Change open days")
  tab.click(role(:checkbox, "Wed"))
  tab.click(role(:checkbox, "Thu"))
}

test "fewer open days from today keep the rate, and need less" {
  tab = open_with(working_studio(), "/studio")
  drop_wednesdays_and_thursdays(tab)
  tab.click("Save")
  expect tab.texts(css(".week .open")) == ["Mon", "Tue", "Fri"]
  expect facts_about(tab, "Red") == "about 3 tubs · 1 a day" and drafted(tab) == ["2", "0", "0"]
}

test "fewer open days all along mean that more was used on each" {
  tab = open_with(working_studio(), "/studio")
  drop_wednesdays_and_thursdays(tab)
  tab.click("It was like this before 1 Mar too")
  tab.click("Save")
  expect facts_about(tab, "Red") == "about 2.2 tubs · 1.8 a day"
}

test "the studio has to open on some day" {
  tab = open_with(working_studio(), "/studio")
  drop_wednesdays_and_thursdays(tab)
  for day in ["Mon", "Tue", "Fri"] { tab.click(role(:checkbox, day)) }
  tab.click("Save")
  expect tab.is_visible("Choose at least one day.")
}

test "saying that old open days held before then too leaves a later change alone" {
  var diary = working_studio()
  diary.write(march(-20), :open_days([:monday, :tuesday]))
  diary.write(march(-6), :open_days([:monday, :tuesday, :wednesday, :thursday]))
  tab = open_with(diary, "/diary")
  tab.click("Correct Mon, Tue")
  tab.click("It was like this before 8 Feb too")
  tab.click("Save")
  tab.click("Studio")
  expect tab.texts(css(".week .open")) == ["Mon", "Tue", "Wed", "Thu"]
}

test "new open days keep a rate that was learned only from deliveries to an empty shelf" {
  var diary = small_studio()
  diary.write(march(-6), delivery_of(red, 10, shelf: :was_empty))
  diary.write(march(1), delivery_of(red, 10, shelf: :was_empty))
  tab = open_with(diary, "/studio")
  drop_wednesdays_and_thursdays(tab)
  tab.click("Save")
  expect facts_about(tab, "Red") == "up to 10 tubs · 2+ a day"
}

// The studio changed to just Tuesdays, then Wednesdays, then Thursdays, and Saturdays are added to
// one of those weeks, or from today.
test "a change of open days holds until the next, and before its date only if that's ticked" {
  set_time_limit(120s)
  var diary = small_studio()
  diary.write(
    march(-30),
    each(Event.count(Count { supply: red, amount: 0 }), delivery_of(red, 6, shelf: :was_empty)),
  )
  starts = [march(-20), march(-13), march(-6), march(1)]
  for i in [2, 0, 1] { diary.write(starts[i], :open_days([Weekday.all[i + 1]])) }

  (changed, is_ticked) = (each(0..4), each(false, true))
  usual = Weekday.all[min(changed, 2) + 1]
  tab = open_with(diary, if changed == 3 { "/studio" } else { "/diary" })
  tab.click(if changed == 3 { "Change open days" } else { "Correct {usual.label}" })
  tab.click(role(:checkbox, "Sat"))
  if is_ticked {
    tab.click("It was like this before {days.short(starts[changed])} too")
  }

  tab.click("Save")

  (before, after) = (diary.calendar(), saved_diary(tab).calendar())
  for day in march(-40)..march(20) {
    is_changed =
      (is_ticked or day >= starts[changed]) and (changed >= 2 or day < starts[changed + 1])
    is_open = if is_changed {
      days.weekday(day) == usual or days.weekday(day) == :saturday
    } else {
      before.load_on(day) > 0
    }

    expect (after.load_on(day) > 0) == is_open
  }
}

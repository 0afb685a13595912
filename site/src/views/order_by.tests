import test_tabs { css }
import ../rules/diary { Diary }
import ../rules/entries { Period }
import ../rules/helpers { march, red, studio_with_notice }
import ./pages { open_with }

with test_tabs

// What's said of the cut-off, and whether it's a warning.
fn said_on(address: Str, diary: Diary) -> (List<Text>, Bool) {
  tab = open_with(diary, address)
  (tab.texts(css(".order-by b")), tab.count(css(".order-by.notice")) == 1)
}

fn is_warning(diary: Diary) -> Bool { said_on("/", diary).1 }

test "Outlook and Order give the draft's cut-off, if there's a notice" {
  address = each("/", "/order")
  expect said_on(address, studio_with_notice(7)) == (["Order by today, Mon 1 Mar"], true)
  expect said_on(address, studio_with_notice(8)) == (["Order by Sun 28 Mar"], false)
  expect said_on(address, studio_with_notice(0)) == ([], false)
}

test "the cut-off goes with the draft's truck, whether that's far off or held up" {
  expect open_with(studio_with_notice(40, [(12, 0), (30, 1)])).texts(css(".order-by"))
    == ["Order by Wed 24 Mar for the truck on Mon 3 May."]

  expect open_with(studio_with_notice(10, due: -6)).texts(css(".order-by"))
    == ["Order by Fri 19 Mar for the truck on Mon 29 Mar."]
}

test "it's a warning with three open days to go, counting today and the cut-off" {
  expect is_warning(studio_with_notice(5)) and not is_warning(studio_with_notice(4))
}

test "a closure brings the warning on, and a workshop's day is still one day" {
  var diary = studio_with_notice(3)
  expect said_on("/", diary) == (["Order by Fri 5 Mar"], false)
  diary.write(march(3), :period(Period { last: march(5), pace: :closed }))
  expect is_warning(diary)
  diary.write(march(1), :period(Period { last: march(2), pace: :triple }))
  expect is_warning(diary)
}

test "there's no warning about an empty draft" {
  var diary = studio_with_notice(7)
  diary.chosen[red] = 0
  expect said_on("/", diary) == (["Order by today, Mon 1 Mar"], false)
  expect not is_warning(studio_with_notice(7, [(36, 0)]))
}

test "the rain slider doesn't move the cut-off" {
  tab = open_with(studio_with_notice(8))
  tab.type("What if rain closes the road?", "7")
  expect tab.texts(css(".order-by")) == ["Order by Sun 28 Mar for the truck on Mon 5 Apr."]
}

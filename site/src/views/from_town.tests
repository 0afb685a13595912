import test_tabs { BrowserTab, css }
import ../rules/diary { Diary }
import ../rules/helpers { canvas, march, red, studio_with_notice, white, working_studio }
import ./pages { open_with }

with test_tabs

fn errands(tab: BrowserTab) -> List<Text> {
  tab.texts(css(".town .name, .town small, .town b")).chunks(3).map(it => it.join(" | "))
}

fn errands_in(diary: Diary) -> List<Text> { errands(open_with(diary, "/order")) }

test "there's a list only if something goes short before the draft can come" {
  expect not open_with(studio_with_notice(7), "/order").is_visible("Get from town")
  tab = open_with(studio_with_notice(8), "/order")
  expect tab.is_visible("Get from town")
    and errands(tab) == ["Red | Short from Tue 16 Mar | 15 tubs"]
  tab.click("Mark as ordered")
  expect errands(tab) == ["Red | Short from Tue 16 Mar | 15 tubs"]
}

test "a gap between two orders is covered, though the second leaves some over" {
  expect errands_in(studio_with_notice(40, [(12, 0), (30, 1)]))
    == ["Red | Short from Thu 1 Apr | 3 tubs"]
}

test "the truck's own day is one to cover" {
  expect errands_in(studio_with_notice(10, [(14, 0)])) == ["Red | Short from Mon 5 Apr | 1 tub"]
  expect errands_in(studio_with_notice(10, [(15, 0)])) == []
}

test "the soonest comes first, in whole units, and only supplies with an estimate are listed" {
  var diary = working_studio()
  diary.record_count(white, march(1), 0)
  diary.record_count(red, march(1), 250)
  expect errands_in(diary) == [
    "White | Out now, and short from Tue 2 Mar | 20 tubs",
    "Red | Short from Thu 4 Mar | 3 tubs",
  ]

  var unlearned = studio_with_notice(0)
  unlearned.record_count(canvas, march(1), 0)
  expect errands_in(unlearned) == []
}

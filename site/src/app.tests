import test_tabs { css, open_tab }

with test_tabs

const screens = ["/", "/count", "/order", "/diary", "/studio", "/supplies/2"]

test "every screen fits a phone" {
  set_time_limit(120s)
  tab = open_tab("/")
  tab.resize(360, 740)
  for address in screens {
    tab.visit(address)
    expect not tab.overflows_horizontally(css("html"))
  }
}

test "clicking and typing at random breaks no screen" {
  set_time_limit(240s)
  open_tab(screens[each(0..6)]).run_random_steps(40)
}

test "an unknown address leads back to the outlook" {
  tab = open_tab("/nowhere")
  tab.click("Go to the outlook")
  expect tab.is_visible("What runs out first")
}

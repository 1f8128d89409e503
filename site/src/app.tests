import test_tabs { css }
import ./views/helpers { open_log, small_log }

with test_tabs

test "every screen fits a phone, even with a long name" {
  tab = open_log(small_log.replace("acme", "sub_" + "0123456789".repeat(6)))
  tab.resize(390, 800)
  tab.click("Substitute")
  for screen in ["Log", "Queue", "Accounts", "Repair list"] {
    tab.click(screen)
    expect not tab.overflows_horizontally(css("html"))
      and not tab.overflows_horizontally(css("main"))
  }
}

test "the keyboard can reach every tooltip" {
  tab = open_log()
  for screen in ["Log", "Queue", "Repair list", "Accounts", "elm"] {
    tab.click(screen)
    expect tab.count(css("[data-tip]")) > 0
    expect tab.count(css("[data-tip]:not(button, [tabindex='0'])")) == 0
  }
}

test "nothing that's clicked at random makes the page panic" {
  set_time_limit(120s)
  open_log().run_random_steps(80)
}

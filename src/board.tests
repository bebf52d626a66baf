import test_tabs { css, open_tab }
import server/scenarios
import ./account { join_by_form }
import ./main { play }

with scenarios, test_tabs

test "a new office has no cases, and a sign-out clears every tab" {
  play(() => {
    tab = open_tab("/")
    join_by_form(tab, "ann")
    expect tab.texts(css(".stats dd")) == ["0"]
    open_tab("/").click("Sign out")
    expect tab.is_visible("Sign in") and not tab.is_visible("Open cases")
  })
}

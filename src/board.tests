import test_tabs { css }
import server/scenarios
import ./account { worker }
import ./main { play }

with scenarios, test_tabs

test "a new office has no cases, and a sign-out clears every tab" {
  play(() => {
    ann = worker("ann")
    tab = ann.open_tab("/")
    expect tab.texts(css(".stats dd")) == ["0"]
    ann.open_tab("/").click("Sign out")
    expect tab.is_visible("Sign in") and not tab.is_visible("Open cases")
  })
}

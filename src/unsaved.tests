// Nothing long that someone has typed is lost before they save it or throw it away.
import test_tabs { css }
import server/scenarios { wait }
import ./main { play }
import ./school { one_hand_in }

with scenarios, test_tabs

test "a rewrite of work that's been handed in is still there after a weekend" {
  play(() => {
    (essay, ann) = one_hand_in([2, 2, 2, 2])
    tab = ann.client.open_tab(essay.address())
    tab.click("Change my text")
    tab.type("Your work", "A long rewrite.")
    wait(5s)
    tab.close()
    wait(48h)
    expect ann.client.open_tab(essay.address()).screen().contains("A long rewrite.")
  })
}

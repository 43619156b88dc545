import test_tabs { css }
import server/scenarios
import ./account { joined }
import ./main { play }
import ./people { invited }

with scenarios

test "a teacher starts classes, and sees only their own" with test_tabs {
  play(() => {
    _ = invited("Uma", :teacher).0.send(Server.classes.start("Chemistry"))
    tab = invited("Tess", :teacher).0.open_tab("/")
    for name in ["English", "History"] {
      tab.click("Start a class")
      tab.type("Class name", name)
      tab.click("Start")
      tab.visit("/")
    }

    expect tab.texts(css(".class-card h2")) == ["History", "English"]
  })
}

test "a student can't start a class" with test_tabs {
  play(() => {
    ann = joined("Ann")
    expect not ann.open_tab("/").is_visible("Start a class")
    expect ann.send(Server.classes.start("Mine")) fails e and e.kind is :forbidden
  })
}

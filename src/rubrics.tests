import test_tabs { css }
import server/scenarios
import ./main { play }
import ./school { new_class }

with scenarios

test "a class starts from a template or from another class, and its students can read that"
    with test_tabs {
  play(() => {
    class = new_class()
    anns_tab = class.enroll("Ann").client.open_tab("/classes/{class.id}/rubric")
    expect anns_tab.texts(css(".quality h2")) == ["Argument", "Evidence", "Structure", "Style"]
    expect anns_tab.texts(css(".level-name"))[4..8]
      == ["1 Beginning", "2 Developing", "3 Secure", "4 Excellent"]
    expect anns_tab.texts(css(".level-description"))[6]
      == "Backs each main point, and explains how."

    tab = class.teacher.open_tab("/")
    (choice, first_quality) =
      each(("Lab report", "Hypothesis"), ("The same as English", "Argument"))
    tab.click("Start a class")
    tab.type("Class name", "Another")
    tab.type("Rubric to start from", choice)
    tab.click("Start")
    expect tab.texts(css(".quality h2"))[0] == first_quality
  })
}

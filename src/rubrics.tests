import test_tabs { css }
import server/scenarios { wait }
import ./helpers/samples { zoos_and_ann }
import ./helpers/school { changing_rubric, new_class }
import ./main { play }

with scenarios

test "a class starts from a template or from another class, and its students can read that"
    with test_tabs {
  play(() => {
    class = new_class()
    anns_tab = class.enroll("Ann").client.open_tab("/classes/{class.id}/rubric")
    expect anns_tab.texts(css(".quality h2")) == ["Argument", "Evidence", "Structure", "Style"]
    expect anns_tab.texts(css(".level-name"))[4..8]
      == ["1 Beginning", "2 Developing", "3 Secure", "4 Excellent"]
    expect anns_tab.texts(css(".level-description"))[6]
      == "Backs each main point, and explains how."

    tab = class.teacher.open_tab("/")
    (choice, first_quality) =
      each(("Lab report", "Hypothesis"), ("The same as English", "Argument"))
    tab.click("Start a class")
    tab.type("Class name", "Another")
    tab.type("Rubric to start from", choice)
    tab.click("Start")
    expect tab.texts(css(".quality h2"))[0] == first_quality
  })
}

test "a teacher adds, moves and removes qualities, and changes the levels" with test_tabs {
  play(() => {
    class = new_class()
    tab = class.teacher.open_tab("/classes/{class.id}/rubric")
    tab.click("Edit the rubric")
    tab.click("Remove quality 2")
    tab.click("Remove the top level")
    tab.click("Remove the top level")
    expect tab.is_disabled("Remove the top level")
    tab.click("Add a quality")
    tab.click("Add a level")
    tab.type("Level 3", "Superb")
    tab.type("Quality 4", " ")
    tab.type("Quality 4 at level 3", "Sounds like you.")
    tab.click("Save the rubric")
    expect tab.is_visible("Enter a name of up to 40 characters.")

    tab.type("Quality 4", "Voice")
    tab.press_in("Move Voice", "enter")
    tab.press("up")
    tab.press("enter")
    tab.click("Save the rubric")
    expect tab.texts(css(".quality h2")) == ["Argument", "Structure", "Voice", "Style"]
    expect tab.texts(css(".level-name"))[..3] == ["1 Beginning", "2 Developing", "3 Superb"]
    expect class.teacher.send(Server.rubrics.of_class(class.id)).qualities[2].descriptions
      == ["", "", "Sounds like you."]
  })
}

test "a student can't change the rubric" with test_tabs {
  play(() => {
    class = new_class()
    ann = class.enroll("Ann").client
    expect not ann.open_tab("/classes/{class.id}/rubric").is_visible("Edit the rubric")
    changing = changing_rubric(class.id, templates.essay, templates.lab_report)
    expect ann.send(changing) fails e and e.kind is :forbidden
  })
}

test "once work is handed in, the page offers only what's still allowed" with test_tabs {
  play(() => {
    (essay, ann) = zoos_and_ann()
    tab = essay.class.teacher.open_tab("/classes/{essay.class.id}/rubric/edit")
    tab.click("Remove quality 2")
    essay.hand_in(ann, [1, 1, 1, 1])
    wait(5s)
    expect not tab.is_visible("Add a quality") and not tab.is_visible("Add a level")
    tab.type("Quality 2 at level 1", "No sources.")
    tab.click("Save the rubric")
    expect tab.texts(css(".quality h2"))[1] == "Evidence"
    expect tab.texts(css(".level-description"))[4] == "No sources."

    tab.visit(essay.address())
    expect tab.is_visible("Edit") and not tab.is_visible("Delete")
  })
}

test "a rubric that the page couldn't draw is refused, even from a direct call" {
  play(() => {
    (qualities, status) = each(
      (`{"id":1,"name":"A","descriptions":["",""]}`, 200),
      ("", 400),
      (`{"id":1,"name":"A","descriptions":[""]}`, 400),
      (
        `{"id":1,"name":"A","descriptions":["",""]},{"id":1,"name":"B","descriptions":["",""]}`,
        400,
      ),
    )
    body = `{"name":"Art","rubric":{"levels":["Low","High"],"qualities":[` + qualities + "]}}"
    teacher = new_class().teacher.with_header("idempotency-key", "start")
    expect teacher.post("/_calls/classes/start", body).status() == status
  })
}

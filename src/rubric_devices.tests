// A teacher changes one rubric on two devices.
import test_tabs { css, open_tab, BrowserTab }
import server/scenarios { wait }
import ../share/rubric { Rubric }
import ./main { play }
import ./rubrics
import ./school { new_class, on_device, TestClass }
import ./templates

with scenarios, test_tabs

fn editor_address(class: TestClass) -> Text { "/classes/{class.id}/rubric/edit" }

fn two_editors() -> (TestClass, BrowserTab, BrowserTab) {
  class = new_class()
  address = editor_address(class)
  (class, on_device("school", "Tess", address), on_device("home", "Tess", address))
}

fn saved(class: TestClass) -> Rubric { class.teacher.send(Server.rubrics.of_class(class.id)) }

const save = "Save the rubric"

// An open editor's next save is stopped once, so that she can check what has come in.
fn save_after_a_stop(tab: BrowserTab) {
  tab.click(save)
  expect tab.has_text(css(".form-error"), "has changed since you opened it")
  tab.click(save)
}

test "a description that was left at school is saved after the top level is removed at home" {
  play(() => {
    (class, school, home) = two_editors()
    school.type("Quality 2 at level 1", "No sources.")
    school.close()
    home.click("Remove the top level")
    home.click(save)

    tab = open_tab(editor_address(class), browser: "school")
    expect tab.count(css("textarea")) == 12
    tab.click(save)
    expect saved(class).levels == ["Beginning", "Developing", "Secure"]
    expect saved(class).qualities[1].descriptions
      == ["No sources."] + templates.essay.qualities[1].descriptions[1..3]
  })
}

test "a quality from one open editor and a level from another are both saved" {
  set_time_limit(2m)
  play(() => {
    (class, school, home) = two_editors()
    school.click("Add a quality")
    school.type("Quality 5", "Voice")
    is_level_first = each(true, false)
    if not is_level_first { school.click(save) }
    wait(2s)
    home.click("Add a level")
    home.type("Level 5", "Superb")
    if is_level_first { school.click(save) }
    wait(2s)
    expect home.count(css("textarea")) == 25
    if is_level_first { save_after_a_stop(home) } else { home.click(save) }

    rubric = saved(class)
    expect rubric.levels == templates.essay.levels + ["Superb"] and rubric.qualities.size == 5
    expect rubric.qualities[4].name == "Voice"
    expect rubric.qualities[4].descriptions == ["", "", "", "", ""]
  })
}

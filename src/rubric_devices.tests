// A teacher changes one rubric on two devices.
import test_tabs { css, open_tab, BrowserTab }
import server/scenarios { wait }
import ../share/rubric { Rubric }
import ./helpers/accounts { on_device }
import ./helpers/school { new_class, TestClass }
import ./main { play }
import ./rubrics
import ./templates

with scenarios, test_tabs

fn editor_address(class: TestClass) -> Text { "/classes/{class.id}/rubric/edit" }

fn two_editors() -> (TestClass, BrowserTab, BrowserTab) {
  class = new_class()
  address = editor_address(class)
  (class, on_device("school", "Tess", address), on_device("home", "Tess", address))
}

fn saved(class: TestClass) -> Rubric { class.teacher.send(Server.rubrics.of_class(class.id)) }

const save = "Save the rubric"

// An open editor's next save is stopped once, so that she can check what has come in.
fn save_after_a_stop(tab: BrowserTab) {
  tab.click(save)
  expect tab.has_text(css(".form-error"), "has changed since you opened it")
  tab.click(save)
}

test "a description that was left at school is saved after the top level is removed at home" {
  play(() => {
    (class, school, home) = two_editors()
    school.type("Quality 2 at level 1", "No sources.")
    school.close()
    home.click("Remove the top level")
    home.click(save)

    tab = open_tab(editor_address(class), browser: "school")
    expect tab.count(css("textarea")) == 12
    tab.click(save)
    expect saved(class).levels == ["Beginning", "Developing", "Secure"]
    expect saved(class).qualities[1].descriptions
      == ["No sources."] + templates.essay.qualities[1].descriptions[1..3]
  })
}

test "a quality from one open editor and a level from another are both saved" {
  set_time_limit(2m)
  play(() => {
    (class, school, home) = two_editors()
    school.click("Add a quality")
    school.type("Quality 5", "Voice")
    is_level_first = each(true, false)
    if not is_level_first { school.click(save) }
    wait(2s)
    home.click("Add a level")
    home.type("Level 5", "Superb")
    if is_level_first { school.click(save) }
    wait(2s)
    expect home.count(css("textarea")) == 25
    if is_level_first { save_after_a_stop(home) } else { home.click(save) }

    rubric = saved(class)
    expect rubric.levels == templates.essay.levels + ["Superb"] and rubric.qualities.size == 5
    expect rubric.qualities[4].name == "Voice"
    expect rubric.qualities[4].descriptions == ["", "", "", "", ""]
  })
}

test "if the two devices' qualities are too many together, she's told so, and can remove one" {
  set_time_limit(2m)
  play(() => {
    (class, school, home) = two_editors()
    for (tab, count) in [(school, 6), (home, 1)] {
      for number in 5..5 + count {
        tab.click("Add a quality")
        tab.type("Quality {number}", "Q")
      }
    }

    home.click(save)
    wait(2s)
    school.click(save)
    expect school.has_text(css("main"), "A rubric needs 1 to 10 qualities.")
    school.click("Remove quality 1")
    save_after_a_stop(school)
    expect saved(class).qualities.size == 10
  })
}

test "a description that's too long goes with its level, whichever device removes that" {
  set_time_limit(2m)
  play(() => {
    (class, school, home) = two_editors()
    school.paste("Quality 1 at level 4", "a".repeat(301))
    if each(true, false) {
      school.click("Remove the top level")
      school.click(save)
    } else {
      home.click("Remove the top level")
      home.click(save)
      wait(2s)
      save_after_a_stop(school)
    }

    expect not school.is_visible(save) and saved(class).levels.size == 3
  })
}

test "a save whose reply is lost leaves no draft behind after a reload" {
  play(() => {
    (class, school, _) = two_editors()
    school.click("Remove the top level")
    school.set_network(:lost_reply(100))
    school.click(save)
    school.set_network(:ok)
    school.reload()
    wait(15s)
    expect saved(class).levels.size == 3 and school.stored_keys(:unsent).is_empty()
  })
}

// ## Any two sets of changes

type LevelNumber = Int where 1 <= it <= 6

type Change =
  | name_level(LevelNumber)
  | describe_argument(LevelNumber)
  | describe_evidence(LevelNumber)
  | add_level
  | remove_level
  | add_quality

type Changes = List<Change> where 1 <= it.size <= 3

// A plain model of one device's rubric. `texts` goes by row and level, and has the levels' names
// in the row "".
data PlainRubric { level_count: Int, qualities: List<Text>, texts: Map<(Text, Int), Text> }

fn PlainRubric.new(rubric: Rubric) -> PlainRubric {
  var texts = Map<(Text, Int), Text>()
  for i, name in rubric.levels {
    texts[("", i + 1)] = name
    for quality in rubric.qualities { texts[(quality.name, i + 1)] = quality.descriptions[i] }
  }

  PlainRubric {
    level_count: rubric.levels.size,
    qualities: rubric.qualities.map(it => Text(it.name)),
    texts,
  }
}

fn PlainRubric.text(self, row: Text, level: Int) -> Text { @texts.get((row, level)) else "" }

// A level that's too high stands for the top one.
fn PlainRubric.write(edit self, tab: BrowserTab, row: Text, level: Int, text: Str) {
  at = min(level, @level_count)
  @texts[(row, at)] = text
  match @qualities.find(row) {
    some(index) => tab.type("Quality {index + 1} at level {at}", text)
    none => tab.type("Level {at}", text)
  }
}

// Makes the changes in an editor, and returns what that should then have.
fn make(changes: [Change], tab: BrowserTab, device: Str) -> PlainRubric {
  var model = PlainRubric(templates.essay)
  for i, change in changes {
    text = "{device} {i}"
    match change {
      :name_level(level) => model.write(tab, "", level, text)
      :describe_argument(level) => model.write(tab, "Argument", level, text)
      :describe_evidence(level) => model.write(tab, "Evidence", level, text)
      :add_level => if model.level_count < 6 {
        tab.click("Add a level")
        model.level_count += 1
        model.write(tab, "", 6, text)
      }
      :remove_level => if model.level_count > 2 {
        tab.click("Remove the top level")
        model.level_count -= 1
        top = model.level_count
        model.texts.retain((key, _) => key.1 <= top)
      }
      :add_quality => {
        tab.click("Add a quality")
        model.qualities.push(text)
        tab.type("Quality {model.qualities.size}", text)
      }
    }

    wait(1s)
  }

  model
}

// Answers each question about something that both devices changed.
fn keep_mine(tab: BrowserTab) {
  for level in 1..=6 {
    for field in ["input", "[aria-label^='Quality 1 ']", "[aria-label^='Quality 2 ']"] {
      button = css(".levels > :nth-child({level}):has({field}) button", text: "Keep mine")
      if tab.is_visible(button) { tab.click(button) }
    }
  }

  if tab.is_visible("Keep mine") { tab.click("Keep mine") }
}

test "whatever two devices change, the later save has both, and a description for each level" (
  at_school: Changes,
  at_home: Changes,
  is_left_open: Bool,
) {
  set_time_limit(2m)
  play(() => {
    (class, first_tab, home) = two_editors()
    mine = make(at_school, first_tab, "school")
    if not is_left_open { first_tab.close() }
    theirs = make(at_home, home, "home")
    home.click(save)
    wait(2s)

    before = PlainRubric(templates.essay)
    level_count = if mine.level_count == before.level_count {
      theirs.level_count
    } else {
      mine.level_count
    }

    tab = if is_left_open { first_tab } else { open_tab(editor_address(class), browser: "school") }
    expect tab.count(css("textarea")) == level_count * tab.count(css(".name input"))
    tab.click(save)
    if tab.is_visible(save) {
      keep_mine(tab)
      tab.click(save)
    }

    expect not tab.is_visible(save)
    after = PlainRubric(saved(class))
    expect after.level_count == level_count
    expect after.qualities.sorted() == (mine.qualities + theirs.qualities[4..]).sorted()
    for (row, level), text in after.texts {
      is_mine = level <= mine.level_count and mine.text(row, level) != before.text(row, level)
      if is_mine {
        expect text == mine.text(row, level)
      } else if row == "" and level > theirs.level_count {
        expect text == "Level {level}"  // She has kept a level above one that was removed.
      } else {
        expect text == theirs.text(row, level)
      }
    }
  })
}

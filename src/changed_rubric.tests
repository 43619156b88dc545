// Until the first hand-in, a teacher can change the rubric that a student has begun to mark by.
import test_tabs { css }
import server/scenarios { wait }
import ../share/rubric { Quality, Rubric }
import ./helpers/browser { choose }
import ./helpers/samples { zoos_and_ann }
import ./helpers/school { changing_rubric, TestClass }
import ./main { play }
import ./templates

with scenarios, test_tabs

fn change_rubric(class: TestClass, to: Rubric) {
  _ = class.teacher.send(changing_rubric(class.id, templates.essay, to))
  wait(5s)
}

test "a draft's marks stay with their qualities if those are reordered while the student is away" {
  play(() => {
    (essay, ann) = zoos_and_ann()
    tab = ann.client.open_tab(essay.address())
    tab.type("Your work", "Zoos are arks.")
    choose(tab, [4, 3, 2, 1])
    tab.visit("/")
    change_rubric(essay.class, Rubric {
      ..templates.essay,
      qualities: templates.essay.qualities.reversed(),
    })

    tab.visit(essay.address())
    if tab.is_visible("Continue here") { tab.click("Continue here") }
    tab.click("Hand in")
    expect essay.as_seen_by(ann).self_marks?.levels() == [1, 2, 3, 4]
  })
}

type Change = reorder | remove | add | replace | rename | reword | drop_level | reverse_levels

fn Change.rubric(self) -> Rubric {
  Rubric { levels, qualities } = templates.essay
  voice = Quality { id: 5, name: "Voice", descriptions: ["", "", "", ""] }
  match self {
    :reorder => Rubric { levels, qualities: qualities[1..] + qualities[..1] }
    :remove => Rubric { levels, qualities: qualities[1..] }
    :add => Rubric { levels, qualities: [voice] + qualities }
    :replace => Rubric { levels, qualities: [voice] + qualities[1..] }
    :rename => Rubric { levels, qualities: [Quality { ..voice, id: 1 }] + qualities[1..] }
    :reword => Rubric {
      levels,
      qualities: qualities.map(it => Quality { ..it, descriptions: voice.descriptions }),
    }
    :drop_level => Rubric {
      levels: levels[..3],
      qualities: qualities.map(it => Quality { ..it, descriptions: it.descriptions[..3] }),
    }
    :reverse_levels => Rubric { levels: levels.reversed(), qualities }
  }
}

test "however the rubric changes, a student keeps their words and the choices that still mean the same" {
  set_time_limit(5m)
  play(() => {
    (essay, ann) = zoos_and_ann()
    tab = ann.client.open_tab(essay.address())
    tab.type("Your work", "Zoos are arks.")
    chosen = [
      "Argument: 4 Excellent",
      "Evidence: 3 Secure",
      "Structure: 2 Developing",
      "Style: 1 Beginning",
    ]
    for label in chosen { tab.click(label) }
    for it in templates.essay.qualities { tab.type("Note on {it.name}", "About {it.id}.") }

    (change, is_away) = (Change.all[each(0..Change.all.size)], each(false, true))
    changed = change.rubric()
    if is_away { tab.visit("/") }
    change_rubric(essay.class, changed)
    if is_away { tab.visit(essay.address()) }
    if tab.is_visible("Continue here") { tab.click("Continue here") }

    var levels = List<Int>()
    for quality in changed.qualities {
      note = if quality.id == 5 { "" } else { "About {quality.id}." }
      expect tab.value("Note on {quality.name}") == note
      var kept: Int? = none
      for i, level in changed.levels {
        label = "{quality.name}: {i + 1} {level}"
        is_kept = chosen.has(label) and changed.levels == templates.essay.levels
        expect tab.is_checked(label) == is_kept
        if is_kept { kept = i + 1 }
      }

      if kept is none { tab.click("{quality.name}: 2 {changed.levels[1]}") }
      levels.push(kept else 2)
    }

    expect tab.has_text(css("main"), "has changed the rubric") == (change is not :reword)
    tab.click("Hand in")
    saved = essay.as_seen_by(ann)
    expect saved.text == "Zoos are arks." and saved.self_marks?.levels() == levels
  })
}

test "a student who hasn't begun just gets the new rubric" {
  play(() => {
    (essay, ann) = zoos_and_ann()
    tab = ann.client.open_tab(essay.address())
    change_rubric(essay.class, Change.remove.rubric())
    expect not tab.has_text(css("main"), "has changed the rubric")
    tab.type("Your work", "Zoos are arks.")
    for name in ["Evidence", "Structure", "Style"] { tab.click("{name}: 3 Secure") }
    tab.click("Hand in")
    expect essay.as_seen_by(ann).self_marks?.levels() == [3, 3, 3]
  })
}

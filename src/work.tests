import test_tabs { css }
import time
import server/scenarios { kill, start, wait }
import ../share/marksheets { sheet_of }
import ./helpers/browser { choose }
import ./helpers/samples { one_hand_in, zoos_and_ann }
import ./helpers/school { changing_rubric }
import ./main { play }
import ./templates

with scenarios

test "work is handed in once, even if it's sent again after a restart" {
  play(() => {
    (essay, ann) = zoos_and_ann()
    same_call = ann.client.with_header("idempotency-key", "first")
    same_call.send(essay.handing_in([4, 3, 2, 1]))
    kill()
    start([])
    same_call.send(essay.handing_in([4, 3, 2, 1]))
    expect ann.client.send(essay.handing_in([1, 1, 1, 1])) fails e
      and e.message == "You've already handed this in."
    expect essay.as_seen_by(ann).self_marks == sheet_of([4, 3, 2, 1])
  })
}

test "marks that don't fit the rubric are refused" {
  play(() => {
    (essay, ann) = zoos_and_ann()
    levels: List<marks.Level> = each([], [1, 1, 1], [1, 1, 1, 5], [1, 1, 1, 1, 1])
    refusal = "Choose one of the rubric's levels for each quality."
    expect ann.client.send(essay.handing_in(levels)) fails e and e.message == refusal
    essay.hand_in(ann, [2, 2, 2, 2])
    expect ann.client.send(essay.changing_marks([2, 2, 2, 2], levels)) fails e
      and e.message == refusal
  })
}

test "a teacher can't hand in work, and nor can anyone for a deleted assignment" {
  play(() => {
    (essay, ann) = zoos_and_ann()
    expect essay.class.teacher.send(essay.handing_in([1, 1, 1, 1])) fails e and e.kind is :forbidden
    essay.delete()
    expect ann.client.send(essay.handing_in([1, 1, 1, 1])) fails e
      and e.message == "That assignment has been deleted."
  })
}

test "marks that were chosen by an older rubric are refused" {
  play(() => {
    (essay, ann) = zoos_and_ann()
    _ = essay.class.teacher.send(
      changing_rubric(essay.class.id, templates.essay, templates.lab_report)
    )
    expect ann.client.send(essay.handing_in([1, 2, 3, 4])) fails e
      and e.message.contains("has just changed the rubric")
  })
}

test "a hand-in keeps its assignment, and fixes all of the rubric but its descriptions" {
  play(() => {
    (essay, _) = one_hand_in([1, 2, 3, 4])
    expect essay.delete() fails e and e.message.contains("can't be deleted")

    saved = templates.essay
    reordered = Rubric { ..saved, qualities: saved.qualities.reversed() }
    expect essay.class.teacher.send(changing_rubric(essay.class.id, saved, reordered)) fails e
      and e.message.contains("only the descriptions can change")
    reworded = Rubric {
      ..saved,
      qualities: saved.qualities.map(quality => rubric.Quality {
        ..quality,
        descriptions: ["a", "b", "c", "d"],
      }),
    }

    expect essay.class.teacher.send(changing_rubric(essay.class.id, saved, reworded)).rubric()
      == reworded
  })
}

test "only a new text moves the time of a hand-in, and it can be of the greatest length" {
  play(() => {
    (essay, ann) = zoos_and_ann()
    (first, second) = (longest_text("🦓"), longest_text("🦒"))
    essay.hand_in(ann, [1, 1, 1, 1], text: first)
    handed_in_at = essay.as_seen_by(ann).handed_in_at
    wait(20m)
    _ = ann.client.send(essay.changing_marks([1, 1, 1, 1], [2, 2, 2, 2]))
    _ = ann.client.send(Server.work.change_text(essay.class.id, essay.id, 1, Edit.of(first, first)))
    expect essay.as_seen_by(ann).handed_in_at == handed_in_at
    _ = ann.client.send(
      Server.work.change_text(essay.class.id, essay.id, 1, Edit.of(first, second))
    )
    expect essay.as_seen_by(ann).handed_in_at >= handed_in_at + 20m
  })
}

fn longest_text(character: Str) -> WorkText {
  WorkText.of(character.repeat(50_000)) else panic("it just fits")
}

// ## Through the page

test "a student hands in, but not before marking every quality, and then changes both"
    with test_tabs {
  play(() => {
    (essay, ann) = zoos_and_ann()
    tab = ann.client.open_tab(essay.address())
    tab.type("Your work", "Zoos  are\nprisons.")
    expect tab.is_visible("3 words")
    choose(tab, [4, 3, 2])
    tab.click("Hand in")
    expect tab.texts(css(".field-error")) == ["This is required."]
    expect ann.client.send(Server.work.mine(essay.class.id, essay.id)).handed_in.is_empty()

    choose(tab, [4, 3, 2, 1])
    tab.type("Note on Style", "It's rushed.")
    tab.click("Hand in")
    expect tab.texts(css(".chosen b")) == ["4", "3", "2", "1"] and tab.is_visible("It's rushed.")

    tab.click("Change my marks")
    tab.press_in("Argument: 4 Excellent", "left")
    tab.press("left")
    tab.click("Save my marks")
    tab.click("Change my text")
    tab.type("Your work", "Zoos are arks.")
    tab.click("Save my text")
    expect tab.texts(css(".chosen b")) == ["2", "3", "2", "1"] and tab.is_visible("Zoos are arks.")
  })
}

test "a draft lasts through a reload, and is handed in once whatever the network does"
    with test_tabs {
  play(() => {
    (essay, ann) = zoos_and_ann()
    tab = ann.client.open_tab(essay.address())
    tab.type("Your work", "Zoos are arks.")
    choose(tab, [4, 3, 2, 1])
    tab.reload()
    tab.set_network(each(:lost_request(1), :lost_reply(1), :repeat(5s)))
    tab.click("Hand in")
    wait(45s)
    expect tab.texts(css(".chosen b")) == ["4", "3", "2", "1"] and tab.is_visible("Zoos are arks.")
    expect not tab.has_text(css("body"), "already handed")
  })
}

test "work is taken after its due date, and is then called late" with test_tabs {
  play(() => {
    (essay, ann) = zoos_and_ann(due: time.parse("2027-03-01T09:20:00Z"))
    is_late = each(false, true)
    if is_late { wait(20m) }
    essay.hand_in(ann, [1, 1, 1, 1])
    expect ann.client.open_tab(essay.address()).is_visible("Late") == is_late
  })
}

test "a student's open page shows nothing of the teacher's marks, and then both sets at release"
    with test_tabs {
  play(() => {
    (essay, ann) = one_hand_in([4, 3, 2, 1])
    tab = ann.client.open_tab(essay.address())
    essay.mark(ann, [2, 2, 2, 3])
    wait(5s)
    expect tab.has_text(css("main"), "Marked, and waiting for release.")
    expect not tab.is_visible("Change my text") and not tab.is_visible("Grade")

    essay.release(ann)
    wait(5s)
    expect tab.texts(css(".level.by-student b")) == ["4", "3", "2", "1"]
    expect tab.texts(css(".level.by-teacher b")) == ["2", "2", "2", "3"]
    expect tab.texts(css(".pin"))
      == ["Teacher", "You", "Teacher", "You", "You", "Teacher", "You", "Teacher"]
    expect tab.texts(css(".gap")) == ["+2 Overrated", "+1 Overrated", "Agreed", "−2 Underrated"]
    expect tab.texts(css(".stats dt + dd")) == ["9 / 16", "10 / 16", "1 of 4"]
    expect tab.is_visible("56%, from the teacher's marks alone")
    expect not tab.is_visible("Change my marks")
  })
}

test "marks that arrive just after their release are refused, and the student is told why"
    with test_tabs {
  play(() => {
    (essay, ann) = one_hand_in([4, 3, 2, 1])
    essay.mark(ann, [2, 2, 2, 3])
    tab = ann.client.open_tab(essay.address())
    tab.click("Change my marks")
    choose(tab, [2])
    tab.set_network(:late_request(2s))
    tab.click("Save my marks")
    essay.release(ann)
    wait(5s)
    expect tab.has_text(css("body"), "Your result has been released, so your marks are fixed.")
    expect tab.texts(css(".level.by-student b")) == ["4", "3", "2", "1"]
  })
}

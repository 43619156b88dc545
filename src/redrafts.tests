// Asking for a redraft, and handing it in. results.tests has what it does to grades and charts.
import tasks
import test_tabs { css }
import time
import server/scenarios { wait }
import ../share/marksheets { sheet_of }
import ./helpers/accounts { signed_in }
import ./helpers/browser { choose }
import ./helpers/samples { first_text, second_text, two_results, zoos_and_ann }
import ./helpers/school { new_class, TestAssignment }
import ./main { play }
import ./unfinished

with scenarios

test "a redraft is changed, marked blind and released as any work is, and attempt 1 stays as it was" {
  play(() => {
    (zoos, ann) = two_results()
    first = zoos.as_seen_by(ann)
    redraft = zoos.ask_to_redraft(ann)
    redraft.hand_in(ann, [1, 1, 1, 1])
    _ = ann.client.send(redraft.changing_text(second_text))
    expect redraft.as_teacher_sees(ann).feedback is none

    redraft.mark(ann, [3, 4, 3, 2])
    _ = ann.client.send(redraft.changing_marks([1, 1, 1, 1], [3, 3, 3, 3]))
    expect ann.client.send(redraft.changing_text("Better.")) fails e
      and e.message.contains("its text can't change now")
    hers = redraft.as_seen_by(ann)
    expect hers.stage is :marked and hers.feedback is none and hers.grade is none
    expect redraft.as_teacher_sees(ann).self_marks is none
    expect zoos.as_seen_by(ann) == first and zoos.as_teacher_sees(ann) == first

    redraft.release(ann)
    both = redraft.as_seen_by(ann)
    expect both == redraft.as_teacher_sees(ann) and both.text == second_text
    expect both.self_marks == sheet_of([3, 3, 3, 3]) and both.grade?.points == 12
    expect zoos.as_seen_by(ann) == first and zoos.as_teacher_sees(ann) == first
  })
}

test "only the class's teacher asks or withdraws, and nobody hands in a redraft unasked" {
  play(() => {
    (zoos, ann) = two_results()
    for attempt in [-1, 0, 2, 3, 4] {
      expect TestAssignment { ..zoos, attempt }.hand_in(ann, [3, 3, 3, 3]) fails e
        and e.message == "Your teacher isn't asking for this redraft."
    }

    redraft = zoos.next_attempt()
    for client in [ann.client, new_class(teacher_name: "Otto").teacher, signed_in("admin")] {
      expect client.send(redraft.asking(ann)) fails e and e.kind is :forbidden | :not_found
      expect client.send(zoos.asking_everyone()) fails e and e.kind is :forbidden | :not_found
      expect client.send(redraft.withdrawing(ann)) fails e and e.kind is :forbidden | :not_found
    }
  })
}

test "a student is only asked if they're in the class, with a release and no open request" {
  play(() => {
    (zoos, ann) = two_results()
    (class, redraft) = (zoos.class, zoos.next_attempt())
    (bo, cy, di) = (class.enroll("Bo"), class.enroll("Cy"), class.enroll("Di"))
    zoos.hand_in(bo, [1, 1, 1, 1])
    zoos.mark(bo, [2, 2, 2, 2])
    zoos.finish(di, own: [1, 1, 1, 1], given: [2, 2, 2, 2])
    class.remove(di)
    expect class.teacher.send(redraft.asking(di)) fails e and e.kind is :not_found
    for asking in [
      redraft.asking(bo),
      redraft.asking(cy),
      zoos.asking(cy),
      redraft.next_attempt().asking(ann),
    ] {
      expect class.teacher.send(asking) fails e and e.message.contains("latest attempt is released")
    }

    expect class.teacher.send(zoos.asking_everyone()) == 1
    expect class.teacher.send(zoos.asking_everyone()) == 0
    expect class.teacher.send(redraft.asking(ann)) fails e and e.message.contains("already asked")
    expect [ann, bo, cy].map(
      it => it.client.send(Server.work.mine(class.id, zoos.id)).request?.attempt
    ) == [some(2), none, none]
  })
}

test "there's no fourth attempt" {
  play(() => {
    (zoos, ann) = two_results()
    second = zoos.ask_to_redraft(ann)
    second.finish(ann, own: [3, 3, 3, 3], given: [3, 4, 3, 2])
    third = second.ask_to_redraft(ann)
    third.finish(ann, own: [3, 3, 3, 3], given: [1, 2, 2, 2])
    expect third.ask_to_redraft(ann) fails e and e.message == "A student has 3 attempts at most."
    expect zoos.class.teacher.send(zoos.asking_everyone()) == 0
  })
}

test "a request is withdrawn until its redraft is handed in, and an unfinished text stays" {
  play(() => {
    (zoos, ann) = two_results()
    (teacher, redraft) = (zoos.class.teacher, zoos.ask_to_redraft(ann))
    ann.client.send(zoos.typing("My essay."))
    typed = zoos.unfinished(ann)
    teacher.send(redraft.withdrawing(ann))
    expect redraft.hand_in(ann, [3, 3, 3, 3]) fails e and e.message.contains("isn't asking")

    // A withdrawal of the first request doesn't take this one.
    teacher.send(redraft.asking(ann, due: time.parse("2027-03-05T12:00:00Z")))
    expect teacher.send(redraft.withdrawing(ann)) fails e and e.code == "changed_elsewhere"
    expect typed.text == "My essay." and zoos.unfinished(ann) == typed

    redraft.hand_in(ann, [3, 3, 3, 3])
    expect teacher.send(redraft.withdrawing(ann)) fails e
      and e.message.contains("has been handed in")
    expect ann.client.send(Server.unfinished.list()).is_empty()
  })
}

test "if a redraft races with its withdrawal, just one of them is saved" {
  play(() => {
    (zoos, ann) = two_results()
    redraft = zoos.ask_to_redraft(ann)
    simulate(only: [], () => {
      statuses = tasks.map_index(2, i => if i == 0 {
        ann.client.post_call(redraft.handing_in([3, 3, 3, 3])).status()
      } else {
        zoos.class.teacher.post_call(redraft.withdrawing(ann)).status()
      })

      hers = ann.client.send(Server.work.mine(zoos.class.id, zoos.id))
      expect statuses.sorted() == [200, 400] and hers.request is none
      expect hers.handed_in.size == if statuses[0] == 200 { 2 } else { 1 }
    })
  })
}

// ## A student's screens

test "a student finds a request, redrafts from their last text, and keeps their grade until release"
    with test_tabs {
  set_time_limit(2m)
  play(() => {
    (zoos, ann) = two_results()
    redraft = zoos.ask_to_redraft(ann)
    (home, list) = (ann.client.open_tab("/"), ann.client.open_tab("/classes/{zoos.class.id}"))
    expect home.texts(css(".badge")) == ["1 to hand in"]
    expect list.texts(css(".badge")) == ["Released: 8 / 16", "Redraft to do", "Released: 11 / 16"]

    tab = ann.client.open_tab(zoos.address())
    expect tab.value("Your work") == first_text and tab.count(css("input:checked")) == 0
    expect tab.has_text(css("#hand-in"), "its grade replaces your 8 / 16, even if it's lower.")
    tab.type("Your work", second_text)
    choose(tab, [3, 3, 3, 3])
    tab.click("Attempt 1: 8 / 16")
    expect tab.texts(css("details .work-text")) == ["Zoos are arks. They are nice."]
    expect tab.texts(css("details .gap")) == ["+2 Overrated", "+1 Overrated", "Agreed", "Agreed"]
    expect tab.is_visible("Save my note")
    tab.click("Hand in")
    expect redraft.as_seen_by(ann).text == second_text

    redraft.mark(ann, [3, 4, 3, 2])
    wait(5s)
    expect tab.has_text(css("main"), "Marked, and waiting") and not tab.is_visible("Change my text")
    tab.click("Change my marks")
    choose(tab, [2])
    tab.click("Save my marks")
    expect tab.texts(css(".chosen b")) == ["2", "3", "3", "3"] and home.count(css(".badge")) == 0
    expect list.texts(css(".badge"))[..2] == ["Released: 8 / 16", "Redraft handed in"]

    redraft.release(ann)
    wait(5s)
    expect tab.texts(css("main > .stats dt + dd")) == ["12 / 16", "11 / 16", "1 of 4"]
    expect tab.texts(css("details .stats dt + dd")) == ["8 / 16", "11 / 16", "2 of 4"]
    expect list.texts(css(".badge")) == ["Released: 12 / 16", "Released: 11 / 16"]
  })
}

test "a withdrawn redraft's text can be found and copied, and the next request starts from it"
    with test_tabs {
  set_time_limit(2m)
  play(() => {
    (zoos, ann) = two_results()
    redraft = zoos.ask_to_redraft(ann)
    tab = ann.client.open_tab(zoos.address())
    tab.type("Your work", "Zoos are prisons.")

    // With no wait, the withdrawal comes before the text's first save.
    wait(each(5s, 0s))
    zoos.class.teacher.send(redraft.withdrawing(ann))
    wait(5s)
    tab.visit("/")
    expect tab.count(css(".badge")) == 0
    tab.click("Zoos")
    expect tab.is_visible("8 / 16") and not tab.is_visible("Hand in")
    tab.click("Copy")
    expect tab.copied() == "Zoos are prisons."

    _ = zoos.ask_to_redraft(ann)
    wait(5s)
    expect tab.value("Your work") == "Zoos are prisons."
      and tab.has_text(css("main"), "as attempt 2")
  })
}

test "a third attempt starts from the second's text, can be emptied, and can be begun again"
    with test_tabs {
  play(() => {
    (zoos, ann) = two_results()
    second = zoos.ask_to_redraft(ann)
    second.finish(ann, own: [3, 3, 3, 3], given: [3, 4, 3, 2])
    _ = second.ask_to_redraft(ann)
    tab = ann.client.open_tab(zoos.address())
    expect tab.value("Your work") == "My essay."
    expect tab.texts(css("summary")) == ["Attempt 1: 8 / 16", "Attempt 2: 12 / 16"]
    tab.type("Your work", "")
    wait(5s)
    tab.reload()
    expect tab.value("Your work") == ""

    tab.click("Start again from attempt 2")
    tab.click("Discard it")
    expect tab.value("Your work") == "My essay."
    tab.type("Your work", first_text)
    wait(5s)
    expect zoos.unfinished(ann).text == first_text
  })
}

test "a redraft is late by its request's date alone" with test_tabs {
  play(() => {
    (zoos, ann) = two_results()
    due = each(time.parse("2027-03-05T12:00:00Z"), none)
    redraft = zoos.ask_to_redraft(ann, due: due)

    // The scene began on Monday, when Zoos was due, and that date is Friday.
    wait(72h)
    signed_in("Ann").send(redraft.handing_in([3, 3, 3, 3]))
    thursday = signed_in("Ann").open_tab(zoos.address())
    expect thursday.count(css(".badge.danger")) == 0
    expect thursday.has_text(
      css("main > header"),
      if due is none { "No due date" } else { "Due Mar 5" },
    )
    thursday.close()

    wait(48h)
    _ = signed_in("Ann").send(redraft.changing_text("Better."))
    saturday = signed_in("Ann").open_tab(zoos.address())
    saturday.click("Attempt 1: 8 / 16")
    expect saturday.is_visible("Late") == (due is not none)
    expect saturday.count(css("details .badge.danger")) == 0
  })
}

test "a student's list only calls a redraft overdue after its request's date" with test_tabs {
  play(() => {
    (zoos, ann) = two_results()
    (due, status) = each(
      ("2027-03-01T09:05:00Z", "Redraft overdue"),
      ("2027-03-05T12:00:00Z", "Redraft to do"),
      ("", "Redraft to do"),
    )
    _ = zoos.ask_to_redraft(ann, due: time.parse(due))
    wait(10m)
    expect ann.client.open_tab("/classes/{zoos.class.id}").texts(css(".badge"))[1] == status
  })
}

// ## A teacher's screens

test "a teacher asks one student, withdraws that and asks everyone, and each is counted once"
    with test_tabs {
  set_time_limit(2m)
  play(() => {
    (zoos, ann) = two_results()
    (teacher, bo, _) = (zoos.class.teacher, zoos.class.enroll("Bo"), zoos.class.enroll("Cy"))
    zoos.hand_in(bo, [1, 1, 1, 1])
    zoos.mark(bo, [3, 3, 3, 3])
    tab = teacher.open_tab(zoos.address())
    expect not tab.is_visible("Ask Bo to redraft") and not tab.is_visible("Ask Cy to redraft")
    tab.click("Ask Ann to redraft")
    tab.type("Due (optional)", "2027-03-05T12:00")
    tab.click("Ask")
    expect tab.texts(css(".status")) == ["Asked to redraft", "Marked", "Not handed in"]
    expect tab.texts(css(".attempt")) == ["2", "1", "1"]
    expect tab.texts(css(".grade")) == ["8 / 16", "12 / 16"]
    expect tab.texts(css(".stats dd")) == ["0", "1", "0", "1", "1", "1"]
    expect tab.has_text(css("tbody"), "Due Mar 5, 2027, 12:00")

    tab.click("Withdraw request to Ann")
    expect tab.texts(css(".attempt")) == ["1", "1", "1"]
    expect tab.texts(css(".stats dd")) == ["0", "1", "1", "1", "1"]

    tab.click("Ask everyone to redraft")
    tab.click("Ask")
    expect tab.is_visible("1 student was asked to redraft.")
      and tab.has_text(css("tbody"), "No due date")
    expect not tab.is_visible("Ask everyone to redraft")
    expect teacher.open_tab("/classes/{zoos.class.id}").texts(css(".badge"))[..3]
      == ["1 to release", "1 asked to redraft", "1 of 3 handed in"]

    wait(5m)  // Zoos itself is now past its due date.
    zoos.next_attempt().hand_in(ann, [3, 3, 3, 3])
    wait(5s)
    expect tab.texts(css(".stats dd")) == ["1", "1", "0", "1", "1"] and not tab.is_visible("Late")
    expect not tab.is_visible("Withdraw request to Ann")
    expect teacher.open_tab("/").texts(css(".badge")) == ["1 to mark"]
  })
}

test "a teacher marks each redraft afresh beside the earlier ones, and isn't offered a fourth"
    with test_tabs {
  set_time_limit(2m)
  play(() => {
    (zoos, ann) = two_results()
    tab = zoos.class.teacher.open_tab(zoos.address())
    for redraft in [zoos.next_attempt(), zoos.next_attempt().next_attempt()] {
      tab.click("Ann")
      tab.click("Ask Ann to redraft")
      tab.click("Ask")
      expect tab.is_visible("You've asked for attempt {redraft.attempt}. No due date.")
      redraft.hand_in(ann, [3, 3, 3, 3], text: second_text)
      wait(5s)
      expect tab.count(css("input:checked")) == 0 and tab.value("Note on Style") == ""

      choose(tab, if redraft.attempt == 2 { [3, 4, 3, 2] } else { [1, 2, 2, 2] })
      tab.type("Note on Style", "Plain.")
      tab.click("Attempt 1: 8 / 16")
      expect tab.texts(css("details[open] .level.by-student b")) == ["4", "3", "2", "2"]
      tab.click("Save marks")
      tab.click("Release Ann's result")
      tab.click("Release now")
    }

    expect tab.texts(css(".attempt, .status, .grade")) == ["3", "Released", "7 / 16"]
    expect not tab.screen().contains("to redraft")
    tab.click("Ann")
    expect tab.texts(css("summary")) == ["Attempt 1: 8 / 16", "Attempt 2: 12 / 16"]
    expect not tab.screen().contains("to redraft")
  })
}

// ## What changed from one attempt to the next

test "both sides see which paragraphs changed, and then how the teacher's levels moved"
    with test_tabs {
  set_time_limit(2m)
  play(() => {
    (zoos, ann) = two_results()
    tab = if each(true, false) {
      ann.client.open_tab(zoos.address())
    } else {
      zoos.open_marking(ann)
    }

    second = zoos.ask_to_redraft(ann)
    second.hand_in(ann, [3, 3, 3, 3], text: second_text)
    second.mark(ann, [3, 4, 3, 2])
    wait(5s)
    expect tab.texts(css("mark")) == ["They saved the condor."] and not tab.is_visible("Unchanged")
    expect tab.texts(css("main > .desk .work-text")) == ["Zoos are arks. They saved the condor."]
    expect tab.count(css(".move")) == 0

    second.release(ann)
    wait(5s)
    expect tab.texts(css("main > .desk .gap"))
      == ["Agreed", "−1 Underrated", "Agreed", "+1 Overrated"]
    expect tab.texts(css(".move b")) == ["+1", "+2", "+1", "hasn't moved"]

    third = second.ask_to_redraft(ann)
    third.hand_in(ann, [3, 3, 3, 3], text: second_text)
    wait(5s)
    expect tab.is_visible("Unchanged") and tab.count(css("main > .desk mark")) == 0
    third.mark(ann, [1, 2, 2, 2])
    third.release(ann)
    wait(5s)
    expect tab.texts(css("main > .desk .move b")) == ["−2", "−2", "−1", "hasn't moved"]
    tab.click("Attempt 2: 12 / 16")
    expect tab.texts(css("details mark")) == ["They saved the condor."]
    expect tab.texts(css("details .move b")) == ["+1", "+2", "+1", "hasn't moved"]
  })
}

test "a redraft whose lines have only moved or gone has no highlight, and isn't called unchanged"
    with test_tabs {
  play(() => {
    (zoos, ann) = zoos_and_ann()
    zoos.hand_in(ann, [2, 2, 2, 2], text: "One.\nTwo.\nThree.")
    zoos.mark(ann, [2, 2, 2, 2])
    zoos.release(ann)
    zoos.ask_to_redraft(ann).hand_in(ann, [2, 2, 2, 2], text: "Three.\nOne.")
    for tab in [ann.client.open_tab(zoos.address()), zoos.open_marking(ann)] {
      expect tab.is_visible(
        "No paragraph is new or changed since attempt 1, but some may have moved or gone."
      )
      expect tab.count(css("mark")) == 0 and not tab.is_visible("Unchanged")
    }
  })
}

// Redrafts, through the page.
import test_tabs { css }
import time
import server/scenarios { wait }
import ./account { signed_in }
import ./main { play }
import ./redrafts { first_text, second_text, two_results }
import ./school { choose }
import ./unfinished

with scenarios, test_tabs

// ## A student's screens

test "a student finds a request, redrafts from their last text, and keeps their grade until release" {
  set_time_limit(2m)
  play(() => {
    (zoos, ann) = two_results()
    redraft = zoos.ask_to_redraft(ann)
    (home, list) = (ann.client.open_tab("/"), ann.client.open_tab("/classes/{zoos.class.id}"))
    expect home.texts(css(".badge")) == ["1 to hand in"]
    expect list.texts(css(".badge")) == ["Released: 8 / 16", "Redraft to do", "Released: 11 / 16"]

    tab = ann.client.open_tab(zoos.address())
    expect tab.value("Your work") == first_text and tab.count(css("input:checked")) == 0
    expect tab.has_text(css("#hand-in"), "its grade replaces your 8 / 16, even if it's lower.")
    tab.type("Your work", second_text)
    choose(tab, [3, 3, 3, 3])
    tab.click("Attempt 1: 8 / 16")
    expect tab.texts(css("details .work-text")) == ["Zoos are arks. They are nice."]
    expect tab.texts(css("details .gap")) == ["+2 Overrated", "+1 Overrated", "Agreed", "Agreed"]
    expect tab.is_visible("Save my note")
    tab.click("Hand in")
    expect redraft.as_seen_by(ann).text == second_text

    redraft.mark(ann, [3, 4, 3, 2])
    wait(5s)
    expect tab.has_text(css("main"), "Marked, and waiting") and not tab.is_visible("Change my text")
    tab.click("Change my marks")
    choose(tab, [2])
    tab.click("Save my marks")
    expect tab.texts(css(".chosen b")) == ["2", "3", "3", "3"] and home.count(css(".badge")) == 0
    expect list.texts(css(".badge"))[..2] == ["Released: 8 / 16", "Redraft handed in"]

    redraft.release(ann)
    wait(5s)
    expect tab.texts(css("main > .stats dt + dd")) == ["12 / 16", "11 / 16", "1 of 4"]
    expect tab.texts(css("details .stats dt + dd")) == ["8 / 16", "11 / 16", "2 of 4"]
    expect list.texts(css(".badge")) == ["Released: 12 / 16", "Released: 11 / 16"]
  })
}

test "a withdrawn redraft's text can be found and copied, and the next request starts from it" {
  set_time_limit(2m)
  play(() => {
    (zoos, ann) = two_results()
    redraft = zoos.ask_to_redraft(ann)
    tab = ann.client.open_tab(zoos.address())
    tab.type("Your work", "Zoos are prisons.")

    // With no wait, the withdrawal comes before the text's first save.
    wait(each(5s, 0s))
    zoos.class.teacher.send(redraft.withdrawing(ann))
    wait(5s)
    tab.visit("/")
    expect tab.count(css(".badge")) == 0
    tab.click("Zoos")
    expect tab.is_visible("8 / 16") and not tab.is_visible("Hand in")
    tab.click("Copy")
    expect tab.copied() == "Zoos are prisons."

    _ = zoos.ask_to_redraft(ann)
    wait(5s)
    expect tab.value("Your work") == "Zoos are prisons."
      and tab.has_text(css("main"), "as attempt 2")
  })
}

test "a third attempt starts from the second's text, can be emptied, and can be begun again" {
  play(() => {
    (zoos, ann) = two_results()
    second = zoos.ask_to_redraft(ann)
    second.finish(ann, own: [3, 3, 3, 3], given: [3, 4, 3, 2])
    _ = second.ask_to_redraft(ann)
    tab = ann.client.open_tab(zoos.address())
    expect tab.value("Your work") == "My essay."
    expect tab.texts(css("summary")) == ["Attempt 1: 8 / 16", "Attempt 2: 12 / 16"]
    tab.type("Your work", "")
    wait(5s)
    tab.reload()
    expect tab.value("Your work") == ""

    tab.click("Start again from attempt 2")
    tab.click("Discard it")
    expect tab.value("Your work") == "My essay."
    tab.type("Your work", first_text)
    wait(5s)
    expect unfinished.kept(zoos, ann).text == first_text
  })
}

test "a redraft is late by its request's date alone" {
  play(() => {
    (zoos, ann) = two_results()
    due = each(time.parse("2027-03-05T12:00:00Z"), none)
    redraft = zoos.ask_to_redraft(ann, due: due)

    // The scene began on Monday, when Zoos was due, and that date is Friday.
    wait(72h)
    signed_in("Ann").send(redraft.handing_in([3, 3, 3, 3]))
    thursday = signed_in("Ann").open_tab(zoos.address())
    expect thursday.count(css(".badge.danger")) == 0
    expect thursday.has_text(
      css("main > header"),
      if due is none { "No due date" } else { "Due Mar 5" },
    )
    thursday.close()

    wait(48h)
    _ = signed_in("Ann").send(redraft.changing_text("Better."))
    saturday = signed_in("Ann").open_tab(zoos.address())
    saturday.click("Attempt 1: 8 / 16")
    expect saturday.is_visible("Late") == (due is not none)
    expect saturday.count(css("details .badge.danger")) == 0
  })
}

test "a student's list only calls a redraft overdue after its request's date" {
  play(() => {
    (zoos, ann) = two_results()
    (due, status) = each(
      ("2027-03-01T09:05:00Z", "Redraft overdue"),
      ("2027-03-05T12:00:00Z", "Redraft to do"),
      ("", "Redraft to do"),
    )
    _ = zoos.ask_to_redraft(ann, due: time.parse(due))
    wait(10m)
    expect ann.client.open_tab("/classes/{zoos.class.id}").texts(css(".badge"))[1] == status
  })
}

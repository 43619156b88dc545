import calls { Edit }
import test_tabs { css, BrowserTab }
import server/scenarios { wait }
import ./account
import ./helpers/browser { is_near }
import ./helpers/samples { a_term, one_result, two_results, zoos_and_ann }
import ./main { play }

with scenarios

test "a student gets only their own released results, in the order that the work was set" {
  play(() => {
    (class, _, bo) = a_term()
    his = bo.client.send(Server.results.released(class.id))
    expect his.assignments.map(assignment => assignment.title) == ["Zoos", "Phones"]
    expect history.all_gaps(his.outcomes()) == [0, -2, 0, 0, 1, -1, 0, 0]
    expect class.teacher.send(Server.results.released(class.id)).of_student(bo.id) == his
  })
}

test "a removed student's results leave the class's, and come back with them" {
  play(() => {
    (class, _, bo) = a_term()
    asking = Server.results.released(class.id)
    class.remove(bo)
    expect class.teacher.send(asking).outcomes().size == 3
    class.let_back_in(bo)
    expect class.teacher.send(asking).outcomes().size == 5
  })
}

// ## Through the page

test "a student's charts have their gaps, averages and tendencies" with test_tabs {
  play(() => {
    (class, ann, _) = a_term()
    tab = ann.client.open_tab("/classes/{class.id}")
    tab.click("Judgment")
    expect tab.is_visible("You tend to overrate Argument, and to underrate Evidence.")
    expect tab.texts(css(".tendency .value")) == ["+1", "−0.7", "0", "+0.3"]
    expect tab.texts(css(".verdict")) == ["Overrated", "Underrated", "Off both ways", "Well judged"]
    expect tab.texts(css(".figures dd")) == ["3", "5 of 12", "0.7"]
    expect tab.texts(css(".heading")) == ["Zoos", "Exams", "Phones"]
    expect tab.texts(css(".column .value")).join(" ") == "+2 +1 0 −1 −1 0 +1 −1 0 0 0 +1"
    expect tab.texts(css(".miss")) == ["1", "0.8", "0.3"]
  })
}

test "the bars point the right way, and are as long as their gaps" with test_tabs {
  play(() => {
    (class, ann, _) = a_term()
    tab = ann.client.open_tab("/classes/{class.id}/judgment")

    // These run up from the middle, and reach the edge at two levels.
    (columns, bars) = (
      tab.bounding_boxes(css(".column")),
      tab.bounding_boxes(css(".column:is(.over, .under) .bar")),
    )
    for bar, (column, gap) in [
      (0, 2.0), (1, 1.0), (3, -1.0), (4, -1.0), (6, 1.0), (7, -1.0), (11, 1.0),
    ] {
      (middle, level) =
        (columns[column].y + columns[column].height / 2.0, columns[column].height / 4.0)
      expect is_near(bars[bar].y, middle - max(gap, 0.0) * level)
      expect is_near(bars[bar].height, gap.abs() * level)
    }

    // These run across, and reach the edge at one level.
    (track, across) = (tab.bounding_boxes(css(".track"))[0], tab.bounding_boxes(css(".track .bar")))
    half = track.width / 2.0
    expect is_near(across[0].x, track.x + half) and is_near(across[0].width, half)
    expect is_near(across[1].x, track.x + 0.3 * half) and is_near(across[1].width, 0.7 * half)
  })
}

test "misses that cancel out are off both ways, and nobody is said to lean" with test_tabs {
  play(() => {
    (zoos, ann) = zoos_and_ann()
    zoos.finish(ann, own: [3, 2, 2, 2], given: [2, 2, 2, 2])
    zoos.class.assign("Exams").finish(ann, own: [1, 2, 2, 2], given: [2, 2, 2, 2])
    address = "/classes/{zoos.class.id}/judgment"
    hers = ann.client.open_tab(address)
    expect hers.is_visible("You don't lean far either way on any quality.")
    expect hers.texts(css(".verdict"))
      == ["Off both ways", "Well judged", "Well judged", "Well judged"]
    expect hers.texts(css(".figures dd")) == ["2", "6 of 8", "0.3"]
    expect zoos.class.teacher.open_tab(address)
      .is_visible("Your students don't lean far either way on any quality.")
  })
}

test "a student with no results is told what will be there" with test_tabs {
  play(() => {
    (class, _, _) = a_term()
    tab = class.enroll("Cy").client.open_tab("/classes/{class.id}/judgment")
    expect tab.is_visible("Nothing to compare yet")
  })
}

test "a teacher sees the class's averages, each student's, and then one student's charts"
    with test_tabs {
  play(() => {
    (class, ann, bo) = a_term()
    tab = class.teacher.open_tab("/classes/{class.id}/judgment")
    expect tab.texts(css(".tendency .value")) == ["+0.8", "−1", "0", "+0.2"]
    expect tab.texts(css(".column .value")).join(" ")
      == "+1 +1 +0.5 −1.5 −1 −0.5 +0.5 −1 0 0 0 +0.5"
    expect tab.texts(css("tbody :is(th, td)")).join(" ").trim()
      == "Ann +1 −0.7 0 +0.3 0.7 Bo +0.5 −1.5 0 0 0.5"

    tab.click("Bo")
    expect tab.texts(css(".column .value")).join(" ") == "0 +1 −2 −1 0 0 0 0"
    anns_tab = ann.client.open_tab("/classes/{class.id}/judgment/{bo.id}")
    expect anns_tab.is_visible("That's only for the class's teacher.")
  })
}

test "a teacher's grades have only released results, on the screen and in the download"
    with test_tabs {
  play(() => {
    (class, _, _) = a_term()
    _ = class.enroll("Al")
    class.remove(class.enroll("Di"))
    tab = class.teacher.open_tab("/classes/{class.id}/grades")
    cells = tab.texts(css("tbody :is(th, td)")).filter(text => not text.is_empty())
    expect cells.chunks(6).map(row => row.join(", ")) == [
      "Al, al@example.com, –, –, –, –",
      "Ann, ann@example.com, 67%, 8 / 16, 11 / 16, 13 / 16",
      "Bo, bo@example.com, 59%, 12 / 16, –, 7 / 16",
    ]

    tab.click("Download as CSV")
    expect tab.downloads()[0].body.starts_with("\u{feff}")
    expect tab.downloads()[0].text().lines() == [
      "Student,Email,Overall %,Zoos (out of 16),Exams (out of 16),Phones (out of 16)",
      `Al,"al@example.com","","","",""`,
      `Ann,"ann@example.com","67","8","11","13"`,
      `Bo,"bo@example.com","59","12","","7"`,
    ]
  })
}

test "whatever students call themselves, the list of grades says whose each one is" with test_tabs {
  play(() => {
    (class, ann, bo) = a_term()
    _ = bo.client.send(Server.account.rename(Edit.of("Bo", "Ann")))
    _ = ann.client.send(Server.account.rename(Edit.of("Ann", each("Ann", "Bo"))))
    tab = class.teacher.open_tab("/classes/{class.id}/grades")
    tab.click("Download as CSV")
    for (email, percent) in [("ann@example.com", 67), ("bo@example.com", 59)] {
      expect tab.downloads()[0].text().replace("\"", "").contains("{email},{percent},")
      expect tab.has_text(css("tbody tr", showing: email), "{percent}%")
    }
  })
}

test "a name that a spreadsheet would take for a formula is downloaded as text" with test_tabs {
  play(() => {
    (zoos, ann) = one_result()
    _ = ann.client.send(Server.account.rename(Edit.of("Ann", "=1+1")))
    tab = zoos.class.teacher.open_tab("/classes/{zoos.class.id}/grades")
    tab.click("Download as CSV")
    expect tab.downloads()[0].text().lines()[1..] == [`"'=1+1","ann@example.com","50","8"`]
  })
}

// ## With redrafts

fn expect_grades(tab: BrowserTab, percent: Int, zoos: Int, label: [Text]) {
  wait(5s)
  expect tab.texts(css("tbody :is(a, b)")) == ["{percent}%", "11 / 16", "{zoos} / 16"]
  expect tab.texts(css("tbody small")) == label
  tab.click("Download as CSV")
  expect tab.downloads().last() is some(file)
    and file.text().lines() == [
      "Student,Email,Overall %,Exams (out of 16),Zoos (out of 16)",
      "Ann,\"ann@example.com\",\"{percent}\",\"11\",\"{zoos}\"",
    ]
}

test "Grades and its download count the latest released attempt once, even if it's lower"
    with test_tabs {
  set_time_limit(2m)
  play(() => {
    (zoos, ann) = two_results()
    tab = zoos.class.teacher.open_tab("/classes/{zoos.class.id}/grades")
    second = zoos.ask_to_redraft(ann)
    second.hand_in(ann, [3, 3, 3, 3])
    second.mark(ann, [3, 4, 3, 2])
    expect_grades(tab, 59, 8, [])
    second.release(ann)
    third = second.ask_to_redraft(ann)
    expect_grades(tab, 72, 12, ["Redraft (attempt 2)"])
    third.finish(ann, own: [4, 4, 4, 4], given: [1, 2, 2, 2])
    expect_grades(tab, 56, 7, ["Redraft (attempt 3)"])
  })
}

test "Judgment and its reminder use first attempts only, and Judgment says so" with test_tabs {
  set_time_limit(2m)
  play(() => {
    (zoos, ann) = two_results()
    second = zoos.ask_to_redraft(ann)
    second.finish(ann, own: [3, 3, 3, 3], given: [3, 4, 3, 2])
    (teacher, address) = (zoos.class.teacher, "/classes/{zoos.class.id}/judgment")
    for tab in [
      ann.client.open_tab(address),
      teacher.open_tab(address),
      teacher.open_tab("{address}/{ann.id}"),
    ] {
      expect tab.texts(css(".tendency .value")) == ["+1", "+0.5", "0", "0"]
      expect tab.texts(css(".figures dd")) == ["2", "6 of 8", "0.4"]
      expect tab.has_text(css("main > header"), "first attempts only")
    }

    _ = second.ask_to_redraft(ann)
    expect ann.client.open_tab(zoos.address())
      .is_visible("You tend to overrate Argument and Evidence.")
  })
}

// The example in README.md, step by step. Tess is the admin that `play` adds.
import test_tabs { css, open_tab }
import server/scenarios { wait }
import ./helpers/accounts { join_by_form, on_device }
import ./helpers/browser { choose }
import ./main { play }

test "README.md's example leads from an empty store to the result that it gives"
    with scenarios, test_tabs {
  set_time_limit(2m)
  play(() => {
    tess = on_device("laptop", "admin", "/")
    tess.click("Start a class")
    tess.type("Class name", "English")
    tess.click("Start")
    tess.click("Students")
    code = tess.texts(css(".join-code"))[0]
    tess.click("Assignments")
    tess.click("Set an assignment")
    tess.type("Title", "Zoos")
    tess.click("Set it")

    ann = open_tab("/", browser: "private")
    join_by_form(ann, "Ann")
    ann.click("Join a class")
    ann.type("Class code", code)
    ann.click("Join")
    ann.click(css("h2", text: "Zoos"))
    ann.type("Your work", "Zoos are arks.")
    choose(ann, [4, 3, 2, 1])
    ann.click("Hand in")

    wait(5s)
    tess.click("Start marking")
    expect tess.is_visible("Zoos are arks.") and tess.count(css("input:checked, .pin")) == 0
    choose(tess, [2, 2, 2, 3])
    tess.click("Save marks")
    tess.click("Release 1 result")
    tess.click("Release now")

    wait(5s)
    expect ann.texts(css(".stats dt + dd"))[..2] == ["9 / 16", "10 / 16"]
    expect ann.is_visible("56%, from the teacher's marks alone")
    expect ann.texts(css(".gap")) == ["+2 Overrated", "+1 Overrated", "Agreed", "−2 Underrated"]
    ann.click("Judgment")
    expect ann.is_visible("You tend to overrate Argument and Evidence, and to underrate Style.")
  })
}

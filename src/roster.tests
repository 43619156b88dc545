import test_tabs { css }
import server/scenarios { becomes_true, wait }
import ./classes
import ./helpers/accounts { joined }
import ./helpers/school { new_class }
import ./main { play }

with scenarios

test "a removed student is shut out until the teacher lets them back in" with test_tabs {
  play(() => {
    class = new_class()
    (_, ann) = (class.enroll("Bo"), class.enroll("Ann"))
    tab = class.teacher.open_tab("/classes/{class.id}/students")
    expect tab.texts(css(".person > :nth-child(2)")) == ["Ann", "Bo"]
    expect tab.is_visible("2 students in this class") and tab.is_visible("ann@example.com")

    anns_tab = ann.client.open_tab("/classes/{class.id}")
    tab.click("Remove Ann")
    expect tab.is_visible("1 student in this class")
    expect becomes_true(5s, () => anns_tab.is_visible("That isn't one of your classes."))
    expect ann.client.send(Server.classes.join(class.code)) fails e
      and e.message.contains("You were removed")

    wait(1s)
    tab.click("Let back in Ann")
    expect ann.client.send(Server.classes.mine()).size == 1
  })
}

test "a new code ends the old one, and a class can be renamed" with test_tabs {
  play(() => {
    class = new_class()
    tab = class.teacher.open_tab("/classes/{class.id}/students")
    expect tab.texts(css(".join-code")) == [class.code]
    tab.click("Get a new code")
    tab.click("Replace")
    tab.type("Class name", "Poetry")
    tab.click("Rename")

    ann = joined("Ann")
    expect ann.send(Server.classes.join(class.code)) fails e and e.kind is :invalid
    _ = ann.send(Server.classes.join(tab.texts(css(".join-code"))[0]))
    expect ann.send(Server.classes.one(class.id)).name == "Poetry"
  })
}

test "a student can't see the roster or look after the class" {
  play(() => {
    class = new_class()
    (ann, bo) = (class.enroll("Ann").client, class.enroll("Bo"))
    expect ann.send(Server.roster.students(class.id)) fails e and e.kind is :forbidden
    expect ann.send(Server.roster.set_removed(class.id, bo.id, true)) fails e
      and e.kind is :forbidden
    expect ann.send(Server.classes.code_to_join(class.id)) fails e and e.kind is :forbidden
    expect ann.send(Server.classes.replace_code(class.id)) fails e and e.kind is :forbidden
    expect ann.send(Server.classes.rename(class.id, calls.Edit.of("English", "Mine"))) fails e
      and e.kind is :forbidden
  })
}

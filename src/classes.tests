import test_tabs { css }
import server/scenarios
import ./helpers/accounts { invited, joined, signed_in }
import ./helpers/school { new_class }
import ./main { play }
import ./people
import ./templates

with scenarios

test "a teacher starts classes, and sees only their own" with test_tabs {
  play(() => {
    _ = invited("Uma", :teacher).0.send(Server.classes.start("Chemistry", templates.lab_report))
    tab = invited("Tess", :teacher).0.open_tab("/")
    for name in ["English", "History"] {
      tab.click("Start a class")
      tab.type("Class name", name)
      tab.click("Start")
      tab.visit("/")
    }

    expect tab.texts(css(".class-card h2")) == ["History", "English"]
  })
}

test "a student can't start a class" with test_tabs {
  play(() => {
    ann = joined("Ann")
    expect not ann.open_tab("/").is_visible("Start a class")
    expect ann.send(Server.classes.start("Mine", templates.essay)) fails e and e.kind is :forbidden
  })
}

test "a student joins with the code, however they type it" with test_tabs {
  play(() => {
    class = new_class()
    tab = joined("Ann").open_tab("/")
    tab.click("Join a class")
    tab.type("Class code", "AAAA-AAAA")
    tab.click("Join")
    expect tab.is_visible("No class has that code. Check it with your teacher.")

    tab.type("Class code", " {class.code.lower_ascii().replace("-", " ")}")
    tab.click("Join")
    expect tab.address() == "/classes/{class.id}"
    tab.visit("/")
    expect tab.texts(css(".class-card > *")) == ["English", "Taught by Tess"]
  })
}

test "joining twice is harmless, and a teacher can join any class but their own" {
  play(() => {
    (class, (uma, _)) = (new_class(), invited("Uma", :teacher))
    for _ in 0..2 { expect uma.send(Server.classes.join(class.code)) == class.id }
    expect uma.send(Server.classes.mine()).map(listed => listed.class.side) == [:student]
    expect class.teacher.send(Server.classes.join(class.code)) fails e
      and e.message == "You teach that class, so you can't be a student in it."
  })
}

test "a class doesn't exist to anyone outside it, even an admin" {
  play(() => {
    class = new_class()
    for outsider in [joined("Mal"), invited("Uma", :teacher).0, signed_in("admin")] {
      expect outsider.send(Server.classes.one(class.id)) fails e and e.kind is :not_found
    }
  })
}

test "a teacher who loses the role loses their classes, until it's given back" {
  play(() => {
    ((uma, uma_id), admin) = (invited("Uma", :teacher), signed_in("admin"))
    id = uma.send(Server.classes.start("Chemistry", templates.lab_report))
    admin.send(Server.people.set_role(uma_id, :student))
    expect uma.send(Server.classes.mine()).is_empty()
    expect uma.send(Server.classes.one(id)) fails e and e.kind is :not_found
    admin.send(Server.people.set_role(uma_id, :teacher))
    expect uma.send(Server.classes.one(id)).side is :teacher
  })
}

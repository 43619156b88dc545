import test_tabs { css }
import server/scenarios { TestClient, anonymous, checkpoint, kill, start }
import ./helpers/accounts { email_of, id_of, invited, mailed_code, signed_in }
import ./helpers/school { new_class }
import ./main { play }
import ./people
import ./reset

test "an admin invites someone as a teacher, demotes them, and disables them"
    with scenarios, test_tabs {
  play(() => {
    (office, since) = (signed_in("admin").open_tab("/account"), checkpoint())
    office.click("People")
    office.type("Their name", "ann")
    office.type("Their email", "ann@example.com")
    office.type("Their role", "teacher")
    office.click("Invite")
    anonymous().send(Server.reset.set_password(mailed_code("ann", since), "a-password"))

    ann = signed_in("ann")
    expect ann.send(Server.people.list()).size == 2
    office.click("Change ann@example.com")
    office.click("Make student")
    expect ann.send(Server.people.list()) fails e and e.kind is :forbidden
    office.click("Change ann@example.com")
    office.click("Disable")
    expect ann.send(Server.people.list()) fails e and e.kind is :signed_out
  })
}

test "teachers can't give a role, or change their equals or an admin" with scenarios {
  play(() => {
    ((ann, _), _) = (invited("ann", :teacher), invited("bo", :teacher))
    inviting = Server.people.invite("cy", "cy@example.com", :teacher)
    expect ann.send(inviting) fails e and e.kind is :forbidden
    for person in ann.send(Server.people.list()) {
      expect ann.send(Server.people.set_disabled(person.id, true)) fails e and e.kind is :forbidden
    }
  })
}

test "an admin can disable another, even the first, but not themselves" with scenarios {
  play(() => {
    ((ann, ann_id), first) = (invited("ann", :admin), signed_in("admin"))
    ann.send(Server.people.set_disabled(id_of(ann, "admin"), true))
    expect first.send(Server.people.list()) fails e and e.kind is :signed_out
    expect ann.send(Server.people.set_disabled(ann_id, true)) fails e and e.kind is :forbidden
  })
}

fn can_sign_in(name: Str) -> Bool {
  anonymous().post_call(Server.account.sign_in(email_of(name), "a-password")).status() == 200
}

test "no teacher disables a student or enables them, not even their own" with scenarios {
  play(() => {
    class = new_class()
    (ann, (otto, _), admin) = (class.enroll("Ann"), invited("Otto", :teacher), signed_in("admin"))
    for is_disabled in [true, false] {
      changing = Server.people.set_disabled(ann.id, is_disabled)
      for teacher in [class.teacher, otto] {
        expect teacher.send(changing) fails e and e.kind is :forbidden
      }

      expect can_sign_in("Ann") == is_disabled
      admin.send(changing)
      expect can_sign_in("Ann") != is_disabled
    }
  })
}

// Tess invites Cy and Di, and the admin disables Cy. Returns Otto, another teacher, and the admin.
fn two_invitations() -> (TestClient, TestClient) {
  ((tess, _), (otto, _)) = (invited("Tess", :teacher), invited("Otto", :teacher))
  admin = signed_in("admin")
  for name in ["Cy", "Di"] {
    tess.send(Server.people.invite(name, email_of(name), :student))
  }

  admin.send(Server.people.set_disabled(id_of(admin, "Cy"), true))
  (otto, admin)
}

test "a teacher withdraws any student's invitation but a disabled one" with scenarios {
  play(() => {
    (otto, admin) = two_invitations()
    withdrawing_cy = Server.people.withdraw(id_of(otto, "Cy"))
    otto.send(Server.people.withdraw(id_of(otto, "Di")))
    expect otto.send(withdrawing_cy) fails e and e.kind is :forbidden
    expect otto.send(Server.people.invite("Cy", email_of("Cy"), :student)) fails _
    left = admin.send(Server.people.list()).filter(it => it.role is :student)
    expect left.size == 1 and left[0].name == "Cy" and left[0].is_disabled

    admin.send(withdrawing_cy)
    expect admin.send(Server.people.list()).all(it => it.role is not :student)
  })
}

test "a teacher is only offered to withdraw an invitation that isn't disabled"
    with scenarios, test_tabs {
  play(() => {
    ((otto, _), _) = (two_invitations(), invited("Ann"))
    tab = otto.open_tab("/people")
    expect tab.count(css("button[aria-label^='Change ']")) == 1
    tab.click("Change di@example.com")
    expect tab.texts(test_tabs.role(:menuitem)) == ["Withdraw the invitation"]
    tab.click("Withdraw the invitation")
    expect tab.is_visible("cy@example.com") and not tab.is_visible("di@example.com")
  })
}

// What anyone but an admin could try, to get Cy back in.
type Attempt = enable | withdraw | invite | invite_in_capitals | set_role | use_link | restart
type Attempts = List<Attempt> where it.size <= 6

test "whatever others try, a disabled account stays disabled" (
  has_accepted: Bool,
  attempts: Attempts,
) with scenarios {
  set_time_limit(2m)
  play(() => {
    ((otto, _), admin, since) = (invited("Otto", :teacher), signed_in("admin"), checkpoint())
    inviting = Server.people.invite("Cy", email_of("Cy"), :student)
    otto.send(inviting)
    accepting = Server.reset.set_password(mailed_code("Cy", since), "a-password")
    if has_accepted { anonymous().send(accepting) }
    id = id_of(admin, "Cy")
    admin.send(Server.people.set_disabled(id, true))

    for attempt in attempts {
      match attempt {
        :enable => _ = otto.post_call(Server.people.set_disabled(id, false))
        :withdraw => _ = otto.post_call(Server.people.withdraw(id))
        :invite => _ = otto.post_call(inviting)
        :invite_in_capitals =>
          _ = otto.post_call(Server.people.invite("Cy", "CY@example.com", :student))
        :set_role => _ = otto.post_call(Server.people.set_role(id, :student))
        :use_link => _ = anonymous().post_call(accepting)
        :restart => {
          kill()
          start([])
        }
      }

      students = admin.send(Server.people.list()).filter(it => it.role is :student)
      expect students.size == 1 and students[0].is_disabled
    }

    expect not can_sign_in("Cy")
  })
}

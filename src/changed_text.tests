// Until it's marked, a student can change the text that their teacher has begun to mark.
import calls { Edit }
import test_tabs { becomes_true, css, BrowserTab }
import server/scenarios { kill, start, wait }
import ../share/work_text { WorkText }
import ./helpers/accounts { end_sessions, sign_in_by_form, signed_in }
import ./helpers/browser { choose }
import ./helpers/samples { one_hand_in }
import ./main { play }
import ./work

with scenarios, test_tabs

const text_changed = "The student has changed their text."

test "a teacher is stopped once if the text changes while they're marking it" {
  play(() => {
    (essay, ann) = one_hand_in([4, 3, 2, 1])
    tab = essay.open_marking(ann)
    choose(tab, [2, 2, 2, 3])
    _ = ann.client.send(essay.changing_text("Quite different."))
    wait(5s)
    tab.click("Save marks")
    expect tab.is_visible("Quite different.") and tab.has_text(css("main"), text_changed)
    expect essay.as_seen_by(ann).stage is :handed_in
    tab.click("Save marks")
    expect essay.as_seen_by(ann).stage is :marked
  })
}

test "a teacher who signs in again is stopped once if the text changed while their page was hidden" {
  set_time_limit(2m)
  play(() => {
    (essay, ann) = one_hand_in([4, 3, 2, 1])
    tab = essay.open_marking(ann)
    choose(tab, [4, 4, 4, 4])
    tab.type("Note on Style", "Vivid.")
    tab.type("Overall comment (optional)", "Lovely.")
    wait(35m)
    (anns_phone, is_changed) = (signed_in("Ann"), each(true, false))
    if is_changed {
      _ = anns_phone.send(essay.changing_text("Quite another text"))
    }

    sign_in_by_form(tab, "Tess", "a-password")
    tab.click("Save marks")
    if is_changed {
      expect anns_phone.send(Server.work.mine(essay.class.id, essay.id)).handed_in[0].stage
        is :handed_in
      expect tab.has_text(css("main"), text_changed) and tab.is_visible("Quite another text")
      expect tab.count(css("input:checked")) == 4 and tab.value("Note on Style") == "Vivid."
      expect tab.value("Overall comment (optional)") == "Lovely."
      tab.click("Save marks")
    }

    expect tab.texts(css(".status, .grade")) == ["Marked", "16 / 16"]
  })
}

test "a stop that came while the teacher was away is still there when they sign in" {
  play(() => {
    (essay, ann) = one_hand_in([4, 3, 2, 1])
    tab = essay.open_marking(ann)
    choose(tab, [4, 4, 4, 4])
    _ = ann.client.send(essay.changing_text("Quite different."))
    tab.click("Save marks")
    Interruption.signed_out.begin(tab, essay.class.teacher_id)
    Interruption.signed_out.end(tab)
    expect tab.has_text(css("main"), text_changed)
  })
}

// What may come between a teacher's page and the student's change. The page stays open.
type Interruption = nothing | signed_out | offline | failed_save | lagging | other_tab | restart
type Press = no_press | click | double_click
data Round { interruption: Interruption, is_text_changed: Bool, press: Press }
type Rounds = List<Round> where it.size <= 4

fn Interruption.begin(self, tab: BrowserTab, teacher_id: Str) {
  match self {
    :nothing | :restart => {}
    :signed_out => {
      end_sessions(teacher_id)
      tab.click(css("h1"))
      expect becomes_true(2m, () => tab.is_visible("Your session has ended."))
    }
    :offline => tab.set_network(:offline)
    :failed_save => {
      tab.set_network(:offline)
      tab.click("Save marks")
      wait(40s)
    }
    :lagging => tab.set_network(:lost_request(100), only: "marking/work_of", optional: true)
    :other_tab => tab.hide()
  }
}

fn Interruption.end(self, tab: BrowserTab) {
  match self {
    :nothing => {}
    :lagging => return tab.set_network(:ok)  // The press comes before the page has the new text.
    :signed_out => sign_in_by_form(tab, "Tess", "a-password")
    :offline | :failed_save => tab.set_network(:ok)
    :other_tab => tab.show()
    :restart => {
      kill()
      start([])
    }
  }

  wait(10s)
}

test "a press saves marks just when the teacher began them for that text, or has been told of it" (
  rounds: Rounds,
) {
  set_time_limit(5m)
  play(() => {
    (essay, ann) = one_hand_in([4, 3, 2, 1])
    tab = essay.open_marking(ann)
    choose(tab, [4, 4, 4, 4])
    tab.type("Overall comment (optional)", "Lovely.")
    var text: WorkText = "My essay.", known = text
    last = Round { interruption: :nothing, is_text_changed: false, press: :click }
    for i, round in rounds + [last, last] {
      round.interruption.begin(tab, essay.class.teacher_id)
      if round.is_text_changed {
        change = Edit.of(text, WorkText.of("Essay {i}.") else panic("it fits"))
        text = ann.client.send(Server.work.change_text(essay.class.id, essay.id, 1, change))
      }

      round.interruption.end(tab)
      match round.press {
        :no_press => continue
        :click => tab.click("Save marks")
        :double_click => tab.double_click("Save marks")
      }

      wait(5s)
      expect (essay.as_seen_by(ann).stage is :marked) == (text == known)
      if text == known { break }
      expect tab.has_text(css("main"), text_changed) and tab.is_visible(text)
      expect tab.is_visible("Grade: 16 / 16")
        and tab.value("Overall comment (optional)") == "Lovely."
      known = text
    }

    expect tab.texts(css(".grade")) == ["16 / 16"]
  })
}

test "marks that were drafted for one text aren't saved for the next" {
  play(() => {
    (essay, ann) = one_hand_in([4, 3, 2, 1])
    tab = essay.open_marking(ann)
    choose(tab, [4, 4, 4, 4])
    tab.visit("/")
    _ = ann.client.send(essay.changing_text("Quite different."))
    tab.visit(essay.marking_address(ann))
    tab.click("Save marks")
    expect essay.as_seen_by(ann).stage is :handed_in
  })
}

type Absence = link | back | closed_tab | reload

test "however a teacher comes back to a draft, it's only filled in for the text that they read" {
  set_time_limit(2m)
  play(() => {
    (essay, ann) = one_hand_in([4, 3, 2, 1])
    (teacher, address) = (essay.class.teacher, essay.marking_address(ann))
    var tab = teacher.open_tab(address)
    choose(tab, [4, 4, 4, 4])
    tab.type("Overall comment (optional)", "A fine ending.")
    wait(5s)

    (absence, is_changed) = (Absence.all[each(0..Absence.all.size)], each(false, true))
    match absence {
      :link | :back => tab.click("Zoos")
      :closed_tab => tab.close()
      :reload => {}
    }

    if is_changed { _ = ann.client.send(essay.changing_text("Quite different.")) }
    wait(5s)
    match absence {
      :link => tab.click("Ann")
      :back => tab.back()
      :closed_tab => tab = teacher.open_tab(address)
      :reload => tab.reload()
    }

    expect tab.screen().contains("A fine ending.")
    expect tab.count(css("input:checked")) == if is_changed { 0 } else { 4 }
    expect tab.has_text(css("main"), "has changed their text") == is_changed
    tab.click("Save marks")
    expect (essay.as_seen_by(ann).stage is :handed_in) == is_changed
  })
}

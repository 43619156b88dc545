// A student writes on the page, which keeps their unfinished text with their account.
import test_server { NetworkMode }
import test_tabs { becomes_true, css, open_tab, BrowserTab }
import time
import server/scenarios { kill, start, wait }
import ../share/rubric { Quality, Rubric }
import ./helpers/accounts { end_sessions, on_device, sign_in_by_form, signed_in }
import ./helpers/browser { choose, may_be_stored }
import ./helpers/samples { begin_writing, one_hand_in, zoos_and_ann }
import ./helpers/school { changing_rubric, TestAssignment, TestStudent }
import ./main { play }
import ./templates
import ./unfinished

with scenarios, test_tabs

test "half an essay is still there after its sign-in has ended and the page is reloaded" {
  play(() => {
    (_, ann, laptop) = begin_writing(false)
    laptop.type("Your work", "Half an essay")
    wait(5s)
    end_sessions(ann.id)
    laptop.reload()
    sign_in_by_form(laptop, "Ann", "a-password")
    expect laptop.value("Your work") == "Half an essay"
  })
}

test "a rewrite of work that's been handed in is still there after a weekend" {
  play(() => {
    (essay, ann) = one_hand_in([2, 2, 2, 2])
    tab = ann.client.open_tab(essay.address())
    tab.click("Change my text")
    tab.type("Your work", "A long rewrite.")
    wait(5s)
    tab.close()
    wait(48h)
    expect signed_in("Ann").open_tab(essay.address()).screen().contains("A long rewrite.")
  })
}

type Leaving = sign_out | close | link | session_end

test "however a student leaves a text or a rewrite, it's on another device after a restart" {
  set_time_limit(5m)
  play(() => {
    (essay, ann, laptop) = begin_writing(each(false, true))
    laptop.type("Your work", " Zoos are\n\narks. 🦓 ")
    wait(5s)
    match Leaving.all[each(0..Leaving.all.size)] {
      :sign_out => {
        laptop.click("Sign out")
        expect laptop.is_visible("Sign in")
      }
      :close => laptop.close()
      :link => laptop.click("Classes")
      :session_end => end_sessions(ann.id)
    }

    kill()
    start([])
    expect on_device("phone", "Ann", essay.address()).value("Your work") == " Zoos are\n\narks. 🦓 "
  })
}

const saved = "Saved, but not handed in. Only you can see it."
const not_saved = "Not saved yet."

fn hand_in(tab: BrowserTab, is_rewrite: Bool) {
  if not is_rewrite { choose(tab, [3, 3, 2, 2]) }
  tab.click(if is_rewrite { "Save my text" } else { "Hand in" })
}

test "a text that's begun at school leaves nothing there, and is handed in from home" {
  set_time_limit(2m)
  play(() => {
    is_rewrite = each(false, true)
    (essay, ann, laptop) = begin_writing(is_rewrite)
    laptop.type("Your work", "Zoos are arks.")
    expect laptop.is_visible("Saving…") and may_be_stored(laptop, "arks")
    wait(5s)
    expect laptop.is_visible(saved) and not may_be_stored(laptop, "arks")
    laptop.click("Sign out")
    expect laptop.is_visible("Sign in") and not may_be_stored(laptop, "arks")

    kill()
    start([])
    phone = on_device("phone", "Ann", essay.address())
    hand_in(phone, is_rewrite)
    expect essay.as_seen_by(ann).text == "Zoos are arks."
    for tab in [phone, on_device("laptop", "Ann", essay.address())] {
      expect tab.is_visible("Change my text") and tab.count(css("textarea")) == 0
      tab.click("Sign out")
      expect tab.is_visible("Sign in")
    }

    expect ann.client.send(Server.unfinished.list()).is_empty()
  })
}

test "typing that never pauses is still saved within five seconds, and at most every three" {
  set_time_limit(2m)
  play(() => {
    (essay, ann, laptop) = begin_writing(false)
    for count in 1..=40 {
      laptop.type("Your work", "a".repeat(count))
      wait(500ms)
      expect essay.unfinished(ann).text.size > count - 10
    }

    expect essay.unfinished(ann).revision <= 7
  })
}

test "signing out just after typing saves the text, and doesn't ask" {
  set_time_limit(2m)
  play(() => {
    (essay, ann, laptop) = begin_writing(false)
    leaving_from = if each(false, true) { open_tab("/", browser: "laptop") } else { laptop }
    laptop.type("Your work", "The bell rang.")
    leaving_from.click("Sign out")
    wait(3s)
    expect leaving_from.is_visible("Sign in") and essay.unfinished(ann).text == "The bell rang."
  })
}

test "handing in just after typing leaves no unfinished text, whatever the network does" {
  set_time_limit(5m)
  play(() => {
    is_rewrite = each(false, true)
    (essay, ann, laptop) = begin_writing(is_rewrite)
    laptop.type("Your work", "Zoos")
    wait(5s)
    laptop.set_network(each(:lost_request(1), :lost_reply(1), :late_request(5s), :repeat(5s)))
    laptop.type("Your work", "Zoos are arks.")
    hand_in(laptop, is_rewrite)
    wait(45s)
    expect essay.as_seen_by(ann).text == "Zoos are arks." and laptop.is_visible("Change my text")
    expect ann.client.send(Server.unfinished.list()).is_empty()
  })
}

test "words that are put back while a slip's save is unanswered aren't called saved until they are" {
  set_time_limit(2m)
  play(() => {
    (essay, ann, laptop) = begin_writing(false)
    laptop.type("Your work", "Whole essay")
    wait(5s)

    (slip, does_arrive) = (each("", "x"), each(true, false))
    laptop.set_network(if does_arrive { :late_request(5s) } else { :lost_request(100) })
    laptop.type("Your work", slip)
    wait(4s)
    laptop.set_network(:offline)
    wait(10s)
    expect essay.unfinished(ann).text == if does_arrive { slip } else { "Whole essay" }

    laptop.type("Your work", "Whole essay")
    wait(1m)
    expect laptop.texts(css(".save-status")) == [not_saved]
    laptop.click("Sign out")
    wait(3s)
    expect laptop.is_visible("Erase and sign out")
    laptop.click(css("dialog button", text: "Cancel"))

    laptop.set_network(:ok)
    wait(5s)
    expect laptop.texts(css(".save-status")) == [saved]
    expect on_device("phone", "Ann", essay.address()).value("Your work") == "Whole essay"
  })
}

// With so few, the typing often comes back to a text that was saved before.
table Words | text: Str {
  essay     | "Whole essay"
  nothing   | ""
  slip      | "x"
}

type SaveFault = lost_request | lost_reply | late_request | late_reply | repeat | lost_refresh

fn SaveFault.begin(self, tab: BrowserTab) {
  mode: NetworkMode = match self {
    :lost_request | :lost_refresh => :lost_request(100)
    :lost_reply => :lost_reply(100)
    :late_request => :late_request(5s)
    :late_reply => :late_reply(5s)
    :repeat => :repeat(5s)
  }

  call = if self is :lost_refresh { "unfinished/mine" } else { "unfinished/write" }
  tab.set_network(mode, only: call, optional: true)
}

type Pause = Int where 2 <= it <= 9

// She types, and that save meets a fault. She types again after the pause, perhaps in an outage.
data Spell { first: Words, fault: SaveFault, pause: Pause, is_cut_off: Bool, second: Words }
type Spells = List<Spell> where 1 <= it.size <= 4

test "whenever the page says that a text is saved, the account has just those words" (
  is_rewrite: Bool,
  spells: Spells,
) {
  set_time_limit(5m)
  play(() => {
    (essay, ann, laptop) = begin_writing(is_rewrite)
    laptop.type("Your work", Words.essay.text)
    wait(5s)
    for spell in spells {
      spell.fault.begin(laptop)
      laptop.type("Your work", spell.first.text)
      watch_status(laptop, essay, ann, spell.pause)
      if spell.is_cut_off { laptop.set_network(:offline) }
      laptop.type("Your work", spell.second.text)
      watch_status(laptop, essay, ann, 6)

      laptop.set_network(:ok)
      watch_status(laptop, essay, ann, 6)
      expect becomes_true(1m, () => laptop.is_visible(saved))
      expect essay.unfinished(ann).text == spell.second.text
    }
  })
}

fn watch_status(tab: BrowserTab, essay: TestAssignment, student: TestStudent, seconds: Int) {
  for _ in 0..seconds {
    if tab.is_visible(saved) {
      expect essay.unfinished(student).text == tab.value("Your work")
    }

    wait(1s)
  }
}

test "the later of two devices is shown both texts, and the one that's chosen is kept" {
  set_time_limit(5m)
  play(() => {
    is_rewrite = each(false, true)
    (essay, ann, laptop) = begin_writing(is_rewrite)
    laptop.type("Your work", "Zoos")
    wait(5s)
    phone = on_device("phone", "Ann", essay.address())
    laptop.set_network(:offline)
    laptop.type("Your work", "Zoos are arks.")
    wait(5s)
    expect laptop.is_visible(not_saved)
    laptop.click("Sign out")
    laptop.click(css("dialog button", text: "Cancel"))

    phone.type("Your work", "Zoos are prisons.")
    wait(5s)
    expect phone.is_visible(saved)
    laptop.set_network(:ok)
    wait(5s)
    expect laptop.value("Your work") == "Zoos are arks." and laptop.is_visible("Zoos are prisons.")
    hand_in(laptop, is_rewrite)
    expect laptop.has_text(css("main"), "it hasn't been handed in")

    (button, chosen) =
      each(("Keep this device's", "Zoos are arks."), ("Use my other device's", "Zoos are prisons."))
    laptop.click(button)
    wait(5s)
    expect essay.unfinished(ann).text == chosen
    for tab in [laptop, phone] {
      expect tab.value("Your work") == chosen and tab.is_visible(saved)
    }
  })
}

test "a device is told if the other's text is empty, and can keep its own" {
  set_time_limit(2m)
  play(() => {
    (essay, _, laptop) = begin_writing(false)
    laptop.type("Your work", "Zoos")
    wait(5s)
    phone = on_device("phone", "Ann", essay.address())
    laptop.set_network(:offline)
    laptop.type("Your work", "Zoos are arks.")
    phone.type("Your work", "")
    wait(5s)

    laptop.set_network(:ok)
    wait(5s)
    expect laptop.is_visible("Your other device's text is empty.")
    laptop.click("Keep this device's")
    wait(5s)
    expect phone.value("Your work") == "Zoos are arks."
  })
}

test "a text that's too long stays in its field, and is saved once it's cut" {
  play(() => {
    (essay, ann, laptop) = begin_writing(false)
    laptop.paste("Your work", "a".repeat(50_001))
    wait(5s)
    expect laptop.is_visible(not_saved) and laptop.has_text(css("main"), "50,000 characters")
    expect laptop.value("Your work").size == 50_001
    hand_in(laptop, false)
    expect laptop.is_visible("Enter your work, in up to 50,000 characters.")
    laptop.press_in("Your work", "backspace")
    wait(5s)
    expect laptop.is_visible(saved) and essay.unfinished(ann).text.size == 50_000
  })
}

test "a text that's too long is only discarded after a question, from its field or another screen" {
  set_time_limit(2m)
  play(() => {
    (essay, ann, laptop) = begin_writing(false)
    laptop.type("Your work", "Saved start. ")
    wait(5s)
    laptop.paste("Your work", "a".repeat(50_000))
    wait(5s)
    has_left = each(false, true)
    if has_left { laptop.click("Classes") }
    laptop.click("Discard")
    laptop.click("Keep it")
    shown = if has_left { laptop.texts(css("blockquote"))[0] } else { laptop.value("Your work") }
    expect shown.size == 50_013

    laptop.click("Discard")
    laptop.click("Discard it")
    expect not laptop.is_visible("Discard")
    if has_left { laptop.click("Zoos") }
    expect laptop.value("Your work") == "Saved start. " and laptop.is_visible(saved)
    expect essay.unfinished(ann).text == "Saved start. "
  })
}

test "a rewrite that's typed back to the handed-in text leaves nothing to save or discard" {
  play(() => {
    (_, ann, laptop) = begin_writing(true)
    laptop.type("Your work", "My essay.x")
    laptop.press("backspace")
    wait(5s)
    expect laptop.is_visible("Cancel") and not laptop.is_visible("Saving…")
    expect ann.client.send(Server.unfinished.list()).is_empty()
  })
}

test "a rewrite can start from nothing, and is only discarded after a question" {
  set_time_limit(2m)
  play(() => {
    (essay, ann, laptop) = begin_writing(true)
    laptop.click("Cancel")
    laptop.click("Change my text")
    laptop.type("Your work", "")
    wait(5s)
    laptop.click("The text that you handed in")
    expect laptop.value("Your work") == "" and laptop.is_visible("My essay.")

    laptop.type("Your work", "Second.")
    laptop.click("Discard")
    laptop.click("Keep it")
    expect laptop.value("Your work") == "Second."
    wait(each(1s, 5s))
    laptop.click("Discard")
    laptop.click("Discard it")
    wait(5s)
    expect laptop.is_visible("My essay.") and essay.unfinished(ann).text == ""

    laptop.click("Change my text")
    expect laptop.value("Your work") == "My essay."
    laptop.type("Your work", "Third.")
    wait(5s)
    expect laptop.is_visible(saved) and essay.unfinished(ann).text == "Third."
  })
}

test "the screen for choosing a password warns of a text that couldn't be saved" {
  set_time_limit(2m)
  play(() => {
    (_, _, laptop) = begin_writing(false)
    size = each(50_000, 50_001)
    laptop.paste("Your work", "a".repeat(size))
    wait(5s)
    laptop.visit("/reset#code")
    expect laptop.has_text(css("main"), "There's unsaved work") == (size > 50_000)
  })
}

test "a teacher's open page is sent nothing while a student types" {
  set_time_limit(2m)
  play(() => {
    (essay, _, laptop) = begin_writing(each(false, true))
    teachers = essay.class.teacher.open_tab(essay.address())
    wait(2s)
    before = teachers.received_text()
    laptop.type("Your work", "Zoos are arks.")
    wait(5s)
    expect laptop.is_visible(saved) and teachers.received_text() == before
  })
}

test "a text that another device saves while Discard is asking isn't discarded" {
  play(() => {
    (essay, ann, laptop) = begin_writing(true)
    laptop.type("Your work", "Second.")
    wait(5s)
    laptop.click("Discard")
    ann.client.send(essay.typing("Third.", over: essay.unfinished(ann), device: "phone"))
    wait(2s)
    laptop.click("Discard it")
    expect essay.unfinished(ann).text == "Third."
      and laptop.has_text(css("body"), "on another device")
  })
}

test "typing that hadn't reached the server isn't shown to the next person, or saved as theirs" {
  play(() => {
    (essay, ann, laptop) = begin_writing(false)
    bo = essay.class.enroll("Bo")
    laptop.set_network(:offline)
    laptop.type("Your work", "Zoos are arks.")
    end_sessions(ann.id)
    laptop.set_network(:ok)
    wait(10s)
    sign_in_by_form(laptop, "Bo", "a-password")
    wait(10s)
    expect not laptop.screen().contains("Zoos are arks.") and essay.unfinished(bo).text == ""
  })
}

// ## Texts that can no longer be handed in

fn copy_and_discard(tab: BrowserTab, text: Str) {
  expect tab.is_visible(text)
  tab.click("Copy")
  expect tab.copied() == text
  tab.click("Discard")
  tab.click("Discard it")
  expect not tab.screen().contains(text)
}

test "a late rewrite that's never handed in changes no result, and its author can still copy it" {
  set_time_limit(2m)
  play(() => {
    (essay, ann) = zoos_and_ann(due: time.parse("2027-03-01T09:05:00Z"))
    essay.hand_in(ann, [3, 3, 3, 3], text: "First.")
    (before, marking) = (essay.as_teacher_sees(ann), essay.marking(ann, [2, 2, 2, 2]))
    wait(6m)
    laptop = on_device("laptop", "Ann", essay.address())
    laptop.click("Change my text")
    laptop.type("Your work", "Second.")

    // With no wait, the marks come before the rewrite's first save.
    wait(each(5s, 0s))
    expect essay.as_teacher_sees(ann) == before
    _ = essay.class.teacher.send(marking)
    wait(5s)
    expect laptop.texts(css(".work-text")) == ["Second.", "First."]
    essay.release(ann)

    phone = on_device("phone", "Ann", "/")
    phone.click("Zoos")
    expect phone.is_visible("First.")
      and phone.is_visible("8 / 16")
      and not phone.is_visible("Late")
    copy_and_discard(phone, "Second.")
    wait(5s)
    expect laptop.texts(css(".work-text")) == ["First."]
  })
}

test "students find their texts from the first screen when the assignment or their place has gone" {
  set_time_limit(2m)
  play(() => {
    (essay, _, anns_tab) = begin_writing(false)
    (class, bo) = (essay.class, essay.class.enroll("Bo"))
    anns_tab.type("Your work", "Ann's words.")
    on_device("library", "Bo", essay.address()).type("Your work", "Bo's words.")
    wait(5s)

    voice = Quality { id: 5, name: "Voice", descriptions: ["", "", "", ""] }
    longer = Rubric { ..templates.essay, qualities: templates.essay.qualities + [voice] }
    _ = class.teacher.send(changing_rubric(class.id, templates.essay, longer))
    class.remove(bo)
    expect bo.client.send(Server.unfinished.list())[0].title is none
    essay.delete()

    for name in ["Ann", "Bo"] {
      tab = on_device("{name}s-phone", name, "/")
      expect tab.texts(css(".unfinished-list small")) == ["{name}'s words."]
      tab.click("For an assignment that you no longer have")
      expect tab.received_text().contains("English") == (name == "Ann")
      copy_and_discard(tab, "{name}'s words.")
      tab.click("Classes")
      expect tab.count(css(".unfinished-list")) == 0
    }
  })
}

test "words that are typed just as the assignment is deleted aren't lost" {
  set_time_limit(2m)
  play(() => {
    (essay, ann, laptop) = begin_writing(false)
    is_begun = each(true, false)
    if is_begun { laptop.type("Your work", "Zoos") }
    wait(5s)
    laptop.type("Your work", "Zoos are arks.")
    essay.delete()
    wait(5s)
    if is_begun {
      expect essay.unfinished(ann).text == "Zoos are arks."
    } else {
      laptop.visit("/")
      expect laptop.screen().contains("Zoos are arks.")
      laptop.click("Sign out")
      expect laptop.is_visible("Erase and sign out")
    }
  })
}

test "a text that was typed offline for a deleted assignment is only discarded after a question" {
  play(() => {
    (essay, _, laptop) = begin_writing(false)
    laptop.set_network(:offline)
    laptop.type("Your work", "Whole essay")
    essay.delete()
    laptop.set_network(:ok)
    wait(10s)
    laptop.click("Discard")
    laptop.click("Keep it")
    expect laptop.is_visible("Whole essay")
    expect laptop.texts(css("#notices")).all(notice => notice.is_blank())

    laptop.click("Discard")
    laptop.click("Discard it")
    expect not laptop.screen().contains("Whole essay") and not may_be_stored(laptop, "Whole essay")
  })
}

test "a removed student's first words stay on the page, and are saved once she's let back in" {
  set_time_limit(2m)
  play(() => {
    (essay, ann, laptop) = begin_writing(false)
    laptop.set_network(:offline)
    laptop.type("Your work", "Whole essay")
    essay.class.remove(ann)
    laptop.set_network(:ok)
    wait(10s)
    notice = css(".refused-text > [role=status], .refused-text blockquote")
    expect laptop.texts(notice) == ["Some of your text isn't saved.", "Whole essay"]

    laptop.click("Try again")
    wait(5s)
    expect laptop.texts(notice) == ["Some of your text isn't saved.", "Whole essay"]
    expect not ann.client.send(Server.unfinished.mine(essay.class.id, essay.id)).exists

    essay.class.let_back_in(ann)
    laptop.click("Try again")
    wait(5s)
    expect essay.unfinished(ann).text == "Whole essay" and laptop.count(notice) == 0
  })
}

test "a device that was offline can keep its words after another has handed in or discarded" {
  set_time_limit(2m)
  play(() => {
    is_rewrite = each(false, true)
    (essay, ann, laptop) = begin_writing(is_rewrite)
    laptop.type("Your work", "Zoos")
    wait(5s)
    laptop.set_network(:offline)
    laptop.type("Your work", "Zoos are arks.")
    if is_rewrite {
      ann.client.send(essay.discarding("Zoos"))
    } else {
      essay.hand_in(ann, [2, 2, 2, 2], text: "Zoos")
    }

    laptop.set_network(:ok)
    wait(5s)
    expect laptop.value("Your work") == "Zoos are arks." and essay.unfinished(ann).text == ""
    laptop.click("Keep this device's")
    wait(5s)
    expect essay.unfinished(ann).text == "Zoos are arks." and essay.as_seen_by(ann).revision == 1
  })
}

// ## Every Discard

type Fate = reloaded | left_screen | assignment_gone | removed | marked

// A screen may have several, and a click needs a target that matches just one.
const discard_buttons: [Str] = [
  "[role=alert] button",
  "footer button",
  "button:not([role=alert] *, footer *)",
]

test "whatever has become of a text, no Discard on the screen erases it unless she agrees" {
  set_time_limit(5m)
  play(() => {
    (is_rewrite, fate) = each(
      (false, Fate.reloaded),
      (false, Fate.left_screen),
      (false, Fate.assignment_gone),
      (true, Fate.reloaded),
      (true, Fate.removed),
      (true, Fate.marked),
    )
    (essay, ann, tab) = begin_writing(is_rewrite)
    if not is_rewrite { choose(tab, [1]) }  // Marks have a draft, with a Discard of its own.
    tab.type("Your work", "Zoos are arks.")
    wait(5s)
    tab.paste("Your work", " Truly.".repeat(each(1, 8_000)))
    text = tab.value("Your work")
    wait(5s)
    match fate {
      :reloaded => tab.reload()
      :left_screen => tab.click("Classes")
      :assignment_gone => essay.delete()
      :removed => essay.class.remove(ann)
      :marked => essay.mark(ann, [2, 2, 2, 2])
    }

    wait(5s)
    for selector in discard_buttons {
      button = css(selector, text: "Discard")
      if tab.count(button) == 0 { continue }
      tab.click(button)
      if tab.is_visible(css("dialog")) { tab.click("Keep it") }
      wait(5s)
    }

    tab.visit("/unfinished/{essay.class.id}/{essay.id}")
    expect tab.texts(css(".work-text")) == [text]
  })
}

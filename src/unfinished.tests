import calls { ExportCall, SavedText, Seen, TextEdit, TextEditId }
import tasks
import server/scenarios
import ./account { signed_in }
import ./main { play }
import ./roster
import ./school { new_class, one_hand_in, TestAssignment, TestStudent }
import ./work

with scenarios

pub fn kept(essay: TestAssignment, student: TestStudent) -> SavedText {
  student.client.send(Server.unfinished.mine(essay.class.id, essay.id)).saved
}

// The call from a device that was showing `over`.
pub fn typing(
  essay: TestAssignment,
  text: Str,
  over: SavedText = SavedText {},
  device: Str = "laptop",
) -> ExportCall<()> {
  typed = TextEdit {
    text,
    id: TextEditId { run_id: "{device} {over.revision}", number: 1 },
    revision: over.revision,
    typed_over: if over.last_edit is some(last) { [last] } else { [] },
  }

  Server.unfinished.write(essay.class.id, essay.id, typed)
}

pub fn discarding(essay: TestAssignment, text: Text) -> ExportCall<()> {
  Server.unfinished.discard(essay.class.id, essay.id, Seen.of(text))
}

test "only a student of the class begins a text, for an assignment that it has" {
  play(() => {
    (essay, ann) = one_hand_in([2, 2, 2, 2])
    writing = typing(essay, "Mine.")
    expect essay.class.teacher.send(writing) fails e and e.kind is :forbidden
    expect signed_in("admin").send(writing) fails e and e.kind is :not_found
    expect ann.client.send(typing(TestAssignment { ..essay, id: "made-up" }, "Mine.")) fails e
      and e.kind is :not_found
    essay.class.teacher.send(Server.roster.set_removed(essay.class.id, ann.id, true))
    expect ann.client.send(writing) fails e and e.kind is :not_found
  })
}

test "an unfinished text can have 50,000 characters, and no more" {
  play(() => {
    (essay, ann) = one_hand_in([2, 2, 2, 2])
    expect ann.client.send(typing(essay, "a".repeat(50_001))) fails e
      and e.message.contains("50,000 characters")
    ann.client.send(typing(essay, "🦓".repeat(50_000)))
    expect kept(essay, ann).text == "🦓".repeat(50_000)
  })
}

type Ending = hand_in | change_text | discard

test "a text goes when it's handed in or discarded, but not by a device that has a different one" {
  play(() => {
    class = new_class()
    (essay, ann) = (class.assign("Zoos"), class.enroll("Ann"))
    (ending, typed) = (Ending.all[each(0..Ending.all.size)], each("Arks.", "Arks, and more."))
    if ending is :change_text { essay.hand_in(ann, [2, 2, 2, 2]) }
    ann.client.send(typing(essay, typed))
    match ending {
      :hand_in => essay.hand_in(ann, [2, 2, 2, 2], text: "Arks.")
      :change_text => _ = ann.client.send(essay.changing_text("Arks."))
      :discard => _ = ann.client.post_call(discarding(essay, "Arks."))
    }

    // A save that arrives again doesn't bring it back.
    _ = ann.client.post_call(typing(essay, typed))
    expect kept(essay, ann).text == if typed == "Arks." { "" } else { typed }
    expect ann.client.send(Server.unfinished.list()).is_empty() == (typed == "Arks.")
  })
}

test "if two devices save at once, one is kept and the other is refused" {
  play(() => {
    (essay, ann) = one_hand_in([2, 2, 2, 2])
    ann.client.send(typing(essay, "Zoos"))
    (shown, devices) = (kept(essay, ann), ["laptop", "phone"])
    simulate(only: [], () => {
      is_saved = tasks.map_index(2, i => {
        ann.client.post_call(typing(essay, devices[i], over: shown, device: devices[i])).status()
          == 200
      })

      expect is_saved[0] != is_saved[1]
      expect kept(essay, ann).text == if is_saved[0] { "laptop" } else { "phone" }
    })
  })
}

test "even if the server crashes or its disk fails, a text is either handed in or still unfinished" {
  play(() => {
    class = new_class()
    (essay, ann) = (class.assign("Zoos"), class.enroll("Ann"))
    ann.client.send(typing(essay, "My essay."))
    _ = simulate(() => ann.client.post_call(essay.handing_in([2, 2, 2, 2])))
    handed_in = ann.client.send(Server.work.mine(class.id, essay.id)).handed_in
    expect kept(essay, ann).text == if handed_in.is_empty() { "My essay." } else { "" }
  })
}

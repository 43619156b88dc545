import tasks
import server/scenarios
import ./helpers/accounts { signed_in }
import ./helpers/samples { one_hand_in, zoos_and_ann }
import ./helpers/school { TestAssignment }
import ./main { play }
import ./work

with scenarios

test "only a student of the class begins a text, for an assignment that it has" {
  play(() => {
    (essay, ann) = one_hand_in([2, 2, 2, 2])
    writing = essay.typing("Mine.")
    expect essay.class.teacher.send(writing) fails e and e.kind is :forbidden
    expect signed_in("admin").send(writing) fails e and e.kind is :not_found
    expect ann.client.send(TestAssignment { ..essay, id: "made-up" }.typing("Mine.")) fails e
      and e.kind is :not_found
    essay.class.remove(ann)
    expect ann.client.send(writing) fails e and e.kind is :not_found
  })
}

test "an unfinished text can have 50,000 characters, and no more" {
  play(() => {
    (essay, ann) = one_hand_in([2, 2, 2, 2])
    expect ann.client.send(essay.typing("a".repeat(50_001))) fails e
      and e.message.contains("50,000 characters")
    ann.client.send(essay.typing("🦓".repeat(50_000)))
    expect essay.unfinished(ann).text == "🦓".repeat(50_000)
  })
}

type Ending = hand_in | change_text | discard

test "a text goes when it's handed in or discarded, but not by a device that has a different one" {
  play(() => {
    (essay, ann) = zoos_and_ann()
    (ending, typed) = (Ending.all[each(0..Ending.all.size)], each("Arks.", "Arks, and more."))
    if ending is :change_text { essay.hand_in(ann, [2, 2, 2, 2]) }
    ann.client.send(essay.typing(typed))
    match ending {
      :hand_in => essay.hand_in(ann, [2, 2, 2, 2], text: "Arks.")
      :change_text => _ = ann.client.send(essay.changing_text("Arks."))
      :discard => _ = ann.client.post_call(essay.discarding("Arks."))
    }

    // A save that arrives again doesn't bring it back.
    _ = ann.client.post_call(essay.typing(typed))
    expect essay.unfinished(ann).text == if typed == "Arks." { "" } else { typed }
    expect ann.client.send(Server.unfinished.list()).is_empty() == (typed == "Arks.")
  })
}

test "if two devices save at once, one is kept and the other is refused" {
  play(() => {
    (essay, ann) = one_hand_in([2, 2, 2, 2])
    ann.client.send(essay.typing("Zoos"))
    (shown, devices) = (essay.unfinished(ann), ["laptop", "phone"])
    simulate(only: [], () => {
      is_saved = tasks.map_index(2, i => {
        ann.client.post_call(essay.typing(devices[i], over: shown, device: devices[i])).status()
          == 200
      })

      expect is_saved[0] != is_saved[1]
      expect essay.unfinished(ann).text == if is_saved[0] { "laptop" } else { "phone" }
    })
  })
}

test "even if the server crashes or its disk fails, a text is either handed in or still unfinished" {
  play(() => {
    (essay, ann) = zoos_and_ann()
    ann.client.send(essay.typing("My essay."))
    _ = simulate(() => ann.client.post_call(essay.handing_in([2, 2, 2, 2])))
    handed_in = ann.client.send(Server.work.mine(essay.class.id, essay.id)).handed_in
    expect essay.unfinished(ann).text == if handed_in.is_empty() { "My essay." } else { "" }
  })
}

import server/scenarios { kill, start, wait }
import ../share/marks { sheet_of }
import ./main { play }
import ./school { new_class }
import ./templates
import ./rubrics

with scenarios

test "work is handed in once, even if it's sent again after a restart" {
  play(() => {
    class = new_class()
    (ann, essay) = (class.enroll("Ann"), class.assign("Zoos"))
    same_call = ann.client.with_header("idempotency-key", "first")
    same_call.send(essay.handing_in([4, 3, 2, 1]))
    kill()
    start([])
    same_call.send(essay.handing_in([4, 3, 2, 1]))
    expect ann.client.send(essay.handing_in([1, 1, 1, 1])) fails e
      and e.message == "You've already handed this in."
    expect essay.as_seen_by(ann).self_marks == sheet_of([4, 3, 2, 1])
  })
}

test "marks that don't fit the rubric are refused" {
  play(() => {
    class = new_class()
    (ann, essay) = (class.enroll("Ann"), class.assign("Zoos"))
    levels: List<marks.Level> = each([], [1, 1, 1], [1, 1, 1, 5], [1, 1, 1, 1, 1])
    refusal = "Choose one of the rubric's levels for each quality."
    expect ann.client.send(essay.handing_in(levels)) fails e and e.message == refusal
    essay.hand_in(ann, [2, 2, 2, 2])
    expect ann.client.send(essay.changing_marks([2, 2, 2, 2], levels)) fails e
      and e.message == refusal
  })
}

test "a teacher can't hand in work, and nor can anyone for a deleted assignment" {
  play(() => {
    class = new_class()
    (ann, essay) = (class.enroll("Ann"), class.assign("Zoos"))
    expect class.teacher.send(essay.handing_in([1, 1, 1, 1])) fails e and e.kind is :forbidden
    essay.delete()
    expect ann.client.send(essay.handing_in([1, 1, 1, 1])) fails e
      and e.message == "That assignment has been deleted."
  })
}

test "marks that were chosen by an older rubric are refused" {
  play(() => {
    class = new_class()
    (ann, essay) = (class.enroll("Ann"), class.assign("Zoos"))
    _ = class.teacher.send(
      Server.rubrics.change(class.id, Edit.of(templates.essay, templates.lab_report))
    )
    expect ann.client.send(essay.handing_in([1, 2, 3, 4])) fails e
      and e.message.contains("has just changed the rubric")
  })
}

test "a hand-in keeps its assignment, and fixes all of the rubric but its descriptions" {
  play(() => {
    class = new_class()
    essay = class.assign("Zoos")
    essay.hand_in(class.enroll("Ann"), [1, 2, 3, 4])
    expect essay.delete() fails e and e.message.contains("can't be deleted")

    saved = templates.essay
    reordered = Rubric { ..saved, qualities: saved.qualities.reversed() }
    expect class.teacher.send(Server.rubrics.change(class.id, Edit.of(saved, reordered))) fails e
      and e.message.contains("only the descriptions can change")
    reworded = Rubric {
      ..saved,
      qualities: saved.qualities.map(quality => rubric.Quality {
        ..quality,
        descriptions: ["a", "b", "c", "d"],
      }),
    }

    expect class.teacher.send(Server.rubrics.change(class.id, Edit.of(saved, reworded))) == reworded
  })
}

test "only a new text moves the time of a hand-in, and it can be of the greatest length" {
  play(() => {
    class = new_class()
    (ann, essay) = (class.enroll("Ann"), class.assign("Zoos"))
    (first, second) = (longest_text("🦓"), longest_text("🦒"))
    essay.hand_in(ann, [1, 1, 1, 1], text: first)
    handed_in_at = essay.as_seen_by(ann).handed_in_at
    wait(1h)
    _ = ann.client.send(essay.changing_marks([1, 1, 1, 1], [2, 2, 2, 2]))
    _ = ann.client.send(Server.work.change_text(class.id, essay.id, Edit.of(first, first)))
    expect essay.as_seen_by(ann).handed_in_at == handed_in_at
    _ = ann.client.send(Server.work.change_text(class.id, essay.id, Edit.of(first, second)))
    expect essay.as_seen_by(ann).handed_in_at >= handed_in_at + 1h
  })
}

fn longest_text(character: Str) -> WorkText {
  WorkText.of(character.repeat(50_000)) else panic("it just fits")
}

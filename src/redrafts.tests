import tasks
import time
import server/scenarios { wait }
import ../share/marksheets { sheet_of }
import ./helpers/accounts { signed_in }
import ./helpers/samples { one_hand_in, second_text, two_results }
import ./helpers/school { new_class, TestAssignment }
import ./main { play }
import ./unfinished

with scenarios

test "a redraft is changed, marked blind and released as any work is, and attempt 1 stays as it was" {
  play(() => {
    (zoos, ann) = two_results()
    first = zoos.as_seen_by(ann)
    redraft = zoos.ask_to_redraft(ann)
    redraft.hand_in(ann, [1, 1, 1, 1])
    _ = ann.client.send(redraft.changing_text(second_text))
    expect redraft.as_teacher_sees(ann).feedback is none

    redraft.mark(ann, [3, 4, 3, 2])
    _ = ann.client.send(redraft.changing_marks([1, 1, 1, 1], [3, 3, 3, 3]))
    expect ann.client.send(redraft.changing_text("Better.")) fails e
      and e.message.contains("its text can't change now")
    hers = redraft.as_seen_by(ann)
    expect hers.stage is :marked and hers.feedback is none and hers.grade is none
    expect redraft.as_teacher_sees(ann).self_marks is none
    expect zoos.as_seen_by(ann) == first and zoos.as_teacher_sees(ann) == first

    redraft.release(ann)
    both = redraft.as_seen_by(ann)
    expect both == redraft.as_teacher_sees(ann) and both.text == second_text
    expect both.self_marks == sheet_of([3, 3, 3, 3]) and both.grade?.points == 12
    expect zoos.as_seen_by(ann) == first and zoos.as_teacher_sees(ann) == first
  })
}

test "only the class's teacher asks or withdraws, and nobody hands in a redraft unasked" {
  play(() => {
    (zoos, ann) = two_results()
    for attempt in [-1, 0, 2, 3, 4] {
      expect TestAssignment { ..zoos, attempt }.hand_in(ann, [3, 3, 3, 3]) fails e
        and e.message == "Your teacher isn't asking for this redraft."
    }

    redraft = zoos.next_attempt()
    for client in [ann.client, new_class(teacher_name: "Otto").teacher, signed_in("admin")] {
      expect client.send(redraft.asking(ann)) fails e and e.kind is :forbidden | :not_found
      expect client.send(zoos.asking_everyone()) fails e and e.kind is :forbidden | :not_found
      expect client.send(redraft.withdrawing(ann)) fails e and e.kind is :forbidden | :not_found
    }
  })
}

test "a student is only asked if they're in the class, with a release and no open request" {
  play(() => {
    (zoos, ann) = two_results()
    (class, redraft) = (zoos.class, zoos.next_attempt())
    (bo, cy, di) = (class.enroll("Bo"), class.enroll("Cy"), class.enroll("Di"))
    zoos.hand_in(bo, [1, 1, 1, 1])
    zoos.mark(bo, [2, 2, 2, 2])
    zoos.finish(di, own: [1, 1, 1, 1], given: [2, 2, 2, 2])
    class.remove(di)
    expect class.teacher.send(redraft.asking(di)) fails e and e.kind is :not_found
    for asking in [
      redraft.asking(bo),
      redraft.asking(cy),
      zoos.asking(cy),
      redraft.next_attempt().asking(ann),
    ] {
      expect class.teacher.send(asking) fails e and e.message.contains("latest attempt is released")
    }

    expect class.teacher.send(zoos.asking_everyone()) == 1
    expect class.teacher.send(zoos.asking_everyone()) == 0
    expect class.teacher.send(redraft.asking(ann)) fails e and e.message.contains("already asked")
    expect [ann, bo, cy].map(
      it => it.client.send(Server.work.mine(class.id, zoos.id)).request?.attempt
    ) == [some(2), none, none]
  })
}

test "there's no fourth attempt" {
  play(() => {
    (zoos, ann) = two_results()
    second = zoos.ask_to_redraft(ann)
    second.finish(ann, own: [3, 3, 3, 3], given: [3, 4, 3, 2])
    third = second.ask_to_redraft(ann)
    third.finish(ann, own: [3, 3, 3, 3], given: [1, 2, 2, 2])
    expect third.ask_to_redraft(ann) fails e and e.message == "A student has 3 attempts at most."
    expect zoos.class.teacher.send(zoos.asking_everyone()) == 0
  })
}

test "a request is withdrawn until its redraft is handed in, and an unfinished text stays" {
  play(() => {
    (zoos, ann) = two_results()
    (teacher, redraft) = (zoos.class.teacher, zoos.ask_to_redraft(ann))
    ann.client.send(zoos.typing("My essay."))
    typed = zoos.unfinished(ann)
    teacher.send(redraft.withdrawing(ann))
    expect redraft.hand_in(ann, [3, 3, 3, 3]) fails e and e.message.contains("isn't asking")

    // A withdrawal of the first request doesn't take this one.
    teacher.send(redraft.asking(ann, due: time.parse("2027-03-05T12:00:00Z")))
    expect teacher.send(redraft.withdrawing(ann)) fails e and e.code == "changed_elsewhere"
    expect typed.text == "My essay." and zoos.unfinished(ann) == typed

    redraft.hand_in(ann, [3, 3, 3, 3])
    expect teacher.send(redraft.withdrawing(ann)) fails e
      and e.message.contains("has been handed in")
    expect ann.client.send(Server.unfinished.list()).is_empty()
  })
}

test "calls that were meant for attempt 1 don't land on an attempt 2 that looks just the same" {
  play(() => {
    (zoos, ann) = one_hand_in([4, 3, 2, 2])
    zoos.mark(ann, [2, 2, 2, 2])
    (teacher, releasing, marking) =
      (zoos.class.teacher, zoos.releasing([ann]), zoos.marking(ann, [1, 1, 1, 1]))
    zoos.release(ann)
    redraft = zoos.ask_to_redraft(ann)
    expect zoos.hand_in(ann, [1, 1, 1, 1]) fails e and e.message.contains("already handed")
    redraft.hand_in(ann, [4, 3, 2, 2])
    expect ann.client.send(zoos.changing_text("Better.")) fails e and e.kind is :invalid
    redraft.mark(ann, [2, 2, 2, 2])

    before = [zoos, redraft].map(it => (it.as_seen_by(ann), it.as_teacher_sees(ann)))
    wait(1m)
    teacher.send(releasing)
    expect teacher.send(marking) fails e and e.message.contains("marks are fixed")
    expect ann.client.send(zoos.changing_marks([4, 3, 2, 2], [1, 1, 1, 1])) fails e
      and e.message.contains("marks are fixed")
    expect [zoos, redraft].map(it => (it.as_seen_by(ann), it.as_teacher_sees(ann))) == before
    expect redraft.as_seen_by(ann).stage is :marked
  })
}

test "if a redraft races with its withdrawal, just one of them is saved" {
  play(() => {
    (zoos, ann) = two_results()
    redraft = zoos.ask_to_redraft(ann)
    simulate(only: [], () => {
      statuses = tasks.map_index(2, i => if i == 0 {
        ann.client.post_call(redraft.handing_in([3, 3, 3, 3])).status()
      } else {
        zoos.class.teacher.post_call(redraft.withdrawing(ann)).status()
      })

      hers = ann.client.send(Server.work.mine(zoos.class.id, zoos.id))
      expect statuses.sorted() == [200, 400] and hers.request is none
      expect hers.handed_in.size == if statuses[0] == 200 { 2 } else { 1 }
    })
  })
}

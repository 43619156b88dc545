// A student can change their text while it's being marked. This keeps a teacher's marks, saved or
// drafted, with the text that they were chosen for.
import calls { Edit, Seen }
import drafts
import ../../src/marking
import ../../src/work { Feedback, Work }
import ./levels

// `work` is what's on the screen, which follows the student's changes.
pub helper text_being_marked(class_id: Text, assignment_id: Text, student_id: Text, work: Work) {
  var opened_revision = work.revision

  // Only a stopped save raises this. calls.deciding_on would take a change that comes with a
  // sign-in for the teacher's own.
  var warned_revision = work.revision

  // To mark a text, the teacher has to know that it's new and have it on the screen. Either can
  // come first, so their marks are for the earlier of the two.
  live marked_revision = min(@warned_revision, work.revision)

  // A warning is forgotten when the form closes. So each text has a draft of its own, and one for
  // an earlier text is listed, and not filled in.
  pub live draft_name = draft_name_for(work.attempt, @opened_revision)

  pub live has_earlier_draft = any revision in 1..@opened_revision {
    drafts.exists(draft_name_for(work.attempt, revision))
  }

  // The server refuses marks for an earlier text, and that refusal is the warning.
  pub fn save(feedback: Edit<Feedback?>) {
    // allow(unchecked-edit): a refresh doesn't raise `warned_revision`.
    seen = Seen.of(@marked_revision)
    _ = await Server.marking.save(
      class_id, assignment_id, student_id, work.attempt, seen, feedback,
    ) catch error {
      if error.code == "changed_elsewhere" {
        // The screen may not have the new text yet.
        theirs = await Server.marking.work_of(class_id, assignment_id, student_id) catch _ {
          fail error
        }

        @warned_revision = theirs.attempts.handed_in[work.attempt - 1].revision
      }

      fail error
    }
  }
}

fn draft_name_for(attempt: Int, revision: Int) -> Text {
  levels.draft_name("marks for text {revision}", attempt)
}

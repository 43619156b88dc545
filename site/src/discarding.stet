// The two things that a student's "Discard" can erase. Each asks first.
import calls { Seen }
import typing { Refusal }
import widgets/dialog
import ../../src/unfinished
import ./student_text { Writing }
import ./text_saver

// Erases the text from their account, and from this device. Returns whether they agreed.
pub fn unfinished_text(writing: Writing) -> Bool {
  shown = writing.text()
  is_agreed = await ask(
    "Discard your unfinished text?",
    "It will be gone on every device. Anything that you've handed in stays as it is.",
  )
  if not is_agreed { return false }

  // A save that's on its way can't be called back, so let it arrive.
  has_arrived = await text_saver.save_within(3s, prefix: writing.field())
  saved = if has_arrived { shown } else { writing.saved.text }

  // allow(unchecked-edit): both are from before the question, so a later change is refused.
  await Server.unfinished.discard(writing.class_id, writing.assignment_id, Seen.of(saved))
  text_saver.texts.discard(writing.field())
  true
}

// Erases only what the server wouldn't take, so the text goes back to its last save.
pub fn refused_typing(refusal: Refusal) {
  is_agreed = await ask(
    "Discard the text that wasn't saved?",
    "This is your only copy of it. Anything that was saved or handed in stays as it is.",
  )
  if is_agreed { text_saver.texts.discard(refusal.field) }
}

fn ask(question: Text, detail: Text) -> Bool {
  await dialog.confirm(
    question,
    detail: detail,
    accept: "Discard it",
    decline: "Keep it",
    is_destructive: true,
  )
}

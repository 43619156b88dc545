// A student's unfinished text for one assignment, and whether their account has it yet.
import calls { SavedText }
import ../../share/work_text { max_characters, WorkText }
import ../../src/unfinished { Unfinished }
import ./text_saver

// `saved` and `exists` are as the server last sent them.
pub data Writing { class_id: Text, assignment_id: Text, saved: SavedText, exists: Bool }

// A rewrite starts from the text that was handed in.
pub fn Writing.new(
  class_id: Str,
  assignment_id: Str,
  kept: Unfinished,
  start: Str = "",
) -> Writing {
  saved = if kept.exists { kept.saved } else { SavedText { ..kept.saved, text: start } }
  Writing { class_id, assignment_id, saved, exists: kept.exists }
}

pub fn Writing.field(self) -> Text { text_saver.field_of(@class_id, @assignment_id) }

// This includes whatever has been typed here since.
pub fn Writing.text(self) -> Text { text_saver.texts.get(@field(), @saved) }

// Comparing the text with `saved` wouldn't do, since an unanswered save may have replaced that.
pub fn Writing.is_saved(self) -> Bool { not text_saver.texts.edited_fields().has(@field()) }

pub fn Writing.is_begun(self) -> Bool { @exists or not @is_saved() }

// The text to hand in. It's saved first, since that finds any change from another device, and the
// server only clears an unfinished text that's the same.
pub fn Writing.finish(self) -> WorkText {
  text = WorkText.of(@text())
    else fail calls.invalid("Enter your work, in up to {max_characters.with_commas()} characters.")
  if not await text_saver.save_within(30s, prefix: @field()) {
    fail calls.invalid("Your text isn't saved yet, so it hasn't been handed in.")
  }

  text
}

// The field in which a student writes, and the line that says whether that's saved.
import ./save_problems { SaveProblem }
import ./student_text { Writing }
import ./text_saver

pub view WritingField(writing: Writing, autofocus: Bool = false) {
  <SaveStatus writing={writing}/>
  <SaveProblem writing={writing}/>
  <textarea
    class="work-text"
    aria-label="Your work"
    placeholder="Write or paste your work here."
    value={writing.text()}
    on.input={text_saver.texts.set(writing.field(), writing.saved, value)}
    data-never-store=""
    required
    autofocus={autofocus}
  ></textarea>
}

pub view SaveStatus(writing: Writing) {
  <p class="save-status muted">
    if writing.is_saved() {
      if writing.exists { "Saved, but not handed in. Only you can see it." }
    } else if text_saver.texts.last_failure is none
        and text_saver.texts.refusal(writing.field()) is none {
      "Saving…"
    } else {
      <span class="danger">"Not saved yet."</span>
    }
  </p>
}

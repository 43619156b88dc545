// A student's unfinished text, which is saved with their account as they type.
import calls { SavedText, Seen }
import typing { Refusal }
import widgets/dialog
import ../../share/work_text { max_characters, WorkText }
import ../../src/unfinished { Unfinished }

const save_interval = 3s

live texts = typing.saver("unfinished", send_delay: save_interval)

pub live has_unsaved = @texts.has_loaded and not @texts.is_saved

task keep_saving {
  await @texts.keep_saving((field, typed) => {
    (class_id, some(assignment_id)) = field.cut('/') else panic("Writing.field names each one")
    await Server.unfinished.write(class_id, assignment_id, typed)
  })
}

// The saver waits for a pause, which a steady typist may not make.
task save_without_a_pause {
  run while @texts.has_unsent and not Server.session_ended

  loop {
    await sleep(save_interval)
    _ = await save_within(100ms)
  }
}

// One assignment's text, as the server last sent it.
pub data Writing { class_id: Text, assignment_id: Text, saved: SavedText, exists: Bool }

// A rewrite starts from the text that was handed in.
pub fn Writing.new(
  class_id: Str,
  assignment_id: Str,
  kept: Unfinished,
  start: Str = "",
) -> Writing {
  saved = if kept.exists { kept.saved } else { SavedText { ..kept.saved, text: start } }
  Writing { class_id, assignment_id, saved, exists: kept.exists }
}

fn Writing.field(self) -> Text { "{@class_id}/{@assignment_id}" }

// This includes whatever has been typed here since.
pub fn Writing.text(self) -> Text { writing.texts.get(@field(), @saved) }

// Comparing the text with `saved` wouldn't do, since an unanswered save may have replaced that.
fn Writing.is_saved(self) -> Bool { not writing.texts.edited_fields().has(@field()) }

pub fn Writing.is_begun(self) -> Bool { @exists or not @is_saved() }

pub view WritingField(writing: Writing, autofocus: Bool = false) {
  <SaveStatus writing={writing}/>
  <SaveProblem writing={writing}/>
  <textarea
    class="work-text"
    aria-label="Your work"
    placeholder="Write or paste your work here."
    value={writing.text()}
    on.input={@texts.set(writing.field(), writing.saved, value)}
    data-never-store=""
    required
    autofocus={autofocus}
  ></textarea>
}

pub view SaveStatus(writing: Writing) {
  <p class="save-status muted">
    if writing.is_saved() {
      if writing.exists { "Saved, but not handed in. Only you can see it." }
    } else if @texts.last_failure is none and @texts.refusal(writing.field()) is none {
      "Saving…"
    } else {
      <span class="danger">"Not saved yet."</span>
    }
  </p>
}

// Says why a save was refused. If another device has changed the text, this shows that one too.
pub view SaveProblem(writing: Writing) {
  task stand_in_for_notice { await @texts.mark_as_shown(writing.field()) }

  if @texts.has_conflict(writing.field(), writing.saved) {
    <DeviceChoice writing={writing}/>
  } else if @texts.refusal(writing.field()) is some(refusal) {
    <RefusedText refusal={refusal}/>
  }
}

// `children` is drawn above the buttons.
view RefusedText(refusal: Refusal, children: view()) {
  fn discard() {
    is_sure = await dialog.confirm(
      "Discard the text that wasn't saved?",
      detail: "This is your only copy of it. Anything that was saved or handed in stays as it is.",
      accept: "Discard it",
      decline: "Keep it",
      is_destructive: true,
    )
    if is_sure { @texts.discard(refusal.field) }
  }

  <div class="refused-text stack" role="alert">
    <p>"This wasn't saved. {refusal.message}"</p>
    children()
    <div class="row">
      <button type="button" on.click={@texts.retry(refusal.field)}>"Try again"</button>
      <button type="button" on.click={await discard()}>"Discard"</button>
    </div>
  </div>
}

view DeviceChoice(writing: Writing) {
  task come_into_sight {
    Window.scroll_into_view("device-choice")

    // A page that has just come back online is still catching up, which can push this down.
    await sleep(1s)
    Window.scroll_into_view("device-choice")
  }

  <div id="device-choice" class="stack" role="alert">
    <b>"You've also changed this text on your other device. Which one do you want to keep?"</b>
    if writing.saved.text.is_blank() {
      <p>"Your other device's text is empty."</p>
    } else {
      <p>"Your other device's text says:"</p>
      <blockquote class="written" tabindex="0">{writing.saved.text}</blockquote>
    }
    <div class="row">
      <button
        type="button"
        class="small"
        on.click={@texts.keep_mine(writing.field(), writing.saved)}
      >
        "Keep this device's"
      </button>
      <button type="button" class="small" on.click={@texts.discard(writing.field())}>
        "Use my other device's"
      </button>
    </div>
  </div>
}

// Shows any text that couldn't be saved, and whose field isn't on the screen.
pub view RefusedTexts() {
  live refusals = @texts.refusals_elsewhere()

  task stand_in_for_notice {
    run while not @refusals.is_empty()

    await @texts.mark_status_as_shown()
  }

  if @refusals.is_empty() { return }

  <div class="refused-text stack">
    <p role="status">"Some of your text isn't saved."</p>
    for refusal in @refusals key refusal.field {
      <RefusedText refusal={refusal}>
        <blockquote class="written" tabindex="0">{refusal.text}</blockquote>
      </RefusedText>
    }
  </div>
}

// Sends what's waiting, and returns whether it was all saved in that time.
fn save_within(time: Duration, prefix: Text = "") -> Bool {
  await race(
    () => await @texts.finish_saving(prefix: prefix),
    () => {
      await sleep(time)
      false
    },
  )
}

pub fn save_all() -> Bool { await save_within(3s) }

// The text to hand in. It's saved first, since that finds any change from another device, and the
// server only clears an unfinished text that's the same.
pub fn Writing.finish(self) -> WorkText {
  text = WorkText.of(@text())
    else fail calls.invalid("Enter your work, in up to {max_characters.with_commas()} characters.")
  if not await save_within(30s, prefix: @field()) {
    fail calls.invalid("Your text isn't saved yet, so it hasn't been handed in.")
  }

  text
}

// Asks first, and returns whether they agreed.
pub fn Writing.discard(self) -> Bool {
  shown = @text()
  is_sure = await dialog.confirm(
    "Discard your unfinished text?",
    detail: "It will be gone on every device. Anything that you've handed in stays as it is.",
    accept: "Discard it",
    decline: "Keep it",
    is_destructive: true,
  )
  if not is_sure { return false }

  // A save that's on its way can't be called back, so let it arrive.
  saved = if await save_within(3s, prefix: @field()) { shown } else { @saved.text }

  // allow(unchecked-edit): both are from before the question, so a later change is refused.
  await Server.unfinished.discard(@class_id, @assignment_id, Seen.of(saved))
  writing.texts.discard(@field())
  true
}

// What a student is shown when their text can't be saved. These stand in for the saver's own views,
// which speak of someone else's changes, and discard without asking.
import typing { Refusal }
import ./discarding
import ./student_text { Writing }
import ./text_saver

// Says why a save was refused. If another device has changed the text, this shows that one too.
pub view SaveProblem(writing: Writing) {
  task stand_in_for_notice { await text_saver.texts.mark_as_shown(writing.field()) }

  if text_saver.texts.has_conflict(writing.field(), writing.saved) {
    <DeviceChoice writing={writing}/>
  } else if text_saver.texts.refusal(writing.field()) is some(refusal) {
    <RefusedText refusal={refusal}/>
  }
}

// Shows any text that couldn't be saved, and whose field isn't on the screen.
pub view RefusedTexts() {
  live refusals = text_saver.texts.refusals_elsewhere()

  task stand_in_for_notice {
    run while not @refusals.is_empty()

    await text_saver.texts.mark_status_as_shown()
  }

  if @refusals.is_empty() { return }

  <div class="refused-text stack">
    <p role="status">"Some of your text isn't saved."</p>
    for refusal in @refusals key refusal.field {
      <RefusedText refusal={refusal}>
        <blockquote class="written" tabindex="0">{refusal.text}</blockquote>
      </RefusedText>
    }
  </div>
}

// `children` is drawn above the buttons.
view RefusedText(refusal: Refusal, children: view()) {
  <div class="refused-text stack" role="alert">
    <p>"This wasn't saved. {refusal.message}"</p>
    children()
    <div class="row">
      <button type="button" on.click={text_saver.texts.retry(refusal.field)}>"Try again"</button>
      <button type="button" on.click={await discarding.refused_typing(refusal)}>"Discard"</button>
    </div>
  </div>
}

view DeviceChoice(writing: Writing) {
  task come_into_sight {
    Window.scroll_into_view("device-choice")

    // A page that has just come back online is still catching up, which can push this down.
    await sleep(1s)
    Window.scroll_into_view("device-choice")
  }

  <div id="device-choice" class="stack" role="alert">
    <b>"You've also changed this text on your other device. Which one do you want to keep?"</b>
    if writing.saved.text.is_blank() {
      <p>"Your other device's text is empty."</p>
    } else {
      <p>"Your other device's text says:"</p>
      <blockquote class="written" tabindex="0">{writing.saved.text}</blockquote>
    }
    <div class="row">
      <button
        type="button"
        class="small"
        on.click={text_saver.texts.keep_mine(writing.field(), writing.saved)}
      >
        "Keep this device's"
      </button>
      <button type="button" class="small" on.click={text_saver.texts.discard(writing.field())}>
        "Use my other device's"
      </button>
    </div>
  </div>
}

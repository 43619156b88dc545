// A student's text, laid out to be read.
import locale
import ../../share/paragraphs
import ../../src/work { Work }
import ./wording

// `previous` is the attempt before, if there is one. `children` is drawn at the end of the
// heading's row.
pub view Paper(title: Str, work: Work, previous: read Work?, children: view()) {
  <article class="card stack paper" tabindex="0">
    <div class="row">
      <h2>{title}</h2>
      if work.attempt > 1 { <span class="badge">"Attempt {work.attempt}"</span> }
      if previous?.text == work.text { <span class="badge warning">"Unchanged"</span> }
      <LateBadge handed_in_at={work.handed_in_at} due={work.due}/>
      children()
    </div>
    <small class="muted">
      "{wording.word_count(work.text)} · Handed in {locale.date_time(work.handed_in_at)}"
    </small>
    <HandedInText text={work.text} previous={previous}/>
  </article>
}

pub view HandedInText(text: Str, previous: read Work?) {
  if previous is some(before) and before.text != text {
    lines = paragraphs.compare(text, before.text)
    <small class="muted">
      if lines.any(line => line.is_changed) {
        "Highlighted paragraphs are new or changed since attempt {before.attempt}."
      } else {
        "No paragraph is new or changed since attempt {before.attempt}, but some may have moved or gone."
      }
    </small>
    <p class="written work-text">
      for i, line in lines key i {
        if line.is_changed { <mark>{line.text}</mark>"\n" } else { "{line.text}\n" }
      }
    </p>
  } else {
    <p class="written work-text">{text}</p>
  }
}

pub view LateBadge(handed_in_at: Moment, due: Moment?) {
  if due is some(deadline) and handed_in_at > deadline { <span class="badge danger">"Late"</span> }
}

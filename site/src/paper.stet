// A student's text, laid out to be read.
import locale
import ../../src/work { Work }
import ./wording

// `children` is drawn at the end of the heading's row.
pub view Paper(title: Str, work: Work, children: view()) {
  <article class="card stack paper" tabindex="0">
    <div class="row">
      <h2>{title}</h2>
      if work.attempt > 1 { <span class="badge">"Attempt {work.attempt}"</span> }
      <LateBadge handed_in_at={work.handed_in_at} due={work.due}/>
      children()
    </div>
    <small class="muted">
      "{wording.word_count(work.text)} · Handed in {locale.date_time(work.handed_in_at)}"
    </small>
    <p class="written work-text">{work.text}</p>
  </article>
}

pub view LateBadge(handed_in_at: Moment, due: Moment?) {
  if due is some(deadline) and handed_in_at > deadline { <span class="badge danger">"Late"</span> }
}

// Where a student finds their unfinished texts, including those that can no longer be handed in.
import widgets/toasts
import ../../src/unfinished { ListedText }
import ./discarding
import ./layout { HomeLayout }
import ./save_problems { SaveProblem }
import ./student_text { Writing }
import ./writing_field { SaveStatus }

pub view UnfinishedList(listed: List<ListedText>) {
  if listed.is_empty() { return }

  <section>
    <h2>"Your unfinished texts"</h2>
    <ul class="list unfinished-list">
      for it in listed key it.assignment_id {
        <li>
          <div>
            if it.title is some(title) {
              <a href="/classes/{it.class_id}/assignments/{it.assignment_id}">{title}</a>
            } else {
              <a href="/unfinished/{it.class_id}/{it.assignment_id}">
                "For an assignment that you no longer have"
              </a>
            }
            <small>{it.beginning}</small>
          </div>
        </li>
      }
    </ul>
  </section>
}

// This is outside the class's screens, which a removed student can't open.
view UnfinishedScreen(class_id: Text, id: Text) at "/unfinished/{class_id}/{id}" in HomeLayout {
  live kept = await Server.unfinished.mine(class_id, id)
  live writing = Writing(class_id, id, @kept)

  <title>"Unfinished text"</title>
  <h1>"Unfinished text"</h1>
  if @writing.is_begun() {
    <LeftoverText writing={@writing} title="For an assignment that you no longer have"/>
  } else {
    <p>"There's no unfinished text here."</p>
  }
}

pub view LeftoverText(writing: Writing, title: Str) {
  <article class="card stack leftover">
    <div class="row">
      <h2>{title}</h2>
      <button
        class="small end"
        on.click={
          if await Clipboard.write(writing.text()) {
            toasts.show("Your text has been copied.", kind: :success)
          } else {
            toasts.show("Your browser wouldn't copy it. Select the text, and copy that.")
          }
        }
      >
        "Copy"
      </button>
      <button class="small" on.click={_ = await discarding.unfinished_text(writing)}>
        "Discard"
      </button>
    </div>
    <SaveStatus writing={writing}/>
    <SaveProblem writing={writing}/>
    <p class="written work-text" tabindex="0">{writing.text()}</p>
  </article>
}

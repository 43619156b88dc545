// The first screen lists the classes that someone is in, and lets them join or start another.
import icons
import router
import widgets/dialog
import ../../src/account
import ../../src/classes { ClassSummary }
import ../../src/rubrics
import ../../src/unfinished
import ./layout { Empty, Field, FormButtons, HomeLayout }
import ./unfinished_texts { UnfinishedList }

view HomeScreen() at "/" in HomeLayout {
  live is_staff = await Server.account.is_staff()
  live listed = await Server.classes.mine()
  live texts = await Server.unfinished.list()
  var is_joining = false
  var is_starting = false

  <title>"Your classes"</title>
  <header>
    <h1>"Your classes"</h1>
    <button class.primary={not @is_staff} on.click={@is_joining = true}>"Join a class"</button>
    if @is_staff {
      <button class="primary" on.click={@is_starting = true}>"Start a class"</button>
    }
  </header>
  if @listed.is_empty() {
    <Empty icon={icons.library} title="No classes yet">
      if @is_staff {
        "Start a class, check its rubric, and give your students its code."
      } else {
        "Ask your teacher for your class's code. If you're a teacher, ask an admin to give you that role."
      }
    </Empty>
  }
  <div class="class-cards">
    for it in @listed key it.class.id { <ClassCard summary={it.class} to_do={it.to_do}/> }
  </div>
  <UnfinishedList listed={@texts}/>
  if @is_joining { <JoinDialog on.close={@is_joining = false}/> }
  if @is_starting { <StartDialog on.close={@is_starting = false}/> }
}

view ClassCard(summary: ClassSummary, to_do: Int) {
  <a class="card class-card" href="/classes/{summary.id}">
    <h2>{summary.name}</h2>
    if summary.side is :teacher {
      <p class="muted">"You teach this class"</p>
      if to_do > 0 { <span class="badge warning">"{to_do} to mark"</span> }
    } else {
      <p class="muted">"Taught by {summary.teacher_name}"</p>
      if to_do > 0 { <span class="badge warning">"{to_do} to hand in"</span> }
    }
  </a>
}

view JoinDialog(on.close) {
  <dialog.Dialog aria-label="Enter your code" on.close={on.close()}>
    <form
      on.submit={
        id = await Server.classes.join(form)
        router.push("/classes/{id}")
      }
    >
      <h2>"Enter your code"</h2>
      <Field
        label="Class code"
        name="code"
        placeholder="K7QM-2X9D"
        autocomplete="off"
        required
        autofocus
      />
      <FormButtons submit="Join" on.click={on.close()}/>
    </form>
  </dialog.Dialog>
}

view StartDialog(on.close) {
  live starting_points = Server.rubrics.starting_points()
  var position = 0
  live chosen = @starting_points?.get(@position)

  fn start(name: classes.Title) {
    point = @chosen else return
    id = await Server.classes.start(name, point.rubric)
    router.push("/classes/{id}/rubric")
  }

  <dialog.Dialog aria-label="New class" on.close={on.close()}>
    <form on.submit={await start(form)}>
      <h2>"New class"</h2>
      <Field label="Class name" name="name" placeholder="Year 10 English" required autofocus/>
      if @starting_points is some(points) {
        <label>
          "Rubric to start from"
          <select value={edit @position}>
            for i, point in points key i { <option value={i}>{point.title}</option> }
          </select>
        </label>
      }
      if @chosen is some(point) {
        <p class="muted">
          "{point.rubric.qualities.map(it => it.name).join(", ")}. You can change any of it next."
        </p>
        <FormButtons submit="Start" on.click={on.close()}/>
      }
    </form>
  </dialog.Dialog>
}

// Where a teacher changes the rubric.
import drafts
import editing { Draft }
import icons { Icon }
import router
import extra/sortable { Sortable }
import ../../share/rubric { max_levels, max_qualities, min_levels, Description, Quality, Rubric }
import ../../src/rubrics
import ./class_layout { ClassLayout }
import ./layout { Field, FormButtons }

view RubricEditor(class_id: Text) at "/classes/{class_id}/rubric/edit" in ClassLayout {
  live saved = await Server.rubrics.of_class(class_id)
  live is_in_use = await Server.rubrics.is_in_use(class_id)
  var draft = Draft.of(@saved)

  fn close() { router.push("/classes/{class_id}/rubric") }

  <title>"Edit the rubric"</title>
  <hgroup>
    <h1>"Edit the rubric"</h1>
    <p>
      if @is_in_use {
        "Work has been handed in, so only the descriptions can change."
      } else {
        "The qualities and levels are fixed once anyone hands in work. Descriptions can always change."
      }
    </p>
  </hgroup>

  // The draft starts over at the first hand-in, since it may hold changes that can't be undone
  // then.
  <form
    edits={edit @draft}
    key={@is_in_use}
    on.submit={
      await Server.rubrics.change(class_id, form)
      close()
    }
  >
    if @is_in_use {
      for i, quality in @draft.qualities {
        <div class="quality">
          <h2>{quality.name.text()}</h2>
          <DescriptionFields quality={edit @draft.qualities[i]} number={i + 1}/>
        </div>
      }
    } else {
      <LevelFields draft={edit @draft}/>
      <QualityList draft={edit @draft}/>
    }
    <drafts.Autosave name={if @is_in_use { "descriptions" } else { "rubric" }}/>
    <FormButtons
      submit="Save the rubric"
      on.click={
        form.reset()
        close()
      }
    />
  </form>
}

view LevelFields(edit draft: Draft<Rubric>) {
  fn add_level() {
    _ = @draft.levels.add()
    for edit quality in @draft.qualities { _ = quality.descriptions.add() }
  }

  fn remove_level() {
    _ = @draft.levels.pop()
    for edit quality in @draft.qualities { _ = quality.descriptions.pop() }
  }

  <div class="row">
    <h2>"Levels"</h2>
    <button
      type="button"
      class="ghost small end"
      disabled={@draft.levels.size <= min_levels}
      on.click={remove_level()}
    >
      <Icon name={icons.minus}/>"Remove the top level"
    </button>
    <button
      type="button"
      class="ghost small"
      disabled={@draft.levels.size >= max_levels}
      on.click={add_level()}
    >
      <Icon name={icons.plus}/>"Add a level"
    </button>
  </div>
  <div class="quality">
    <div class="levels">
      for i in 0..@draft.levels.size key i {
        <Field label="Level {i + 1}" value={edit @draft.levels[i]} required/>
      }
    </div>
  </div>
}

// A quality as the sortable list knows it. `position` is its place in the draft.
data Row { id: Int, position: Int, name: Text }

view QualityList(edit draft: Draft<Rubric>) {
  live rows = List.filled_by(@draft.qualities.size, position => {
    quality = @draft.qualities[position]
    Row {
      id: quality.id.value() else panic("each is given an id"),
      position,
      name: quality.name.text(),
    }
  })

  fn add_quality() {
    var quality = Draft<Quality>.blank()
    quality.id.set(Random.below(1 << 50))
    quality.descriptions.set(List<Description>.filled(@draft.levels.size, ""))
    @draft.qualities.push(quality)
  }

  fn move(from: Int, to: Int) {
    quality = @draft.qualities.remove(from)
    @draft.qualities.insert(to, quality)
  }

  <h2>"Qualities"</h2>
  <Sortable
    items={@rows}
    id={row => row.id}
    name={row => row.name}
    label="Qualities"
    by_handle_only
    on.move={move(value.from.index, value.to.index)}
  >
    view row(row) {
      <QualityFields quality={edit @draft.qualities[row.position]} number={row.position + 1}>
        if @rows.size > 1 {
          <button
            type="button"
            class="ghost icon"
            aria-label="Remove quality {row.position + 1}"
            on.click={_ = @draft.qualities.remove(row.position)}
          >
            <Icon name={icons.trash}/>
          </button>
        }
      </QualityFields>
    }
  </Sortable>
  <div>
    <button type="button" disabled={@rows.size >= max_qualities} on.click={add_quality()}>
      <Icon name={icons.plus}/>"Add a quality"
    </button>
  </div>
}

// `children` is drawn beside the quality's name.
view QualityFields(edit quality: Draft<Quality>, number: Int, children: view()) {
  <div class="quality">
    <div class="name">
      <div>
        <input
          aria-label="Quality {number}"
          placeholder="Name of the quality"
          value={edit @quality.name}
          required
        />
      </div>
      children()
    </div>
    <DescriptionFields quality={edit @quality} number={number}/>
  </div>
}

view DescriptionFields(edit quality: Draft<Quality>, number: Int) {
  <div class="levels">
    for i in 0..@quality.descriptions.size key i {
      <div>
        <small class="muted">"Level {i + 1}"</small>
        <textarea
          aria-label="Quality {number} at level {i + 1}"
          placeholder="What the work is like"
          value={edit @quality.descriptions[i]}
        ></textarea>
      </div>
    }
  </div>
}

// Where a teacher changes the rubric.
import drafts
import editing { Draft }
import icons { Icon }
import router
import extra/sortable { Sortable }
import ../../share/rubric { max_levels, max_qualities, min_levels }
import ../../share/rubric_grid { Grid, GridQuality }
import ../../src/rubrics
import ./class_layout { ClassLayout }
import ./layout { Field, FormButtons }

view RubricEditor(class_id: Text) at "/classes/{class_id}/rubric/edit" in ClassLayout {
  live saved = await Server.rubrics.of_class(class_id)
  live is_in_use = await Server.rubrics.is_in_use(class_id)
  live saved_grid = Grid(@saved)
  var draft = Draft.of(@saved_grid)

  fn close() { router.push("/classes/{class_id}/rubric") }

  <title>"Edit the rubric"</title>
  <hgroup>
    <h1>"Edit the rubric"</h1>
    <p>
      if @is_in_use {
        "Work has been handed in, so only the descriptions can change."
      } else {
        "The qualities and levels are fixed once anyone hands in work. Descriptions can always change."
      }
    </p>
  </hgroup>

  // The draft starts over at the first hand-in, since it may hold changes that can't be undone
  // then.
  <form
    edits={edit @draft}
    key={@is_in_use}
    on.submit={
      await Server.rubrics.change(class_id, form)
      close()
    }
  >
    <LevelFields draft={edit @draft} saved={@saved_grid} are_fixed={@is_in_use}/>
    if @is_in_use {
      for i, quality in @draft.qualities {
        <div class="quality">
          <h2>{quality.name.text()}</h2>
          <DescriptionFields
            quality={edit @draft.qualities[i]}
            number={i + 1}
            level_count={count_levels(@draft)}
          />
        </div>
      }
    } else {
      <QualityList draft={edit @draft}/>
    }
    <drafts.Autosave name={if @is_in_use { "descriptions" } else { "rubric" }}/>
    <FormButtons
      submit="Save the rubric"
      on.click={
        form.reset()
        close()
      }
    />
  </form>
}

fn count_levels(draft: Draft<Grid>) -> Int {
  draft.level_count.value() else panic("only the two buttons set it")
}

// A Grid has room for every level that a rubric could have, and those above the top one are hidden.
// Only this view touches them. They're kept as they were saved, and blanked when they're added.
view LevelFields(edit draft: Draft<Grid>, saved: Grid, are_fixed: Bool) {
  live count = count_levels(@draft)

  // A level may be removed here or on another device. An edit that's left in it could clash with
  // that device's, or not fit, where nobody can see it.
  task keep_hidden_levels_as_saved {
    restart on @draft

    for i in @count..max_levels {
      @draft.levels[i].name.set(saved.levels[i].name)
      for edit quality in @draft.qualities {
        was: read GridQuality? = saved.qualities.first_where(it => it.id == quality.id.value())
        quality.descriptions[i].text.set(was?.descriptions[i].text else "")
      }
    }
  }

  fn add_level() {
    index = @count
    editing.enter(edit @draft.levels[index].name, "")
    for edit quality in @draft.qualities { quality.descriptions[index].text.set("") }
    @draft.level_count.set(index + 1)
  }

  if are_fixed { return }

  <div class="row">
    <h2>"Levels"</h2>
    <button
      type="button"
      class="ghost small end"
      disabled={@count <= min_levels}
      on.click={@draft.level_count.set(@count - 1)}
    >
      <Icon name={icons.minus}/>"Remove the top level"
    </button>
    <button
      type="button"
      class="ghost small"
      disabled={@count >= max_levels}
      on.click={add_level()}
    >
      <Icon name={icons.plus}/>"Add a level"
    </button>
  </div>
  <div class="quality">
    <div class="levels">
      for i in 0..@count key i {
        <Field label="Level {i + 1}" value={edit @draft.levels[i].name} required/>
      }
    </div>
  </div>
}

// A quality as the sortable list knows it. `position` is its place in the draft.
data Row { id: Int, position: Int, name: Text }

view QualityList(edit draft: Draft<Grid>) {
  live rows = List.filled_by(@draft.qualities.size, position => {
    quality = @draft.qualities[position]
    Row {
      id: quality.id.value() else panic("each is given an id"),
      position,
      name: quality.name.text(),
    }
  })

  fn add_quality() {
    var quality = Draft<GridQuality>.blank()
    id = Random.below(1 << 50)
    quality.id.set(id)
    quality.descriptions.set(rubric_grid.cells(id, []))
    @draft.qualities.push(quality)
  }

  fn move(from: Int, to: Int) {
    quality = @draft.qualities.remove(from)
    @draft.qualities.insert(to, quality)
  }

  <h2>"Qualities"</h2>
  <Sortable
    items={@rows}
    id={row => row.id}
    name={row => row.name}
    label="Qualities"
    by_handle_only
    on.move={move(value.from.index, value.to.index)}
  >
    view row(row) {
      <QualityFields
        quality={edit @draft.qualities[row.position]}
        number={row.position + 1}
        level_count={count_levels(@draft)}
      >
        if @rows.size > 1 {
          <button
            type="button"
            class="ghost icon"
            aria-label="Remove quality {row.position + 1}"
            on.click={_ = @draft.qualities.remove(row.position)}
          >
            <Icon name={icons.trash}/>
          </button>
        }
      </QualityFields>
    }
  </Sortable>
  <div>
    <button type="button" disabled={@rows.size >= max_qualities} on.click={add_quality()}>
      <Icon name={icons.plus}/>"Add a quality"
    </button>
  </div>
}

// `children` is drawn beside the quality's name.
view QualityFields(
  edit quality: Draft<GridQuality>,
  number: Int,
  level_count: Int,
  children: view(),
) {
  <div class="quality">
    <div class="name">
      <div>
        <input
          aria-label="Quality {number}"
          placeholder="Name of the quality"
          value={edit @quality.name}
          required
        />
      </div>
      children()
    </div>
    <DescriptionFields quality={edit @quality} number={number} level_count={level_count}/>
  </div>
}

view DescriptionFields(edit quality: Draft<GridQuality>, number: Int, level_count: Int) {
  <div class="levels">
    for i in 0..level_count key i {
      <div>
        <small class="muted">"Level {i + 1}"</small>
        <textarea
          aria-label="Quality {number} at level {i + 1}"
          placeholder="What the work is like"
          value={edit @quality.descriptions[i].text}
        ></textarea>
      </div>
    }
  </div>
}

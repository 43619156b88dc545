// A quality's levels are drawn as a row of tiles, wherever they're read, chosen or compared.
import editing { Draft }
import ../../share/marks { Mark, Marksheet }
import ../../share/rubric { Quality, Rubric }

pub view LevelText(number: Int, name: Str, description: Str) {
  <span class="level-name"><b>"{number}"</b>" {name}"</span>
  <span class="level-description">{description}</span>
}

// Gives the sheet an unchosen mark for each quality.
pub fn start_afresh(edit sheet: Draft<Marksheet>, rubric: Rubric) {
  sheet.marks.clear()
  for _ in rubric.qualities { _ = sheet.marks.add() }
}

// Each attempt's marks have a draft of their own, so they're never filled in for another. A first
// attempt's has no number, like those that devices kept before there were redrafts.
pub fn draft_name(form_name: Str, attempt: Int) -> Text {
  if attempt == 1 { form_name } else { "{form_name} of attempt {attempt}" }
}

// The fields in which a student or a teacher marks.
pub view MarkFields(rubric: Rubric, edit sheet: Draft<Marksheet>) {
  for i, quality in rubric.qualities if i < @sheet.marks.size {
    <div class="quality">
      <h3>{quality.name}</h3>
      // allow(old-index): marks stay in the rubric's order, and a choice is written at once.
      <LevelChoice rubric={rubric} quality={quality} mark={edit @sheet.marks[i]}/>
      <textarea
        class="note-field"
        rows="1"
        aria-label="Note on {quality.name}"
        placeholder="Why this level? (optional)"
        value={edit @sheet.marks[i].note}
      ></textarea>
    </div>
  }
}

view LevelChoice(rubric: Rubric, quality: Quality, edit mark: Draft<Mark>) {
  <div class="levels" role="radiogroup" aria-label={quality.name}>
    for i, name in rubric.levels key i {
      <label class="level">
        <input
          type="radio"
          name="level-{quality.id}"
          aria-label="{quality.name}: {i + 1} {name}"
          aria-description={quality.descriptions[i]}
          value={i + 1}
          checked={edit @mark.level}
        />
        <LevelText number={i + 1} name={name} description={quality.descriptions[i]}/>
      </label>
    }
  </div>
}

// One person's marks, to read.
pub view ChosenLevels(rubric: Rubric, sheet: Marksheet) {
  for i, quality in rubric.qualities {
    mark = sheet.marks.get(i) else continue
    <div class="quality">
      <h3>{quality.name}</h3>
      <div class="levels">
        for at, name in rubric.levels key at {
          <div
            class="level"
            class.chosen={mark.level == at + 1}
            aria-current={if mark.level == at + 1 { "true" }}
          >
            <LevelText number={at + 1} name={name} description={quality.descriptions[at]}/>
          </div>
        }
      </div>
      if not mark.note.is_blank() { <p class="written muted">{mark.note}</p> }
    </div>
  }
}

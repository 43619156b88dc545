// A released result, with both sets of marks together. The student and the teacher see the same.
import ../../share/marks { Gap, Mark }
import ../../share/rubric { Quality, Rubric }
import ../../src/classes { Side }
import ../../src/work { Work }
import ./levels { LevelText }
import ./paper { Paper }

// `previous` is the attempt before, if there is one. `children` is drawn below the marks.
pub view ReleasedResult(
  rubric: Rubric,
  work: Work,
  previous: read Work?,
  reader: Side,
  children: view(),
) {
  (some(own), some(feedback), some(grade)) =
    (work.self_marks, work.feedback, work.grade) else return
  gaps = marks.gaps(own, feedback.sheet)
  moves = if previous?.feedback is some(before) {
    marks.moves(before.sheet, feedback.sheet)
  } else {
    List<Int>()
  }

  <dl class="stats">
    <div>
      <dt>"Grade"</dt>
      <dd>"{grade.points} / {grade.out_of}"</dd>
      <dd>"{grade.percent()}%, from the teacher's marks alone"</dd>
    </div>
    <div>
      <dt>
        if reader is :student { "You gave yourself" } else { "They gave themselves" }
      </dt>
      <dd>"{own.levels().sum()} / {grade.out_of}"</dd>
      <dd>"This never counts toward the grade"</dd>
    </div>
    <div>
      <dt>"You agreed on"</dt>
      <dd>"{gaps.count(gap => gap == 0)} of {gaps.size}"</dd>
      <dd>"Qualities with the same level from both"</dd>
    </div>
  </dl>
  <div class="desk marks-first">
    <Paper
      title={if reader is :student { "Your work" } else { "Their work" }}
      work={work}
      previous={previous}
    />
    <div class="stack marking">
      <Remark marker={:teacher} reader={reader} text={feedback.comment}/>
      for i, quality in rubric.qualities {
        <QualityResult
          rubric={rubric}
          quality={quality}
          student={own.marks[i]}
          teacher={feedback.sheet.marks[i]}
          gap={gaps[i]}
          reader={reader}
        >
          if moves.get(i) is some(levels) {
            <Move levels={levels} since={work.attempt - 1} reader={reader}/>
          }
        </QualityResult>
      }
      children()
    </div>
  </div>
}

// The results of the attempts before the one that the screen is about. Each opens in place, so a
// form above keeps what's in it.
pub view EarlierAttempts(rubric: Rubric, handed_in: List<Work>, before: Int, reader: Side) {
  if before == 1 { return }

  <section class="earlier-attempts">
    <h2>"Earlier attempts"</h2>
    for work in handed_in if work.attempt < before {
      <details>
        <summary>
          "Attempt {work.attempt}"
          if work.grade is some(grade) { ": {grade.points} / {grade.out_of}" }
        </summary>
        <ReleasedResult
          rubric={rubric}
          work={work}
          previous={handed_in.get(work.attempt - 2)}
          reader={reader}
        />
      </details>
    }
  </section>
}

// `children` is drawn beside the quality's name.
view QualityResult(
  rubric: Rubric,
  quality: Quality,
  student: Mark,
  teacher: Mark,
  gap: Gap,
  reader: Side,
  children: view(),
) {
  <div class="quality">
    <div class="row"><h3>{quality.name}</h3>children()<GapBadge gap={gap}/></div>
    <div class="levels">
      for i, name in rubric.levels key i {
        (is_students, is_teachers) = (student.level == i + 1, teacher.level == i + 1)
        <div class="level" class.by-student={is_students} class.by-teacher={is_teachers}>
          <LevelText number={i + 1} name={name} description={quality.descriptions[i]}/>
          <span class="pins">
            if is_students {
              <span class="pin by-student">{name_for(:student, reader)}</span>
            }
            if is_teachers {
              <span class="pin by-teacher">{name_for(:teacher, reader)}</span>
            }
          </span>
        </div>
      }
    </div>
    <Remark marker={:student} reader={reader} text={student.note}/>
    <Remark marker={:teacher} reader={reader} text={teacher.note}/>
  </div>
}

view GapBadge(gap: Gap) {
  <span class="badge gap end" class.over={gap > 0} class.under={gap < 0}>
    if gap > 0 { "+{gap} Overrated" } else if gap < 0 { "−{-gap} Underrated" } else { "Agreed" }
  </span>
}

view Move(levels: Int, since: Int, reader: Side) {
  <small class="muted move">
    if reader is :student { "Teacher's level " } else { "Your level " }
    <b>
      if levels > 0 { "+{levels}" } else if levels < 0 { "−{-levels}" } else { "hasn't moved" }
    </b>
    " since attempt {since}"
  </small>
}

view Remark(marker: Side, reader: Side, text: Str) {
  if not text.is_blank() {
    <p class="remark written by-{marker.name}"><b>"{name_for(marker, reader)}: "</b>{text}</p>
  }
}

table name_for(marker: Side, reader: Side) -> Str {
  :student | :teacher => "Student"
  :teacher | :student => "Teacher"
  _        | _        => "You"
}

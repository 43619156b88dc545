// The rubric, as everyone in the class can read it.
import ../../src/classes
import ../../src/rubrics
import ./class_layout { ClassLayout }
import ./levels { LevelText }

view RubricScreen(class_id: Text) at "/classes/{class_id}/rubric" in ClassLayout {
  live class = await Server.classes.one(class_id)
  live rubric = await Server.rubrics.of_class(class_id)

  <title>"Rubric"</title>
  <header>
    <hgroup>
      <h1>"Rubric"</h1>
      <p>"Every assignment in this class is marked on these qualities."</p>
    </hgroup>
    if @class.side is :teacher {
      <a class="button" href="/classes/{class_id}/rubric/edit">"Edit the rubric"</a>
    }
  </header>
  for quality in @rubric.qualities {
    <div class="quality">
      <h2>{quality.name}</h2>
      <div class="levels">
        for i, name in @rubric.levels key i {
          <div class="level">
            <LevelText number={i + 1} name={name} description={quality.descriptions[i]}/>
          </div>
        }
      </div>
    </div>
  }
}

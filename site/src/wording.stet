// Phrases that several screens use.
import locale
import ../../share/history { History }
import ../../share/judgment { Tendency }
import ../../share/rubric { Rubric }

pub fn due(time: Moment?) -> Text {
  if time is some(moment) { "Due {locale.date_time(moment)}" } else { "No due date" }
}

pub fn word_count(text: Str) -> Text { text.words().list().size.with_noun("word", "words") }

// A number of tenths that isn't negative, as in "1.5" or "2".
pub fn tenths(count: Int) -> Text {
  if count % 10 == 0 { "{count / 10}" } else { "{count / 10}.{count % 10}" }
}

pub fn signed_tenths(count: Int) -> Text {
  if count > 0 { "+{tenths(count)}" } else if count < 0 { "−{tenths(-count)}" } else { "0" }
}

// As in "You tend to overrate Style."
pub fn habits(rubric: Rubric, released: History, subject: Str) -> Text {
  var clauses = List<Text>()
  for (tendency, verb) in [(Tendency.overrates, "overrate"), (Tendency.underrates, "underrate")] {
    names = qualities_with(tendency, rubric, released)
    if not names.is_empty() { clauses.push("to {verb} {locale.list(names)}") }
  }

  if clauses.is_empty() { return "{subject} don't lean far either way on any quality." }
  "{subject} tend {clauses.join(", and ")}."
}

fn qualities_with(tendency: Tendency, rubric: Rubric, released: History) -> List<Text> {
  var names = List<Text>()
  for i, quality in rubric.qualities {
    if judgment.tendency(history.gaps_on(released.outcomes(), i)) == tendency {
      names.push(quality.name)
    }
  }

  names
}

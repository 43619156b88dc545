// Phrases that several screens use.
import locale

pub fn due(time: Moment?) -> Text {
  if time is some(moment) { "Due {locale.date_time(moment)}" } else { "No due date" }
}

pub fn word_count(text: Str) -> Text { text.words().list().size.with_noun("word", "words") }

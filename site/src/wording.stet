// Phrases that several screens use.
import locale

pub fn due(time: Moment?) -> Text {
  if time is some(moment) { "Due {locale.date_time(moment)}" } else { "No due date" }
}

pub fn word_count(text: Str) -> Text { text.words().list().size.with_noun("word", "words") }

// A number of tenths that isn't negative, as in "1.5" or "2".
pub fn tenths(count: Int) -> Text {
  if count % 10 == 0 { "{count / 10}" } else { "{count / 10}.{count % 10}" }
}

pub fn signed_tenths(count: Int) -> Text {
  if count > 0 { "+{tenths(count)}" } else if count < 0 { "−{tenths(-count)}" } else { "0" }
}

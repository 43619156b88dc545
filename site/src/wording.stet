// Phrases that several screens use.
import locale

pub fn due(time: Moment?) -> Text {
  if time is some(moment) { "Due {locale.date_time(moment)}" } else { "No due date" }
}

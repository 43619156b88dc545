// How often a student can save in a day, so that none can fill the disk. The store keeps each
// mutation's reply for a day, and a change's reply has all that was saved, so those are the fewer.
import calls
import server/backend { User }
import server/private_rows { Private }
import ./access
import ./state { SaveCount, State }

// A page saves typing every three seconds, which is 28,800 times in a whole day.
pub table Save | per_day: Int | counted: Str {
  change       | 100          | "changes to your handed-in texts, marks and notes"
  typing       | 30_000       | "saves of your unfinished texts"
}

// Counts one more, or refuses it. A day starts at midnight UTC.
pub fn spend(edit db: State, user: User, save: Save, now: Moment) {
  day = now.ms().floor_div(24h.ms())
  count = access.own_save_count(db, user, save.name, day)
  if count >= save.per_day {
    fail calls.invalid(
      "You've reached the limit of {save.per_day.with_commas()} {save.counted} in a day. Try again tomorrow."
    )
  }

  db.save_counts.put((user.id, save.name), Private(user.id, SaveCount { day, count: count + 1 }))
}

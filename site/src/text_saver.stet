// Saves a student's unfinished texts with their account as they type. One saver serves them all,
// and carries on when they leave the screen.
import typing
import ../../src/unfinished

const save_interval = 3s

pub live texts = typing.saver("unfinished", send_delay: save_interval)

pub live has_unsaved = @texts.has_loaded and not @texts.is_saved

// What the saver calls one assignment's text.
pub fn field_of(class_id: Str, assignment_id: Str) -> Text { "{class_id}/{assignment_id}" }

task keep_saving {
  await @texts.keep_saving((field, typed) => {
    (class_id, some(assignment_id)) = field.cut('/') else panic("field_of names each one")
    await Server.unfinished.write(class_id, assignment_id, typed)
  })
}

// The saver waits for a pause, which a steady typist may not make.
task save_without_a_pause {
  run while @texts.has_unsent and not Server.session_ended

  loop {
    await sleep(save_interval)
    _ = await save_within(100ms)
  }
}

// Sends what's waiting, and returns whether it was all saved in that time.
pub fn save_within(time: Duration, prefix: Text = "") -> Bool {
  await race(
    () => await @texts.finish_saving(prefix: prefix),
    () => {
      await sleep(time)
      false
    },
  )
}

pub fn save_all() -> Bool { await save_within(3s) }

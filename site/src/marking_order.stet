// The order in which a teacher is offered work to mark.
import ../../src/marking { Progress }

// Returns the id of the student whose unmarked work has waited longest.
pub fn next_to_mark(everyone: [Progress]) -> Text? {
  waiting = everyone.filter(progress => progress.stage == :handed_in)
  waiting.min_by(progress => progress.handed_in_at else Moment.epoch())?.student_id
}

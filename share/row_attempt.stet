// Which attempt a student's row shows, in a teacher's list for an assignment. The server picks the
// row's figures by this, and the page its grade, so that the two go together.
import ./marks { Grade }

pub type RowAttempt = current | previous

// Until the attempt that a student is on is marked, their row has the one before, if there is one.
pub fn choose(current_grade: Grade?) -> RowAttempt {
  if current_grade is none { :previous } else { :current }
}

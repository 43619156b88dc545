import server/scenarios
import ./main { play }
import ./roster
import ./school { new_class, TestClass, TestStudent }

with scenarios

// The gaps on Argument, Evidence, Structure and Style are:
//
//     Zoos    Ann +2 −1 +1  0     Bo  0 −2  0  0
//     Exams   Ann +1 −1 −1  0
//     Phones  Ann  0  0  0 +1     Bo +1 −1  0  0
//
// Bo's Exams and Ann's Uniforms have been marked, but not released.
pub fn a_term() -> (TestClass, TestStudent, TestStudent) {
  class = new_class()
  (ann, bo) = (class.enroll("Ann"), class.enroll("Bo"))
  (zoos, exams) = (class.assign("Zoos"), class.assign("Exams"))
  (phones, uniforms) = (class.assign("Phones"), class.assign("Uniforms"))
  phones.finish(ann, own: [3, 3, 4, 4], given: [3, 3, 4, 3])
  phones.finish(bo, own: [2, 1, 2, 2], given: [1, 2, 2, 2])
  zoos.finish(ann, own: [4, 1, 3, 2], given: [2, 2, 2, 2])
  zoos.finish(bo, own: [3, 2, 3, 2], given: [3, 4, 3, 2])
  exams.finish(ann, own: [3, 2, 2, 3], given: [2, 3, 3, 3])
  for (essay, student) in [(exams, bo), (uniforms, ann)] {
    essay.hand_in(student, [1, 4, 1, 1])
    essay.mark(student, [4, 1, 4, 4])
  }

  (class, ann, bo)
}

test "a student gets only their own released results, in the order that the work was set" {
  play(() => {
    (class, _, bo) = a_term()
    his = bo.client.send(Server.results.released(class.id))
    expect his.assignments.map(assignment => assignment.title) == ["Zoos", "Phones"]
    expect history.all_gaps(his.outcomes()) == [0, -2, 0, 0, 1, -1, 0, 0]
    expect class.teacher.send(Server.results.released(class.id)).of_student(bo.id) == his
  })
}

test "a removed student's results leave the class's, and come back with them" {
  play(() => {
    (class, _, bo) = a_term()
    for (is_removed, count) in [(true, 3), (false, 5)] {
      class.teacher.send(Server.roster.set_removed(class.id, bo.id, is_removed))
      expect class.teacher.send(Server.results.released(class.id)).outcomes().size == count
    }
  })
}

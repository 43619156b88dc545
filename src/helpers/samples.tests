// Classes that scenes start from. Each is new, and Tess teaches it with the essay rubric.
import test_tabs { BrowserTab }
import time
import ../../share/marks { Level }
import ../../share/work_text { WorkText }
import ./accounts { on_device }
import ./school { new_class, TestAssignment, TestClass, TestStudent }

// Zoos has been set, and Ann has joined.
pub fn zoos_and_ann(due: Moment? = none) -> (TestAssignment, TestStudent) {
  class = new_class()
  (class.assign("Zoos", due: due), class.enroll("Ann"))
}

// Ann has handed in Zoos with these marks.
pub fn one_hand_in(levels: [Level]) -> (TestAssignment, TestStudent) {
  (essay, ann) = zoos_and_ann()
  essay.hand_in(ann, levels)
  (essay, ann)
}

// Ann's 8 / 16 for Zoos is released, and is just what she gave herself.
pub fn one_result() -> (TestAssignment, TestStudent) {
  (essay, ann) = one_hand_in([2, 2, 2, 2])
  essay.mark(ann, [2, 2, 2, 2])
  essay.release(ann)
  (essay, ann)
}

// Ann opens Zoos on her laptop, ready to type. Before a rewrite she has handed in "My essay."
pub fn begin_writing(is_rewrite: Bool) -> (TestAssignment, TestStudent, BrowserTab) {
  (essay, ann) = zoos_and_ann()
  if is_rewrite { essay.hand_in(ann, [2, 2, 2, 2]) }
  laptop = on_device("laptop", "Ann", essay.address())
  if is_rewrite { laptop.click("Change my text") }
  (essay, ann, laptop)
}

pub const first_text: WorkText = "Zoos are arks.\nThey are nice."
pub const second_text: WorkText = "Zoos are arks.\nThey saved the condor."

// Ann has 11 / 16 for Exams and 8 / 16 for Zoos, which she handed in just before it was due.
pub fn two_results() -> (TestAssignment, TestStudent) {
  class = new_class()
  ann = class.enroll("Ann")
  class.assign("Exams").finish(ann, own: [3, 3, 3, 2], given: [3, 3, 3, 2])
  zoos = class.assign("Zoos", due: time.parse("2027-03-01T09:02:00Z"))
  zoos.hand_in(ann, [4, 3, 2, 2], text: first_text)
  zoos.mark(ann, [2, 2, 2, 2])
  zoos.release(ann)
  (zoos, ann)
}

// Returns Zoos, and Ann, Bo, Cy, Di and Ed. They join in another order, so that nothing is sorted
// by name by chance.
pub fn four_results() -> (TestAssignment, List<TestStudent>) {
  class = new_class()
  (ed, cy, ann) = (class.enroll("Ed"), class.enroll("Cy"), class.enroll("Ann"))
  (di, bo, zoos) = (class.enroll("Di"), class.enroll("Bo"), class.assign("Zoos"))
  zoos.finish(ann, own: [4, 3, 2, 2], given: [2, 2, 2, 2])
  zoos.finish(bo, own: [4, 2, 4, 2], given: [3, 3, 3, 3])
  zoos.finish(cy, own: [3, 3, 3, 2], given: [3, 3, 3, 2])
  zoos.finish(di, own: [1, 2, 2, 3], given: [4, 3, 3, 3])
  (zoos, [ann, bo, cy, di, ed])
}

// What `listed_rows` should then read.
pub const four_results_listed: List<Text> = [
  "Ann, 8 / 16, 11 / 16, 0.8, Far off",
  "Bo, 12 / 16, 12 / 16, 1",
  "Cy, 11 / 16, 11 / 16, 0",
  "Di, 13 / 16, 8 / 16, 1.3, Far off",
  "Ed",
]

// The gaps on Argument, Evidence, Structure and Style are:
//
//     Zoos    Ann +2 −1 +1  0     Bo  0 −2  0  0
//     Exams   Ann +1 −1 −1  0
//     Phones  Ann  0  0  0 +1     Bo +1 −1  0  0
//
// Bo's Exams and Ann's Uniforms have been marked, but not released.
pub fn a_term() -> (TestClass, TestStudent, TestStudent) {
  class = new_class()
  (ann, bo) = (class.enroll("Ann"), class.enroll("Bo"))
  (zoos, exams) = (class.assign("Zoos"), class.assign("Exams"))
  (phones, uniforms) = (class.assign("Phones"), class.assign("Uniforms"))
  phones.finish(ann, own: [3, 3, 4, 4], given: [3, 3, 4, 3])
  phones.finish(bo, own: [2, 1, 2, 2], given: [1, 2, 2, 2])
  zoos.finish(ann, own: [4, 1, 3, 2], given: [2, 2, 2, 2])
  zoos.finish(bo, own: [3, 2, 3, 2], given: [3, 4, 3, 2])
  exams.finish(ann, own: [3, 2, 2, 3], given: [2, 3, 3, 3])
  for (essay, student) in [(exams, bo), (uniforms, ann)] {
    essay.hand_in(student, [1, 4, 1, 1])
    essay.mark(student, [4, 1, 4, 4])
  }

  (class, ann, bo)
}

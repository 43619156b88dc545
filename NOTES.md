# Notes

## Open questions
The brief is silent on these. Each says what the app does today.

- **May a teacher correct their marks after release?** No. By then they have seen the student's marks, so a correction could let the gap affect the grade. The cost is that a slip can't be mended, so the page asks before it releases.
- **May the rubric change partway through a course?** Only its descriptions. Its qualities and levels are fixed by the first hand-in, or the chart would compare unlike things.
- **Who takes over when a teacher leaves?** Nobody. Their students keep what was released, and the rest stays unreleased.

## Rules that must always hold

### Who may see and do what
- **A visitor** can create an account and sign in, and sees nothing else.
- **A student** joins a class with its code. There they see the rubric, the assignments, and their own work and results. They never see a classmate's name, work or marks.
- **A teacher** starts classes. In their own, they write the rubric, set assignments, remove students, mark work and release results. They see nothing of another teacher's class, unless they join it as a student.
- **An admin** is a teacher who also gives out roles. That opens nobody else's class to them.
- Nobody is a student in a class that they teach.

### Marks
- My teacher can't see my marks until they release my result.
- I can't see my teacher's marks, or my grade, until they release it.
- Only I can hand in my work and choose my marks, and I can't hand it in without them.
- Only my teacher can mark my work and release the result, and they can't release it unmarked.
- Once my result is released, my marks never change. Nor do my teacher's, and the release is never taken back.
- The text that my teacher marked is the text that's kept.
- Every set of marks has one of the rubric's levels for each of its qualities.
- All of a class's assignments share its rubric, whose qualities and levels don't change once work has been handed in.
- The gap on a quality is my level minus my teacher's.
- My grade comes from my teacher's marks alone. Nothing that I choose can raise or lower it.
- Work that has been handed in is never deleted, and nor is its assignment.

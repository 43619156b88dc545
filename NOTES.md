# Notes

## Open questions
The brief is silent on these. Each says what the app does today.

- **May a teacher correct their marks after release?** No. By then they have seen the student's marks, so a correction could let the gap affect the grade. The cost is that a slip can't be mended, so the page asks before it releases.
- **May the rubric change partway through a course?** Only its descriptions. Its qualities and levels are fixed by the first hand-in, or the chart would compare unlike things. So a typo in a name stays, and a new description also shows on results that were released before it.
- **Who takes over when a teacher leaves?** Nobody. Their students keep what was released, and the rest stays unreleased.
- **Should a draft outlast a sign-out?** No. It holds hidden marks, which the next person at a shared computer could read with the browser's tools. The cost is that a half-written essay goes too, even on a student's own laptop, so the page asks first. It can't ask when a session ends by itself, and a draft is lost then too: 30 days after its sign-in, or when the account's password is reset or the account is disabled. Keeping drafts on the server would avoid both harms.
- **Should an idle session end sooner?** It lasts 30 days, so at a shared computer, the next person has the account of a teacher who didn't sign out. An idle timeout would close that, but would also erase drafts.
- **May any teacher disable or enable any student?** Yes, even one in another teacher's class, or one whom an admin disabled. That could be left to admins.
- **Should there be a limit on how much an account saves?** There's none beyond Stet's 100,000 saves a day. Each one's reply is kept on the disk for a day, so a student's script that kept saving the longest text could take up to 20 GB.

## Rules that must always hold

### Who may see and do what
- **A visitor** can create an account and sign in, and sees nothing else.
- **A student** joins a class with its code. There they see the rubric, the assignments, and their own work and results. They never see a classmate's name, work or marks.
- **A teacher** starts classes. In their own, they write the rubric, set assignments, remove students, mark work and release results. They see nothing of another teacher's class, unless they join it as a student. They can see every account's name and address, and invite or disable any student.
- **An admin** is a teacher who also gives out roles. That opens nobody else's class to them.
- Nobody is a student in a class that they teach.

### Marks
- My teacher can't see my marks until they release my result.
- I can't see my teacher's marks, or my grade, until they release it.
- Only I can hand in my work and choose my marks, and I can't hand it in without them.
- Only my teacher can mark my work and release the result, and they can't release it unmarked.
- Once my result is released, my marks never change. Nor do my teacher's, and the release is never taken back.
- The text that my teacher marked is the text that's kept.
- The time of my hand-in is when its text was last saved, so it's fixed once the work is marked.
- Every set of marks has one of the rubric's levels for each of its qualities.
- All of a class's assignments share its rubric, whose qualities and levels don't change once work has been handed in.
- The gap on a quality is my level minus my teacher's.
- My grade comes from my teacher's marks alone. Nothing that I choose can raise or lower it.
- Nobody else can read my note to myself, not even my teacher.
- Once I sign out, nothing that I typed or chose is left in the page or its storage for the next person.
- Work that has been handed in is never deleted, and nor is its assignment.

## Other rules
- A rubric has 1 to 10 qualities, which share 2 to 6 levels, numbered from 1.
- If the rubric changes under a student's draft, they're told, and each note and level stays with its quality. A level has to be chosen again if its quality was renamed or the levels changed. A removed quality's note goes with it.
- A grade is the teacher's levels added up, out of the top level on every quality. A percentage is rounded to the nearest whole number.
- A student's overall grade covers only their released results, so missing work doesn't count as zero.
- Anyone can change their name, so the roster and the list of grades also have each student's confirmed address.
- A student can change their text until it's marked, and their marks until release. They're told when it has been marked.
- If a text changes while its teacher is marking it, their next save is stopped once. If they had left the screen, their draft is listed for them to read, and they mark again.
- A text can have up to 50,000 characters. Until it's handed in, its draft is kept only on the student's device.
- A text, marks, a note, a rubric or an assignment is kept on the device as a draft until it's saved or canceled. Every screen links to it, even if its assignment has gone. Signing out asks before it erases one. A draft goes without a question when someone else signs in.
- Work is taken after its due date and labeled late, which doesn't affect the grade. A changed text counts as handed in when it was changed.
- Either side can add a note to each mark, and the teacher an overall comment. Those are hidden and fixed along with the marks.
- A teacher can release one result, or all that are marked. Classmates can still hand in afterward.
- A quality is "overrated" or "underrated" if its average gap, to the nearest tenth, is half a level or more. Otherwise it's "off both ways" if the average miss is that large, and else "well judged".
- Charts have only released results, in the order that the assignments were set.
- A student has one note to themselves for each class, which they can change from any released result.
- A removed student sees nothing of the class, and the code doesn't let them back in. Their work leaves the teacher's lists and charts, and comes back if the teacher lets them back in.
- A teacher who loses the role loses their classes, until it's given back.

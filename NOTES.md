# Notes

## Open questions
None.

## Rules that must always hold

### Who may see and do what
- **A visitor** can create an account and sign in, and sees nothing else.
- **A student** joins a class with its code. There they see the rubric, the assignments, and their own work and results. They never see a classmate's name, work or marks.
- **A teacher** starts classes. In their own, they write the rubric, set assignments, remove students, mark work, release results and ask for redrafts. They see nothing of another teacher's class, unless they join it as a student. They can see every account's name and address, invite students, and withdraw a student's invitation unless it's disabled.
- **An admin** is a teacher who also gives out roles, disables and enables accounts, and withdraws disabled invitations. That opens nobody else's class to them.
- Nobody is a student in a class that they teach.
- Nobody takes over a departed teacher's class. Its students keep what was released, and the rest stays unreleased.
- An account that an admin has disabled stays disabled until an admin says otherwise.
- Everyone's sign-in ends after 30 minutes without use, give or take two. Typing and clicking are use, and a page that only shows other people's changes isn't.
- One student's saves leave under 1 GB on the disk in a day, in a class with 40 assignments. That doesn't count the store's spare room.

### Marks
Each of these holds for each attempt.
- My teacher can't see my marks until they release my result.
- I can't see my teacher's marks, or my grade, until they release it.
- Only I can hand in my work and choose my marks, and I can't hand it in without them.
- Only my teacher can mark my work and release the result, and they can't release it unmarked.
- Once my result is released, my marks never change. Nor do my teacher's, even to mend a slip, and the release is never taken back.
- The text that my teacher marked is the text that's kept.
- Marks that a teacher began for one text are never saved for another until they've been told that it changed.
- The time of my hand-in is when its text was last saved, so it's fixed once the work is marked.
- Every set of marks has one of the rubric's levels for each of its qualities.
- All of a class's assignments share its rubric, whose qualities and levels don't change once work has been handed in.
- The gap on a quality is my level minus my teacher's.
- My grade comes from my teacher's marks alone. Nothing that I choose can raise or lower it.
- Nobody else can read my note to myself, not even my teacher.
- Once I sign out, nothing that I typed or chose is left in the page or its storage for the next person.
- Work that has been handed in is never deleted, and nor is its assignment.

### Redrafts
- A redraft never changes or hides an earlier attempt: its text, its time, both sets of marks and its release stay as they were.
- My grade for an assignment is that of my latest released attempt, even if it's lower, and it's counted once.
- Until an attempt is released, neither side can learn anything of the other's marks for it, though earlier attempts are open to both.
- I can only hand in a redraft that my teacher has asked for. They can only ask once my latest attempt is released, and only withdraw that until I hand it in.
- I have three attempts at most on an assignment.
- A save or a release that was meant for one attempt never lands on another, and nor do marks left unsaved on a device.
- Judgment's charts, figures and verdicts, and the reminders of them, use first attempts only.

### A teacher's list for an assignment
- A row's grade, figures and label all come from the same attempt.
- A row has no figure or label until that attempt is released, and its student's marks make no difference to the order or the counts until then.
- The "Far off" count is the number of rows with that label.

### Unfinished texts
- What I type before a hand-in, or during a rewrite or a redraft, is kept with my account. It outlasts a sign-out and a restart.
- When the page says that my text is saved, my account has just those words, unless I've since changed them somewhere else.
- Once the page says that my unfinished text is saved, only I can change or remove it. It goes only when I hand it in or discard it.
- No "Discard" erases my text without asking, even one that couldn't be saved.
- My unfinished text makes no difference to anything that anyone else sees or can do, even my teacher or an admin.
- It isn't a hand-in. It changes no handed-in text, time or revision, doesn't fix the rubric, and doesn't stop its assignment being deleted.
- Neither asking for a redraft nor withdrawing that touches it, or shows that there is one.

## Other rules
- A rubric has 1 to 10 qualities, which share 2 to 6 levels, numbered from 1. Its descriptions can change at any time, and a new one also shows on earlier results.
- In the rubric's editor, each quality has one description for each level. A removed level's descriptions go with it, and an added level's are blank.
- If a rubric is changed on two devices, the later save has both changes. It asks which to keep where both changed the same name or description, or the number of levels, or one changed a quality that the other removed. Keeping a level above one that was removed brings that one back, with no descriptions and a name such as "Level 4".
- If the rubric changes under a student's draft, they're told, and each note and level stays with its quality. A level has to be chosen again if its quality was renamed or the levels changed. A removed quality's note goes with it.
- A grade is the teacher's levels added up, out of the top level on every quality. A percentage is rounded to the nearest whole number.
- A student's overall grade covers only their released results, so missing work doesn't count as zero.
- Anyone can change their name, so the roster and the list of grades also have each student's whole confirmed address.
- A student can change their text until it's marked, and their marks until release. They're told when it has been marked.
- If a text changes while its teacher is marking it, their next save is stopped once, and says that the student has changed their text. Their levels, notes and comment stay, even if they've had to sign in again. If they had left the screen, their draft is listed for them to read, and they mark again.
- A text can have up to 50,000 characters. So can an unfinished one, which saves itself within five seconds of typing.
- If two devices change an unfinished text, the later one is shown both, and chooses. The choice is brought into sight.
- A student can still find, copy and discard an unfinished text once its assignment is deleted, their work is marked or they're removed.
- A text is only handed in once it's saved, so two devices' texts have to be chosen between first.
- The list of unfinished texts leaves out a blank one, and gives no title once the assignment or the student's place has gone. If that happens before a text's first save, the text is only kept on the device.
- When a sign-in ends, the page hides itself and asks for another, saying what each choice does. The same person carries on there with what they had typed.
- Using any of a browser's tabs keeps its sign-in, and so does opening a page. If an unused page reconnects and is then closed, the 30 minutes count from the reconnection.
- A set of marks, a note, a rubric or an assignment is kept on the device as a draft until it's saved or canceled. Every screen links to it, even if its assignment has gone. Signing out asks only if it would erase one, or a text that isn't saved yet. A draft goes without a question when someone else signs in.
- Work is taken after its due date and labeled late, which doesn't affect the grade. A changed text counts as handed in when it was changed.
- Either side can add a note to each mark, and the teacher an overall comment. Those are hidden and fixed along with the marks.
- A teacher can release one result, or all that are marked. Classmates can still hand in afterward.
- A teacher can ask one student for a redraft, or all who can be asked, and is told how many. After withdrawing a request, they can ask again.
- A request can have a due date, and a redraft is late by that date alone. To change the date, the teacher withdraws it and asks again.
- An open request counts as work to hand in. The teacher's lists count each student once, by the attempt that they're on.
- A student has one unfinished text for an assignment, whichever attempt they're on. A redraft starts from that, even if it's blank, and otherwise from their last attempt's text. Both sides mark it afresh.
- Handing in a redraft doesn't count toward the day's changes.
- A handed-in redraft has a highlight on each line that isn't blank and isn't exactly one of the previous attempt's, so a line that only moved has none. Only an identical text is labeled unchanged.
- A redraft's result shows how the teacher's level on each quality moved from the attempt before. Grades says when a grade is from a redraft, and its download doesn't.
- In a teacher's list for an assignment, a row's grade is that of the attempt that its student is on, or of the one before until that's marked.
- A row that's marked but not released has its grade, and no figures or label, and isn't counted as far off. That goes for a redraft too.
- A row whose grade is released has two figures for that attempt: the student's levels added up, and their average miss, written as on Judgment. It's labeled "Far off" if any gap is two levels or more, either way. That count is shown even if it's 0.
- The list opens sorted by name, and can be sorted by either figure, either way. Rows without one come last, and ties go by name.
- A quality is "overrated" or "underrated" if its average gap, to the nearest tenth, is half a level or more. Otherwise it's "off both ways" if the average miss is that large, and else "well judged".
- Charts have only released results, in the order that the assignments were set.
- A student has one note to themselves for each class, which they can change from any released result.
- A removed student sees nothing of the class, and the code doesn't let them back in. Their work leaves the teacher's lists and charts, and comes back if the teacher lets them back in.
- A teacher who loses the role loses their classes, until it's given back.

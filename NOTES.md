# Notes

## Open questions
None.

## Rules that must always hold

### Who may see and do what
- **A visitor** can create an account and sign in, and sees nothing else.
- **A student** joins a class with its code. There they see the rubric, the assignments, and their own work and results. They never see a classmate's name, work or marks.
- **A teacher** starts classes. In their own, they write the rubric, set assignments, remove students, mark work, release results and ask for redrafts. They see nothing of another teacher's class, unless they join it as a student. They can see every account's name and address, invite students, and withdraw a student's invitation unless it's disabled.
- **An admin** is a teacher who also gives out roles, disables and enables accounts, and withdraws disabled invitations. That opens nobody else's class to them.
- Nobody is a student in a class that they teach.
- Nobody takes over a departed teacher's class. Its students keep what was released, and the rest stays unreleased.
- An account that an admin has disabled stays disabled until an admin says otherwise.
- Everyone's sign-in ends after 30 minutes without use, give or take two. Typing and clicking in any of a browser's tabs are use, and so is opening a page, but a page that only shows other people's changes isn't.
- Once I sign out, nothing that I typed or chose is left in the page or its storage for the next person.
- Nobody else can read my note to myself, not even my teacher.
- One student's saves leave under 1 GB on the disk in a day, in a class with 40 assignments. That doesn't count the store's spare room.

### Work and marks
Each of these holds for each attempt.
- Until my result is released, my teacher can learn nothing of my marks, and I can learn nothing of theirs or of the grade that they give.
- Only I can hand in my work and choose my marks, and I can't hand it in without them.
- Only my teacher can mark my work and release the result, and they can't release it unmarked.
- Once my result is released, neither set of marks changes, even to mend a slip, and the release is never taken back.
- The text that my teacher marked is the text that's kept. If I change it while they're marking, their marks aren't saved until they've been told. Their next save is stopped once to say so, and what they had entered stays, even if they've had to sign in again. If they had left the screen, their draft is listed for them to read, and they mark again.
- The time of my hand-in is when its text last changed, so it's fixed once the work is marked.
- All of a class's assignments share its rubric, whose qualities and levels don't change once work has been handed in. Every set of marks has one of those levels for each quality.
- The gap on a quality is my level minus my teacher's.
- My grade comes from my teacher's marks alone. Nothing that I choose can raise or lower it.
- Work that has been handed in is never deleted, and nor is its assignment.

### Redrafts
- I have three attempts at most on an assignment, and can only hand in a redraft that my teacher has asked for. They can only ask once my latest attempt is released, and only withdraw that until I hand it in.
- A redraft never changes an earlier attempt, or hides it from either of us.
- My grade for an assignment is that of my latest released attempt, even if it's lower, and it's counted once.
- A save or a release that was meant for one attempt never lands on another, and nor do marks left unsaved on a device.
- Judgment's charts, figures and verdicts, and the reminders of them, use first attempts only.

### A teacher's list for an assignment
- A row's grade, figures and label all come from one attempt: the one that its student is on, or the one before until that's marked. The figures are the student's levels added up and their average miss, and the label is "Far off" if any gap is two levels or more, either way.
- Until that attempt is released, the row has no figure or label, and its student's marks make no difference to the order or the counts.
- The "Far off" count is the number of rows with that label, and is shown even if it's 0.

### Unfinished texts
- What I type before a hand-in, or during a rewrite or a redraft, is kept with my account, and outlasts a sign-out and a restart. When the page says that it's saved, my account has just those words, unless I've since changed them somewhere else.
- Once it's saved, only I can change or remove it, and it goes only when I hand it in or discard it. So I can still find, copy and discard it after its assignment is deleted, my work is marked, a request is made or withdrawn, or I'm removed.
- No "Discard" erases my text without asking, even one that couldn't be saved.
- It isn't a hand-in, and makes no difference to anything that anyone else sees or can do, even my teacher or an admin.

## Other rules

### Classes and rubrics
- Anyone can change their name, so the roster and the list of grades also have each student's whole confirmed address.
- A removed student sees nothing of the class, and the code doesn't let them back in. Their work leaves the teacher's lists and charts, and comes back if the teacher lets them back in.
- A teacher who loses the role loses their classes, until it's given back.
- A rubric has 1 to 10 qualities, which share 2 to 6 levels, numbered from 1. Each quality has one description for each level, so a removed level's go with it, and an added level's are blank. Descriptions can change at any time, and a new one also shows on earlier results.
- If a rubric is changed on two devices, the later save has both changes. It asks which to keep where both changed the same name or description, or the number of levels, or one changed a quality that the other removed. Keeping a level above one that was removed brings that one back, with no descriptions and a name such as "Level 4".
- If a rubric's qualities or levels change under a student's draft, they're told, but not if only its descriptions change. Each note and level stays with its quality, and a removed quality's go with it. A level has to be chosen again if its quality was renamed or the levels changed.

### Writing and marking
- A text can have up to 50,000 characters, finished or not.
- A student has one unfinished text for an assignment, whichever attempt they're on. A redraft starts from that, even if it's blank, and otherwise from their last attempt's text. Both sides mark it afresh.
- If two devices change an unfinished text, the later one is shown both, with the choice brought into sight. A text is only handed in once it's saved, so they have to choose first.
- The list of unfinished texts leaves out a blank one, and gives no title once the assignment or the student's place has gone. If that happens before a text's first save, the text is only kept on the device.
- A student can change their text until it's marked, and their marks until release. They're told when it has been marked.
- Work is taken after its due date and labeled late, which doesn't affect the grade.
- Either side can add a note to each mark, and the teacher an overall comment. Those are hidden and fixed along with the marks.
- A teacher can release one result, or all that are marked. Classmates can still hand in afterward.
- A student has one note to themselves for each class, which they can change from any released result.

### Asking for redrafts
- A teacher can ask one student for a redraft, or all who can be asked, and is told how many.
- A request can have a due date, and a redraft is late by that date alone. To change the date, the teacher withdraws the request and asks again.
- An open request counts as work to hand in. The teacher's lists count each student once, by the attempt that they're on.

### Results
- A student's overall grade covers only their released results, so missing work doesn't count as zero.
- A handed-in redraft has a highlight on each line that isn't blank and isn't exactly one of the previous attempt's, so a line that only moved has none. Only an identical text is labeled unchanged.
- A redraft's result shows how the teacher's level on each quality moved from the attempt before. Grades says when a grade is from a redraft, on the screen only.
- An assignment's list opens sorted by name, and can be sorted by either figure, either way. Rows without one come last, and ties go by name.
- A quality is "overrated" or "underrated" if its average gap, to the nearest tenth, is half a level or more. Otherwise it's "off both ways" if the average miss is that large, and else "well judged".
- Charts have only released results, in the order that the assignments were set.

### Drafts and sign-ins
- A draft stays on its device until it's saved or canceled. Every screen links to it, even if its assignment has gone. Signing out asks only if it would erase one, or a text that isn't saved yet. A draft goes without a question when someone else signs in.
- If an unused page reconnects and is then closed, its sign-in's 30 minutes count from the reconnection.

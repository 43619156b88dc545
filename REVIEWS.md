# Reviews

## 2027-01-08, at 85b2d64

### What I tried
- **The built server:** a visitor, a student and another teacher asking for the list, attempts that are out of range, eight hand-ins at once, repeated releases, invitations for addresses that are taken, and 100,000 saves by one student.
- **A class of 150, with 40 assignments and the largest rubric, in Chromium.** Each row's grade, figures and label, the "Far off" count, all four sorts, Judgment's averages and verdicts, and the download's percentages matched sums that I did separately. The list, Grades and Judgment each opened in under a second. I looked at the list from 320 to 1280 wide, with odd and repeated names.
- **Scenes:** a text, a rubric, marks or a request changing while a page was open, offline or waiting for a sign-in; two devices; lost replies; restarts; signing out offline; and due dates at a clock change or far in the future.

I found no way to see hidden marks, and no wrong grade, figure or label.

### Bugs, worst first
**1. After a teacher signs in again, marks for one text are saved for another, with no warning.**
- Input: Ann hands in "My essay." Tess opens it, chooses 4, 4, 4, 4, comments "Lovely." and leaves for 35 minutes, so the page hides itself. Ann then changes her text to "Quite another text". Tess signs in on that page, and presses "Save marks" once.
- Right answer: the save is stopped once. NOTES.md says "If a text changes while its teacher is marking it, their next save is stopped once", and "The text that my teacher marked is the text that's kept." It is stopped if Ann's change comes before the page hides, or while it's offline.
- What it did: the page came back with the new text beside the old marks, and no notice. The first press said "Marks saved", and gave 16 / 16 to a text that Tess hadn't read. The built server did the same, with the sign-in ended by account/end_session.

**2. "Discard" erases a text that couldn't be saved, without asking.**
- Input: Ann's "Saved start. " is saved, and she pastes 50,000 more characters after it. The page says that it's too long, with "Try again" and "Discard". She presses "Discard".
- Right answer: a question first, since NOTES.md says "Discarding asks first", and the app has no other copy of those words.
- What it did: the field went straight back to "Saved start. ", and no dialog opened.
- The same happens with a short text. Ann types "Whole essay" offline, Tess deletes the assignment, and Ann reconnects. One press of the "Discard" under her text erases it.

**3. Grades cuts off the addresses that tell two students apart.**
- Input: samantha.lee1@example.com and samantha.lee2@example.com are both called Samantha Lee, and each has six released assignments. Tess opens Grades on a 1280 by 800 screen.
- Right answer: she can tell whose row is whose. NOTES.md says "Anyone can change their name, so the roster and the list of grades also have each student's confirmed address."
- What it did: both rows read "Samantha Lee" and "samantha.lee…", one with 50% and one with 75%. With 40 assignments even s7@example.com is cut off, and hovering shows no more. The download has the whole address.

### For the owner to decide
I saw each of these. None breaks a rule, but each could hurt someone.
- **A release doesn't mention a correction that hasn't been saved.** Tess saves 1, 1, 1, 1, changes that to 4, 4, 4, 4 without saving, and goes back to the list. Releasing gives Ann 4 / 16 for good. The list has the usual link to "Draft 1", and the question says nothing of it.
- **A slip in a third attempt's released marks can't be mended,** even by a redraft. Ann had 16 / 16 twice and then 4 / 16, which stays her grade.
- **An assignment's list and the marking screen have no addresses.** Two students called Sam Lee look the same where a teacher marks, releases and asks for a redraft, and any student can take a classmate's name.
- **Students can still hand in to a teacher who has been disabled.** They're told that their marks wait for a release, which nobody can give, not even an admin.
- **A teacher's unsaved marks and comment are erased** if someone else signs in on her hidden page. The page does warn that person.
- **A row that's marked but not released has a grade and no figures,** though the ticket gives them to each row with a grade. This is NOTES.md's open question. Showing them would break SPEC.md's rule that neither side sees the other's marks before release.
- **From about 780 to 900 wide, as on a tablet or a phone on its side, the list scrolls sideways.** At 820, in the large class, "Average miss", "Far off" and the rows' buttons were out of sight, and the app's name spilled out of the top bar.

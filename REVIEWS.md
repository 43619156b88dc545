# Reviews

## 2027-01-08, at 85b2d64

### What I tried
- **The built server:** a visitor, a student and another teacher asking for the list, attempts that are out of range, eight hand-ins at once, repeated releases, invitations for addresses that are taken, and 100,000 saves by one student.
- **A class of 150, with 40 assignments and the largest rubric, in Chromium.** Each row's grade, figures and label, the "Far off" count, all four sorts, Judgment's averages and verdicts, and the download's percentages matched sums that I did separately. The list, Grades and Judgment each opened in under a second. I looked at the list from 320 to 1280 wide, with odd and repeated names.
- **Scenes:** a text, a rubric, marks or a request changing while a page was open, offline or waiting for a sign-in; two devices; lost replies; restarts; signing out offline; and due dates at a clock change or far in the future.

I found no way to see hidden marks, and no wrong grade, figure or label.

### Bugs, worst first
**1. After a teacher signs in again, marks for one text are saved for another, with no warning.**
- Input: Ann hands in "My essay." Tess opens it, chooses 4, 4, 4, 4, comments "Lovely." and leaves for 35 minutes, so the page hides itself. Ann then changes her text to "Quite another text". Tess signs in on that page, and presses "Save marks" once.
- Right answer: the save is stopped once. NOTES.md says "If a text changes while its teacher is marking it, their next save is stopped once", and "The text that my teacher marked is the text that's kept." It is stopped if Ann's change comes before the page hides, or while it's offline.
- What it did: the page came back with the new text beside the old marks, and no notice. The first press said "Marks saved", and gave 16 / 16 to a text that Tess hadn't read. The built server did the same, with the sign-in ended by account/end_session.

**2. "Discard" erases a text that couldn't be saved, without asking.**
- Input: Ann's "Saved start. " is saved, and she pastes 50,000 more characters after it. The page says that it's too long, with "Try again" and "Discard". She presses "Discard".
- Right answer: a question first, since NOTES.md says "Discarding asks first", and the app has no other copy of those words.
- What it did: the field went straight back to "Saved start. ", and no dialog opened.
- The same happens with a short text. Ann types "Whole essay" offline, Tess deletes the assignment, and Ann reconnects. One press of the "Discard" under her text erases it.

**3. Grades cuts off the addresses that tell two students apart.**
- Input: samantha.lee1@example.com and samantha.lee2@example.com are both called Samantha Lee, and each has six released assignments. Tess opens Grades on a 1280 by 800 screen.
- Right answer: she can tell whose row is whose. NOTES.md says "Anyone can change their name, so the roster and the list of grades also have each student's confirmed address."
- What it did: both rows read "Samantha Lee" and "samantha.lee…", one with 50% and one with 75%. With 40 assignments even s7@example.com is cut off, and hovering shows no more. The download has the whole address.

### For the owner to decide
I saw each of these. None breaks a rule, but each could hurt someone.
- **A release doesn't mention a correction that hasn't been saved.** Tess saves 1, 1, 1, 1, changes that to 4, 4, 4, 4 without saving, and goes back to the list. Releasing gives Ann 4 / 16 for good. The list has the usual link to "Draft 1", and the question says nothing of it.
- **A slip in a third attempt's released marks can't be mended,** even by a redraft. Ann had 16 / 16 twice and then 4 / 16, which stays her grade.
- **An assignment's list and the marking screen have no addresses.** Two students called Sam Lee look the same where a teacher marks, releases and asks for a redraft, and any student can take a classmate's name.
- **Students can still hand in to a teacher who has been disabled.** They're told that their marks wait for a release, which nobody can give, not even an admin.
- **A teacher's unsaved marks and comment are erased** if someone else signs in on her hidden page. The page does warn that person.
- **A row that's marked but not released has a grade and no figures,** though the ticket gives them to each row with a grade. This is NOTES.md's open question. Showing them would break SPEC.md's rule that neither side sees the other's marks before release.
- **From about 780 to 900 wide, as on a tablet or a phone on its side, the list scrolls sideways.** At 820, in the large class, "Average miss", "Far off" and the rows' buttons were out of sight, and the app's name spilled out of the top bar.

## 2027-01-08, a second review, at 55b391b
The code hasn't changed since the review above, so its bugs are still open. This one looked elsewhere.

### What I tried
- **The built server in Chromium, with real keys and clicks:** half-entered due dates, control characters, composed Japanese, undo, a paste of 1.6 million characters, eleven tabs, Back after signing out, the storage that a sign-out leaves, a new password with a draft open, and formulas in the download.
- **Changes that cross:** one rubric or one set of marks on two devices, typing while a save waits, a connection cut during a save, and a sign-in during an outage. A teacher's save was still stopped for a changed text after a double click, a missing level, Back, a frozen tab and a restart.
- **Accounts and data:** two admins demoting or disabling each other at once, a changed ADMIN_EMAIL, mail settings, oversized ids, two servers on one folder, an older folder put back under an open page, and a log cut short.
- **Twenty minutes of random steps,** by a teacher and a student on two devices each, with no panic. I also opened most screens from 320 to 1280 wide, with six levels and long names.

I found no way to see hidden marks, and no wrong grade. I didn't try `out/backup` or the Dockerfile.

### Bugs, worst first
**1. The page says that a text is saved when it isn't, and the essay can then be lost.**
- Input: Ann's "My whole essay." is saved. She selects it all and deletes it by mistake. That save reaches the server, but her connection drops before the reply. She presses Ctrl+Z, and the essay is back in the field.
- Right answer: "Not saved yet.", since the server has an empty text. README.md only warns of losing "typing that the page says isn't saved", and lists as tested that a text is saved "and the page says so truly".
- What it did: it said "Saved, but not handed in. Only you can see it." at once, and still did over a minute later. Its only notice was that the page "couldn't be brought up to date", and leaving the page asked nothing. On her other device the text was empty. Once her sign-in had ended and Bo had used the first computer, it was empty there too.
- In a scene: save "Whole essay", set `:late_request(5s)`, type "x", wait 4s, go offline, wait 10s, and type "Whole essay". The page says that it's saved, and the server has "x".

**2. A rubric that was changed on two devices can't be saved, and the page doesn't say why.**
- Input: before any hand-in, Tess changes Evidence's level 1 description at school, and closes the page without saving. At home she presses "Remove the top level", and saves. Back at school she opens the editor, which has her draft, and presses "Save the rubric".
- Right answer: it's saved with three levels and her description, or she's told of the other change and chooses, as she is for marks.
- What it did: the editor had three levels, but four descriptions for Evidence. Each press said only "Qualities: This isn't valid." Adding or removing a level left Evidence with one too many, so she has to throw away that quality or her whole draft.
- The same happens with two open editors, if one adds a level and the other adds a quality and saves first.

**3. A correct sign-in on a hidden page is ended at once, with no message.**
- Input: Tess's page hides itself after 30 minutes, while she's offline or the server is down. She enters her password and presses "Sign in", and then the connection comes back.
- Right answer: her page comes back. NOTES.md says "The same person carries on there", and that a sign-in ends after 30 minutes without use.
- What it did: the server accepted the sign-in, and the page ended it within seconds and still said "Your session has ended." A second sign-in worked, and her marks were still there. It also happened when she signed in just as the server came back, but not four seconds later.

**4. If the browser's storage is full, someone is signed out while they're typing.**
- Input, in a scene: Tess has her classes open in one tab and Ann's work in another, with `set_storage_full(true)`. She types in her comment every five minutes.
- Right answer: she stays signed in, since NOTES.md says "Using any of a browser's tabs keeps its sign-in".
- What it did: by minute 35 her page was hidden, and asked for a sign-in.

### For the owner to decide
I saw each of these.
- **A teacher whose save is stopped isn't told that the text changed.** The text is swapped with no notice, and her save says only "this has changed since you opened it. Please check it and try again." She could well press it again without rereading.
- **Asking for a redraft interrupts a student who is writing their note to themselves.** The note moves below the new form and loses the focus. What Ann had typed was kept, but the rest of her sentence went nowhere.
- **A student isn't told when descriptions change under their draft.** Tess reversed Argument's descriptions, and Ann's chosen level then described the opposite work, with no notice. NOTES.md says "If the rubric changes under a student's draft, they're told", but that only holds for qualities and levels.
- **A quality's name with no spaces can widen a phone's page.** "Rechtschreibung/Zeichensetzung/Grammatik" ran 73 pixels off the edge of Judgment's summary, at 390 wide.

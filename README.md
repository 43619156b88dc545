# Mark Yourself First

Students mark their own work against a rubric before they see their teacher's marks, and learn where their judgment is off. The teacher marks blind, and then releases the result. Each student sees both sets of marks together, and charts of the qualities that they overrate or underrate, and is reminded of those when they next mark. The teacher gets the same charts for the class, and a list of grades to download, and each assignment's list shows who misjudged their released work. After a release they can ask for a redraft, twice at most, and the latest released attempt gives the grade. [NOTES.md](NOTES.md) has the rules and the open questions.

## Starting it

    stet build
    ADMIN_EMAIL=you@example.com ADMIN_PASSWORD=a-long-password SMTP=log tmp/main

Open http://127.0.0.1:8080, sign in as that admin, and start a class, or make other people teachers on the People screen. Students create an account, and join with the code on the class's Students screen. `SMTP=log` prints each mail, such as the code for a new account, instead of sending it. With no settings the server starts, but nobody can sign in.

`stet run --watch` serves it while you edit. A change has to pass `stet prove --thorough` and `stet test --thorough --scripts`, which need Node 22.15 or later, Chromium and Python 3. After a change to what students save, also run `stet build` and `slow/every_save.py`.

## On shared computers
- **A student's unfinished text is kept with their account.** It saves itself within five seconds, and only they can see it. The first screen lists each one until it's handed in or discarded.
- **A sign-in ends after 30 minutes without typing or clicking.** The page then hides itself, even offline, and the same person can sign in there and carry on with what they had typed.
- **Other drafts stay on the device, and may be lost if that page is closed or reloaded first.** Those are marks, notes, comments, rubrics and assignments, and any typing that the page says isn't saved.
- **Signing out is still safer than walking away.** A hidden page has its contents until it's closed, and the browser's developer tools can read them.
- **Each day, a student can make 100 changes to their handed-in texts, marks and notes, and 30,000 saves of unfinished texts,** which is more than 24 hours of typing. A day starts at midnight UTC, and a first hand-in doesn't count.

## What's proved
For every change that the server can save (`State.rules`, in src/state.stet):
- Once an attempt is released, its text, its time and both sets of marks never change, and the release isn't undone.
- Only the class's teacher asks for a redraft, for a second or third attempt, once the one before is released. None is handed in unasked, and after that its request can't be changed or withdrawn.
- Only a student hands in their work and chooses their marks, and neither is first saved without the other. Only they write their note to themselves.
- Only its author changes an unfinished text, and only a student's own saves count toward their limits.
- Only the class's teacher changes its rubric, sets its assignments, removes its students or lets them back in, marks and releases. Unmarked work can't be released.
- Changing a handed-in text gives it a higher revision number, and the time of that change. Nothing else moves that number or time, and the text can't change once it's marked.
- Work is never deleted, and nor is its assignment.
- Saved marks have one of the rubric's levels for each quality, and those qualities and levels don't change once there's work.

For the calls that read or save marks, texts or students' notes, and those that delete an assignment, change a rubric, remove a student, or ask for a redraft or withdraw that (src/secrecy.stet). The list of a student's unfinished texts isn't one of them, and has its own rule further down.
- Before an attempt's release, one side's marks for it make no difference to what the other side is sent, including any refusal.
- A piece of work's marks and text make no difference to what's sent to anyone but its student and their teacher, nor to those two while the student is removed.
- A student's note to themselves, and whether they have one, makes no difference to what anyone else is sent.
- Nor does their unfinished text, whether they have one, or how often they've saved.
- What's hidden from someone also makes no difference to what their calls save.
- Saving marks, a text or a note puts nothing of them in any row but their own. Other rows only show that work was handed in, rewritten or marked, apart from the student's own count of saves, and the unfinished text that a hand-in clears.
- Saving or discarding an unfinished text changes nothing else but the count of saves, so it's never a hand-in.

For the calls that save or send work and requests (src/accuracy.stet):
- A handed-in text or a set of marks that's accepted is saved as it was given.
- A teacher's marks are only accepted if they name the text's current revision, and a hand-in if it names the rubric's current qualities and levels. The page fills those in, so it isn't proved that the teacher has read that text, or the student that rubric.
- A hand-in, a change of text and either side's marks change only the attempt that they name.
- Asking and withdrawing change nothing but requests, so they touch no unfinished text. A request is saved with its due date, and asking everyone leaves out nobody who can be asked.
- A release opens just the attempts that were chosen, and changes none of the teacher's marks. It's refused unless it names their saved levels, but their notes and comment aren't compared.
- For each of their attempts, a student gets their own saved text and marks, and their teacher that text and the teacher's marks. From release on, each gets the other's marks too. A handed-in redraft comes with its request's due date, and never the assignment's.
- The grade that either is sent is the teacher's saved levels for that piece of work added up, out of the top level on every quality.
- An assignment's grade, in a student's list and in the results that Grades is drawn from, is that of their latest released attempt.
- In a teacher's list for an assignment, what a student gave themselves and their gaps come from the same attempt as their row's grade. They're sent once that attempt is released, and not before.
- The gaps that Judgment is drawn from are the first attempt's: that student's saved levels minus the teacher's, quality by quality. The results have every student and assignment with a release that their reader may see, and nothing unreleased.
- Saving an unfinished text either stores just what was typed or changes nothing, and is refused if it would replace a text that its device hadn't seen. That it does get stored is only tested.
- Handing in or discarding a text clears the unfinished one only if the two are the same.
- A student gets their unfinished text as it was saved, whatever has become of its class or assignment. Their list has each one that isn't blank, nobody else's, and no title from a class that they aren't in.

For accounts (src/people.stet):
- The calls that disable or enable an account, or withdraw a disabled invitation, refuse anyone but an admin. It's only tested that an invitation doesn't enable an account, and that a teacher can't give out roles.

For the sums that the page does on those results (share/):
- An average gap or miss is the nearest tenth, and a percentage the nearest whole number.
- A quality is called overrated, underrated, off both ways or well judged exactly as NOTES.md says. Nobody is told of a habit that they've never shown, or that they judge well when every mark missed.
- Gaps are called far off just when one of them is two levels or more, in either direction.
- An overall grade adds up that student's results, and nobody else's.
- A line counts as changed just when it isn't blank and isn't one of the other text's, and a level's move is the later one minus the earlier. Giving those the right two attempts is only tested.

For the page (site/src/app.stet, share/rubric_grid.stet):
- It only asks the server to discard a text after a yes to a question, and it doesn't draw the saver's own views, whose "Discard" doesn't ask. Asking before it drops typing that couldn't be saved is only tested.
- Putting a rubric into the editor's form and taking it out again changes nothing. Merging two devices' changes is only tested.

### Where the proofs stop
- They take Stet's store and its sign-in on trust, and say nothing of a call that panics, or of how long one takes.
- The rules cover changes, so they don't test rows that an earlier release or a backup left.
- src/secrecy.stet and src/accuracy.stet cover only the calls that they name, so a new one needs its own proofs. The compiler stops any other from opening a hidden row or making one to compare with it, but not from comparing two saved rows, or from copying what its own caller may see.
- They end at the server's reply or a sum's answer. Apart from the two lines above, nothing that the page sends, draws or stores is proved.

## What's checked at run time
At every change, and with no proof: that only someone with a teacher's role starts or changes a class, and that only staff set someone else's name.

## What's only tested
- That a change that's allowed is accepted, and that each result is listed once and in order, so that no grade counts twice. src/model.tests compares the server with a plain model on generated steps.
- That the page sends what was entered, gives those sums the right results, and shows their answers in each figure, list and chart.
- That a teacher's save names the text that they began with, until they've been stopped and told of another, on generated sign-ins, outages and presses (src/marking.tests).
- That two devices' changes to a rubric are both saved, with a description for each level. src/rubric_devices.tests compares the editor with a plain model on generated changes.
- That no address is cut off, and that a teacher's bar and an assignment's list fit from a phone to a laptop (src/fitting.tests).
- That each list counts a student once, that a student is shown an open request and its due date, that asking everyone skips removed students and gives the right number, and which text a redraft starts from (src/redrafts.tests, src/redrafting.tests).
- That an assignment's list draws each row's figures and label beside the grade that they go with, counts the labels, sorts by the figures, and fits a laptop and a phone (src/misjudging.tests).
- That the page names the attempt that it showed, and never fills in a draft from another (src/redrafting.tests).
- That work from before redrafts opens as attempt 1 (test/upgrade.py, on a folder that the earlier build saved).
- That a draft's marks stay with the qualities and the text that they were chosen for, and that a draft lasts and can be found (src/changed_rubric.tests, src/marking.tests, src/unsaved.tests).
- That the other routes give no marks, notes or unfinished texts away (src/secrecy.tests, which can't try every argument), that classmates can't tell who has been asked to redraft, and that classes and accounts are kept apart.
- That an unfinished text is saved in time, that the page says so truly through generated slips and faults, that each "Discard" asks, and that two devices' texts are both shown (src/writing.tests).
- That a sign-in ends on time, and not while it's used (src/idle.tests).
- That inviting a disabled address again, or using its link, doesn't enable it (src/people.tests).
- The daily limits, and the disk that they allow (src/daily_limits.tests, test/rewrites.py, slow/every_save.py).
- That the next person at a computer finds nothing of the last one's unsaved marks, once they've signed out (src/shared_computer.tests).
- Screens that are out of date, marks that race with their release, a text that races with its marking, a redraft that races with its withdrawal, lost replies, crashes, and the largest inputs.

Whoever can read the server's data folder can read all the marks and unfinished texts.

## The code
Start at src/state.stet, which has the data and its rules, and src/access.stet, which says who may see what. The other files in src/ export what the screens in site/src/ call, and both sides use share/.

The page uses Stet's look, data tables, sortable list, dialogs, menus, toasts and icons, and its drafts and its saver of typing. It leaves out tabs, since a class's sections are links with addresses of their own and earlier attempts unfold below an open form, and resizable panes, since a text and its marks scroll as one page and stack on a phone. It has no tooltips, since each bar shows its number, and no shortcuts, since levels are radio buttons that already take the arrow keys. The rubric is rows of tiles and not a data table, since the same tiles are what people press to mark. It leaves out diff_view, which marks single words and what was removed or moved, since a redraft highlights whole paragraphs. The choice between two devices' texts is the app's own, since the saver's speaks of someone else, and so is the notice of a text that couldn't be saved, since the saver's discards it without asking. Stet has no part for charts, so those are drawn with CSS.

## Putting it online
Stet's pages are experimental.

For a hosting service, run `stet release --verify --target x86_64-linux-gnu` and then `stet deploy docker`, which adds a Dockerfile and out/backup. Ship everything in out/, and give it these settings. `stet doc DEPLOY BACKUPS` has the rest.
- HOST=0.0.0.0 serves other machines, and PORT is 8080 by default. HOSTS lists the names that people call it by, separated by commas, such as notes.example.com or a router's nas.lan or nas.fritz.box. The server refuses any other, apart from an address or a local name such as localhost.
- STET_BEHIND_PROXY=https says that a proxy in front of it handles TLS. With no proxy, as on a local network, set it to `none`. Passwords and cookies then travel unencrypted.
- DATA is the folder that it saves in, which has to be on a disk that lasts. After the first start, set DATA_THERE=1, so that it won't start empty if that disk is missing. Back it up with `out/backup --from FOLDER --to NEW_FOLDER`, and never with cp. Give it room for twelve times the school's data, since the store only drops overwritten rows once they're several times that. In a class with 40 assignments and no other work, a student who used up every limit and every attempt took the folder to about 300 MB.
- Back up before upgrading from a build without redrafts, since that build can't open the data afterward. Pages that were open have to be reloaded. A rubric that an earlier build left unsaved on a device may be listed in the editor to copy, and not filled in.
- ADMIN_EMAIL and ADMIN_PASSWORD add an admin. Use an address that's yours, since its mail can reset the password. If no admin can sign in, a new address adds another. Any admin can demote or disable the others.
- SMTP is the mail relay's HOST:PORT, and SMTP_LOGIN is user:password@HOST if it needs a login. MAIL_FROM is the sender's address, and SITE_URL is where a mail's links lead.

# Mark Yourself First

This is a web app that teaches students to judge their own work. A student hands in a text, and marks it against the class's rubric. The teacher marks it without seeing those choices, and then releases the result. The student then sees both sets of marks together, with the gap between them on each quality.

Over a term, charts show which qualities a student overrates or underrates, and they're reminded of those when they next mark. The teacher gets the same charts for the class, a list of who misjudged each assignment, and grades to download. After a release, the teacher can ask for a redraft.

## Try it
This example goes from an empty data folder to one released result. You need Stet's toolchain. At the top of a clean checkout, build the server and start it:

    stet build
    ADMIN_EMAIL=tess@example.com ADMIN_PASSWORD=a-long-password SMTP=log tmp/main

It saves everything in a new folder called data. Those settings make Tess an admin, who can also teach, and print each mail in the terminal instead of sending it.

**Tess sets an assignment.**
1. Open http://127.0.0.1:8080. Enter `tess@example.com` and `a-long-password`, and press "Sign in".
2. Press "Start a class", enter `English` as the "Class name", and press "Start". The class gets the essay rubric, which has four qualities and four levels.
3. Choose "Students", and note the class code.
4. Choose "Assignments", and press "Set an assignment". Enter `Zoos` as the "Title", and press "Set it".

**Ann hands in her work and her marks.** Use a private window for her, so that Tess stays signed in.

5. Open the same address, and press "Create an account". Enter `ann@example.com`, `Ann` and `a-long-password`, and press "Join".
6. Find `Your code to join` in the terminal. The next line ends with a code such as `9usd-my6d-53zf`. Enter that as the "Code", and press "Join" again.
7. Press "Join a class", enter the class code, and press "Join".
8. Choose "Zoos", and write `Zoos are arks.` under "1. Your work". Choose level 4 for Argument, 3 for Evidence, 2 for Structure and 1 for Style, and press "Hand in".

**Tess marks it and releases the result.**

9. In Tess's window, press "Start marking". She sees Ann's text, and none of Ann's marks. Choose level 2 for Argument, Evidence and Structure, and 3 for Style. Press "Save marks".
10. Press "Release 1 result", and then "Release now".

**Ann reads her result.** Her window now shows a grade of 9 / 16, or 56%. She gave herself 10 / 16, and these are her gaps:

| Quality | Ann's level | Tess's level | Gap |
|-|-|-|-|
| Argument | 4 | 2 | +2 Overrated |
| Evidence | 3 | 2 | +1 Overrated |
| Structure | 2 | 2 | Agreed |
| Style | 1 | 3 | −2 Underrated |

A grade is the teacher's levels added up, out of the top level on every quality, and a percentage is rounded to the nearest whole number. Ann can choose "Judgment" to see her charts. Press Ctrl+C in the terminal to stop the server.

In a school, the admin invites the other teachers on the "People" screen. [NOTES.md](NOTES.md) has the rest of the rules.

## On shared computers
- **A student's unfinished text is kept with their account.** It saves itself within five seconds, and only they can see it. The first screen lists each one until it's handed in or discarded.
- **A sign-in ends after 30 minutes without typing or clicking.** The page then hides itself, even offline, and asks for another sign-in, saying what each choice does. The same person can carry on there with what they had typed.
- **Other drafts stay on the device, and may be lost if a hidden page is closed or reloaded.** Those are marks, notes, comments, rubrics and assignments, and any typing that the page says isn't saved.
- **Signing out is safer than walking away.** A hidden page has its contents until it's closed, and the browser's developer tools can read them.

## Limits
- A page that hid itself during an outage may need a second sign-in.
- If the browser's storage is full, an unused tab can end the sign-in of one that's in use.
- A release takes the saved marks, and doesn't mention a correction that hasn't been saved. A slip in a third attempt's released marks can't be mended, since there's no fourth.
- Students with the same name look the same in an assignment's list and on the marking screen.
- Students can still hand in to a teacher who has been disabled, though nobody can release that work.
- Each day, a student can make 100 changes to their handed-in texts, marks and notes, and 30,000 saves of unfinished texts, which is more than 24 hours of typing. A day starts at midnight UTC. Handing in an attempt doesn't count as a change.
- Whoever can read the server's data folder can read all the marks and unfinished texts.

## What's proved
Stet's prover has shown that these hold for every input.

**Only the right person changes a class or its work, and a released result is fixed** (src/state.stet). Work is only handed in by its own student, and comes with their marks. Only they change those, their note to themselves, their unfinished text or their count of saves. Only the class's teacher changes its rubric and assignments, removes students or lets them back in, marks, releases and asks for redrafts. Saved marks fit the rubric, whose qualities and levels are fixed once there's work. A hand-in's time and revision move only with its text, which can't change once it's marked. Unmarked work isn't released, a released attempt never changes, and neither work nor its assignment is deleted. A second or third attempt is only asked for after a release and only taken if asked for, and its request is then fixed.

**Secrets stay secret** (src/secrecy.stet). Before a release, one side's marks make no difference to what the other is sent, even in a refusal, or to what the other's calls save. In the same way, work is hidden from all but its student and their teacher, and from those two while the student is removed. A student's note and unfinished text are hidden from everyone else. A save copies none of these into another row. This covers the calls that read or save them, and those that delete an assignment, change a rubric, remove a student, or make or withdraw a request. The list of unfinished texts is instead proved to have all of its reader's own that aren't blank, and nobody else's.

**What's saved is what was given, and what's sent is what was saved** (src/accuracy.stet).
- An accepted text, set of marks or request is saved as given, for just the attempt that it names. Asking everyone leaves out nobody who can be asked.
- A teacher's marks have to name the text's current revision, a hand-in the rubric's current qualities and levels, and a release the saved levels. The page fills those in, so it isn't proved that anyone has read them. A release opens only the attempts that were chosen.
- Each side is sent every attempt's text and its own marks, and from release on the other's marks too.
- A grade is the teacher's levels added up, and an assignment's grade is that of its latest released attempt. The figures that are sent for a teacher's list go with the row's grade, and only once that's released. Judgment is sent the first attempt's gaps for each result that its reader may see.
- A save of an unfinished text stores what was typed or leaves it as it was, and never replaces a text that its device hadn't seen. Handing in or discarding a text clears the unfinished one only if the two are the same.

**The sums are right** (share/). Averages, percentages, overall grades, verdicts on a quality, "Far off", changed lines and moves in a level follow the rules here and in NOTES.md. Nobody is told of a habit that they've never shown, or that they judge well when every mark missed. A rubric comes out of its editor's form just as it went in.

**Two smaller rules are proved too.** Only an admin's call disables or enables an account, or withdraws a disabled invitation (src/people.stet). The page only asks the server to discard a text after a yes to a question, and never draws the saver's own "Discard", which doesn't ask (site/src/app.stet).

The proofs take Stet's store and sign-in on trust, and say nothing of a call that panics or of how long one takes. They cover changes, and not rows that an earlier release or a backup left. Two more rules are checked at every change, with no proof: only a teacher starts or changes a class, and only staff set someone else's name.

## What's only tested
- **The server accepts what it should.** The proofs would let it refuse a fair change or list a result twice, so src/model.tests compares it with a plain model on generated steps.
- **The page sends what was entered, and shows the right figures.** That includes giving the sums the right results and attempts, sorting and counting each list, and fitting screens from a phone to a laptop. src/readme.tests follows the example above.
- **The page looks after what's typed.** An unfinished text is saved in time, the page says truly whether it is, and typing that couldn't be saved is only dropped after a question. Two devices' changes to a text or a rubric are both kept or offered. Drafted marks stay with the qualities, the text and the attempt that they were chosen for.
- **The other routes give nothing away.** The tests try each route as an outsider, though not with every argument. They also check that classmates can't tell who was asked to redraft, that a teacher can't give out roles, and that an invitation doesn't enable a disabled account.
- **A sign-in ends on time,** and signing out leaves nothing for the next person.
- **It stands up to bad days.** The tests cover races, lost replies, crashes, the daily limits, the largest inputs and a data folder from before redrafts.

## Working on it
Start at src/state.stet, which has the data and its rules, and src/access.stet, which says who may see what. The other files in src/ export what the screens in site/src/ call, and both sides use share/. [AGENTS.md](AGENTS.md) says what to watch for.

`stet run --watch` serves the app while you edit. A change has to pass `stet prove --thorough` and `stet test --thorough --scripts`, which need Node 22.15 or later, Chromium and Python 3. After a change to what students save, also run `stet build` and `slow/every_save.py`.

The page uses Stet's look, data tables, sortable list, dialogs, menus, toasts and icons, and its drafts and its saver of typing. It leaves out tabs, since a class's sections are links with addresses of their own and earlier attempts unfold below an open form, and resizable panes, since a text and its marks scroll as one page and stack on a phone. It has no tooltips, since each bar shows its number, and no shortcuts, since levels are radio buttons that already take the arrow keys. The rubric is rows of tiles and not a data table, since the same tiles are what people press to mark. It leaves out diff_view, which marks single words and what was removed or moved, since a redraft highlights whole paragraphs. The choice between two devices' texts is the app's own, since the saver's speaks of someone else, and so is the notice of a text that couldn't be saved, since the saver's discards it without asking. Stet has no part for charts, so those are drawn with CSS.

## Putting it online
Stet's pages are experimental.

For a hosting service, run `stet release --verify --target x86_64-linux-gnu` and then `stet deploy docker`, which adds a Dockerfile and out/backup. Ship everything in out/, and give it these settings. `stet doc DEPLOY BACKUPS` has the rest.
- HOST=0.0.0.0 serves other machines, and PORT is 8080 by default. HOSTS lists the names that people call it by, separated by commas, such as notes.example.com or a router's nas.lan or nas.fritz.box. The server refuses any other, apart from an address or a local name such as localhost.
- STET_BEHIND_PROXY=https says that a proxy in front of it handles TLS. With no proxy, as on a local network, set it to `none`. Passwords and cookies then travel unencrypted.
- DATA is the folder that it saves in, which has to be on a disk that lasts. After the first start, set DATA_THERE=1, so that it won't start empty if that disk is missing. Back it up with `out/backup --from FOLDER --to NEW_FOLDER`, and never with cp. Give it room for twelve times the school's data, since the store only drops overwritten rows once they're several times that. In a class with 40 assignments and no other work, a student who used up every limit and every attempt took the folder to about 300 MB.
- Back up before upgrading from a build without redrafts, since that build can't open the data afterward. Pages that were open have to be reloaded. A rubric that an earlier build left unsaved on a device may be listed in the editor to copy, and not filled in.
- ADMIN_EMAIL and ADMIN_PASSWORD add an admin. Use an address that's yours, since its mail can reset the password. If no admin can sign in, a new address adds another. Any admin can demote or disable the others. Without these, a new server starts, but has nobody who can teach.
- SMTP is the mail relay's HOST:PORT, and SMTP_LOGIN is user:password@HOST if it needs a login. MAIL_FROM is the sender's address, and SITE_URL is where a mail's links lead.

# Mark Yourself First

Students mark their own work against a rubric before they see their teacher's marks, and learn where their judgment is off. The teacher marks blind, and then releases the result. Each student sees both sets of marks together, and charts of the qualities that they overrate or underrate, and is reminded of those when they next mark. The teacher gets the same charts for the class, and a list of grades to download. [NOTES.md](NOTES.md) has the rules and the open questions.

## Starting it

    stet build
    ADMIN_EMAIL=you@example.com ADMIN_PASSWORD=a-long-password SMTP=log tmp/main

Open http://127.0.0.1:8080, sign in as that admin, and start a class, or make other people teachers on the People screen. Students create an account, and join with the code on the class's Students screen. `SMTP=log` prints each mail, such as the code for a new account, instead of sending it. With no settings the server starts, but nobody can sign in.

`stet run --watch` serves it while you edit. A change has to pass `stet prove --thorough` and `stet test --thorough --scripts`, which need Node 22.15 or later, Chromium and Python 3.

## What's proved
For every change that the server can save (`State.rules`, in src/state.stet):
- Once a result is released, neither set of marks changes, and the release isn't undone.
- Only a student hands in their work and chooses their marks, and work can't be handed in without them.
- Only the class's teacher changes its rubric, sets its assignments, marks and releases. Unmarked work can't be released.
- A text doesn't change once it's marked. Work is never deleted, and nor is its assignment.
- Saved marks have one of the rubric's levels for each quality, and those qualities and levels don't change once there's work.

For the five queries that read marks (src/secrecy.stet):
- Before release, one side's marks make no difference to what the other side is sent, including any refusal. They never make a difference to what anyone else is sent.

For the functions that do the sums (share/ and `work.grade`):
- A gap is the student's level minus the teacher's.
- A grade is a set of levels added up, and a student's own marks make no difference to it.
- Gaps aren't called overrating unless one of them is positive, or underrating unless one is negative.

The proofs take Stet's store and its sign-in on trust.

## What's only tested
- That what's allowed does work, and that each side gets the other's marks after release.
- That those sums are given the right marks, and that each figure, list and chart shows their answers. Nothing about the page is proved.
- That the other queries and the mutations give no marks away, and that classes, accounts and students' reminders are kept apart.
- That only someone with a teacher's role has a class, which is also checked at every change.
- Screens that are out of date, a change that races with its release, lost replies, crashes, and the largest inputs.

Whoever can read the server's data folder can read all the marks.

## The code
Start at src/state.stet, which has the data and its rules, and src/access.stet, which says who may see what. The other files in src/ export what the screens in site/src/ call, and both sides use share/.

The page uses Stet's look, data tables, sortable list, dialogs, menus, toasts and icons. It leaves out tabs, since a class's sections are links with addresses of their own, and resizable panes, since a text and its marks scroll as one page and stack on a phone. It has no tooltips, since each bar shows its number, and no shortcuts, since levels are radio buttons that already take the arrow keys. The rubric is rows of tiles and not a data table, since the same tiles are what people press to mark. Stet has no part for charts, so those are drawn with CSS.

## Putting it online
Stet's pages are experimental.

For a hosting service, run `stet release --verify --target x86_64-linux-gnu` and then `stet deploy docker`, which adds a Dockerfile and out/backup. Ship everything in out/, and give it these settings. `stet doc DEPLOY BACKUPS` has the rest.
- HOST=0.0.0.0 serves other machines, and PORT is 8080 by default. HOSTS lists the names that people call it by, separated by commas, such as notes.example.com or a router's nas.lan or nas.fritz.box. The server refuses any other, apart from an address or a local name such as localhost.
- STET_BEHIND_PROXY=https says that a proxy in front of it handles TLS. With no proxy, as on a local network, set it to `none`. Passwords and cookies then travel unencrypted.
- DATA is the folder that it saves in, which has to be on a disk that lasts. After the first start, set DATA_THERE=1, so that it won't start empty if that disk is missing. Back it up with `out/backup --from FOLDER --to NEW_FOLDER`, and never with cp.
- ADMIN_EMAIL and ADMIN_PASSWORD add an admin. Use an address that's yours, since its mail can reset the password. If no admin can sign in, a new address adds another. Any admin can demote or disable the others.
- SMTP is the mail relay's HOST:PORT, and SMTP_LOGIN is user:password@HOST if it needs a login. MAIL_FROM is the sender's address, and SITE_URL is where a mail's links lead.

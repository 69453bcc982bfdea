# Answer Before We Build

A question desk between night shop fitters and daytime designers, written in Stet.

A fitter leaves a question with a few options, the crew's fallback, a deadline and the hours it would take to undo, and can add photos. The designer works down a list that's sorted by deadline and hours at risk. After the deadline, the foreman may record going ahead with the fallback. If the designer then picks something else, the hours count as rework, which is totaled by store. Each shift is mailed what the other has done. NOTES.md says who may do what.

## Starting it
    ADMIN_EMAIL=you@example.com ADMIN_PASSWORD=choose-a-password stet run --watch

Open http://127.0.0.1:8081 and sign in with those, which makes you a manager. Invite a fitter, a foreman and a designer under People, and then add a store with its team under Stores. Mail is printed in the terminal, including each invitation's link. Managers can demote or disable each other. The server also starts with no settings, but then has no manager.

`stet prove` checks the proofs, and `stet test --scripts` runs the tests, which need Node 22.15 or later, Chromium and Python 3. Run `stet accept` after changing a saved type.

## What's proved
For every change that the server can make, which it also checks as it runs (src/state.stet and src/question_rules.stet):
- Only a manager changes a store, and only a store's team changes its questions. Neither is ever deleted.
- Only the crew asks, in their own name, and with a deadline that's still to come.
- Only a designer answers, and with one of the options.
- Only a foreman goes ahead, never before the deadline, and never once there's an answer.
- An answer, a go-ahead, a withdrawal or a tick is never changed or taken back.
- Only its asker or a foreman edits or withdraws a question, and only while nothing is decided. Its deadline is never brought forward.
- A question's rework changes only when a designer picks something other than a fallback that was already recorded as built.

For the functions that decide. That the server gives them the right caller and rows, and saves or sends what they return, is only tested:
- An answer is accepted exactly when it picks an option of a question that's neither answered nor withdrawn, and the question and whether it's built are as the designer's page says that they saw them. If the page says that nothing was built, there's no rework.
- A go-ahead is accepted exactly when the question is undecided, due, and as the foreman's page says that they saw it.
- A question's rework is its hours to undo if the answer differs from a fallback that was built, and otherwise zero.
- The desk's sort drops no question, and goes by the earliest deadline and then the most hours.
- Someone is let in to a store exactly when they're on its team or are a manager. The compiler checks that no query has another way to look inside its questions, comments or photos.

## What's only tested
- Everything on the page, including that whoever loses a race is shown what came first before they can go on.
- Which questions are on each list, the totals of rework and of hours at risk, and the spreadsheet.
- That no reply or mail gives one store's questions away to another team.
- Comments, photos, mail and accounts.
- Lost replies, crashes, restarts and people acting at once. test/busy_season.py races real requests against the built server.

A question's two to five different options, its fallback and its hours are checked by their types on every call.

## Reading the code
Start with src/question.stet, which has each thing that can happen to a question, and src/access.stet, which says who may see and do what. The other files in src/ export what the screens in site/src/ call, and share/ has what both sides need. src/decisions.tests plays out the race between a designer and a foreman.

The page uses Stet's look, data tables, zoomable pictures, uploads, icons, dialogs, toasts, menus, tooltips and MultiSelect. It leaves out these parts:
- The desk isn't a data table or a sortable list, since its order is a rule and not a preference.
- Its groups aren't tabs, which would hide a passed deadline behind another group.
- There are no keyboard shortcuts, since the crew works on phones and each decision is final.

## Putting it online
Stet's pages are experimental.

For a hosting service, run `stet release --verify --target x86_64-linux-gnu` and then `stet deploy docker`, which adds a Dockerfile and out/backup. Ship everything in out/, and give it these settings. `stet doc DEPLOY BACKUPS` has the rest.
- HOST=0.0.0.0 serves other machines, and PORT is 8080 by default. HOSTS lists the names that people call it by, separated by commas, such as notes.example.com or a router's nas.lan or nas.fritz.box. The server refuses any other, apart from an address or a local name such as localhost.
- STET_BEHIND_PROXY=https says that a proxy in front of it handles TLS. With no proxy, as on a local network, set it to `none`. Passwords and cookies then travel unencrypted.
- DATA is the folder that it saves in, which has to be on a disk that lasts. After the first start, set DATA_THERE=1, so that it won't start empty if that disk is missing. Back it up with `out/backup --from FOLDER --to NEW_FOLDER`, and never with cp.
- ADMIN_EMAIL and ADMIN_PASSWORD add a manager. Use an address that's yours, since its mail can reset the password. If no manager can sign in, a new address adds another.
- SMTP is the mail relay's HOST:PORT, and SMTP_LOGIN is user:password@HOST if it needs a login. MAIL_FROM is the sender's address, and SITE_URL is where a mail's links lead.

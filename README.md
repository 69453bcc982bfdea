# Answer Before We Build

A question desk between night shop fitters and daytime designers, written in Stet.

A fitter leaves a question with a few options, the crew's fallback, a deadline and the hours it would take to undo, and can add photos. The designer works down a list that's sorted by deadline and hours at risk. A designer who can't accept any option can send the question back with a note, an option of their own or a request for more time, and the crew then accepts that option or replies. After the deadline, the foreman may record going ahead with the fallback. If the designer then picks something else, the hours count as rework, which is totaled by store. If a store cancels a night, its foreman can put off its undecided questions all at once, from the store's screen. A question's history shows every edit, send-back and reply, and each shift is mailed what the other has done. NOTES.md says who may do what.

## Starting it
    ADMIN_EMAIL=you@example.com ADMIN_PASSWORD=choose-a-password stet run --watch

Open http://127.0.0.1:8081 and sign in with those, which makes you a manager. Invite a fitter, a foreman and a designer under People, and then add a store with its team under Stores. Mail is printed in the terminal, including each invitation's link. Managers can demote or disable each other. The server also starts with no settings, but then has no manager.

`stet prove` checks the proofs, and `stet test --scripts` runs the tests, which need Node 22.15 or later, Chromium and Python 3. Run `stet accept` after changing a saved type.

## What's proved
The *crew* are the fitters and foremen. A question is *undecided* until it's answered or withdrawn, or its fallback is built. A send-back is *open* until it's replied to, or there's an answer, a go-ahead or a withdrawal. Two texts *read the same* if they differ only in ways such as capitals or extra spaces.

### What can be saved
These hold for every change that the server can make, and it also checks them as it runs (src/state_rules.stet and src/question_rules.stet):
- Only a manager changes a store, and only a store's team changes its questions. No store or question is ever deleted.
- No store is added or renamed with a name that reads the same as another's, handed over or not.
- Only the crew asks, with a deadline that's still to come, and never at a store that's been handed over.
- No question is asked with two options that read the same, or edited to have them.
- Only a designer answers, and with one of the options, unless their own is accepted.
- Only a designer sends a question back, only while it awaits an answer, and never while another send-back is open. That changes nothing else in the question.
- A designer's own option never reads the same as one of the question's. A designer only asks for time before the fallback is built, and that time is later than the deadline, still to come and at most 14 days away.
- Only its asker or a foreman replies to a send-back, and only while it's open. An open send-back blocks every edit, except that the reply may move the deadline to the time that was asked for.
- A designer's own option becomes the answer only when the asker or a foreman accepts it from an open send-back. It's then word for word, and has that designer's name and time. Any change to the question closes a send-back for good, so the question and what's built are as they were when it was sent.
- Only a foreman goes ahead, never before the deadline, and never once there's an answer. Over an open send-back, they have to give a reason.
- Only its asker or a foreman edits or withdraws a question, and only while nothing is decided. Its deadline is never brought forward. An edit has to leave the deadline in the future, but a second is enough.
- Only the crew ticks off an answer, and only if it left something to build.
- Each of those steps is stamped with who really took it, and when.
- Each edit, send-back or reply adds one entry to the end of its question's history, and nothing else adds one. The entry has what was written, whether it followed the go-ahead, and exactly the parts that changed, as they were and as they became (src/changes.stet). A reply that grants the time is one entry.
- Nothing in a history is ever altered or removed, including an edit that an earlier release saved.
- An answer, an acceptance, a go-ahead and its reason, a withdrawal or a tick is never changed or taken back.
- A question's rework changes only when a designer picks something other than a fallback that was already recorded as built, or when the crew accepts an option that a designer sent after that.
- Only a store's team or a manager adds a comment or a photo there, and in their own name. No comment or photo is ever changed, and no comment is removed. A photo is removed only by a manager, or by whoever added it while they're on the team.
- Only a manager sets someone else's name.

### What's accepted
Each request below is accepted exactly when its sender may see that store, their role allows it, and it's as described. The question is then saved with that change, and no other (src/mutation_proofs.stet and src/question.stet). A sender is *up to date* if their page had the question as it now stands, with any go-ahead and every edit, send-back and reply.
- A new question whose deadline is still to come and whose options read differently, at a store that hasn't been handed over.
- An answer that picks an option of a question that's neither answered nor withdrawn, if the designer is up to date. If their page showed nothing as built, there's no rework.
- A go-ahead on a question that's undecided and due, if the foreman is up to date, and gives a reason where a send-back is open. So a send-back never takes away the right to go ahead.
- A send-back within the rules above, if the designer is up to date.
- A reply to an open send-back, if its sender is up to date. If it grants the time, one has to have been asked for, and be still to come.
- An acceptance of an open send-back's option, if its sender is up to date.
- An edit of an undecided question that has no open send-back, and hasn't changed since its form began. Unless it changes nothing that a person could see, its options have to read differently, and its deadline has to be still to come and no earlier than before.
- A withdrawal of an undecided question whose words, deadline and hours are as its sender's page had them. A send-back that they haven't seen doesn't stop it.
- The first tick on an answer that left something to build.
- Any comment. That it's then saved is only tested.

### Putting off a night
These are in src/nights.stet and src/night_proofs.stet:
- It's accepted exactly when its sender is a foreman on that store's team, and the time is still to come and at most 14 days away. The store may have been handed over.
- A question moves exactly when it's at that store, is undecided, is due before that time and has no open send-back. Only its deadline changes, to that time. Its history gets one edit, in the foreman's name, with the old deadline, the new one and nothing else.
- Every other question and its history stay as they were, at that store and at every other.
- The server gives the foreman's page the numbers of exactly the questions that moved. It lists separately those that would have moved but for an open send-back. Showing them is only tested.
- A question that has moved doesn't move for the same time again, and nobody can go ahead with it before then. An answer or a go-ahead from before the move is refused (src/question.stet).

### What the page is sent
- A question's rework is its hours to undo if the answer differs from a fallback that was built, and otherwise zero.
- A store's total is the sum of the rework of all its questions, ticked off or not, and each question that has rework is listed with its hours. The report has each store that the person may see, once, and its listed hours add up to those stores' totals (src/rework.stet).
- The desk is sent every question at a person's stores that awaits an answer or has something left to build, and no others. They come by the earliest deadline, and then the most hours. Splitting them into groups, and leaving the answered ones off a designer's desk, is only tested.
- A store's log has every one of its questions, with its rework.
- Whoever can see a question is sent each of its saved edits, send-backs and replies, with its time, its words and what it changed. Their order, and that an earlier release's stamp comes first, are only tested.
- A question's status on the desk and on its own screen is right (`describes` in src/card.stet). It says to build or redo exactly when the crew could tick it off, and that the deadline has passed exactly when the foreman could go ahead.
- On the desk and on its own screen, a question comes with its latest send-back whole, any reply to that, whether it's open, any reason for going ahead, and an accepted option's words.
- Someone is let in to a store exactly when they're on its team or are a manager. The compiler checks that a query can only look inside its questions, edits, comments or photos through that check, and can't run the check in someone else's name.
- Anyone else who tries to read, change or comment on one of its questions, list its history, comments or photos, or remove a photo is refused just as if the question didn't exist (src/privacy_proofs.stet).

### Where the proofs stop
- They take it on trust that sign-in found the right person, that the clock is right, and that Stet's libraries work as documented, such as the store, its indexes and the check for a stale edit.
- They tell options apart by their ids. Looking up the words of the fallback or the chosen option, for a screen or the history, is only tested. So is what counts as reading the same.
- They say nothing about a call that panics, a disk that fails, or how long the server takes. Nor do they cover the limit of 64 MiB on one save, which stops a night from being put off if several thousand of the longest questions would move.
- They're about a request's first try. If its response is lost and the page sends it again, the page gets the first try's response, even if the questions have changed since.
- The rules are about this build's changes. Rows that an earlier release saved aren't checked against them.
- A new mutation has to keep the rules. But its acceptance and its refusals are only proved once it's added to mutation_proofs.stet or privacy_proofs.stet.

## What's only tested
- Everything on the page. That includes which store a new question is sent to, the desk's store picker, searching the tables, adding up the total rework and the hours at risk, the desk's groups and the order that they're drawn in, the spreadsheet, and that whoever loses a race is shown what came first, once, before they can go on, and keeps what they typed. So it's proved that a go-ahead is refused unless its page says that it had the latest send-back, but only tested that the dialog draws it.
- Who is mailed a send-back, a reply, an acceptance or a reason, and what the mail says. Also that each kind of mail goes once the relay is back, which is tried with outages of up to 1,000 days.
- That each press of "Put it off" is a new request and is shown its own report, whatever became of the press before.
- That putting off a night mails the designers once for each question that moved, and nobody otherwise. Also the reason that's given for a refusal, and that a stranger's is the same as for a store that doesn't exist.
- That a half-written question or edit comes back whole, under its own store or none, that it goes once it's sent, discarded or signed out of, and that no other account is shown it (src/half_written.tests). Also that a half-written send-back comes back whatever has happened to its question, with only its time cleared if the fallback is built (src/designers_turn.tests).
- That whatever was typed wraps at 390 pixels, which src/phone.tests measures in Chromium.
- The names and times that are shown, the store that the desk puts a question under, which buttons a person is offered, the questions' numbers, the desk's last tie-break by age, and the rest of each row of the log and the rework table.
- That no other response, and no mail, gives one store's questions, answers, comments or photos away to another team.
- That a photo can be uploaded, fetched and removed, that only the team or a manager can fetch it, and the limits on photos.
- That loading photos holds up no screen or decision, and that each is shown as it was sent. test/slow_line.py allows three seconds in Chromium at 1.6 Mbit/s, and slow/photos_arrive.py, which is run by hand, waits there for every photo. Each window that's showing loads its own, so three side by side could still take all six of a browser's connections.
- Setting up stores, mail and accounts, apart from the rules above. That includes accepting a store whose name is free, or is left as it was, marking whoever is only invited, and the warning that a store has no designer or no foreman.
- That an earlier release's data still opens. src/old_data.tests starts on folders that two of them wrote.
- Lost responses, crashes, restarts and people acting at once. test/busy_season.py races real requests against the built server.

That a question has two to five options, a fallback among them and from 0 to 999 hours, and the limits on a note, a reply, a reason and an own option, are checked by their types on every call.

## Reading the code
Start with src/question.stet, which has each thing that can happen to a question, and src/access.stet, which says who may see and do what. The other files in src/ export what the screens in site/src/ call, and share/ has what both sides need. The files that end in _proofs.stet are only for the prover. src/decisions.tests plays out the race between a designer and a foreman, and compares the server with a plain model. src/designers_turn.tests, src/crews_turn.tests and src/own_option.tests follow a send-back through the page, and src/put_off.tests a night that's put off.

The page uses Stet's look, data tables, zoomable pictures, uploads, drafts, icons, dialogs, toasts, menus, tooltips and MultiSelect. It leaves out these parts:
- The desk isn't a data table or a sortable list, since its order is a rule and not a preference.
- Its groups aren't tabs, which would hide a passed deadline behind another group.
- The history isn't a diff view, which is made for long documents and code. People need each part whole, as it was and as it became.
- What moved when a night was put off is told in a dialog and not a toast, since the list may be long and has to be read.
- There are no keyboard shortcuts, since the crew works on phones and each decision is final.

## Putting it online
Stet's pages are experimental.

For a hosting service, run `stet release --verify --target x86_64-linux-gnu` and then `stet deploy docker`, which adds a Dockerfile and out/backup. Ship everything in out/, and give it these settings. `stet doc DEPLOY BACKUPS` has the rest.
- HOST=0.0.0.0 serves other machines, and PORT is 8080 by default. HOSTS lists the names that people call it by, separated by commas, such as notes.example.com or a router's nas.lan or nas.fritz.box. The server refuses any other, apart from an address or a local name such as localhost.
- STET_BEHIND_PROXY=https says that a proxy in front of it handles TLS. With no proxy, as on a local network, set it to `none`. Passwords and cookies then travel unencrypted.
- DATA is the folder that it saves in, which has to be on a disk that lasts. After the first start, set DATA_THERE=1, so that it won't start empty if that disk is missing. Back it up with `out/backup --from FOLDER --to NEW_FOLDER`, and never with cp.
- ADMIN_EMAIL and ADMIN_PASSWORD add a manager. Use an address that's yours, since its mail can reset the password. If no manager can sign in, a new address adds another.
- SMTP is the mail relay's HOST:PORT, and SMTP_LOGIN is user:password@HOST if it needs a login. MAIL_FROM is the sender's address, and SITE_URL is where a mail's links lead.

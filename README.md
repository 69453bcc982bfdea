# Answer Before We Build

This is a question desk between the fitters who remodel stores at night and the designers who work days. Every question carries a fallback, which the crew will build if nobody answers in time, and the app totals the rework that late answers cause. It's a web app with its own server, written in Stet.

A fitter asks a question with a few options, a fallback, a deadline and the hours it would take to undo. The designer picks an option, or sends the question back with a note, an option of their own or a request for more time. After the deadline, the foreman may go ahead with the fallback, and if the designer then picks something else, those hours count as rework. If a store cancels a night, its foreman can put off its questions all at once. Each shift is mailed what the other has done. NOTES.md says who may do what.

## Trying it
This takes about ten minutes, and one person can play all four parts by signing out and in again. Start the server from this folder. It saves in data/, so it's empty if that doesn't exist yet.

    ADMIN_EMAIL=you@example.com ADMIN_PASSWORD=choose-a-password stet run

1. Open http://127.0.0.1:8080 and sign in with that address and password, which makes you a manager.
2. Under **People**, invite Fay (fay@example.com) as a fitter, Frank (frank@example.com) as a foreman and Dana (dana@example.com) as a designer.
3. Under **Stores**, press **Add a store**. Name it High Street, put all three on its team, and save it.
4. No mail is really sent, and the terminal prints each invitation's link. Sign out, open each link in turn, and set a password. After the last, press **Sign in with it**.
5. Sign in as Fay, and press **Ask a question**. Ask "A pipe is in the way", with the options "Shift the bay" and "Notch the panel", and mark the first as the fallback. Give it 6 hours to undo and a deadline two minutes from now, and press **Send to the designer**.
6. Sign out, and sign in as Frank. Wait until the question is under "Deadline passed". Press **Go ahead with the fallback**, and then **Record as built**.
7. Sign out, and sign in as Dana. Open the question, pick "Notch the panel", and press **Send answer**.
8. Open **Rework**. The total is **6 h**, "from 1 late answer". It would be 0 h if Dana had picked the fallback, or had answered before Frank went ahead.

## What's proved
The *crew* are the fitters and foremen. A question is *undecided* until it's answered or withdrawn, or its fallback is built. A send-back is *open* until there's a reply, an answer, a go-ahead or a withdrawal. Two texts *read the same* if they differ only in capitals, extra spaces, invisible characters or how an accent was typed.

### What can be saved
These hold for every change that the server can make, and it also checks them as it runs (src/state_rules.stet and src/question_rules.stet).
- Only a manager changes a store or sets someone else's name, and only a store's team changes its questions. No store or question is deleted. No store gets a new name that reads the same as another's, even one that's been handed over.
- Only the crew asks, with a deadline that's still to come, and never at a store that's been handed over. No question is asked with two options that read the same, or edited to have them.
- Only its asker or a foreman edits or withdraws a question, and only while it's undecided. An edit never brings the deadline forward, and leaves it in the future, though a second is enough.
- Only a designer answers or sends a question back. A send-back changes nothing else in the question, and keeps to the limits in NOTES.md's rule 7.
- Only the asker or a foreman replies to a send-back or accepts its option, and only while it's open. Meanwhile there's no edit, unless the reply grants the time that was asked for.
- An answer is one of the options, or else the designer's own, accepted word for word while the question and what's built are as they were when it was sent.
- Only a foreman goes ahead, never before the deadline or after an answer, and with a reason if a send-back is open. Only the crew ticks off an answer, and only if it left something to build.
- Each of those steps is stamped with who really took it, and when. No answer, go-ahead, withdrawal or tick is ever changed or taken back.
- Each edit, send-back or reply adds one entry to the end of the history, with its words and exactly the parts that changed. Nothing else adds one, and none is altered or removed.
- A question's rework changes only when a designer picks something other than a fallback that was already built, or the crew accepts an option that was sent after that.
- Only a store's team or a manager adds a comment or a photo, in their own name. Neither is ever changed, and no comment is removed. A photo is removed only by a manager, or by whoever added it while they're on the team.

### What's accepted
A server that refused everything would keep those rules. So it's also proved exactly when a new question, an edit, a withdrawal, an answer, a go-ahead, a send-back, a reply, an acceptance or a tick is accepted, and that the question is then saved with that change and no other (src/mutation_proofs.stet and src/question.stet).
- An answer, a go-ahead, a send-back, a reply or an acceptance that the rules allow is accepted exactly when its sender's page had the question as it now stands. So a designer who was shown that nothing was built never causes rework, and a send-back never takes away the right to go ahead.
- An edit or a withdrawal that they allow only needs its sender to have seen the question's current words, deadline and hours. So an unseen send-back doesn't stop a withdrawal.
- A comment is accepted from anyone who can see the question. That it's then saved is only tested.
- A night is put off exactly when a foreman on the team gives a time that's still to come and at most 14 days away, even at a store that's been handed over (src/nights.stet). Exactly its undecided questions that are due before then and have no open send-back move, each by one edit of its deadline in the foreman's name. Every other question and history stays as it was. The page is sent exactly those that moved, and those that a send-back held. Nobody can go ahead with a moved question before that time, and the same time doesn't move it again.

### What the page is sent
- A question's rework is its hours to undo if the answer differs from a fallback that was built, and otherwise zero. The report has each store that the person may see, once, with each question that has rework, ticked off or not, and their sum (src/rework.stet). A store's log has all of its questions, with their rework.
- The desk is sent just the questions at a person's stores that await an answer or have something left to build. They come by the earliest deadline, and then the most hours.
- On the desk and on its own screen, a question comes with its latest send-back, any reply or reason, and an accepted option's words. Its status says to build exactly when the crew could tick it off, and that the deadline has passed exactly when the foreman could go ahead (src/card.stet). Whoever can see it is sent each of its saved edits, send-backs and replies.
- Someone is let in to a store exactly when they're on its team or are a manager, and the compiler checks that no query looks inside its questions, histories, comments or photos in any other way. Anyone else who tries to read, change or comment on a question, or to remove a photo, is refused just as if it didn't exist (src/privacy_proofs.stet).

### Where the proofs stop
- They take it on trust that sign-in found the right person, that the clock is right, and that Stet's libraries work as documented, such as the store, its indexes and the check for a stale edit.
- They tell options apart by their ids. Looking up an option's words, for a screen or the history, is only tested, and so is what counts as reading the same.
- They say nothing about a call that panics, a disk that fails, or how long the server takes. Nor do they cover the limit of 64 MiB on one save, which stops a night from being put off if several thousand of the longest questions would move.
- They're about a request's first try. If its response is lost and the page sends it again, the page gets the first try's response, even if the questions have changed since.
- The rules are about this build's changes. Rows that an earlier release saved aren't checked against them.
- A new mutation has to keep the rules. But its acceptance and its refusals are only proved once it's added to src/mutation_proofs.stet or src/privacy_proofs.stet.

## What's only tested
- Nothing on the page is proved. That includes which store a question is sent to, the desk's groups, their order and its store picker, leaving answered questions off a designer's desk, the totals that the page adds up, searching, the spreadsheet, half-written forms, and that each press of "Put it off" is a new request and shows its own report. A go-ahead is proved to be refused unless its page says that it had the latest send-back, but it's only tested that the dialog draws that, and that whoever loses a race is shown what came first and keeps what they typed.
- Some of what the server sends is only tested. That's names and times, the questions' numbers and stores, which buttons are offered, the order of a history, the desk's last tie-break by age, the rest of each row of the log and the rework table, and the words of a refusal. So it's only tested that a stranger who puts off a night is refused as if the store didn't exist.
- It's only tested that no other response, and no mail, gives one store's work away to another team.
- Who is mailed what is only tested, with outages of the relay of up to 1,000 days. So are accounts, invitations and setting up stores, apart from the rules above.
- Uploading, fetching and removing a photo are only tested, as are its limits and who may fetch it. test/slow_line.py checks in Chromium that loading photos at 1.6 Mbit/s holds up no screen or decision for over three seconds. Each window that's showing loads its own, so three side by side could still take all six of a browser's connections.
- src/phone.tests measures that whatever was typed wraps at 390 pixels, though a table may scroll in its frame.
- Scenes try lost responses, crashes, restarts and people acting at once, and test/busy_season.py races real requests against the built server. src/old_data.tests starts on folders that two earlier releases wrote.

Types check on every call that a question has two to five options, a fallback among them and from 0 to 999 hours, and check the length of a note, a reply, a reason or a designer's own option.

## Working on it
Start with src/question.stet, which has each thing that can happen to a question, and src/access.stet, which says who may see and do what. The screens are in site/src/, and share/ has what both sides need. The files that end in _proofs.stet are only for the prover. src/decisions.tests compares the server with a plain model, and src/first_night.tests follows the example above. AGENTS.md says where new code goes.

`stet prove` checks the proofs, and `stet test --scripts` runs the tests, which need Node 22.15 or later, Chromium and Python 3. slow/photos_arrive.py waits for every photo on a slow line, and is run by hand. Run `stet accept` after changing a saved type. `stet run --watch` follows your edits, and serves the page on port 8081, so put that in place of 8080 in a mailed link.

The page uses Stet's own parts, apart from these:
- The desk isn't a data table or a sortable list, since its order is a rule and not a preference. Its groups aren't tabs, which would hide a passed deadline.
- The history isn't a diff view, since people need each part whole, as it was and as it became.
- What moved when a night was put off is told in a dialog and not a toast, since the list may be long and has to be read.
- There are no keyboard shortcuts, since the crew works on phones and each decision is final.

## Putting it online
Stet's pages are experimental.

For a hosting service, run `stet release --verify --target x86_64-linux-gnu` and then `stet deploy docker`, which adds a Dockerfile and out/backup. Ship everything in out/, and give it these settings. `stet doc DEPLOY BACKUPS` has the rest.
- HOST=0.0.0.0 serves other machines, and PORT is 8080 by default. HOSTS lists the names that people call it by, separated by commas, such as notes.example.com or a router's nas.lan or nas.fritz.box. The server refuses any other, apart from an address or a local name such as localhost.
- STET_BEHIND_PROXY=https says that a proxy in front of it handles TLS. With no proxy, as on a local network, set it to `none`. Passwords and cookies then travel unencrypted.
- DATA is the folder that it saves in, which has to be on a disk that lasts. After the first start, set DATA_THERE=1, so that it won't start empty if that disk is missing. Back it up with `out/backup --from FOLDER --to NEW_FOLDER`, and never with cp.
- ADMIN_EMAIL and ADMIN_PASSWORD add a manager, and without them a new server has none. Use an address that's yours, since its mail can reset the password. Managers can demote or disable each other, and if none can sign in, a new address adds another.
- SMTP is the mail relay's HOST:PORT, and SMTP_LOGIN is user:password@HOST if it needs a login. MAIL_FROM is the sender's address, and SITE_URL is where a mail's links lead.

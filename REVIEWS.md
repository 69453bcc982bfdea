# Reviews

## 2027-01-08, at a6c9136
I found two bugs, both small and both on the page. I saw each in Chromium. I found no wrong total, no wrong winner of a race, and no way into another store.

The people and questions below are those of TICKET.md's cases, which `play_monday` in src/monday.tests sets up. It's Monday at 21:00.

### Bugs
**1. After a lost response, putting off the night again leaves a question overdue, and says that it's sent back when it isn't.**
- Input: Dana sends Q1 back. Frank puts off the night until Tuesday at 22:00. It's saved, but his phone gets no response for two minutes (`:lost_reply(1000)`), so he's told "This may or may not have been saved", and presses Cancel. The line comes back, and Fay replies to the send-back. Ten minutes later, without reloading, Frank presses "Put off the night" and sends the same time.
- Right answer: Q1 moves, and he's told so. The ticket says that it "goes by the questions as they stand when it's saved". NOTES.md says that a held question moves if the night is put off again after the reply, and that only the page's own retry is answered as the first try was.
- What it did: Q1 stayed under Deadline passed. The dialog said "Q2 and Q3 moved to Tue, Mar 2, 10:00 PM. Sent back, and so not moved: Q1. Reply to the designer, and then put off the night again." Q1 had no open send-back to reply to. A notice did add "That was the same as your earlier try, so it's been saved only once." It's the same after three hours. A third try moves Q1, and so does the second if Frank wrote the reply himself, in that tab.

**2. A half-written send-back that asks for time comes back blank if the fallback was built while the designer was on another screen.**
- Input: Dana opens Q1, presses "Send it back instead", and enters the note "Neither is fire rated", the option "Painted steel" and Wednesday at 22:00. She goes to her desk without sending it. Flo goes ahead with Q1. Dana opens Q1 again.
- Right answer: her note and option are in their fields, and only the time is cleared. NOTES.md says that a half-written send-back stays whole, and that "if the fallback is built while a designer is writing a send-back, any time that they'd entered is cleared, and the rest stays".
- What it did: all three fields were empty, also after a reload. Her words were only quoted, under "These couldn't be put back", so she has to copy or retype them. They do come back if she had entered no time, or had the question open at the go-ahead.

### For the owner to decide
README.md or NOTES.md names each of these gaps. I tried them, and each could hurt a user.
1. **A question that's sent back isn't put off.** Dana sends Q1 back and asks for Tuesday at 22:00, and Frank puts off the night until then. He's told that Q1 was held, but Flo's desk shows it first, with "Deadline passed" and the go-ahead button, and nothing says that the night is off. She went ahead with a reason, and Dana's answer then cost 6 h. The ticket gives the time to all of "the store's undecided questions".
2. **The same time again can move a question and mail the designers.** Frank's response is lost, he reloads, Fay asks Q4 for Monday at 23:00, and he sends the same time. Q4 moved to Tuesday at 22:00, and Dana was mailed. That can't be undone, since no deadline is brought forward. The ticket says that the same time again "moves nothing and mails nobody, so it's safe to retry".
3. **A withdrawal isn't stopped by a send-back that its sender hasn't seen.** Fay presses Withdraw, Dana sends Q1 back with "Neither is fire rated", and Fay confirms. It's withdrawn, and leaves every desk. Dana isn't mailed.
4. **An old question whose options read the same can cost rework for nothing.** With "Shift the bay" built, picking "Shift  the bay" (two spaces) counted all of its hours. Only an earlier release could save such a question, so I tried this on the functions in src/question.stet.
5. **A night is refused at a store with 6,000 of the longest questions,** in the words "a change can write at most 67108864 bytes (max_change_bytes)…". No real store is likely to come near that.

### What else I tried, and found right
- On the built server: two foremen putting off one night amid 200 racing answers and go-aheads, and then a kill and a restart. The 139 questions that moved were each reported, recorded and mailed once. Also a stranger and each wrong role, 6,000 of the longest questions on the desk and in the log, control characters in mail, a mailbox that's refused among good ones, and inviting or joining with an address that's taken.
- On the page: a put-off under an open edit, answer or go-ahead; two people editing the options; a kept edit or question after others' changes; an acceptance overtaken by a go-ahead; slow, lost and offline requests, and leaving during one; the first two minutes of "Built just now"; odd ways to type hours; the year 9999; both changes of the clocks in New York; the rework table and its spreadsheet; and the desk and the put-off's dialog at 390 pixels.
- I only read the code for photos.

## 2027-01-08, again, at ca54478
I looked where the review above didn't: photos, slow lines, accounts and teams, long outages and damaged data. I found two more bugs. The code hasn't changed since that review, so its bugs and gaps are still open.

### Bugs
**1. On a slow line, a question's photos stop the foreman from going ahead with it.**
- Input: an overdue question has six photos of 4 MB each, where the limits allow eight of 15 MB. Frank's phone gets 1.6 Mbit/s, and hasn't fetched them before. He opens the question from his desk, and five seconds later presses "Go ahead with the fallback" and "Record as built". This was Chromium with its network throttled, talking straight to the built server, as README.md allows on a local network. I didn't try a proxy that speaks HTTP/2, which may differ.
- Right answer: it's recorded within a second or so, as it is on the same line with four such photos (0.3 s). A go-ahead is a small request, the crew works on phones, and its timing decides who wins the race in SPEC.md.
- What it did: the go-ahead wasn't recorded. After 115 s the dialog said "That didn't get through, and wasn't saved. Please try again." It was the same with eight photos. In one such run Dana answered a minute after he had pressed, and her answer stood. Leaving the question doesn't help, since the desk also took 115 s to open. With five photos the go-ahead took 21 s, and with eight at 10 Mbit/s it took 14 s.

**2. Mail that's held up for three days never goes out.**
- Input: the mail relay is down, as it might be over a long weekend. Dana sends a question back, Fay replies, and Frank goes ahead with a reason. The relay comes back 73 hours later. This was a scene, with `set_peer("smtp", :down)`.
- Right answer: Frank is mailed the send-back, and Dana the reply and the reason. NOTES.md says that "a send-back, a reply or a reason that was held up still goes out, whatever has happened since", and gives no limit.
- What it did: neither was mailed anything in the next two days, even after a restart. After an outage of 71 hours, all three mails went. The words are still in the question's history.

### For the owner to decide
I don't count these as bugs, but I saw each, and it could hurt a user.
1. **A store looks staffed when its only designer never accepted their invitation.** Ivy is invited at a mistyped address, and put on the team. After the invitation has expired, the store still lists her as its designer, without the warning "Without a designer, nobody can answer", and a new question is mailed to nobody. Only the People screen marks her as invited.
2. **One manager can put back someone whom another has just taken off a team.** One adds Flo while the other removes Fay. The first is told "This changed while you were editing", but the dialog doesn't say what changed. "Keep mine" gives Fay the store again.
3. **A half-written question is erased if the page is reloaded after its session has expired,** as NOTES.md allows. Fay is then only told that her last change "may not have been saved", with none of her words. It's kept if she signs in again without reloading.

### What else I tried, and found right
- Photos: odd names, an empty file, a HEIC, a script that begins like a GIF, and one byte over the limit; twelve of the largest at once; the same photo twice, with one removed; a stranger and a disabled account; 14.5 MB over a three-minute upload; lost and repeated requests; leaving, reloading, canceling or signing out during an upload; and enlarging or removing one, on a phone and on a desktop.
- Accounts: two managers demoting each other at once, 150 times; inviting again, joining over an invitation, and withdrawing one under an open store form; losing a team, a role or an account while typing; signing out offline; and Back after signing out.
- Saved data: a full or failing disk under a go-ahead, a full one under an upload, and a power cut after one; a photo's file or the journal cut short, which are both refused; and the order of comments through a restart, and with the clock set back.
- The page: a half-written reply or answer after leaving and coming back; leaving during an answer that's then overtaken; two people ticking off one answer; nine tabs at once; a tab hidden for nine hours; sorting by rework; and a desk of 1,000 questions, which took 2 s on a slowed processor.

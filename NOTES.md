# Notes

## Rules that must always hold
Each person has one role, and a manager puts them on the teams of the stores where they work. The *crew* are the fitters and foremen.

| Role | Sees | Does |
|-|-|-|
| Fitter | Their own stores | Asks questions, edits or withdraws their own, replies to their send-backs or accepts their options, and ticks off answers as built |
| Foreman | Their own stores | The same for anyone's question, records going ahead with a fallback, and puts off a store's night |
| Designer | Their own stores | Answers questions, or sends them back |
| Manager | Every store, and people's email addresses | Sets up stores and teams, invites people and gives roles |

1. **Access.** Nobody sees or does more than the table gives them, except that anyone who can see a question can read its history, comment on it and add photos. A photo is removed only by whoever added it, or by a manager.
2. **Stores.** No save gives a store a new name that reads the same as another's.
3. **Asking.** Every question has two to five different options, one of which is the fallback, a deadline, and the hours it would take to undo the fallback. It's asked with a deadline that's still to come, and never at a store that's been handed over.
4. **Editing.** A question is edited or withdrawn only while nothing has been decided. An edit leaves the deadline in the future, and never brings it forward. There's no edit while a send-back is open, except by the reply that grants the time.
5. **Answering.** An answer is one of the question's options, or else a designer's own that the crew has accepted word for word, with the question and what's built just as that designer saw them. That doesn't add it to the options. An answer is ticked off only if it left something to build, which one that confirms a built fallback doesn't.
6. **Going ahead.** Nobody goes ahead before the deadline, once there's an answer, or without being shown the latest send-back. Going ahead over an open one needs a reason.
7. **Sending back.** A question is sent back only while it awaits an answer and has no open send-back. That alone never moves the deadline, or takes away the right to go ahead. A designer's own option never reads the same as one of the question's. A deadline that they ask for is later than the question's, still to come and at most 14 days away, and is never asked for once the fallback is built.
8. **Replying.** A send-back is replied to or accepted only while it's open. A reply, an answer, a go-ahead or a withdrawal closes it for good. A reply grants only the deadline that was asked for, and only while that's still to come.
9. **Whatever is saved first stands.** A send-back, a reply, an acceptance, an answer or a go-ahead is refused if the question has been edited, decided, sent back or replied to since its sender saw it, even by an edit that was then undone. They're shown what came first, once, before they can go on, and keep what they typed.
10. **Rework** is counted only when an answer differs from a fallback that was already recorded as built, so a designer who was shown that nothing was built never causes any. A store's total is the sum over all of its questions.
11. **The record.** Every step, comment and photo is stamped with who really made it, and when. An accepted option is the answer of the designer who sent it, as of when they sent it, even if they've left the team. A question's history has all of its steps in order, with what each edit changed and the words of each send-back, reply, acceptance and reason. No step or comment is ever altered or taken back, and no question is deleted.
12. **The desk.** No question leaves it while it awaits an answer, or leaves the crew's while it has something left to build.
13. **Putting off a night** moves each of that store's undecided questions that's due before the new time and has no open send-back, as they stand when it's saved. They all move, or none does, and nothing else changes. The time is still to come, and at most 14 days away. Each move is an edit of the deadline in the foreman's name, so rules 4, 9 and 11 hold for it. The foreman is told exactly the questions that their press moved, and separately those that it left as sent back.
14. **A half-written form** is never shown to another account, and its question is never sent to a store that its fitter didn't choose.
15. **Mail** about a question outlasts any outage of the relay, however long. It's dropped only if it has gone stale, its reader has left, or the relay refuses its address or the message for good. A send-back, a reply or a reason never goes stale.
16. **Loading photos** never holds up a decision, or another screen.

## Other rules that a user would notice

### People and stores
- Someone who creates their own account is a fitter on no team, so they see nothing until a manager adds them to one.
- Until someone accepts their invitation, they're marked "Invited" wherever a team is listed or chosen. They can be put on a team, but aren't mailed its questions, and don't count as its designer or foreman. Withdrawing the invitation takes them off every team.
- If two managers edit a team at once, "Keep mine" saves the whole team as shown, even someone whom the other has just removed.
- Stores that an earlier release saved with the same name can still be changed, if the name is left exactly as it is.
- A store that's been handed over can still settle its questions, and its rework still counts.

### Writing and editing
- A half-written question, edit or send-back stays on the device, whole and with its store, until it's sent or discarded. Signing out erases it, as does another account's signing in, and it may go once the session has expired. If its store stops taking the fitter's questions, they have to choose another. If the form would now begin at another store, the question is shown above it, and "Continue here" brings it back. If the fallback is built meanwhile, a send-back loses only the time that it asked for.
- A send-back's note, a reply or a reason isn't blank, and has up to 2,000 characters. A designer's own option has up to 200.
- If two people edit a question at once, the second is shown the first one's changes, and chooses wherever they clash.
- An edit goes by what a person can see. So rewording the fallback's option also shows as a change of fallback, and removing an option and typing it back in the same place isn't an edit.
- A question that was edited before the history kept details has that one stamp, with no detail, and later edits follow it.
- A question that an earlier release saved with two options that read the same can be put off or granted more time, and can still count rework between those two.
- Times are entered and shown in the time zone of each person's device. The server's clock decides whether a deadline has passed.

### Deciding
- The foreman may also give a reason for going ahead once a send-back has been replied to. It's kept and mailed like any other.
- When an option is accepted, the send-back's note is shown as the answer's remark.
- A designer's change of mind takes a new question from the crew, and isn't counted as rework.
- Each press of "Put it off" is a new request, so the same time again moves a question that has since been asked or replied to. Only the page's own retry of a press gets that press's report, and the form can't be opened again while a press is unanswered.

### The desk
- A question with an open send-back is in a group of its own. For the crew and managers that's "Sent back", which comes first and shows the note, the designer's own option and any time that they asked for. For designers it's "With the crew", which comes last. The desk's figures count it by its status.
- "Hours at risk" adds up the hours to undo of the questions that are neither answered nor built. A fallback that's built but unanswered is listed after those, and totaled apart.
- For its first minute, a go-ahead or an answer reads "Built just now" or "Answered just now".

### Mail and photos
- A store's designers are mailed each new question, edit, reply, acceptance and go-ahead, with any reason. The asker and the store's foremen are mailed each send-back, and the answer, accepted or not. A mail gives the deadline in UTC.
- A question takes up to 8 photos of up to 15 MB each, and there's no other quota. The team sees them as they were sent, with any location that the camera recorded.
- Photos load one at a time, beginning with any that's enlarged, and only while their question is on the screen in a tab that's showing. Each says "Loading…" until it has all come, and one that fails is tried again after the rest.

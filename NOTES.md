# Notes

## Open questions
None.

## Rules that must always hold
Each person has one role, and a manager puts them on the teams of the stores where they work.

| Role | Sees | Does |
|-|-|-|
| Fitter | Their own stores | Asks questions, edits or withdraws their own, replies to their send-backs or accepts their options, and ticks off answers as built |
| Foreman | Their own stores | The same for anyone's question, records going ahead with a fallback, and puts off a store's night |
| Designer | Their own stores | Answers questions, or sends them back |
| Manager | Every store, and people's email addresses | Sets up stores and teams, invites people and gives roles. Doesn't ask, answer, send back, reply, accept, go ahead or put off a night |

Anyone who can see a question can comment on it and add photos. A comment is never edited or removed. A photo is removed only by whoever added it, or by a manager.

1. Nobody sees or changes anything at a store unless they're on its team or are a manager.
2. Only a manager changes a store or its team.
3. Every question has two to five different options, one of which is the fallback, a deadline, and the hours it would take to undo the fallback.
4. Only the crew asks, with a deadline that's still to come, and never at a store that's been handed over.
5. Only a designer answers, and with one of the question's options. The one exception is a designer's own option, as rule 19 says.
6. Only a foreman goes ahead, never before the deadline, and never once there's an answer. Going ahead over an open send-back needs a reason.
7. Whatever is saved first stands. An answer, a go-ahead, a withdrawal or a tick is never changed or taken back, and no question is deleted.
8. A send-back, a reply, an acceptance, an answer or a go-ahead is refused if the question has been edited, decided, sent back or replied to since its sender saw it. They're shown what came first, once, before they can go on, and keep what they typed. A designer who was shown that nothing was built never causes rework.
9. Rework is counted only when an answer differs from a fallback that was already recorded as built. A late answer costs nothing if the crew hasn't gone ahead.
10. A question is edited or withdrawn only by its asker or a foreman, and only while nothing has been decided. Its deadline is never brought forward. It isn't edited while a send-back is open, except by the reply that grants the time.
11. Only the crew ticks off an answer, and only if it left something to build. One that confirms a built fallback doesn't.
12. Every question, edit, send-back, reply, acceptance, withdrawal, go-ahead, answer, tick, comment and photo is stamped with who really made it, and when. An accepted option is the answer of the designer who sent it, as of when they sent it, even if they've left the team.
13. A store's rework total is the sum over all of its questions. No question leaves the desk while it awaits an answer, or the crew's desk while it has something left to build.
14. A half-written question is never shown to another account, or sent to a store that its fitter didn't choose.
15. Every edit that changed a question is in its history, with who really made it, when, and what it changed. So is every send-back, reply, acceptance and reason, in order among the other steps. Nothing there is ever altered or removed.
16. No save gives a store a new name that reads the same as another store's.
17. Only a designer sends a question back, only while it awaits an answer, and never while another send-back is open. Their own option never reads the same as one of the question's. A deadline that they ask for is later than the question's, still to come and at most 14 days away, and is never asked for once the fallback is built.
18. Only the asker or a foreman replies to a send-back or accepts its option, and only while it's open. A reply, an answer, a go-ahead or a withdrawal closes it for good. A reply grants only the deadline that was asked for, and only while that's still to come.
19. A designer's own option becomes the answer only when the asker or a foreman accepts it, word for word, with the question and what's built just as that designer saw them. The question's own options stay as they are.
20. Nobody goes ahead without being shown the latest send-back. Yet a send-back alone changes nothing in the question, so it never moves the deadline, or takes away the right to go ahead.
21. Only a store's own foreman puts off its night, and no other store's question changes. The time is still to come, and at most 14 days away.
22. Putting off a night changes nothing in a question but its deadline, and nothing at all in one that's answered, built or withdrawn. Each move is an edit in the foreman's name, so rules 8, 10 and 15 hold for it.
23. The foreman is told exactly the questions that their press moved, or left as sent back.
24. Loading photos never holds up a decision, or another screen.
25. No outage of the mail relay, however long, loses mail about a question that should still go.

## Other rules that a user would notice
- Someone who creates their own account is a fitter on no team, so they see nothing until a manager adds them to one.
- Until someone accepts their invitation, they're marked "Invited" wherever a team is listed or chosen. They can be put on a team, but aren't mailed its questions, and don't count as its designer or foreman, so the store's warnings still show.
- A new question keeps the store that it was begun for. If that store stops taking the fitter's questions, they have to choose another.
- A half-written question, edit or send-back stays on the device, whole and with its store, until it's sent or discarded. Signing out erases it, and so does another account's signing in. It may also go once the session has expired.
- If the form would now begin at another store, as from another link or after a manager's change, the half-written question is shown above it, and "Continue here" brings it back.
- Two options, or two stores' names, read the same if they differ only in capitals, extra spaces, invisible characters or how an accent was typed.
- A handed-over store's name still counts as taken. Stores that already share a name still work, and can be saved with the name left exactly as it is.
- There's no shortest notice for a question or an edit. An hour at night buys the designer nothing, and the history shows a late swap.
- An edit has to leave the deadline in the future, so editing an overdue question means giving the designer more time.
- If two people edit a question at once, the second is shown the first one's changes, and chooses wherever they clash.
- If two managers edit a team at once, "Keep mine" saves the whole team as shown, even someone whom the other has just removed.
- Whoever can see a question sees its history. It lists the edits oldest first, each with the parts that changed, as they were and as they became. Rewording the option that is the fallback also shows as a change of fallback.
- An edit that's refused, or changes nothing, adds nothing to the history. Removing an option and typing it back in the same place changes nothing.
- A question that was edited before the history kept details has that one stamp, with no detail, and later edits follow it.
- A send-back's note, a reply or a reason isn't blank, and has up to 2,000 characters. A designer's own option has up to 200.
- An edit counts as one that somebody hasn't seen, even if a later edit has undone it. A withdrawal is only stopped by a decision, or by a question that now reads differently.
- A reply that grants the time is one step in the history, with its change of the deadline, and one mail. It can be granted on a question that an earlier release saved with two options that read the same.
- Putting off a night moves each of the store's undecided questions that's due before the new time and has no open send-back, as they stand when it's saved. One that's due then or later keeps its deadline. They all move, or none does. The store saves at most 64 MiB at once, so it's refused if several thousand of the longest questions would move.
- Each press of "Put it off" is a new request, even in a form that was left open. So the same time again moves a question that has since been asked or replied to. Only the page's own retry of a press gets that press's report. While a press is unanswered, the form can't be opened again.
- A night can be put off at a store that's been handed over. It also moves a question that an earlier release saved with two options that read the same.
- After putting off a night, the foreman is also told, apart from those that moved, which questions are still due earlier because they're sent back.
- When an option is accepted, the send-back's note is shown as the answer's remark.
- If the fallback is built while a designer has a half-written send-back, whether it's open or not, any time that they'd entered is cleared, and the rest stays in its fields.
- The foreman may also give a reason once a send-back has been replied to. It's kept and mailed like any other.
- An answer is final. A change of mind takes a new question, which only the crew can ask, and isn't counted as rework.
- A question with an open send-back is in a group of its own on the desk. For the crew and managers that's "Sent back", which comes first and shows the note, the designer's own option and any time that they asked for. For designers it's "With the crew", which comes last. It keeps its status, there and in the store's log, and counts in the desk's figures by that.
- For its first minute, a go-ahead or an answer reads "Built just now" or "Answered just now" on the desk.
- The foreman may go ahead at the deadline itself.
- Rework is the estimate of the hours to undo that stood at the go-ahead, and not the time really spent.
- On the desk, the earliest deadline comes first, and the hours at risk break a tie.
- The open questions at a store that's been handed over can still be settled, and its rework still counts.
- Times are entered and shown in the time zone of each person's device. The server's clock decides whether a deadline has passed.
- A question takes up to 8 photos of up to 15 MB each, and there's no other quota. They are shown to the team as they were sent, with any location that the camera recorded.
- Photos load one at a time, beginning with any that's enlarged, and only while their question is on the screen in a tab that's showing. Each says "Loading…" until it has all come. One that fails is tried again after the rest.
- A store's designers are mailed each new question, edit, reply, acceptance and go-ahead, with any reason. The asker and the store's foremen are mailed each send-back, and the answer, accepted or not. A send-back, a reply or a reason that was held up still goes out, whatever has happened since. A mail gives the deadline in UTC.
- Mail about a question waits for the relay, and is dropped only if it has gone stale, its reader has left, or the relay refuses its address or the message itself for good. Mail that an earlier release gave up on doesn't go.
- "Hours at risk" adds up the hours to undo of the questions that are neither answered nor built. A fallback that's built but unanswered is listed after those and totaled apart, since its deadline no longer matters.
- Rework still counts once the crew has ticked it off. Each person's totals cover only the stores that they can see.
- Whatever a person typed wraps, on every screen at 390 pixels wide. A table may scroll in its own frame.

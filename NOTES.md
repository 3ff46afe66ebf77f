# Notes

## Rules that always hold
1. **Lessons stay in order.** A makeup, or a borrowed chair in one's own group, falls after the employee's previous lesson and before their next one. Those are the sessions that they actually attend, which may be makeups too, so a lesson with no seat sets no limit. A lesson may start at the very minute that the previous one ends.
2. **A taken seat stays taken.** Until the colleague leaves it, its regular holder can't take it back, even from a screen that still shows it free. Nor can a holder who is a teacher move the colleague out, whether by canceling their makeup, taking back their own seat for them, booking them another chair, marking them absent or pressing either vacation button. Another teacher can. The one exception is that a teacher may take back a seat that came free because they canceled its session, changed its visitor's group, or ended the makeup by a closure or a postponement.
3. **No two people have the same seat, and nobody has two seats for one lesson.** So someone who moves to a group that's behind skips the lessons that they've had, and their seat in those is free for others.
4. **No booking adds a chair to the room.** A session gains one only for a member of its group, and a person's own seat is in their own group. A makeup uses a seat that someone in another group has freed, in a session of the same lesson. Someone may borrow a freed seat in their own group's session only if a colleague has taken theirs.
5. **A group's own lessons are in order,** with one session for each.
6. **Only the employee or a teacher changes where that employee sits.** A teacher can do for any employee whatever that employee can, within rule 2.
7. **Once a session has started, only a teacher can correct its list.**
8. **Only a teacher changes groups, sessions, closures and who is in which group.**
9. **A member starts out in their seat,** unless they have that lesson elsewhere, or have already started a lesson that it would be out of order with.
10. **The hourly limit delays word of a free chair, and never loses it.** A person is mailed about one session at most once an hour. A mail that's held back is sent when the hour is up, even after a restart, if they then still have no seat for that lesson and could take a chair in that session. Otherwise it's dropped, as it is once they take a chair there. One is sent however many were held back, and the next hour counts from it.
11. **No session is ever on a closed day.** A run of new sessions skips closed days. Starting a run on one, or moving a session to one, is refused with the reason.
12. **A closure or a postponement does just what its preview showed, whole or not at all.** It loses no lesson, takes nobody out of a regular lesson of their present group, and cancels only the makeups that the preview named. If the preview would be different by the time that the teacher confirms, nothing changes, and they're shown the new one.
13. **Once "I'm away" is accepted, the person is on the list of no session on those days that has yet to start.** It gives up borrowed seats as well as their own, so the whole press is refused if rule 2 forbids one.
14. **What the screen says that a press changed is exactly what it changed.** A press does what it says now, or says that it did nothing, and takes effect only once. After a press that got no answer, the next one in the same form is held back once, and the screen says that it wasn't sent. The warning about the unanswered press may stay until it's dismissed.
15. **Each person's mails about lessons go out in the order of their causes, and no outage or restart loses one.** A mail waits for as long as the relay is down or puts it off. That person's later mails wait behind it, and nobody else's do. It's dropped, and logged, only if the relay refuses it: at once for a bad address or message, and otherwise once it has been first in line for three days.
16. **Closures and postponements never cost a group one of its weekdays.** A *slot* is a session's date, times and room. When a group's slots run out, those of the seven days that ended with its last session repeat, week after week, skipping closed days. They include any slot that a closure or a postponement took, or that a run or a repeat skipped because its day was closed, even if the closure has been removed. Such a lost slot is forgotten once a newer slot of that group's overlaps it. A session that was canceled or moved by hand leaves no slot behind.

## Other rules

### Who sees what
- A visitor can sign in or create an account, and sees nothing else.
- An employee sees their own lessons, how many chairs are free in the sessions that would keep those in order, and the present and coming closures. They're never told who is away or who took their seat. Until they're in a group, they see no sessions or closures at all.
- Every date and time is Quebec's (Eastern time), wherever the reader is. A group's schedule shows the year of each session that's outside Quebec's present year.

### Seats and makeups
- An employee sees their choices before they give up their seat. Taking a chair frees their old one in the same step, and if the chair has gone, they keep the old one.
- A lesson can be made up only while the employee's own group has a session for it, even one from before they joined.
- A choice *shuts out* another lesson of their group's if they have no seat in that lesson, some session of it that hasn't started keeps their lessons in order now, and none would once they took the chair. Any group's session counts, their own too, full or not. Such a choice names each of those lessons, and whoever takes it is asked to confirm. A press from a screen that didn't name them all is refused. Taking a seat back and "I can come after all" give no such warning.
- While a colleague has someone's seat, their own group's session is among their choices, marked as such, or among those that would fit if it's full. While their own seat is free it isn't, and they take that back.
- A borrowed chair in one's own group isn't called a makeup, even after a change of group. The timetable shows a regular lesson, and the teacher's list has them as attending, with whose seat they're in. In all else it's held as a makeup is. If their own seat comes free again, they stay where they are, and it's free for others.
- Of several free seats, a makeup takes one whose holder has the lesson elsewhere, and otherwise the one that was freed first. Of those freed together, it takes the oldest account's.
- Taking a seat back cancels that lesson's makeup, and is refused if it would put another makeup out of order. Canceling a makeup, by any means, doesn't take the seat back.
- Giving up a seat in another group's session is refused if the person has none there. In their own group's, a second press changes nothing.
- Someone who didn't come and hadn't said so can make the lesson up once a teacher marks them absent. That can be undone for the seat's own holder, even one who has since left the group, but not for a visitor. Nobody is marked absent or present before the session starts.

### Sessions and groups
- Sessions are entered for the future, and start and end on one day. Different groups' sessions may overlap. A time that the clocks skip is refused, even in a slot that repeats.
- A session can't be moved by hand once it has started, or if that would put someone's lessons out of order. Nor can one be added where it would be out of order with a member's coming makeup. The refusal names them.
- Canceling a session erases its list, even if it's in the past. Makeups in it are canceled, and those that its members have elsewhere stay.
- Changing someone's group cancels their coming seats and makeups, and so does disabling their account or withdrawing their invitation. A colleague who has one of their seats keeps it. Past lists don't change, unless their session moves.
- A group can be deleted only when it has no members and no sessions.

### Notices and mail
- Employees are told on their first screen, and by mail, when a teacher changes their group, their sessions or their seat. Each press gives a person one notice and one mail, or none if nothing changed or they pressed it themselves. A teacher who has no group hears by mail alone. Someone whose account is disabled gets no mail, and sees the notice if it's enabled again.
- When a chair comes free in a session that was full, whatever freed it, everyone who has no seat for that lesson and could use it gets a mail, even if the session is their own group's. The chair isn't held for them. That mail leaves out the person who pressed the button, and whoever it has just taken off that session's list.

### Away for several days
- Both the first and the last day count, with no last day it's just the first, and a last day before the first is refused. The days aren't remembered. Both buttons pass over sessions that have started.
- "I can come after all" puts the person in each of their group's sessions on those days, in place of any makeup of that lesson, however the seat was given up. They get their own seat, or another free chair there if a colleague has it. Someone who is already on the list stays where they are. Order is judged with all the makeups that it replaces gone, and it never cancels the makeup of another lesson.
- It leaves a lesson as it is, and still does the others, if a colleague has their seat and no chair is free, if their makeup of it has started, or if rule 1 or 2 forbids it. The screen lists those apart, each with its reason.
- The screen names each lesson that changed, with its group and date, and any makeup that it replaced, or says that none did. The notice of a teacher's press names the same.

### Closing days and postponing
- A *closure* has a first and a last day, as a vacation does, and a reason of up to 40 characters that isn't blank. It begins today or later, and may overlap another. The teacher's week marks each closed day with its reasons.
- A closure takes every group's slots on its days, and a postponement takes one slot from one group. The group's lessons then take the slots that remain, in order.
- Lists move with their lessons, so a seat that was given up stays given up, as does one whose holder was marked absent.
- A session that started today moves too, and one from an earlier day never does. The whole change is refused if its group, or someone who is on its list before the change, has started a later lesson. So a day can't be closed once a group has started two lessons on it, unless the teacher first postpones the later one.
- That session's list catches up with each change of group since it started. Whoever has left the group comes off it, and a colleague who has their seat keeps it. A visitor who has changed group loses that makeup, unless they joined this group. Whoever has joined gets a seat. Someone who comes off a former group's list takes their new group's seat back themselves.
- Makeups are judged once every session has moved. Each person keeps the lessons that have started, and those with their own group, even in a borrowed chair. Their other makeups are taken lowest lesson first, and each is canceled unless it's in order with all that's been kept. But if catching up has just given them a seat in a lesson, its makeup is judged before their others, so that rule 9 can seat them if it's canceled.
- The preview has each moved session's new slot, and each makeup that would be canceled, by person and lesson. Above those, it names each session that would move and has started, with its group, lesson and present times, and says that it will be held again.
- The notice goes to the members of a group that moves, everyone on a moved session's list, and anyone who loses a makeup. It has the closure's reason, the new slot of the first moved lesson that they have a seat in, and each seat that they lost. If their group's first moved session is for an earlier lesson than that, it has that one too.

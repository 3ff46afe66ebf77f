# Notes

## Open questions
- **Should canceling sessions also forget the slots that were lost among them?** Say a group is entered on Mondays by mistake, and skips a holiday on March 29. The teacher cancels every session, and enters Tuesdays up to March 30. Today that Monday still counts among its last seven days, since the ticket says that any skipped slot does, so the next closure puts a lesson on a Monday. The preview shows it.

## Rules that always hold
1. A makeup falls after the employee's previous lesson and before their next one. So does a borrowed chair in their own group. Those lessons are the sessions that they actually attend, which may be makeups too, so a lesson with no seat sets no limit.
2. Once a colleague has taken a released seat, its regular holder can't take it back, even from a screen that still shows it free, and even if the holder is a teacher. They can once the colleague has left it. The one exception is that a teacher may take back a seat that came free because they canceled its session, changed its visitor's group, or ended the makeup by a closure or a postponement.
3. No two people have the same seat, and nobody has two seats for one lesson, so nobody repeats a lesson. Someone who moves to a group that's behind skips the lessons that they've had, and their seat in those is free for others.
4. A makeup uses a seat that someone in another group has freed, in a session of the same lesson. Someone may borrow a freed seat in their own group's session only if a colleague has taken theirs. No booking adds a chair to the room: a session gains one only for a member of its group, and a person's own seat is in their own group.
5. A group's own lessons are in order.
6. Only the employee or a teacher changes where that employee sits.
7. Once a session has started, only a teacher can correct its list.
8. Only a teacher changes groups, sessions, closures and who is in which group.
9. A member starts out in their seat, unless they have that lesson elsewhere, or have already started a lesson that it would be out of order with.
10. The hourly limit on mail delays word of a chair that's still free, and never loses it, unless its reader takes a chair in that session meanwhile.
11. No session is ever on a closed day.
12. A closure or a postponement loses no lesson, takes nobody out of a regular lesson of their present group, and cancels only the makeups that its preview named. It's done whole or not at all.
13. Once "I'm away" is accepted, the person is on the list of no session on those days that has yet to start.
14. What the screen says that a press changed is exactly what that press changed. A press does what it says now, or says that it did nothing, and takes effect only once.
15. Each person's mails about lessons go out in the order of their causes, even across an outage or a restart. An outage loses none, and one person's stuck mail holds up nobody else's.
16. Closures and postponements never cost a group one of its weekdays.

## Who may see and do what
- **A visitor** can sign in or create an account, and sees nothing else.
- **An employee** sees their own lessons, and how many chairs are free in the sessions that would keep those in order. They're never told who is away or who took their seat. Their first screen has the present and coming closures. Until a teacher puts them in a group, they see no sessions or closures at all.
- **A teacher** enters groups, sessions and closures, invites employees and puts them in groups, and sees every session's list. They can do for any employee whatever that employee can.
- **An admin** is a teacher who also gives out roles.

## Other rules
- Every date and time is Quebec's (Eastern time), wherever the reader is.
- A group's schedule shows the year of each session that's outside Quebec's present year.
- After a press that got no answer, the next one in the same form is held back once, and the screen says that it wasn't sent. The warning about the unanswered press may stay until it's dismissed.
- A lesson may start at the very minute that the previous one ends.
- An employee sees their choices before they give up their seat. Taking a chair frees their old one in the same step, and if the chair has gone, they keep the old one.
- A choice *shuts out* another lesson of their group's if they have no seat in that lesson, some session of it that hasn't started keeps their lessons in order now, and none would once they took the chair. Any group's session counts, their own too, full or not. Such a choice names each of those lessons, and taking it asks them, or a teacher who acts for them, to confirm. A press from a screen that didn't name them all is refused.
- While a colleague has someone's seat, their own group's session is among their choices, marked as such, or among those that would fit if it's full. While their own seat is free it isn't, and they take that back.
- A borrowed chair in one's own group isn't called a makeup, even after a change of group. The timetable shows a regular lesson, and the teacher's list has them as attending, with whose seat they're in, and neither as away nor as a makeup. In all else it's held as a makeup is. If their own seat comes free again, they stay where they are, and it's free for others.
- Of several free seats, a makeup takes one whose holder has the lesson elsewhere, and otherwise the one that was freed first. Of those freed together, it takes the oldest account's.
- Taking a seat back cancels that lesson's makeup, and is refused if it would put another makeup out of order. Canceling a makeup doesn't take the seat back. Taking a seat back gives no warning of a lesson that it shuts out.
- Giving up a seat in another group's session is refused if the person has none there. In their own group's, a second press changes nothing.
- A teacher can end an employee's makeup, but not one in the teacher's own seat, whether by canceling it, taking back the employee's own seat, booking them another chair or marking them absent. Another teacher can. Canceling the session or taking that employee out of their group still ends it, and a closure or a postponement may.
- Someone who didn't come and hadn't said so can make the lesson up once a teacher marks them absent. That can be undone for the seat's own holder, even one who has since left the group, but not for a visitor. Nobody is marked absent or present before the session starts.
- Sessions are entered for the future, start and end on one day, and are numbered from 1 to 999. A group has one session for each lesson. Different groups' sessions may overlap.
- A session can't be moved by hand once it has started, or if that would put someone's lessons out of order. Nor can one be added where it would be out of order with a member's coming makeup. The refusal names them.
- Canceling a session erases its list, even if it's in the past. Makeups in it are canceled, and those that its members have elsewhere stay.
- Changing someone's group cancels their coming seats and makeups, and so does disabling their account or withdrawing their invitation. A colleague who has one of their seats keeps it. Past lists don't change, unless their session moves.
- A lesson can be made up only while the employee's own group has a session for it.
- Someone who joins a group late may make up a lesson that it has already had, if another group's session fits.
- A group can be deleted only when it has no members and no sessions.
- Employees are told on their first screen, and by mail, when a teacher changes their group, their sessions or their seat. A teacher who has no group hears by mail alone. Someone whose account is disabled gets no mail, and sees the notice if it's enabled again.
- A mail waits for as long as the relay is down or puts it off, and that person's later mails wait behind it. It's dropped, and logged, only if the relay refuses it: at once for a bad address or message, and otherwise once it has been first in line for three days.
- When a chair comes free in a session that was full, whatever freed it, everyone who has no seat for that lesson and could use it gets a mail, at most once an hour for each session. That includes their own group's session, so a seat's holder is mailed when a colleague leaves it. The chair isn't held for them.
- Whoever has just come off that session's list isn't mailed, whichever button took them off, even a change of group. Nor is the person who pressed it. They hear as usual if the session fills and opens again.
- A mail that the hourly limit holds back is sent once the hour is up, even after a restart, if they then still have no seat for that lesson and could take a chair in that session. Otherwise it's dropped, as it is once they take a chair in that session. One is sent however many were held back, and the next hour counts from it.

### Away for several days
- An employee enters a first and a last day on their first screen, or a teacher does on that person's. Both days count, with no last day it's just the first, and a last day before the first is refused. The days aren't remembered. Both buttons pass over sessions that have started.
- "I'm away" gives up every seat that they have on those days, their own or borrowed. If one of those is the own seat of the teacher who presses, the whole press is refused, as rules 2 and 13 require.
- "I can come after all" puts them in each of their group's sessions on those days, in place of any makeup of that lesson, however the seat was given up. They get their own seat, or another free chair there if a colleague has it. Someone who is already on the list stays where they are. Order is judged with all the makeups that it replaces gone.
- It leaves a lesson as it is, and still does the others, if a colleague has their seat and no chair is free, if it would be out of order with a lesson that they keep, if their makeup of it has started, or if that makeup is in the own seat of the teacher who presses. The screen lists those apart, each with its reason.
- It never cancels the makeup of another lesson that's in its way. Nor does it ask before it borrows a chair in their own group, even one that shuts out another lesson. Taking that chair from the lesson's own screen still asks.
- The screen names each lesson that changed, with its group and date, and any makeup that it replaced, or says that none did. After a teacher's press, the person gets one notice and one mail that name the same, or none if nothing changed.

### Closing days and postponing
- A *closure* has a first and a last day, and a reason of up to 40 characters that isn't blank. It begins today or later, lasts at most 90 days, counting both ends, and may overlap another. Removing it moves nothing back. The teacher's week marks each closed day with its reasons.
- A run of new sessions skips closed days. Starting a run on one, or moving a session to one, is refused with the reason.
- A *slot* is a session's date, times and room. A closure takes every group's slots on its days, and a postponement takes one slot from one group. The group's lessons then take the slots that remain, in order. When those run out, the slots of the seven days that ended with the group's last session repeat, week after week, skipping closed days. The change is refused if the clocks skip a repeated slot's time, as a run of new sessions is.
- Those seven days' slots include any that a closure or a postponement took, or that a run or a repeat skipped because its day was closed, even if the closure has been removed. A session that was canceled or moved by hand leaves no slot behind. A lost slot is forgotten once a newer slot of that group's overlaps it, as when a session is moved back into it.
- Lists move with their lessons, so a seat that was given up stays given up, as does one whose holder was marked absent.
- A session that started today moves too, and one from an earlier day never does. The whole change is refused if its group, or someone who is on its list before the change, has started a later lesson. So a day can't be closed once a group has started two lessons on it, unless the teacher first postpones the later one.
- That session's list catches up with each change of group since it started. Whoever has left the group comes off it, and a colleague who has their seat keeps it. A visitor who has changed group loses that makeup, unless they joined this group. Whoever has joined gets a seat. Someone who comes off a former group's list takes their new group's seat back themselves.
- Makeups are judged once every session has moved. Each person keeps the lessons that have started, and those with their own group, even in a borrowed chair. Their other makeups are taken lowest lesson first, and each is kept if it's in order with all that's been kept. The rest are canceled, which doesn't take a seat back.
- The exception is a lesson in which someone has just been given a seat by that catching up. Its makeup is judged before their others, and if it's canceled they start out in the new seat, as rule 9 says.
- The teacher first sees each moved session's new slot, and each makeup that would be canceled, by person and lesson. Above those, they're told of each session that would move and has started, with its group, lesson and present times, and that it will be held again. If any of those lists is different by the time that they confirm, nothing changes, and they're shown the new one.
- The members of a group that moves, everyone on a moved session's list, and anyone who loses a makeup get one notice and one mail, apart from the teacher who made the change. It has the closure's reason, the new slot of the first moved lesson that they have a seat in, and each seat that they lost. If their group's first moved session is for an earlier lesson than that, it has that one too.

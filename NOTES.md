# Notes

## Open questions
- **Should a seat's holder be mailed when the colleague in it leaves?** Today they are, if the session was full and they have no seat for that lesson, since their screen had promised a mail for a chair in that session. The alternative is to mail them only about other people's chairs.
- **Should taking one's own seat back also warn of a lesson that it shuts out?** Today it doesn't, since only choices do. So someone with no seat for lesson 1 can take back an early lesson 2, and not be told that no session of lesson 1 now fits.

## Rules that always hold
1. A makeup falls after the employee's previous lesson and before their next one. So does a borrowed chair in their own group. Those lessons are the sessions that they actually attend, which may be makeups too, so a lesson with no seat sets no limit.
2. Once a colleague has taken a released seat, its regular holder can't take it back, even from a screen that still shows it free, and even if the holder is a teacher. They can once the colleague has left it. The one exception is that a teacher may take back a seat that came free because they canceled its session or changed its visitor's group.
3. No two people have the same seat, and nobody has two seats for one lesson, so nobody repeats a lesson. Someone who moves to a group that's behind skips the lessons that they've had, and their seat in those is free for others.
4. A makeup uses a seat that someone in another group has freed, in a session of the same lesson. Someone may borrow a freed seat in their own group's session only if a colleague has taken theirs. No booking adds a chair to the room: a session gains one only for a member of its group, and a person's own seat is in their own group.
5. A group's own lessons are in order.
6. Only the employee or a teacher changes where that employee sits.
7. Once a session has started, only a teacher can correct its list.
8. Only a teacher changes groups, sessions and who is in which group.
9. A member starts out in their seat, unless they have that lesson elsewhere, or have already started a lesson that it would be out of order with.
10. The hourly limit on mail delays word of a chair that's still free, and never loses it.

## Who may see and do what
- **A visitor** can sign in or create an account, and sees nothing else.
- **An employee** sees their own lessons, and how many chairs are free in the sessions that would keep those in order. They're never told who is away or who took their seat. Until a teacher puts them in a group, they see no sessions at all.
- **A teacher** enters groups and sessions, invites employees and puts them in groups, and sees every session's list. They can do for any employee whatever that employee can.
- **An admin** is a teacher who also gives out roles.

## Other rules
- Every date and time is Quebec's (Eastern time), wherever the reader is.
- A group's schedule shows the year of each session that's outside Quebec's present year.
- A lesson may start at the very minute that the previous one ends.
- An employee sees their choices before they give up their seat. Taking a chair frees their old one in the same step, and if the chair has gone, they keep the old one.
- A choice *shuts out* another lesson of their group's if they have no seat in that lesson, some session of it that hasn't started keeps their lessons in order now, and none would once they took the chair. Any group's session counts, their own too, full or not. Such a choice names each of those lessons, and taking it asks them, or a teacher who acts for them, to confirm. A press from a screen that didn't name them all is refused.
- While a colleague has someone's seat, their own group's session is among their choices, marked as such, or among those that would fit if it's full. While their own seat is free it isn't, and they take that back.
- A borrowed chair in one's own group isn't called a makeup, even after a change of group. The timetable shows a regular lesson, and the teacher's list has them as attending, with whose seat they're in, and neither as away nor as a makeup. In all else it's held as a makeup is. If their own seat comes free again, they stay where they are, and it's free for others.
- Of several free seats, a makeup takes one whose holder has the lesson elsewhere, and otherwise the one that was freed first.
- Taking a seat back cancels that lesson's makeup, and is refused if it would put another makeup out of order. Canceling a makeup doesn't take the seat back.
- A teacher can end an employee's makeup, but not one in the teacher's own seat, whether by canceling it, taking back the employee's own seat, booking them another chair or marking them absent. Another teacher can. Canceling the session, or taking that employee out of their group, still ends it.
- Someone who didn't come and hadn't said so can make the lesson up once a teacher marks them absent. That can be undone for the seat's own holder, even one who has since left the group, but not for a visitor. Nobody is marked absent or present before the session starts.
- Sessions are entered for the future, start and end on one day, and are numbered from 1 to 999. A group has one session for each lesson. Different groups' sessions may overlap.
- A session can't be moved or postponed once it has started, or if that would put someone's lessons out of order. Nor can one be added where it would be out of order with a member's coming makeup. The refusal names them.
- Canceling a session erases its list, even if it's in the past. Makeups in it are canceled, and those that its members have elsewhere stay.
- Changing someone's group cancels their coming seats and makeups, and so does disabling their account or withdrawing their invitation. A colleague who has one of their seats keeps it. Past lists don't change.
- A lesson can be made up only while the employee's own group has a session for it.
- Someone who joins a group late may make up a lesson that it has already had, if another group's session fits.
- A group can be deleted only when it has no members and no sessions.
- Employees are told on their first screen, and by mail, when a teacher changes their group, their sessions or their seat. Someone whose account is disabled gets no mail, and sees the notice if it's enabled again.
- When a chair comes free in a session that was full, whatever freed it, everyone who has no seat for that lesson and could use it gets a mail, at most once an hour for each session. That includes their own group's session, and their own seat once a colleague leaves it, but not the person who freed the chair. The chair isn't held for them.
- A mail that the hourly limit holds back is sent once the hour is up, even after a restart, if they then still have no seat for that lesson and could take a chair in that session. Otherwise it's dropped. One is sent however many were held back, and the next hour counts from it.

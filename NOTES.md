# Notes

## Open questions
- **Should a lesson that someone has no seat in limit their makeups?** Today the previous and next lessons are the nearest ones that they have a seat in. So someone can give up lesson 1 on the 9th and make up lesson 2 on the 8th, after which they can never have lesson 1. The alternative is to refuse a makeup while the lesson before it has no seat and could still be had, which would hold up someone who is away for two lessons until a chair comes free for the first.
- **May a teacher take back a seat that came free because they canceled its session, or took the colleague in it out of their group?** Today they can, since a lone teacher has to be able to do both. So a teacher who takes lessons can get round rule 2 by doing one and then undoing it, though the colleague is told. The alternatives are to require a second teacher for those changes, or to give teachers no seats.
- **Should a chair that comes free again within the hour be announced later?** Today it isn't. So if one chair is announced and taken, and another comes free half an hour later, those still waiting get no mail, though their screen promises one. The alternative is to mail them when the hour is up, if it's still free.
- **May someone whose seat was taken use another free chair in their own group's session?** The brief says that a lesson is made up with another group, so today they can't.
- **May someone repeat a lesson?** Today nobody has two seats for one lesson. Someone who moves to a group that's behind skips the lessons that they've had, and their seat in those is free for others.

## Rules that always hold
1. A makeup falls after the employee's previous lesson and before their next one. Those are the sessions that they actually attend, which may be makeups too.
2. Once a colleague has taken a released seat, its regular holder can't take it back, even from a screen that still shows it free, and even if the holder is a teacher, apart from the open question above. They can once the colleague has left it.
3. No two people have the same seat, and nobody has two seats for one lesson.
4. A makeup uses a seat that someone in another group has freed, in a session of the same lesson. It never adds a chair to the room: a session gains one only for a member of its group, and a person's own seat is in their own group.
5. A group's own lessons are in order.
6. Only the employee or a teacher changes where that employee sits.
7. Once a session has started, only a teacher can correct its list.
8. Only a teacher changes groups, sessions and who is in which group.
9. A member starts out in their seat, unless they have that lesson elsewhere, or have already started a lesson that it would be out of order with.

## Who may see and do what
- **A visitor** can sign in or create an account, and sees nothing else.
- **An employee** sees their own lessons, and how many chairs are free in the sessions that would keep those in order. They're never told who is away or who took their seat. Until a teacher puts them in a group, they see no sessions at all.
- **A teacher** enters groups and sessions, invites employees and puts them in groups, and sees every session's list. They can do for any employee whatever that employee can.
- **An admin** is a teacher who also gives out roles.

## Other rules
- Every date and time is Quebec's (Eastern time), wherever the reader is.
- A lesson may start at the very minute that the previous one ends.
- An employee sees their choices before they give up their seat. Taking a chair frees their old one in the same step, and if the chair has gone, they keep the old one.
- Of several free seats, a makeup takes one whose holder has the lesson elsewhere, and otherwise the one that was freed first.
- Taking a seat back cancels that lesson's makeup, and is refused if it would put another makeup out of order. Canceling a makeup doesn't take the seat back.
- A teacher can end an employee's makeup, but not one in the teacher's own seat, whether by canceling it, taking back the employee's own seat, booking them another chair or marking them absent. Another teacher can. Canceling the session, or taking that employee out of their group, still ends it.
- Someone who didn't come and hadn't said so can make the lesson up once a teacher marks them absent. That can be undone for the seat's own holder, even one who has since left the group, but not for a visitor. Nobody is marked absent or present before the session starts.
- Sessions are entered for the future, start and end on one day, and are numbered from 1 to 999. A group has one session for each lesson. Different groups' sessions may overlap.
- A session can't be moved or postponed once it has started, or if that would put someone's lessons out of order. Nor can one be added where it would be out of order with a member's coming makeup. The refusal names them.
- Canceling a session erases its list, even if it's in the past. Makeups in it are canceled, and those that its members have elsewhere stay.
- Changing someone's group cancels their coming seats and makeups, and so does disabling their account or withdrawing their invitation. A colleague who has one of their seats keeps it. Past lists don't change.
- A lesson can be made up only while the employee's own group has a session for it.
- Someone who joins a group late may make up a lesson that it has already had, if another group's session fits.
- A group can be deleted only when it has no members and no sessions.
- Employees are told on their first screen, and by mail, when a teacher changes their group, their sessions or their seat. Someone whose account is disabled gets no mail, and sees the notice if it's enabled again.
- When a chair comes free in a session that was full, whatever freed it, everyone who has no seat for that lesson and could use it gets a mail, at most once an hour for each session. The chair isn't held for them.

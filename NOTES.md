# Notes

## Open questions
- **May someone whose seat was taken use another free chair in their own group's session?** The brief says that a lesson is made up with another group, so today they can't.
- **What is "the previous lesson" of someone who missed that one too?** Today it's the nearest earlier lesson that they have a seat in, and the same goes for the next one. A lesson that they have no seat in sets no limit.
- **May someone repeat a lesson?** Today nobody has two seats for one lesson. Someone who moves to a group that's behind skips the lessons that they've had, and their seat in those is free for others.

## Rules that always hold
1. A makeup falls after the employee's previous lesson and before their next one. Those are the sessions that they actually attend, which may be makeups too.
2. Once a colleague has taken a released seat, its regular holder can't take it back, even from a screen that still shows it free, and even if the holder is a teacher.
3. No two people have the same seat, and nobody has two seats for one lesson.
4. A makeup uses a seat that someone in another group has freed, in a session of the same lesson. It never adds a chair to the room.
5. A group's own lessons are in order.
6. Only the employee or a teacher changes where that employee sits.
7. Once a session has started, only a teacher can correct its list.
8. Only a teacher changes groups, sessions and who is in which group.

## Who may see and do what
- **A visitor** can sign in or create an account, and sees nothing else.
- **An employee** sees their own lessons, and how many chairs are free in the sessions that would keep those in order. They never learn who is away or who took their seat. Until a teacher puts them in a group, they see no sessions at all.
- **A teacher** enters groups and sessions, invites employees and puts them in groups, and sees every session's list. They can do for any employee whatever that employee can.
- **An admin** is a teacher who also gives out roles.

## Other rules
- Every date and time is Quebec's (Eastern time), wherever the reader is.

# Rattrapage

A seat exchange for a workplace French program. Several groups follow the same numbered lessons on different days. An employee who has to miss a session gives up their seat, and takes one that someone in another group has freed, after their previous lesson and before their next. If their seat is taken and they can come after all, they may have another free one in their own group. For a vacation, they give up every seat on those days in one step, and can come back in one too. The teacher enters the sessions and groups, and gets each session's actual list. For a holiday or a snowstorm, the teacher closes those days, and every group's lessons slide past them.

    ADMIN_EMAIL=you@example.com ADMIN_PASSWORD=choose-a-password stet run --watch

Open http://127.0.0.1:8081 and sign in with those. Add groups and their sessions under Groups. Under People, invite employees, or let them create their own accounts, and give each a group. Close days under Schedule, and postpone one session from its own page. Enter someone's vacation on their lessons, under People. `stet run` prints the mail that it would send. It needs Node 22.15 or later, as the tests do. An admin is a teacher who also gives out roles, and can demote or disable any other admin.

NOTES.md has the rules in full.

## Limits
- Lessons are numbered from 1 to 999.
- A closure lasts at most 90 days, counting both ends. Removing it moves nothing back.

When lessons slide past the end of a group's schedule, their new dates come from its last week, by rule 16 in NOTES.md. That isn't always what the teacher meant, so read the dates in the preview:
- A one-off day in that last week repeats too.
- Canceling sessions doesn't forget the slots that were lost among them. Say that a group is entered on Mondays by mistake, and skips a holiday on March 29. The teacher cancels those sessions, and enters Tuesdays up to March 30. Postponing the last lesson then puts it on Monday, April 5.
- A closed day that the teacher stepped over by hand, between two runs of new sessions, doesn't count as a lost slot.
- Slots that were lost before the release that began to remember them may not count.

## What's proved, and what's tested
`stet prove` shows these for every change that the server can make, taking Stet's store and sign-in on trust. Each is checked as the server runs, too.
- Everyone's lessons stay in order, even when a session moves or they change group. Each lesson that they're booked in is over by the time that a later one starts. A lesson that they aren't booked in sets no limit. A group's own lessons stay in order too.
- Everyone who is booked has a seat, and no two people have the same one.
- Nobody is given a seat that someone is booked in, and only that person or a teacher can free it.
- A teacher can get a colleague out of the teacher's own seat only by canceling the session, changing the colleague's group, or moving sessions. A move does so only if it puts that lesson out of order, or the session had started and is to be held again.
- Borrowing a seat adds no chair to the room. Someone can borrow one in their own group only while a colleague has theirs, though they may stay in it afterward.
- Someone is put in a seat of their own only in their own group, or in a session that has started and already had that seat. That a change of group takes them off their coming lists is only tested.
- A session gains a chair only for a member of its group, before it starts. The chair remains that member's own seat until the session is canceled or they leave the group, even while it's given up or a colleague has it.
- A new seat is left free for others only if its holder has that lesson elsewhere, or has started a lesson that it would be out of order with. That every member gets a seat is only tested.
- Only a teacher adds seats, changes groups, sessions, closures or who is in a group, or changes who is booked in a session that has started.
- No session is on a closed day, and none moves once its day is over.

It also shows these of the functions that do a request's work:
- A teacher's list, alone or in the week, has everyone who is booked in that session, once and by their own name, and nobody else. The same goes for its list of who is away. Its order, what it says beside each name, and its counts of makeups and free chairs are only tested.
- For any of their group's lessons that they haven't started, an employee can give up their seat, take it back while it's free, or take a free chair in another session. The session has to be still to come, and keep their lessons in order. The chair may be in their own group, if a colleague has their seat. None of those changes another booking.
- Every choice in a timetable is a chair that the employee can book. That none is left out, the number of free chairs, and which lessons it shuts out are only tested.
- Once the server accepts "I'm away", the person is on the list of no session on those days that has yet to start, and no other booking has changed.
- "I can come after all" takes no lesson away, and only puts that person in their own group's sessions on those days that have yet to start. That it puts back every lesson that the rules allow, and what it says of the others, are only tested.
- The server's reply to either button has each lesson whose booking changed and no other, with the group that they left and the one that they joined.
- A closure or a postponement loses no session, moves none earlier, and takes nobody off a list of their present group. It takes someone off another group's list only if that lesson is then out of order with one that they keep, or its session had started and is to be held again. Which slot each lesson takes, which of two clashing makeups is kept, and how a list catches up with changes of group are only tested.
- A preview names each makeup that its moves would cancel, and just those of their sessions that have already started. That the teacher confirmed those same moves, makeups and started sessions is checked on every call, and not proved.

All of those share these gaps:
- **The page is only tested,** as are notices and mail.
- **The calendar is only tested.** That's which day a session falls on in Quebec, whether that day is over, and the dates and times in a reply.
- **Reading a request is only tested.** That's checking who is asking, what they saw and what they were warned of, and passing on the days that they entered. So it isn't proved that a vacation reaches no further than those days.
- The proofs don't show that a list or a timetable is sent at all, that a vacation, a closure or a postponement is accepted, or that a call never panics.
- They follow the rows from an empty server. Rows that another release saved are only checked when the server starts, and only for their order, their seats and closed days.

Two rules are checked on every change, and not proved: only a teacher sets someone else's name, and only its reader dismisses a notice.

The rest is only tested, by `stet test --scripts`:
- Random histories run on the real server, as employees and as teachers, and each answer, list, choice and warning is compared with a plain model, as is who gets mail and when. Busy ones show that the hourly limit delays word of a free chair, and doesn't lose it. Stormy ones close days and postpone lessons, often after a session has started, and compare each preview, and the dates and makeups in each notice. Those with vacations compare each reply, with a model that tries every set of lessons that could be put back. The histories cover which of a teacher's changes are accepted, that those leave everyone else's bookings alone, which free seat is lent, and that a leaver's chair goes. They don't disable accounts.
- Pairs of scenes that differ in one secret show that no reply tells an employee who is away or who took their seat, or tells someone with no group when a session is, even if they guess right. They don't compare mail.
- Groups with random weekdays go through random closures and postponements, and have to meet on each of those days that wasn't called off.
- Under random outages, restarts and power cuts, each person's mails are compared with their notices, in order. A crash can have a mail sent twice in a row, with one Message-ID.
- Each button whose work can be undone is pressed again after a press that was saved and never answered, and has to do its work or say that it didn't.
- Examples cover races for a seat or with a closure, a vacation's lost reply, a held mail across a restart, a press from a screen with no warning yet or an old preview, a closure's limits, Quebec's clock, the wording of notices and mail, and all that the page shows.

## Reading the code
- src/state.stet has the saved data. In src/state/, rules.stet and validity.stet have the rules, rights.stet says what has to be granted, access.stet says who may see what, and the other files change the rows.
- src/sliding.stet works out the slots, the preview and the messages for a closure or a postponement. src/state/rescheduling.stet makes the moves, and judges the makeups.
- src/vacations.stet has the two buttons for a vacation and their reply, and src/state/time_away.stet changes the seats.
- src/outbox.stet sends each person's mail about lessons, one at a time.
- The other files in src/ export what the screens in site/src/ call. share/ is for both.
- src/school.tests has the small program that most tests start from. src/histories.tests draws the random histories, and src/model.tests is their model.

The page uses Stet's look, data tables, dialogs, menus, toasts, avatars and icons. A group is picked from a select and not a combobox, since there are only a few. The week is a calendar of cards and not a data table, since it has no rows to sort. Closures, a preview's started sessions and canceled makeups, and the lessons that a vacation changed are plain lists, since each is a line of text.

## Putting it online
Stet's pages are experimental, and `stet doc KNOWN.pages` lists their known bugs.

For a hosting service, run `stet release --verify --target x86_64-linux-gnu` and then `stet deploy docker`, which adds a Dockerfile and out/backup. Ship everything in out/, and give it these settings. `stet doc DEPLOY BACKUPS` has the rest.
- HOST=0.0.0.0 serves other machines, and PORT is 8080 by default. HOSTS lists the names that people call it by, separated by commas, such as notes.example.com or a router's nas.lan or nas.fritz.box. The server refuses any other, apart from an address or a local name such as localhost.
- STET_BEHIND_PROXY=https says that a proxy in front of it handles TLS. With no proxy, as on a local network, set it to `none`. Passwords and cookies then travel unencrypted.
- DATA is the folder that it saves in, which has to be on a disk that lasts. After the first start, set DATA_THERE=1, so that it won't start empty if that disk is missing. Back it up with `out/backup --from FOLDER --to NEW_FOLDER`, and never with cp.
- ADMIN_EMAIL and ADMIN_PASSWORD add an admin. Use an address that's yours, since its mail can reset the password. If no admin can sign in, a new address adds another.
- SMTP is the mail relay's HOST:PORT, and SMTP_LOGIN is user:password@HOST if it needs a login. MAIL_FROM is the sender's address, and SITE_URL is where a mail's links lead. Nobody can join or be invited without mail, so to try a built server, set SMTP=log, which prints it.

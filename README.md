# Rattrapage

Rattrapage is a web app for a workplace French program. It lets an employee who has to miss a lesson make it up with another group, before the next lesson builds on it.

Several groups follow the same numbered lessons on different days. Each meeting is a *session*, and every member of the group has a seat in it. An employee who can't come gives up their seat, and takes a chair that someone in another group has freed for the same lesson. That is a *makeup*. The app offers only the makeups that keep their lessons in order, and it gives the teacher the list of who is really coming to each session.

## Try it
You need Stet, and Node 22.15 or later. Start the server from this folder:

    ADMIN_EMAIL=you@example.com ADMIN_PASSWORD=choose-a-password stet run

The first build may take a few minutes. Once it prints `ready`, open http://127.0.0.1:8080, and sign in with that address and password. You are now a teacher, and the server is empty. These steps book a makeup for Ann:

1. Under **Groups**, type `Oak` and press **Add group**. Press **Add sessions**. Enter `2` as the last lesson, tomorrow as the first date, and 12:00 and 13:00 as the times. Press **Add to the schedule**. Oak now has lesson 1 tomorrow, and lesson 2 a week later.
2. Add the group `Elm` in the same way, but have it start the day after tomorrow.
3. Under **People**, press **Invite someone**, enter `Ann` and `ann@example.com`, and press **Invite**. In her row, press **Choose a group** and pick Oak.
4. Invite `Bo` at `bo@example.com`, and put him in Elm.
5. Bo can't come to lesson 1. Click his name, press **Can't make it** beside lesson 1, and press **Give up my seat**.
6. Ann can't come tomorrow either. Under **People**, click her name, and press **Can't make it** beside lesson 1. Elm's session is offered, since it has Bo's chair and comes before her lesson 2. Press **Take a chair**.
7. Under **Groups**, open Elm and then **Lesson 1**. This is the teacher's list. It has Ann as a makeup, "In Bo's seat, from Oak", and it has Bo as away.

In steps 5 and 6 you acted for Bo and Ann. Employees usually sign in and press the same buttons themselves. No mail is really sent here, so to sign in as Ann, open the link in her invitation, which the server has printed.

## What else it does
- **Employees can join by themselves.** They create an account on the first screen, and a teacher then gives them a group.
- **A seat can be taken back** for as long as nobody else has it.
- **A vacation takes one step.** Under "Away for a vacation?", an employee gives up every seat on some days, or says that they can come after all.
- **Lessons slide past a holiday or a snowstorm.** The teacher closes days under **Schedule**, or postpones one session from its own page, and sees a preview before anything moves.
- **People are kept informed.** They get mail when a teacher changes their lessons, and when a chair that they need comes free.
- **An admin is a teacher who also gives out roles.** The account that you started with is one. Any admin can demote or disable another.

NOTES.md has the rules in full.

## Limits
- Lessons are numbered from 1 to 999.
- A closure lasts at most 90 days, counting both ends. Removing it moves nothing back.

When lessons slide past the end of a group's schedule, their new dates come from its last week, by rule 16 in NOTES.md. That isn't always what the teacher meant, so read the dates in the preview:
- A one-off day in that last week repeats too.
- Canceling sessions doesn't forget the slots that were lost among them. Say that a group is entered on Mondays by mistake, and skips a holiday on March 29. The teacher cancels those sessions, and enters Tuesdays up to March 30. Postponing the last lesson then puts it on Monday, April 5.
- A closed day that the teacher stepped over by hand, between two runs of new sessions, doesn't count as a lost slot.
- Slots that were lost before the release that began to remember them may not count.

## What is proved
A proof covers every case, where a test tries only some. `stet prove` checks these proofs, and takes Stet's own storage and sign-in on trust.

No request of any kind can break the following rules. The server also checks them before it saves a change.
- **Lessons stay in order.** Each lesson that someone is booked in is over by the time that a later one starts, even when a session moves or they change group. A lesson that they aren't booked in sets no limit. Each group's own lessons stay in order too.
- **Nobody is double-booked.** Everyone who is booked has a seat, and no two people have the same one.
- **A taken seat is safe.** Nobody is given a seat that someone is booked in, and only that person or a teacher can free it. If the seat is the teacher's own, they can get a colleague out of it only by canceling the session, changing the colleague's group, or moving sessions so that the lesson is out of order or is held again.
- **The room never has extra chairs.** A session gains a chair only for a member of its group, before it starts. Borrowing a seat adds none. Someone can borrow one in their own group only if a colleague has theirs at the time.
- **A member's seat is theirs.** It remains theirs until the session is canceled or they leave the group, even while it's given up or a colleague has it. Nobody is put in a seat of their own with another group, unless that session has started and already had that seat.
- **Nobody starts out away for no reason.** A new seat is left free for others only if its holder has that lesson elsewhere, or has started a lesson that it would be out of order with.
- **Only a teacher changes the program.** That covers adding seats, changing groups, sessions, closures or who is in a group, and correcting the list of a session that has started.
- **Closed days stay empty,** and no session moves once its day is over.

These are proved of the code that does each job:
- **The teacher's list is accurate.** It has everyone who is booked in that session, once and by their own name, and nobody else. So does its list of who is away, and so do the lists in the week.
- **An employee gets what they're entitled to.** For any of their group's lessons that they haven't started, they can give up their seat, take it back while it's free, or take a free chair in another session. That session has to be still to come, and keep their lessons in order. It may be their own group's if a colleague has their seat. None of this changes another booking.
- **Every chair that's offered can be booked.**
- **"I'm away" leaves nothing behind.** Once it's accepted, the person is on the list of no session on those days that has yet to start, and no other booking has changed.
- **"I can come after all" takes no lesson away.** It only puts that person in their own group's sessions on those days that have yet to start.
- **The reply to either button is true.** It names each lesson whose booking changed and no other, with the group that they left and the one that they joined.
- **A closure or a postponement loses no session,** moves none earlier, and takes nobody off a list of their present group. It takes someone off another group's list only if that lesson is then out of order with one that they keep, or is to be held again.
- **A preview gives fair warning.** It names each makeup that its moves would cancel, and just those of their sessions that have already started.

The proofs don't show that a list or a timetable is sent at all, that a vacation, a closure or a postponement is accepted, or that a call never crashes. They also assume that the server started empty. Data that another release saved is only checked when the server starts, and only for its order, its seats and closed days.

## What is only checked or tested
Three things aren't proved, but the server checks them every time. Only a teacher sets someone else's name. Only its reader dismisses a notice. A closure or a postponement goes ahead only if its moves, canceled makeups and started sessions are those that the teacher confirmed.

Everything else is only tested, by `stet test --scripts`. In particular:
- The page, notices and mail are only tested.
- So is the calendar, which says what day a session falls on in Quebec, whether that day is over, and what dates and times a reply has.
- So is reading a request, which means checking who is asking, what they saw and what they were warned of, and passing on the days that they entered. It therefore isn't proved that a vacation reaches no further than those days.
- It's only tested that every member gets a seat, and that a change of group takes them off their coming lists.
- On the teacher's list, the order of the names, the words beside them and the counts of makeups and free chairs are only tested.
- It's only tested that an employee is offered every chair that they could book, with the right number of free chairs and the right warning of lessons that it would cost them.
- It's only tested that "I can come after all" puts back every lesson that the rules allow, and gives the right reasons for the others.
- When lessons slide, it's only tested which slot each one takes, which of two clashing makeups is kept, and how a list catches up with changes of group.

The tests do this in several ways:
- They play random histories on the real server, as employees and as teachers. Each answer, list, choice, warning, preview and mail is compared with a slow, plain model of the rules. Some histories are busy mornings, some are stormy weeks and some have vacations, but none disables an account.
- They play a scene twice with one secret changed. That shows that no reply tells an employee who is away or who took their seat, or tells someone with no group when a session is. Mail isn't compared in this way.
- They put groups through random closures and postponements, and check that each still meets on all its weekdays.
- They cut the power, restart the server and break the mail relay, and check that each person's mail comes in order. After a crash, a mail may be sent twice in a row, with one Message-ID.
- They lose the reply to each button whose work can be undone, and check that the next press does its work or says that it didn't.
- They go through examples of races for a seat, presses from old screens, the limits, Quebec's clock, the wording of mail and all that the page shows. The steps under "Try it" are one of those.

## Reading the code
The server is in src/, the page is in site/, and both use share/. While you edit, `stet run --watch` serves the page at http://127.0.0.1:8081 and rebuilds it as you go.
- src/state.stet has the saved data, and the files in src/state/ change it. Among them, rules.stet has the rules that every change must pass, and access.stet says who may see what. The proofs' terms are in validity.stet, transitions.stet and rights.stet.
- src/seat_changes.stet has the steps behind each button for one seat, and src/vacations.stet has the two buttons for a vacation.
- For a closure or a postponement, src/sliding.stet works out the moves, with the repeats from src/weekly.stet. src/previews.stet shows and confirms them, src/state/rescheduling.stet makes them, and src/slide_notices.stet tells people.
- src/outbox.stet sends each person's mail about lessons, one at a time.
- src/routes.stet lists the files whose queries and mutations the page calls.
- Most tests start from the small program in src/school.tests. The random histories are in src/histories.tests and src/histories/, and their model is src/model.tests.

The page uses Stet's look, data tables, dialogs, menus, toasts, avatars and icons. A group is picked from a select and not a combobox, since there are only a few. The week is a calendar of cards and not a data table, since it has no rows to sort. Closures, a preview's started sessions and canceled makeups, and the lessons that a vacation changed are plain lists, since each is a line of text.

## Putting it online
Stet's pages are experimental, and `stet doc KNOWN.pages` lists their known bugs.

For a hosting service, run `stet release --verify --target x86_64-linux-gnu` and then `stet deploy docker`, which adds a Dockerfile and out/backup. Ship everything in out/, and give it these settings. `stet doc DEPLOY BACKUPS` has the rest.
- HOST=0.0.0.0 serves other machines, and PORT is 8080 by default. HOSTS lists the names that people call it by, separated by commas, such as notes.example.com or a router's nas.lan or nas.fritz.box. The server refuses any other, apart from an address or a local name such as localhost.
- STET_BEHIND_PROXY=https says that a proxy in front of it handles TLS. With no proxy, as on a local network, set it to `none`. Passwords and cookies then travel unencrypted.
- DATA is the folder that it saves in, which has to be on a disk that lasts. After the first start, set DATA_THERE=1, so that it won't start empty if that disk is missing. Back it up with `out/backup --from FOLDER --to NEW_FOLDER`, and never with cp.
- ADMIN_EMAIL and ADMIN_PASSWORD add an admin. Use an address that's yours, since its mail can reset the password. If no admin can sign in, a new address adds another.
- SMTP is the mail relay's HOST:PORT, and SMTP_LOGIN is user:password@HOST if it needs a login. MAIL_FROM is the sender's address, and SITE_URL is where a mail's links lead. Nobody can join or be invited without mail, so to try a built server, set SMTP=log, which prints it.

# Reviews

Bugs 1, 2 and 4 below have been fixed, and bug 3 is now a rule in NOTES.md. Of the questions for the owner, those about a lesson that has already been held and a group's pace have been acted on. The rest stay as they're described.

## January 8, 2027, after "Away for a vacation"
One bug gives a wrong answer, though only after a rare network fault. Two are small. None is in the server's rules about seats or order.

The inputs below use the schedule in src/school.tests, early on March 1.

### Bugs
**1. After an unanswered press, the screen can report a vacation that wasn't entered.**
- *Input.* Ann presses "I'm away" for March 8 to 15. It's saved, but the replies are lost until the page says "This may or may not have been saved" (in a scene, `tab.set_network(:lost_reply(100))`, `wait(2m)`, `:ok` and `wait(1m)`). In that tab she presses "I can come after all" twice, since the first press is held back, and gets both seats again. Later she presses "I'm away" for the same days. It happens even 20 hours later.
- *Right answer.* She comes off both lists, or is told that nothing changed. Those are the ticket's two "must hold" lines, and rules 13 and 14 in NOTES.md.
- *What it did.* The screen says "2 lessons changed", "Gave up lesson 2" and "Gave up lesson 3". She's still on both lists, and no chair is free. A note says "That was the same as your earlier try, so it's been saved only once", which reads as success. Only "Coming up", below the report, shows the truth. One more press works.
- *The other button does it too.* Ann is away, and her "I can come after all" goes unanswered in the same way. She goes away again from another device, and Bo takes her seat in lesson 2. When she presses "I can come after all" in the first tab, it says "Back in lesson 2" and "Back in lesson 3". She has neither seat, and Bo is in the first.
- "Give up my seat" also does nothing after the same steps, with the same note. It didn't happen after a single lost reply, five minutes offline, a restart or a reload.

**2. Someone whom a teacher enters as away can still be mailed about the chair that they've just left.**
- *Input.* Ann gives up lesson 2. Bo gives up his, so she's mailed. A minute later he takes it back and gives it up again, and Ann takes it. The teacher then enters her as away from March 8 to 15. Wait an hour.
- *Right answer.* She gets one mail. NOTES.md says that she "isn't also mailed that the chairs they've just left are free, even borrowed ones". Its rule for held mail could be read the other way, so the two need to agree.
- *What it did.* It sent a second one: "You can make up lesson 2 with Elm on Wed, Mar 10."

**3. A teacher who is taken out of their group never sees the notice.**
- *Input.* Tess is a teacher who takes lessons with Elm. The admin sets her group to none, and she opens the first screen.
- *Right answer.* It shows "You're no longer in a group. Any makeups that you had booked are canceled." NOTES.md has a change of group told on the first screen as well as by mail.
- *What it did.* It saved the notice, and sent her straight on to the week, which shows no notices.

### For the owner to decide
Each of these follows NOTES.md or the ticket, and could hurt someone.
- **Should coming back warn of a lesson that it costs?** Al missed lesson 1, and has lesson 2 with Elm on March 10, so he can still take a free chair in Fir's lesson 1 on the 9th. On the 4th he can come on the 8th after all. The reply has only lesson 2, and lesson 1 turns to "Missed". His chair with Elm is now anyone's, so he may not be able to undo it. NOTES.md asks this only about a borrowed chair, and here the seat is his own.
- **Should a preview say that a session has already been held?** At 18:00 on March 1, the teacher closes March 1 and 2. Oak's lesson 1 ended at 13:00, and is listed as moving to the 8th like any other. Confirming it has Oak repeat that lesson, and puts its later ones back a week. Removing the closure doesn't undo that.
- **Should a vacation be remembered?** Ann is away on March 8, and Oak's lesson 1 is postponed. She's then on the list for the 8th, and has no seat on the 15th, when she's back. She's told of the new date, but the teacher isn't told that she won't come. While away from March 8 to 21, she's also mailed about a chair on the 10th.

### Tried, and found right
- **On the built server:** a visitor's calls and a colleague's, a repeated request, someone else's request key, and inviting an address that has an account. In 40 races between a holder who came back and two colleagues, just one got the seat, and each was told right.
- **Mail:** addresses that the relay refuses didn't hold up the rest. A mail that was waiting for the relay when the server was killed went once, after the restart, with its accents.
- **In Chromium:** a half-typed last day, a double click, and accents and HTML in a group's name.
- **In scenes:** taking back a taken seat from an old screen, a makeup after the next lesson, a lost reply that names 400 lessons, and coming back after a change of group or a postponement.
- **Size:** with 450 people in 45 groups of 999 lessons, the longest vacation took about 1 s, a timetable or a closure about 2 s, and "Still to be made up" 7 s once five people had given up every lesson. With 200 people and 100 lessons, nothing took over 0.6 s. A timetable was the same after the server was killed.
- **Dates:** the years 1 and 9999 caused no panic. A session that's postponed to the evening of December 31, 9999 shows the wrong time, which no real user would meet.

## January 8, 2027, a second look
This one looked where the first didn't: the order of mail, accounts, two teachers at once, upgrades, damaged data and phones. It found one more bug, which takes a mail outage. The first three weren't tried again, and no code has changed since. The schedule is the same as above.

### Bugs
**4. After the mail relay has been down, someone's newest mail can give them the wrong date.**
- *Input.* The relay is down for 20 minutes (in a scene, `set_peer("smtp", :down)`, `wait(20m)` and `:ok`). As that begins, the teacher moves Oak's lesson 2 to March 11. Five minutes after the relay is back, they move it to March 9.
- *Right answer.* Ann's last mail says March 9, or she can tell which of the two is out of date. NOTES.md has her told by mail when a teacher changes her sessions, and someone who goes by that mail mustn't miss the lesson.
- *What it did.* She got "Lesson 2 with Oak is now on Tue, Mar 9", and nearly three minutes later, "Lesson 2 with Oak is now on Thu, Mar 11". Nothing follows to correct it, and the teacher isn't told.
- *Other changes do it too.* During an hour's outage, the teacher enters Ann as away on March 8, and then puts her back. In six of eight tries, with 1 to 34 minutes between the presses, her last mail was "The teacher has taken you off the list for lesson 2", while she was on it.
- *On the built server,* a 70-second outage was enough to swap the mails of two postponements. They have the same subject, and the older one has the later Date header, so an inbox shows it as the newest. The notices on the first screen were in the right order. So was the mail to 60 people through a relay that was slow but never failed.

### For the owner to decide
None of these breaks NOTES.md or a ticket, and each could hurt someone.
- **Should a holiday in a group's last week halve its pace?** Pine has nine lessons, on Mondays and Thursdays from March 1 to 29. The teacher closes March 29, and then March 8 to 21. Lessons 5 to 9 are then on Thursdays alone, and end on April 29. With the same two closures entered the other way round, Pine keeps its Mondays and ends on April 15. That's the rule of repeating the last seven days, and the preview has the dates, but nothing points out that a weekday has gone.
- **Should a teacher be able to tell two people with one name apart?** Anyone may join under any name, and a stranger joined as "Ann". On a phone, People shows no addresses, so the two rows differ only in their group, and wouldn't differ at all before either had one. Putting the wrong one in a group lets a stranger see its dates and rooms, and take chairs.
- **Should "Withdraw invitation" ask first?** Dee is in Oak and on its lists, but her invitation has expired. Her menu has no way to send it again, and one press on "Withdraw invitation" takes her off every coming list. Disabling her or changing her group would have asked. Invited afresh and put in Fir, she's a new person, and is booked for lessons that she's already had. Inviting the same address again without withdrawing is the way that keeps her.
- **Should "Add sessions" say when a colleague has just added one?** Two teachers both mean to add Oak's lesson 4. When the first saves, the second's open form turns to lesson 5 on March 29 with no warning, and their press adds that.

### Tried, and found right
- **Accounts:** a teacher can't invite over or withdraw an invited admin, withdraw an account that's in use, or raise their own role. In 30 races between two admins who demoted each other, one was always left. Someone whose invitation has expired and who tries to join is told what to do. ADMIN_EMAIL doesn't promote an employee who has that address.
- **Two people at once:** postponing or editing a session that a colleague has just postponed, and a chair or a makeup that changes while its question is open. Each was stopped, with a reason. A screen that was left open changed when its session started.
- **Faults during a postponement:** with a lost reply, a full or failing disk, or a power cut just after, it was made once or not at all, and the page never said otherwise.
- **Saved data:** the first release's data kept every list under this one, and its waiting mail went. A journal that was cut short, and a second server on the same folder, were both refused. One change of group made under the old release was missed by a closure on that same day, so the visitor kept his makeup, was told its new date, and stayed in order.
- **Text:** `</script>` in a name on a screen that the server draws, a line with just a dot in a mailed group name, invisible names, and addresses with accents, an apostrophe or capitals.
- **Vacations:** a press that was refused, or that changed nothing, didn't stop that person's next mail about a free chair.
- **In Chromium:** five screens at a phone's width with a long group name, a list in its print layout, and 1,500 random steps by a teacher and two employees.
- **Not tried:** backing up and restoring as README.md says, since `stet deploy docker` needs a tool that this copy of Stet lacks.

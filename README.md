# Rattrapage

A seat exchange for a workplace French program. Several groups follow the same numbered lessons on different days. An employee who has to miss a session gives up their seat, and takes one that someone in another group has freed, after their previous lesson and before their next. The teacher enters the sessions and groups, and gets each session's actual list.

    ADMIN_EMAIL=you@example.com ADMIN_PASSWORD=choose-a-password stet run --watch

Open http://127.0.0.1:8081 and sign in with those. Add groups and their sessions under Groups. Under People, invite employees, or let them create their own accounts, and give each a group. `stet run` prints the mail that it would send. It needs Node 22.15 or later, as the tests do. Any admin can demote or disable another.

NOTES.md has the rules, and who may do what.

## What's proved, and what's tested
`stet prove` shows these for every change that the server can make, taking Stet's store on trust:
- Everyone's lessons stay in order. Each one that they're booked in ends before any later one starts, or just as it does, even when a session moves or they change group.
- Nobody is given a seat that someone already has, and only its occupant or a teacher can free it. So an employee can't take back a seat that a colleague has taken.
- A makeup uses a seat that another group's session of that lesson already had.
- Only a teacher adds seats, changes groups, sessions or who is in a group, or changes the list of a session that has started.

These are checked on every change, and not proved: no two people have one seat, everyone who is booked has a seat, and a group's own lessons are in order.

The rest is only tested, by `stet test --scripts`. That includes that every makeup which fits is offered and can be booked, that a teacher can't cancel a makeup in their own seat, that an employee isn't told who is away, Quebec's clock, the mail, and all that the page shows.

## Reading the code
- src/state.stet has the saved data. In src/state/, rules.stet has the rules, access.stet says who may see what, and the other files change the rows.
- The other files in src/ export what the screens in site/src/ call. share/ is for both.
- src/school.tests has the small program that most tests start from.

The page uses Stet's look, data tables, dialogs, menus, toasts, avatars and icons. A group is picked from a select and not a combobox, since there are only a few. The week is a calendar of cards and not a data table, since it has no rows to sort.

## Putting it online
Stet's pages are experimental, and `stet doc KNOWN.pages` lists their known bugs.

For a hosting service, run `stet release --verify --target x86_64-linux-gnu` and then `stet deploy docker`, which adds a Dockerfile and out/backup. Ship everything in out/, and give it these settings. `stet doc DEPLOY BACKUPS` has the rest.
- HOST=0.0.0.0 serves other machines, and PORT is 8080 by default. HOSTS lists the names that people call it by, separated by commas, such as notes.example.com or a router's nas.lan or nas.fritz.box. The server refuses any other, apart from an address or a local name such as localhost.
- STET_BEHIND_PROXY=https says that a proxy in front of it handles TLS. With no proxy, as on a local network, set it to `none`. Passwords and cookies then travel unencrypted.
- DATA is the folder that it saves in, which has to be on a disk that lasts. After the first start, set DATA_THERE=1, so that it won't start empty if that disk is missing. Back it up with `out/backup --from FOLDER --to NEW_FOLDER`, and never with cp.
- ADMIN_EMAIL and ADMIN_PASSWORD add an admin. Use an address that's yours, since its mail can reset the password. If no admin can sign in, a new address adds another.
- SMTP is the mail relay's HOST:PORT, and SMTP_LOGIN is user:password@HOST if it needs a login. MAIL_FROM is the sender's address, and SITE_URL is where a mail's links lead. Nobody can join or be invited without mail, so to try a built server, set SMTP=log, which prints it.

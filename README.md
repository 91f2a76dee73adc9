# Permission to Cross

A hiking club's walks over the invented Skelder Fells, approved stretch by stretch by the people whose land they cross.

- **A leader** strings stretches together on a map, and sees when the group will reach each one. Before saving a change or a detour, they see which approvals it would reopen. At the trailhead they get a column of big gates, and can try a late start.
- **A landholder** sees only their own stretches. They decline, or approve with hours, a largest party and a gate note.
- **The walks secretary** releases a walk once everyone has agreed, which brings its leader the gate notes.

Each is mailed when it's their turn. NOTES.md has the rules, and the questions that the brief left open.

## Starting it
    ADMIN_EMAIL=you@example.com ADMIN_PASSWORD=… stet run --watch

Open http://127.0.0.1:8081 and sign in with those, as the secretary. Invite the landholders under People, and give them their land under Holdings. One person may hold several holdings. `stet run` prints the mail in place of sending it. It needs Node 22.15 or later, and also starts with no settings, though then there's no secretary.

Anyone can join and ask for a walk, with a code that's mailed to their address. To allow only invited people, change share/joining.stet. Secretaries are trusted: they say who holds the land, so they could name themselves, and they can demote or disable each other.

## What's proved
`stet prove --thorough` proves these for every mutation, by the rules in src/state.stet, which are also checked on every save:
- Only a stretch's landholder gives permission for it, or writes its gate note. Only a secretary names landholders.
- While a stretch stays on the route and its terms are kept, nobody but its landholder can end its approval.
- Only a secretary releases a walk, and no release survives a change of plan.
- Only its leader changes a plan, and landholders are asked about that plan's timetable. The walking times in the timetable are only tested.
- A walk that's canceled, or whose day is over, never changes. Working out the club's date is only tested.

It proves these of the functions that decide them. That the exports call those functions, and pass on their answers, is tested.
- A walk's status is "Cleared" only if it's released, and every stretch has an approval whose terms cover the group.
- On a stretch that stays on the route, a change of plan reopens an approval exactly when the day, the hours or the party is outside its terms.
- An answer is accepted only if the request that its landholder saw is the one that's saved.
- Only its leader or a secretary can open a walk, and only its landholder can open a request. What goes in their lists is only tested.
- Only two functions can read a gate note. One gives it to its writer, and the other to the leader of a released walk.

## What's only tested
`stet test --thorough --scripts` tests the rest: the timetable, detours, lists, mail and all that the page shows, along with outdated screens, races, lost replies and restarts. src/access.tests plays scenes twice, to check that no reply gives away an unreleased gate note, the rest of a route or a neighbor's answer.

The trailhead screen needs a signal to open, and to hear of changes.

## The code
- share/ has what the server and the page both use: the terrain, the timetable (plan.stet), what a change does to an answer (permission.stet) and detours.
- src/ is the server. Start at walk.stet, state.stet and access.stet.
- site/ is the page, which starts in site/src/app.stet. It uses Stet's look, data table, zoomable frame, tabs, dialog, toasts and icons. It leaves out the range slider, since hours are typed to the minute; extra/sortable, since a route's order is fixed by where its stretches meet; and the combobox, since a club's few names fit a plain select.

After changing a saved type, run `stet accept` and commit what it writes.

## Putting it online
Stet's pages are experimental.

For a hosting service, run `stet release --verify --target x86_64-linux-gnu` and then `stet deploy docker`, which adds a Dockerfile and out/backup. Ship everything in out/, and give it these settings. `stet doc DEPLOY BACKUPS` has the rest.
- HOST=0.0.0.0 serves other machines, and PORT is 8080 by default. HOSTS lists the names that people call it by, separated by commas, such as walks.example.com or a router's nas.lan or nas.fritz.box. The server refuses any other, apart from an address or a local name such as localhost.
- STET_BEHIND_PROXY=https says that a proxy in front of it handles TLS. With no proxy, as on a local network, set it to `none`. Passwords and cookies then travel unencrypted.
- DATA is the folder that it saves in, which has to be on a disk that lasts. After the first start, set DATA_THERE=1, so that it won't start empty if that disk is missing. Back it up with `out/backup --from FOLDER --to NEW_FOLDER`, and never with cp.
- ADMIN_EMAIL and ADMIN_PASSWORD add the first walks secretary. Use an address that's yours, since its mail can reset the password. If no secretary can sign in, a new address adds another.
- SMTP is the mail relay's HOST:PORT, and SMTP_LOGIN is user:password@HOST if it needs a login. MAIL_FROM is the sender's address, and SITE_URL is where a mail's links lead.

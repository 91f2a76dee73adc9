# Permission to Cross

A hike over private hill country needs a yes from every farmer along the way. This web app collects those permissions for a club that walks the invented Skelder Fells.

- **A leader** strings stretches of trail together on a map, and gives a day, a start and a party size. They can change or cancel their walk, and see beforehand which approvals a change would reopen. At the trailhead they get a column of big gates, and can try a late start. Any member can lead, and can see every stretch's closures and standing hours and party, and the days for which they themselves were declined.
- **A landholder** is a member whom the secretary has named for a holding. For their own stretches, they see who leads, when the group comes, its size and whether it's going ahead. They decline, or approve with hours, a largest party and a gate note, and may change their answer. They can also give those once, as a stretch's *standing terms*, or close it for some days.
- **The walks secretary** sees every walk, but no gate notes. Once everyone has agreed, they release the walk, which makes it *cleared* and brings its leader the gate notes. They can also take a release back, cancel a walk, name landholders and manage accounts.

One person can be several of these. Each is mailed when it's their turn. In case there's no signal at the trailhead, the mail that says "Cleared" carries a *gate sheet*, with each gate's times and hours.

A visitor can only sign in or reset a password, since everyone after the first secretary needs an invitation. Secretaries are trusted: they say who holds the land, so they could name themselves, and they can demote or disable each other.

## From an empty folder to a cleared walk
You need Stet, and Node 22.15 or later. Clone this repository into an empty folder, and run this there. The first build takes a minute or two.

    ADMIN_EMAIL=sue@example.com ADMIN_PASSWORD=over-the-fells stet run

That makes the first secretary's account, and saves everything in data/. In this example Sue also leads the walk, and Gil is the farmer.

1. Open http://127.0.0.1:8080, and sign in as `sue@example.com` with `over-the-fells`.
2. Under **People**, enter the name `Gil` and the email `gil@example.com`, and press **Invite**.
3. Find the invitation's link in the terminal, where `stet run` prints each mail in place of sending it. Your link will end in a different code.

       mail: not sent, to "gil@example.com": "You're invited"
       mail:   "http://127.0.0.1:8080/reset#4cc8f14127cf22a38240fc1edac33b0n"

4. Open that link in a private window, so that Sue stays signed in. Set the password `mind-the-bull`, press **Sign in with it**, and sign in as `gil@example.com`.
5. As Sue, go to **Holdings**, choose Gil for Low Garth Farm, and press **Save** beside it.
6. Under **My walks**, press **Plan a walk**. Name it `Riverside`, add **Water Meadows**, and press **Ask the landholders**.
7. As Gil, go to **My land**, open the request for Water Meadows, and press **Approve on these terms**.
8. As Sue, open Riverside from the **Release desk**, and press **Release the walk**.

The walk now says "Cleared", and its gate sheet is in the terminal. **At the trailhead** shows its gate.

## Limits
- A leader can have up to 20 walks ahead, and has 60 asks a day. A new walk uses one, and so does a change that adds a stretch. Canceling gives none back. Once those are used, both are refused.
- What someone does as a leader sends any one landholder or secretary at most 60 mails in the club's day. After that it's still saved and listed, but that person isn't mailed for it.
- A leader's mail about a walk reaches the relay with the latest news last. The order after the relay is beyond us.
- On both nights that the clocks change, a walk that ends before 01:00 counts its last start, and all time to spare, only up to 00:59.
- The trailhead screen needs a signal to open, and to hear of changes. That includes its turning to "Too late to set off", which goes by the server's clock and takes about two seconds. If it loses the signal, it stops saying "Cleared", which can take about 40 seconds.

## Known faults
- A no-break space counts as a gate note, so the leader is mailed about a note that they can't see.
- If a leader's unsaved draft meets a route that they saved from another device, the planner may show a route that doesn't join up, which the server then refuses.
- The release desk's search misses "13 March", although it finds "Mar" and "2027-03-13".

## What's proved
`stet prove --thorough` proves the following for every input. The numbers are those of the rules in NOTES.md. An *active* walk is one that isn't canceled or past.

**A walk is cleared only with everyone's permission.** It opens as "Cleared" only if a secretary has released it, every stretch has an approval that covers the group, and none is closed that day (1, 2, 6, 15). Any change of plan reopens the release. An answer, a release, taking one back and canceling are all refused from an out-of-date screen, and an answer or a release that the rules allow is accepted from a fresh one (7).

**Nobody can act for someone else.** Only a stretch's landholder answers for it, writes its gate note, sets its standing terms, closes it or lifts a closure (3). They're asked about the plan's real times and party (4), and their hours and party are saved as given. Only its leader changes a plan (10), only they or a secretary cancel it, and only a secretary names landholders (12). A canceled or past walk never changes (11).

**Standing terms keep to what was set.** They approve only within their own hours and party, never after an answer by hand, and never for a leader and day that were declined (16, 17). Disabling a landholder removes them. A change of hands ends a holding's terms, closures and refusals, and its answers and notes on active walks, and leaves other holdings alone (14).

**Secrets are kept.** A walk opens just for its leader or a secretary. A landholder can open or list only requests for their own land, and one that they open reveals nothing of the walk's name, the rest of its route or the neighbors' answers, beyond its own times and whether it's going ahead (8). No walk, request, terms or list that someone is sent depends on a gate note, unless they wrote it or lead its cleared walk (9). The code that writes mail can't read a note (13), and writes a gate sheet only for a cleared walk's leader (18).

**Plans and limits are worked out rightly.** The timetable follows from the start, the walking times and the rests. A change reopens exactly the approvals that it breaks and that standing terms don't give again, and is refused unless the leader agreed to just those (5). The last start is the latest that keeps every permission, and a cleared walk is too late just when that has passed on its day. A detour adds no stretch that it's told to avoid. Each of a leader's asks is counted, and so is each mail that their planning or canceling sends someone. Neither gets past a count of 60 (19). A mail that's found to be overtaken by newer news isn't sent (20).

The rules about what may be saved are also checked on every save. That an approval covers its group, and that a released walk has every approval, are conditions on the types `Crossing` and `Walk`, which are checked as it runs wherever the compiler can't prove them.

## What's only tested
The proofs say nothing of what the page shows, how long a reply takes, who is due a mail, or when and in what order mail arrives. They trust Stet's store and its sign-in. They cover what this build saves, and not what an older release left behind, such as an answer that outlived a change of hands, or a request that doesn't say whether it was answered by hand. Gate notes are proved secret query by query, so a new query needs its own proof.

`stet test --thorough --scripts` plays the real server and page, with races, lost replies, mail outages and restarts, and compares them with a plain model of the rules. It's the only check on invitations, on the warnings before a closure or a change of hands, and on these:

- **Plans.** Plans and limits are proved of the functions that decide them, and it's only tested that the server and the page call those with the right values. It's also only tested that a fair plan or change is accepted, that a detour joins up and gives the right time, and that no walk is out while the clocks change.
- **Answers.** Terms that fit make an approval and not an offer, and an answer leaves its landholder's other stretches alone. A gate note is saved as typed, apart from the spaces around a standing one, replaces an older one, and reaches the leader on release.
- **Land.** A fair closure or set of standing terms is accepted. A closure keeps to its limits and closes no other days, and lifting one ends it and no other. A change of hands leaves a walk released if it no longer crosses that land. An older release's refusals are copied at the first start.
- **Lists.** Nothing is missing from a list, and a landholder's list reveals nothing of the rest of a walk.
- **Mail.** A gate sheet has the walk's real times, hours and last start, and learns no more of a note than whether it's empty. The counts of mail add up over a day and across restarts. A leader's latest news comes last, which also depends on Stet's queue sending one at a time.
- **Helpers.** The proofs share some small helpers with the code: the club's date and time, the nights that the clocks change, a stretch's walking time and far end, finding a stretch's answer, terms and closures, and who holds land or is a secretary.

The tests have gaps of their own. The race tests reach only a dozen orders each at most. The first test in src/access.tests prints "not tested" for requests/one, standing/own, closures/walks_at_stake and walks/locked_out, and for some arguments of planning/* and closures/add. That's because its two users can't hold the same stretch, a route can only start at a trailhead, and one reply has no text of a user's, so scenes written by hand try those instead. Two of the scenes about standing notes each name one mutation that they found no arguments for, which the others try.

## The code
NOTES.md has the rules, and AGENTS.md says what to keep in mind when you change the code. `stet run --watch` rebuilds after each edit, and serves the app on port 8081.

- share/ has what the server and the page both use: the terrain, the timetable (plan.stet), standing terms and closures (posting.stet), what those and a change do to an answer (permission.stet) and detours.
- src/ is the server. Start at walk.stet, state.stet and access.stet. audiences.stet says who gets which mail, and src/scenes/ has the helpers that the tests share.
- site/ is the page, which starts in site/src/app.stet. It uses Stet's look, data table, zoomable frame, tabs, dialog, toasts and icons. It leaves out the range slider, since hours are typed to the minute; extra/sortable, since a route's order is fixed by where its stretches meet; and the combobox, since a club's few names fit a plain select.

After changing a saved type, run `stet accept` and commit what it writes.

## Putting it online
Stet's pages are experimental.

For a hosting service, run `stet release --verify --target x86_64-linux-gnu` and then `stet deploy docker`, which adds a Dockerfile and out/backup. Ship everything in out/, and give it these settings. `stet doc DEPLOY BACKUPS` has the rest.
- HOST=0.0.0.0 serves other machines, and PORT is 8080 by default. HOSTS lists the names that people call it by, separated by commas, such as walks.example.com or a router's nas.lan or nas.fritz.box. The server refuses any other, apart from an address or a local name such as localhost.
- STET_BEHIND_PROXY=https says that a proxy in front of it handles TLS. With no proxy, as on a local network, set it to `none`. Passwords and cookies then travel unencrypted.
- DATA is the folder that it saves in, which has to be on a disk that lasts. After the first start, set DATA_THERE=1, so that it won't start empty if that disk is missing. Back it up with `out/backup --from FOLDER --to NEW_FOLDER`, and never with cp.
- ADMIN_EMAIL and ADMIN_PASSWORD add the first walks secretary. Use an address that's yours, since its mail can reset the password. If no secretary can sign in, a new address adds another.
- SMTP is the mail relay's HOST:PORT, and SMTP_LOGIN is user:password@HOST if it needs a login. MAIL_FROM is the sender's address, and SITE_URL is where a mail's links lead.

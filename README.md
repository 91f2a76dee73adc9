# Permission to Cross

A hiking club's walks over the invented Skelder Fells, approved stretch by stretch by the people whose land they cross.

- **A leader** strings stretches together on a map, and sees when the group will reach each one. Before saving a change or a detour, they see which approvals it would reopen, which stretches are closed, and which would be approved at once. At the trailhead they get a column of big gates, can try a late start, and are warned once it's too late to set off. In case there's no signal there, the mail that says "Cleared" carries a gate sheet, with each gate's times and hours but not its note.
- **A landholder** sees only their own stretches. They decline, or approve with hours, a largest party and a gate note. Under My land they can give those once, as a stretch's standing terms, or close it for some days.
- **The walks secretary** releases a walk once everyone has agreed, which brings its leader the gate notes.

Each is mailed when it's their turn. NOTES.md has the rules.

## Starting it
    ADMIN_EMAIL=you@example.com ADMIN_PASSWORD=… stet run --watch

Those two settings make the first secretary's account, which is the only one that needs no invitation. Open http://127.0.0.1:8081 and sign in with them. Invite the leaders and the landholders under People, and give out the land under Holdings. One person may hold several holdings. `stet run` prints the mail in place of sending it. It needs Node 22.15 or later, and also starts with no settings, though then there's no secretary, and so nobody can get in.

Nobody can join by themselves. Someone who is invited chooses a password by a mailed link, and can then ask for a walk. Secretaries are trusted: they say who holds the land, so they could name themselves, and they can demote or disable each other.

## What's proved
`stet prove --thorough` proves all of this section. The numbers are those of the rules in NOTES.md.

**Of every mutation,** by the rules in src/state.stet, which are also checked on every save:
- Only a stretch's landholder answers it by hand, writes its gate note, sets its standing terms, closes it or lifts a closure (3, 19). A secretary may only remove standing terms, or end closures by a change of hands. Only a secretary names landholders (12), or sets someone else's name.
- Any other new terms on a walk are just the standing hours and party, and are for a stretch that wasn't answered by hand on that walk. Such an answer is remembered, on the route and off it, until a change of hands (17). The only gate note that anyone else's change can bring a walk is the standing note of a stretch that those terms approve (18).
- A request on an open walk is closed just while a closure covers its day, so no walk is cleared over it (16). src/closures.stet proves that this lasts from one change to the next.
- When a holding changes hands, no walk that's still open keeps an answer or a gate note for it, so none that crosses it stays cleared (14). Its standing terms and closures end too (17). Every other holding's answers and notes are left as they were (15). That a walk which no longer crosses it keeps its release is only tested. Answers that an older release let outlive their giver stay until the next change of hands.
- While a stretch stays on the route and in the same hands, nobody but its landholder can end an approval whose terms are kept (5). If the same is asked of it, nobody else can change its answer at all.
- Only a secretary releases a walk, and no release survives a change of plan (6). Nobody else can reopen one, except by changing the plan or withdrawing a permission.
- Only its leader changes a plan (10), and landholders are asked about that plan's timetable (4). Only its leader or a secretary cancels a walk.
- Every change to a walk, apart from its name, gives it a higher revision. So does every change to a request or its gate note, even if the stretch leaves the route and returns (7).
- A walk that's canceled, or whose day is over, never changes, and nor do its gate notes (11).
- Nobody can use up another leader's asks for the day.

**Of the calls that the page makes:**
- An answer is accepted just when it comes from the stretch's landholder, is to the request as it's saved, and is for a stretch on the route of an open walk, on a day when it isn't closed. An approval's hours also have to end after they begin, and the terms that are saved are those that were given (3, 7). That it leaves that landholder's other stretches alone is only tested.
- An approval touches no other stretch's gate note, and a blank note never wipes out an earlier landholder's. That a note is saved as it was typed, and reaches the leader on release, is only tested.
- Standing terms are saved with the hours and party that were given, and a closure closes each of its days and opens no other. Saving terms, closing and lifting each touch only that stretch's request, on open walks. It's then closed if a closure covers it, or else approved if it would be waiting or lapsed, fits the terms and wasn't answered by hand. Any other answer stays, and one that a closure took doesn't return (16, 17). The standing note only goes to a request that standing terms have approved (18). That it does get there, that fair terms and closures are accepted, and the limits on closures, are only tested.
- Disabling someone removes the standing terms on all their land.
- A secretary's release is accepted just when the walk is open, has the revision that they saw, and has every approval. Taking one back and canceling need that revision too (6, 7).
- A walk opens just for its leader or a secretary. It opens as "Cleared" only if it's released, and every stretch has an approval whose terms cover the group (1, 2).
- A walk opens as too late just when it's cleared, it's the walk's day, and setting off in that minute would overstay some permission. The start that's named is the last that wouldn't. That the trailhead's sign follows this is only tested.
- A landholder can only open or list requests for land that they hold now, and a leader's list has only their own walks (8). That nothing is missing from a list is only tested.
- Beyond its own times and whether the walk is going ahead, a request that its landholder opens doesn't depend on the walk's name, the rest of its route or the neighbors' answers (8). For their list, that's only tested.
- A gate note makes no difference to any walk, request, terms or list of them that someone is sent, or is refused, unless they wrote it, or it's on a walk that they lead, which is released and not over (9, 18). src/privacy.stet has a proof for each of those seven queries, for the counts of walks that a change of hands or a closure would cost, and for the list of whom a walk is waiting for. A new query needs its own. That an answer by hand replaces a standing note's text is only tested. Only three functions can read a note at all, and the code that writes mail about walks can't reach them (13). It does ask whether a note is empty, and that it learns no more than that is only tested.

**Of the functions that decide them.** That the mutations and the page call these with the right values is tested.
- On a stretch that stays on the route, a change of plan reopens an approval exactly when the day, the hours or the party is outside its terms, and standing terms don't approve it again (5). Standing terms approve whatever is newly asked, if it fits them and wasn't answered by hand. A new or changed plan is refused if it has a stretch on a closed day. A change is refused unless those approvals, and the release, are just what its leader accepted. That a fair change is accepted is only tested.
- A new walk uses one of its leader's 60 asks for the day, and is refused if there's none left. A change that adds a stretch, or that lapses or gains an approval by standing terms, uses just one, and no other change uses any. With none left, the first kind is refused, and the second mails nobody (21). That the second is still saved, and how much mail a day's asks can cause, are only tested.
- A mail about a walk is just its subject and a link, unless it's written for that walk's leader while the walk is cleared (20). A gate sheet has a line made from each stretch's saved times and permitted hours, and its last start is worked out as the last that overstays no permission. The sheet's wording and order, which mails carry it, and that a mail goes to the address of the person it was written for, are only tested.
- The timetable follows from the start, each stretch's walking time and the rests, and an accepted route uses no stretch twice. That the clocks don't change during a walk is only tested.
- A delay moves the start by just that long, and alters nothing else in the plan.
- The room to be late is the most that keeps the group within every approval's hours.
- A detour adds no stretch that it's told is closed. That the page tells it of the closed and the declined ones, and that a detour joins up, is only tested.

**Where the proofs stop.** They share a few small helpers with the code, which are only tested: the club's date and time, a stretch's walking time and far end, the minute of a time of day, finding a stretch's answer or what's posted on it, whether an older release's request counts as answered by hand, and who holds land or is a secretary. They trust Stet's store and its sign-in, and are about changes that this build makes, and not rows that another release saved. They say nothing of the page, of how long a reply takes, or of who is mailed, beyond what's said above.

## What's checked as it runs
- An approval's terms cover its group, and a released walk has every approval. These are conditions on the types `Crossing` and `Walk`, which the proofs above rest on. They're checked wherever the compiler can't prove them.

## What's only tested
`stet test --thorough --scripts` tests the rest: walking times, detours, lists, invitations, the warnings before a change of hands or a closure, mail and all that the page shows, along with races, lost replies and restarts.
- src/model.tests runs generated answers, standing terms, closures, changes, releases, old screens, changes of hands, crashes and passing days on the real server and on a plain model of the rules, and compares what each person is sent, including every gate sheet and the mail of a change when the asks run out.
- src/access.tests plays scenes twice, to check that no reply gives away a gate note, a standing note, the rest of a route or a neighbor's answer, also after a holding has changed hands.
- src/news.tests checks that a landholder is mailed just when a request becomes theirs to answer, and that one leader can't bury them in mail or requests. Where there are standing terms, it checks the secretary's mail too. That doesn't cover what a leader does as a secretary or a landholder, as the second question in NOTES.md says.
- src/gate_sheet.tests reads back the sheets, including those that were held up or are for the leader's own act.
- src/standing.tests and src/closures.tests play standing terms and closures, by calls and through the page.
- src/holders.tests ends each kind of answer by a change of hands, on the route and off it, and covers those that an older release left behind.
- src/state.tests breaks each rule in src/state.stet on purpose.

The first test in src/access.tests prints "not tested" for requests/one, standing/own and closures/walks_at_stake, and for some arguments of planning/* and closures/add. Its two users can't hold the same stretch, and no route can start at a place that isn't a trailhead. The three scenes below it try every stretch, and src/planning.tests tries each of those places. It says the same of walks/locked_out, whose reply has no text of a user's. That it only answers a walk's leader or a secretary is proved of its helper, and src/walks.tests tries it. Two of the scenes about standing notes each name one mutation that they found no arguments for, which the others try. The race tests reach fewer than ten orders each.

The trailhead screen needs a signal to open, and to hear of changes. That includes its turning to "Too late to set off", which goes by the server's clock and takes about two seconds. If it loses one, it stops saying "Cleared", which can take about 40 seconds on a line that dies with no sign.

## The code
- share/ has what the server and the page both use: the terrain, the timetable (plan.stet), standing terms and closures (posting.stet), what those and a change do to an answer (permission.stet) and detours.
- src/ is the server. Start at walk.stet, state.stet and access.stet.
- site/ is the page, which starts in site/src/app.stet. It uses Stet's look, data table, zoomable frame, tabs, dialog, toasts and icons. It leaves out the range slider, since hours are typed to the minute; extra/sortable, since a route's order is fixed by where its stretches meet; and the combobox, since a club's few names fit a plain select.

After changing a saved type, run `stet accept` and commit what it writes.

## Putting it online
Stet's pages are experimental.

For a hosting service, run `stet release --verify --target x86_64-linux-gnu` and then `stet deploy docker`, which adds a Dockerfile and out/backup. Ship everything in out/, and give it these settings. `stet doc DEPLOY BACKUPS` has the rest.
- HOST=0.0.0.0 serves other machines, and PORT is 8080 by default. HOSTS lists the names that people call it by, separated by commas, such as walks.example.com or a router's nas.lan or nas.fritz.box. The server refuses any other, apart from an address or a local name such as localhost.
- STET_BEHIND_PROXY=https says that a proxy in front of it handles TLS. With no proxy, as on a local network, set it to `none`. Passwords and cookies then travel unencrypted.
- DATA is the folder that it saves in, which has to be on a disk that lasts. After the first start, set DATA_THERE=1, so that it won't start empty if that disk is missing. Back it up with `out/backup --from FOLDER --to NEW_FOLDER`, and never with cp.
- ADMIN_EMAIL and ADMIN_PASSWORD add the first walks secretary. Use an address that's yours, since its mail can reset the password. If no secretary can sign in, a new address adds another.
- SMTP is the mail relay's HOST:PORT, and SMTP_LOGIN is user:password@HOST if it needs a login. MAIL_FROM is the sender's address, and SITE_URL is where a mail's links lead.

# Permission to Cross

A hiking club's walks over the invented Skelder Fells, approved stretch by stretch by the people whose land they cross.

- **A leader** strings stretches together on a map, and sees when the group will reach each one. Before saving a change or a detour, they see which approvals it would reopen, which stretches are closed, and which would be approved at once. At the trailhead they get a column of big gates, can try a late start, and are warned once it's too late to set off. In case there's no signal there, the mail that says "Cleared" carries a gate sheet, with each gate's times and hours but not its note.
- **A landholder** sees only their own stretches. They decline, or approve with hours, a largest party and a gate note. Under My land they can give those once, as a stretch's standing terms, or close it for some days.
- **The walks secretary** releases a walk once everyone has agreed, which brings its leader the gate notes.

Each is mailed when it's their turn. NOTES.md has the rules, and these are the limits:
- A leader can have up to 20 walks ahead, and has 60 asks a day. A new walk uses one, and so does a change that adds a stretch. Canceling gives none back. Once those are used, both are refused.
- What someone does as a leader sends any one landholder or secretary at most 60 mails in the club's day. After that it's still saved and listed, but that person isn't mailed for it.
- A leader's mail about a walk reaches the relay with the latest news last. The order after the relay is beyond us.
- On both nights that the clocks change, a walk that ends before 01:00 counts its last start, and all time to spare, only up to 00:59.

## Who may see and do what
| Person | Sees | Does |
|-|-|-|
| A visitor | Nothing but the sign-in form | Signs in, or sets a password by a mailed link |
| A member | The map, every stretch's closures and standing hours and party, the walks that they lead, and the days for which they were declined | Plans, changes and cancels their own walks |
| A landholder, who is a member that the secretary has named for a holding | For each stretch of their land: who leads, the day, the group's times and size there, their own answer, and whether the walk is going ahead | Approves or declines that stretch, and may change their answer. Sets its standing terms, and closes it |
| The walks secretary | Every walk, but no gate notes | Releases a walk, takes a release back, cancels a walk, names landholders and manages accounts |

Someone who is two of these, such as a landholder who leads a walk, sees and does what each may.

## Starting it
    ADMIN_EMAIL=you@example.com ADMIN_PASSWORD=… stet run --watch

Those two settings make the first secretary's account, which is the only one that needs no invitation. Open http://127.0.0.1:8081 and sign in with them. Invite the leaders and the landholders under People, and give out the land under Holdings. One person may hold several holdings. `stet run` prints the mail in place of sending it. It needs Node 22.15 or later, and also starts with no settings, though then there's no secretary, and so nobody can get in.

Nobody can join by themselves. Someone who is invited chooses a password by a mailed link, and can then ask for a walk. Secretaries are trusted: they say who holds the land, so they could name themselves, and they can demote or disable each other.

## What's proved
`stet prove --thorough` proves the rules below, apart from whatever is called only tested. The numbers are those of the rules in NOTES.md. An *active* walk is one that isn't canceled or past. A *request* is what a walk asks of one stretch, along with its answer.

**Whatever is saved.** These hold for every change, and are also checked on every save (src/state_rules.stet).
- Only a stretch's landholder answers for it by hand, writes its gate note, sets its standing terms, closes it or lifts a closure (3). A secretary can remove standing terms, and can end closures by a change of hands.
- Any permission that wasn't given by hand has just the standing hours and party, and can bring no note but the standing one (9, 16). Once a landholder has answered a walk's stretch by hand, standing terms don't approve it until the land changes hands.
- A refusal is recorded for its stretch, leader and day, and only a change of hands erases it. Until then, standing terms give that leader no new approval there for that day, on any walk (17). Only its landholder records one, apart from those copied from an older release.
- A request on an active walk is closed just while a closure covers its day, so no walk is cleared over a closed stretch (15).
- When a holding changes hands, its standing terms and closures end, and so do its answers and gate notes on active walks. So no walk over it stays cleared (14). Other holdings' answers and notes are left alone (14).
- Otherwise, while a stretch is on the route, only its landholder can end an approval whose terms are kept (5). Nobody else can change its answer without changing what's asked.
- Only a secretary releases a walk, and any change of plan reopens the release (6). Nobody else can reopen it, except by withdrawing a permission.
- Only its leader changes a plan (10), and landholders are asked about that plan's real times and party (4). Only its leader or a secretary cancels a walk.
- Every change to a walk, a request or a gate note makes older screens of it out of date, apart from a new name for the walk (7).
- A walk that's canceled or past never changes, and nor do its gate notes (11).
- Only a secretary names landholders (12), or sets someone else's name. Nobody can use up another leader's asks, or their mail.

**Answering and releasing**
- An answer is accepted just when it's from the stretch's landholder, the request is up to date and on an active walk's route, and the stretch isn't closed that day (3, 7). An approval's hours also have to end after they begin.
- An approval, and standing terms, are saved with the hours and party that were given. An approval touches no other stretch's gate note, and a blank note never wipes out an earlier landholder's.
- A new closure closes each of its days, and reopens none that's closed.
- Saving standing terms, closing and lifting touch only that stretch's requests, on active walks. Each is then closed if a closure covers it. If not, it's approved if it has no answer or a lapsed one, fits the standing terms, was never answered by hand and wasn't declined for that leader and day. Other answers stay, and one that a closure took doesn't return (15, 16, 17).
- A change of hands ends the refusals on that land, and no others.
- Disabling someone removes the standing terms on all their land.
- A release is accepted just when the walk is open, is as the secretary saw it, and has every approval (6, 7). Taking a release back and canceling are also refused from an out-of-date screen.

**What each person is sent**
- A walk opens just for its leader or a secretary. It opens as "Cleared" only if it's released, and every stretch has an approval that covers the group (1, 2).
- A cleared walk opens as too late just when it's the walk's day, and setting off now would overstay a permission, or keep the group out until the clocks change. It then names the last start that wouldn't.
- A landholder can only open or list requests for land that they hold now, and a leader's list has only their own walks (8).
- A request that its landholder opens gives away nothing of the walk's name, the rest of its route or the neighbors' answers, beyond its own times and whether the walk is going ahead (8). For their list, that's only tested.
- A gate note makes no difference to any walk, request, terms or list that someone is sent, unless they wrote it, or it's on a cleared walk that they lead (9). src/privacy.stet proves this query by query, so a new query needs its own proof.
- The code that writes mail about walks can't read a gate note (13). It does ask whether one is empty, and that it learns no more is only tested.
- A gate sheet is written only for the leader of a walk that's cleared at that moment (18). Any other mail about a walk is just a subject and a link. That the sheet prints the walk's real times, hours and last start is only tested.

**Planning.** These are proved of the functions that decide them. That the server and the page call those with the right values is only tested.
- A change of plan reopens a stretch's approval exactly when the day, the hours or the party is outside its terms, and standing terms don't approve it again (5). It's refused unless it reopens just what its leader agreed to.
- Standing terms approve whatever is newly asked, if it fits them, wasn't answered by hand and isn't for a day when its leader was declined there. A new or changed plan is refused if it has a stretch on a closed day.
- A leader has 60 asks a day. A new walk uses one, and so does a change that adds a stretch. No other change does. With none left, new walks and new stretches are refused.
- The timetable follows from the start, each stretch's walking time and the rests. No route uses a stretch twice.
- A late start moves the start by just that long, and alters nothing else. The room to be late is the most that keeps the group within every approval's hours, and off the land before the clocks change.
- A detour adds no stretch that it's told is closed or declined.

**Mail.** These too are proved of the functions that decide them.
- Each mail for a leader's new walk, change of plan or canceling is counted for that leader and its recipient, and is queued only if fewer than 60 have been counted that day (19). Nothing else that's done to a walk is counted or held back by that limit. That the counts add up over a whole day, and across restarts, is only tested.
- A mail isn't sent once it's found to be overtaken. When one has gone to a leader, news of that walk's earlier states is overtaken, and no later news is. That this leaves the latest news last (20) is only tested, since it also depends on Stet's queue sending one at a time.

**Where the proofs stop.** They say nothing of what the page shows, how long a reply takes, who is due a mail, or when and in what order mail arrives. These are only tested too:
- that a fair plan, change, closure or set of standing terms is accepted, and that terms which fit make an approval and not an offer;
- that an answer leaves its landholder's other stretches alone, and that a change of hands leaves a walk released if it no longer crosses that land;
- that a closure closes no other days, that lifting one ends it and no other, and the limits on closures;
- that a gate note is saved as it was typed, replaces an older one and reaches the leader on release;
- that nothing is missing from a list, that a detour joins up and gives the right time, and that no walk is out while the clocks change;
- that the refusals on an older release's walks are copied at the first start;
- the small helpers that the proofs share with the code: the club's date and time, the nights that the clocks change, a stretch's walking time and far end, finding a stretch's answer, terms and closures, and who holds land or is a secretary.

The proofs trust Stet's store and its sign-in. They cover what this build saves, and not what an older release left behind, such as an answer that outlived a change of hands, or a request that doesn't say whether it was answered by hand.

## What's checked as it runs
- An approval's terms cover its group, and a released walk has every approval. These are conditions on the types `Crossing` and `Walk`, which the proofs above rest on. They're checked wherever the compiler can't prove them.

## What's only tested
`stet test --thorough --scripts` tests the rest: walking times, detours, lists, invitations, the warnings before a change of hands or a closure, mail and all that the page shows, along with races, lost replies and restarts.
- src/model.tests runs generated answers, standing terms, closures, changes, releases, old screens, changes of hands, crashes and passing days on the real server and on a plain model of the rules, and compares what each person is sent, including every gate sheet, and the mail of a leader's acts as their limits run out.
- src/access.tests plays scenes twice, to check that no reply gives away a gate note, a standing note, the rest of a route or a neighbor's answer, also after a holding has changed hands.
- src/news.tests checks that a landholder is mailed just when a request becomes theirs to answer, and that the mail and requests come to an end when a leader keeps repeating a pair of moves. Where there are standing terms, it checks the secretary's mail too.
- src/gate_sheet.tests reads back the sheets, including those that were held up or are for the leader's own act.
- src/news_mail.tests draws events with a slow or dead relay and crashes, and checks that a leader's last mail is the one that a sound relay would have brought (20).
- src/standing.tests and src/closures.tests play standing terms and closures, by calls and through the page.
- src/refusals.tests draws two leaders' walks, and checks that standing terms approve just what wasn't declined, as the planner said they would.
- src/mail_limit.tests runs a leader up to the limit on mail, and checks who is still mailed, and for what.
- src/calendar.tests plays both nights that the clocks change, and checks the room to be late against the time zone's own data.
- src/handover.tests ends each kind of answer by a change of hands, on the route and off it, and covers those that an older release left behind.
- src/state.tests breaks each rule in src/state_rules.stet on purpose.

The first test in src/access.tests prints "not tested" for requests/one, standing/own and closures/walks_at_stake, and for some arguments of planning/* and closures/add. Its two users can't hold the same stretch, and no route can start at a place that isn't a trailhead. The three scenes below it try every stretch, and src/planning.tests tries each of those places. It says the same of walks/locked_out, whose reply has no text of a user's. That it only answers a walk's leader or a secretary is proved of its helper, and src/walks.tests tries it. Two of the scenes about standing notes each name one mutation that they found no arguments for, which the others try. The race tests reach only about ten orders each.

The trailhead screen needs a signal to open, and to hear of changes. That includes its turning to "Too late to set off", which goes by the server's clock and takes about two seconds. If it loses one, it stops saying "Cleared", which can take about 40 seconds on a line that dies with no sign.

## The code
- share/ has what the server and the page both use: the terrain, the timetable (plan.stet), standing terms and closures (posting.stet), what those and a change do to an answer (permission.stet) and detours.
- src/ is the server. Start at walk.stet, state.stet and access.stet.
- site/ is the page, which starts in site/src/app.stet. It uses Stet's look, data table, zoomable frame, tabs, dialog, toasts and icons. It leaves out the range slider, since hours are typed to the minute; extra/sortable, since a route's order is fixed by where its stretches meet; and the combobox, since a club's few names fit a plain select.

After changing a saved type, run `stet accept` and commit what it writes.

## Putting it online
Stet's pages are experimental.

For a hosting service, run `stet release --verify --target x86_64-linux-gnu` and then `stet deploy docker`, which adds a Dockerfile and out/backup. Ship everything in out/, and give it these settings. `stet doc DEPLOY BACKUPS` has the rest.
- HOST=0.0.0.0 serves other machines, and PORT is 8080 by default. HOSTS lists the names that people call it by, separated by commas, such as walks.example.com or a router's nas.lan or nas.fritz.box. The server refuses any other, apart from an address or a local name such as localhost.
- STET_BEHIND_PROXY=https says that a proxy in front of it handles TLS. With no proxy, as on a local network, set it to `none`. Passwords and cookies then travel unencrypted.
- DATA is the folder that it saves in, which has to be on a disk that lasts. After the first start, set DATA_THERE=1, so that it won't start empty if that disk is missing. Back it up with `out/backup --from FOLDER --to NEW_FOLDER`, and never with cp.
- ADMIN_EMAIL and ADMIN_PASSWORD add the first walks secretary. Use an address that's yours, since its mail can reset the password. If no secretary can sign in, a new address adds another.
- SMTP is the mail relay's HOST:PORT, and SMTP_LOGIN is user:password@HOST if it needs a login. MAIL_FROM is the sender's address, and SITE_URL is where a mail's links lead.

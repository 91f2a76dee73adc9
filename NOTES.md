# Notes

## Open questions
None.

## Who may see and do what
| Person | Sees | Does |
|-|-|-|
| A visitor | Nothing but the sign-in form | Signs in, or sets a password by a mailed link |
| A member | The map, every stretch's closures and standing hours and party, the walks that they lead, and the days for which they were declined | Plans, changes and cancels their own walks |
| A landholder, who is a member that the secretary has named for a holding | For each stretch of their land: who leads, the day, the group's times and size there, their own answer, and whether the walk is going ahead | Approves or declines that stretch, and may change their answer. Sets its standing terms, and closes it |
| The walks secretary | Every walk, but no gate notes | Releases a walk, takes a release back, cancels a walk, names landholders and manages accounts |

Someone who is two of these, such as a landholder who leads a walk, sees and does what each may.

## Rules that always hold
1. A walk is never cleared while any stretch lacks permission.
2. A permission counts only if it's for the walk's day, the group is on and off the stretch within its hours, and the party is no larger than it allows.
3. Only a stretch's landholder can give permission for it, by hand or by standing terms.
4. A landholder is asked about the times and the party that the plan really has.
5. A change of plan reopens exactly those approvals whose terms it breaks, unless standing terms approve the stretch again at once. The others stand.
6. Only the secretary releases a walk, and any change to its plan reopens the release.
7. An answer to an outdated request is refused, and so is the release of a walk that has changed since the secretary saw it.
8. Of a walk, landholders see only their own stretches.
9. A gate note reaches the leader only while the walk is released, and reaches nobody else but its writer.
10. Only its leader changes a walk's plan.
11. A walk that's canceled, or whose day is over, never changes again.
12. Only the secretary says who answers for a holding.
13. No mail has a gate note in it.
14. When a holding changes hands, no walk stays cleared on its former landholder's permission.
15. A change of hands touches no other holding's answers, and no canceled or past walk.
16. No walk is ever cleared over a stretch on a day when it's closed.
17. Standing terms approve only within the hours and party that the present landholder set, and never overrule their answer by hand.
18. A standing gate note reaches nobody but its writer, and the leader of a released walk that those terms approved.
19. Only a stretch's landholder sets its standing terms, closes it or lifts a closure.
20. A gate sheet goes only to its walk's leader, and has that walk's real times and hours.
21. Acting as a leader, nobody sends one landholder or secretary more than 60 mails a day.
22. A leader's last mail about a walk is never older news than one before it.
23. Until the land changes hands, standing terms never approve a declined stretch for the same leader and day.

## Other rules
- After the first secretary, only someone who is invited gets an account, and the sign-in screen says so. Those who joined by themselves in the past keep theirs.
- Days and times are the club's, in Europe/London, wherever the reader is. Seconds count for nothing.
- A route starts and ends at a trailhead, uses no stretch twice, and is over before midnight. On the two nights that the clocks change, it's over before 01:00 or starts from 02:00.
- On those nights, a walk that ends before 01:00 counts its last start, and all time to spare, only up to 00:59. The hours shown stay the landholder's. If a late start that's being tried would meet the change, the trailhead says so, shows no time to spare and doesn't offer to commit to it.
- Permitted hours include both ends: a group may leave at 12:00 under a permission that runs until 12:00.
- The direction of travel isn't one of the terms.
- Any change of plan reopens the release, even a ten-minute late start that breaks no approval.
- A secretary may release a walk that they lead.
- Renaming a walk isn't a change to its plan, and doesn't outdate what the secretary saw.
- An approval by hand that has lapsed doesn't come back if the leader changes the plan back. Nor does one for a stretch that left the route and returned. The landholder is asked again.
- Terms that don't fit the request are an offer, and not a permission. An offer becomes an approval when the leader changes the plan to fit it, and ends if the day changes.
- A refusal on the route ends when what's asked of that stretch changes, even by a minute. The leader sees its reason at once.
- On a walk's screen, a waiting or lapsed stretch whose landholder's account is disabled says so, and what the secretary can do. The answers that they've already given stand.
- A detour never adds a stretch that's declined on the saved route, or that was declined when it left the route, if the plan is for that same day. The leader can still add a declined one by hand, which asks afresh. That ends the refusal. So does a change of hands, after which a detour may offer the stretch again.
- A detour's button gives the change in the walk's finish, and how much rest would go. It keeps the rests before it, after it and where it rejoins the route. Which detour is offered doesn't depend on the rests.
- If a landholder takes back a permission, the release is reopened. New terms that still fit leave it in place.
- When a holding goes to someone else or to nobody, every answer for its stretches ends with its gate note, on each walk that isn't canceled or past. Those on the route are waiting again, and the release is reopened. Its standing terms and closures end too, and no stretch of it counts as answered by hand or declined any more. Giving it back restores nothing, and naming the same person again changes nothing. Deleting an invitation gives that person's holdings to nobody.
- An answer for a stretch that has left the route ends too. That walk counts as losing an answer and its leader is mailed, but if it no longer crosses the holding, it stays cleared.
- Before a change of hands is saved, the secretary is told how many walks would lose an answer, if any, and can back out. It's refused if that number has changed since.
- Answers that outlived a change of hands under an older release stay until the next one. The present landholder can change them, but can't read their gate notes, which reach the leader until they write another or decline.
- A new walk can't start in the past, and a leader can have up to 20 walks ahead. On its own day, a walk can still be changed after its start has passed.
- A leader has 60 asks a day. A new walk uses one, and so does a change that adds a stretch. Canceling gives none back. Once those are used, both are refused.
- Acting as a leader is asking for a walk, changing its plan or canceling it. Once that has sent someone 60 mails in the club's day, over all the leader's walks, it's still saved and listed, but that person isn't mailed for it, then or later. Others are mailed as usual. A mail counts on the day of the act, even if it's held up.
- What someone does as a secretary or a landholder has no limit on mail, even on their own walk.
- A request stays in its landholder's list for 30 days after its day.
- A walk is cleared, and its gate notes can be read, until midnight on its day.
- From the first minute of that day when setting off would break a permission, the trailhead says "Too late to set off", and names the last start that was allowed. The gates, their notes and the release stay, since the group may be out. "Not cleared" and "Can't check now" come first.
- The trailhead screen needs a signal to open.
- A screen that has lost touch with the server stops saying "Cleared" within a minute, and says that the walk was cleared. It keeps the gates and their notes, which are needed on the hill.
- A change that isn't saved yet stays on the leader's device, until they save it or press "Leave it as it was".
- A change is refused if it would reopen anything other than what the page showed its leader.
- Besides what's said below of standing terms and closures, mail goes to a landholder when a request opens, when they're named or enabled again while one is waiting, and when a group that they permitted stops coming; to the secretaries when a walk is ready, or one of them takes a release back; and to a leader when someone else clears, blocks or cancels their walk, or it stops being cleared. Apart from the mails that carry a gate sheet, none has a route in it, and nobody is mailed about their own act.
- A change of hands sends its new landholder one mail if any request is waiting, and a leader one for each walk that loses an answer.
- A leader is also mailed when a landholder changes the hours, the largest party or the gate note, and the walk stays cleared. Saving the same again sends nothing, and nor does a change to the white space around a note.
- Each person's mail goes to the relay one at a time. A mail to a leader about their walk is dropped if newer news of it has gone to them first, as after an outage. That includes what they get about it as a secretary or a landholder, but not a request to cross their land.

## The gate sheet
- Three mails to a leader carry one, between their first line and their link: the one that says "Cleared", and those for a landholder's change, or a change of hands, that leaves the walk cleared. The leader gets the first two even when the act was their own.
- It has the start, the trailhead, the party and the last start that every permission allows. Then comes a line for each gate, in the route's order, with its times, its holding, its far end and when to be off it. It ends with the finish, and a warning that things may have changed.
- Under a gate's line come "By standing terms", that it has a gate note, and the rest that follows it, where those apply. A rest after the last gate is left out, as it is on the walk's screen.
- A gate note of nothing but white space is saved as none. The sheet still points to such a note if an older release saved it.
- A sheet is written when the mail is sent. So a mail that was held up has the walk as it is by then, and no sheet if that's no longer cleared.

## Standing terms
- A stretch has one set at most: hours, a largest party and a gate note, within an approval's limits.
- Whenever a stretch on an open walk's route would be waiting or lapsed, and its standing terms cover the group, it's approved at once on those terms, for that day, with that note. That includes the requests that are there when the terms are saved.
- They never apply to a walk's stretch that its landholder has answered by hand, even if that answer has since lapsed, ended or left the route.
- Nor do they apply to a stretch on a day for which it has been declined, on any walk of that leader's, even once the refusal has ended or the landholder has relented. The planner says so, and the landholder is asked by hand. Approvals already given stay while their terms are kept. An offer isn't a refusal, and disabling a landholder forgets none.
- A refusal from an older release counts if a walk still showed it at the upgrade, even off its route. So does one on a canceled walk, although the land may have changed hands since, because nothing records that.
- Older releases didn't record an answer that had ended. So a request of theirs that's waiting, and has changed at least twice, counts as answered by hand.
- Such an approval is marked "By standing terms", and its landholder can still answer by hand. It needs a release like any other.
- Changing or removing the terms leaves an approval as it was given, except that a new gate note replaces its note on open walks. A cleared walk's leader is then mailed. Emptying the note counts as a new one, but setting fresh terms with no note doesn't.
- No request is mailed for such an approval. Its landholder gets one mail each time that the walk is released, and the usual one if the group stops coming.
- Disabling a landholder removes their standing terms, and enabling them doesn't bring those back. Their closures stay, and so do the approvals already given.

## Closures
- A closure has a first and a last day, both included, and a reason of up to 300 characters, which may be blank. Its last day can't be past, or before its first. A stretch can have 20 that aren't over. They may overlap, and each can be lifted.
- Saving one makes the stretch "Closed" on every open walk that crosses it on those days, whatever its answer was. Its gate note goes, the release is reopened, and the walk needs a change. Where closures overlap, the reason is that of the one saved last.
- The leader gets one mail for each such walk, even if it was closed already. Lifting a closure sends them none.
- Before a closure is saved, the landholder is told how many walks that is, if any, and can back out. It's refused if that number has changed since.
- A closed request can't be answered. A new walk or a change of plan that would have a stretch on a closed day is refused, naming each such stretch. Renaming and canceling still work.
- Once no closure covers a request, it's waiting again, and standing terms apply. Its earlier answer doesn't return.
- The planner's map marks what's closed on the chosen day. Before a plan or a late start is saved, its leader sees which stretches are closed, and which would be approved at once. Those don't count as lapsing. A closed stretch on the route is offered a detour, and no detour adds one.

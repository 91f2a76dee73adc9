# Notes

## Open questions
None.

## Rules that always hold
README.md and src/state_rules.stet cite these by number. A walk has *ended* once it's canceled or its day is over, and is *active* until then.

1. A walk is never cleared while any stretch lacks permission.
2. A permission counts only if it's for the walk's day, the group is on and off the stretch within its hours, and the party is no larger than it allows.
3. Only a stretch's landholder answers for it, sets its standing terms, closes it or lifts a closure.
4. A landholder is asked about the times and the party that the plan really has.
5. A change of plan reopens exactly those approvals whose terms it breaks, unless standing terms approve the stretch again at once. The others stand.
6. Only the secretary releases a walk. Any change to its plan reopens the release, even one that breaks no approval.
7. An answer to an outdated request is refused, and so is the release of a walk that has changed since the secretary saw it.
8. Of a walk, landholders see only their own stretches.
9. A gate note, by hand or standing, reaches nobody but its writer and the leader of a walk whose approval came with it. It reaches the leader only while that walk is released.
10. Only its leader changes a walk's plan.
11. A walk that has ended never changes again.
12. Only the secretary says who answers for a holding.
13. No mail has a gate note in it.
14. When a holding goes to someone else or to nobody, its standing terms, closures and refusals end. So do its answers and gate notes on every active walk, on the route or off it, and so no walk stays cleared on the former landholder's permission. No other holding's answers are touched.
15. No walk is ever cleared over a stretch on a day when it's closed.
16. Standing terms approve only within the hours and party that the present landholder set. They never apply to a walk's stretch that this landholder has answered by hand, even if that answer has since lapsed, ended or left the route.
17. Until the land changes hands, standing terms never approve a declined stretch for the same leader and day, on any walk.
18. A gate sheet goes only to its walk's leader, and has that walk's real times and hours.
19. Acting as a leader, nobody sends one landholder or secretary more than 60 mails a day.
20. A leader's last mail about a walk is never older news than one before it.

## Other rules

### Plans
- Days and times are the club's, in Europe/London, wherever the reader is. Seconds count for nothing.
- A route starts and ends at a trailhead, uses no stretch twice, and is over before midnight. On the two nights that the clocks change, it's over before 01:00 or starts from 02:00.
- A new walk can't start in the past. On its own day, a walk can still be changed after its start has passed.
- Renaming a walk isn't a change to its plan, and doesn't outdate what the secretary saw.
- Before a plan or a late start is saved, its leader sees which stretches are closed, and which would be approved at once. Those don't count as lapsing. The change is refused if it would reopen anything other than what the page showed.
- A change that isn't saved yet stays on the leader's device, until they save it or press "Leave it as it was".
- A detour adds no stretch that's closed that day, or declined on the saved route. Nor does it add one that was declined for that day when it left the route.
- A detour is chosen by its stretches and its walking time. Its button gives the change in the walk's finish, and how much rest would go. It keeps the rests before it, after it and where it rejoins the route.

### Answers and releases
- Permitted hours include both ends: a group may leave at 12:00 under a permission that runs until 12:00. The direction of travel isn't one of the terms.
- An approval by hand that has lapsed doesn't come back if the leader changes the plan back. Nor does one for a stretch that left the route and returned. The landholder is asked again.
- Terms that don't fit the request are an offer, which is neither a permission nor a refusal. It becomes an approval when the leader changes the plan to fit it, and ends if the day changes.
- The leader sees a refusal's reason at once. The stretch is asked afresh when what's asked of it changes, even by a minute, or when the leader puts it back on the route by hand. Rule 17 still holds then, and after the landholder relents or is disabled, so the planner says that they're asked by hand. Approvals that standing terms had already given stay while their terms are kept.
- A gate note of nothing but white space is saved as none.
- If a landholder takes back a permission, the release is reopened. New terms that still fit leave it in place.
- A secretary may release a walk that they lead.
- A request stays in its landholder's list for 30 days after its day.

### Standing terms
- A stretch has one set at most: hours, a largest party and a gate note, within an approval's limits.
- Whenever a stretch on an active walk's route would be waiting or lapsed, and its standing terms cover the group, it's approved at once on those terms, for that day, with that note. That includes the requests that are there when the terms are saved. Rules 16 and 17 are the exceptions.
- Such an approval is marked "By standing terms", and its landholder can still answer by hand.
- Changing or removing the terms leaves an approval as it was given, except that a new gate note replaces its note on active walks. Emptying the note counts as a new one, but setting fresh terms with no note doesn't.

### Closures
- A closure has a first and a last day, both included, and a reason of up to 300 characters, which may be blank. Its last day can't be past, or before its first. A stretch can have 20 that aren't over. They may overlap, and each can be lifted.
- Saving one makes the stretch "Closed" on every active walk that crosses it on those days, whatever its answer was. Its gate note goes, the release is reopened, and the walk needs a change. Where closures overlap, the reason is that of the one saved last.
- Before a closure is saved, the landholder is told how many walks that is, if any, and can back out. It's refused if that number has changed since.
- A closed request can't be answered. A new walk or a change of plan that would have a stretch on a closed day is refused, naming each such stretch. The planner's map marks what's closed on the chosen day, and a closed stretch on the route is offered a detour.
- Once no closure covers a request, it's waiting again, and standing terms apply. Its earlier answer doesn't return.

### When a landholder goes
- After a change of hands (rule 14), the holding's stretches are waiting again, and count as neither answered by hand nor declined. A walk's release is reopened if its route still crosses the holding, and otherwise stays. Giving the land back restores nothing, and naming the same person again changes nothing. Deleting an invitation gives that person's holdings to nobody.
- Before a change of hands is saved, the secretary is told how many walks would lose an answer, on the route or off it, if any would, and can back out. It's refused if that number has changed since.
- Disabling a landholder removes their standing terms, and enabling them doesn't bring those back. Their closures and answers stay. On a walk's screen, each stretch that awaits their answer says that they can't sign in, and what the secretary can do.

### At the trailhead
- A walk is cleared, and its gate notes can be read, until midnight on its day.
- From the first minute of that day when setting off would break a permission, the trailhead says "Too late to set off", and names the last start that was allowed. The gates, their notes and the release stay, since the group may be out. "Not cleared" and "Can't check now" come first.
- If a late start that's being tried would meet a change of the clocks, the trailhead says so, shows no time to spare and doesn't offer to commit to it.
- Any screen that has lost touch with the server stops saying "Cleared" within a minute, and says that the walk was cleared. It keeps the gates and their notes, which are needed on the hill.

### Who is mailed
| Who | When |
|-|-|
| A landholder | A request becomes theirs to answer. One that standing terms approve at once doesn't count. |
| | They're named for a holding, or enabled again, while any request is waiting there. That's one mail for all of them. |
| | A walk that their standing terms approved is released, each time that it is. |
| | A group that they permitted stops coming. |
| The secretaries | A walk becomes ready for release, or one of them takes a release back. |
| A leader | Their walk is cleared, blocked or canceled, or stops being cleared. |
| | A landholder changes the hours, the largest party or the gate note, and the walk stays cleared. Saving the same again doesn't count, and nor does a change to the white space around a note. |
| | A new closure covers their walk, even if the stretch was closed already. That's their only mail for it, and lifting it sends them none. |
| | A change of hands ends any of their walk's answers, even off the route. That's their only mail for it. |

- Nobody is mailed about their own act, except a leader who releases their own walk, or changes its terms or a gate note while it stays cleared.
- Acting as a leader (rule 19) is asking for a walk, changing its plan or canceling it. The 60 are counted over all the leader's walks, on the day of the act, even if a mail is held up. A mail that's over the limit is never sent. What someone does as a secretary or a landholder has no limit, even on their own walk.
- Each person's mail goes to the relay one at a time. A mail to a leader about their walk is dropped if newer news of it has gone to them first, as after an outage (rule 20). That includes what they get about it as a secretary or a landholder, but not a request to cross their land.

### The gate sheet
- Three mails to a leader carry one, between their first line and their link: the one that says "Cleared", and those for a landholder's change, or a change of hands, that leaves the walk cleared. No other mail has a route in it.
- It has the start, the trailhead, the party and the last start that every permission allows. Then comes a line for each gate, in the route's order, with its times, its holding, its far end and when to be off it. It ends with the finish, and a warning that things may have changed.
- Under a gate's line come "By standing terms", that it has a gate note, and the rest that follows it, where those apply. A rest after the last gate is left out, as it is on the walk's screen.
- A sheet is written when the mail is sent. So a mail that was held up has the walk as it is by then, and no sheet if that's no longer cleared.

### What older releases saved
- An answer that outlived a change of hands stays until the next one. The present landholder can change it, but can't read its gate note, which reaches the leader until they write another or decline.
- A refusal counts for rule 17 if a walk still showed it at the upgrade, even off its route. So does one on a canceled walk, although the land may have changed hands since, because nothing records that.
- An answer that had ended wasn't recorded. So a request that's waiting, and has changed at least twice, counts as answered by hand.
- A gate sheet points to a gate note of nothing but white space, if one was saved.

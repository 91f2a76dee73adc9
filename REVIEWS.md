# Reviews

## 9 January 2027, at 88ea7ba

**Tried.** On the built server, with a mail relay of my own: a slow relay, a kill while a mail was going out, strangers, the longest route (18 stretches, each with a 500-character note), and a whole day's asks. In scenes: a mail outage, a phone that's pocketed and loses its signal, Back with no signal, two devices on one form, a draft over a newer plan, a double press, random steps on the page, odd white space, the night that the clocks change, and the gaps that NOTES.md names. I saw no panic, no lost data, no note or route reaching the wrong person, and no walk that the server called cleared without permission.

The larch round is as in TICKET.md: 13 March, 09:00, 12 walkers at a steady pace from Aldby Green, by Coffin Road, Larch Ride, Charcoal Track and Garth Meadows.

### Bugs, worst first

1. **A leader's last mail can say "Cleared", with a sheet, after a landholder has declined.**
   - Input: the larch round is approved, all for 06:00–22:00. The secretary releases it, and the relay takes 15 seconds to answer that one mail's MAIL FROM. Four seconds after the release, Larch Ride is declined.
   - Right: the last mail to arrive doesn't call the walk cleared. NOTES.md says that a mail that was held up has the walk as it is by then, and no sheet if it's no longer cleared. With no signal, that mail is what the leader goes by.
   - Seen: "Needs a change" arrived at 4 seconds, and "Cleared", with a full sheet, at 15. When Larch Ride's hours were cut to end at 10:15 instead, the sheet with "Set off by 09:04" came first, and the old one with "Set off by 20:04" came last. Both sheets had the usual warning.
   - It also happens the other way round. With the relay down, close Larch Ride on a walk that's cleared by standing terms. After 40 minutes lift the closure, bring the relay back and release the walk. The leader gets "Cleared", and after it "A stretch has been closed, so it needs a change".

2. **An ordinary member can send one landholder 240 mails in a day.**
   - Input: Low Garth Farm's four stretches have standing terms of 06:00–22:00, for up to 15. A leader does this 60 times, with the larch round's day, start, party and pace, from Aldby Green:
     1. Ask for Garth Meadows, Beck Side, Water Meadows, Coffin Road, Peat Road, West Ridge, Grouse Butts, Keeper's Track, Miners' Incline, Wether Trod, Bluebell Bank, Charcoal Track, Intake Wall and Drove Lane.
     2. Change it to Garth Meadows, Bluebell Bank, Drove Lane, Water Meadows, Coffin Road, Peat Road, West Ridge, Grouse Butts and Keeper's Track.
     3. Cut it after Water Meadows, then change it to Water Meadows alone, and then cancel it.
   - Right: one leader can't bury a landholder in mail (rule 21). The ticket calls 100 mails too many, and src/news.tests takes 120 to be the most.
   - Seen: every call was accepted, and the farm's landholder got "A group that you permitted is no longer coming that way" 240 times, without having done anything. It worked again the next day. One who held all the land got 300 mails.

3. **On the night that the clocks go forward, the last start is an hour too late.** Few walks could meet this.
   - Input: 28 March 2027, 00:00, steady, from Aldby Green by Water Meadows, which takes 49 minutes. It's approved for 00:00–02:30, and released.
   - Right: "Set off by 00:41", since 01:00 becomes 02:00 (rule 20).
   - Seen: "Set off by 01:41", a time that doesn't exist. A group that left at 00:55 would be off at 02:44.

4. **A no-break space counts as a gate note.**
   - Input: the larch round is cleared by standing terms. Save a lone U+00A0 as Garth Meadows' standing note. Or, on a cleared walk, approve a stretch by hand twice, on the same terms, with that as its note.
   - Right: no note and no mail. NOTES.md says that a note of nothing but white space is saved as none, and that saving the same again, or changing the white space around a note, sends nothing.
   - Seen: the leader is mailed to look again, each time. With the standing note, the sheet says "Has a gate note" under a gate for which the trailhead screen has none. Adding U+00A0 to the end of a real standing note mails them too.

### For the owner to decide
Each of these was seen, and looks deliberate or could fairly be wanted.

- **A leader isn't told that nobody was mailed.** With their asks used, a leader commits to 09:30 on a cleared larch round, and both of the wood's approvals lapse, one of them given by hand. The walk's screen says "the landholder has been asked again", but no mail goes, then or in the next two days. If the leader cancels, that landholder still hears nothing, and may go on expecting the group.
- **A leader who is also a secretary or a landholder has no limit on mail** (NOTES.md's second question). Releasing their own walk and taking that back 100 times sent 100 mails to each landholder with standing terms. Declining and approving their own stretch 100 times sent the secretary 100.
- **The sheet has no gate notes** (NOTES.md's first question). A leader who has only the mail reaches a padlock knowing that there's a code, but not what it is.
- **A padlock code that was replaced can come back.** Coffin Road is approved by standing terms with the code 4471, and leaves the route. The standing note becomes 9902. The stretch returns at 14:00, outside those terms, and its landholder's form is filled in with 4471. If they just press Approve, that's what the leader gets.
- **A form that was left open keeps the old hours.** A landholder narrows 08:00–11:00 to 09:00–10:00 on another device, with a new note. The open form takes the new note, but still has 08:00–11:00. Its first press is stopped with a warning, and the wider hours stay in it for the next.
- **A walk can be released once it's too late to set off.** At 14:00 on its day, the larch round's leader is mailed "Cleared", with "Set off by 09:19". Unlike the trailhead screen, the mail doesn't say that this has passed.
- **A landholder isn't told when a released walk moves to another day,** if their standing terms approve it again. Their next mail comes with the next release.

## 9 January 2027, a second look, at 2868456

The code is the same as above, so those findings stand, and aren't repeated here.

**Tried.** On the built server: upgrading the data and the waiting mail of three older releases, a journal cut short, two servers on one folder, a missing disk, a new ADMIN_EMAIL, two secretaries demoting each other at once, a relay that turns away one address, and 2,400 walks by 40 leaders, where no call that I timed took over 0.1 seconds. In scenes: detours around rests, drafts that are a week old or meet another route, signing in again under an open screen, a late start whose reply is lost, phones in other time zones, narrow screens and the desk's search. I saw no panic, no lost data, no leak, and no walk cleared without permission. I couldn't try out/backup, since `stet deploy` needs tools that weren't installed.

### Bugs, worst first
All three are small, and are on the page.

1. **A detour can say that it's longer when it makes the walk shorter.**
   - Input: plan a walk for 13 March, 09:30, steady, from Quarry Foot by Miners' Incline, Raven Edge, Grouse Butts and Keeper's Track, with a rest of an hour after Grouse Butts. Keeper's Track is closed that day. Take the detour on offer.
   - Right: the button's figure is the change in the walk's time, as share/detour.tests expects of routes with no rests. Or else the button says that the rest goes.
   - Seen: it says "Go round by Shepherd's Rake, Drove Lane, Lambing Fields and Old Tramway (40 min longer)". Pressing it moves the finish from 13:39 to 13:19, and the hour's rest is gone without a word. Coming by Coffin Road, Peat Road and West Ridge instead, it says "15 min shorter" for a walk that ends 75 minutes sooner.

2. **The planner can show a timetable for a route that doesn't join up.**
   - Input: on the larch round's change screen, remove Garth Meadows, add Beck Side, and close the tab. From another device, change the walk to Lambing Fields and Old Tramway, from Skel Bridge. Open the change screen on the first device again.
   - Right: it shows the draft's route, from Aldby Green, or the saved one.
   - Seen: it starts from Skel Bridge with the draft's stretches, as in "Coffin Road 09:00–09:27, To Aldby Green" and then "Larch Ride 09:27–10:08, To Hanging Stone". After Save and "Keep mine", it's refused with "Coffin Road doesn't start from Skel Bridge." So nothing wrong is saved, but the leader can't keep their route.

3. **The desk's search doesn't find a day as it's shown.**
   - Input: on the release desk, with a row that says "Saturday 13 March 2027", search for "13 March", "March" or "Saturday".
   - Right: that row, as for "Mar" and "2027-03-13".
   - Seen: "No results".

### For the owner to decide
Each of these was seen, and looks deliberate or could fairly be wanted.

- **A leader can get round a refusal by asking again.** The larch round is approved by standing terms, and Larch Ride's landholder then declines by hand. The leader cancels, and asks for the very same walk. It's approved at once, the secretary is told that it's ready, and the landholder isn't mailed until it's released. Rule 17 only protects an answer within one walk.
- **The largest party is for each walk.** Three walks of 12, at the same minute and by one leader, were all approved at once under standing terms for up to 12.
- **One press of Disable erases a landholder's standing terms and their notes.** NOTES.md has that rule, but the People screen neither asks nor mentions it, and Enable doesn't undo it. A change of hands that stops no walk also ends a lambing closure with no question, though that screen does mention it.
- **"No permission would lapse" is all that's said of approvals that leave the route.** On the cleared larch round, that's the message for changing to Water Meadows alone. Changing straight back leaves all four stretches waiting.
- **Trying a late start hides a refusal.** With Larch Ride declined for "Felling all day", +15 min turns its gate into "Waiting. The landholder hasn't answered." The sign still says "Not cleared". Committing ends the refusal, and the question before that says only "No permission would lapse."
- **Nobody is shown that a landholder can't be reached.** When the relay refuses their address with a 550, the walk is just waiting for them, and People has nothing amiss. If their invitation has expired, the leader sees their name and "Waiting", without the warning that a disabled account gets.
- **A late start can be one that has passed.** At 10:00 on the larch round's day, +15 min says "If you start at 09:15, no permission would lapse", and offers to commit to that, under "Too late to set off".
- **A long link in a refusal's reason** makes its landholder's screen scroll sideways on a phone.

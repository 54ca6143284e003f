# Reviews

## 2027-01-09, at e500df0
One small bug was found. Nothing lost data, showed or changed another district's, or got a task wrong.

### What was tried
- **The built server:** a visitor, another district's officer and a coordinator trying to report and acknowledge; a report repeated across a restart; 600 races of two reports for one notice; odd advisories and addresses; another district's cursor for the log; starts with no mail settings, and with a disabled, invited or new ADMIN_EMAIL; and 75 districts with 60 duties and 75,000 log entries, where a start took 0.4 s, a report 5 ms, and the server about 200 MB.
- **The page,** in scenes and in Chromium: ten minutes offline, a restart, a hidden tab, a session that ends under an open form, lost replies with someone else's change in between, 75 districts, a phone, and 2,500 random steps.
- **Mail:** addresses that are put off for hours, or refused slowly.

### Bug
**"Acknowledge" isn't always stopped once after a further notice, if the officer has made a report.** Idukki is at Red with the camps in place, and is lowered to Orange. Ann opens the board, which is waiting. Then either of these happens:
- She sends "Put in place" for the night desk on a slow line that takes 5 s, and meanwhile Idukki goes back to Red.
- Idukki goes back to Red, and 11 minutes later she puts the night desk in place.

Her report is saved without acknowledging, as it should be. She then presses "Acknowledge".
- *The right answer:* that press is stopped. NOTES.md says "If a further notice comes while an officer's board is open, their next press of "Acknowledge" is stopped once, so that they can look." It is stopped if the 11 minutes are 1.
- *What it did:* the first press acknowledged the Red notice, and cleared "Required again: Open the relief camps". That warning was drawn beside the button, so the harm is small.

### For the owner to decide
Each of these was seen, and is as the notes or a ticket have it, but could hurt someone. The worst is first.
1. **Mending a typo tells a district to close its camps at Red.** "Open the releif camps" is in place, so its title is locked. The coordinator retires it and adds "Open the relief camps", which is the only way. Idukki's officers are mailed both "Step up: Open the relief camps" and "Stand down: Close the relief camps", with nothing to say that they're the same camps.
2. **A district that never answers is chased only once, however bad things get.** Idukki goes to Orange, is chased, and goes to Green without acknowledging. Ten days later it goes to Red. It's still the same wait, so three hours on, no coordinator has been mailed. The state board does mark it.
3. **One officer's acknowledgement hides that another was never told.** Cy is mailed to close the camps. Idukki goes back to Red, and that mail to Cy is refused. Once Ann acknowledges, "Mail not sent" goes, though the mail is still unsent. When it does go, it has no "Required again", and the camps are only under "Keep running".
4. **A report can acknowledge a notice that was never on the screen.** On a phone, Ann is scrolled down among her Yellow tasks when Idukki goes to Red. New cards appear, but the notice, the level and the advisory are out of sight. She reports a Yellow duty, on a form that says only "This also acknowledges the notice.", and the district counts as having heard. The opposite case is the open question in NOTES.md.
5. **A missing duty can become a different one with no notice.** "Staff a night desk" is missing at Red, and is retitled "Sound the sirens". Nobody is mailed, and Idukki still shows as acknowledged.
6. **An officer who joins a waiting district isn't mailed how it stands.** Wayanad is at Red with nobody. Ed is invited and joins, which ends "No officer", and his only mail is the invitation.
7. **Bad addresses can hold up others if the relay is slow to refuse them.** With ten that each took 20 s, another district's Red mail was 20 s late. Prompt refusals delayed nothing. NOTES.md says that a bad address holds up nobody else.
8. **The daily limit can refuse real work.** After 50 hold-ups on the camps, the level falls just as they open. "Put in place" is refused until the next day, so they have no wind-down until then.
9. **A late edit or enabling undoes a newer change.** A delayed edit set a Red duty's hours to 48 after they had been changed to 12 and back to 3, and the district's log has none of that. A delayed "Enable" undid a newer "Disable".

## 2027-01-09, at 146901c
This looked where the review above didn't, and found one more small bug. The code is the same, so that review's bug and cases still stand. No report was lost or wrongly accepted, and nothing leaked.

### What was tried
- **Accounts:** links after a second invitation, a withdrawal, a disabling or one use; sessions after a new password or a sign-out; an address in another case; and 3,700 changes of role or posting that raced reports and levels, with no server error.
- **The store:** its file cut short, damaged, missing, full and reached through a link; two servers on one folder; an older copy put back; stores from the builds at 8df66ff and 5c5dcb9, and going back to those; and a clock set back two hours. A file that's cut in half opens without its later changes, and the server's log warns of that.
- **Mail:** 150 mails through a relay that takes three connections (19 s), 75 chases at once, a reset link queued with a notice, a lost reply to an invitation, and a SITE_URL with a path.
- **The coordinator's screens and the report forms,** in Chromium: sorting, searching and ticking; a level, an edit, a retirement and a report that someone else overtakes, and a level and a report after an outage; odd titles and hours; a phone; and 4,500 tasks with the longest Malayalam text and 42 pages open, which had each change within 2 s.
- **Not tried:** the Dockerfile and out/backup, since this copy of the toolchain can't make them, and a relay that needs TLS or a login.

### Bug
**An open "Stand down" form can tell an officer to close the camps at Red, with no warning.** Idukki is at Red with the camps in place, and is lowered to Orange. Ann opens "Stand down" for the camps. While that form is open, either of these happens:
- Idukki goes back to Red, and the form says "Stop: this has become required again." The coordinator then reopens the camps, as that warning suggests.
- Cy reports the camps as stood down, and Idukki goes back to Red.

The camps are now required and missing.
- *The right answer:* the form says that they're required, and doesn't say how to close them. It does that when they're required and in place, and the form for "It isn't running" does when they're missing. SPEC.md has nobody stand down what has become required again.
- *What it did:* the form read "Close the relief camps. See everyone safely home, clean the buildings, and hand back the keys.", and offered "Mark as stood down". In the first case, those words took the warning's place. Ann's first press was told only that something had changed, and her second that the camps are required. Nothing was saved, so the harm is only that she may act on the form.

### For the owner to decide
Each of these was seen, and breaks no rule as the notes have it, but could hurt someone. The worst is first.
1. **A press is stopped once, but what changed may be out of sight.**
   - The coordinator is lowering 14 districts from Yellow to Green when a colleague raises Wayanad to Red, with "Landslide". She's told only that "this has changed". The dialog shows the first four districts by name, all at Yellow, and she'd have to scroll it to find Wayanad. Her second press puts Wayanad at Green, and drops its advisory.
   - Ann has "Put in place" open for the camps when Cy reports them, and the coordinator reopens them with "Gates were locked". Ann is stopped in the same words, and her form shows neither report. Her second press answers the reopening.
2. **A slip of the level can't be undone.** The camps are two hours overdue at Red, and held up by "No buses". The coordinator sets Orange, and Red again 20 s later. They're now due in three hours, and the hold-up is only in the log.
3. **Editing a duty's level winds it down with no preview.** The night desk is running at Yellow, and "Required from" is changed to Red. Saving makes it a wind-down at once. The form says only that its titles are locked, though retiring it, or setting a level, first says what will be wound down.
4. **Putting back an older copy of the data sends its unsent mail at once.** The copy was made while "Idukki: Orange" was unsent, and Idukki then went to Red. On starting from it, both officers were mailed "Close the relief camps" after their Red mail, and so was one who had since been disabled. README.md doesn't say how to restore.
5. **A coordinator who is disabled can get back in by an invitation that she sent.** Meera invites a second address of hers as a coordinator, and is then disabled. That link still works, and gives the whole state. People lists it as invited, so it can be withdrawn.
6. **Sending an invitation again can end its posting.** People has no "Resend", and shows an expired invitation as "Invited". Di is invited to Kollam, and is invited again by name and address. The form starts at "Not posted", doesn't say that she has a posting, and replaces it.
7. **The log can mislead at a handover.** Withdrawing an advisory reads "New advisory at Red". A hold-up on closing the camps reads "Held up: Open the relief camps", just as one on opening them does.

# Reviews

## 2027-01-09, at e500df0
One small bug was found. Nothing lost data, showed or changed another district's, or got a task wrong.

### What was tried
- **The built server:** a visitor, another district's officer and a coordinator trying to report and acknowledge; a report repeated across a restart; 600 races of two reports for one notice; odd advisories and addresses; another district's cursor for the log; starts with no mail settings, and with a disabled, invited or new ADMIN_EMAIL; and 75 districts with 60 duties and 75,000 log entries, where a start took 0.4 s, a report 5 ms, and the server about 200 MB.
- **The page,** in scenes and in Chromium: ten minutes offline, a restart, a hidden tab, a session that ends under an open form, lost replies with someone else's change in between, 75 districts, a phone, and 2,500 random steps.
- **Mail:** addresses that are put off for hours, or refused slowly.

### Bug
**"Acknowledge" isn't always stopped once after a further notice, if the officer has made a report.** Idukki is at Red with the camps in place, and is lowered to Orange. Ann opens the board, which is waiting. Then either of these happens:
- She sends "Put in place" for the night desk on a slow line that takes 5 s, and meanwhile Idukki goes back to Red.
- Idukki goes back to Red, and 11 minutes later she puts the night desk in place.

Her report is saved without acknowledging, as it should be. She then presses "Acknowledge".
- *The right answer:* that press is stopped. NOTES.md says "If a further notice comes while an officer's board is open, their next press of "Acknowledge" is stopped once, so that they can look." It is stopped if the 11 minutes are 1.
- *What it did:* the first press acknowledged the Red notice, and cleared "Required again: Open the relief camps". That warning was drawn beside the button, so the harm is small.

### For the owner to decide
Each of these was seen, and is as the notes or a ticket have it, but could hurt someone. The worst is first.
1. **Mending a typo tells a district to close its camps at Red.** "Open the releif camps" is in place, so its title is locked. The coordinator retires it and adds "Open the relief camps", which is the only way. Idukki's officers are mailed both "Step up: Open the relief camps" and "Stand down: Close the relief camps", with nothing to say that they're the same camps.
2. **A district that never answers is chased only once, however bad things get.** Idukki goes to Orange, is chased, and goes to Green without acknowledging. Ten days later it goes to Red. It's still the same wait, so three hours on, no coordinator has been mailed. The state board does mark it.
3. **One officer's acknowledgement hides that another was never told.** Cy is mailed to close the camps. Idukki goes back to Red, and that mail to Cy is refused. Once Ann acknowledges, "Mail not sent" goes, though the mail is still unsent. When it does go, it has no "Required again", and the camps are only under "Keep running".
4. **A report can acknowledge a notice that was never on the screen.** On a phone, Ann is scrolled down among her Yellow tasks when Idukki goes to Red. New cards appear, but the notice, the level and the advisory are out of sight. She reports a Yellow duty, on a form that says only "This also acknowledges the notice.", and the district counts as having heard. The opposite case is the open question in NOTES.md.
5. **A missing duty can become a different one with no notice.** "Staff a night desk" is missing at Red, and is retitled "Sound the sirens". Nobody is mailed, and Idukki still shows as acknowledged.
6. **An officer who joins a waiting district isn't mailed how it stands.** Wayanad is at Red with nobody. Ed is invited and joins, which ends "No officer", and his only mail is the invitation.
7. **Bad addresses can hold up others if the relay is slow to refuse them.** With ten that each took 20 s, another district's Red mail was 20 s late. Prompt refusals delayed nothing. NOTES.md says that a bad address holds up nobody else.
8. **The daily limit can refuse real work.** After 50 hold-ups on the camps, the level falls just as they open. "Put in place" is refused until the next day, so they have no wind-down until then.
9. **A late edit or enabling undoes a newer change.** A delayed edit set a Red duty's hours to 48 after they had been changed to 12 and back to 3, and the district's log has none of that. A delayed "Enable" undid a newer "Disable".

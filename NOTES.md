# Notes

## Open questions about the spec
None.

## Rules that always hold
What the level asks for:
- A level requires its own duties and those of all lower levels, and no others.
- A district has a task to step up for each required duty that isn't in place, a task to wind down for each measure that's in place and isn't required, and no other tasks.
- So lowering a level never asks anyone to undo a duty that wasn't put in place.
- Changing a level or a duty never changes what's in place. Only a person's report does.
- A measure that's in place keeps the report that put it there.
- A task's clock starts when the task appears, and nobody can move it.
- Every open task is on its district's board, where an officer can do it.
- Nothing tells an officer to wind down a duty that's required in their district.
- No officer stands down a measure that's required, even if it wasn't when their screen was drawn.
- A report, a level, an advisory, a retirement or a restoring never overrides a newer one that its author hasn't seen, even if things have come back to how they looked.
- Whoever is stopped from setting a level or reporting is shown why.
- A measure that an officer has reported stays on its district's board, under the title that it was reported by, until one of that district's officers stands it down or says that it isn't running.
- So its duty and its district can't be deleted. And while a duty is in place in any district, or has an unanswered reopening there, its title and its wind-down title can't change.

Telling a district:
- A district gets a notice just when a coordinator changes its level or its advisory, or does anything that adds or ends one of its tasks or moves a deadline. Adding the district gives none.
- A notice and its mail are saved with the change that gave them. So no crash loses one, and a refused change gives none.
- Once a district has had a notice, it shows as acknowledged only if one of its own officers has acknowledged the latest. Only the latest can be acknowledged, and only once, even if things have come back to how they looked.
- A report acknowledges only for its officer's own district, and only the notice that the board showed when its form was opened. The two are saved together, so a refused report acknowledges nothing. A coordinator's reopening never acknowledges.
- An officer's report never clears the warning about what's required again.
- A mail never asks anyone to wind down what's required when it's sent, and goes only to someone who may see that district then. It never has a note from a card.
- Mail never delays or stops a change, and waiting blocks no report.

Who may do what:
- Only a coordinator defines duties, adds districts, sets levels, invites people and posts officers.
- Only an officer who is posted to a district marks its measures as put in place or stood down, says what's holding up its tasks, or answers its reopenings.
- Only a coordinator reopens a duty. It has to be required and marked as in place, and she has to give a reason.
- A coordinator sees every district. An officer sees their own district and the playbook of duties. An officer with no posting, and a visitor, see neither.
- Every change to a level, an advisory, a hold-up, a reopening or what's in place, and every acknowledgement, has its own entry in the district's log, which says who did what, and when. A hold-up that goes with its task has none. The log is never rewritten.
- An entry always reads the same. It keeps the name that its author had when it was written, and so does a reopening, a measure or a hold-up on a card. Those saved before names were kept show the present name.

## Other rules that a user would notice
- There are four fixed levels: Green, Yellow, Orange and Red. Green is the lowest, so its duties last all season.
- Nobody joins without an invitation. An officer keeps the name that they were invited by, and a coordinator can change their own.
- An empty playbook can be filled with ten typical duties, to edit.
- An officer has one district at most, and a district can have several officers. Someone who becomes a coordinator, or whose account is disabled, loses their posting. What an officer reported stays when they move or leave.
- A new district starts at Green. No two districts share a name, and no two duties share a title, whatever their case.
- A district is marked "No officer" until one of its officers has joined. Its board lists the others as invited, even once their invitations have expired.
- A district can be removed only while it has no officers, joined or invited, and nothing in its log.
- A level can jump several steps, and can be set for several districts at once. If one of them has changed since the coordinator looked, none is set.
- That stop names each of them that has changed since the dialog opened, highest level first, with its present level and advisory. It also says if one has been renamed or removed. The next press goes through, unless there's a further change.
- Setting a level replaces the district's advisory, even with a blank, and the dialog quotes each one that would go. Setting the level that it already has changes only the advisory.
- An edit that changes a locked title, even to mend a typo, saves nothing. The form shows the lock beforehand, and says to add the new duty first and then retire the old. The new one needs a title of its own. A duty's level, hours and instructions can always be edited, and apply at once.
- Adding, editing, retiring or restoring a duty is in no district's log.
- Edits and account changes need no revision. Editing a duty, a name or a posting is refused if the saved value differs from the one that the form began with, and disabling or enabling an account isn't checked.
- A retired duty is required nowhere, so it's wound down wherever it's in place. It can be restored.
- While a wind-down task's title is also the wind-down title of a duty that's required in that district, the task reads: Clear “its duty”, but keep what “the required duty” needs. That goes for the mail, the card, its forms and the coordinator's list, with no instructions for undoing it. Titles are compared whatever their case or the spaces round them, and of several duties, the first alphabetically is named. It's otherwise the same task, so a change in its wording is no notice.
- An officer may report a measure that isn't required, and gets its wind-down task at once. A retired duty that isn't in place, and has no check, is in the folded group "Retired" at the foot of each district's board, and adds nothing to the state board.
- A reopening is unanswered until one of the district's officers answers it, and until then its card shows who reopened it, when and why. While the duty is required it's missing, and only putting it in place answers it.
- While it isn't required, retired or not, its card is under "Please check", between the tasks and "Keep running". "It's running" puts it in place, is logged as that, and opens its wind-down. "It isn't running" is logged as "Found not running". A check isn't a task, and has no deadline. The state board counts each district's.
- Reopenings that were saved before there were checks need no answer.
- A duty allows a number of hours for putting it in place, counted from when its task appeared. After that the task is overdue. A further rise doesn't restart that clock. Wind-down tasks have no deadline.
- If anyone has reported on the same duty since an officer's screen was drawn, even just a hold-up, or the duty has been edited, their report is stopped once. The stop says how the duty now stands, with the report, reopening or hold-up that its card shows, and what was typed is kept. A report that's no longer allowed shows the same, beside its refusal.
- Whenever its duty is required, in place or not, an open "Stand down" or "It isn't running" form says "Stop: this has become required again." It then goes by the duty's own title, and gives no instructions for undoing it.
- Once a duty has had 50 reports in a district in one day (by UTC), it takes no more hold-ups, and can't be put in place unless it's required, until the next. Its tasks can always be done, and its check answered. That keeps one account from filling the server's memory in minutes.
- An officer can say what's holding a task up. That doesn't stop its clock, and goes when the task does.
- A district waits from its first notice until one of its officers acknowledges. They do that with the button or by a report. A further notice doesn't restart that clock, and opening the board or a form doesn't end it. Acknowledging moves no deadline, and cancels no officer's mail.
- Any report by an officer of a waiting district also acknowledges, unless the board lists something as required again. Its form says "This also acknowledges the notice.", with the district's level and advisory, and the log has the report and then the acknowledgement, with the same name and time. Those words go if a colleague acknowledges, or a further notice comes, while the form is open, and the report is then saved without acknowledging. Reports that were saved before this rule acknowledge nothing.
- A waiting district's board says so at the top, and lists what's required again. Afterwards it shows who acknowledged, by the name that they had then, and when.
- If a further notice comes while an officer's board is open and waiting, their next press of "Acknowledge" is stopped once, so that they can look, however long ago that was and whatever they've reported since. So it is if one wait ends and another begins while their form is open or being sent. A notice that comes to a board which shows as acknowledged stops nothing.
- A measure is required again if its wind-down has been called off since the last acknowledgement, and it has been required and in place ever since. It's under "Keep running" too.
- Each officer who is posted to the district and has joined at the time of a notice gets a mail of their own, such as "Idukki: Red". It has the advisory, what's required again, what to step up (soonest first, with deadlines in IST), what to stand down, to check and to keep running, and a link to the board. Empty parts are left out.
- A mail tells how things stand when it's sent, and notices that pile up unsent make one. An officer's unsent mail goes with their posting, even if they're posted back.
- Unsent mail, even if the relay has refused it, is retried until three days after its latest notice, and after that it counts as unsent until a later notice's mail goes. A bad address holds up nobody else. A crash may send a mail twice.
- The state board counts the waiting districts, and marks each "Not acknowledged", with how long it has waited. One is also marked "Mail not sent" while a mail for its latest notice has been refused and hasn't gone since, or an officer's mail has been unsent for five minutes, counted from the first notice that it's for.
- The state board goes by level, highest first, then waiting before not waiting, then the number of overdue duties, then name.
- Once a district has been both waiting and at Orange or Red for 30 minutes on end, each coordinator who can sign in is mailed its name and its joined officers. An acknowledgement cancels that mail if it's unsent, but a fall in the level doesn't.
- After such a chase, any rise to Orange or Red, even from Orange to Red, starts a fresh 30 minutes, and the district is chased again if it stays waiting and at Orange or Red throughout. Nothing else brings another chase in that wait. A rise doesn't restart minutes that are running, and the mail still says when the wait began. Each chase has its own mail, even if an earlier one is unsent.
- A rise that was saved before that rule starts no further chase.

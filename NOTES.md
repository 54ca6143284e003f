# Notes

## Open questions about the spec
None.

## Rules that always hold
What the level asks for:
- A level requires its own duties and those of all lower levels, and no others.
- A district has a task to step up for each required duty that isn't in place, a task to wind down for each measure that's in place and isn't required, and no other tasks. Each is on its board, where an officer can do it.
- A task's clock starts when the task appears, and nobody can move it.
- Nothing tells an officer to wind down a duty that's required in their district. No officer stands one down, even if it wasn't required when their screen was drawn.
- Only a person's report changes what's in place, and a measure keeps the report that put it there.
- A reported measure stays on its district's board, under the title that it was reported by, until one of that district's officers stands it down or says that it isn't running. Until then its duty and its district can't be deleted, and its title and wind-down title can't change.
- A report, a level, an advisory, a retirement or a restoring never overrides a newer one that its author hasn't seen, even if things have come back to how they looked. Whoever is stopped from setting a level or reporting is shown why.

Telling a district:
- A district gets a notice just when a coordinator changes its level or its advisory, or does anything that adds or ends one of its tasks or moves a deadline. Adding the district gives none.
- A notice and its mail are saved with the change that gave them. So no crash loses one, and a refused change gives none.
- Once a district has had a notice, it shows as acknowledged only if one of its own officers has acknowledged the latest. Only the latest can be acknowledged, and only once, even if things have come back to how they looked.
- A report acknowledges only the notice that its officer's board showed when its form was opened, and never clears the warning about what's required again. The two are saved together, so a refused report acknowledges nothing.
- A mail never asks anyone to wind down what's required when it's sent, and goes only to someone who may see that district then. It never has a note from a card.
- Mail never delays or stops a change, and waiting blocks no report.

Who may do what:
- Only a coordinator defines duties, adds districts, sets levels, invites people and posts officers.
- Only an officer who is posted to a district marks its measures as put in place or stood down, says what's holding up its tasks, or answers its reopenings.
- Only a coordinator reopens a duty. It has to be required and marked as in place, and she has to give a reason.
- A coordinator sees every district. An officer sees their own district and the playbook of duties. An officer with no posting, and a visitor, see neither.

The log:
- Every change to a level, an advisory, a hold-up, a reopening or what's in place, and every acknowledgement, has its own entry in the district's log, which says who did what, and when. A hold-up that goes with its task has none.
- The log is never rewritten, and an entry always reads the same. It keeps the name that its author had when it was written, and so does an acknowledgement, a reopening, a measure or a hold-up on a board.

## Other rules that a user would notice
People and districts:
- An officer keeps the name that they were invited by, and a coordinator can change their own.
- An officer has one district at most, and a district can have several officers. Someone who becomes a coordinator, or whose account is disabled, loses their posting. What an officer reported stays when they move or leave.
- No two districts share a name, and no two duties share a title, whatever their case.
- A district is marked "No officer" until one of its officers has joined. Its board lists the others as invited.
- A district can be removed only while it has no officers, joined or invited, and nothing in its log.

Levels and duties:
- A level can jump several steps. Setting it replaces the district's advisory, even with a blank, and the dialog quotes each one that would go. Setting the level that a district already has changes only the advisory.
- A duty allows a number of hours for putting it in place, counted from when its task appeared. After that the task is overdue. Wind-down tasks have no deadline.
- An edit to a duty applies at once. One that changes a locked title saves nothing, and the form shows the lock beforehand.
- A retired duty is required nowhere, so it's wound down wherever it's in place. It can be restored. While it isn't in place and has no check, it's in the folded group "Retired" at the foot of each district's board, and adds nothing to the state board.
- The words "Clear …, but keep what … needs" (README.md, Limits) go for the mail, the card, its forms and the coordinator's list, with no instructions for undoing it.

Reports:
- An officer may report a measure that isn't required, and gets its wind-down task at once.
- A hold-up doesn't stop its task's clock, and goes when the task does.
- Until a reopening is answered, its card shows who reopened it, when and why. While the duty is required it's missing, and only putting it in place answers it.
- While a reopened duty isn't required, retired or not, its card is under "Please check", between the tasks and "Keep running". "It's running" puts it in place, is logged as that, and opens its wind-down. "It isn't running" is logged as "Found not running". A check isn't a task, and has no deadline. The state board counts each district's.
- Whenever its duty is required, in place or not, an open "Stand down" or "It isn't running" form says "Stop: this has become required again." It then goes by the duty's own title, and gives no instructions for undoing it.

Stopping a press:
- A press that someone else's change has overtaken is stopped once, and saves nothing. The next goes through, unless there's a further change.
  - A level is stopped, for all of its districts, if one of them has changed. The stop names each that has changed since the dialog opened, highest level first, with its present level and advisory, and says if one has been renamed or removed.
  - A report is stopped by any other on that duty, even a hold-up, or by an edit to the duty. The stop says how the duty now stands, with the report, reopening or hold-up that its card shows, and what was typed is kept. A report that's no longer allowed shows the same, beside its refusal.
  - "Acknowledge" is stopped by a further notice that came while the board was open and waiting, however long ago and whatever the officer has reported since. So it is if one wait ends and another begins while their form is open or being sent, but not by a notice that comes to a board which shows as acknowledged.
  - Retiring or restoring a duty is stopped by a change to that duty, and removing a district by a change to its name.

Acknowledging:
- A district waits from its first notice until one of its officers acknowledges, and a further notice doesn't restart that clock. Meanwhile its board says so at the top, and lists what's required again. Afterwards it shows who acknowledged, and when.
- A measure is required again if its wind-down has been called off since the last acknowledgement, and it has been required and in place ever since. It's under "Keep running" too.
- A form whose report would acknowledge says "This also acknowledges the notice.", with the district's level and advisory, and the log has the report and then the acknowledgement, with the same name and time. Those words go if a colleague acknowledges, or a further notice comes, while the form is open, and the report is then saved without acknowledging.
- The state board counts the waiting districts, and marks each "Not acknowledged", with how long it has waited. It goes by level, highest first, then waiting before not waiting, then the number of overdue duties, then name.

Mail:
- Each officer who is posted to the district and has joined at the time of a notice gets a mail of their own, such as "Idukki: Red". It has the advisory, what's required again, what to step up (soonest first, with deadlines in IST), what to stand down, to check and to keep running, and a link to the board. Empty parts are left out.
- A mail tells how things stand when it's sent, and notices that pile up unsent make one. An officer's unsent mail goes with their posting, even if they're posted back.
- Unsent mail, even if the relay has refused it, is retried until three days after its latest notice, and after that it counts as unsent until a later notice's mail goes. A bad address that's promptly refused holds up nobody else. A crash may send a mail twice.
- A waiting district is marked "Mail not sent" while a mail for its latest notice has been refused and hasn't gone since, or an officer's mail has been unsent for five minutes, counted from the first notice that it's for.
- Once a district has been both waiting and at Orange or Red for 30 minutes on end, it's chased: each coordinator who can sign in is mailed its name, its joined officers and when the wait began. An acknowledgement cancels that mail if it's unsent, but a fall in the level doesn't.
- After a chase, any rise to Orange or Red, even from Orange to Red, starts a fresh 30 minutes. Nothing else brings another chase in that wait, and a rise doesn't restart minutes that are running. Each chase has its own mail, even if an earlier one is unsent.

What earlier builds saved:
- It all opens, and no later rule is applied to it. So an old entry or report that has no name of its own shows its author's present name, an old reopening needs no answer, an old report acknowledges nothing, and an old rise starts no further chase.

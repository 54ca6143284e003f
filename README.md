# Stepping Up, Standing Down

This is a duty board for a state's monsoon office. It's a web app with its own server, written in Stet. It tells each district what its alert level asks for, and afterwards what to wind down, so that nothing is missed and nothing is left running.

A **coordinator** writes a playbook of duties for the four levels, Green, Yellow, Orange and Red, with the way to undo each. A level requires its own duties and all lower ones. She sets the level of one district or several, after seeing what that would do. She has the whole state on one screen, and a list of tasks to chase. If a duty was wrongly marked as in place, she can reopen it.

An **officer** has their district's board, which shows what's missing and when it's due, what's running needlessly, and what to keep running. They mark duties as put in place or stood down, or say what's holding one up. A duty that's in place is called a measure. When the level falls, only measures get tasks to wind down.

A district gets a **notice** when a coordinator changes its level, its advisory, its tasks or a deadline. Its officers are mailed how things stand, and one of them acknowledges, with a button or by making any report. While a measure that was to be wound down is required again, it takes the button. If a district stays silent for 30 minutes at Orange or Red, the coordinators are mailed. Each district has a log of who did what, and open screens keep themselves up to date.

NOTES.md has the rest of the rules.

## Trying it

You need Stet, and Node 22.15 or later. In this folder, start the server with an empty folder for its data:

    DATA=$(mktemp -d) ADMIN_EMAIL=you@example.com ADMIN_PASSWORD=a-long-password stet run

When it prints `ready 8080`, open http://127.0.0.1:8080.

1. Sign in as `you@example.com`, with `a-long-password`. You're the coordinator.
2. Press **Add districts**, type `Idukki`, and press **Add**. It starts at Green.
3. Under **Playbook**, press **Start from typical duties**. That adds ten, which you can edit.
4. Nobody joins without an invitation. Under **People**, press **Invite someone**, enter `Ann` and `ann@example.com`, choose Idukki, and press **Send invitation**.
5. Here the server prints its mail in place of sending it. Find the link under "You're invited", and open it in a private window. Choose a password, press **Set password** and **Sign in with it**, and sign in as `ann@example.com`.
6. In your own window, under **Districts**, press **Change level**, choose **Red**, and press **Set to Red**. Ann's board now has ten tasks to step up.
7. As Ann, press **Put in place** under "Open the relief camps", and then **Mark as in place**. That also acknowledges the notice.
8. In your own window, lower Idukki to **Orange** in the same way. Ann gets one task to wind down, "Close the relief camps". Red's other two duties were never done, so they need none.
9. As Ann, press **Stand down**, and then **Mark as stood down**. Her board says "Nothing to wind down.", and **Log** shows who did what.

Press Ctrl-C to stop the server. To keep the data for next time, leave out `DATA=…`, and it's saved in data/.

## Limits

**Mending a title.** A duty's title and wind-down title are locked while it's in place anywhere, or has an unanswered reopening. To mend one, add a new duty with the same wind-down title, and then retire the old one. Wherever the new one is required, the old one's task reads: Clear “Open the releif camps”, but keep what “Open the relief camps” needs.
- That goes only by the wind-down titles, whatever their case or the spaces round them. It misses a typo in the wind-down title itself, and takes unrelated duties that share one for the same measure. Of several, it names the first alphabetically.
- It holds only while the new duty is required. If you retire the old one first, its districts are mailed to wind it down, and that mail isn't taken back.
- It changes only the task's words, and not the playbook's. Officers still report the new duty as in place, and the old one as stood down.

**Changes that are easy to miss.**
- A change of wording is no notice. A missing duty can be retitled as quite another job, or a wind-down title edited to match another, and nobody is mailed.
- Editing a duty's level can wind it down at once, with no preview.
- A slip of the level can't be undone. Setting it back gives the missing duties fresh deadlines, and leaves their hold-ups only in the log.
- A late edit to a duty, a name or a posting is refused only if the saved value differs from the one that its form began with, so it can undo a change and its reversal. A late "Enable" or "Disable" isn't checked at all.
- Changes to the playbook are in no log. A withdrawn advisory is logged as "New advisory at Red", and a hold-up on closing the camps as "Held up: Open the relief camps", just as one on opening them is.
- After 50 reports on a duty in a district in one day (by UTC), it takes no more hold-ups that day, and can't be put in place unless it's required, even if the work was really done. Its tasks can still be done, and its check answered.

**Who hears.**
- One officer's acknowledgement stands for all. It clears "Mail not sent" even if a colleague's mail is still unsent, and that mail then has no "Required again".
- An officer who joins a district isn't mailed how it stands until its next notice.
- A relay that's slow to refuse bad addresses can delay other people's mail.

**Invitations.**
- An invitation still works after the coordinator who sent it is disabled, so look under People for any to withdraw.
- An expired invitation still shows as "Invited". To send it again, invite the same address and choose the district again, since the form starts at "Not posted" and replaces the posting.

**Backups.** An older copy of the data sends its unsent mail as soon as it's started, even if that's no longer true, or is for someone who has since been disabled.

## What's proved, and what's tested

### Proved of every save
These are in `State.rules` and `State.invariants`. They're checked again on each save, and no change may skip their proofs.

Who may do what:
- Only a coordinator changes districts, levels, duties, postings, or a name that has been saved.
- Only a district's own officers put its measures in place, stand them down, answer its reopenings or say what's holding up its tasks. The one exception is that a coordinator can reopen a required duty.
- No officer stands down a measure that's required, or answers that a required one isn't running.
- After 50 reports on a duty in a district in one day, a further one has to do its task, reopen it or answer a reopening.

Measures and tasks:
- There's a task for each required duty that isn't in place, one for each measure that's in place and isn't required, and no others.
- A task's clock starts when it appears, with nothing holding it up, and doesn't restart while it's open. A coordinator can still move its deadline, by editing the duty's hours.
- Changing a level, a duty or a posting never changes what's in place, and a measure that's in place is never overwritten.
- A reported measure stays in place, or stays as an unanswered reopening, until one of its district's officers ends it. Until then its duty's title and wind-down title don't change. Putting it in place answers its reopening.
- No duty is ever deleted, and nor is a district that has a measure in place, an unanswered reopening, an officer or a log.
- Each change to a district or a duty, and each report, raises a count of changes that never goes down. That's its revision, by which an out-of-date screen is recognized.

Notices:
- A district gets a notice just when a coordinator changes its level or its advisory, adds or ends one of its tasks, or moves a deadline. Adding the district gives none.
- It's then waiting until one of its own officers acknowledges the latest notice, which is saved once, with their name and the time. A further notice doesn't restart the wait's clock.
- An officer's report never clears the warning about what's required again.
- A district that rises to Orange or Red is then due to be chased in 30 minutes, however often it has been. If a chase was due already, that keeps its time.
- A notice puts each of the district's officers who has joined on a list to be mailed. Nobody stays on that list once their posting has changed.

The log:
- Each change to a district's level, its advisory, a measure, a reopening or a hold-up has just one entry, which stands for nothing else. So does each acknowledgement. A hold-up that goes with its task has none.
- An entry truly says what was done, when and by whom, under the name that they had then. A level's entry has the old level, the new one and the advisory, and a report's has the action and the duty's title.
- A measure, a reopening or a hold-up has the same author, name, time and note as its entry.
- No entry is made up, changed or removed, though an officer may report the same hold-up again.
- A report that also acknowledges has two entries. That the report comes first is checked on every save, and isn't proved.

Those proofs are about this build's changes, and take the store's word for how its tables work. For rows that another build saved, a start only checks that the tasks match, that no measure in place has an unanswered reopening, and that each posting and log has its district.

### Proved of the server's answers
These are about the code that answers each call, and say nothing of a call that panics. It's only tested that the server knows who is calling, saves the change and sends the reply, and that the page sends what it showed and draws what it's sent.

What people see:
- A level requires its own duties and all lower ones, apart from those that are retired, and no others.
- A district's board opens for coordinators and its own officers, and for nobody else. An officer starts at that board, or at none if they have no posting. Of those who are signed in, only coordinators and posted officers get the playbook.
- A board has the district's level, and a card for every duty, even a retired one. Each card has the right standing and deadline, and is overdue just when that has passed.
- Officers are offered the action that does each open task, both answers to each check, and a way to report any duty that isn't in place. No card offers to stand down what's required.
- A card that isn't required has the words "Clear …, but keep what … needs" in place of its wind-down title if a duty that's required there shares that title, and they name such a duty. That it's the first alphabetically is only tested.
- A board rightly says whether the district is waiting and since when, or who acknowledged and when.
- A board offers to let a report acknowledge just when it's an officer's board, is waiting, and lists nothing as required again.
- A log entry that was saved with a name always reads the same, whatever has been saved since.

What people do:
- A report, a level, a retirement or a restoring is accepted only with the current revision, so one from an out-of-date screen is refused.
- An officer whose screen is up to date can always do one of their tasks, or answer a check either way, whatever the daily limit. A report changes the measure or the reopening that it names, and no other.
- Setting a level is refused only if one of its districts has changed or gone since it was seen. It sets each of those districts, and no other.
- A press of "Acknowledge" is accepted just when it's from one of the district's officers, is for the latest notice, and is the first. It changes no task.
- An accepted report acknowledges just when it's from one of the district's officers, nothing is required again, and its form names the notice that's waiting. A refused report acknowledges nothing, and no report touches another district's notice.
- Neither way of acknowledging takes an officer off the list to be mailed.

### Proved of the mail
- A district's mail is addressed only to someone who can sign in, and is a coordinator or is posted to that district.
- Each duty in a district's list to stand down is in place there, and isn't required. It's listed by its wind-down title only if no duty that's required there shares that, and otherwise as one to clear while keeping a required duty that does.

Both hold when the mail is drafted. It's only tested that its text comes from that district's lists, and that it's drafted again just before the relay takes it, and started over if anything differs.

The compiler checks that saved notes and log entries are read only through a district that the caller may open, or by the rules, which send nothing back. So no mail can have a note from a card.

### Only tested
- which districts have an officer who has joined, and who is listed as invited;
- working out what's required again, the rest of a mail, and that an officer who is only invited or arrives later gets none;
- that mail is sent, retried for three days, and held up by no bad address, and the mark "Mail not sent";
- that a chase which is due is mailed to the coordinators, that only a rise brings another in the same wait, and what cancels one;
- the coordinator's totals, counts of checks, order of districts, lengths of waits, list of tasks and preview of a level;
- the order of the cards, that none comes twice, the names and notes on them, a board's advisory, and which entries a page of the log has;
- that a reopening needs a reason, and that a hold-up, a reopening or a measure that isn't required is accepted when it should be;
- that edits to duties, districts and people are saved as asked, that only a coordinator invites, promotes, demotes or disables anyone, and that one is always left;
- that no reply gives away another district's level or reports, or the playbook to an outsider;
- that stores from the builds before checks and before notices open with all that they had;
- all of the page, including which heading a card is under, which notice a form names, stopping a press once after someone else's change and saying what changed, and that an open form never says to undo what's required.

src/seasons.tests plays 128 random seasons against a plain model, with three districts and three officers. They check every mail, and have every kind of report, acknowledgements, a playbook that changes, people who move or change their names, deadlines and restarts. src/races.tests runs pairs of people who act at once, in over 100 orders each, and src/late.tests sends decisions after others have overtaken them. src/acknowledging.tests has the reports that acknowledge, and the reports and presses that a notice overtakes. src/stops.tests and src/open_forms.tests make random changes behind an open dialog, and read back what it says. src/chasing.tests plays random days of a district's silence. src/rosters.tests checks "No officer" against who can really sign in. src/outages.tests has a relay that's down, slow or refusing. Other tests have screens that are out of date, lost replies, crashes, and the built server with 75 districts, 60 duties and 150 officers. The seasons, races and crashes are tried in full only with `--thorough`, and the faults that can strike a mail only with `--for 3m` as well. The tests of what's in sight need Chromium.

## Reading the code

Start with src/rows.stet and src/state.stet, which have the data and its rules. src/log_rules.stet has the rules about the log, src/task_upkeep.stet opens and closes tasks, src/notice_upkeep.stet gives notices, and src/access.stet says who may do what. src/wind_downs.stet words a wind-down that a required duty shares, src/letters.stet words the mail, src/mailing.stet sends it, and src/chasing.stet queues the coordinators'. The other files in src/ export what the screens in site/src/ call, and share/ has what both sides use.

A level, a report and an acknowledgement are stopped by site/src/stops.stet, and not by `calls.deciding_on`, which lets some unseen changes through after another save.

The page uses Stet's look, data tables, dialogs, menus, toasts, tooltips and icons. It leaves out:
- combobox, since a state's districts fit in a plain select;
- sortable, since duties are ordered by their level and tasks by their deadline, and a card only moves by a report;
- tabs, so that no task is hidden behind one, and shortcuts, since no action is frequent enough;
- data_table for the log, which is a timeline that's paged by a cursor, with nothing to sort.

## Putting it online
Stet's pages are experimental, and `stet doc KNOWN.pages` lists their known bugs.

For a hosting service, run `stet release --verify --target x86_64-linux-gnu` and then `stet deploy docker`, which adds a Dockerfile and out/backup. Ship everything in out/, and give it these settings. `stet doc DEPLOY BACKUPS` has the rest.
- HOST=0.0.0.0 serves other machines, and PORT is 8080 by default. HOSTS lists the names that people call it by, separated by commas, such as notes.example.com or a router's nas.lan or nas.fritz.box. The server refuses any other, apart from an address or a local name such as localhost.
- STET_BEHIND_PROXY=https says that a proxy in front of it handles TLS. With no proxy, as on a local network, set it to `none`. Passwords and cookies then travel unencrypted.
- DATA is the folder that it saves in, which has to be on a disk that lasts. After the first start, set DATA_THERE=1, so that it won't start empty if that disk is missing. Back it up with `out/backup --from FOLDER --to NEW_FOLDER`, and never with cp.
- The logs are kept in memory, and are never trimmed. An entry takes up to about 3 KB.
- ADMIN_EMAIL and ADMIN_PASSWORD add a coordinator. Use an address that's yours, since its mail can reset the password. If no coordinator can sign in, a new address adds another.
- SMTP is the mail relay's HOST:PORT, and SMTP_LOGIN is user:password@HOST if it needs a login. MAIL_FROM is the sender's address, and SITE_URL is where a mail's links lead. If they're missing or wrong, levels can still be set, and the districts' mail waits up to three days for a start that has them. A mail that the relay refuses is logged, and tried again every five minutes.

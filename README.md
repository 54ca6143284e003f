# Stepping Up, Standing Down

This is a duty board for a state's monsoon office. It's a web app with its own server, written in Stet. It tells each district what its alert level asks for, and afterwards what to wind down, so that nothing is missed and nothing is left running.

A **coordinator** writes a playbook of duties for the four levels, Green, Yellow, Orange and Red, with the way to undo each. A level requires its own duties and all lower ones. She sets the level of one district or several, after seeing what that would do. She has the whole state on one screen, and a list of tasks to chase. If a duty was wrongly marked as in place, she can reopen it.

An **officer** has their district's board, which shows what's missing and when it's due, what's running needlessly, and what to keep running. They mark duties as put in place or stood down, or say what's holding one up. A duty that's in place is called a measure. When the level falls, only measures get tasks to wind down.

A district gets a **notice** when a coordinator changes its level, its advisory, its tasks or a deadline. Its officers are mailed how things stand, and one of them acknowledges, with a button or by making any report. While a measure that was to be wound down is required again, it takes the button. If a district stays silent for 30 minutes at Orange or Red, the coordinators are mailed. Each district has a log of who did what, and open screens keep themselves up to date.

NOTES.md has the rest of the rules.

## Trying it

You need Stet, and Node 22.15 or later. In this folder, start the server with an empty folder for its data:

    DATA=$(mktemp -d) ADMIN_EMAIL=you@example.com ADMIN_PASSWORD=a-long-password stet run

When it prints `ready 8080`, open http://127.0.0.1:8080.

1. Sign in as `you@example.com`, with `a-long-password`. You're the coordinator.
2. Press **Add districts**, type `Idukki`, and press **Add**. It starts at Green.
3. Under **Playbook**, press **Start from typical duties**. That adds ten, which you can edit.
4. Nobody joins without an invitation. Under **People**, press **Invite someone**, enter `Ann` and `ann@example.com`, choose Idukki, and press **Send invitation**.
5. Here the server prints its mail in place of sending it. Find the link under "You're invited", and open it in a private window. Choose a password, press **Set password** and **Sign in with it**, and sign in as `ann@example.com`.
6. In your own window, under **Districts**, press **Change level**, choose **Red**, and press **Set to Red**. Ann's board now has ten tasks to step up.
7. As Ann, press **Put in place** under "Open the relief camps", and then **Mark as in place**. That also acknowledges the notice.
8. In your own window, lower Idukki to **Orange** in the same way. Ann gets one task to wind down, "Close the relief camps". Red's other two duties were never done, so they need none.
9. As Ann, press **Stand down**, and then **Mark as stood down**. Her board says "Nothing to wind down.", and **Log** shows who did what.

Press Ctrl-C to stop the server. To keep the data for next time, leave out `DATA=…`, and it's saved in data/.

## Limits

**Mending a title.** A duty's title and wind-down title are locked while it's in place anywhere, or has an unanswered reopening. To mend one, add a new duty with the same wind-down title, and then retire the old one. Wherever the new one is required, the old one's task reads: Clear “Open the releif camps”, but keep what “Open the relief camps” needs.
- That goes only by the wind-down titles, whatever their case or the spaces round them. It misses a typo in the wind-down title itself, and takes unrelated duties that share one for the same measure. Of several, it names the first alphabetically.
- It holds only while the new duty is required. If you retire the old one first, its districts are mailed to wind it down, and that mail isn't taken back.
- It changes only the task's words, and not the playbook's. Officers still report the new duty as in place, and the old one as stood down.

**Changes that are easy to miss.**
- A change of wording is no notice. A missing duty can be retitled as quite another job, or a wind-down title edited to match another, and nobody is mailed.
- Editing a duty's level can wind it down at once, with no preview.
- A slip of the level can't be undone. Setting it back opens the tasks that it ended with fresh deadlines, and their hold-ups are then only in the log.
- A late edit to a duty, a name or a posting is refused only if the saved value differs from the one that its form began with, so it can undo a change and its reversal. A late "Enable" or "Disable" isn't checked at all.
- Changes to the playbook are in no log. A withdrawn advisory is logged as "New advisory at Red", and a hold-up on closing the camps as "Held up: Open the relief camps", just as one on opening them is.
- After 50 reports on a duty in a district in one day (by UTC), it takes no more hold-ups that day, and can't be put in place unless it's required, even if the work was really done. Its tasks can still be done, and its check answered.

**Who hears.**
- One officer's acknowledgement stands for all. It clears "Mail not sent" even if a colleague's mail is still unsent, and that mail then has no "Required again".
- An officer who joins a district isn't mailed how it stands until its next notice.
- A relay that's slow to refuse bad addresses can delay other people's mail.

**Invitations.**
- An invitation still works after the coordinator who sent it is disabled, so look under People for any to withdraw.
- An expired invitation still shows as "Invited". To send it again, invite the same address and choose the district again, since the form starts at "Not posted" and replaces the posting.

**Backups.** An older copy of the data sends its unsent mail as soon as it's started, even if that's no longer true, or is for someone who has since been disabled.

## What's proved, and what's tested

**These are proved of every save,** and checked again as it's made.
- Only a coordinator changes districts, levels, duties, postings or a saved name. Only a district's own officers report or acknowledge for it, except that a coordinator can reopen a required duty.
- There's a task for each required duty that isn't in place, one for each measure that isn't required, and no others. Its clock starts when it appears, and doesn't restart while it's open.
- No officer stands down a required measure, or answers that it isn't running.
- A measure stays in place, or as an unanswered reopening, until one of its district's officers ends it, and keeps its district and its titles until then. Changing a level, a duty or a posting never changes what's in place, and no duty is deleted.
- Each change to a district or a duty, and each report, raises a count by which an out-of-date screen is recognized. Past the daily limit, a report has to do a task, reopen a duty or answer a reopening.
- A district gets a notice just when a coordinator changes its level, advisory, tasks or deadlines, unless she's adding it. Its joined officers are then listed to be mailed, and it waits until one of its officers acknowledges the latest notice. A further notice doesn't restart that wait, and no officer's report clears the warning about what's required again.
- A rise to Orange or Red leaves the district due to be chased in 30 minutes, or when it was due already.
- Each change to a level, an advisory, a measure, a reopening or a hold-up, and each acknowledgement, has just one log entry, which truly says who did what, and when. A hold-up that goes with its task has none. No entry is made up, changed or removed. That a report is logged before its acknowledgement is only checked on every save.

Those proofs cover this build's changes, and take the store's word for how its tables work. Of rows that another build saved, a start only checks that the tasks match, that no measure has an unanswered reopening, and that each posting and log has its district.

**These are proved of the code that answers a call,** unless it panics.
- A level requires its own duties and all lower ones that aren't retired, and no others.
- A board opens just for coordinators and its own officers, and the playbook for coordinators and posted officers.
- A board has the right level, says rightly whether it's waiting, and has a card for every duty, with the right standing and deadline. It offers its officers the way to do each task and answer each check, and never to stand down what's required.
- A report, a level, a retirement or a restoring from an out-of-date screen is refused. From one that's up to date, a coordinator can always set a level, and an officer can always do a task or answer a check. A level is set for just the districts that it names, and a report changes just the measure or the reopening that it names.
- "Acknowledge" is accepted just when it's the first, for the latest notice, from one of the district's officers. Such an officer's accepted report acknowledges just when its form names the waiting notice and nothing is required again. Neither cancels an officer's mail.
- A log entry that was saved with a name always reads the same.
- When a mail is drafted, it's addressed only to someone who can sign in and open that district, and its list to stand down has only measures that aren't required.
- If a required duty shares a wind-down's title, the card that's sent and the mail's list both say to keep what such a duty needs.

The compiler also checks that saved notes and log entries are read only through a district that the caller may open, or by the rules, so no mail can have a note from a card.

**Everything else is only tested.** That includes:
- all of the page, such as what it draws and sends, how it stops a press, and that an open form never says to undo what's required;
- that the server knows who is calling, saves the change and sends the reply, and that no other reply gives an outsider a district's level or reports, or the playbook;
- working out what's required again, the rest of a mail's text, drafting it afresh as it's sent, sending and retrying it, and mailing a chase that's due;
- the coordinator's totals, lists and previews, who is shown as joined, and the order of cards and the names and notes on them;
- that edits to duties, districts and people are saved as asked, that hold-ups, reopenings and work that isn't required are accepted when they should be, and who may invite, promote or disable;
- that stores from earlier builds open with all that they had.

The tests play random seasons against a plain model, and have people who act at once, late decisions, crashes and a failing mail relay. The scripts in test/ run the built server on old stores, and with 75 districts, 60 duties and 150 officers.

## Changing it

To check a change, run `stet prove --thorough` and then `stet test --thorough --scripts`. Some tests need Chromium, and the faults that can strike a mail are only all tried with `--for 3m` as well. After changing a saved type, run `stet accept`. While you edit, `stet run --watch` serves the latest code at http://127.0.0.1:8081.

Start reading at src/rows.stet and src/state.stet, which have the data. AGENTS.md says where the rest is, and what to keep to.

The page uses Stet's look, data tables, dialogs, menus, toasts, tooltips and icons. It leaves out:
- combobox, since a state's districts fit in a plain select;
- sortable, since duties are ordered by their level and tasks by their deadline, and a card only moves by a report;
- tabs, so that no task is hidden behind one, and shortcuts, since no action is frequent enough;
- data_table for the log, which is a timeline that's paged by a cursor, with nothing to sort.

## Putting it online

Stet's pages are experimental, so try the board in the browsers that your officers use.

1. Run `stet release --scripts --target x86_64-linux-gnu`, and copy everything in out/ to the host. The server is out/main, which has the page inside it, and doesn't need Node.
2. Put a proxy in front of it to handle TLS, and have your service manager run it with settings like these:

       HOSTS=board.example.com
       STET_BEHIND_PROXY=https
       DATA=/var/lib/duty-board
       ADMIN_EMAIL=you@example.com
       ADMIN_PASSWORD=a-long-password
       SMTP=smtp.example.com:587
       SMTP_LOGIN=user:password@smtp.example.com
       MAIL_FROM=board@example.com
       SITE_URL=https://board.example.com

3. Once it answers at /healthz, add DATA_THERE=1, so that it won't start empty if its disk is ever missing.

Here is what the settings mean.
- It listens on 127.0.0.1:8080, unless you set HOST or PORT. HOST=0.0.0.0 serves other machines.
- HOSTS lists the names that people call it by, separated by commas. It refuses any other, apart from an address or a local name such as localhost.
- STET_BEHIND_PROXY=https says that a proxy handles TLS. With no proxy, as on a local network, set it to `none`. Passwords and cookies then travel unencrypted.
- DATA is the folder that it saves in, which has to be on a disk that lasts. The districts' logs are also kept in memory, and are never trimmed. An entry takes up to about 3 KB.
- ADMIN_EMAIL and ADMIN_PASSWORD add the first coordinator, and without one nobody can sign in. Use an address that's yours, since its mail can reset the password. Any coordinator can demote or disable any other. If none can sign in, a new address adds another.
- SMTP is the mail relay's HOST:PORT, and SMTP_LOGIN is only for one that needs a login. MAIL_FROM is the sender's address, and SITE_URL is where a mail's links lead. If they're missing or wrong, levels can still be set, and the districts' mail waits up to three days for a start that has them. A mail that the relay refuses is logged, and tried again every five minutes.

**To back up,** stop the server with SIGTERM, copy the DATA folder with `cp -a`, and start it again. Never copy that folder while the server is running. Back up before each upgrade too, which is a matter of stopping the server, replacing out/ and starting it.

**To restore,** stop the server, and start it with DATA set to a copy of the backup. Whatever was saved after the backup is lost, and its unsent mail would go at once (see Limits). So leave SMTP out of that first start, which makes the mail wait. Put the levels and the people right, and then start it with SMTP again. Each mail tells how things stand by then.

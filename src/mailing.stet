// Sends the mail that changes have queued.
import error
import logging
import smtp
import server/jobs { Queue }
import server/mail
import server/members { Members }
import server/private_rows
import server/rules
import server/saved_state { Tx }
import ./access
import ./letters
import ./letters { Letter }
import ./mail_queue { Errand, Mails }
import ./mail_settings { Mailer }
import ./roles { Role }
import ./state { database, State }

const retried_for = 72h

// An alert can't wait long, so for the first hour of an outage, the tries are a minute apart.
// `try_errand` decides when to stop.
const options = jobs.Options {
  waits: jobs.doubling(1s, 1m) + List.filled(60, 1m) + [5m],
  give_up: :not_ever,
}

// Runs until the server stops. Without the settings, the mail waits for a start that has them.
pub fn send_queued() {
  (mailer, site_url) = (mail_settings.mailer(), mail_settings.site_url()) catch e {
    logging.warn("no district will be mailed its notices, since mail can't be sent: {e}")
    return
  }

  Mails {}.run(
    database,
    :one_peer,
    job => try_errand(mailer, site_url, job),
    record_if_sent,
    options: options,
  )
}

data Draft { address: Text, letter: Letter }

// The mail as things stand in `db`, or none if it's no longer wanted.
fn draft_of(db: State, accounts: Members, errand: Errand, site_url: Href) -> Draft? {
  // A mail is only addressed to someone who can sign in and open that district.
  claim if result is some(draft) {
    accounts.get(errand.user_id) is some(person)
      and draft.address == person.name
      and not person.invited
      and not person.disabled
      and (person.role >= Role.coordinator.rank or db.postings.row(person.id) == errand.district_id)
  }

  // So it can't have a note from a card.
  claim never uses private_rows.read_as

  Errand { district_id, user_id, reason } = errand
  member = try accounts.get(user_id)
  link: Href = "{site_url}/districts/{district_id}"
  letter = match reason {
    :notice(_) if access.is_active_officer(db, member, district_id) and is_unsent(db, errand) =>
      letters.notice(db, district_id, "{link}")
    :chase(since)
        if access.is_active_coordinator(member) and db.wait(district_id)?.since == since => {
      officers = db.joined_officers(accounts, district_id).map(id => db.name_of(id))
      letters.chase(db, district_id, since, officers, "{link}")
    }
    else => return none
  }

  Draft { address: member.name, letter }
}

// Whether this is an officer's mail for the latest notice, and has yet to go.
fn is_unsent(db: State, errand: Errand) -> Bool {
  errand.reason == :notice(db.notice_count(errand.district_id))
    and db.unsent.has((errand.district_id, errand.user_id))
}

fn current_draft(errand: Errand, site_url: Href) -> Draft? {
  draft_of(database.state(), database.members(), errand, site_url)
}

// Returns whether the mail was sent. If this fails, it's called again later.
fn try_errand(mailer: Mailer, site_url: Href, job: jobs.Job<Errand>) -> Bool {
  draft = current_draft(job.value, site_url) else return false
  if Clock.now() - job.added_at > retried_for {
    logging.warn("gave up on a mail about a district, after three days")
    return false
  }

  address = smtp.Address.parse_international(draft.address)
    else fail retry_refused(job.value, error.other("that isn't an address"))
  message = smtp.Mail {
    sender: smtp.Mailbox { name: "", address: mailer.sender },
    to: [smtp.Mailbox { name: "", address }],
    subject: draft.letter.subject,
    text: draft.letter.text,
  }

  // A relay can be slow to take a mail, so it's only completed if it's still true by then.
  var is_stale = false
  verdict = mail.try_send_smtp_if(
    mailer.relay,
    "",
    message,
    options: relay_options,
    confirm: () => {
      is_stale = current_draft(job.value, site_url) != draft
      not is_stale
    },
  )

  if is_stale { fail jobs.again_in(0s) }
  if verdict is :give_up(reason, _) { fail retry_refused(job.value, reason) }
  jobs.require_sent(verdict)
  true
}

// So that the verdict tells every refusal from a relay that's only busy.
const relay_options = mail.Options { every_5xx_is_permanent: true }

// Saves that the mail was refused, and has it tried again. A full mailbox, a sending limit or a
// wrong setting may be worded like a bad address.
fn retry_refused(errand: Errand, reason: error.Error) -> error.Error {
  logging.warn("a mail to {errand.user_id} will be tried again: {reason}")
  database.change(rules.no_caller(), (db, _) => {
    if is_unsent(db, errand) {
      _ = db.unsent.update((errand.district_id, errand.user_id), row => { row.is_refused = true })
    }
  })

  jobs.again_in(5m)
}

fn record_if_sent(edit db: State, edit _tx: Tx, errand: Errand, was_sent: Bool) {
  if was_sent and is_unsent(db, errand) { db.unsent.remove((errand.district_id, errand.user_id)) }
}

// What the server saves, and the rules that it follows. Rows are held in memory, and each change is
// synced to a log on disk before the reply is sent.
part log_rules
part lookups
part mail_rules
part measure_rules
part notice_rules
part notice_upkeep
part people_rules
part revision_rules
part task_rules
part task_upkeep

import calls
import server/members
import server/private_rows { Private }
import server/saved_state
import server/store
import ../share/levels { Level }
import ../share/standing { Action, compare, Standing }
import ./mail_queue { Errand, Mails, Reason }
import ./roles { Role }
import ./rows {
  Acknowledgement, Chase, District, DistrictIndexes, Duty, Entry, Event, Note, Notice,
  NoticeIndexes, Report, Signature, Slot, Tally, Task, Unsent, UserName, Wait,
}

// A private row's owner is its district, since officers' notes have names and phone numbers.
pub type State {
  pub names: store.Table<Text, UserName> = store.Table(),  // by user id
  pub postings: store.Table<Text, Text> = store.Table(),   // each officer's district, by user id
  pub districts: store.Table<Text, District, store.InMemory, DistrictIndexes> = store.Table(),
  pub duties: store.Table<Text, Duty> = store.Table(),

  // A measure is a duty that's in place in a district.
  pub measures: store.Table<Slot, Private<Report>> = store.Table(),

  // A coordinator who reopens a duty may be wrong, so this is kept until an officer answers it.
  pub reopenings: store.Table<Slot, Private<Report>> = store.Table(),
  pub tasks: store.Table<Slot, Task> = store.Table(),
  pub tallies: store.Table<Slot, Tally> = store.Table(),
  pub log: store.Table<(Text, Text), Private<Entry>> = store.Table(),  // by district and id

  // Each district's latest, by its id.
  pub notices: store.Table<Text, Notice, store.InMemory, NoticeIndexes> = store.Table(),
  pub unsent: store.Table<(Text, Text), Unsent> = store.Table(),  // by district and officer
}

pub State is store.Tables

pub const database = saved_state.Database<State>.new()

// Users sign in with an email address that they've shown is theirs. Their session is in a cookie.
pub const store_options: saved_state.Options = saved_state.Options {
  members: members.Options {
    token_transport: :cookie,
    names: :confirmed_emails,
    // So that a coordinator who leaves can be removed by another.
    top_role: Role.coordinator.rank,
  },
}

pub State is saved_state.Stored {
  keeps_members = true
  keeps_jobs = true
  staff_role = Role.coordinator.rank  // The lowest rank for an export that takes `Staff`.

  fn add_to_change(before: State, edit after: State, edit tx: saved_state.Tx) {
    after.update_tasks(tx.now)
    if tx.role >= Role.coordinator.rank {
      after.give_notices(before, tx.now)
      after.queue_mail(before, edit tx)
    }

    after.drop_mail_of_leavers()
  }

  // This runs after every change, and nothing is saved if a rule is broken. Each subject's rules
  // are in a part of their own. There, the `proved require` that follows a `keeps_rule` has it
  // proved for every mutation too.
  fn rules(before: State, after: State, edit tx: saved_state.Tx) {
    // A new table won't compile until it's listed here, so that its rules aren't forgotten.
    State {
      names: _,
      postings: _,
      districts: _,
      duties: _,
      measures: _,
      reopenings: _,
      tasks: _,
      tallies: _,
      log: _,
      notices: _,
      unsent: _,
    } = after

    people_rules(before, after, edit tx)
    measure_rules(before, after, edit tx)
    task_rules(before, after, edit tx)
    log_rules(before, after, edit tx)
    revision_rules(before, after, edit tx)
    notice_rules(before, after, edit tx)
    mail_rules(before, after, edit tx)

    // Only a function that has such a line passes its callees' on to the mutations. Without it, the
    // rules would have to be proved here, of any two states at all.
    proved require true
  }

  // These are proved for every mutation too. A start also tests them on rows that another build
  // saved.
  fn invariants(before: State, after: State, edit checks: saved_state.Checks) {
    people_invariants(before, after, edit checks)
    measure_invariants(before, after, edit checks)
    task_invariants(before, after, edit checks)
    proved require true  // as in `rules`
  }
}

// This is for the rules. The code that they check asks for itself.
fn is_by_coordinator(tx: saved_state.Tx) -> Bool { tx.role >= Role.coordinator.rank }

pub fn State.write_log(
  edit self,
  edit tx: saved_state.Tx,
  district_id: Str,
  event: Event,
  note: Note,
) {
  entry = Entry { author_id: tx.user_id, at: tx.now, event, note, signature: @name_of(tx.user_id) }
  @log.insert((district_id, tx.new_id()), Private(district_id, entry))
}

// What the server saves, and the rules that it follows. Rows are held in memory, and each change is
// synced to a log on disk before the reply is sent.
part log_rules
part lookups
part notice_upkeep
part task_upkeep

import calls
import server/members
import server/private_rows { Private }
import server/saved_state
import server/store
import ../share/levels { Level }
import ../share/standing { Action, compare, Standing }
import ./mail_queue { Errand, Mails, Reason }
import ./roles { Role }
import ./rows {
  Acknowledgement, Chase, District, DistrictIndexes, Duty, Entry, Event, Note, Notice,
  NoticeIndexes, Report, Signature, Slot, Tally, Task, Unsent, UserName, Wait,
}

// A private row's owner is its district, since officers' notes have names and phone numbers.
pub type State {
  pub names: store.Table<Text, UserName> = store.Table(),  // by user id
  pub postings: store.Table<Text, Text> = store.Table(),   // each officer's district, by user id
  pub districts: store.Table<Text, District, store.InMemory, DistrictIndexes> = store.Table(),
  pub duties: store.Table<Text, Duty> = store.Table(),

  // A measure is a duty that's in place in a district.
  pub measures: store.Table<Slot, Private<Report>> = store.Table(),

  // A coordinator who reopens a duty may be wrong, so this is kept until an officer answers it.
  pub reopenings: store.Table<Slot, Private<Report>> = store.Table(),
  pub tasks: store.Table<Slot, Task> = store.Table(),
  pub tallies: store.Table<Slot, Tally> = store.Table(),
  pub log: store.Table<(Text, Text), Private<Entry>> = store.Table(),  // by district and id
  // by district id
  pub notices: store.Table<Text, Notice, store.InMemory, NoticeIndexes> = store.Table(),
  pub unsent: store.Table<(Text, Text), Unsent> = store.Table(),  // by district and officer
}

pub State is store.Tables

pub const database = saved_state.Database<State>.new()

// Users sign in with an email address that they've shown is theirs. Their session is in a cookie.
pub const store_options: saved_state.Options = saved_state.Options {
  members: members.Options {
    token_transport: :cookie,
    names: :confirmed_emails,
    // So that a coordinator who leaves can be removed by another.
    top_role: Role.coordinator.rank,
  },
}

pub State is saved_state.Stored {
  keeps_members = true
  keeps_jobs = true
  staff_role = Role.coordinator.rank  // The lowest rank for an export that takes `Staff`.

  fn add_to_change(before: State, edit after: State, edit tx: saved_state.Tx) {
    after.update_tasks(tx.now)
    if tx.role >= Role.coordinator.rank {
      after.give_notices(before, tx.now)
      after.queue_mail(before, edit tx)
    }

    after.drop_mail_of_leavers()
  }

  // This runs after every change, and nothing is saved if a rule is broken. Each `keeps_rule` is
  // also proved for every mutation.
  fn rules(before: State, after: State, edit tx: saved_state.Tx) {
    State {
      names,
      postings,
      districts,
      duties,
      measures,
      reopenings,
      tasks,
      tallies,
      log,
      notices,
      unsent,
    } = after

    is_coordinator = tx.role >= Role.coordinator.rank
    posting = before.postings.get(tx.user_id)

    // A name signs its owner's reports, so an officer can't change their own either.
    only_own_first_name =
      names.all_changes(before.names, (id, old_name, _) => id == tx.user_id and old_name is none)
    kept_names = tx.keeps_rule(
      "only a coordinator can change a name, or set someone else's name",
      only_own_first_name or is_coordinator,
    )
    proved require kept_names

    same_setup = districts.all_changes(before.districts, (_, _, _) => false)
      and duties.all_changes(before.duties, (_, _, _) => false)
      and postings.all_changes(before.postings, (_, _, _) => false)
    kept_setup = tx.keeps_rule(
      "only a coordinator changes districts, duties and postings",
      same_setup or is_coordinator,
    )
    proved require kept_setup

    same_measures = measures.all_changes(before.measures, (_, _, _) => false)
    kept_same_measures = tx.keeps_rule(
      "changing a level or a duty never changes what's in place",
      same_setup or same_measures,
    )
    proved require kept_same_measures

    // The exception is a coordinator's reopening of a required duty that was marked by mistake.
    by_own_officer = measures.all_changes(before.measures, (slot, _, measure) => {
      if is_coordinator { measure is none and after.requires(slot) } else { posting == slot.0 }
    })

    kept_by_own_officer =
      tx.keeps_rule("only a district's officers mark its measures", by_own_officer)
    proved require kept_by_own_officer

    reopening_is_kept = measures.all_changes(before.measures, (slot, _, _) => {
      not is_coordinator or reopenings.has(slot)
    })
      and reopenings.all_changes(before.reopenings, (slot, old_reopening, new_reopening) => {
        if new_reopening is not none {
          is_coordinator
            and old_reopening is none
            and before.measures.has(slot)
            and not measures.has(slot)
        } else {
          not is_coordinator
            and posting == slot.0
            and (measures.has(slot) or not after.requires(slot))
        }
      })

    kept_reopening_is_kept = tx.keeps_rule(
      "a reopening stays until one of its district's officers answers it",
      reopening_is_kept,
    )
    proved require kept_reopening_is_kept

    never_overwritten = measures.all_changes(before.measures, (_, old_measure, new_measure) => {
      old_measure is none or new_measure is none
    })

    kept_never_overwritten =
      tx.keeps_rule("a measure that's in place is never overwritten", never_overwritten)
    proved require kept_never_overwritten

    // Anyone's change may open or close a task, but only a hold-up edits one.
    own_holdups = tasks.all_changes(before.tasks, (slot, old_task, new_task) => {
      old_task is none or new_task is none or (not is_coordinator and posting == slot.0)
    })

    kept_own_holdups =
      tx.keeps_rule("only a district's officers say what's holding up its tasks", own_holdups)
    proved require kept_own_holdups

    clocks_are_true = tasks.all_changes(before.tasks, (_, old_task, new_task) => {
      task = new_task else return true
      if old_task is some(earlier) {
        task.opened_at == earlier.opened_at
      } else {
        task.opened_at == tx.now and task.holdup is none
      }
    })

    kept_clocks_are_true =
      tx.keeps_rule("a task starts afresh when it appears, and keeps its clock", clocks_are_true)
    proved require kept_clocks_are_true

    required_stays = measures.all_changes(before.measures, (slot, _, measure) => {
      is_coordinator or measure is not none or not after.requires(slot)
    })

    kept_required_stays = tx.keeps_rule("no officer stands down a required measure", required_stays)
    proved require kept_required_stays

    none_forgotten = duties.all_changes(before.duties, (_, _, duty) => duty is not none)
      and districts.all_changes(before.districts, (id, _, district) => {
        district is not none or (measures.count_under(id) == 0 and reopenings.count_under(id) == 0)
      })
      and measures.all_changes(before.measures, (slot, _, measure) => {
        measure is none or (districts.has(slot.0) and duties.has(slot.1))
      })

    kept_none_forgotten = tx.keeps_rule("a measure keeps its district and its duty", none_forgotten)
    proved require kept_none_forgotten

    same_titles = duties.all_changes(before.duties, (id, old_duty, new_duty) => {
      (some(was), some(now)) = (old_duty, new_duty) else return true
      was.definition.titles() == now.definition.titles() or not before.has_locked_titles(id)
    })

    kept_same_titles = tx.keeps_rule("a duty that may be running keeps its titles", same_titles)
    proved require kept_same_titles

    kept_is_logged = tx.keeps_rule(
      "each change to a level, a measure or a hold-up is logged",
      all_is_logged(before, after),
    )
    proved require kept_is_logged

    kept_log_is_true = tx.keeps_rule(
      "an entry says just what was done, by whom and when",
      new_entries_are_true(before, after, tx),
    )
    proved require kept_log_is_true

    // These two are the rest of that rule, which is too much to prove in one piece.
    kept_log_is_brief = tx.keeps_rule(
      "an entry says just what was done, by whom and when",
      new_entries_are_few(before, after),
    )
    proved require kept_log_is_brief

    kept_log_is_whole = tx.keeps_rule(
      "an entry says just what was done, by whom and when",
      new_entries_are_whole(before, after, tx),
    )
    proved require kept_log_is_whole

    kept_acknowledgements_are_logged = tx.keeps_rule(
      "an acknowledgement is logged as that, and nothing else is",
      acknowledgements_are_logged(before, after),
    )
    proved require kept_acknowledgements_are_logged

    one_of_each = all_new_pairs(before, after, (first, second) => {
      (first, second) is (:reported(_, _), :acknowledged) | (:acknowledged, :reported(_, _))
    })

    kept_one_of_each =
      tx.keeps_rule("only a report and its acknowledgement are logged together", one_of_each)
    proved require kept_one_of_each

    // This one is only guarded, since a proof doesn't know that a later id sorts after an earlier.
    report_is_first = all_new_pairs(before, after, (first, _) => first is :reported(_, _))
    tx.guard_rule("a report is logged before its acknowledgement", report_is_first)

    kept_log_is_signed = tx.keeps_rule(
      "an entry is signed with the name that its author has then",
      new_entries_are_signed(before, after, tx),
    )
    proved require kept_log_is_signed

    log_is_fixed = log.all_old_rows(before.log, _ => false)
    kept_log_is_fixed = tx.keeps_rule("the log is never rewritten", log_is_fixed)
    proved require kept_log_is_fixed

    kept_revisions_rise =
      tx.keeps_rule("each change raises its revision", revisions_rise(before, after))
    proved require kept_revisions_rise

    // Past the limit, a report has to do a task, reopen a duty or answer a reopening. Those can't
    // repeat without a coordinator.
    within_limit = tallies.all_changes(before.tallies, (slot, _, _) => {
      tally = after.tally(slot)
      does_task = measures.has(slot) != before.measures.has(slot)
        and (before.measures.has(slot) or before.requires(slot))
      reopens_or_answers = reopenings.has(slot) != before.reopenings.has(slot)
      tally == before.tally(slot).with_report(tx.now)
        and (tally.that_day <= rows.daily_reports or does_task or reopens_or_answers)
    })

    kept_within_limit = tx.keeps_rule("a duty takes only so many reports a day", within_limit)
    proved require kept_within_limit

    notices_are_due = districts.all().keys().all(id => {
      is_due = is_coordinator and has_news(before, after, id)
      after.notice_count(id) == before.notice_count(id) + if is_due { 1 } else { 0 }
    }) and notices.all_changes(before.notices, (id, was, _) => was is not none or districts.has(id))

    kept_notices_are_due = tx.keeps_rule(
      "a district gets a notice just when a coordinator changes what it has to do",
      notices_are_due,
    )
    proved require kept_notices_are_due

    by_own_officer_once = notices.all_changes(before.notices, (id, was, notice) => {
      some(Notice { number, answer: :acknowledged(acknowledgement) }) = notice else return true
      not is_coordinator
        and posting == id
        and before.wait(id) is not none
        and was?.number == number
        and acknowledgement == Acknowledgement { author: before.name_of(tx.user_id), at: tx.now }
    })

    kept_by_own_officer_once = tx.keeps_rule(
      "only a district's officers acknowledge, and only its latest notice, once",
      by_own_officer_once,
    )
    proved require kept_by_own_officer_once

    // Only the button ends that warning. A coordinator's notice keeps it up to date.
    warning_stays = is_coordinator or notices.all_changes(before.notices, (id, _, _) => {
      wait = before.wait(id) else return true
      wait.required_again.is_empty() or all_reported(before, after, _ => false)
    })

    kept_warning_stays =
      tx.keeps_rule("an officer's report never clears what's required again", warning_stays)
    proved require kept_warning_stays

    waits_are_true = notices.all_changes(before.notices, (id, _, _) => {
      wait = after.wait(id) else return true
      if before.wait(id) is some(earlier) {
        wait.since == earlier.since
      } else {
        wait.since == tx.now and after.notice_count(id) > before.notice_count(id)
      }
    })

    kept_waits_are_true =
      tx.keeps_rule("a wait starts with a notice, and keeps its clock", waits_are_true)
    proved require kept_waits_are_true

    rises_are_chased = districts.all_changes(before.districts, (id, _, district) => {
      now = district else return true
      follows_any_rise(before, id, now.level, after.wait(id)?.chase, tx.now)
    })

    kept_rises_are_chased =
      tx.keeps_rule("a district that rises to Orange or Red is due to be chased", rises_are_chased)
    proved require kept_rises_are_chased

    mail_is_kept = postings.all().keys().all(user_id => {
      id = district_to_mail(before, after, tx.members, user_id) else return true
      unsent.has((id, user_id))
    }) and unsent.all().keys().all(key => postings.get(key.1) == key.0)

    kept_mail_is_kept = tx.keeps_rule(
      "a notice has a mail for each of its officers, and for nobody else",
      mail_is_kept,
    )
    proved require kept_mail_is_kept

    // The rules look only at what has changed. These never run, so they cover every row.
    if not tx.skips_proof {
      proved require every slot: Slot { after.has_task_if_due(slot) }

      // A measure that may be running keeps its district and its titles, until one of that
      // district's officers ends it.
      proved require every slot: Slot {
        if before.may_be_running(slot)
            and before.districts.has(slot.0)
            and before.duties.row(slot.1) is some(was) {
          districts.has(slot.0)
            and duties.row(slot.1) is some(now)
            and now.definition.title == was.definition.title
            and now.definition.undo_title == was.definition.undo_title
            and (after.may_be_running(slot) or (not is_coordinator and posting == slot.0))
        }
      }
    }
  }

  // These are proved for every mutation too. A start also tests them on rows that another build
  // saved.
  fn invariants(before: State, after: State, edit checks: saved_state.Checks) {
    State { postings, districts, measures, reopenings, log, .. } = after
    none_stranded = districts.all_changes(before.districts, (id, _, district) => {
      district is not none or (log.count_under(id) == 0 and after.officers_of(id).is_empty())
    })
      and postings.all_new_values(before.postings, id => id, id => districts.has(id))
      and log.all_changes(before.log, (key, _, entry) => entry is none or districts.has(key.0))

    kept_none_stranded =
      checks.keeps_rule("an officer and a log keep their district", none_stranded)
    proved require kept_none_stranded

    is_answered = measures.all_changes(before.measures, (slot, _, measure) => {
      measure is none or not reopenings.has(slot)
    })
      and reopenings.all_changes(before.reopenings, (slot, _, reopening) => {
        reopening is none or not measures.has(slot)
      })

    kept_is_answered =
      checks.keeps_rule("putting a duty in place answers its reopening", is_answered)
    proved require kept_is_answered

    kept_tasks_match = checks.keeps_rule(
      "the tasks match what's required and what's in place",
      tasks_still_match(before, after),
    )
    proved require kept_tasks_match
  }
}

// So no district, duty or report can ever look again as it did on an older screen.
fn revisions_rise(before: State, after: State) -> Bool {
  after.districts.all_changes(before.districts, (_, old_district, new_district) => {
    (some(was), some(now)) = (old_district, new_district) else return true
    now.revision > was.revision
  })
    and after.duties.all_changes(before.duties, (_, old_duty, new_duty) => {
      (some(was), some(now)) = (old_duty, new_duty) else return true
      now.revision > was.revision
    })
    and after.tallies.all_changes(before.tallies, (slot, _, _) => is_revised(before, after, slot))
    and all_reported(before, after, slot => is_revised(before, after, slot))
}

fn is_revised(before: State, after: State, slot: Slot) -> Bool {
  after.tally(slot).revision > before.tally(slot).revision
}

// If coming to `level` is a rise to Orange or Red, the district's chase has to be due in 30
// minutes, or else still due when it was.
fn follows_any_rise(before: State, id: Text, level: Level, chase: Chase?, now: Moment) -> Bool {
  was = before.districts.get(id)?.level else return true
  if (was, level) is not (:green | :yellow, :orange | :red) | (:orange, :red) { return true }
  some(:due(at)) = chase else return false
  at == if before.wait(id)?.chase is some(:due(earlier)) { earlier } else { now + 30m }
}

// Tests each slot whose task, measure, district or duty has changed.
fn tasks_still_match(before: State, after: State) -> Bool {
  State { districts, duties, measures, tasks, .. } = after
  tasks.all_changes(before.tasks, (slot, _, _) => after.has_task_if_due(slot))
    and measures.all_changes(before.measures, (slot, _, _) => after.has_task_if_due(slot))
    and districts.all_changes(before.districts, (id, _, _) => {
      duties.all().keys().all(duty_id => after.has_task_if_due((id, duty_id)))
    })
    and duties.all_changes(before.duties, (id, _, _) => {
      districts.all().keys().all(district_id => after.has_task_if_due((district_id, id)))
    })
}

// There's a task wherever what's in place differs from what's required, and nowhere else.
pub fn State.has_task_if_due(self, slot: Slot) -> Bool {
  @tasks.has(slot)
    == (@districts.has(slot.0) and @duties.has(slot.1) and @requires(slot) != @measures.has(slot))
}

pub fn State.write_log(
  edit self,
  edit tx: saved_state.Tx,
  district_id: Str,
  event: Event,
  note: Note,
) {
  entry = Entry { author_id: tx.user_id, at: tx.now, event, note, signature: @name_of(tx.user_id) }
  @log.insert((district_id, tx.new_id()), Private(district_id, entry))
}

// The stored data, and the rules that every change to it follows.
import error
import server/saved_state { Tx }
import server/store
import ./access
import ./facts { Fact }
import ./methods { Method }
import ./values { Label, Name, RecordId, Year }

pub type Role = site_manager | analyst | auditor

// What a bearer token allows. Only the token's hash is kept.
pub data ApiKey { holder: Label, role: Role, sites: List<Name>, hash: Text }

pub data KeyIndexes { hash: store.Index<Text> }

KeyIndexes is store.Indexes<Text, ApiKey> {
  fn add_keys(edit self, _id: Text, key: ApiKey) { @hash.add_unique(key.hash) }
}

pub data Record { fact: Fact, posted_by: Label, posted_at: Moment }
pub data RecordIndexes { topic: store.Index<(Text, Text)> }

RecordIndexes is store.Indexes<RecordId, Record> {
  fn add_keys(edit self, _id: RecordId, record: Record) {
    (kind, subject) = record.fact.topic()
    @topic.add((kind.name, subject))
  }
}

// `statement` is the JSON as it was published, so that no later release can alter it. The first
// release saved no `method`.
pub data Report {
  year: Year,
  revision: RecordId,
  published_by: Label,
  published_at: Moment,
  statement: Text,
  method: Method = :first_release,
}

pub type State {
  pub keys: store.Table<Text, ApiKey, store.InMemory, KeyIndexes> = store.Table(),
  pub records: store.Table<RecordId, Record, store.InMemory, RecordIndexes> = store.Table(),
  pub revision: RecordId = 0,
  pub reports: store.Table<Int, Report> = store.Table(),
}

pub State is store.Tables

pub const database = saved_state.Database<State>.new()

// The library's role for an administrator. Everyone who signs in with a key has 0.
pub const admin_role = 1

pub State is saved_state.Stored {
  // A key may be revoked while a request that used it is still running.
  fn check_caller(self, user: saved_state.AppUser, _now: Moment) {
    if user.key_hash is not none and not @keys.has(user.id) {
      fail error.new(401, code: "key_revoked")
    }
  }

  fn rules(before: State, after: State, edit tx: Tx) {
    State { keys, records, revision, reports } = after

    by_admin = keys.all_changes(before.keys, (_, _, _) => tx.role == admin_role)
    tx.guard_rule("only an administrator issues or revokes a key", by_admin)

    only_appended = before.revision <= revision
      and records.all_changes(before.records, (id, old_record, _) => {
        old_record is none and before.revision < id <= revision
      })

    history_is_kept =
      tx.keeps_rule("records are only added, after every earlier revision", only_appended)
    proved require history_is_kept

    by_right_person = records.all_changes(before.records, (_, _, new_record) => {
      new_record is some(record) and access.key_may_post(before, tx.user_id, record.fact)
    })

    posts_are_allowed =
      tx.keeps_rule("a record is posted by a key whose role and sites allow it", by_right_person)
    proved require posts_are_allowed

    by_analyst = reports.all_changes(
      before.reports,
      (_, _, _) => before.keys.get(tx.user_id)?.role == :analyst,
    )
    analysts_publish = tx.keeps_rule("only an analyst publishes a report", by_analyst)
    proved require analysts_publish

    only_new = reports.all_old_rows(before.reports, _ => false)
    reports_are_kept = tx.keeps_rule("a published report is never changed or removed", only_new)
    proved require reports_are_kept
  }
}

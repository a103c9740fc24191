// What the server saves. Rows are held in memory, and each change is synced to a log on disk before
// the reply is sent. rules.stet has the rules that every change has to follow.
part rules
part rule_checks
part payout_checks

import system
import server/members
import server/private_rows
import server/private_rows { Private }
import server/saved_state
import server/store
import ../share/advert { Advert }
import ../share/checking
import ../share/history { History }
import ../share/terms { Amount, Terms }
import ./best_advert
import ./complaint { Complaint, Report, Status }
import ./finding
import ./grant { Grant, Payment, Stage }
import ./payout { Line, LineResult, Payout }
import ./roles { Role }

// A form shows the message that follows each `where`.
pub type UserName = Text
  where not it.is_blank() and it.char_count() <= 100, "Enter a name of up to 100 characters."

pub type Title = Text
  where not it.is_blank() and it.char_count() <= 80, "Enter a name of up to 80 characters."

pub data Promotion { title: Title, adverts: History<Advert> }

// A copy of the settings that a complaint's basket was checked against.
pub data SettingsFound { terms: Terms }

pub type NoteText = Text
  where not it.is_blank() and it.char_count() <= 1_000, "Enter a note of up to 1,000 characters."

pub data Note { text: NoteText, author_id: Text, at: Moment }

pub const first_number = 1001

pub data ComplaintIndexes {
  shopper: store.Index<Text>,
  code: store.Index<Text>,
  status: store.Index<Text>,
}

pub ComplaintIndexes is store.Indexes<Int, Private<Complaint>> {
  fn add_keys(edit self, _number: Int, stored: Private<Complaint>) {
    @shopper.add(stored.owner)
    @code.add(stored.read_for_index(@code).report.code)
    @status.add(stored.read_for_index(@status).status.name)
  }
}

// The owner of the rows that no shopper may read. No account has this id.
pub const team_owner = "the checkout team"

pub fn for_team<T>(take row: T) -> Private<T> { Private(team_owner, row) }

// What's in a private row. Only a claim can call this.
pub spec fn contents<T: Copy>(row: Private<T>?) -> T? {
  stored = try row
  stored.read(private_rows.read_as(stored.owner))
}

pub spec fn State.grant(self, report: Int) -> Grant? { contents(@grants.row(report)) }
pub spec fn State.payout(self, number: Int) -> Payout? { contents(@payouts.row(number)) }

// What that shopper is told about the payment of that complaint's grant.
pub spec fn payment_shown(db: State, shopper_id: Str, number: Int) -> Payment? {
  granted = try db.grant(number)
  if granted.shopper_id != shopper_id { return none }
  if granted.stage is :paid(at) { :paid(at) } else { :to_come }
}

// Only access.stet can look inside a private row.
pub type State {
  // By user id. Show these to others, and not email addresses.
  pub names: store.Table<Text, UserName> = store.Table(),
  pub promotions: store.Table<Text, Promotion> = store.Table(),              // by code, in capitals
  pub settings: store.Table<Text, Private<History<Terms>>> = store.Table(),  // by code

  // By number. Each is owned by its shopper.
  pub complaints: store.Table<Int, Private<Complaint>, store.InMemory, ComplaintIndexes> =
    store.Table(),

  // By the complaint's number.
  pub settings_found: store.Table<Int, Private<SettingsFound>> = store.Table(),

  // By the complaint's number, and then the note's id.
  pub notes: store.Table<(Int, Text), Private<Note>> = store.Table(),
  pub grants: store.Table<Int, Private<Grant>> = store.Table(),    // by the complaint's number
  pub payouts: store.Table<Int, Private<Payout>> = store.Table(),  // by number, from 1
}

pub State is store.Tables

pub const database = saved_state.Database<State>.new()

// Users sign in with an email address that they've shown is theirs. Their session is in a cookie.
pub const store_options: saved_state.Options = saved_state.Options {
  max_change_bytes: system.no_limit,  // A revised advert is saved along with all of its complaints.
  members: members.Options {
    token_transport: :cookie,
    names: :confirmed_emails,
    top_role: Role.admin.rank(),  // so that an admin who leaves can be removed by another
  },
}

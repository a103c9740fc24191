// Stands in for the release before payouts, since this one's rules let no scene make its grants.
import server/members
import server/private_rows { Private }
import server/rules
import server/saved_state
import server/scenarios { run_command, start }
import server/store
import ../share/history { History }
import ../share/terms { Terms }
import ./complaint { Complaint, Event, Report }
import ./fixtures { save20, set_up, toys }
import ./main { serve, test_settings }
import ./state { ComplaintIndexes, for_team, Note, Promotion, SettingsFound, UserName }

type EarlierState {
  names: store.Table<Text, UserName> = store.Table(),
  promotions: store.Table<Text, Promotion> = store.Table(),
  settings: store.Table<Text, Private<History<Terms>>> = store.Table(),
  complaints: store.Table<Int, Private<Complaint>, store.InMemory, ComplaintIndexes> =
    store.Table(),
  settings_found: store.Table<Int, Private<SettingsFound>> = store.Table(),
  notes: store.Table<(Int, Text), Private<Note>> = store.Table(),
}

EarlierState is store.Tables

EarlierState is saved_state.Stored {
  keeps_members = true
  keeps_jobs = true

  fn rules(_before: EarlierState, _after: EarlierState, edit _tx: saved_state.Tx) {}
}

const earlier = saved_state.Database<EarlierState>.new()

// Plays a scene on data in which Cy has an account, and was granted $9.00 on complaint 1001.
pub fn play(scene: fn()) {
  scenarios.run(
    either_release,
    autostart: false,
    settings: test_settings().map(it => it[..]),
    () => {
      expect run_command("RELEASE=earlier").exit_code == 0
      start([])
      scene()
    },
  )
}

fn either_release() -> u8 {
  if Env.get("RELEASE") != "earlier" { return serve() }
  save_grant() catch e { panic("{e}") }
  0
}

fn save_grant() {
  with saved_state.Store = earlier.open(state.store_options) {
    password = members.hash_password("a-password", earlier)
    earlier.change(rules.no_caller(), (db, tx) => {
      cy = members.add_account(edit tx, "cy@example.com", password, earlier)
      members.confirm_address(edit tx, cy.id, cy.name, members.allowed_by_app(), earlier)
      db.names.put(cy.id, "Cy")

      adverts = History(save20(), "", tx.now)
      db.promotions.put("WINTER", Promotion { title: "Winter sale", adverts })
      db.settings.put("WINTER", for_team(History(set_up(), "", tx.now)))

      report = Report { code: "WINTER", basket: toys(45), comment: "", at: tx.now }
      var granted = Complaint { report, advert: save20() }
      granted.record(Event { step: :granted, author_id: "", at: tx.now })
      db.complaints.put(1001, Private(cy.id, granted))
      db.settings_found.put(1001, for_team(SettingsFound { terms: set_up() }))
    })
  }
}

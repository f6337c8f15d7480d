// Stands in for a release that kept the invisible characters in an address. It has some of
// `State`'s tables but none of its rules, which would refuse those rows.
import io
import json { Json }
import time
import server/rules
import server/saved_state
import server/saved_state_disk
import server/scenarios
import server/store
import ./main
import ./scenes { token_settings }
import ./standing { Activity, Removal }
import ./state {
  ActivityKey, Customer, Person, PersonIndexes, RemovalKey, activity_key, removal_key,
}

type Earlier {
  customers: store.Table<Text, Customer> = store.Table(),
  people: store.Table<(Text, Text), Person, store.InMemory, PersonIndexes> = store.Table(),
  activity: store.Table<ActivityKey, Activity, store.OnDisk> = store.Table(),
  removals: store.Table<RemovalKey, Removal, store.OnDisk> = store.Table(),
  last_removed: store.Table<(Text, Text), time.Date> = store.Table(),
}

Earlier is store.Tables

Earlier is saved_state.Stored {
  fn rules(_before: Earlier, _after: Earlier, edit _tx: saved_state.Tx) {}
}

const database = saved_state.Database<Earlier>.new()

data Reported is Json { active: List<Text>, removed: List<Text> }

// Starts the server on data in which acme's `active` people edited on 2026-01-10, and its `removed`
// ones were removed on 2026-01-20.
pub fn with_earlier_data(active: List<Text>, removed: List<Text>, scene: fn()) {
  reported = json.encode(Reported { active, removed })
  scenarios.run(
    main.main,
    autostart: false,
    settings: token_settings() + ["DATA=data"],
    files: [("reported.json", reported.bytes)],
    other_programs: run_earlier,
    scene: () => {
      expect scenarios.run_command("", program: "earlier").exit_code == 0
      scenarios.start([])
      scene()
    },
  )
}

fn run_earlier(_name: Str) -> u8 {
  save(json.decode<Reported>(io.read("reported.json"))) catch e { panic("{e}") }
  0
}

fn save(reported: Reported) {
  at = time.parse("2026-01-10T12:00:00Z") else panic("that's a time")
  edited = Activity { at, workspace: "design", project: "logo", role: :member, action: :edit }
  removal = Removal { workspace: none, change: :removed, at: at + 240h, reported_at: at + 240h }
  with saved_state.Store = saved_state_disk.open(database) {
    database.change(rules.no_caller(), (state, _) => {
      state.customers.insert("acme", Customer { name: "Acme" })
      for number, person in reported.active {
        state.people.insert(("acme", person), Person { number, first_day: time.date(at) })
        state.activity.insert(activity_key(("acme", person), edited), edited)
      }

      for person in reported.removed {
        state.removals.insert(removal_key(("acme", person), removal), removal)
        state.last_removed.insert(("acme", person), time.date(removal.at))
      }
    })
  }
}

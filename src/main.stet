// A service that works out who is billable each day, and settles each quarter against a customer's
// annual contract. NOTES.md lists the rules that must always hold, and README.md what checks each.

import cores
import settings
import system
import server/config
import server/http
import server/saved_state
import server/saved_state_disk
import ./access
import ./activity
import ./closing
import ./contracts
import ./customers
import ./notices { Mailer }
import ./removals
import ./state { database, operator_role }
import ./statements
import ./usage

fn add_routes(edit router: http.Router<Text>, mailer: Mailer?) {
  from mailer

  customers.add_routes(edit router)
  contracts.add_routes(edit router)
  activity.add_routes(edit router)
  removals.add_routes(edit router)
  usage.add_routes(edit router)
  statements.add_routes(edit router)
  closing.add_job(edit router)
  notices.add_job(edit router, mailer)
  router.health("/healthz", () => true)
}

fn main() {
  system.private_file_modes()  // so that this machine's other users can't read what it saves
  host = settings.host("HOST") else "127.0.0.1"
  port = settings.port("PORT") else 8080
  tokens = access.read_vendor_tokens()
  mailer = notices.read_mailer()
  http_config = http.Config { max_body: 65_536, staff_role: operator_role }

  // Check the settings first, since opening the data may upgrade it, and that can't be undone.
  http_config.validate(host)
  with saved_state.Store = saved_state_disk.open(database) {
    cores.each(config.core_count(port), _ => {
      http.serve(
        host,
        port,
        http_config,
        request => access.sign_in(tokens, request),
        http.coded_errors,
        router => add_routes(edit router, mailer),
        store: database.upkeep(),
      )
    })
  }
}

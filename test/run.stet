// A check of the built server, for what a simulation can't show: real sockets and files.
//
// This runs in an empty folder, with the program's path in PROGRAM, a free port in PORT, and its
// address in URL.
import exec
import json { Json }
import settings
import web

data Customer is Json { id: Text, name: Text }

const operator_token: Literal = "operator-token-for-the-script"
const product_token: Literal = "product-token-for-the-script"

// Starts the server, and waits until it says that it's ready.
fn start() -> exec.Child {
  program = settings.program("PROGRAM") else panic("PROGRAM isn't set")
  options = exec.Start {
    output: :pipe,
    error: :inherit,
    settings: [
      exec.EnvVar { name: "OPERATOR_TOKENS", value: "olga:{operator_token}" },
      exec.EnvVar { name: "PRODUCT_TOKENS", value: "app:{product_token}" },
    ],
    overrides: exec.any_environment(),
  }

  :started(server) = exec.start(program, options) else panic("the server didn't start")
  if Exec.stream(server, :output)?.next() is none { panic("the server didn't start") }
  server
}

fn main() {
  url = settings.url("URL") else panic("URL isn't set")
  var operator = web.Client { site: web.site(url) }, server = start()
  operator.auth = web.bearer_from_secret(copy operator_token, url)
  _ = operator.post_json<Customer>("/customers", json.encode(Customer { id: "acme", name: "Acme" }))

  if exec.stop(server, :term, 10s) is not :exited(0) { panic("the server didn't stop cleanly") }
}

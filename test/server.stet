// Starts the built server and calls it, for the scripts here and in slow/.
import exec
import json
import settings
import web

const admin_token = "a-long-token-for-this-script"

// Starts the server, and waits until it says that it's ready.
pub fn start() -> exec.Child {
  program = settings.program("PROGRAM") else panic("PROGRAM isn't set")
  options = exec.Start {
    output: :pipe,
    env: [exec.Variable { name: "ADMIN_TOKENS", value: "root:{admin_token}" }],
    overrides: exec.any_environment(),
  }

  :started(server) = exec.start(program, options) else panic("the server didn't start")
  if Exec.stream(server, :output)?.next() is none { panic("the server didn't start") }
  server
}

fn client(token: Str) -> web.Client {
  url = settings.url("URL") else panic("URL isn't set")
  web.Client { site: web.site(url), auth: web.bearer_from_secret(copy token, url), timeout: 5m }
}

pub fn person(key: json.Whole) -> web.Client {
  client(client(admin_token).post_json<json.Tree>("/keys", key).at("token").text())
}

pub fn post(by: web.Client, path: Url, body: json.Whole) { _ = by.post_json<json.Tree>(path, body) }

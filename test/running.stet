// Starts the built server for a script, calls it and stops it.
import exec
import json
import settings
import web

pub fn start() -> exec.Child {
  program = settings.program("PROGRAM") else panic("PROGRAM isn't set")
  options = exec.Start {
    output: :pipe,
    settings: [
      exec.EnvVar { name: "ADMIN_NAME", value: "ada" },
      exec.EnvVar { name: "ADMIN_PASSWORD", value: "a long password" },
    ],
    overrides: exec.any_environment(),
  }

  :started(server) = exec.start(program, options) else panic("the server didn't start")
  if Exec.stream(server, :output)?.next() is none { panic("the server didn't start") }
  server
}

pub fn stop(take server: exec.Child) {
  if exec.stop(server, :term, 30s) is not :exited(0) { panic("the server didn't stop cleanly") }
}

// Sends a request, which has to succeed, and says so if it was slow.
pub fn call(api: web.Client, method: Str, path: Url, body: Str = "") -> json.Doc {
  started = Clock.monotonic()
  request = if body == "" {
    web.Request { method }
  } else {
    web.Request { method, body: :bytes("application/json", body) }
  }

  response = api.request(path, request)
  taken = Clock.monotonic() - started
  if taken > 300ms { Console.print("{method} {Str(path)} took {taken}") }
  json.parse(if response.body.is_empty() { "null".bytes } else { response.body[..] })
}

pub fn expect_items(api: web.Client, path: Url, wanted: Int) {
  found = call(api, "GET", path).at("items").items().count()
  if found != wanted { panic("a list has {found} items, and not {wanted}") }
}

pub fn log_in() -> web.Client {
  url = settings.url("URL") else panic("URL isn't set")
  var api = web.Client { site: web.site(url) }
  token =
    call(api, "POST", "/login", `{"name":"ada","password":"a long password"}`).at("token").text()
  api.auth = web.bearer_from_secret(copy token, url)
  api
}

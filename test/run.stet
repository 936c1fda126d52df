// Checks that the built server keeps its data on a real disk through a kill, and stops cleanly.
// It runs in an empty folder, with the program's path in PROGRAM and its address in URL.
import exec
import json
import settings
import web

fn start() -> exec.Child {
  program = settings.program("PROGRAM") else panic("PROGRAM isn't set")
  options = exec.Start {
    output: :pipe,
    error: :inherit,
    overrides: exec.any_environment(),
    settings: [
      exec.EnvVar { name: "CURATOR_NAME", value: "cora" },
      exec.EnvVar { name: "CURATOR_PASSWORD", value: "a long password" },
    ],
  }

  :started(server) = exec.start(program, options) else panic("the server didn't start")

  // It prints a line once it's ready.
  if Exec.stream(server, :output)?.next() is none { panic("the server didn't start") }
  server
}

fn put(api: web.Client, path: Url, body: Str) {
  _ = api.request(path, web.Request { method: "PUT", body: :bytes("application/json", body) })
}

fn main() {
  url = settings.url("URL") else panic("URL isn't set")
  var api = web.Client { site: web.site(url) }, server = start()
  login = api.post_json<json.Tree>("/login", `{"name":"cora","password":"a long password"}`)
  api.auth = web.bearer_from_secret(login.at("token").text(), url)
  put(api, "/formats/txt", `{"media_type":"text/plain","risk":"safe"}`)
  upload = web.Request { method: "POST", body: :bytes("text/plain", "Dear Ann") }
  id = json.parse(api.request("/items?name=letter.txt&format=txt", upload).body).at("id").text()

  _ = exec.stop(server, :kill, 0s)
  server = start()
  if api.get("/items/{id}/files/0").body != "Dear Ann".bytes { panic("the original is lost") }

  if exec.stop(server, :term, 10s) is not :exited(0) { panic("the server didn't stop cleanly") }
}

// Helpers for the tests that run the real server on a simulated network, disk and clock.
import json
import tasks
import server/attachments
import server/scenarios {
  Reply, TestClient, anonymous, as_user, kill, main_host, read_file_bytes, remove_file, start, wait,
  write_file,
}
import ./main

const head_curator = ["CURATOR_NAME=cora", "CURATOR_PASSWORD=cora password"]

pub fn with_server(scene: fn()) { scenarios.run(main.main, settings: head_curator, scene) }

pub fn with_quota(quota: attachments.Options, scene: fn()) {
  scenarios.run(() => exit_code_of_server(quota), settings: head_curator, scene)
}

fn exit_code_of_server(quota: attachments.Options) -> u8 {
  main.serve(quota) catch _ { return 1 }
  0
}

pub fn before_and_after_restart(check: fn()) {
  check()
  kill()
  start([])
  check()
}

pub fn sign_up(name: Str) -> TestClient {
  as_user(name).with_login(anonymous().post("/join", "name={name}&password={name}+password", :form))
}

pub fn log_in(name: Str) -> TestClient {
  as_user(name)
    .with_login(anonymous().post("/login", "name={name}&password={name}+password", :form))
}

pub fn change_password(client: TestClient, password: Str, new_password: Str) -> Reply {
  client.post(
    "/password",
    json.object().put("password", password).put("new_password", new_password).finish(),
  )
}

pub fn set_role(curator: TestClient, name: Str, role: Str) -> Int {
  curator.put("/accounts/{name}/role", json.object().put("role", role).finish()).status()
}

pub fn format_body(risk: Str) -> Text {
  "\{\"media_type\":\"application/x-test\",\"risk\":\"{risk}\"}"
}

pub fn converter_body(from: Str, to: Str, loses: [Text], available: Bool = true) -> Text {
  json.object()
    .put("from", from)
    .put("to", to)
    .put("loses", loses)
    .put("available", available)
    .finish()
}

pub fn register_format(curator: TestClient, name: Str, risk: Str) {
  expect curator.put("/formats/{name}", format_body(risk)).status() == 200
}

pub fn register_feature(curator: TestClient, name: Str, essential: Bool) {
  expect curator.put("/features/{name}", "\{\"essential\":{essential}}").status() == 200
}

pub fn register_converter(
  curator: TestClient,
  name: Str,
  from: Str,
  to: Str,
  loses: [Text],
  available: Bool = true,
) {
  body = converter_body(from, to, loses, available)
  expect curator.put("/converters/{name}", body).status() == 200
}

// Registers this catalog, and returns the curator. Its features are layout and notes, and notes is
// essential.
//
//     wpd (obsolete) --lift--> rtf (at risk) --modern (loses layout)--> odt (safe)
pub fn set_up_small_catalog() -> TestClient {
  cora = log_in("cora")
  for (name, risk) in [("wpd", "obsolete"), ("rtf", "at_risk"), ("odt", "safe")] {
    register_format(cora, name, risk)
  }

  register_feature(cora, "layout", essential: false)
  register_feature(cora, "notes", essential: true)
  register_converter(cora, "lift", "wpd", "rtf", [])
  register_converter(cora, "modern", "rtf", "odt", ["layout"])
  cora
}

// The small catalog with a choice of routes. It also has txt, which is safe, and fonts. No feature
// is essential.
//
//     wpd --lift--> rtf --modern (loses layout)--> odt --flatten (loses fonts)--> txt
//     wpd --strip (loses fonts and notes)--> txt --dress--> odt
pub fn set_up_catalog() -> TestClient {
  cora = set_up_small_catalog()
  register_format(cora, "txt", "safe")
  for name in ["fonts", "notes"] { register_feature(cora, name, essential: false) }
  register_converter(cora, "flatten", "odt", "txt", ["fonts"])
  register_converter(cora, "strip", "wpd", "txt", ["fonts", "notes"])
  register_converter(cora, "dress", "txt", "odt", [])
  cora
}

pub fn admit(curator: TestClient, name: Str) -> TestClient {
  library = sign_up(name)
  expect set_role(curator, name, "library") == 200
  library
}

pub fn upload(client: TestClient, path: Str, contents: Str) -> Reply {
  client.call_with_bytes("POST", path, contents)
}

pub const new_item = "/items?name=a&format=wpd"

pub fn new_copy(item: Str) -> Text { "{item}/files?name=a&parent=0&converter=lift" }

// Uploads an original, and returns its item's path.
pub fn deposit(library: TestClient, query: Str = "format=wpd") -> Text {
  reply = upload(library, "/items?name=letter&{query}", "the original")
  expect reply.status() == 201
  "/items/{reply.text_at("id")}"
}

pub fn upload_copy(
  client: TestClient,
  item: Str,
  parent: Int,
  converter: Str,
  contents: Str,
) -> Reply {
  upload(client, "{item}/files?name=copy&parent={parent}&converter={converter}", contents)
}

// The copy's bytes are "by" and the converter's name.
pub fn convert(client: TestClient, item: Str, parent: Int, converter: Str) -> Reply {
  upload_copy(client, item, parent, converter, "by {converter}")
}

// Uploads a copy for each parent and converter, in order.
pub fn convert_all(client: TestClient, item: Str, conversions: [(Int, Text)]) {
  for (parent, converter) in conversions {
    expect convert(client, item, parent, converter).status() == 201
  }
}

// Returns the curator, the library and its item. Files 1 to 3 are a chain, and 4 is apart from it.
pub fn set_up_chain() -> (TestClient, TestClient, Text) {
  cora = set_up_catalog()
  ann = admit(cora, "ann")
  item = deposit(ann)
  convert_all(ann, item, [(0, "lift"), (1, "modern"), (2, "flatten"), (0, "lift")])
  (cora, ann, item)
}

pub fn set_essential(curator: TestClient, item: Str, essential: [Text]) {
  expect curator.put("{item}/features", json.object().put("essential", essential).finish()).status()
    == 200
}

pub fn withdraw(client: TestClient, item: Str, number: Int, reason: Str = "botched") -> Reply {
  client.put("{item}/files/{number}/withdrawal", json.object().put("reason", reason).finish())
}

pub fn reinstate(client: TestClient, item: Str, number: Int) -> Reply {
  client.delete("{item}/files/{number}/withdrawal")
}

// The contents of each of the item's files, by its number.
pub fn download_all(item: Str) -> List<Text> {
  List.filled_by(anonymous().get(item).int_at("files.size"), number => {
    download = anonymous().get("{item}/files/{number}")
    expect download.status() == 200
    download.body
  })
}

pub fn expect_download_to_fail(item: Str, number: Int) {
  expect anonymous().get("{item}/files/{number}").status() == 503
}

pub fn clear_mark(client: TestClient, item: Str, number: Int) -> Reply {
  client.delete("{item}/files/{number}/damage")
}

pub fn repair(client: TestClient, item: Str, number: Int, contents: Str) -> Reply {
  client.call_with_bytes("PUT", "{item}/files/{number}", contents)
}

// The status and the error's code.
pub fn refusal(reply: Reply) -> Text { "{reply.status()} {reply.text_at("error")}" }

// For each of the item's files, the copy whose withdrawal it shows, or a dash.
pub fn withdrawals_of(item: Str) -> Text {
  shown = anonymous().get(item)
  List
    .filled_by(shown.int_at("files.size"), number => {
      path = "files.{number}.withdrawn"
      if shown.json_at(path) == "null" { "-" } else { shown.json_at("{path}.file") }
    })
    .join(" ")
}

// The numbers of the item's files that are shown as damaged.
pub fn marks_of(item: Str) -> List<Int> {
  shown = anonymous().get(item)
  List
    .filled_by(shown.int_at("files.size"), number => Int(number))
    .filter(number => shown.json_at("files.{number}.damaged") == "true")
}

pub fn best_file(item: Str, query: Str) -> Int {
  anonymous().get("{item}/best?{query}").int_at("number")
}

// The plan's status, and then its starting file and its converters.
pub fn plan(client: TestClient, item: Str) -> Text {
  reply = client.get("{item}/plan")
  if reply.json_at("route") == "null" { return reply.text_at("status") }
  var words = "{reply.text_at("status")} {reply.int_at("route.start")}"
  for at in 0..reply.int_at("route.steps.size") {
    words.add(" {reply.text_at("route.steps.{at}.converter")}")
  }

  words
}

// The path of each item on the list, which is read a page at a time.
pub fn listed_items(client: TestClient, list: Str) -> List<Text> {
  var paths = List<Text>(), from = ""
  loop {
    page = client.get("{list}&limit=1&from={from}")
    for at in 0..page.int_at("items.size") { paths.push("/items/{page.text_at("items.{at}.id")}") }
    if page.json_at("next") == "null" { return paths }
    from = page.text_at("next")
  }
}

// The paths of the uploads on the server's disk, including those that are still arriving.
pub fn uploads_on_disk() -> List<Text> {
  paths = main_host().edit_disk(disk => disk.files.keys())

  // The names that begin with a dash are the store's own bookkeeping.
  paths.filter(path => path.starts_with("data/blobs/") and not path.starts_with("data/blobs/-"))
}

// Runs `interrupt` after the server has begun to store what `send` uploads, and before it has all
// of it. `send` is given a slow version of the client.
pub fn interrupted(
  client: TestClient,
  send: concurrent fn(TestClient) -> Reply,
  interrupt: concurrent fn(),
) -> Reply {
  stored = uploads_on_disk().size
  (reply, _) = tasks.all(
    () => send(client.with_slow_body(4s)),
    () => {
      wait(1s)
      expect uploads_on_disk().size == stored + 1
      interrupt()
    },
  )

  reply
}

pub fn interrupted_upload(client: TestClient, path: Str, interrupt: concurrent fn()) -> Reply {
  interrupted(client, slow => upload(slow, path, "a slow upload"), interrupt)
}

// `on_disk` is what the store wrote at `path`, which includes its checksums.
pub data StoredBytes { path: Text, on_disk: List<u8> }

// Finds what `send` uploads.
pub fn stored_by(send: fn()) -> StoredBytes {
  earlier = uploads_on_disk()
  send()
  path = uploads_on_disk().first_where(path => not earlier.has(path)) else panic("it was stored")
  StoredBytes { path, on_disk: read_file_bytes(path) else panic("it was listed") }
}

pub fn StoredBytes.flip_bit(self, at: Int) {
  var damaged = copy @on_disk
  damaged[at] ^= 1
  write_file(@path, damaged)
}

pub fn StoredBytes.restore(self) { write_file(@path, @on_disk) }

// Deposits an original and these copies of it. Returns the item's path, and each file's bytes.
pub fn deposit_with_copies(
  library: TestClient,
  conversions: [(Int, Text)],
  query: Str = "format=wpd",
) -> (Text, List<StoredBytes>) {
  var item = ""
  var files: List<StoredBytes> = [stored_by(() => { item = deposit(library, query) })]
  for conversion in conversions {
    files.push(stored_by(() => convert_all(library, item, [conversion])))
  }

  (item, files)
}

// Deposits "the letter" as letter.wpd, with layout and notes, and then a copy for each parent,
// converter and contents. Returns the item's path, and each file's bytes.
pub fn deposit_letter(
  library: TestClient,
  copies: [(Int, Text, Text)],
) -> (Text, List<StoredBytes>) {
  var item = ""
  original = stored_by(() => {
    path = "/items?name=letter.wpd&format=wpd&feature=layout&feature=notes"
    item = "/items/{upload(library, path, "the letter").text_at("id")}"
  })

  var files: List<StoredBytes> = [original]
  for (parent, converter, contents) in copies {
    files.push(stored_by(() => {
      expect upload_copy(library, item, parent, converter, contents).status() == 201
    }))
  }

  (item, files)
}

pub type Harm = flipped | missing

// Harms the stored bytes of the files with these numbers, and has a download mark each.
pub fn damage_files(item: Str, files: [StoredBytes], numbers: [Int], harm: Harm = :flipped) {
  for number in numbers {
    match harm {
      :flipped => files[number].flip_bit(3)
      :missing => remove_file(files[number].path)
    }

    expect_download_to_fail(item, number)
  }

  wait(1s)
}

pub fn lose_files(item: Str, files: [StoredBytes], numbers: [Int]) {
  damage_files(item, files, numbers, :missing)
}

// Stories of an item, as its files are withdrawn, damaged, brought back, repaired and sent again.
import server/scenarios { Reply, TestClient, anonymous, kill, remove_file, start, wait }
import ./main
import ./scenes {
  StoredBytes, admit, clear_mark, convert, converter_body, damage_files, deposit_with_copies,
  expect_download_to_fail, interrupted, log_in, lose_files, marks_of, plan, refusal,
  register_converter, reinstate, repair, set_up_small_catalog, stored_by, upload, uploads_on_disk,
  with_server, withdraw, withdrawals_of,
}

with scenarios

// `item` is the only one, and `ann` is its library.
data Story { cora: TestClient, ann: TestClient, item: Text }

// The item's risk, and then its plan.
fn Story.outlook(self) -> Text {
  list = @ann.get("/endangered")
  risk = if list.int_at("items.size") == 0 { "safe" } else { list.text_at("items.0.risk") }
  "{risk}: {plan(@ann, @item)}"
}

fn Story.best(self, opens: Str) -> Int? {
  reply = anonymous().get("{@item}/best?{opens}")
  if reply.status() == 406 { none } else { reply.int_at("number") }
}

fn Story.listed_damage(self) -> Text { @ann.get("/damaged").json_at("items.0.files") }

fn Story.answers(self) -> List<Text> {
  about_item = ["", "/plan", "/best?opens=wpd", "/best?opens=rtf", "/best?opens=odt"]
  about_item.map(path => @ann.get("{@item}{path}").body)
    + ["/items", "/endangered", "/damaged"].map(path => @ann.get(path).body)
}

fn before_and_after_restart(check: fn()) {
  check()
  kill()
  start([])
  check()
}

fn Story.withdraw_a_parent(self) {
  withdrawer = @cora.get("/accounts/{@ann.name}").text_at("id")
  expect withdraw(@ann, @item, 1, "botched").status() == 200
  before_and_after_restart(() => {
    expect withdrawals_of(@item) == "- 1 1 - -"
    shown = anonymous().get(@item)
    for number in [1, 2] {
      expect shown.text_at("files.{number}.withdrawn.by") == withdrawer
      expect shown.text_at("files.{number}.withdrawn.reason") == "botched"
    }

    expect @outlook() == "at_risk: planned 3 modern" and @best("opens=odt") == 4
    expect anonymous().get("{@item}/files/2").body == "by modern"
  })
}

fn Story.be_refused(self) {
  before = @answers()
  expect refusal(withdraw(@ann, @item, 0)) == "422 is_original"
  expect refusal(withdraw(@ann, @item, 1)) == "409 already_withdrawn"
  expect withdraw(@ann, @item, 9).status() == 404
  expect withdraw(@ann, @item, 3, "").status() == 400
  expect refusal(reinstate(@ann, @item, 2)) == "409 not_withdrawn"
  expect refusal(convert(@ann, @item, 1, "modern")) == "422 withdrawn_parent"
  expect refusal(withdraw(admit(@cora, "bo"), @item, 3)) == "403 not_your_item"
  expect @answers() == before
}

fn Story.reinstate_both(self) {
  expect withdraw(@cora, @item, 2).status() == 200 and withdrawals_of(@item) == "- 1 2 - -"
  expect reinstate(@ann, @item, 1).status() == 200 and withdrawals_of(@item) == "- - 2 - -"
  expect @outlook() == "at_risk: planned 3 modern"
  expect refusal(reinstate(@ann, @item, 2)) == "403 outranked"
  expect reinstate(@cora, @item, 2).status() == 200
}

fn Story.damage_the_safe_copy(self, files: [StoredBytes]) {
  damage_files(@item, files, [2])
  before_and_after_restart(() => {
    expect marks_of(@item) == [2] and @listed_damage() == "[2]"
    expect @outlook() == "at_risk: planned 3 modern" and @best("opens=odt") == 4
  })
}

fn Story.become_critical(self, files: [StoredBytes]) {
  lose_files(@item, files, [0, 3])
  expect @listed_damage() == "[0,2,3]" and @outlook() == "at_risk: planned 1 modern"
  expect @best("opens=wpd") is none and @best("opens=wpd&opens=rtf") == 1

  expect withdraw(@ann, @item, 1).status() == 200
  expect @outlook() == "critical: no_route" and @best("opens=wpd&opens=rtf&opens=odt") == 4
}

fn Story.be_rescued(self, files: [StoredBytes]) {
  files[0].restore()
  expect anonymous().get("{@item}/files/0").body == "the original" and marks_of(@item).has(0)
  expect clear_mark(@ann, @item, 0).status() == 403
  expect clear_mark(@cora, @item, 0).status() == 200
  expect refusal(clear_mark(@cora, @item, 0)) == "409 not_damaged"
  expect @outlook() == "obsolete: planned 0 lift modern"

  added = convert(@ann, @item, 3, "modern")
  expect added.status() == 201 and added.int_at("number") == 5
  expect @outlook() == "safe: safe 5" and @listed_damage() == "[2,3]"
}

test "an item's answers follow its files as they're set aside and brought back" {
  with_server(() => {
    cora = set_up_small_catalog()
    register_converter(cora, "quick", "wpd", "odt", ["notes"])
    ann = admit(cora, "ann")
    (item, files) = deposit_with_copies(
      ann,
      [(0, "lift"), (1, "modern"), (0, "lift"), (0, "quick")],
      "format=wpd&feature=layout&feature=notes",
    )

    story = Story { cora, ann, item }
    expect story.outlook() == "safe: safe 2"
    before = story.answers()
    story.withdraw_a_parent()
    story.be_refused()
    story.reinstate_both()
    expect story.answers() == before

    story.damage_the_safe_copy(files)
    story.become_critical(files)
    story.be_rescued(files)
  })
}

// The server wrote this before files could be set aside, for the catalog and the item of the test
// above. Only its padding has been left out.
const earlier_data = embed "before_set_aside/"

test "data from before files could be set aside opens with none set aside" {
  // A scene can't check a real password's hash, so it's test/set_aside.py that signs in as Ann.
  settings = ["CURATOR_NAME=hedda", "CURATOR_PASSWORD=hedda password"]
  scenarios.run(main.main, settings: settings, files: earlier_data, () => {
    hedda = log_in("hedda")
    item = "/items/{hedda.get("/items").text_at("items.0.id")}"
    expect withdrawals_of(item) == "- - - - -"
    for number in 0..5 {
      expect hedda.get(item).json_at("files.{number}.damaged") == "false"
    }

    expect hedda.get("/damaged").int_at("items.size") == 0

    story = Story { cora: hedda, ann: hedda, item }
    expect story.outlook() == "safe: safe 2"
    story.withdraw_a_parent()

    before = story.answers()
    for path in uploads_on_disk() { remove_file(path) }
    expect_download_to_fail(item, 0)
    wait(1s)
    expect repair(hedda, item, 0, "the original").status() == 200 and story.answers() == before
    expect anonymous().get("{item}/files/0").body == "the original"
  })
}

// ## Repairs

const letter: List<Text> = ["the letter", "the letter as rtf", "the letter as odt"]

// Returns the item's path, and each file's bytes.
fn deposit_letter(ann: TestClient) -> (Text, List<StoredBytes>) {
  var item = ""
  original = stored_by(() => {
    created = upload(ann, "/items?name=a&format=wpd&feature=layout&feature=notes", letter[0])
    item = "/items/{created.text_at("id")}"
  })

  var files: List<StoredBytes> = [original]
  for parent, converter in ["lift", "modern"] {
    path = "{item}/files?name=b&parent={parent}&converter={converter}"
    files.push(stored_by(() => { expect upload(ann, path, letter[parent + 1]).status() == 201 }))
  }

  (item, files)
}

fn Story.is_whole(self, number: Int) -> Bool {
  anonymous().get("{@item}/files/{number}").body == letter[number]
    and not marks_of(@item).has(number)
}

fn Story.repair_the_safe_copy(self, edit files: List<StoredBytes>) {
  damage_files(@item, files, [2])
  expect @outlook() == "at_risk: planned 1 modern" and @listed_damage() == "[2]"
  files[2] = stored_by(() => {
    reply = repair(@ann, @item, 2, letter[2])
    expect reply.status() == 200 and reply.int_at("files.size") == 3
    expect reply.body == anonymous().get(@item).body
  })

  before_and_after_restart(() => {
    expect @is_whole(2) and @outlook() == "safe: safe 2"
    for list in ["/damaged", "/endangered"] { expect @ann.get(list).int_at("items.size") == 0 }
  })
}

fn Story.be_refused_repairs(self, files: [StoredBytes]) {
  lose_files(@item, files, [0])
  expect @best("opens=wpd") is none
  before = @answers()
  expect repair(anonymous(), @item, 0, letter[0]).status() == 401
  expect refusal(repair(admit(@cora, "bo"), @item, 0, letter[0])) == "403 not_your_item"
  expect repair(@ann, @item, 9, letter[0]).status() == 404
  expect refusal(@ann.call_with_bytes("PUT", "{@item}/files/0?name=x", letter[0]))
    == "400 unknown_field"
  expect refusal(repair(@ann, @item, 1, letter[1])) == "409 not_damaged"
  expect clear_mark(@ann, @item, 0).status() == 403
  expect @listed_damage() == "[0]" and @answers() == before
}

fn Story.have_a_curator_repair_the_original(self) {
  (before, retrier) = (@ann.get(@item), @cora.with_header("idempotency-key", "key"))
  (reply, again) = (repair(retrier, @item, 0, letter[0]), repair(retrier, @item, 0, letter[0]))
  expect reply.status() == 200 and again.status() == 200 and again.body == reply.body
  expect refusal(repair(@cora, @item, 0, letter[0])) == "409 not_damaged"
  expect refusal(repair(retrier, @item, 0, "the latter")) == "409 key_reused"

  (shown, anns_id) = (@ann.get(@item), @cora.get("/accounts/ann").text_at("id"))
  expect shown.text_at("library") == anns_id and shown.text_at("files.0.uploaded_by") == anns_id
  expect shown.text_at("files.0.uploaded_at") == before.text_at("files.0.uploaded_at")
  expect @is_whole(0) and @best("opens=wpd") == 0
}

fn Story.repair_a_withdrawn_copy(self, files: [StoredBytes]) {
  expect withdraw(@ann, @item, 1).status() == 200
  damage_files(@item, files, [1, 2])
  expect repair(@ann, @item, 1, letter[1]).status() == 200 and @is_whole(1)
  expect withdrawals_of(@item) == "- 1 1" and @listed_damage() == "[2]"
  expect @outlook() == "obsolete: planned 0 lift modern"
}

fn Story.hang_up_and_be_overtaken(self) {
  (before, stored) = (@answers(), uploads_on_disk())
  hung_up = interrupted(@ann.with_timeout(2s), slow => repair(slow, @item, 2, letter[2]), () => {})
  wait(1m)
  expect hung_up.end is :gave_up
  expect marks_of(@item) == [2] and @answers() == before and uploads_on_disk() == stored

  overtaken = interrupted(
    @ann,
    slow => repair(slow, @item, 2, letter[2]),
    () => { expect repair(@cora, @item, 2, letter[2]).status() == 200 },
  )

  expect refusal(overtaken) == "409 not_damaged" and @is_whole(2)
}

// A reader can't pause on the simulated network, so test/set_aside.py goes on from here.
test "an item's answers follow its files as they're damaged and repaired" {
  with_server(() => {
    cora = set_up_small_catalog()
    ann = admit(cora, "ann")
    (item, stored) = deposit_letter(ann)
    story = Story { cora, ann, item }
    expect story.outlook() == "safe: safe 2"

    var files = stored
    story.repair_the_safe_copy(edit files)
    story.be_refused_repairs(files)
    story.have_a_curator_repair_the_original()
    story.repair_a_withdrawn_copy(files)
    story.hang_up_and_be_overtaken()
  })
}

// ## Sending a withdrawn copy again

// Sends a copy of file 1.
fn Story.send(self, client: TestClient, contents: Str, converter: Str = "modern") -> Reply {
  upload(client, "{@item}/files?name=again&parent=1&converter={converter}", contents)
}

// The item's file 2 is "garbled", and a curator has withdrawn it.
fn garbled_story() -> Story {
  cora = set_up_small_catalog()
  ann = admit(cora, "ann")
  (item, _) = deposit_with_copies(ann, [(0, "lift")], "format=wpd&feature=layout&feature=notes")
  expect upload(ann, "{item}/files?name=first&parent=1&converter=modern", "garbled").status() == 201
  expect withdraw(cora, item, 2).status() == 200
  Story { cora, ann, item }
}

fn Story.be_refused_the_garbled_copy(self) {
  before = @answers()
  before_and_after_restart(() => {
    expect refusal(@send(@ann, "garbled")) == "409 withdrawn_bytes"
    expect @answers() == before and @ann.get(@item).int_at("files.size") == 3
    expect @outlook() == "at_risk: planned 1 modern" and @best("opens=odt") is none
    expect uploads_on_disk().size == 3
  })

  expect @send(@ann, letter[2]).status() == 201 and @outlook() == "safe: safe 3"
}

fn Story.send_other_copies_again(self) {
  expect withdraw(@ann, @item, 3).status() == 200
  expect @send(@ann, letter[2]).int_at("number") == 4
  overtaken = interrupted(
    @ann,
    slow => @send(slow, letter[2]),
    () => { expect withdraw(@cora, @item, 4).status() == 200 },
  )

  expect refusal(overtaken) == "409 withdrawn_bytes"
  expect reinstate(@cora, @item, 4).status() == 200
  expect @send(@ann, letter[2]).int_at("number") == 5
  expect @send(@cora, "garbled").int_at("number") == 6
  expect @cora.put("/converters/other", converter_body("rtf", "odt", [])).status() == 200
  expect @send(@ann, "garbled", "other").int_at("number") == 7
}

test "a library can't send a copy again while a curator's withdrawal of it stands" {
  with_server(() => {
    story = garbled_story()
    story.be_refused_the_garbled_copy()
    story.send_other_copies_again()
  })
}

// Sending a withdrawn copy again, through the real server.
import server/scenarios { Reply, TestClient }
import ./scenes {
  admit, before_and_after_restart, convert, convert_all, converter_body, deposit, deposit_letter,
  deposit_with_copies, interrupted, lose_files, refusal, reinstate, repair, set_up_catalog,
  set_up_chain, set_up_small_catalog, upload, upload_copy, uploads_on_disk, with_server, withdraw,
  withdrawals_of,
}
import ./stories { Story }

with scenarios

test "a curator's withdrawal doesn't keep out the same bytes from another parent or item" {
  with_server(() => {
    (cora, ann, item) = set_up_chain()
    expect withdraw(cora, item, 2).status() == 200
    expect refusal(convert(ann, item, 1, "modern")) == "409 withdrawn_bytes"
    convert_all(ann, item, [(4, "modern")])
    convert_all(ann, deposit(ann), [(0, "lift"), (1, "modern")])
  })
}

test "a copy is kept out if a curator has withdrawn either of two that are the same" {
  with_server(() => {
    (cora, ann, item) = set_up_chain()
    (number, twin) = each((1, 4), (4, 1))
    expect withdraw(cora, item, number).json_at("files.{twin}.withdrawn") == "null"
    expect refusal(convert(ann, item, 0, "lift")) == "409 withdrawn_bytes"
    expect withdraw(ann, item, twin).status() == 200
    expect refusal(convert(ann, item, 0, "lift")) == "409 withdrawn_bytes"
  })
}

test "a library still repairs a copy that a curator has withdrawn" {
  with_server(() => {
    cora = set_up_catalog()
    ann = admit(cora, "ann")
    (item, files) = deposit_with_copies(ann, [(0, "lift")])
    lose_files(item, files, [1])
    expect withdraw(cora, item, 1).status() == 200
    expect repair(ann, item, 1, "by lift").status() == 200 and withdrawals_of(item) == "- 1"
    expect refusal(convert(ann, item, 0, "lift")) == "409 withdrawn_bytes"
  })
}

test "a repeat of a withdrawn copy's upload gets its first reply, and a refusal uses up no key" {
  with_server(() => {
    cora = set_up_small_catalog()
    ann = admit(cora, "ann")
    (item, _) = deposit_letter(ann, [])
    one = ann.with_header("idempotency-key", "one")
    two = ann.with_header("idempotency-key", "two")
    first = upload_copy(one, item, 0, "lift", "garbled")
    expect first.status() == 201 and first.int_at("number") == 1
    expect withdraw(cora, item, 1).status() == 200

    again = upload_copy(one, item, 0, "lift", "garbled")
    expect again.status() == 201 and again.body == first.body
    expect ann.get(item).int_at("files.size") == 2

    refused = upload_copy(two, item, 0, "lift", "garbled")
    expect refused.status() == 409
    expect refused.body
      == `{"error":"withdrawn_bytes","message":"A curator has withdrawn that same copy."}`

    expect reinstate(cora, item, 1).status() == 200
    accepted = upload_copy(two, item, 0, "lift", "garbled")
    expect accepted.status() == 201 and accepted.int_at("number") == 2
  })
}

// Sends a copy of file 1.
fn Story.send(self, client: TestClient, contents: Str, converter: Str = "modern") -> Reply {
  upload(client, "{@item}/files?name=again&parent=1&converter={converter}", contents)
}

// The item's file 2 is "garbled", and a curator has withdrawn it.
fn garbled_story() -> Story {
  cora = set_up_small_catalog()
  ann = admit(cora, "ann")
  (item, _) = deposit_with_copies(ann, [(0, "lift")], "format=wpd&feature=layout&feature=notes")
  expect upload(ann, "{item}/files?name=first&parent=1&converter=modern", "garbled").status() == 201
  expect withdraw(cora, item, 2).status() == 200
  Story { cora, ann, item }
}

fn Story.be_refused_the_garbled_copy(self) {
  before = @answers()
  before_and_after_restart(() => {
    expect refusal(@send(@ann, "garbled")) == "409 withdrawn_bytes"
    expect @answers() == before and @ann.get(@item).int_at("files.size") == 3
    expect @outlook() == "at_risk: planned 1 modern" and @best("opens=odt") is none
    expect uploads_on_disk().size == 3
  })

  expect @send(@ann, "the letter as odt").status() == 201 and @outlook() == "safe: safe 3"
}

fn Story.send_other_copies_again(self) {
  expect withdraw(@ann, @item, 3).status() == 200
  expect @send(@ann, "the letter as odt").int_at("number") == 4
  overtaken = interrupted(
    @ann,
    slow => @send(slow, "the letter as odt"),
    () => { expect withdraw(@cora, @item, 4).status() == 200 },
  )

  expect refusal(overtaken) == "409 withdrawn_bytes"
  expect reinstate(@cora, @item, 4).status() == 200
  expect @send(@ann, "the letter as odt").int_at("number") == 5
  expect @send(@cora, "garbled").int_at("number") == 6
  expect @cora.put("/converters/other", converter_body("rtf", "odt", [])).status() == 200
  expect @send(@ann, "garbled", "other").int_at("number") == 7
}

test "a library can't send a copy again while a curator's withdrawal of it stands" {
  with_server(() => {
    story = garbled_story()
    story.be_refused_the_garbled_copy()
    story.send_other_copies_again()
  })
}

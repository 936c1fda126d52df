// Uploading originals and copies, through the real server. Quotas are in quotas.tests.
import codec
import sha256
import tasks
import server/scenarios { Reply, TestClient, anonymous, kill, power_loss, start }
import ./scenes {
  admit, convert, convert_all, deposit, download_all, interrupted_upload, new_copy, new_item,
  refusal, register_converter, register_feature, repair, set_essential, set_role, set_up_catalog,
  sign_up, upload, uploads_on_disk, with_server, withdraw, withdrawals_of,
}

with scenarios

// ## Originals

test "anyone gets back the bytes that a library uploaded" {
  with_server(() => {
    ann = admit(set_up_catalog(), "ann")
    contents: List<u8> = [255, 87, 80, 67, 0, 13, 10]
    created = ann.call_with_bytes("POST", "/items?name=br%C3%A9f.wpd&format=wpd", contents)
    expect created.status() == 201
    expect created.text_at("files.0.name") == "bréf.wpd"
    expect created.text_at("files.0.sha256") == codec.hex(sha256.sha256(contents))

    item = "/items/{created.text_at("id")}"
    expect anonymous().get(item).body == created.body
    download = anonymous().get("{item}/files/0")
    expect download.bytes() == contents and download.header("content-type") == "application/x-test"
    expect anonymous().get("{item}/files/{each(-1, 1)}").status() == 404
    expect anonymous().get("/items/none").status() == 404
    expect ann.delete("{item}/files/0").status() == 405
    expect refusal(repair(ann, item, 0, "forged")) == "409 not_damaged"
  })
}

test "an original needs a member, a registered format, a name and some bytes" {
  with_server(() => {
    ann = admit(set_up_catalog(), "ann")
    expect upload(anonymous(), "/items?name=a&format=wpd", "x").status() == 401
    expect upload(sign_up("bo"), "/items?name=a&format=wpd", "x").status() == 403
    expect upload(ann, "/items?name=a&format=doc", "x").text_at("error") == "unknown_format"
    expect upload(ann, "/items?name=a&format=wpd", "").text_at("error") == "empty_file"
    for name in ["", "a%2Fb", "a%0Ab"] {
      expect upload(ann, "/items?name={name}&format=wpd", "x").status() == 400
    }
  })
}

// ## Copies

test "a copy records what it was made from, and leaves the original alone" {
  with_server(() => {
    ann = admit(set_up_catalog(), "ann")
    item = deposit(ann)
    convert_all(ann, item, [(0, "lift")])
    created = convert(ann, item, 1, "modern")
    expect created.int_at("number") == 2 and created.text_at("format") == "odt"
    expect created.int_at("parent") == 1 and created.text_at("converter") == "modern"

    kill()
    start([])
    shown = anonymous().get(item)
    expect shown.json_at("files.0.parent") == "null" and shown.json_at("files.2") == created.body
    for number, contents in ["the original", "by lift", "by modern"] {
      expect anonymous().get("{item}/files/{number}").body == contents
    }
  })
}

test "a copy is shown and sent as itself, and not as its original" {
  with_server(() => {
    cora = set_up_catalog()
    expect cora.put("/formats/rtf", `{"media_type":"application/rtf","risk":"safe"}`).status()
      == 200
    item = deposit(admit(cora, "ann"))
    created = convert(cora, item, 0, "lift")
    expect created.text_at("name") == "copy" and created.int_at("size") == "by lift".size
    expect created.text_at("sha256") == codec.hex(sha256.sha256("by lift"))
    expect created.text_at("uploaded_by") == cora.get("/accounts/cora").text_at("id")

    download = anonymous().get("{item}/files/1")
    expect download.header("content-type") == "application/rtf"
    expect download.header("content-disposition").starts_with(`attachment; filename="copy"`)
  })
}

test "a copy needs a parent in the same item, and a converter that reads it" {
  with_server(() => {
    ann = admit(set_up_catalog(), "ann")
    item = deposit(ann)
    expect convert(ann, "/items/none", 0, "lift").status() == 404
    expect convert(ann, item, -1, "lift").status() == 400
    expect convert(ann, item, 1, "dress").text_at("error") == "unknown_parent"
    expect convert(ann, item, 0, "magic").text_at("error") == "unknown_converter"
    expect convert(ann, item, 0, "dress").text_at("error") == "wrong_format"
    expect upload(ann, "{item}/files?name=a&parent=0&converter=lift", "").text_at("error")
      == "empty_file"
    expect ann.get(item).int_at("files.size") == 1
  })
}

test "only an item's library, while it's a member, or a curator adds a copy" {
  with_server(() => {
    cora = set_up_catalog()
    ann = admit(cora, "ann")
    item = deposit(ann)
    expect convert(admit(cora, "bo"), item, 0, "lift").text_at("error") == "not_your_item"
    expect set_role(cora, "ann", "applicant") == 200
    expect convert(ann, item, 0, "lift").status() == 403
    expect convert(cora, item, 0, "lift").int_at("number") == 1
  })
}

// ## Queries

test "an original is refused if part of what's said about it would be ignored" {
  with_server(() => {
    cora = set_up_catalog()
    slip = each("feature=layout&features=notes", "essential=notes", "parent=0&converter=strip")
    expect upload(cora, "/items?name=a&format=wpd&{slip}", "x").status() == 400
    expect cora.get("/items").int_at("items.size") == 0
  })
}

test "an upload with any field that its route doesn't read stores nothing" (drawn: Text) {
  with_server(() => {
    cora = set_up_catalog()
    item = deposit(cora)
    fields = [drawn, "format", "feature", "features", "essential", "parent", "converter"]
    for (path, own_fields) in [
      (new_item, ["name", "format", "feature"]),
      (new_copy(item), ["name", "parent", "converter"]),
    ] {
      for field in fields {
        if own_fields.has(field) { continue }
        expect upload(cora, "{path}&{field.percent_encode()}=notes", "x").status() == 400
      }
    }

    expect uploads_on_disk().size == 1
  })
}

// ## Faults

fn deposit_once(library: TestClient, i: Int) -> Reply {
  upload(library.with_header("idempotency-key", "key-{i}"), new_item, "file {i}")
}

// Each run has a different fault: a crash, a power loss, a full disk or a failed sync.
test "whatever fails, an acknowledged original is kept, and a retry finds the same item" {
  with_server(() => {
    ann = admit(set_up_catalog(), "ann")
    replies = simulate(() => tasks.map_index(2, i => deposit_once(ann, i)))
    for i, reply in replies {
      id = deposit_once(ann, i).text_at("id")
      if reply.end is :status(201) { expect reply.text_at("id") == id }
      expect ann.get("/items/{id}/files/0").body == "file {i}"
    }

    expect ann.get("/items").int_at("items.size") == 2
  })
}

fn convert_once(library: TestClient, item: Str, i: Int) -> Reply {
  path = "{item}/files?name=a&parent=1&converter=modern"
  upload(library.with_header("idempotency-key", "key-{i}"), path, "copy {i}")
}

fn expect_copies_to_survive_faults(count: Size) {
  ann = admit(set_up_catalog(), "ann")
  item = deposit(ann)
  convert_all(ann, item, [(0, "lift")])
  replies = simulate(() => tasks.map_index(count, i => convert_once(ann, item, i)))

  // This comes before the retries, which would put back a copy that had been lost.
  kept = download_all(item)
  expect kept[..2] == ["the original", "by lift"]
  for i, reply in replies {
    if reply.end is :status(201) { expect kept.get(reply.int_at("number")) == "copy {i}" }
  }

  retries = List.filled_by(count, i => convert_once(ann, item, i))
  power_loss()
  start([])
  (shown, files) = (ann.get(item), download_all(item))
  expect files.size == 2 + count and files[..kept.size] == kept[..]
  for i, retry in retries {
    number = retry.int_at("number")
    expect files[number] == "copy {i}" and shown.json_at("files.{number}") == retry.body
    expect retry.int_at("parent") == 1 and retry.text_at("converter") == "modern"
  }
}

// One upload is short enough for the gate to try nearly every fault on it.
test "whatever fails, an acknowledged copy is kept, and a retry adds no other" {
  with_server(() => expect_copies_to_survive_faults(1))
}

test "whatever fails, so are two copies that arrive together" {
  with_server(() => expect_copies_to_survive_faults(2))
}

// ## While an upload is under way

test "copies that arrive together are all kept, each under its own number" {
  with_server(() => {
    cora = set_up_catalog()
    ann = admit(cora, "ann")
    item = deposit(ann)
    senders = [(ann, "lift"), (cora, "strip"), (ann, "strip")]
    numbers = simulate(only: [], () => {
      tasks.map_index(3, i => convert(senders[i].0, item, 0, senders[i].1).int_at("number"))
    })

    expect numbers.sorted() == [1, 2, 3]
    for i, number in numbers {
      expect ann.get("{item}/files/{number}").body == "by {senders[i].1}"
    }
  })
}

test "a library that's dismissed during an upload stores nothing" {
  with_server(() => {
    cora = set_up_catalog()
    ann = admit(cora, "ann")
    item = deposit(ann)
    path = each(new_item, new_copy(item))
    refused =
      interrupted_upload(ann, path, () => { expect set_role(cora, "ann", "applicant") == 200 })

    expect refused.status() == 403
    expect cora.get("/items").int_at("items.size") == 1 and download_all(item) == ["the original"]
    expect uploads_on_disk().size == 1
  })
}

test "a curator who becomes a library during an upload adds nothing to another's item" {
  with_server(() => {
    cora = set_up_catalog()
    (item, carl) = (deposit(admit(cora, "ann")), sign_up("carl"))
    expect set_role(cora, "carl", "curator") == 200
    refused = interrupted_upload(carl, new_copy(item), () => {
      expect set_role(cora, "carl", "library") == 200
    })

    expect refused.status() == 403
    expect download_all(item) == ["the original"] and uploads_on_disk().size == 1
  })
}

test "a copy is refused if its parent is withdrawn during the upload" {
  with_server(() => {
    ann = admit(set_up_catalog(), "ann")
    item = deposit(ann)
    convert_all(ann, item, [(0, "lift"), (1, "modern")])
    refused = interrupted_upload(ann, "{item}/files?name=a&parent=2&converter=flatten", () => {
      expect withdraw(ann, item, each(1, 2)).status() == 200
    })

    expect refusal(refused) == "422 withdrawn_parent"
    expect download_all(item).size == 3 and uploads_on_disk().size == 3
  })
}

test "an upload is refused if another becomes the item's 200th copy first" {
  with_server(() => {
    cora = set_up_catalog()
    ann = admit(cora, "ann")
    item = deposit(ann)
    convert_all(ann, item, List.filled(199, (0, "lift")))
    refused = interrupted_upload(ann, new_copy(item), () => {
      expect convert(ann, item, 0, "strip").int_at("number") == 200
    })

    expect refused.status() == 409 and refused.text_at("error") == "too_many_copies"
    expect ann.get(item).int_at("files.size") == 201 and uploads_on_disk().size == 201
    expect ann.get("{item}/files/200").body == "by strip"

    expect withdraw(ann, item, 200).status() == 200
    expect withdraw(cora, item, 1).status() == 200
    expect refusal(convert(ann, item, 0, "lift")) == "409 too_many_copies"
    expect refusal(convert(ann, item, 0, "strip")) == "409 too_many_copies"
  })
}

test "an upload undoes nothing that was done to its item meanwhile" {
  with_server(() => {
    cora = set_up_catalog()
    ann = admit(cora, "ann")
    item = deposit(ann)
    created = interrupted_upload(ann, new_copy(item), () => {
      convert_all(cora, item, [(0, "strip")])
      set_essential(cora, item, ["notes"])
      expect withdraw(cora, item, 1).status() == 200
      register_converter(cora, "lift", "wpd", "rtf", ["fonts"])
    })

    expect created.int_at("number") == 2 and created.json_at("lost") == `["fonts"]`
    expect download_all(item) == ["the original", "by strip", "a slow upload"]
    expect ann.get(item).json_at("essential") == `["notes"]` and withdrawals_of(item) == "- 1 -"
  })
}

test "an upload's list speaks for a feature that's registered before the upload ends" {
  with_server(() => {
    cora = set_up_catalog()
    created = interrupted_upload(
      admit(cora, "ann"),
      "/items?name=a&format=wpd&feature=layout",
      () => { register_feature(cora, "macros", essential: false) },
    )

    expect created.json_at("features") == `["layout"]`
  })
}

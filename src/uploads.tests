// Uploads that have a slip in their query, or meet a fault, a limit or another request.
import tasks
import server/scenarios { Reply, TestClient, anonymous, power_loss, start }
import ./scenes {
  admit, convert, convert_all, damage_files, deposit, deposit_with_copies, interrupted,
  mark_essential, refusal, register_converter, register_feature, repair, set_role, set_up_catalog,
  sign_up, stored_by, upload, uploads_on_disk, with_quota, with_server, withdraw, withdrawals_of,
}

with scenarios

const new_item = "/items?name=a&format=wpd"

fn new_copy(item: Str) -> Text { "{item}/files?name=a&parent=0&converter=lift" }

// ## Queries

test "an upload with any field that its route doesn't read stores nothing" (drawn: Text) {
  with_server(() => {
    cora = set_up_catalog()
    item = deposit(cora)
    fields = [drawn, "format", "feature", "features", "essential", "parent", "converter"]
    for (path, own_fields) in [
      (new_item, ["name", "format", "feature"]),
      (new_copy(item), ["name", "parent", "converter"]),
    ] {
      for field in fields {
        if own_fields.has(field) { continue }
        expect upload(cora, "{path}&{field.percent_encode()}=notes", "x").status() == 400
      }
    }

    expect uploads_on_disk().size == 1
  })
}

// ## Faults

fn deposit_once(library: TestClient, i: Int) -> Reply {
  upload(library.with_header("idempotency-key", "key-{i}"), new_item, "file {i}")
}

// Each run has a different fault: a crash, a power loss, a full disk or a failed sync.
test "whatever fails, an acknowledged original is kept, and a retry finds the same item" {
  with_server(() => {
    ann = admit(set_up_catalog(), "ann")
    replies = simulate(() => tasks.map_index(2, i => deposit_once(ann, i)))
    for i, reply in replies {
      id = deposit_once(ann, i).text_at("id")
      if reply.end is :status(201) { expect reply.text_at("id") == id }
      expect ann.get("/items/{id}/files/0").body == "file {i}"
    }

    expect ann.get("/items").int_at("items.size") == 2
  })
}

fn convert_once(library: TestClient, item: Str, i: Int) -> Reply {
  path = "{item}/files?name=a&parent=1&converter=modern"
  upload(library.with_header("idempotency-key", "key-{i}"), path, "copy {i}")
}

// The contents of each of the item's files, by its number.
fn download_all(item: Str) -> List<Text> {
  List.filled_by(anonymous().get(item).int_at("files.size"), number => {
    download = anonymous().get("{item}/files/{number}")
    expect download.status() == 200
    download.body
  })
}

fn expect_copies_to_survive_faults(count: Size) {
  ann = admit(set_up_catalog(), "ann")
  item = deposit(ann)
  convert_all(ann, item, [(0, "lift")])
  replies = simulate(() => tasks.map_index(count, i => convert_once(ann, item, i)))

  // This comes before the retries, which would put back a copy that had been lost.
  kept = download_all(item)
  expect kept[..2] == ["the original", "by lift"]
  for i, reply in replies {
    if reply.end is :status(201) { expect kept.get(reply.int_at("number")) == "copy {i}" }
  }

  retries = List.filled_by(count, i => convert_once(ann, item, i))
  power_loss()
  start([])
  (shown, files) = (ann.get(item), download_all(item))
  expect files.size == 2 + count and files[..kept.size] == kept[..]
  for i, retry in retries {
    number = retry.int_at("number")
    expect files[number] == "copy {i}" and shown.json_at("files.{number}") == retry.body
    expect retry.int_at("parent") == 1 and retry.text_at("converter") == "modern"
  }
}

// One upload is short enough for the gate to try nearly every fault on it.
test "whatever fails, an acknowledged copy is kept, and a retry adds no other" {
  with_server(() => expect_copies_to_survive_faults(1))
}

test "whatever fails, so are two copies that arrive together" {
  with_server(() => expect_copies_to_survive_faults(2))
}

// ## While an upload is under way

test "copies that arrive together are all kept, each under its own number" {
  with_server(() => {
    cora = set_up_catalog()
    ann = admit(cora, "ann")
    item = deposit(ann)
    senders = [(ann, "lift"), (cora, "strip"), (ann, "strip")]
    numbers = simulate(only: [], () => {
      tasks.map_index(3, i => convert(senders[i].0, item, 0, senders[i].1).int_at("number"))
    })

    expect numbers.sorted() == [1, 2, 3]
    for i, number in numbers {
      expect ann.get("{item}/files/{number}").body == "by {senders[i].1}"
    }
  })
}

fn interrupted_upload(client: TestClient, path: Str, interrupt: concurrent fn()) -> Reply {
  interrupted(client, slow => upload(slow, path, "a slow upload"), interrupt)
}

test "a library that's dismissed during an upload stores nothing" {
  with_server(() => {
    cora = set_up_catalog()
    ann = admit(cora, "ann")
    item = deposit(ann)
    path = each(new_item, new_copy(item))
    refused =
      interrupted_upload(ann, path, () => { expect set_role(cora, "ann", "applicant") == 200 })

    expect refused.status() == 403
    expect cora.get("/items").int_at("items.size") == 1 and download_all(item) == ["the original"]
    expect uploads_on_disk().size == 1
  })
}

test "a curator who becomes a library during an upload adds nothing to another's item" {
  with_server(() => {
    cora = set_up_catalog()
    (item, carl) = (deposit(admit(cora, "ann")), sign_up("carl"))
    expect set_role(cora, "carl", "curator") == 200
    refused = interrupted_upload(carl, new_copy(item), () => {
      expect set_role(cora, "carl", "library") == 200
    })

    expect refused.status() == 403
    expect download_all(item) == ["the original"] and uploads_on_disk().size == 1
  })
}

test "a copy is refused if its parent is withdrawn during the upload" {
  with_server(() => {
    ann = admit(set_up_catalog(), "ann")
    item = deposit(ann)
    convert_all(ann, item, [(0, "lift"), (1, "modern")])
    refused = interrupted_upload(ann, "{item}/files?name=a&parent=2&converter=flatten", () => {
      expect withdraw(ann, item, each(1, 2)).status() == 200
    })

    expect refusal(refused) == "422 withdrawn_parent"
    expect download_all(item).size == 3 and uploads_on_disk().size == 3
  })
}

test "an upload is refused if another becomes the item's 200th copy first" {
  with_server(() => {
    cora = set_up_catalog()
    ann = admit(cora, "ann")
    item = deposit(ann)
    convert_all(ann, item, List.filled(199, (0, "lift")))
    refused = interrupted_upload(ann, new_copy(item), () => {
      expect convert(ann, item, 0, "strip").int_at("number") == 200
    })

    expect refused.status() == 409 and refused.text_at("error") == "too_many_copies"
    expect ann.get(item).int_at("files.size") == 201 and uploads_on_disk().size == 201
    expect ann.get("{item}/files/200").body == "by strip"

    expect withdraw(ann, item, 200).status() == 200
    expect withdraw(cora, item, 1).status() == 200
    expect refusal(convert(ann, item, 0, "lift")) == "409 too_many_copies"
    expect refusal(convert(ann, item, 0, "strip")) == "409 too_many_copies"
  })
}

test "a withdrawn copy that's sent again gets any other refusal first" {
  with_quota(attachments.Options { max_bytes_per_owner: 100, max_files_per_owner: 5 }, () => {
    cora = set_up_catalog()
    ann = admit(cora, "ann")
    item = deposit(ann)
    convert_all(ann, item, [(0, "lift"), (1, "modern")])
    expect withdraw(cora, item, 2).status() == 200
    expected = each("422 withdrawn_parent", "403 over_quota", "507 too_many_files")
    refused = interrupted(
      ann,
      slow => convert(slow, item, 1, "modern"),
      () => match expected {
        "422 withdrawn_parent" => { expect withdraw(ann, item, 1).status() == 200 }
        "403 over_quota" => { expect upload(ann, new_item, "x".repeat(70)).status() == 201 }
        else => { _ = (deposit(ann), deposit(ann)) }
      },
    )

    expect refusal(refused) == expected
  })
}

test "an upload undoes nothing that was done to its item meanwhile" {
  with_server(() => {
    cora = set_up_catalog()
    ann = admit(cora, "ann")
    item = deposit(ann)
    created = interrupted_upload(ann, new_copy(item), () => {
      convert_all(cora, item, [(0, "strip")])
      mark_essential(cora, item, ["notes"])
      expect withdraw(cora, item, 1).status() == 200
      register_converter(cora, "lift", "wpd", "rtf", ["fonts"])
    })

    expect created.int_at("number") == 2 and created.json_at("lost") == `["fonts"]`
    expect download_all(item) == ["the original", "by strip", "a slow upload"]
    expect ann.get(item).json_at("essential") == `["notes"]` and withdrawals_of(item) == "- 1 -"
  })
}

test "an upload's list speaks for a feature that's registered before the upload ends" {
  with_server(() => {
    cora = set_up_catalog()
    created = interrupted_upload(
      admit(cora, "ann"),
      "/items?name=a&format=wpd&feature=layout",
      () => { register_feature(cora, "macros", essential: false) },
    )

    expect created.json_at("features") == `["layout"]`
  })
}

// ## Quotas

test "an account's quota is 1 TiB, in a million files" {
  expect quota.max_bytes_per_owner == 1024.pow(4) and quota.max_files_per_owner == 1000.pow(2)
}

test "originals and copies fill their uploader's quota to the byte, and nobody else's" {
  with_quota(attachments.Options { ..quota, max_bytes_per_owner: "the original".size + 3 }, () => {
    cora = set_up_catalog()
    ann = admit(cora, "ann")
    item = deposit(ann)
    path = each(new_item, new_copy(item))
    expect upload(cora, new_copy(item), "123").status() == 201
    expect upload(ann, path, "1234").text_at("error") == "over_quota"
    expect upload(ann, path, "123").status() == 201

    power_loss()
    start([])
    refused = upload(ann, path, "1")
    expect refused.status() == 403 and refused.text_at("error") == "over_quota"
    expect uploads_on_disk().size == 3 and download_all(item)[0] == "the original"
    expect upload(admit(cora, "bo"), new_item, "1").status() == 201
  })
}

test "a withdrawn copy still counts toward the quota" {
  with_quota(
    attachments.Options { ..quota, max_bytes_per_owner: "the originalby lift".size },
    () => {
      ann = admit(set_up_catalog(), "ann")
      item = deposit(ann)
      convert_all(ann, item, [(0, "lift")])
      expect withdraw(ann, item, 1).status() == 200
      expect refusal(upload(ann, new_copy(item), "1")) == "403 over_quota"
    },
  )
}

test "a withdrawn copy that's sent again uses no more of the quota" {
  bytes = "the original".size + "by lift".size + "by strip".size
  with_quota(attachments.Options { max_bytes_per_owner: bytes, max_files_per_owner: 3 }, () => {
    cora = set_up_catalog()
    ann = admit(cora, "ann")
    item = deposit(ann)
    convert_all(ann, item, [(0, "lift")])
    expect withdraw(cora, item, 1).status() == 200
    expect refusal(convert(ann, item, 0, "lift")) == "409 withdrawn_bytes"
    expect convert(ann, item, 0, "strip").status() == 201
  })
}

test "an account that has all the files that it may adds no more" {
  with_quota(attachments.Options { ..quota, max_files_per_owner: 2 }, () => {
    cora = set_up_catalog()
    ann = admit(cora, "ann")
    item = deposit(ann)
    convert_all(ann, item, [(0, "lift")])
    refused = upload(ann, each(new_item, new_copy(item)), "1")
    expect refused.status() == 507 and refused.text_at("error") == "too_many_files"
    expect uploads_on_disk().size == 2 and download_all(item) == ["the original", "by lift"]
    expect upload(cora, new_copy(item), "1").status() == 201
  })
}

test "of two uploads that each fit the quota alone, only the first to finish is kept" {
  with_quota(attachments.Options { ..quota, max_bytes_per_owner: 30 }, () => {
    ann = admit(set_up_catalog(), "ann")
    item = deposit(ann)
    refused = interrupted_upload(ann, each(new_item, new_copy(item)), () => {
      convert_all(ann, item, [(0, "lift")])
    })

    expect refused.text_at("error") == "over_quota"
    expect uploads_on_disk().size == 2 and download_all(item) == ["the original", "by lift"]
  })
}

test "a repair needs no room in the item or in a quota, and leaves each quota as it was" {
  bytes = "the original".size + 200 * "by lift".size
  with_quota(attachments.Options { max_bytes_per_owner: bytes, max_files_per_owner: 201 }, () => {
    cora = set_up_catalog()
    ann = admit(cora, "ann")
    (item, uploaded) = deposit_with_copies(ann, List.filled(200, (0, "lift")))
    var files = uploaded
    for sender in [ann, cora] {
      damage_files(item, files, [200])
      files[200] = stored_by(() => {
        expect repair(sender, item, 200, "by lift").int_at("files.size") == 201
      })

      expect refusal(upload(ann, new_item, "1")) == "403 over_quota"
    }

    // The curator still has every byte and every file.
    _ = deposit_with_copies(cora, List.filled(200, (0, "lift")))
    expect refusal(upload(cora, new_item, "1")) == "403 over_quota"
  })
}

test "a curator's copy stays in the curator's quota when the item's library repairs it" {
  with_quota(attachments.Options { ..quota, max_files_per_owner: 2 }, () => {
    cora = set_up_catalog()
    ann = admit(cora, "ann")
    ((item, original), _) = (deposit_with_copies(ann, []), deposit(cora))
    files = original + [stored_by(() => convert_all(cora, item, [(0, "lift")]))]
    damage_files(item, files, [1])
    expect repair(ann, item, 1, "by lift").status() == 200

    power_loss()
    start([])
    expect refusal(upload(cora, new_item, "1")) == "507 too_many_files"
    expect upload(ann, new_item, "1").status() == 201
  })
}

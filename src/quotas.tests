// An account's quota, on a server that's given a small one.
import server/attachments
import server/scenarios { power_loss, start }
import ./scenes {
  admit, convert, convert_all, damage_files, deposit, deposit_with_copies, download_all,
  interrupted, interrupted_upload, new_copy, new_item, refusal, repair, set_up_catalog, stored_by,
  upload, uploads_on_disk, with_quota, withdraw,
}
import ./uploads { quota }

with scenarios

test "an account's quota is 1 TiB, in a million files" {
  expect quota.max_bytes_per_owner == 1024.pow(4) and quota.max_files_per_owner == 1000.pow(2)
}

test "originals and copies fill their uploader's quota to the byte, and nobody else's" {
  with_quota(attachments.Options { ..quota, max_bytes_per_owner: "the original".size + 3 }, () => {
    cora = set_up_catalog()
    ann = admit(cora, "ann")
    item = deposit(ann)
    path = each(new_item, new_copy(item))
    expect upload(cora, new_copy(item), "123").status() == 201
    expect upload(ann, path, "1234").text_at("error") == "over_quota"
    expect upload(ann, path, "123").status() == 201

    power_loss()
    start([])
    refused = upload(ann, path, "1")
    expect refused.status() == 403 and refused.text_at("error") == "over_quota"
    expect uploads_on_disk().size == 3 and download_all(item)[0] == "the original"
    expect upload(admit(cora, "bo"), new_item, "1").status() == 201
  })
}

test "a withdrawn copy still counts toward the quota" {
  with_quota(
    attachments.Options { ..quota, max_bytes_per_owner: "the originalby lift".size },
    () => {
      ann = admit(set_up_catalog(), "ann")
      item = deposit(ann)
      convert_all(ann, item, [(0, "lift")])
      expect withdraw(ann, item, 1).status() == 200
      expect refusal(upload(ann, new_copy(item), "1")) == "403 over_quota"
    },
  )
}

test "a withdrawn copy that's sent again uses no more of the quota" {
  bytes = "the original".size + "by lift".size + "by strip".size
  with_quota(attachments.Options { max_bytes_per_owner: bytes, max_files_per_owner: 3 }, () => {
    cora = set_up_catalog()
    ann = admit(cora, "ann")
    item = deposit(ann)
    convert_all(ann, item, [(0, "lift")])
    expect withdraw(cora, item, 1).status() == 200
    expect refusal(convert(ann, item, 0, "lift")) == "409 withdrawn_bytes"
    expect convert(ann, item, 0, "strip").status() == 201
  })
}

test "a withdrawn copy that's sent again gets any other refusal first" {
  with_quota(attachments.Options { max_bytes_per_owner: 100, max_files_per_owner: 5 }, () => {
    cora = set_up_catalog()
    ann = admit(cora, "ann")
    item = deposit(ann)
    convert_all(ann, item, [(0, "lift"), (1, "modern")])
    expect withdraw(cora, item, 2).status() == 200
    expected = each("422 withdrawn_parent", "403 over_quota", "507 too_many_files")
    refused = interrupted(
      ann,
      slow => convert(slow, item, 1, "modern"),
      () => match expected {
        "422 withdrawn_parent" => { expect withdraw(ann, item, 1).status() == 200 }
        "403 over_quota" => { expect upload(ann, new_item, "x".repeat(70)).status() == 201 }
        else => { _ = (deposit(ann), deposit(ann)) }
      },
    )

    expect refusal(refused) == expected
  })
}

test "an account that has all the files that it may adds no more" {
  with_quota(attachments.Options { ..quota, max_files_per_owner: 2 }, () => {
    cora = set_up_catalog()
    ann = admit(cora, "ann")
    item = deposit(ann)
    convert_all(ann, item, [(0, "lift")])
    refused = upload(ann, each(new_item, new_copy(item)), "1")
    expect refused.status() == 507 and refused.text_at("error") == "too_many_files"
    expect uploads_on_disk().size == 2 and download_all(item) == ["the original", "by lift"]
    expect upload(cora, new_copy(item), "1").status() == 201
  })
}

test "of two uploads that each fit the quota alone, only the first to finish is kept" {
  with_quota(attachments.Options { ..quota, max_bytes_per_owner: 30 }, () => {
    ann = admit(set_up_catalog(), "ann")
    item = deposit(ann)
    refused = interrupted_upload(ann, each(new_item, new_copy(item)), () => {
      convert_all(ann, item, [(0, "lift")])
    })

    expect refused.text_at("error") == "over_quota"
    expect uploads_on_disk().size == 2 and download_all(item) == ["the original", "by lift"]
  })
}

test "a repair needs no room in the item or in a quota, and leaves each quota as it was" {
  bytes = "the original".size + 200 * "by lift".size
  with_quota(attachments.Options { max_bytes_per_owner: bytes, max_files_per_owner: 201 }, () => {
    cora = set_up_catalog()
    ann = admit(cora, "ann")
    (item, uploaded) = deposit_with_copies(ann, List.filled(200, (0, "lift")))
    var files = uploaded
    for sender in [ann, cora] {
      damage_files(item, files, [200])
      files[200] = stored_by(() => {
        expect repair(sender, item, 200, "by lift").int_at("files.size") == 201
      })

      expect refusal(upload(ann, new_item, "1")) == "403 over_quota"
    }

    // The curator still has every byte and every file.
    _ = deposit_with_copies(cora, List.filled(200, (0, "lift")))
    expect refusal(upload(cora, new_item, "1")) == "403 over_quota"
  })
}

test "a curator's copy stays in the curator's quota when the item's library repairs it" {
  with_quota(attachments.Options { ..quota, max_files_per_owner: 2 }, () => {
    cora = set_up_catalog()
    ann = admit(cora, "ann")
    ((item, original), _) = (deposit_with_copies(ann, []), deposit(cora))
    files = original + [stored_by(() => convert_all(cora, item, [(0, "lift")]))]
    damage_files(item, files, [1])
    expect repair(ann, item, 1, "by lift").status() == 200

    power_loss()
    start([])
    expect refusal(upload(cora, new_item, "1")) == "507 too_many_files"
    expect upload(ann, new_item, "1").status() == 201
  })
}

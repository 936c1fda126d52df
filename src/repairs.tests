// Repairing a damaged file by uploading it again, through the real server.
import server/scenarios { anonymous, power_loss, remove_file, start, wait }
import ./scenes {
  admit, deposit_with_copies, expect_download_to_fail, lose_files, marks_of, refusal, repair,
  set_role, set_up_catalog, stored_by, uploads_on_disk, with_server,
}

with scenarios

const conversions: List<(Int, Text)> = [(0, "lift"), (1, "modernize")]
const contents: List<Text> = ["the original", "by lift", "by modernize"]

test "a repair brings back the item as it was, and the file can be damaged and repaired again" {
  with_server(() => {
    cora = set_up_catalog()
    ann = admit(cora, "ann")
    (item, files) = deposit_with_copies(ann, conversions)
    (before, number, sender) = (ann.get(item).body, each(0..3), each(ann, cora))
    var stored = copy files[number]
    for is_missing in [false, true, false] {
      if is_missing { remove_file(stored.path) } else { stored.flip_bit(3) }
      expect_download_to_fail(item, number)
      wait(1s)
      expect marks_of(item) == [number]
      stored = stored_by(() => {
        reply = repair(sender, item, number, contents[number])
        expect reply.status() == 200 and reply.body == before
      })

      power_loss()
      start([])
      for at, text in contents { expect anonymous().get("{item}/files/{at}").body == text }
      expect ann.get(item).body == before
    }

    wait(1m)
    expect uploads_on_disk().size == 3
  })
}

test "a repair with any other bytes is refused, even from a curator" (drawn: Text) {
  with_server(() => {
    cora = set_up_catalog()
    (item, files) = deposit_with_copies(cora, conversions)
    lose_files(item, files, [0, 1])
    before = cora.get(item).body
    for number in [0, 1] {
      own = contents[number]
      others: List<Text> = ["x{drawn}", "{own}\n{drawn}", own[1..], own.upper_ascii(), contents[2]]
      for other in others {
        expect refusal(repair(cora, item, number, other)) == "422 wrong_bytes"
      }

      expect refusal(repair(cora, item, number, "")) == "400 empty_file"
      expect_download_to_fail(item, number)
    }

    expect cora.get(item).body == before and uploads_on_disk() == [copy files[2].path]
  })
}

test "only an item's library, while it's a member, or a curator repairs a marked file" {
  with_server(() => {
    cora = set_up_catalog()
    (ann, bo) = (admit(cora, "ann"), admit(cora, "bo"))
    (item, files) = deposit_with_copies(ann, conversions)
    lose_files(item, files, [1])
    (before, stored) = (ann.get(item).body, uploads_on_disk())
    for number in [0, 1] {
      expect refusal(repair(bo, item, number, contents[number])) == "403 not_your_item"
    }

    for sender in [ann, cora] {
      expect refusal(repair(sender, item, 0, contents[0])) == "409 not_damaged"
    }

    for (path, number) in [(item, -1), (item, 3), ("/items/none", 1)] {
      for sender in [ann, bo] {
        expect repair(sender, path, number, contents[1]).status() == 404
      }
    }

    expect set_role(cora, "ann", "applicant") == 200
    expect repair(ann, item, 1, contents[1]).status() == 403
    expect ann.get(item).body == before and uploads_on_disk() == stored
  })
}

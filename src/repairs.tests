// Repairing a damaged file by uploading it again, through the real server.
import tasks
import server/scenarios { anonymous, power_loss, set_disk_fault, start, wait }
import ./scenes {
  Harm, admit, clear_mark, convert_all, damage_files, deposit_with_copies, expect_download_to_fail,
  interrupted, lose_files, marks_of, refusal, repair, set_role, set_up_catalog, sign_up, stored_by,
  uploads_on_disk, with_server, withdraw, withdrawals_of,
}

with scenarios

const conversions: List<(Int, Text)> = [(0, "lift"), (1, "modern")]
const contents: List<Text> = ["the original", "by lift", "by modern"]

test "a repair brings back the item as it was, and the file can be damaged and repaired again" {
  with_server(() => {
    cora = set_up_catalog()
    ann = admit(cora, "ann")
    (item, uploaded) = deposit_with_copies(ann, conversions)
    (before, number, sender) = (ann.get(item).body, each(0..3), each(ann, cora))
    var files = uploaded
    for harm in [Harm.flipped, Harm.missing, Harm.flipped] {
      damage_files(item, files, [number], harm)
      expect marks_of(item) == [number]
      files[number] = stored_by(() => {
        reply = repair(sender, item, number, contents[number])
        expect reply.status() == 200 and reply.body == before
      })

      power_loss()
      start([])
      for at, text in contents { expect anonymous().get("{item}/files/{at}").body == text }
      expect ann.get(item).body == before
    }

    wait(1m)
    expect uploads_on_disk().size == 3
  })
}

test "a repair with any other bytes is refused, even from a curator" (drawn: Text) {
  with_server(() => {
    cora = set_up_catalog()
    (item, files) = deposit_with_copies(cora, conversions)
    lose_files(item, files, [0, 1])
    before = cora.get(item).body
    for number in [0, 1] {
      own = contents[number]
      others: List<Text> = ["x{drawn}", "{own}\n{drawn}", own[1..], own.upper_ascii(), contents[2]]
      for other in others {
        expect refusal(repair(cora, item, number, other)) == "422 wrong_bytes"
      }

      expect refusal(repair(cora, item, number, "")) == "400 empty_file"
      expect_download_to_fail(item, number)
    }

    expect cora.get(item).body == before and uploads_on_disk() == [copy files[2].path]
  })
}

test "only an item's library, while it's a member, or a curator repairs a marked file" {
  with_server(() => {
    cora = set_up_catalog()
    (ann, bo) = (admit(cora, "ann"), admit(cora, "bo"))
    (item, files) = deposit_with_copies(ann, conversions)
    lose_files(item, files, [1])
    (before, stored) = (ann.get(item).body, uploads_on_disk())
    for number in [0, 1] {
      expect refusal(repair(bo, item, number, contents[number])) == "403 not_your_item"
    }

    for sender in [ann, cora] {
      expect refusal(repair(sender, item, 0, contents[0])) == "409 not_damaged"
    }

    for (path, number) in [(item, -1), (item, 3), ("/items/none", 1)] {
      for sender in [ann, bo] {
        expect repair(sender, path, number, contents[1]).status() == 404
      }
    }

    expect set_role(cora, "ann", "applicant") == 200
    expect repair(ann, item, 1, contents[1]).status() == 403
    expect ann.get(item).body == before and uploads_on_disk() == stored
  })
}

// ## Faults

test "whatever fails, a repair is whole or not made, and is kept once it's answered" {
  with_server(() => {
    ann = admit(set_up_catalog(), "ann")
    (item, files) = deposit_with_copies(ann, [])
    before = ann.get(item).body
    damage_files(item, files, [0])

    sender = ann.with_header("idempotency-key", "key")
    reply = simulate(() => repair(sender, item, 0, contents[0]))
    power_loss()
    start([])
    if marks_of(item).is_empty() {
      expect anonymous().get("{item}/files/0").body == contents[0]
    } else {
      expect reply.end is not :status(200) and uploads_on_disk().has(files[0].path)
    }

    expect repair(sender, item, 0, contents[0]).body == before
    expect anonymous().get("{item}/files/0").body == contents[0]
  })
}

// ## While a repair is under way

test "a repair is refused if its sender's role is lowered, or its mark is cleared, meanwhile" {
  with_server(() => {
    cora = set_up_catalog()
    (ann, carl) = (admit(cora, "ann"), sign_up("carl"))
    expect set_role(cora, "carl", "curator") == 200
    (item, files) = deposit_with_copies(ann, [])
    lose_files(item, files, [0])
    for (sender, role) in [(carl, "library"), (ann, "applicant")] {
      refused = interrupted(
        sender,
        slow => repair(slow, item, 0, contents[0]),
        () => { expect set_role(cora, sender.name, role) == 200 },
      )

      expect refused.status() == 403 and marks_of(item) == [0]
    }

    too_late = interrupted(
      cora,
      slow => repair(slow, item, 0, contents[0]),
      () => { expect clear_mark(cora, item, 0).status() == 200 },
    )

    expect refusal(too_late) == "409 not_damaged" and uploads_on_disk().is_empty()
  })
}

test "a repair undoes nothing that was done to its item meanwhile" {
  with_server(() => {
    cora = set_up_catalog()
    ann = admit(cora, "ann")
    (item, files) = deposit_with_copies(ann, conversions)
    lose_files(item, files, [1])
    reply = interrupted(
      ann,
      slow => repair(slow, item, 1, contents[1]),
      () => {
        convert_all(cora, item, [(0, "strip")])
        expect withdraw(cora, item, 1).status() == 200
        lose_files(item, files, [2])
      },
    )

    expect reply.status() == 200 and reply.body == ann.get(item).body
    expect marks_of(item) == [2] and withdrawals_of(item) == "- 1 1 -"
  })
}

test "of repairs that arrive together, one is made for each file" {
  with_server(() => {
    cora = set_up_catalog()
    ann = admit(cora, "ann")
    (item, files) = deposit_with_copies(ann, conversions)
    lose_files(item, files, [0, 1])
    senders = [(ann, 0), (cora, 0), (ann, 1)]
    statuses = simulate(only: [], () => tasks.map_index(3, i => {
      (sender, number) = senders[i]
      repair(sender, item, number, contents[number]).status()
    }))

    expect statuses[..2].sorted() == [200, 409] and statuses[2] == 200
    for at, text in contents { expect anonymous().get("{item}/files/{at}").body == text }
    expect marks_of(item).is_empty() and uploads_on_disk().size == 3
  })
}

// ## Downloads that began earlier

test "downloads that race with a repair never mark the repaired file" {
  with_server(() => {
    cora = set_up_catalog()
    (item, files) = deposit_with_copies(cora, [])
    files[0].flip_bit(3)
    simulate(only: [], () => {
      tasks.each_index(3, i => {
        if i == 0 {
          while repair(cora, item, 0, contents[0]).status() == 409 {}
        } else {
          while anonymous().get("{item}/files/0").status() == 503 {}
        }
      })
    })

    wait(1m)
    expect marks_of(item).is_empty()
  })
}

test "a download that's held up until after a repair fails, and doesn't mark the repaired file" {
  with_server(() => {
    cora = set_up_catalog()
    (item, files) = deposit_with_copies(cora, [])
    files[0].flip_bit(3)
    expect_download_to_fail(item, 0)
    set_disk_fault(:stalled(files[0].path))
    _ = tasks.all(
      () => expect_download_to_fail(item, 0),
      () => {
        wait(1s)
        expect repair(cora, item, 0, contents[0]).status() == 200
        set_disk_fault(:ok)
      },
    )

    wait(1m)
    expect marks_of(item).is_empty()
  })
}

// Repairing a damaged file by uploading it again, through the real server.
import tasks
import server/scenarios { anonymous, power_loss, set_disk_fault, start, wait }
import ./scenes {
  Harm, StoredBytes, admit, before_and_after_restart, clear_mark, convert_all, damage_files,
  deposit_letter, deposit_with_copies, expect_download_to_fail, interrupted, lose_files, marks_of,
  refusal, repair, set_role, set_up_catalog, set_up_small_catalog, sign_up, stored_by,
  uploads_on_disk, with_server, withdraw, withdrawals_of,
}
import ./stories { Story }

with scenarios

const conversions: List<(Int, Text)> = [(0, "lift"), (1, "modern")]
const contents: List<Text> = ["the original", "by lift", "by modern"]

test "a repair brings back the item as it was, and the file can be damaged and repaired again" {
  with_server(() => {
    cora = set_up_catalog()
    ann = admit(cora, "ann")
    (item, uploaded) = deposit_with_copies(ann, conversions)
    (before, number, sender) = (ann.get(item).body, each(0..3), each(ann, cora))
    var files = uploaded
    for harm in [Harm.flipped, Harm.missing, Harm.flipped] {
      damage_files(item, files, [number], harm)
      expect marks_of(item) == [number]
      files[number] = stored_by(() => {
        reply = repair(sender, item, number, contents[number])
        expect reply.status() == 200 and reply.body == before
      })

      power_loss()
      start([])
      for at, text in contents { expect anonymous().get("{item}/files/{at}").body == text }
      expect ann.get(item).body == before
    }

    wait(1m)
    expect uploads_on_disk().size == 3
  })
}

test "a repair with any other bytes is refused, even from a curator" (drawn: Text) {
  with_server(() => {
    cora = set_up_catalog()
    (item, files) = deposit_with_copies(cora, conversions)
    lose_files(item, files, [0, 1])
    before = cora.get(item).body
    for number in [0, 1] {
      own = contents[number]
      others: List<Text> = ["x{drawn}", "{own}\n{drawn}", own[1..], own.upper_ascii(), contents[2]]
      for other in others {
        expect refusal(repair(cora, item, number, other)) == "422 wrong_bytes"
      }

      expect refusal(repair(cora, item, number, "")) == "400 empty_file"
      expect_download_to_fail(item, number)
    }

    expect cora.get(item).body == before and uploads_on_disk() == [copy files[2].path]
  })
}

test "only an item's library, while it's a member, or a curator repairs a marked file" {
  with_server(() => {
    cora = set_up_catalog()
    (ann, bo) = (admit(cora, "ann"), admit(cora, "bo"))
    (item, files) = deposit_with_copies(ann, conversions)
    lose_files(item, files, [1])
    (before, stored) = (ann.get(item).body, uploads_on_disk())
    for number in [0, 1] {
      expect refusal(repair(bo, item, number, contents[number])) == "403 not_your_item"
    }

    for sender in [ann, cora] {
      expect refusal(repair(sender, item, 0, contents[0])) == "409 not_damaged"
    }

    for (path, number) in [(item, -1), (item, 3), ("/items/none", 1)] {
      for sender in [ann, bo] {
        expect repair(sender, path, number, contents[1]).status() == 404
      }
    }

    expect set_role(cora, "ann", "applicant") == 200
    expect repair(ann, item, 1, contents[1]).status() == 403
    expect ann.get(item).body == before and uploads_on_disk() == stored
  })
}

test "a second repair of a file is made only under a new idempotency key" {
  with_server(() => {
    ann = admit(set_up_small_catalog(), "ann")
    (item, files) = deposit_letter(ann, [])
    lose_files(item, files, [0])
    one = ann.with_header("idempotency-key", "one")
    var first = ""
    repaired_bytes = stored_by(() => {
      reply = repair(one, item, 0, "the letter")
      expect reply.status() == 200 and not reply.contains("x-already-done")
      first = reply.body
    })

    lose_files(item, [repaired_bytes], [0])
    again = repair(one, item, 0, "the letter")
    expect again.status() == 200 and again.body == first
    expect not again.header("x-already-done").is_empty() and marks_of(item) == [0]

    expect repair(ann.with_header("idempotency-key", "two"), item, 0, "the letter").status() == 200
    expect marks_of(item).is_empty() and anonymous().get("{item}/files/0").body == "the letter"
  })
}

// ## Faults

test "whatever fails, a repair is whole or not made, and is kept once it's answered" {
  with_server(() => {
    ann = admit(set_up_catalog(), "ann")
    (item, files) = deposit_with_copies(ann, [])
    before = ann.get(item).body
    damage_files(item, files, [0])

    sender = ann.with_header("idempotency-key", "key")
    reply = simulate(() => repair(sender, item, 0, contents[0]))
    power_loss()
    start([])
    if marks_of(item).is_empty() {
      expect anonymous().get("{item}/files/0").body == contents[0]
    } else {
      expect reply.end is not :status(200) and uploads_on_disk().has(files[0].path)
    }

    expect repair(sender, item, 0, contents[0]).body == before
    expect anonymous().get("{item}/files/0").body == contents[0]
  })
}

// ## While a repair is under way

test "a repair is refused if its sender's role is lowered, or its mark is cleared, meanwhile" {
  with_server(() => {
    cora = set_up_catalog()
    (ann, carl) = (admit(cora, "ann"), sign_up("carl"))
    expect set_role(cora, "carl", "curator") == 200
    (item, files) = deposit_with_copies(ann, [])
    lose_files(item, files, [0])
    for (sender, role) in [(carl, "library"), (ann, "applicant")] {
      refused = interrupted(
        sender,
        slow => repair(slow, item, 0, contents[0]),
        () => { expect set_role(cora, sender.name, role) == 200 },
      )

      expect refused.status() == 403 and marks_of(item) == [0]
    }

    too_late = interrupted(
      cora,
      slow => repair(slow, item, 0, contents[0]),
      () => { expect clear_mark(cora, item, 0).status() == 200 },
    )

    expect refusal(too_late) == "409 not_damaged" and uploads_on_disk().is_empty()
  })
}

test "a repair undoes nothing that was done to its item meanwhile" {
  with_server(() => {
    cora = set_up_catalog()
    ann = admit(cora, "ann")
    (item, files) = deposit_with_copies(ann, conversions)
    lose_files(item, files, [1])
    reply = interrupted(
      ann,
      slow => repair(slow, item, 1, contents[1]),
      () => {
        convert_all(cora, item, [(0, "strip")])
        expect withdraw(cora, item, 1).status() == 200
        lose_files(item, files, [2])
      },
    )

    expect reply.status() == 200 and reply.body == ann.get(item).body
    expect marks_of(item) == [2] and withdrawals_of(item) == "- 1 1 -"
  })
}

test "of repairs that arrive together, one is made for each file" {
  with_server(() => {
    cora = set_up_catalog()
    ann = admit(cora, "ann")
    (item, files) = deposit_with_copies(ann, conversions)
    lose_files(item, files, [0, 1])
    senders = [(ann, 0), (cora, 0), (ann, 1)]
    statuses = simulate(only: [], () => tasks.map_index(3, i => {
      (sender, number) = senders[i]
      repair(sender, item, number, contents[number]).status()
    }))

    expect statuses[..2].sorted() == [200, 409] and statuses[2] == 200
    for at, text in contents { expect anonymous().get("{item}/files/{at}").body == text }
    expect marks_of(item).is_empty() and uploads_on_disk().size == 3
  })
}

// ## Downloads that began earlier

test "downloads that race with a repair never mark the repaired file" {
  with_server(() => {
    cora = set_up_catalog()
    (item, files) = deposit_with_copies(cora, [])
    files[0].flip_bit(3)
    simulate(only: [], () => {
      tasks.each_index(3, i => {
        if i == 0 {
          while repair(cora, item, 0, contents[0]).status() == 409 {}
        } else {
          while anonymous().get("{item}/files/0").status() == 503 {}
        }
      })
    })

    wait(1m)
    expect marks_of(item).is_empty()
  })
}

test "a download that's held up until after a repair fails, and doesn't mark the repaired file" {
  with_server(() => {
    cora = set_up_catalog()
    (item, files) = deposit_with_copies(cora, [])
    files[0].flip_bit(3)
    expect_download_to_fail(item, 0)
    set_disk_fault(:stalled(files[0].path))
    _ = tasks.all(
      () => expect_download_to_fail(item, 0),
      () => {
        wait(1s)
        expect repair(cora, item, 0, contents[0]).status() == 200
        set_disk_fault(:ok)
      },
    )

    wait(1m)
    expect marks_of(item).is_empty()
  })
}

// ## One item's story

const letter: List<Text> = ["the letter", "the letter as rtf", "the letter as odt"]

fn Story.is_whole(self, number: Int) -> Bool {
  anonymous().get("{@item}/files/{number}").body == letter[number]
    and not marks_of(@item).has(number)
}

fn Story.repair_the_safe_copy(self, edit files: List<StoredBytes>) {
  damage_files(@item, files, [2])
  expect @outlook() == "at_risk: planned 1 modern" and @listed_damage() == "[2]"
  files[2] = stored_by(() => {
    reply = repair(@ann, @item, 2, letter[2])
    expect reply.status() == 200 and reply.int_at("files.size") == 3
    expect reply.body == anonymous().get(@item).body
  })

  before_and_after_restart(() => {
    expect @is_whole(2) and @outlook() == "safe: safe 2"
    for list in ["/damaged", "/endangered"] { expect @ann.get(list).int_at("items.size") == 0 }
  })
}

fn Story.be_refused_repairs(self, files: [StoredBytes]) {
  lose_files(@item, files, [0])
  expect @best("opens=wpd") is none
  before = @answers()
  expect repair(anonymous(), @item, 0, letter[0]).status() == 401
  expect refusal(repair(admit(@cora, "bo"), @item, 0, letter[0])) == "403 not_your_item"
  expect repair(@ann, @item, 9, letter[0]).status() == 404
  expect refusal(@ann.call_with_bytes("PUT", "{@item}/files/0?name=x", letter[0]))
    == "400 unknown_field"
  expect refusal(repair(@ann, @item, 1, letter[1])) == "409 not_damaged"
  expect clear_mark(@ann, @item, 0).status() == 403
  expect @listed_damage() == "[0]" and @answers() == before
}

fn Story.have_a_curator_repair_the_original(self) {
  (before, retrier) = (@ann.get(@item), @cora.with_header("idempotency-key", "key"))
  (reply, again) = (repair(retrier, @item, 0, letter[0]), repair(retrier, @item, 0, letter[0]))
  expect reply.status() == 200 and again.status() == 200 and again.body == reply.body
  expect refusal(repair(@cora, @item, 0, letter[0])) == "409 not_damaged"
  expect refusal(repair(retrier, @item, 0, "the latter")) == "409 key_reused"

  (shown, anns_id) = (@ann.get(@item), @cora.get("/accounts/ann").text_at("id"))
  expect shown.text_at("library") == anns_id and shown.text_at("files.0.uploaded_by") == anns_id
  expect shown.text_at("files.0.uploaded_at") == before.text_at("files.0.uploaded_at")
  expect @is_whole(0) and @best("opens=wpd") == 0
}

fn Story.repair_a_withdrawn_copy(self, files: [StoredBytes]) {
  expect withdraw(@ann, @item, 1).status() == 200
  damage_files(@item, files, [1, 2])
  expect repair(@ann, @item, 1, letter[1]).status() == 200 and @is_whole(1)
  expect withdrawals_of(@item) == "- 1 1" and @listed_damage() == "[2]"
  expect @outlook() == "obsolete: planned 0 lift modern"
}

fn Story.hang_up_and_be_overtaken(self) {
  (before, stored) = (@answers(), uploads_on_disk())
  hung_up = interrupted(@ann.with_timeout(2s), slow => repair(slow, @item, 2, letter[2]), () => {})
  wait(1m)
  expect hung_up.end is :gave_up
  expect marks_of(@item) == [2] and @answers() == before and uploads_on_disk() == stored

  overtaken = interrupted(
    @ann,
    slow => repair(slow, @item, 2, letter[2]),
    () => { expect repair(@cora, @item, 2, letter[2]).status() == 200 },
  )

  expect refusal(overtaken) == "409 not_damaged" and @is_whole(2)
}

// A reader can't pause on the simulated network, so test/set_aside.py goes on from here.
test "an item's answers follow its files as they're damaged and repaired" {
  with_server(() => {
    cora = set_up_small_catalog()
    ann = admit(cora, "ann")
    (item, stored) = deposit_letter(ann, [(0, "lift", letter[1]), (1, "modern", letter[2])])
    story = Story { cora, ann, item }
    expect story.outlook() == "safe: safe 2"

    var files = stored
    story.repair_the_safe_copy(edit files)
    story.be_refused_repairs(files)
    story.have_a_curator_repair_the_original()
    story.repair_a_withdrawn_copy(files)
    story.hang_up_and_be_overtaken()
  })
}

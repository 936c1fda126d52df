// Marking the files that downloads find damaged, through the real server.
import json
import tasks
import server/scenarios {
  anonymous, checkpoint, main_host, power_loss, remove_file, send_sigterm, set_disk_fault, start,
  wait, write_file,
}
import ./item
import ./samples { sample_file }
import ./scenes {
  admit, clear_mark, convert, deposit_with_copies, expect_download_to_fail, format_body,
  listed_items, lose_files, marks_of, plan, refusal, set_essential, set_up_catalog, sign_up,
  stored_by, upload, uploads_on_disk, with_server, withdraw, withdrawals_of,
}

with scenarios

test "a download marks just the file that it finds bad, and the mark outlasts the damage" {
  with_server(() => {
    cora = set_up_catalog()
    (item, files) = deposit_with_copies(cora, [(0, "lift"), (1, "modern")])
    number = each(0..3)
    match each("flipped", "cut short", "missing") {
      "flipped" => files[number].flip_bit(3)
      "cut short" => write_file(files[number].path, files[number].on_disk[..3])
      else => remove_file(files[number].path)
    }

    wait(1m)
    expect marks_of(item).is_empty()
    expect_download_to_fail(item, number)
    wait(1s)
    power_loss()
    start([])
    expect marks_of(item) == [number]

    files[number].restore()
    expect anonymous().get("{item}/files/{number}").status() == 200
    wait(1m)
    expect marks_of(item) == [number]
  })
}

test "a copy may name a damaged parent, and isn't damaged for it" {
  with_server(() => {
    cora = set_up_catalog()
    (item, files) = deposit_with_copies(cora, [])
    lose_files(item, files, [0])
    expect convert(cora, item, 0, "lift").json_at("damaged") == "false" and marks_of(item) == [0]
  })
}

test "an item is critical if its safe original is damaged, and its copy lacks something essential" {
  with_server(() => {
    cora = set_up_catalog()
    (item, files) = deposit_with_copies(cora, [(0, "flatten")], "format=odt")
    lose_files(item, files, [0])
    expect plan(cora, item) == "safe 1" and cora.get("/endangered").int_at("items.size") == 0

    set_essential(cora, item, ["fonts"])
    expect plan(cora, item) == "no_route"
    expect cora.get("/endangered").text_at("items.0.risk") == "critical"
    expect anonymous().get("{item}/best?opens=odt").status() == 406
    expect anonymous().get("{item}/best?opens=odt&opens=txt").int_at("number") == 1
    expect cora.put("/formats/odt", format_body("critical")).status() == 400
  })
}

// A reader can't hang up partway on the simulated network, so test/set_aside.py has that.
test "a download that breaks off marks its file" {
  with_server(() => {
    cora = set_up_catalog()
    var item = ""
    file = stored_by(() => {
      created = upload(cora, "/items?name=a&format=odt", "0123456789".repeat(800_000))
      item = "/items/{created.text_at("id")}"
    })

    file.flip_bit(4_000_000)
    expect anonymous().get("{item}/files/0").end is :truncated
    wait(1s)
    expect marks_of(item) == [0]
  })
}

test "a download that fails for another reason marks nothing" {
  with_server(() => {
    (item, files) = deposit_with_copies(set_up_catalog(), [])
    url = "{item}/files/0"
    resumer = anonymous().with_header("if-range", anonymous().get(url).header("etag"))
    expect resumer.with_header("range", "bytes=999-").get(url).status() == 416
    expect anonymous().with_header("if-match", `"other"`).get(url).status() == 412

    main_host().edit_disk(disk => disk.denied.push(files[0].path))
    expect_download_to_fail(item, 0)
    wait(1m)
    expect marks_of(item).is_empty()
  })
}

test "a link on another site still leads to a file, and marks it if it's bad" {
  with_server(() => {
    (item, files) = deposit_with_copies(set_up_catalog(), [])
    var browser = anonymous().with_cookies()
    expect browser.get_cross_site("{item}/files/0").body == "the original"
    remove_file(files[0].path)
    expect browser.get_cross_site("{item}/files/0").status() == 503
    wait(1s)
    expect marks_of(item) == [0]
  })
}

test "downloads at once mark each file, and undo no other change" {
  with_server(() => {
    cora = set_up_catalog()
    (item, files) = deposit_with_copies(cora, [(0, "lift"), (1, "modern")])
    for number in [0, 2] { remove_file(files[number].path) }
    simulate(only: [], () => {
      tasks.each_index(5, i => match i {
        0 | 1 => expect_download_to_fail(item, 0)
        2 => expect_download_to_fail(item, 2)
        3 => { expect withdraw(cora, item, 1).status() == 200 }
        else => { expect convert(cora, item, 0, "strip").status() == 201 }
      })
    })

    wait(1s)
    expect marks_of(item) == [0, 2] and withdrawals_of(item) == "- 1 1 -"
  })
}

test "marks that the disk has no room for are saved once it has, even as the server stops" {
  with_server(() => {
    (item, files) = deposit_with_copies(set_up_catalog(), List.filled(150, (0, "lift")))
    for file in files { remove_file(file.path) }
    set_disk_fault(:full)
    for number in 0..files.size { expect_download_to_fail(item, number) }
    wait(5m)
    set_disk_fault(:ok)
    if each(false, true) {
      send_sigterm()
      start([])
    } else {
      wait(1s)
    }

    expect marks_of(item).size == files.size
  })
}

type SyncSeconds = Int where 0 <= it <= 4
type Pick = Int where 0 <= it < 3

test "a clean stop saves every mark, whatever was read and however slow the disk is" (
  downloads: List<(Pick, Pick)>,
  was_full: Bool,
  sync_seconds: SyncSeconds,
) {
  with_server(() => {
    cora = set_up_catalog()
    deposits = List.filled_by(3, _ => deposit_with_copies(cora, [(0, "lift"), (0, "strip")]))
    for path in uploads_on_disk() { remove_file(path) }
    slow = scenarios.DiskFault.slow(1s * sync_seconds)
    set_disk_fault(if was_full { :full } else { slow }, optional: true)
    for (at, number) in downloads { expect_download_to_fail(deposits[at].0, number) }
    set_disk_fault(slow, optional: true)
    since = checkpoint()
    send_sigterm()
    expect since.exit_codes() == [0]

    set_disk_fault(:ok)
    start([])
    for at, (item, _) in deposits {
      expect marks_of(item)
        == [0, 1, 2].filter(number => downloads.any(pick => pick.0 == at and pick.1 == number))
    }
  })
}

// The journal is padded with zeros.
fn bytes_in_journal() -> Int {
  main_host().edit_disk(disk => {
    disk.files.keys()
      .filter(path => path.starts_with("data/state."))
      .sum(path => disk.files[path].count(byte => byte != 0))
  })
}

type Copies = Int where 0 <= it <= 20
type Picks = List<u8> where it.size <= 40

// Marks keep up with downloads only if each is cheap, and a scene's clock doesn't count work. So
// this counts bytes, and test/many_marks.py times the fullest items.
test "a mark is a small write, however full its item is and whichever file is read" (
  copies: Copies,
  picks: Picks,
) {
  with_server(() => {
    (item, files) = deposit_with_copies(set_up_catalog(), List.filled(copies, (0, "lift")))
    for pick in picks {
      (number, before) = (Int(pick) % files.size, bytes_in_journal())
      lose_files(item, files, [number])
      expect bytes_in_journal() - before <= 512
      expect marks_of(item).has(number)
    }
  })
}

test "reports that don't fit in one change are left for the next" {
  var unsaved = UnsavedReports.new()
  content = attachments.fake_file("x")
  for n in 0..3 { unsaved.add(Report { id: "{n}", number: 0, content }) }
  (first, second) = (unsaved.take_batch(2), unsaved.take_batch(2))
  expect first.size == 2 and second.size == 1 and not first.has(second[0])
  expect unsaved.is_empty()
}

test "a report marks a file only if it's about the content that the file has now" {
  original = sample_file("odt", contents: "now")
  was_read = attachments.fake_file(each("now", "once"))
  var state = State()
  state.put_item("letter", Item { original })
  mark_all(edit state, [Report { id: "letter", number: 0, content: was_read }])
  expect state.item("letter").damaged.has(0) == (was_read == original.content)
}

test "a curator clears just one mark, and a file that's still bad is marked again" {
  with_server(() => {
    cora = set_up_catalog()
    (item, files) = deposit_with_copies(cora, [(0, "lift")])
    lose_files(item, files, [0, 1])
    expect withdraw(cora, item, 1).status() == 200
    reply = clear_mark(cora, item, 1)
    expect reply.status() == 200 and reply.body == anonymous().get(item).body
    wait(1m)
    power_loss()
    start([])
    expect marks_of(item) == [0] and withdrawals_of(item) == "- 1"

    expect anonymous().call(each("GET", "HEAD"), "{item}/files/1", "").status() == 503
    wait(1s)
    expect marks_of(item) == [0, 1]
  })
}

test "a refusal to clear a mark changes nothing" {
  with_server(() => {
    cora = set_up_catalog()
    ann = admit(cora, "ann")
    (item, files) = deposit_with_copies(ann, [(0, "lift")])
    lose_files(item, files, [0])
    before = ann.get(item).body
    expect clear_mark(ann, item, 0).status() == 403
    expect clear_mark(anonymous(), item, 0).status() == 401
    expect refusal(clear_mark(cora, item, 1)) == "409 not_damaged"
    for (path, number) in [(item, -1), (item, 2), ("/items/none", 0)] {
      expect clear_mark(cora, path, number).status() == 404
    }

    expect ann.get(item).body == before
  })
}

test "a file is marked again even if its mark is cleared the moment that it's saved" {
  with_server(() => {
    cora = set_up_catalog()
    (item, files) = deposit_with_copies(cora, [])
    remove_file(files[0].path)
    simulate(only: [], () => {
      tasks.each_index(2, i => {
        while i == 0 and clear_mark(cora, item, 0).status() == 409 {}
        expect_download_to_fail(item, 0)
      })
    })

    wait(1s)
    expect marks_of(item) == [0]
  })
}

test "an item is listed with its marked files in rising order, even if it's safe" {
  with_server(() => {
    cora = set_up_catalog()
    (ann, bo) = (admit(cora, "ann"), admit(cora, "bo"))
    (item, files) = deposit_with_copies(ann, List.filled(3, (0, "flatten")), "format=odt")
    expect withdraw(ann, item, 2).status() == 200
    lose_files(item, files, [3, 1])

    shown = ann.get(item)
    entry = json.object()
      .put("id", shown.text_at("id"))
      .put("library", shown.text_at("library"))
      .put("name", "letter")
      .put("files", [1, 3])
      .finish()
    expect plan(ann, item) == "safe 0" and bo.get("/damaged").json_at("items") == "[{entry}]"
    expect anonymous().get("/damaged").status() == 401
    expect sign_up("cy").get("/damaged").status() == 403

    for number in [1, 3] { expect clear_mark(cora, item, number).status() == 200 }
    expect cora.get("/damaged").body == `{"items":[],"next":null}`
  })
}

test "damaged items are listed in pages, oldest first, for all libraries or for one" {
  with_server(() => {
    cora = set_up_catalog()
    ann = admit(cora, "ann")
    deposits = [ann, ann, cora, ann].map(library => deposit_with_copies(library, []))
    for at in [3, 0, 2] { lose_files(deposits[at].0, deposits[at].1, [0]) }

    anns_id = cora.get("/accounts/ann").text_at("id")
    expect listed_items(ann, "/damaged?") == [0, 2, 3].map(at => copy deposits[at].0)
    expect listed_items(ann, "/damaged?library={anns_id}") == [0, 3].map(at => copy deposits[at].0)
    expect refusal(ann.get("/damaged?library=ann")) == "422 unknown_library"
  })
}

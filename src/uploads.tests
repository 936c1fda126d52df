// Uploads that meet a fault, a limit or another request.
import tasks
import server/scenarios { Reply, TestClient, anonymous, power_loss, start }
import ./scenes { admit, convert, convert_all, deposit, set_up_catalog, upload, with_server }

with scenarios

// ## Faults

fn deposit_once(library: TestClient, i: Int) -> Reply {
  upload(library.with_header("idempotency-key", "key-{i}"), "/items?name=a&format=wpd", "file {i}")
}

// Each run has a different fault: a crash, a power loss, a full disk or a failed sync.
test "whatever fails, an acknowledged original is kept, and a retry finds the same item" {
  with_server(() => {
    ann = admit(set_up_catalog(), "ann")
    replies = simulate(() => tasks.map_index(2, i => deposit_once(ann, i)))
    for i, reply in replies {
      id = deposit_once(ann, i).text_at("id")
      if reply.end is :status(201) { expect reply.text_at("id") == id }
      expect ann.get("/items/{id}/files/0").body == "file {i}"
    }

    expect ann.get("/items").int_at("items.size") == 2
  })
}

fn convert_once(library: TestClient, item: Str, i: Int) -> Reply {
  path = "{item}/files?name=a&parent=1&converter=modernize"
  upload(library.with_header("idempotency-key", "key-{i}"), path, "copy {i}")
}

// The contents of each of the item's files, by its number.
fn download_all(item: Str) -> List<Text> {
  List.filled_by(anonymous().get(item).int_at("files.size"), number => {
    download = anonymous().get("{item}/files/{number}")
    expect download.status() == 200
    download.body
  })
}

fn expect_copies_to_survive_faults(count: Size) {
  ann = admit(set_up_catalog(), "ann")
  item = deposit(ann)
  convert_all(ann, item, [(0, "lift")])
  replies = simulate(() => tasks.map_index(count, i => convert_once(ann, item, i)))

  // This comes before the retries, which would put back a copy that had been lost.
  kept = download_all(item)
  expect kept[..2] == ["the original", "by lift"]
  for i, reply in replies {
    if reply.end is :status(201) { expect kept.get(reply.int_at("number")) == "copy {i}" }
  }

  retries = List.filled_by(count, i => convert_once(ann, item, i))
  power_loss()
  start([])
  (shown, files) = (ann.get(item), download_all(item))
  expect files.size == 2 + count and files[..kept.size] == kept[..]
  for i, retry in retries {
    number = retry.int_at("number")
    expect files[number] == "copy {i}" and shown.json_at("files.{number}") == retry.body
    expect retry.int_at("parent") == 1 and retry.text_at("converter") == "modernize"
  }
}

// One upload is short enough for the gate to try nearly every fault on it.
test "whatever fails, an acknowledged copy is kept, and a retry adds no other" {
  with_server(() => expect_copies_to_survive_faults(1))
}

test "whatever fails, so are two copies that arrive together" {
  with_server(() => expect_copies_to_survive_faults(2))
}

// ## While an upload is under way

test "copies that arrive together are all kept, each under its own number" {
  with_server(() => {
    cora = set_up_catalog()
    ann = admit(cora, "ann")
    item = deposit(ann)
    senders = [(ann, "lift"), (cora, "strip"), (ann, "strip")]
    numbers = simulate(only: [], () => {
      tasks.map_index(3, i => convert(senders[i].0, item, 0, senders[i].1).int_at("number"))
    })

    expect numbers.sorted() == [1, 2, 3]
    for i, number in numbers {
      expect ann.get("{item}/files/{number}").body == "by {senders[i].1}"
    }
  })
}

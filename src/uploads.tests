// Uploads that meet a fault, a limit or another request.
import tasks
import server/scenarios { Reply, TestClient }
import ./scenes { admit, convert, deposit, set_up_catalog, upload, with_server }

with scenarios

// ## Faults

fn deposit_once(library: TestClient, i: Int) -> Reply {
  upload(library.with_header("idempotency-key", "key-{i}"), "/items?name=a&format=wpd", "file {i}")
}

// Each run has a different fault: a crash, a power loss, a full disk or a failed sync.
test "whatever fails, an acknowledged original is kept, and a retry finds the same item" {
  with_server(() => {
    ann = admit(set_up_catalog(), "ann")
    replies = simulate(() => tasks.map_index(2, i => deposit_once(ann, i)))
    for i, reply in replies {
      id = deposit_once(ann, i).text_at("id")
      if reply.end is :status(201) { expect reply.text_at("id") == id }
      expect ann.get("/items/{id}/files/0").body == "file {i}"
    }

    expect ann.get("/items").int_at("items.size") == 2
  })
}

// ## While an upload is under way

test "copies that arrive together are all kept, each under its own number" {
  with_server(() => {
    cora = set_up_catalog()
    ann = admit(cora, "ann")
    item = deposit(ann)
    senders = [(ann, "lift"), (cora, "strip"), (ann, "strip")]
    numbers = simulate(only: [], () => {
      tasks.map_index(3, i => convert(senders[i].0, item, 0, senders[i].1).int_at("number"))
    })

    expect numbers.sorted() == [1, 2, 3]
    for i, number in numbers {
      expect ann.get("{item}/files/{number}").body == "by {senders[i].1}"
    }
  })
}

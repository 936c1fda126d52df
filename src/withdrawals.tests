// Withdrawing and reinstating copies, through the real server.
import tasks
import server/scenarios { anonymous, power_loss, start, wait }
import ./scenes {
  admit, convert, refusal, reinstate, repair, set_role, set_up_chain, with_server, withdraw,
  withdrawals_of,
}

with scenarios

test "each file shows the nearest withdrawal, and reinstating lifts only a copy's own" {
  with_server(() => {
    (cora, ann, item) = set_up_chain()
    before = ann.get(item).body
    wait(1h)
    reply = withdraw(ann, item, 1, "garbled")
    expect reply.status() == 200 and reply.body == anonymous().get(item).body
    expect withdrawals_of(item) == "- 1 1 1 -"
    expect reply.text_at("files.3.withdrawn.by") == cora.get("/accounts/ann").text_at("id")
    expect reply.text_at("files.3.withdrawn.reason") == "garbled"
    expect reply.is_time_near("files.3.withdrawn.at", 0s)

    expect withdraw(ann, item, 2, "blank").text_at("files.3.withdrawn.reason") == "blank"
    power_loss()
    start([])
    expect withdrawals_of(item) == "- 1 2 2 -"

    (first, second, left) = each((1, 2, "- - 2 2 -"), (2, 1, "- 1 1 1 -"))
    expect reinstate(ann, item, first).status() == 200 and withdrawals_of(item) == left
    expect reinstate(ann, item, second).body == before
  })
}

test "a refused withdrawal or reinstatement changes nothing" {
  with_server(() => {
    (cora, ann, item) = set_up_chain()
    (bo, before) = (admit(cora, "bo"), withdraw(ann, item, 1).body)
    for client in [ann, cora] {
      expect refusal(withdraw(client, item, 0)) == "422 is_original"
      expect refusal(withdraw(client, item, 1, "again")) == "409 already_withdrawn"
      for number in [0, 2, 4] {
        expect refusal(reinstate(client, item, number)) == "409 not_withdrawn"
      }

      for (path, number) in [(item, -1), (item, 5), ("/items/none", 1)] {
        expect withdraw(client, path, number).status() == 404
        expect reinstate(client, path, number).status() == 404
      }
    }

    expect refusal(withdraw(bo, item, 4)) == "403 not_your_item"
    expect refusal(reinstate(bo, item, 1)) == "403 not_your_item"
    expect set_role(cora, "ann", "applicant") == 200
    for (client, status) in [(ann, 403), (anonymous(), 401)] {
      expect withdraw(client, item, 4).status() == status
      expect reinstate(client, item, 1).status() == status
    }

    expect cora.get(item).body == before
  })
}

test "another library is told what only the item's library or a curator can do" {
  with_server(() => {
    (cora, _, item) = set_up_chain()
    bo = admit(cora, "bo")
    for (refused, action) in [
      (withdraw(bo, item, 1), "withdraw or reinstate a copy"),
      (reinstate(bo, item, 1), "withdraw or reinstate a copy"),
      (convert(bo, item, 0, "lift"), "add a copy"),
      (repair(bo, item, 1, "by lift"), "repair a file"),
    ] {
      expect refusal(refused) == "403 not_your_item"
      expect refused.text_at("message") == "Only the item's library or a curator can {action}."
    }
  })
}

test "no copy is made from a withdrawn one or its descendants, until it's reinstated" {
  with_server(() => {
    (cora, ann, item) = set_up_chain()
    before = withdraw(ann, item, 1).body
    (client, (parent, converter)) = (each(ann, cora), each((1, "modern"), (3, "dress")))
    expect refusal(convert(client, item, parent, converter)) == "422 withdrawn_parent"
    expect ann.get(item).body == before
    expect convert(client, item, 4, "modern").json_at("withdrawn") == "null"

    expect reinstate(ann, item, 1).status() == 200
    expect convert(client, item, parent, converter).int_at("number") == 6
  })
}

test "a reason is 1 to 500 bytes" {
  with_server(() => {
    (_, ann, item) = set_up_chain()
    longest = "é".repeat(250)
    for reason in ["", "{longest}a"] { expect withdraw(ann, item, 1, reason).status() == 400 }
    expect ann.put("{item}/files/1/withdrawal", `{}`).status() == 400
    expect withdraw(ann, item, 1, longest).text_at("files.1.withdrawn.reason") == longest
    expect withdraw(ann, item, 4, "a").status() == 200
  })
}

test "who may lift a withdrawal goes by its maker's role at the time" {
  with_server(() => {
    (cora, ann, item) = set_up_chain()
    expect withdraw(ann, item, 1).status() == 200
    expect set_role(cora, "ann", "curator") == 200
    expect withdraw(ann, item, 4).status() == 200
    expect set_role(cora, "ann", "library") == 200

    expect refusal(reinstate(ann, item, 4)) == "403 outranked"
    expect refusal(convert(ann, item, 0, "lift")) == "409 withdrawn_bytes"
    expect reinstate(ann, item, 1).status() == 200 and withdrawals_of(item) == "- - - - 4"
    expect reinstate(cora, item, 4).status() == 200 and withdrawals_of(item) == "- - - - -"
  })
}

test "of two withdrawals of a copy at once, one is kept, and so is another copy's" {
  with_server(() => {
    (cora, ann, item) = set_up_chain()
    senders = [(ann, 1), (cora, 1), (ann, 4)]
    statuses = simulate(only: [], () => {
      tasks.map_index(3, i => withdraw(senders[i].0, item, senders[i].1, "{i}").status())
    })

    expect statuses[..2].sorted() == [200, 409] and withdrawals_of(item) == "- 1 1 1 4"
    expect ann.get(item).text_at("files.1.withdrawn.reason")
      == if statuses[0] == 200 { "0" } else { "1" }
  })
}

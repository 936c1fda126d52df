// Lists of items, and their pages.
import server/scenarios { anonymous }
import ./item
import ./samples { sample_file }
import ./scenes {
  admit, deposit, deposit_letter, listed_items, refusal, set_up_catalog, set_up_small_catalog,
  with_server,
}

// ## Through the real server

test "items are listed in the order that they came, for all libraries or for one" with scenarios {
  with_server(() => {
    cora = set_up_catalog()
    (ann, bo) = (admit(cora, "ann"), admit(cora, "bo"))
    items = [deposit(ann), deposit(bo), deposit(ann, "format=odt")]
    first = anonymous().get("/items?limit=2")
    expect "/items/{first.text_at("items.1.id")}" == items[1]
    rest = anonymous().get("/items?from={first.text_at("next")}")
    expect rest.int_at("items.size") == 1 and rest.json_at("next") == "null"

    anns = anonymous().get("/items?library={cora.get("/accounts/ann").text_at("id")}")
    expect anns.int_at("items.size") == 2 and "/items/{anns.text_at("items.1.id")}" == items[2]
  })
}

test "a library that gives its name for its id isn't told that nothing is endangered"
    with scenarios {
  with_server(() => {
    ann = admit(set_up_catalog(), "ann")
    _ = deposit(ann)
    expect ann.get("/endangered?library=ann").status() == 422
  })
}

test "a library's list is complete, and one for anything but an account's id is refused" (
  drawn: Text,
) with scenarios {
  with_server(() => {
    cora = set_up_catalog()
    (ann, bo) = (admit(cora, "ann"), admit(cora, "bo"))
    (obsolete, safe) = (deposit(ann), deposit(ann, "format=odt"))
    (_, at_risk) = (deposit(bo), deposit(ann, "format=rtf"))
    (anns_id, coras_id) =
      (cora.get("/accounts/ann").text_at("id"), cora.get("/accounts/cora").text_at("id"))
    expect listed_items(ann, "/items?library={anns_id}") == [obsolete, safe, at_risk]
    expect listed_items(ann, "/endangered?library={anns_id}") == [obsolete, at_risk]

    for list in ["/items", "/endangered"] {
      expect listed_items(ann, "{list}?library={coras_id}").is_empty()
      for slip in ["ann{drawn}", "{anns_id}0{drawn}", "{anns_id[1..]}"] {
        expect ann.get("{list}?library={slip.percent_encode()}").status() == 422
      }
    }
  })
}

test "a cursor that isn't an item's id is refused, and doesn't give an empty list" with scenarios {
  with_server(() => {
    ann = admit(set_up_catalog(), "ann")
    ids = List.filled_by(3, _ => copy deposit(ann).trim_prefix("/items/"))
    for list in ["/endangered", "/items", "/damaged"] {
      for from in ["null", "1", "0", ids[1][..ids[1].size - 1], "a".repeat(10_000)] {
        expect refusal(ann.get("{list}?from={from}")) == "400 bad_cursor"
      }

      expect refusal(ann.get("{list}?library=nobody&from=null")) == "422 unknown_library"
    }

    for (from, left) in [("", ids[..]), (ids[0], ids[1..]), (ids[2], ids[3..])] {
      page = ann.get("/endangered?from={from}")
      expect page.int_at("items.size") == left.size and page.json_at("next") == "null"
      for at, id in left { expect page.text_at("items.{at}.id") == id }
    }

    expect ann.get("/damaged?from={ids[0]}").body == `{"items":[],"next":null}`
    expect ann.get("/formats?from=null").body == ann.get("/formats").body
  })
}

test "a page has 50 entries, unless it's asked for 1 to 200" with scenarios {
  with_server(() => {
    ann = admit(set_up_small_catalog(), "ann")
    _ = deposit_letter(ann, [])
    for _ in 0..50 { _ = deposit(ann) }
    for list in ["/items", "/endangered"] {
      (usual, longest) = (ann.get(list), ann.get("{list}?limit=200"))
      expect usual.int_at("items.size") == 50
      expect usual.text_at("next") == usual.text_at("items.49.id")
      expect longest.int_at("items.size") == 51 and longest.json_at("next") == "null"
    }

    for list in ["/items", "/endangered", "/damaged", "/formats", "/features", "/converters"] {
      for query in ["limit=0", "limit=201", "from=&from="] {
        expect refusal(ann.get("{list}?{query}")) == "400 bad_request"
      }
    }
  })
}

// ## On generated collections

data Deposit { is_anns: Bool, is_wanted: Bool }
type Few = Int where 1 <= it <= 4

fn state_with(deposits: [Deposit]) -> State {
  var state = State()
  for at, deposit in deposits {
    format = if deposit.is_wanted { "wanted" } else { "other" }
    original = sample_file(format, uploaded_by: if deposit.is_anns { "ann" } else { "bo" })
    state.put_item(at.zero_pad(6), Item { original })
  }

  state
}

test "the pages have each wanted item once, however early they end" (
  deposits: List<Deposit>,
  limit: Few,
  max_files: Few,
  only_anns: Bool,
) {
  state = state_with(deposits)
  var expected = List<Text>()
  for at, deposit in deposits {
    if deposit.is_wanted and (deposit.is_anns or not only_anns) { expected.push(at.zero_pad(6)) }
  }

  var found = List<Text>()
  var wanted = WantedItems { library: if only_anns { "ann" } else { none }, limit }
  loop {
    one = page<Text>(state, wanted, max_files, (id, item) => if item.original.format == "wanted" {
      copy id
    } else {
      none
    })

    expect one.items.size <= min(limit, max_files)
    found.extend(one.items)
    wanted.from = one.next else break
  }

  expect found == expected
}

test "a list goes on from any item's id, even another library's, and from nothing else" (
  deposits: List<Deposit>,
  drawn: Text,
  only_anns: Bool,
) {
  state = state_with(deposits)
  ids = List.filled_by(deposits.size, at => at.zero_pad(6))
  near_misses = ids.flat_map(id => [copy id[1..], copy id[..5], "{id}{drawn}"])
  for from in ids + near_misses + ["", drawn, deposits.size.zero_pad(6)] {
    wanted = WantedItems { library: if only_anns { "ann" } else { none }, from, limit: 1 }
    if from != "" and not ids.has(from) {
      expect page<Text>(state, wanted, (id, _) => copy id) fails error.Error { status: 400, .. }
      continue
    }

    first =
      ids.first_where(id => id > from and (state.item(id).library() == "ann" or not only_anns))
    expect page<Text>(state, wanted, (id, _) => copy id).items.first() == first
  }
}

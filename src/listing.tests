import server/attachments
import ./item { File }

data Deposit { is_anns: Bool, is_wanted: Bool }
type Few = Int where 1 <= it <= 4

test "the pages have each wanted item once, however early they end" (
  deposits: List<Deposit>,
  limit: Few,
  max_files: Few,
  only_anns: Bool,
) {
  var state = State(), expected = List<Text>()
  for at, deposit in deposits {
    original = File {
      name: if deposit.is_wanted { "wanted" } else { "other" },
      format: "txt",
      content: attachments.fake_file("x"),
      uploaded_by: if deposit.is_anns { "ann" } else { "bo" },
      uploaded_at: Moment.epoch(),
    }

    state.put_item(at.zero_pad(6), Item { original })
    if deposit.is_wanted and (deposit.is_anns or not only_anns) { expected.push(at.zero_pad(6)) }
  }

  var found = List<Text>()
  var wanted = WantedItems { library: if only_anns { "ann" } else { none }, limit }
  loop {
    one = page<Text>(state, wanted, max_files, (id, item) => if item.original.name == "wanted" {
      copy id
    } else {
      none
    })

    expect one.items.size <= min(limit, max_files)
    found.extend(one.items)
    wanted.from = one.next else break
  }

  expect found == expected
}

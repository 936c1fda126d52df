import ./item
import ./samples { sample_file }

data Deposit { is_anns: Bool, is_wanted: Bool }
type Few = Int where 1 <= it <= 4

fn state_with(deposits: [Deposit]) -> State {
  var state = State()
  for at, deposit in deposits {
    format = if deposit.is_wanted { "wanted" } else { "other" }
    original = sample_file(format, uploaded_by: if deposit.is_anns { "ann" } else { "bo" })
    state.put_item(at.zero_pad(6), Item { original })
  }

  state
}

test "the pages have each wanted item once, however early they end" (
  deposits: List<Deposit>,
  limit: Few,
  max_files: Few,
  only_anns: Bool,
) {
  state = state_with(deposits)
  var expected = List<Text>()
  for at, deposit in deposits {
    if deposit.is_wanted and (deposit.is_anns or not only_anns) { expected.push(at.zero_pad(6)) }
  }

  var found = List<Text>()
  var wanted = WantedItems { library: if only_anns { "ann" } else { none }, limit }
  loop {
    one = page<Text>(state, wanted, max_files, (id, item) => if item.original.format == "wanted" {
      copy id
    } else {
      none
    })

    expect one.items.size <= min(limit, max_files)
    found.extend(one.items)
    wanted.from = one.next else break
  }

  expect found == expected
}

test "a list goes on from any item's id, even another library's, and from nothing else" (
  deposits: List<Deposit>,
  drawn: Text,
  only_anns: Bool,
) {
  state = state_with(deposits)
  ids = List.filled_by(deposits.size, at => at.zero_pad(6))
  near_misses = ids.flat_map(id => [copy id[1..], copy id[..5], "{id}{drawn}"])
  for from in ids + near_misses + ["", drawn, deposits.size.zero_pad(6)] {
    wanted = WantedItems { library: if only_anns { "ann" } else { none }, from, limit: 1 }
    if from != "" and not ids.has(from) {
      expect page<Text>(state, wanted, (id, _) => copy id) fails error.Error { status: 400, .. }
      continue
    }

    first =
      ids.first_where(id => id > from and (state.item(id).library() == "ann" or not only_anns))
    expect page<Text>(state, wanted, (id, _) => copy id).items.first() == first
  }
}

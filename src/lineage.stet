// What each of an item's files inherits on its way from the original: losses and withdrawals.
// Losses aren't stored, so one that a curator discovers later shows in the copies that were already
// made.
import ./catalog { Catalog }
import ./item { Item }

pub spec fn loses(catalog: Catalog, converter: Text, feature: Text) -> Bool {
  catalog.converters.row(converter) is some(found) and found.loses.has(feature)
}

// Whether the conversion that made this file, or made any of its ancestors, loses the feature.
pub spec fn has_lost(catalog: Catalog, item: Item, number: Int, feature: Text) -> Bool {
  decreases max(number, 0)

  made = item.copies.get(number - 1) else return false
  loses(catalog, made.converter, feature) or has_lost(catalog, item, made.parent, feature)
}

// Whether the feature would be lost after taking the file `start` through these converters.
pub spec fn would_lose(
  catalog: Catalog,
  item: Item,
  start: Int,
  steps: [Text],
  feature: Text,
) -> Bool {
  has_lost(catalog, item, start, feature) or any name in steps { loses(catalog, name, feature) }
}

// Returns each file's losses, by its number. They may include features that the item never had.
pub fn losses(catalog: Catalog, item: Item) -> List<Set<Text>> {
  claim result.size == item.copies.size + 1
  claim every number in 0..result.size {
    every feature: Text {
      result[number].has(feature) == has_lost(catalog, item, number, feature)
    }
  }

  var lost: List<Set<Text>> = [Set()]
  for made in item.copies {
    lost.push(catalog.converter(made.converter).loses.union(lost[made.parent]))
  }

  lost
}

// The number of the first copy that has its own withdrawal, going from this file to the original.
pub spec fn nearest_withdrawal(item: Item, number: Int) -> Int? {
  claim if result is some(withdrawn) { item.withdrawals.has(withdrawn) }
  decreases max(number, 0)

  made = try item.copies.get(number - 1)
  if item.withdrawals.has(number) { some(number) } else { nearest_withdrawal(item, made.parent) }
}

pub spec fn is_withdrawn(item: Item, number: Int) -> Bool {
  nearest_withdrawal(item, number) is not none
}

// Returns each file's nearest withdrawal, by its number.
pub fn nearest_withdrawals(item: Item) -> List<Int?> {
  claim result.size == item.copies.size + 1
  claim every number, found in result { found == nearest_withdrawal(item, number) }

  var nearest: List<Int?> = [none]
  for at, made in item.copies {
    nearest.push(if item.withdrawals.has(at + 1) { some(at + 1) } else { nearest[made.parent] })
  }

  nearest
}

// How many conversions lie between the original and this file.
pub spec fn generation(item: Item, number: Int) -> Int {
  claim result >= 0
  decreases max(number, 0)

  made = item.copies.get(number - 1) else return 0
  generation(item, made.parent) + 1
}

pub fn conversions(item: Item, number: Size) -> Size {
  require item.has_file(number)
  claim result == generation(item, number)
  claim (result == 0) == (number == 0)

  var count: Size = 0, at = number
  while at > 0 {
    // The conversions that have been counted, and those that are still to be.
    invariant count + generation(item, at) == generation(item, number)

    at = item.copies[at - 1].parent
    count += 1
  }

  count
}

spec fn descends_from(item: Item, number: Int, ancestor: Int) -> Bool {
  decreases max(number, 0)

  number == ancestor
    or (item.copies.get(number - 1) is some(made) and descends_from(item, made.parent, ancestor))
}

pub proof fn every_file_descends_from_the_original(item: Item, number: Int) {
  require item.has_file(number)
  claim descends_from(item, number, 0)
  decreases number

  if number > 0 {
    every_file_descends_from_the_original(item, item.copies[number - 1].parent)
  }
}

pub proof fn a_loss_is_inherited(
  catalog: Catalog,
  item: Item,
  number: Int,
  ancestor: Int,
  feature: Text,
) {
  require descends_from(item, number, ancestor), has_lost(catalog, item, ancestor, feature)
  claim has_lost(catalog, item, number, feature)
  decreases max(number, 0)

  if number != ancestor and item.copies.get(number - 1) is some(made) {
    a_loss_is_inherited(catalog, item, made.parent, ancestor, feature)
  }
}

pub proof fn a_withdrawal_is_inherited(item: Item, number: Int, ancestor: Int) {
  require descends_from(item, number, ancestor), is_withdrawn(item, ancestor)
  claim is_withdrawn(item, number)
  decreases max(number, 0)

  if number != ancestor and item.copies.get(number - 1) is some(made) {
    a_withdrawal_is_inherited(item, made.parent, ancestor)
  }
}

pub proof fn an_original_is_never_withdrawn(item: Item) { claim not is_withdrawn(item, 0) }

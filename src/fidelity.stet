// How faithful each of an item's files is, and which one a reader gets.
import ./catalog { Catalog, Risk }
import ./features { is_essential }
import ./item { Item }
import ./lineage { generation, has_lost, is_withdrawn }

// `losses` counts only features that the item has, and includes the essential ones.
pub data Grade {
  number: Size,
  essential_losses: Int,
  losses: Int,
  conversions: Int,
  is_usable: Bool,
}

// Readers, plans and risk go by these files alone.
pub spec fn is_usable_file(item: Item, number: Int) -> Bool {
  item.has_file(number) and not is_withdrawn(item, number) and not item.damaged.has(number)
}

// Lower is more faithful. The newest file wins a tie, so a new upload supersedes a botched one.
pub fn Grade.rank(self) -> (Int, Int, Int, Int) {
  (@essential_losses, @losses, @conversions, -@number)
}

spec fn count_lost(catalog: Catalog, item: Item, number: Int, among: [Text]) -> Int {
  among.count(feature => has_lost(catalog, item, number, feature))
}

pub spec fn essential_losses(catalog: Catalog, item: Item, number: Int) -> Int {
  count_lost(catalog, item, number, features.essential(catalog, item).keys())
}

pub spec fn all_losses(catalog: Catalog, item: Item, number: Int) -> Int {
  count_lost(catalog, item, number, features.all_of(catalog, item))
}

pub spec fn keeps_essentials(catalog: Catalog, item: Item, number: Int) -> Bool {
  every feature: Text {
    not (is_essential(catalog, item, feature) and has_lost(catalog, item, number, feature))
  }
}

// The order in NOTES.md. It's spelled out apart from `Grade.rank`, which is checked against it.
pub spec fn is_as_faithful(catalog: Catalog, item: Item, number: Int, other: Int) -> Bool {
  if essential_losses(catalog, item, number) != essential_losses(catalog, item, other) {
    essential_losses(catalog, item, number) < essential_losses(catalog, item, other)
  } else if all_losses(catalog, item, number) != all_losses(catalog, item, other) {
    all_losses(catalog, item, number) < all_losses(catalog, item, other)
  } else if generation(item, number) != generation(item, other) {
    generation(item, number) < generation(item, other)
  } else {
    number >= other
  }
}

proof fn no_essential_losses_means_all_are_kept(
  catalog: Catalog,
  item: Item,
  essential: [Text],
  number: Int,
) {
  require every feature: Text {
    essential.has(feature) == is_essential(catalog, item, feature)
  }

  claim (count_lost(catalog, item, number, essential) == 0)
    == keeps_essentials(catalog, item, number)
}

// Returns each file's grade, by its number.
pub fn grades(catalog: Catalog, item: Item) -> List<Grade> {
  claim result.size == item.copies.size + 1
  claim every number, grade in result {
    grade.number == number
      and grade.essential_losses == essential_losses(catalog, item, number)
      and grade.losses == all_losses(catalog, item, number)
      and (grade.essential_losses == 0) == keeps_essentials(catalog, item, number)
      and grade.conversions == generation(item, number)
      and (grade.conversions > 0) == (number > 0)
      and grade.conversions >= 0
      and grade.is_usable == is_usable_file(item, number)
  }

  item_features = features.all_of(catalog, item)
  essential = features.essential(catalog, item).keys()
  prove every number in 0..=item.copies.size {
    (count_lost(catalog, item, number, essential) == 0) == keeps_essentials(catalog, item, number)
  } by {
    no_essential_losses_means_all_are_kept(catalog, item, essential, number)
  }

  losses = lineage.losses(catalog, item)
  withdrawals = lineage.nearest_withdrawals(item)
  List.filled_by(losses.size, number => Grade {
    number,
    essential_losses: essential.count(feature => losses[number].has(feature)),
    losses: item_features.count(feature => losses[number].has(feature)),
    conversions: lineage.conversions(item, number),
    is_usable: withdrawals[number] is none and not item.damaged.has(number),
  })
}

// Whether a usable file that has every essential feature is in a format with this risk.
pub spec fn has_complete_file(catalog: Catalog, item: Item, level: Risk) -> Bool {
  any number in 0..=item.copies.size {
    is_usable_file(item, number)
      and keeps_essentials(catalog, item, number)
      and catalog.formats.row(item.file(number).format)?.risk == level
  }
}

pub spec fn lacks_complete_file(catalog: Catalog, item: Item) -> Bool {
  every number in 0..=item.copies.size {
    not (is_usable_file(item, number) and keeps_essentials(catalog, item, number))
  }
}

// This is a type of its own so that no format can be `critical`.
pub type ItemRisk = safe | at_risk | obsolete | critical

// An item's risk is that of the safest usable file that has all of its essential features, or
// `critical` if there's none. It's endangered unless that's `safe`.
pub fn risk(catalog: Catalog, item: Item) -> ItemRisk {
  claim (result is :safe) == has_complete_file(catalog, item, :safe)
  claim (result is :at_risk)
    == (has_complete_file(catalog, item, :at_risk) and not has_complete_file(catalog, item, :safe))
  claim (result is :critical) == lacks_complete_file(catalog, item)

  // This spares a search of the whole collection from tracing most of it.
  if catalog.format(item.original.format).risk is :safe and not item.damaged.has(0) { return :safe }

  complete = grades(catalog, item).filter(grade => grade.is_usable and grade.essential_losses == 0)
  risks = complete.map(grade => catalog.format(item.file(grade.number).format).risk)
  if risks.is_empty() { return :critical }
  if risks.has(:safe) { :safe } else if risks.has(:at_risk) { :at_risk } else { :obsolete }
}

proof fn no_copy_is_as_faithful_as_the_original(catalog: Catalog, item: Item) {
  claim every number in 1..=item.copies.size { not is_as_faithful(catalog, item, number, 0) }

  prove essential_losses(catalog, item, 0) == 0
  prove all_losses(catalog, item, 0) == 0
}

spec fn can_open(item: Item, number: Int, formats: Set<Text>) -> Bool {
  is_usable_file(item, number) and formats.has(item.file(number).format)
}

// Returns the number of the most faithful usable file that's in one of these formats.
pub fn most_faithful(catalog: Catalog, item: Item, formats: Set<Text>) -> Size? {
  claim if result is some(chosen) { can_open(item, chosen, formats) }
  claim every other in 0..=item.copies.size {
    if can_open(item, other, formats) {
      result is some(chosen) and is_as_faithful(catalog, item, chosen, other)
    }
  }

  // Nobody gets a copy if they can open the original, or goes without an essential feature when
  // they could have had them all.
  claim if can_open(item, 0, formats) { result == 0 }
  claim every other in 0..=item.copies.size {
    if can_open(item, other, formats) and keeps_essentials(catalog, item, other) {
      result is some(chosen) and keeps_essentials(catalog, item, chosen)
    }
  }

  proof no_copy_is_as_faithful_as_the_original(catalog, item)
  readable = grades(catalog, item).filter(grade => {
    grade.is_usable and formats.has(item.file(grade.number).format)
  })

  readable.min_by(grade => grade.rank())?.number
}

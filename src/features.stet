// Which features an item has, and which of them are essential.
import ./catalog { Catalog }
import ./item { Item }

pub spec fn has_feature(catalog: Catalog, item: Item, feature: Text) -> Bool {
  if item.features is some(listed) {
    listed.has(feature)
      or (catalog.features.row(feature) is some(row) and row.number > item.listed_through)
  } else {
    catalog.features.row(feature) is not none
  }
}

pub fn all_of(catalog: Catalog, item: Item) -> List<Text> {
  claim every feature: Text { result.has(feature) == has_feature(catalog, item, feature) }

  // Other claims count losses over this list, so a feature that came twice would weigh double.
  claim every at, feature in result { not result[..at].has(feature) }

  listed = item.features else return catalog.features.all().keys()
  later = catalog.features.all_by(it => it.number).after(item.listed_through).to_map()
  prove every feature: Text {
    later.has(feature)
      == (catalog.features.row(feature) is some(row) and row.number > item.listed_through)
  }

  Set.of(later.keys()).union(listed).keys().sorted()
}

pub spec fn is_essential(catalog: Catalog, item: Item, feature: Text) -> Bool {
  item.marked_essential.has(feature)
    or (has_feature(catalog, item, feature) and catalog.features.row(feature)?.is_essential == true)
}

pub fn essential(catalog: Catalog, item: Item) -> Set<Text> {
  claim every feature: Text { result.has(feature) == is_essential(catalog, item, feature) }

  for_all_items =
    all_of(catalog, item).filter(name => catalog.features.get(name)?.is_essential == true)
  Set.of(for_all_items).union(item.marked_essential)
}

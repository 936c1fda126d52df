// Which features an item has.
import ./catalog { Catalog }
import ./item { Item }

pub spec fn has_feature(catalog: Catalog, item: Item, feature: Text) -> Bool {
  if item.features is some(listed) {
    listed.has(feature)
  } else {
    catalog.features.row(feature) is not none
  }
}

pub fn all_of(catalog: Catalog, item: Item) -> List<Text> {
  claim every feature: Text { result.has(feature) == has_feature(catalog, item, feature) }

  if item.features is some(listed) { listed.keys().sorted() } else { catalog.features.all().keys() }
}

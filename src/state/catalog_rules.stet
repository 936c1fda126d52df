// The rules for formats, features and converters.
part of state

fn keep_catalog_rules(before: State, after: State, edit tx: Tx) {
  Catalog { formats, features, converters } = after.catalog
  is_curator = access.is_curator(tx.role)

  only_curators = formats.all_changes(before.catalog.formats, (_, _, _) => is_curator)
    and features.all_changes(before.catalog.features, (_, _, _) => is_curator)
    and converters.all_changes(before.catalog.converters, (_, _, _) => is_curator)
  kept_only_curators = tx.keeps_rule("only a curator changes the catalog", only_curators)
  proved require kept_only_curators

  nothing_removed = formats.all_changes(before.catalog.formats, (_, _, row) => row is not none)
    and features.all_changes(before.catalog.features, (_, _, row) => row is not none)
    and converters.all_changes(before.catalog.converters, (_, _, row) => row is not none)
  kept_nothing_removed = tx.keeps_rule("nothing leaves the catalog", nothing_removed)
  proved require kept_nothing_removed

  numbers_rise = features.all_changes(before.catalog.features, (_, old_row, new_row) => {
    match (old_row, new_row) {
      (some(was), some(now)) => now.number == was.number
      (none, some(now)) => before.catalog.features.size() < now.number <= features.size()
      (_, none) => true
    }
  })

  kept_numbers_rise =
    tx.keeps_rule("features are numbered in the order that they're registered", numbers_rise)
  proved require kept_numbers_rise

  losses_stay = converters.all_changes(before.catalog.converters, (_, old_row, new_row) => {
    match (old_row, new_row) {
      (some(was), some(now)) => now.from == was.from
        and now.to == was.to
        and was.loses.all(feature => now.loses.has(feature))
      else => true
    }
  })

  kept_losses_stay = tx.keeps_rule("a converter keeps its formats and its losses", losses_stay)
  proved require kept_losses_stay

  names_are_known = converters.all_changes(before.catalog.converters, (_, _, row) => {
    converter = row else return true
    formats.has(converter.from)
      and formats.has(converter.to)
      and converter.loses.all(feature => features.has(feature))
  })

  kept_names_are_known =
    tx.keeps_rule("a converter names only what's in the catalog", names_are_known)
  proved require kept_names_are_known
}

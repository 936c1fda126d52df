// How items and their files are shown.
import json { Json }
import ./catalog { Catalog }
import ./features
import ./item { Item }
import ./lineage

pub data FileReply {
  number: Int,
  name: Text,
  format: Text,
  size: Int,
  sha256: Text,
  uploaded_by: Text,
  uploaded_at: Moment,
  parent: Int?,
  converter: Text?,
  preserves: List<Text>,
  lost: List<Text>,
}

pub FileReply is Json { writes_null = true }

pub data ItemReply {
  id: Text,
  library: Text,
  features: List<Text>,
  essential: List<Text>,
  files: List<FileReply>,
}

pub ItemReply is Json

fn traced_file(item: Item, number: Int, item_features: [Text], lost: Set<Text>) -> FileReply {
  stored = item.file(number)
  conversion = item.copies.get(number - 1)
  FileReply {
    number,
    name: stored.name,
    format: stored.format,
    size: stored.content.blob.size,
    sha256: stored.content.sha256,
    uploaded_by: stored.uploaded_by,
    uploaded_at: stored.uploaded_at,
    parent: conversion?.parent,
    converter: conversion?.converter,
    preserves: item_features.filter(feature => not lost.has(feature)),
    lost: item_features.filter(feature => lost.has(feature)),
  }
}

pub fn file(catalog: Catalog, item: Item, number: Int) -> FileReply {
  traced_file(item, number, features.all_of(catalog, item), lineage.losses(catalog, item)[number])
}

pub fn item(catalog: Catalog, id: Str, stored: Item) -> ItemReply {
  item_features = features.all_of(catalog, stored)
  essential = features.essential(catalog, stored).into_list().sorted()
  losses = lineage.losses(catalog, stored)
  files = List.filled_by(
    losses.size,
    number => traced_file(stored, number, item_features, losses[number]),
  )
  ItemReply { id, library: stored.library(), features: item_features, essential, files }
}

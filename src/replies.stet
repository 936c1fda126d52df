// How items and their files are shown.
import json { Json }
import ./catalog { Catalog }
import ./features { has_feature, is_essential }
import ./item { File, Item }
import ./lineage { has_lost, nearest_withdrawal }

// `file` is the copy that was withdrawn, which may be an ancestor of the one that's shown.
pub data WithdrawalReply { file: Int, by: Text, at: Moment, reason: Text }

pub data FileReply {
  number: Int,
  name: Text,
  format: Text,
  size: Int,
  sha256: Text,
  uploaded_by: Text,
  uploaded_at: Moment,
  parent: Int?,
  converter: Text?,
  preserves: List<Text>,
  lost: List<Text>,
  withdrawn: WithdrawalReply?,
  damaged: Bool,
}

pub FileReply is Json { writes_null = true }

pub data ItemReply {
  id: Text,
  library: Text,
  features: List<Text>,
  essential: List<Text>,
  files: List<FileReply>,
}

pub ItemReply is Json

spec fn identifies(reply: FileReply, stored: File) -> Bool {
  reply.name == stored.name
    and reply.format == stored.format
    and reply.size == stored.content.blob.size
    and reply.sha256 == stored.content.sha256
    and reply.uploaded_by == stored.uploaded_by
    and reply.uploaded_at == stored.uploaded_at
}

spec fn shows_withdrawal(reply: FileReply, item: Item, number: Int) -> Bool {
  shown = reply.withdrawn else return nearest_withdrawal(item, number) is none
  nearest_withdrawal(item, number) == some(shown.file)
    and item.withdrawals.get(shown.file) is some(stored)
    and shown.by == stored.by
    and shown.at == stored.at
    and shown.reason == stored.reason
}

// The reply says what the file is, where it came from and whether it's set aside, and puts each of
// the item's features in the right list.
spec fn describes(reply: FileReply, catalog: Catalog, item: Item, number: Int) -> Bool {
  reply.number == number
    and item.has_file(number)
    and identifies(reply, item.file(number))
    and reply.parent == item.copies.get(number - 1)?.parent
    and reply.converter == item.copies.get(number - 1)?.converter
    and shows_withdrawal(reply, item, number)
    and reply.damaged == item.damaged.has(number)
    and every feature: Text {
      reply.lost.has(feature)
          == (has_feature(catalog, item, feature) and has_lost(catalog, item, number, feature))
        and reply.preserves.has(feature)
          == (has_feature(catalog, item, feature) and not has_lost(catalog, item, number, feature))
    }
}

fn withdrawal(item: Item, number: Int) -> WithdrawalReply {
  stored = item.withdrawals[number]
  WithdrawalReply { file: number, by: stored.by, at: stored.at, reason: stored.reason }
}

fn traced_file(
  item: Item,
  number: Int,
  item_features: [Text],
  lost: Set<Text>,
  withdrawn: Int?,
) -> FileReply {
  stored = item.file(number)
  conversion = item.copies.get(number - 1)
  FileReply {
    number,
    name: stored.name,
    format: stored.format,
    size: stored.content.blob.size,
    sha256: stored.content.sha256,
    uploaded_by: stored.uploaded_by,
    uploaded_at: stored.uploaded_at,
    parent: conversion?.parent,
    converter: conversion?.converter,
    preserves: item_features.filter(feature => not lost.has(feature)),
    lost: item_features.filter(feature => lost.has(feature)),
    withdrawn: withdrawn.map(nearest => withdrawal(item, nearest)),
    damaged: item.damaged.has(number),
  }
}

pub fn file(catalog: Catalog, item: Item, number: Int) -> FileReply {
  claim describes(result, catalog, item, number)

  lost = lineage.losses(catalog, item)[number]
  withdrawn = lineage.nearest_withdrawals(item)[number]
  traced_file(item, number, features.all_of(catalog, item), lost, withdrawn)
}

pub fn item(catalog: Catalog, id: Str, stored: Item) -> ItemReply {
  claim every feature: Text {
    result.features.has(feature) == has_feature(catalog, stored, feature)
      and result.essential.has(feature) == is_essential(catalog, stored, feature)
  }

  claim result.files.size == stored.copies.size + 1
  claim every number, shown in result.files { describes(shown, catalog, stored, number) }

  // Nobody is told that a copy preserves something that its parent doesn't.
  claim every at, made in stored.copies {
    every feature: Text {
      if result.files[at + 1].preserves.has(feature) {
        result.files[made.parent].preserves.has(feature)
      }
    }
  }

  // Nobody is told that an original is withdrawn, or that a withdrawn copy's child isn't.
  claim result.files[0].withdrawn is none
  claim every at, made in stored.copies {
    result.files[made.parent].withdrawn is none or result.files[at + 1].withdrawn is not none
  }

  item_features = features.all_of(catalog, stored)
  essential = features.essential(catalog, stored).into_list().sorted()
  losses = lineage.losses(catalog, stored)
  withdrawn = lineage.nearest_withdrawals(stored)
  files = List.filled_by(
    losses.size,
    number => traced_file(stored, number, item_features, losses[number], withdrawn[number]),
  )
  ItemReply { id, library: stored.library(), features: item_features, essential, files }
}

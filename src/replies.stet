// How items and their files are shown.
import json { Json }
import ./item { Item }

pub data FileReply {
  number: Int,
  name: Text,
  format: Text,
  size: Int,
  sha256: Text,
  uploaded_by: Text,
  uploaded_at: Moment,
  parent: Int?,
  converter: Text?,
}

pub FileReply is Json { writes_null = true }

pub data ItemReply { id: Text, library: Text, files: List<FileReply> }
pub ItemReply is Json

pub fn file(item: Item, number: Int) -> FileReply {
  stored = item.file(number)
  conversion = item.copies.get(number - 1)
  FileReply {
    number,
    name: stored.name,
    format: stored.format,
    size: stored.content.blob.size,
    sha256: stored.content.sha256,
    uploaded_by: stored.uploaded_by,
    uploaded_at: stored.uploaded_at,
    parent: conversion?.parent,
    converter: conversion?.converter,
  }
}

pub fn item(id: Str, stored: Item) -> ItemReply {
  files = List.filled_by(stored.copies.size + 1, number => file(stored, number))
  ItemReply { id, library: stored.library(), files }
}

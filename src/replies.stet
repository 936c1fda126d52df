// How items and their files are shown.
import json { Json }
import ./item { File, Item }

pub data FileReply {
  number: Int,
  name: Text,
  format: Text,
  size: Int,
  sha256: Text,
  uploaded_by: Text,
  uploaded_at: Moment,
}

pub FileReply is Json { writes_null = true }

pub data ItemReply { id: Text, library: Text, files: List<FileReply> }
pub ItemReply is Json

fn file(number: Int, stored: File) -> FileReply {
  FileReply {
    number,
    name: stored.name,
    format: stored.format,
    size: stored.content.blob.size,
    sha256: stored.content.sha256,
    uploaded_by: stored.uploaded_by,
    uploaded_at: stored.uploaded_at,
  }
}

pub fn item(id: Str, stored: Item) -> ItemReply {
  ItemReply { id, library: stored.library(), files: [file(0, stored.original)] }
}

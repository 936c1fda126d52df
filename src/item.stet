// An item is one original, along with all that has been made from it.
import server/attachments

pub data File {
  name: Text,
  format: Text,
  content: attachments.File,
  uploaded_by: Text,
  uploaded_at: Moment,
}

pub data Item { original: File }

// The id of the account that deposited it.
pub fn Item.library(self) -> Str { @original.uploaded_by }

// The original is file 0.
pub fn Item.file(self, number: Int) -> read File? {
  if number == 0 { @original } else { none }
}

// An item is one original, along with all that has been made from it.
import server/attachments

pub data File {
  name: Text,
  format: Text,
  content: attachments.File,
  uploaded_by: Text,
  uploaded_at: Moment,
}

// A file that was made from the item's file number `parent`.
pub data ConvertedCopy { parent: Size, converter: Text, file: File }

pub type Reason = Text where 1 <= it.size <= 500, "must be 1 to 500 bytes"

// `by` is an account's id, and `was_curator` is about its role at the time.
pub data Withdrawal { by: Text, was_curator: Bool, at: Moment, reason: Reason }

// Files are numbered in the order that they came. The original is 0, and `copies[i]` is i + 1. A
// parent always has a lower number, so every chain of parents ends at this item's original.
//
// `features` are the original's. If nobody has said what they are, it's taken to have them all, so
// that an oversight can't let a route lose one. For the same reason, a list speaks only for the
// features that are numbered up to `listed_through`, and the item has every later one.
pub data Item {
  original: File,
  copies: List<ConvertedCopy> = [],
  features: Set<Text>? = none,
  marked_essential: Set<Text> = Set(),  // for this item, besides what's essential for all
  listed_through: Int = 0,  // how many features were registered when the list was saved
  withdrawals: Map<Int, Withdrawal> = Map(),  // each copy's own, by its number
  damaged: Set<Int> = Set(),  // the numbers of the files that have a mark of damage
} where every i in 0..copies.size { copies[i].parent <= i }

// A change writes the whole item, so it mustn't grow without end.
pub const max_copies = 200

// The id of the account that deposited it.
pub fn Item.library(self) -> Str { @original.uploaded_by }

pub fn Item.has_file(self, number: Int) -> Bool { 0 <= number <= @copies.size }

pub fn Item.file(self, number: Int) -> read File {
  require @has_file(number)

  // The claims about routes and readers call this too, so they'd share any mistake in it.
  claim if number == 0 { identical(result, @original) }
  claim every at, made in @copies {
    if number == at + 1 { identical(result, made.file) }
  }

  if number == 0 { @original } else { @copies[number - 1].file }
}

pub fn Item.set_content(edit self, number: Int, take content: attachments.File) {
  require @has_file(number)

  if number == 0 { @original.content = content } else { @copies[number - 1].file.content = content }
}

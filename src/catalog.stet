// What the curators know about formats. Every item is judged against this.
import server/store

// Names have no capitals, so that "PDF" and "pdf" can't be two formats.
pub type Name = Text
  where is_name(it),
    "must be 1 to 64 of a-z, 0-9, '.', '_' and '-', and begin with a letter or digit"

fn is_name(text: Str) -> Bool {
  1 <= text.size <= 64
    and text[0] is 'a'..='z' | '0'..='9'
    and text.bytes.all(byte => byte is 'a'..='z' | '0'..='9' | '.' | '_' | '-')
}

pub type MediaType = Text where is_media_type(it), "must be a media type, such as text/plain"

fn is_media_type(text: Str) -> Bool {
  (kind, rest) = text.cut('/')
  subtype = rest else return false
  is_media_word(kind) and is_media_word(subtype)
}

fn is_media_word(word: Str) -> Bool {
  1 <= word.size <= 127
    and word.bytes.all(byte => byte is 'a'..='z' | 'A'..='Z' | '0'..='9' | '.' | '_' | '+' | '-')
}

pub type Risk = safe | at_risk | obsolete

pub data Format { media_type: MediaType, risk: Risk }

pub type Catalog { pub formats: store.Table<Text, Format> = store.Table() }
pub Catalog is store.Tables

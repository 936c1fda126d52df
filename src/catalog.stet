// What the curators know about formats, features and converters. Every item is judged against this.
import error
import server/store

// Names have no capitals, so that "PDF" and "pdf" can't be two formats.
pub fn is_name(text: Str) -> Bool {
  1 <= text.size <= 64
    and text[0] is 'a'..='z' | '0'..='9'
    and text.bytes.all(byte => byte is 'a'..='z' | '0'..='9' | '.' | '_' | '-')
}

pub type MediaType = Text where is_media_type(it), "must be a media type, such as text/plain"

fn is_media_type(text: Str) -> Bool {
  (kind, rest) = text.cut('/')
  subtype = rest else return false
  is_media_word(kind) and is_media_word(subtype)
}

fn is_media_word(word: Str) -> Bool {
  1 <= word.size <= 127
    and word.bytes.all(byte => byte is 'a'..='z' | 'A'..='Z' | '0'..='9' | '.' | '_' | '+' | '-')
}

// From best to worst.
pub type Risk = safe | at_risk | obsolete

pub data Format { media_type: MediaType, risk: Risk }

// Something that a file can have and a conversion can lose, such as layout or embedded notes. If
// it's essential, it is so for every item that has it.
//
// `number` is how many features there were once this one was registered. It's 0 in data from before
// features were numbered, so every list speaks for those.
pub data Feature { is_essential: Bool, number: Int = 0 }

pub data FeatureIndexes { number: store.Index<Int> }

pub FeatureIndexes is store.Indexes<Text, Feature> {
  fn add_keys(edit self, _name: Text, feature: Feature) { @number.add(feature.number) }
}

// One that's no longer available isn't proposed, but still explains the copies that it made.
pub data Converter { from: Text, to: Text, loses: Set<Text>, is_available: Bool }

pub data ConverterIndexes { available_from: store.Index<Text> }

pub ConverterIndexes is store.Indexes<Text, Converter> {
  fn add_keys(edit self, _name: Text, converter: Converter) {
    if converter.is_available { @available_from.add(converter.from) }
  }
}

// Each table is by name.
pub data Catalog {
  formats: store.Table<Text, Format> = store.Table(),
  features: store.Table<Text, Feature, store.InMemory, FeatureIndexes> = store.Table(),
  converters: store.Table<Text, Converter, store.InMemory, ConverterIndexes> = store.Table(),
}

pub Catalog is store.Tables

// Registers the feature, or changes it if it's registered already.
pub fn Catalog.put_feature(edit self, name: Str, is_essential: Bool) {
  number = @features.get(name)?.number else @features.size() + 1
  @features.put(name, Feature { is_essential, number })
}

// Copies that were made with a converter are traced through it. So it can turn out to lose more,
// but never less, and its formats are fixed.
pub fn Converter.may_become(self, next: Converter) -> Bool {
  next.from == @from and next.to == @to and next.loses.has_all(@loses)
}

// For a name that's been stored.
pub fn Catalog.format(self, name: Str) -> Format {
  @formats.get(name) else panic("a stored name is in the catalog, which nothing leaves")
}

// For a name that's been stored.
pub fn Catalog.converter(self, name: Str) -> Converter {
  @converters.get(name) else panic("a stored name is in the catalog, which nothing leaves")
}

pub fn Catalog.check_format(self, name: Str) {
  if not @formats.has(name) {
    fail error.new(422, "A curator has to register that format first.", code: "unknown_format")
  }
}

pub fn Catalog.check_features(self, names: Set<Text>) {
  if not names.all(name => @features.has(name)) {
    fail error.new(422, "A curator has to register each feature first.", code: "unknown_feature")
  }
}

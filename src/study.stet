// A study is all that the land manager has supplied about one wind farm.

pub type Name = Text where is_name(it)

// A name can't begin with a dash, since `-name` leaves a parcel out of a trial.
fn is_name(text: Str) -> Bool {
  1 <= text.size <= 40
    and not text.starts_with("-")
    and text.bytes.all(c => c is 'a'..='z' | 'A'..='Z' | '0'..='9' | '-' | '_')
}

pub data Study { revision: Int = 0 }

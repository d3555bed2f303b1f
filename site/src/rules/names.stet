// Decides which names are the same creditor, so that a second spelling can't earn a second cap.
// Saved cases hold these keys, so a change to them needs a new version of Case, with an upgrade.
import text_search
import unicode

// Periods, commas, and the marks that keyboards and word processors give for quotes or apostrophes.
const ignored_marks = ".,'`´‘’‚‛ʻʼʹ′\"“”„«»"

pub fn creditor_key(name: Str) -> Text {
  // NFKC makes a full-width period plain, but makes ´ an accent, so marks go before it and after.
  key = unicode.name_key(without_marks(unicode.nfkc(without_marks(name))))

  // Turkish pairs ı with I and i with İ, and other languages pair i with I, so all four are one.
  key.replace("ı", "i").replace("i\u{307}", "i")
}

// A second spelling of a property would add its value to the case again.
pub fn property_key(name: Str) -> Text { creditor_key(name) }

fn without_marks(name: Str) -> Text { unicode.split_where(name, is_ignored).join("") }

fn is_ignored(char: Char) -> Bool {
  char.is_space()
    or unicode.is_default_ignorable(char)
    or unicode.category(char) == :dash_punctuation
    or ignored_marks.chars.has(char)
}

// Returns the known names that someone who types this may mean, with the likeliest first. Those
// contain what's typed, or else have the most words that begin as a typed word does.
pub fn similar_names(typed: Str, known: [Text]) -> List<Text> {
  whole = text_search.fold(typed)

  // An initial begins too many names to count as a word.
  words = unicode.split_where(whole, is_ignored).filter(it => it.char_count() > 1)
  starts = words.map(it => " {it}")
  scored = known.map(name => {
    folded = " {text_search.fold(name)}"
    shared = starts.count(it => folded.contains(it))
    (name, if folded.contains(whole) { words.size + 1 } else { shared })
  })

  scored.filter(it => it.1 > 0).sorted_by(it => -it.1).map(it => it.0)
}

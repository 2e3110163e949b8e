// What the parsers of sources and of BDFs have in common.

pub data Mistake {
  line: Int,
  message: Text,
  file: Text? = none,  // The imported file that has the line, if the source doesn't.
}

// Ends each line with an LF, since `lines` doesn't split at a lone CR.
pub fn with_plain_endings(text: Str) -> Text { text.replace("\r\n", "\n").replace("\r", "\n") }

// A line's first word, or nothing if it has none.
pub spec fn keyword_of(line: Str) -> Str { line.words().list().first() else "" }

// What a parser or the compiler makes of its input: "accepted", or the mistake and where it is.
pub fn verdict_of(attempt: fn() fails Mistake) -> Text {
  attempt() catch mistake {
    file = mistake.file.map(name => "{name}:") else ""
    return "{file}{mistake.line}: {mistake.message}"
  }

  "accepted"
}

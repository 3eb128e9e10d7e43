// A place in a list of tokens. A reader that may not match works on a copy, and only moves the real
// cursor once it has matched.
import ./tokens { Token }

pub data Cursor { tokens: [Token], at: Size = 0 } where at <= tokens.size

pub fn Cursor.rest(self) -> [Token] { @tokens[@at..] }

// The next token's text, which is empty at the end.
pub fn Cursor.word(self) -> Str {
  if @at < @tokens.size { @tokens[@at].text } else { "" }
}

pub fn Cursor.is_at_phrase_end(self) -> Bool { @at == @tokens.size or @tokens[@at].kind == :pause }

// The tokens from here to the next pause.
pub fn Cursor.phrase(self) -> [Token] {
  @rest()[..@rest().find_where(token => token.kind == :pause) else @rest().size]
}

// The tokens from here to the pause after the next.
pub fn Cursor.two_phrases(self) -> [Token] {
  next = Cursor { ..self, at: min(@at + @phrase().size + 1, @tokens.size) }
  @tokens[@at..next.at + next.phrase().size]
}

// Moves past these words, if they come next.
pub fn Cursor.accept(edit self, words: Str) -> ignorable Bool {
  var at = @at
  for word in words.words() {
    if at == @tokens.size or @tokens[at].text != word { return false }
    at += 1
  }

  @at = at
  true
}

// Moves past the first of the choices that comes next. They're written with a bar between them.
pub fn Cursor.accept_any(edit self, choices: Str) -> ignorable Bool {
  for choice in choices.split('|') {
    if @accept(choice) { return true }
  }

  false
}

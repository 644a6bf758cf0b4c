// Splits a field's free text into numbers, words and marks.

import unicode

pub type Kind = number | word | mark

// The text is in capitals. A token is attached if no space comes before it.
pub data Token { kind: Kind, text: Text, is_attached: Bool }

// A number keeps its fraction, which follows a point or, as in Portuguese, a comma.
pub fn split(text: Str) -> List<Token> {
  chars = text.upper_ascii().char_list()
  var tokens = List<Token>(), is_attached = false
  for at, char in chars {
    if char.is_space() {
      is_attached = false
      continue
    }

    is_point = char is '.' | ','
      and is_attached
      and is_whole_number(tokens.last())
      and chars.get(at + 1) is some('0'..='9')
    kind = if is_point { Kind.number } else { kind_of(char) }
    if is_attached and kind != :mark and edit tokens.last() is some(last) and last.kind == kind {
      last.text.push_char(if is_point { '.' } else { char })
    } else {
      // A word processor turns a hyphen into a longer dash.
      tokens.push(Token { kind, text: if char is '–' | '—' { "-" } else { "{char}" }, is_attached })
    }

    is_attached = true
  }

  tokens
}

fn kind_of(char: Char) -> Kind {
  if char is '0'..='9' { return :number }

  // The ordinal sign counts as a letter, but is often typed for a degree sign.
  if unicode.is_letter(char) and char != 'º' { :word } else { :mark }
}

fn is_whole_number(token: read Token?) -> Bool {
  token is some(found) and found.kind == :number and not found.text.has('.')
}

// Returns the text of a token, or "" past either end.
pub fn text_at(tokens: [Token], at: Int) -> Str {
  if tokens.get(at) is some(token) { token.text } else { "" }
}

pub fn is_number_at(tokens: [Token], at: Int) -> Bool {
  tokens.get(at) is some(token) and token.kind == :number
}

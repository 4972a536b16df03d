// Follows round and square brackets through a credit or a title, from left to right.

// What closes the innermost bracket. If none is open, a ")" or a "]" is plain text.
pub type Closing =
  | either_kind
  | own_kind_first  // The other kind is a slip in "(feat. Bo]", but not in "[feat. Sunn O)))]".

pub type Brackets {
  text: Str,
  closing: Closing,
  pub readonly open: List<Int> = [],  // Where each starts, from the outermost in.
}

pub fn Brackets.new(text: Str, closing: Closing) -> Brackets { Brackets { text, closing } }

pub fn Brackets.depth(self) -> Int { @open.size }

// Opens or closes a bracket, if the byte at `at` does so.
pub fn Brackets.step(edit self, at: Int) {
  match @text[at] {
    '(' | '[' => @open.push(at)
    ')' | ']' if @closes_innermost(at) => _ = @open.pop()
    _ => {}
  }
}

fn Brackets.closes_innermost(self, at: Int) -> Bool {
  innermost = @open.last() else return false
  own_kind: u8 = if @text[innermost] == '(' { ')' } else { ']' }
  match @closing {
    :either_kind => true
    :own_kind_first => @text[at] == own_kind or not @text.bytes[at..].has(own_kind)
  }
}

// Follows the quotes of a message from left to right, and tells those that open from those that
// close.

pub type Side = opening | closing

// A straight quote looks the same on either side.
type Form = always(Side) | straight

fn form_of(c: Char) -> Form? {
  match c {
    '‘' | '“' | '„' | '«' | '「' => :always(:opening)
    '’' | '”' | '»' | '」' => :always(:closing)
    '"' | '\'' | '`' => :straight
    else => none
  }
}

pub fn is_at_start_of(text: Str) -> Bool {
  text.decode_char(0) is some((first, _)) and form_of(first) is not none
}

pub type Quotes {
  pub readonly last: Side? = none,  // This is none unless what has been read ends with a quote.
  unclosed: List<Char> = [],        // These are the straight quotes whose next one will close.
}

pub fn Quotes.new() -> Quotes { Quotes {} }

// An apostrophe inside a word is no quote.
pub fn Quotes.skip_word(edit self) { @last = none }

pub fn Quotes.read_gap(edit self, gap: Str) {
  for c in gap.chars {
    @last = match form_of(c) {
      some(:always(side)) => side
      some(:straight) => @open_or_close(c)
      none => none
    }
  }
}

fn Quotes.open_or_close(edit self, quote: Char) -> Side {
  if @unclosed.find(quote) is some(at) {
    _ = @unclosed.swap_remove(at)
    return :closing
  }

  @unclosed.push(quote)
  :opening
}

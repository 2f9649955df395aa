// All the code that's only here for data that older builds saved. Those are the builds that could
// be taught templates, but didn't yet take invisible characters, ESC(B and ESC\ for punctuation.
// The last of them wrote golden/before-invisible-punctuation and golden/before-new-words.
part of state

import unicode
import server/rules

// Templates are saved with their words, so they'd stop matching when an upgrade changes what a word
// is. If this can't be saved the server mustn't start, since their messages would get new numbers.
pub fn refile_outdated_templates() {
  outdated = database.state().taught.outdated()
  if outdated.is_empty() { return }
  database.change(rules.no_caller(), (state, tx) => {
    // Nothing is taught or forgotten, and no group or pin changes.
    claim identical(state, State { ..old state, taught: state.taught })
    claim every template: Text {
      state.taught.has(template) == (old state).taught.has(template)
    }

    tx.allow_when_full()
    for template in outdated { state.taught.refile(template) }
  })
}

// A template that this build or an older one could be taught, and so may have to be forgotten.
pub type Forgettable = pattern.ValidTo<AnyBuild>

pub data AnyBuild {}

pub AnyBuild is pattern.Reader {
  fn fixed_words(template: Str) -> List<Text>? {
    current = pattern.fixed_words(template)
    if has_any(current) { return current }
    former = pattern.fixed_words(as_older_builds_read(template))
    if has_any(former) { former } else { current }
  }
}

fn has_any(found: List<Text>?) -> Bool { found is some(list) and not list.is_empty() }

// Returns a text in which this build finds a word wherever the older ones found one. To them, the
// two short terminal codes were a control character and then ordinary text, and every mark and
// format character was a letter.
fn as_older_builds_read(text: Str) -> Text {
  var former = ""
  for c in text.replace("\u{1b}(B", " (B").replace("\u{1b}\\", " \\").chars {
    former.push_char(if words.is_mark_or_format(c) { letter_like(c) } else { c })
  }

  former
}

// A mark of the Han script was a Chinese letter, and any other was like a Latin one. That one can't
// be ASCII, or it could finish a terminal code.
fn letter_like(c: Char) -> Char {
  if unicode.script(c) is :han { '用' } else { 'é' }
}

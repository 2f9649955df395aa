// The templates that operators have taught.
import server/store
import ./pattern { Pattern }

const max_taught = 500

// JSON may take six bytes for each byte of a template, and the reply has to fit in a datagram.
const page_size = 10

data Lesson {}

pub type Taught { lessons: store.Table<Text, Lesson> = store.Table() }
pub Taught is store.Tables

pub fn Taught.new() -> Taught { Taught {} }

pub fn Taught.has(self, template: Text) -> Bool { @lessons.has(template) }

pub data TooMany {}

// Returns false if the template is already taught, and fails if there's no room for it.
pub fn Taught.would_add(self, template: Pattern) -> Bool {
  if @has(template) { return false }
  if @lessons.size() >= max_taught { fail TooMany {} }
  true
}

pub fn Taught.add(edit self, template: Pattern) {
  if @would_add(template) { @lessons.insert(template, Lesson {}) }
}

pub fn Taught.remove(edit self, template: Pattern) { @lessons.remove(template) }

// Returns the first templates in byte order, or the first that sort after this text.
pub fn Taught.page(self, after: Text?) -> List<Text> {
  @lessons.all().after(after).limit(page_size).keys()
}

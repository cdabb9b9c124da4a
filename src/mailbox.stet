// Reads an mbox file, or a file of one message, a line at a time. Bodies aren't kept, so a mailbox
// may be larger than memory.
import unicode
import ./message { Message }

pub data NotMail {}

// What came just before a header. Prose can begin with "From " too, so an undated line starts a
// message only if the header turns out to be mail's.
type Opening = start_of_file | dated_line | undated_line

type Position = at_start | in_header(Opening) | in_body | after_blank_line

type FieldName = from | subject | to | other

// `value` has no space at either end, and one at each line break. Most of a header is `other`
// fields, whose values are left empty to save time.
type Field { name: FieldName, value: List<u8> = [] }

// How many messages a file may hold. Only a file of `many` can be an mbox.
pub type Capacity = one | many

pub type Reader {
  capacity: Capacity,
  position: Position = :at_start,
  is_mbox: Bool = false,
  header: List<Field> = [],
  messages: List<Message> = [],
}

pub fn Reader.new(capacity: Capacity) -> Reader { Reader { capacity } }

// `line` has no line ending.
pub fn Reader.add_line(edit self, line: [u8]) {
  if @opening(line) is some(opening) {
    @end_header()
    (@is_mbox, @position) = (@capacity is :many, :in_header(opening))
    return
  }

  match @position {
    :at_start if line.is_empty() => {}
    :at_start => {
      @position = :in_header(:start_of_file)
      @add_header_line(line)
    }
    // A file that was converted to CR LF twice has a CR left on each line.
    :in_header(_) if line.is_empty() or line == "\r" => {
      @end_header()
      @position = :after_blank_line
    }
    :in_header(_) => @add_header_line(line)
    :in_body | :after_blank_line => @position = if line.is_empty() {
      :after_blank_line
    } else {
      :in_body
    }
  }
}

pub fn Reader.finish(edit self) -> List<Message> {
  @end_header()
  replace(edit @messages, [])
}

// Returns none unless `line` may start a message of an mbox.
fn Reader.opening(self, line: [u8]) -> Opening? {
  if not line.starts_with("From ") or not (@is_mbox or @position is :at_start) { return none }
  if parse_field(line) is not none { return none }
  if is_dated(line) { return :dated_line }
  if @position is :at_start | :after_blank_line { :undated_line } else { none }
}

const weekdays: List<Text> = ["Mon", "Tue", "Wed", "Thu", "Fri", "Sat", "Sun"]

// Whether a sender and a date follow "From", as in "From ann@x.example Mon Jan  4 09:00:00 2027".
fn is_dated(line: [u8]) -> Bool {
  words = line.words().list()
  for at in 2..words.size {
    if words[at..] is [weekday, month, day, time, _, ..]
        and weekdays.any(name => name.bytes == weekday)
        and month.size == 3
        and day.parse_digits(10) is not none
        and time.has(':') {
      return true
    }
  }

  false
}

// Returns none unless `line` begins with one word, any spaces and a colon.
fn parse_field(line: [u8]) -> Field? {
  (before, some(value)) = line.cut(':') else return none
  text = before.utf8_lossy()
  (word, gap) = unicode.split_prefix_where(text, char => not char.is_space())
  if word.is_empty() or not unicode.trim(gap).is_empty() { return none }
  name = FieldName.all.first_where(known => word.equals_no_case_ascii(known.name)) else :other
  if name is :other { Field { name } } else { Field { name, value: trimmed(value) } }
}

// Old mail may not be UTF-8, and then only ASCII's spaces are known.
fn trimmed(bytes: [u8]) -> [u8] {
  if bytes.utf8() is some(text) { unicode.trim(text).bytes } else { bytes.trim() }
}

fn Reader.add_header_line(edit self, line: [u8]) {
  if parse_field(line) is some(field) { return @header.push(field) }
  if edit @header.last() is some(above) {
    if above.name is :other { return }
    more = trimmed(line)
    if not above.value.is_empty() and not more.is_empty() { above.value.push(' ') }
    return above.value.extend(more)
  }

  // Mail that has been through another mailbox may still have that one's From line, maybe quoted.
  if line.starts_with(">From ") or line.starts_with("From ") { return }

  // What begins with no field is prose, unless a dated line has shown that it's a message.
  if @position is not :in_header(:dated_line) { @end_header() }
}

// If a header is being read, keeps its message. One that isn't mail's was part of a body, unless
// it began the file.
fn Reader.end_header(edit self) {
  :in_header(opening) = @position else return
  @position = :in_body
  header = replace(edit @header, [])
  from = value_of(header, :from)
  subject = value_of(header, :subject)
  is_mail = from is not none or subject is not none or match opening {
    :start_of_file => false
    :dated_line => true
    :undated_line => value_of(header, :to) is not none
  }

  if is_mail {
    @messages.push(Message.new(from else [], subject else []))
  } else if @messages.is_empty() {
    fail NotMail {}
  }
}

fn value_of(header: [Field], name: FieldName) -> [u8]? {
  field = try header.first_where(field => field.name == name)
  field.value
}

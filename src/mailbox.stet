// Reads an mbox file, or a file of one message, a line at a time. Bodies aren't kept, so a mailbox
// may be larger than memory.
import extra/mime
import ./message { Message }

pub data NotMail {}

// What came just before a header. Prose can begin with "From " too, so an undated line starts a
// message only if the header turns out to be mail's.
type Opening = start_of_file | dated_line | undated_line

type Position = at_start | in_header(Opening) | in_body | after_blank_line

pub type Reader {
  position: Position = :at_start,
  is_mbox: Bool = false,
  header: List<u8> = [],
  messages: List<Message> = [],
}

pub fn Reader.new() -> Reader { Reader {} }

// `line` has no line ending.
pub fn Reader.add_line(edit self, line: [u8]) {
  if @opening(line) is some(opening) {
    @end_header()
    (@is_mbox, @position) = (true, :in_header(opening))
    return
  }

  match @position {
    :at_start if line.is_empty() => {}
    :at_start => {
      @position = :in_header(:start_of_file)
      @add_header_line(line)
    }
    :in_header(_) if line.is_empty() => {
      // By this blank line, the parser tells a field that's wrapped with no indent from a body.
      @header.push('\n')
      @end_header()
      @position = :after_blank_line
    }
    :in_header(_) => @add_header_line(line)
    :in_body | :after_blank_line => @position = if line.is_empty() {
      :after_blank_line
    } else {
      :in_body
    }
  }
}

pub fn Reader.finish(edit self) -> List<Message> {
  @end_header()
  replace(edit @messages, [])
}

// Returns none unless `line` may start a message of an mbox.
fn Reader.opening(self, line: [u8]) -> Opening? {
  if not line.starts_with("From ") or not (@is_mbox or @position is :at_start) { return none }
  if is_dated(line) { return :dated_line }
  if @position is :at_start | :after_blank_line { :undated_line } else { none }
}

const weekdays: List<Text> = ["Mon", "Tue", "Wed", "Thu", "Fri", "Sat", "Sun"]

// Whether a sender and a date follow "From", as in "From ann@x.example Mon Jan  4 09:00:00 2027".
fn is_dated(line: [u8]) -> Bool {
  words = line.words().list()
  for at in 2..words.size {
    if words[at..] is [weekday, month, day, time, _, ..]
        and weekdays.any(name => name.bytes == weekday)
        and month.size == 3
        and day.parse_digits(10) is not none
        and time.has(':') {
      return true
    }
  }

  false
}

fn Reader.add_header_line(edit self, line: [u8]) {
  // Mail that has been through another mailbox may still have that one's From line, quoted.
  if @header.is_empty() and line.starts_with(">From ") { return }

  // A wrapped line is joined by one space, whatever the mailer indented it with.
  if not @header.is_empty() and line.first() is some(' ' | '\t') {
    @header.truncate(@header.trim_end().size)
    @header.push(' ')
    @header.extend(line.trim_start())
  } else {
    @header.extend(line)
  }

  @header.push('\n')
}

// If a header is being read, keeps its message. One that isn't mail's was part of a body, unless
// it began the file.
fn Reader.end_header(edit self) {
  :in_header(opening) = @position else return
  @position = :in_body
  headers = mime.Headers.parse(replace(edit @header, []))
  from = headers.get("from")
  subject = headers.get("subject")
  is_mail = from is not none or subject is not none or match opening {
    :start_of_file => false
    :dated_line => true
    :undated_line => headers.get("to") is not none
  }

  if is_mail {
    @messages.push(Message.new(from else [], subject else []))
  } else if @messages.is_empty() {
    fail NotMail {}
  }
}

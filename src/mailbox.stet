// Reads an mbox file, or a file of one message, a line at a time. Bodies aren't kept, so a mailbox
// may be larger than memory.
import extra/mime
import ./message { Message }

pub data NotMail {}

type Position =
  | at_start
  | in_header
  | in_body
  | after_blank_line
  // After a line that begins "From ", which starts a message if a header field comes next.
  | after_separator

pub type Reader {
  position: Position = :at_start,
  is_mbox: Bool = false,
  header: List<u8> = [],
  messages: List<Message> = [],
}

pub fn Reader.new() -> Reader { Reader {} }

// `line` has no line ending.
pub fn Reader.add_line(edit self, line: [u8]) {
  match @position {
    :at_start if line.is_empty() => {}
    :at_start if line.starts_with("From ") => (@is_mbox, @position) = (true, :in_header)
    :in_header if line.is_empty() => {
      // By this blank line, the parser tells a field that's wrapped with no indent from a body.
      @header.push('\n')
      @end_header()
      @position = :after_blank_line
    }
    :at_start | :in_header => @add_header_line(line)
    :after_separator if is_header_field(line) => @add_header_line(line)
    _ if line.is_empty() => @position = :after_blank_line
    :after_blank_line if @is_mbox and line.starts_with("From ") => @position = :after_separator
    :after_blank_line | :after_separator | :in_body => @position = :in_body
  }
}

pub fn Reader.finish(edit self) -> List<Message> {
  if @position is :in_header { @end_header() }
  replace(edit @messages, [])
}

fn Reader.add_header_line(edit self, line: [u8]) {
  @position = :in_header

  // A wrapped line is joined by one space, whatever the mailer indented it with.
  if not @header.is_empty() and line.first() is some(' ' | '\t') {
    @header.truncate(@header.trim_end().size)
    @header.push(' ')
    @header.extend(line.trim_start())
  } else {
    @header.extend(line)
  }

  @header.push('\n')
}

fn Reader.end_header(edit self) {
  headers = mime.Headers.parse(replace(edit @header, []))
  from = headers.get("from")
  subject = headers.get("subject")
  if not @is_mbox and from is none and subject is none { fail NotMail {} }
  @messages.push(Message.new(from else [], subject else []))
}

fn is_header_field(line: [u8]) -> Bool {
  (name, value) = line.cut(':')
  value is not none and not name.is_empty() and name.all(byte => byte is '!'..='~')
}

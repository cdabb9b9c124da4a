// Splits a file of mail into lines, a piece at a time. They end in LF or CR LF, and also in CR
// alone if the first one does, as in old Mac mail.
import io

const line_breaks = ascii_set("\r\n")
const byte_order_mark = "\u{feff}"

// Passes each line without its ending, and the first without any byte order mark.
pub fn each_line<E>(take input: io.Reader, handle: fn([u8]) fails E | io.Error) {
  if not ends_in_cr_alone(edit input) { return input.each_line(handle) }
  if input.buffered().starts_with(byte_order_mark) { input.skip(byte_order_mark.size) }
  while input.fill(1) > 0 {
    end = line_size(edit input)
    handle(input.buffered()[..end])
    input.skip(end)
    if byte_at(edit input, 0) == '\r' { input.skip(1) }
    if byte_at(edit input, 0) == '\n' { input.skip(1) }
  }
}

// Whether the next line does. In a file that was converted to CR LF twice, it ends in CR CR LF, and
// that first CR isn't alone.
fn ends_in_cr_alone(edit input: io.Reader) -> Bool {
  end = line_size(edit input)
  var after = end
  while byte_at(edit input, after) == '\r' { after += 1 }
  after > end and byte_at(edit input, after) != '\n'
}

// Buffers the input as far as its next CR or LF, or else its end, and returns how far that is.
fn line_size(edit input: io.Reader) -> Size {
  var size = 0
  while input.fill(size + 1) > size {
    if input.buffered()[size..].find_in(line_breaks) is some(more) { return size + more }
    size = input.buffered().size
  }

  size
}

// Looks ahead, without using up any input.
fn byte_at(edit input: io.Reader, at: Size) -> u8? {
  _ = input.fill(at + 1)
  input.buffered().get(at)
}

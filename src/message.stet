// A sample message, of which only the sender and the subject matter.
import unicode
import extra/mime
import ./rule { match_key }

pub data Message {
  sender: Text,
  subject: Text,
  // These are what rules test, as `match_key` gives them.
  sender_key: Text,
  subject_key: Text,
  address_keys: List<Text>,
}

// `from` and `subject` are the values of those header fields.
pub fn Message.new(from: [u8], subject: [u8]) -> Message {
  sender = mime.decode_header_text(from)
  title = mime.decode_header_text(subject)
  Message {
    sender,
    subject: unicode.trim(title),
    sender_key: match_key(sender),
    subject_key: match_key(unicode.trim(title)),
    address_keys: mime.parse_mailboxes_lossy(from).map(mailbox => match_key(mailbox.address)),
  }
}

// The rules and the mailbox in example/, and the keys that pick things in them by name.
import ./screen { down, home }

pub const rules: [u8] = embed "../example/rules.txt"
pub const mail: [u8] = embed "../example/inbox.mbox"

// The rules, in the order that they're loaded.
pub type RuleRow =
  | spam
  | bulk_mail
  | newsletters
  | work
  | urgent
  | boss
  | work_mail
  | invoices
  | travel

// The messages, in the order of the mailbox.
pub table Letter | sender: Str                               | subject: Str {
  december       | "Cloudbox <no-reply@cloudbox.example>"    | "Your invoice for December"
  bulbs          | "Garden Weekly <no-reply@garden.example>" | "Ten bulbs to plant now"
  budget         | "Dana Reyes <dana@office.example>"        | "Budget due today"
  invoice_20417  | "City Power <no-reply@power.example>"     | "Invoice 20417"
  lunch          | "Sam Okafor <sam@office.example>"         | "Lunch on Friday?"
  cruise         | "Prize Desk <win@lucky.example>"          | "You have won a cruise"
  photos         | "Mum <mum@home.example>"                  | "Photos from Sunday"
  picks          | "Book Club <no-reply@books.example>"      | "January's picks"
}

// The folders, in the order that w lists them.
pub type Folder = inbox | invoices | junk | newsletters | travel | urgent | work

// The keys that select a rule that's still in its first row, while the rules have the focus.
pub fn selecting_rule(rule: RuleRow) -> Text { home + down.repeat(Int(rule)) }

// The keys that select a message, while the messages have the focus.
pub fn selecting_message(letter: Letter) -> Text { home + down.repeat(Int(letter)) }

// The keys that switch from the rules to the messages, and pin one of them by w.
pub fn pinning(letter: Letter, to: Folder) -> Text {
  "\t{selecting_message(letter)}w{down.repeat(Int(to))}\r"
}

// The line of the rules file that pins a message to `folder`.
pub fn pin_line(letter: Letter, folder: Str) -> Text {
  "\"{letter.sender}\" \"{letter.subject}\" \"{folder}\"\n"
}

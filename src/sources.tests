// These tests call `load` on a fake disk. main.tests checks that its failures end the program.
import system { FakeDisk }
import ./rules_file
import ./sorter { Sorter }

with Fs, Disk, FileInfo, FileControl = FakeDisk.new()

fn subjects(samples: [Message]) -> List<Text> { samples.map(sample => sample.subject) }

pub fn save_letter(path: Str, subject: Str) { Fs.write_file(path, "Subject: {subject}\n\nHi\n") }

// Folders and Maildirs that stand still

test "a folder of messages is read in order of name, without hidden files or subfolders" {
  io.make_folders("inbox/old")
  io.save("inbox/b.eml", "Subject: two\n")
  io.save("inbox/a.eml", "Subject: one\n")
  io.save("inbox/.index", "not mail")
  io.save("inbox/old/c.eml", "Subject: three\n")
  expect subjects(load(["inbox"])) == ["one", "two"]
}

test "a Maildir's samples are those of cur and then of new" {
  save_letter("hello", "Hello")
  save_letter("md/cur/9:2,S", "Invoice 1")
  save_letter("md/new/2", "Invoice 2")
  save_letter("md/tmp/3", "Invoice 3")
  save_letter("md/.Sent/cur/4", "Invoice 4")
  io.save("md/dovecot-uidlist", "3 V1799000000 N3\n")
  samples = load(["hello", "md"])
  expect subjects(samples) == ["Hello", "Invoice 1", "Invoice 2"]

  rules = rules_file.parse("Bills: if subject contains invoice then file Bills").0
  expect Sorter.new(rules, samples).current.tallies[0].fired == 2

  io.remove_tree("md/new")
  expect subjects(load(["md"])) == ["Invoice 1"]
}

test "a file in a Maildir is one message, though it's an mbox anywhere else" {
  date = "Mon Jan  4 09:00:00 2027"
  text = "From a@x.example {date}\nSubject: Outer\n\nFrom b@x.example {date}\nSubject: Inner\n"
  path = each("md/cur/1", "md/new/1")
  io.make_folders("md/cur")
  Fs.write_file(path, text)
  Fs.write_file("folder/1", text)
  expect subjects(load(["md"])) == ["Outer"]
  expect subjects(load([system.any_path(each(path, "folder"))])) == ["Outer", "Inner"]
}

test "two names in a Maildir are one message only if they're one file, and agree as far as the colon" {
  save_letter("md/new/1", "Linked")
  save_letter("md/cur/1:2,T", "Other")
  file_details.make_hard_link("md/new/1", "md/cur/1:2,S")
  expect subjects(load(["md"])).sorted() == ["Linked", "Other"]
  file_details.make_hard_link("md/new/1", "md/cur/2:2,S")
  expect subjects(load(["md"])).sorted() == ["Linked", "Linked", "Other"]
}

test "a folder with subfolders is read if it has a message of its own" {
  save_letter("hello", "Hello")
  save_letter("archive/2026/1.eml", "Invoice 1")
  save_letter("archive/2.eml", "Invoice 2")
  expect subjects(load(["hello", "archive"])) == ["Hello", "Invoice 2"]
}

test "an empty file, an empty folder and an empty Maildir are empty mailboxes" {
  save_letter("hello", "Hello")
  io.save("file", "")
  for name in ["folder", "md/cur", "md/new", "md/tmp"] { Fs.folders[name] = true }
  expect subjects(load(["hello", "file", "folder", "md"])) == ["Hello"]
}

// A place in a source's folder. `subfolder` is the first name in its path, unless that's hidden.
table Place      | path: Str    | subfolder: Str {
  top            | ""           | ""
  cur            | "cur/"       | "cur"
  new            | "new/"       | "new"
  tmp            | "tmp/"       | "tmp"
  year           | "2026/"      | "2026"
  hidden_maildir | ".Sent/cur/" | ""
  below_year     | "2026/cur/"  | "2026"
  below_cur      | "cur/cur/"   | "cur"
  below_new      | "new/old/"   | "new"
}

// A letter may be named like a Maildir's folders, and `nothing` leaves just the folder.
type Item = letter | letter_named_cur | letter_named_new | hidden_letter | empty_file | nothing
type Tree = List<(Place, Item)> where it.size <= 8

test "a folder gives exactly its messages, or is refused, however it's laid out" (tree: Tree) {
  run_as_written()
  save_letter("hello", "Hello")
  Fs.folders["source"] = true
  for (place, _) in tree { io.make_folders(system.any_path("source/{place.path}")) }

  var letters = List<(Place, Text)>()
  for number, (place, item) in tree {
    name: Text = match item {
      :letter_named_cur => "cur"
      :letter_named_new => "new"
      :hidden_letter => ".{number}"
      :letter | :empty_file => "{number}:2,S"
      :nothing => continue
    }

    // A letter's subject is its path.
    path = "source/{place.path}{name}"
    if Fs.is_folder(path) or Fs.files.has(path) { continue }
    if item is :empty_file { Fs.write_file(path, "") } else { save_letter(path, path) }
    if item is not :empty_file | :hidden_letter { letters.push((place, path)) }
  }

  is_maildir = tree.any(((place, _)) => place.subfolder == "cur")
  places: List<Place> = if is_maildir { [:cur, :new] } else { [:top] }
  expected = places.flat_map(place => {
    letters.filter(letter => letter.0 == place).map(letter => letter.1).sorted()
  })

  if not is_maildir and expected.is_empty() and tree.any(((place, _)) => place.subfolder != "") {
    complaint = `"source" has no messages of its own, and subfolders aren't read`
    expect load(each(["hello", "source"], ["source", "hello"])) fails Failure(e)
      and "{e.message}" == complaint
  } else {
    expect subjects(load(["source", "hello"])) == expected + ["Hello"]
  }
}

// A Maildir that's in use

// What a mail program does to one of the messages that stay in a Maildir, or to another.
type Chore =
  | rename(letter: Letter, to: Shelf)
  | relink(letter: Letter, to: Shelf)
  | there_and_back(letter: Letter)
  | deliver
  | delete

type Letter = Int where 0 <= it < 3
type Shelf = cur | new
type Chores = List<(Delay, Chore)> where it.size <= 6
type Delay = Int where 0 <= it <= 3

fn do_chores(chores: Chores) {
  var places: List<Text> = ["md/cur/0:2,", "md/cur/1:2,", "md/new/2"]
  for number, (delay, chore) in chores {
    for _ in 0..delay { _ = tasks.sleep(0s) }
    match chore {
      :rename(letter, shelf) | :relink(letter, shelf) => {
        from = system.any_path(places[letter])
        places[letter] = "md/{shelf.name}/{letter}:2,{number}"
        to = system.any_path(places[letter])
        if chore is :rename(_, _) {
          io.rename(from, to, durable: false)
        } else {
          file_details.make_hard_link(from, to)
          _ = tasks.sleep(1s)
          io.remove(from, durable: false)
        }
      }
      :there_and_back(letter) => {
        io.rename(system.any_path(places[letter]), "md/cur/away", durable: false)
        _ = tasks.sleep(0s)
        io.rename("md/cur/away", system.any_path(places[letter]), durable: false)
      }
      :deliver => {
        save_letter("md/tmp/late", "Passing")
        io.rename("md/tmp/late", "md/new/late{number}", durable: false)
      }
      :delete => io.remove("md/cur/old:2,T", durable: false)
    }
  }
}

// The subjects of the samples but for those that come or go, or else the complaint.
fn what_stayed() -> Text {
  samples = load(["md"]) catch e { return "{e.message}" }
  subjects(samples).filter(subject => subject != "Passing").sorted().join(",")
}

test "each message that stays in a Maildir is one sample, or the load says that it changed" (
  chores: Chores,
) {
  for letter, path in ["md/cur/0:2,", "md/cur/1:2,", "md/new/2"] { save_letter(path, "{letter}") }
  save_letter("md/cur/old:2,T", "Passing")
  (loaded, _) = simulate(only: [], () => tasks.all(what_stayed, () => do_chores(chores)))
  expect loaded == "0,1,2" or (chores.size > 2 and loaded == `"md" changed while it was read`)
}

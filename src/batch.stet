// Many edits in one transaction. Each line is an edit, written as it would be on the command line.
import shlex
import ./graph { Kind }
import ./store { Edit, Refusal, Store }

pub data BadLine { number: Int, message: Text }

fn parse(words: [Str]) -> Edit? {
  match words {
    ["add", kind, name] => :add(try Kind.from_name(kind), name, none)
    ["add", kind, name, from] => :add(try Kind.from_name(kind), name, from)
    ["link", from, to] => :link(from, to)
    ["unlink", from, to] => :unlink(from, to)
    ["move", name, from, to] => :move(name, from, to)
    ["retire", screen] => :retire(screen)
    ["rename", name, new_name] => :rename(name, new_name)
    else => none
  }
}

// Blank lines and comments are skipped. A comment is a whole line, so a name may begin with #.
pub fn apply(edit design: Store, input: [u8]) {
  for index, line in input.lines() {
    number = index + 1
    text = line.utf8() else fail BadLine { number, message: "it isn't UTF-8" }
    if text.trim_start().starts_with("#") { continue }
    words = shlex.split(text) else fail BadLine { number, message: "a quote is left open" }
    if words.is_empty() { continue }
    change = parse(words.map(word => word[..]))
      else fail BadLine { number, message: "it isn't an edit" }
    design.apply_in_batch(change) catch Refusal(refusal) {
      fail BadLine { number, message: refusal.message() }
    }
  }
}

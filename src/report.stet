// The words that commands print. Names are quoted as a shell would need them.
import shlex
import ./graph { Object }
import ./store { Details }

fn object_line(object: Object) -> Text { "{object.kind.name} {shlex.quote(object.name)}\n" }

pub fn objects(all: [Object]) -> Text { all.map(object_line).join("") }

pub fn details(shown: Details) -> Text {
  var text = object_line(shown.object)
  for name in shown.targets { text.add("  -> {shlex.quote(name)}\n") }
  for name in shown.sources { text.add("  <- {shlex.quote(name)}\n") }
  text
}

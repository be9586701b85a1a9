// The words that commands print. Names are quoted as a shell would need them.
import shlex
import ./collector { Collector, Phase }
import ./graph { Object }
import ./store { Details, Displaced, Reason }
import ./tables { Version }

fn object_line(object: Object) -> Text { "{object.kind.name} {shlex.quote(object.name)}\n" }

pub fn objects(all: [Object]) -> Text { all.map(object_line).join("") }

pub fn details(shown: Details) -> Text {
  var text = object_line(shown.object)
  for name in shown.targets { text.add("  -> {shlex.quote(name)}\n") }
  for name in shown.sources { text.add("  <- {shlex.quote(name)}\n") }
  text
}

pub fn versions(all: [Version]) -> Text {
  all
    .map(
      version => "{shlex.quote(version.name)}: screens {version.screens}, objects {version.objects}\n"
    )
    .join("")
}

pub fn displaced(all: [Displaced]) -> Text {
  all.map(one => "renamed {shlex.quote(one.name)} to {shlex.quote(one.new_name)}\n").join("")
}

fn progress(number: Size, phase: Phase) -> Text {
  match phase {
    :idle if number == 0 => "no collection has started"
    :idle => "collection {number} is finished"
    :marking => "collection {number} is marking"
    :sweeping(_) => "collection {number} is sweeping"
  }
}

pub fn started(state: Collector) -> Text { "{progress(state.collections, state.phase)}\n" }

pub fn stepped(freed: Int, number: Size, phase: Phase) -> Text {
  "freed {freed}; {progress(number, phase)}\n"
}

pub fn status(state: Collector) -> Text {
  var text = "{progress(state.collections, state.phase)}\n"
  text.add("objects: {state.object_count()}\n")
  text.add("freed by this collection: {state.freed}\n")
  text.add("freed by all collections: {state.total_freed}\n")
  text
}

fn chain(route: [Text]) -> Text { route.map(hop => shlex.quote(hop)).join(" -> ") }

pub fn why(name: Str, reason: Reason) -> Text {
  quoted = shlex.quote(name)
  for_now = "{quoted} is kept until the next collection: no screen reaches it, but"
  match reason {
    :reached([_]) => "{quoted} is kept: it's a screen\n"
    :reached(route) => "{quoted} is kept: screen {chain(route)}\n"
    :held(version, route) =>
      "{quoted} is kept: version {shlex.quote(version)} holds {chain(route)}\n"
    :never_collected => "{for_now} no collection has started\n"
    :added_since(number) => "{for_now} it was added after collection {number} started\n"
    :in_use_at_start(number) => "{for_now} it was in use when collection {number} started\n"
    :not_swept_yet(number) =>
      "{quoted} is being freed: no screen reached it when collection {number} started\n"
  }
}

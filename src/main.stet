// designgc STORE COMMAND
import cli
import io
import system
import ./batch { BadLine }
import ./collector { Collector }
import ./graph { Kind }
import ./late_failure { LateFailure }
import ./page { Damaged }
import ./pager
import ./report
import ./store { Edit, Refusal }
import ./tables

// Only `init` and a commit write to a store.
claim never uses files except [files.read, pager.create, pager.open, pager.Pager.commit]

// Only `rename` and `restore` change an object's name.
claim never uses tables.Tables.set_name except [store.Store.rename, store.Store.restore_names]

// Keeps a design's screens, components and styles, and frees those that are no longer in use.
data Options { store: cli.File, command: Command }

type Command =
  | init  // make an empty store in the folder STORE
  | add(kind: Kind, name: Text, from: Text?)  // add a screen, component or style, linked from FROM
  | link(from: Text, to: Text)  // add a link
  | unlink(from: Text, to: Text)  // remove a link
  | move(name: Text, from: Text, to: Text)  // replace FROM's link to NAME with one from TO
  | retire(screen: Text)  // turn a screen into an ordinary component
  | rename(old: Text, new: Text)  // give an object a new name
  | apply  // make the edits on standard input, one on each line, or none of them
  | put(name: Text)  // replace an object's contents with standard input
  | get(name: Text, View)  // print an object's contents
  | start  // start a collection
  | step(Pace)  // do one step of the running collection
  | collect(Pace)  // finish the running collection or a new one, a step at a time
  | status  // print the collector's progress and counts
  | why(name: Text)  // explain why an object was kept
  | list(View)  // print every stored object
  | show(name: Text, View)  // print an object's links
  | save(version: Text)  // record all that the screens reach, under a name
  | versions  // print the versions, oldest first
  | restore(version: Text, screen: Text?)  // bring back a version, or one of its screens
  | drop(version: Text)  // forget a version
  | check  // read the whole store, and report any damage

type Units = Int where it >= 1

data Pace {
  work: Units = 1000,  // the most links, objects and kilobytes of contents that a step deals with
}

data View {
  version: Text?,  // answer from what this version recorded
}

Pace is cli.Cli { work as "--work N" }
View is cli.Cli { version as "--in VERSION" }
Options is cli.Cli { store as "STORE", command as "COMMAND" }

table Exit | code: u8 {
  refused  | 1
  failed   | 3
  unread   | 141  // as for a command that a closed pipe has ended
}

fn apply(folder: Path, change: Edit) { store.change(folder, (edit design) => design.apply(change)) }

// Output is printed once the store is closed, so a slow reader doesn't hold up other commands.
fn print(output: [u8]) { io.with_stdout(add => add(output)) }

// Like `print`, for a command that has saved a change. That has to be said even if the reader has
// gone, which would end `print` without a word.
fn print_saved(output: [u8]) {
  if not output.is_empty() {
    io.write_stdout(output) catch error {
      fail LateFailure { cause: :output(error), outcome: :saved }
    }
  }
}

fn run(folder: Path, command: Command) {
  // Only `init` makes a store, and neither a question nor a refused command changes one.
  claim if command is not :init { pager.create never called }
  claim if command is :get(_, _) | :status | :why(_) | :list(_) | :show(_, _) | :versions | :check {
    pager.Pager.commit never called
  }

  claim if fails Refusal(_) or fails BadLine(_) { pager.Pager.commit never called }

  // Once a commit has succeeded, no failure passes for one that changed nothing.
  claim if fails and pager.Pager.commit returned _ and command is not :collect(_) {
    fails LateFailure { cause: :output(_), outcome: :saved }
  }

  // Only `save` and `drop` make or forget a version, and no command on versions takes a step.
  claim if command is not :save(_) { tables.Tables.add_version never called }
  claim if command is not :drop(_) { tables.Tables.remove_version never called }
  claim if command is :save(_) | :restore(_, _) | :drop(_) { Collector.advance never called }

  // Nothing but `restore` gives saved names back, and it gives no name in any other way.
  claim if command is :restore(_, _) { store.Store.rename never called }
  claim if command is not :restore(_, _) { store.Store.restore_names never called }

  match command {
    :init => tables.create(folder)
    :add(kind, name, from) => apply(folder, :add(kind, name, from))
    :link(from, to) => apply(folder, :link(from, to))
    :unlink(from, to) => apply(folder, :unlink(from, to))
    :move(name, from, to) => apply(folder, :move(name, from, to))
    :retire(screen) => apply(folder, :retire(screen))
    :rename(name, new_name) => apply(folder, :rename(name, new_name))
    :apply => {
      input = io.read_stdin()
      store.change(folder, (edit design) => batch.apply(edit design, input))
    }
    :put(name) => {
      input = io.read_stdin()
      store.change(folder, (edit design) => design.set_contents(name, input))
    }
    :get(name, view) =>
      print(store.read(folder, (edit design) => design.contents(name, view.version)))
    :start => print_saved(store.change(folder, (edit design) => {
      design.start()
      report.started(design.collector)
    }))
    :step(pace) => print_saved(store.change(folder, (edit design) => {
      freed = design.step(pace.work)
      report.stepped(freed, design.collector.collections, design.collector.phase)
    }))
    :collect(pace) => {
      (number, freed) = store.collect(folder, pace.work)
      print_saved(report.stepped(freed, number, :idle))
    }
    :status => print(store.read(folder, (edit design) => report.status(design.collector)))
    :why(name) => print(report.why(name, store.read(folder, (edit design) => design.why(name))))
    :list(view) =>
      print(store.read(folder, (edit design) => report.objects(design.objects(view.version))))
    :show(name, view) =>
      print(store.read(folder, (edit design) => report.details(design.details(name, view.version))))
    :save(version) => store.change(folder, (edit design) => design.save(version))
    :versions => print(store.read(folder, (edit design) => report.versions(design.versions())))
    :restore(version, screen) => print_saved(
      report.displaced(store.change(folder, (edit design) => {
        if screen is some(name) {
          design.restore_screen(version, name)
        } else {
          design.restore(version)
        }
      }))
    )
    :drop(version) => store.change(folder, (edit design) => design.drop(version))
    :check => {
      store.read(folder, (edit design) => design.check())
      print("ok\n")
    }
  }
}

fn stop(exit: Exit, message: Str) -> u8 {
  io.report(exit.code, "designgc: {system.unquoted_line(message)}")
}

fn exit_for(late: LateFailure) -> Exit {
  if late.cause is :output(error) and error.reason is :closed { :unread } else { :failed }
}

fn main() -> u8 {
  options = cli.read<Options>("designgc") catch e { return cli.report(e) }
  run(options.store.path(), options.command) catch e {
    return match e {
      Refusal(refusal) => stop(:refused, refusal.message())
      BadLine(line) => stop(:refused, "line {line.number}: {line.message}")
      Damaged(damage) => stop(:failed, damage.message())
      io.Error(error) => stop(:failed, error.unquoted())
      LateFailure(late) => stop(exit_for(late), late.message())
    }
  }

  0
}

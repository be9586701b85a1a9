// Commands that run at the same time.
import tasks
import server/scenarios
import ./scenes {
  VersionChange, live_objects, ok, reads, version_reads, with_edited_version, with_sample,
}

table Concurrent | command: Str {
  add            | "add style red button"
  move           | "move button card home"
  step           | "step --work 100"
  why            | "why blue"
}

test "two commands at once act as if one ran after the other" (
  first: Concurrent,
  second: Concurrent,
) with scenarios {
  set_time_limit(120s)
  with_sample(() => {
    _ = ok("start")
    scenarios.check_concurrent("db {first.command}", "db {second.command}", reads: reads)
  })
}

test "two commands at once on a store with versions act as if one ran after the other" (
  first: VersionChange,
  second: VersionChange,
) with scenarios {
  set_time_limit(120s)
  with_edited_version(() => {
    scenarios.check_concurrent(
      "db {first.command}",
      "db {second.command}",
      reads: reads + version_reads,
    )
  })
}

test "of two commands at once that want the same name, only one gets it" with scenarios {
  set_time_limit(120s)
  with_sample(() => {
    other = each("rename blue knob", "add style knob home", "rename button dial")
    scenarios.check_concurrent("db rename button knob", "db {other}", reads: reads)
    expect ok("list").count(" knob\n") <= 1
  })
}

test "collectors that run at once count each object once" with scenarios {
  with_sample(() => {
    _ = ok("start")
    outputs = simulate(only: [], () => tasks.map_index(3, _ => ok("collect --work 3")))
    counts =
      outputs.map(output => output.trim_prefix("freed ").cut(';').0.to_int() else panic("{output}"))
    expect counts.sum() == 2
    expect ok("list") == live_objects
  })
}

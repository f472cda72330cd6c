// These tests run the real main on a fake /proc, and change what a --file's name leads to.
import file_details
import io
import system
import server/scenarios { CommandResult, start_command, wait }
import ./fake_proc { close, create, open, start_process, write_flock, write_range }
import ./main

// intake[7] and archive[8] both flock the register.
fn in_office(scene: fn()) {
  scenarios.run(main.main, autostart: false, () => scenarios.main_host().run_function(() => {
    create("reg")
    start_process(7, "intake")
    start_process(8, "archive")
    for pid in [7, 8] { open(pid, 3, "reg", [write_flock]) }
    scene()
  }))
}

// Both close the register early in the watch, and `change` comes after that.
fn watch_with(options: Str, change: fn() fails io.Error) -> CommandResult {
  tool = start_command("-n 60 -i 1s {options} 7 8")
  wait(3s)
  for pid in [7, 8] { close(pid, 3) }
  change()
  exit_code = tool.wait_for_exit(2m) else panic("the watch is short")
  CommandResult { exit_code, stdout: tool.stdout() }
}

fn replace_register() {
  create("new")
  io.rename("/office/new", "/office/reg")
}

fn line_for(name: Str) -> Text {
  "{name} was replaced during the watch, and the new file wasn't checked.\n"
}

test "it's not all clear if a new file is renamed over the register" with scenarios {
  in_office(() => {
    result = watch_with("--file /office/reg", replace_register)
    expect result.exit_code == 3
    expect result.stdout.ends_with(
      "the file\n\n{line_for("/office/reg")}2 processes, 1 file, 0 incompatible pairs, 0 unobserved writers.\n"
    )
  })
}

test "an incompatible pair still gives 1, and a --keep line comes after" with scenarios {
  in_office(() => {
    open(8, 3, "reg", [write_range("0 EOF")])
    result = watch_with("--file /office/reg --keep fees", replace_register)
    expect result.exit_code == 1 and result.stdout.contains("INCOMPATIBLE intake[7] and archive[8]")
    expect result.stdout.contains("\n\n{line_for("/office/reg")}--keep fees matched no program.\n")
  })
}

test "a name that leads nowhere gets no line" with scenarios {
  in_office(() => {
    result = watch_with("--file /office/reg", () => io.rename("/office/reg", "/office/reg.old"))
    expect result.exit_code == 0 and not result.stdout.contains("replaced")
  })
}

// What a name may lead to for a while. /office/desk is a link to a folder.
type Target = same_file | other_file | folder | nothing | link_loop | not_a_folder

fn Target.arrange(self) {
  io.remove("/office/desk")
  destination = if self is :same_file { "." } else { "{self}" }
  file_details.make_symlink(system.any_path(destination), "/office/desk")
}

test "each name that ever leads to another file gets one line, as it was given, and no exit 0"
    with scenarios {
  targets = List.filled_by(2, _ => each(Target.all))
  in_office(() => {
    for folder in ["other_file", "folder/reg", "nothing"] {
      io.make_folders(system.any_path("/office/{folder}"))
    }

    for name in ["other_file/reg", "not_a_folder"] { create(name) }
    file_details.make_symlink("link_loop", "/office/link_loop")
    Target.same_file.arrange()

    names = ["/office/reg", "/office/desk/reg", "/office/./desk/reg", "/office/desk/reg"]
    result = watch_with(names.map(name => "--file {name}").join(" "), () => {
      for target in targets {
        target.arrange()
        wait(3s)
      }
    })

    was_replaced = targets.any(target => target is :other_file | :folder)
    notes = if was_replaced { line_for(names[1]) + line_for(names[2]) } else { "" }
    expect result.stdout.contains("\n\n{notes}2 processes, 1 file")
    expect result.exit_code == if was_replaced { 3 } else { 0 }
  })
}

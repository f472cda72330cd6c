// These tests run the real main on a fake /proc, and change what a --file's name leads to.
import file_details
import io
import system
import server/scenarios { wait }
import ./fake_proc { close, create, open, set_own_pid, start_process, write_flock, write_range }
import ./office { flocking_clerks, idle_clerks, in_office, watch_while }

const both_clerks = "-n 60 -i 1s 7 8"

// Both close the register early in the watch.
fn close_register() {
  wait(3s)
  for pid in [7, 8] { close(pid, 3) }
}

fn rename_new_file_over(name: Str) {
  create("new")
  io.rename("/office/new", system.any_path("/office/{name}"))
}

fn replace_register() {
  close_register()
  rename_new_file_over("reg")
}

fn move_register_away() {
  close_register()
  io.rename("/office/reg", "/office/reg.old")
}

fn line_for(name: Str) -> Text {
  "{name} was replaced during the watch, and the new file wasn't checked.\n"
}

test "it's not all clear if a new file is renamed over the register" with scenarios {
  in_office(flocking_clerks, () => {
    result = watch_while("--file /office/reg {both_clerks}", replace_register, 2m)
    expect result.exit_code == 3
    expect result.stdout.ends_with(
      "the file\n\n{line_for("/office/reg")}2 processes, 1 file, 0 incompatible pairs, 0 unobserved writers.\n"
    )
  })
}

test "an incompatible pair still gives 1, and a --keep line comes after" with scenarios {
  in_office(flocking_clerks, () => {
    open(8, 3, "reg", [write_range("0 EOF")])
    result = watch_while("--file /office/reg --keep fees {both_clerks}", replace_register, 2m)
    expect result.exit_code == 1 and result.stdout.contains("INCOMPATIBLE intake[7] and archive[8]")
    expect result.stdout.contains("\n\n{line_for("/office/reg")}--keep fees matched no program.\n")
  })
}

test "sections are in the order given, and these lines in the order seen" with scenarios {
  in_office(idle_clerks, () => {
    start_process(1, "init", parent: 0)
    set_own_pid(99)
    create("fees")

    // A fake descriptor follows a name, so it needs a second one to stay with the old file.
    file_details.make_hard_link("/office/reg", "/office/reg.old")
    file_details.make_hard_link("/office/fees", "/office/fees.old")
    open(7, 3, "reg.old", [write_flock])
    open(7, 4, "fees.old", [write_flock])

    options = "--file /office/reg --file /office/fees --keep vendor --under intake=7 --under 8"
    result = watch_while("-n 30 -i 1s {options}", () => {
      for name in ["fees", "reg"] {
        wait(5s)
        rename_new_file_over(name)
      }
    })

    sections = result.stdout.split_text("\n\n").list()
    expect result.exit_code == 3 and sections.size == 3
    expect sections[0].starts_with("/office/reg.old (")
    expect sections[1].starts_with("/office/fees.old (")
    expect sections[2] == """
      Nothing under process 8 was seen using a reported file.
      /office/fees was replaced during the watch, and the new file wasn't checked.
      /office/reg was replaced during the watch, and the new file wasn't checked.
      --keep vendor matched no program.
      1 process, 2 files, 0 incompatible pairs, 0 unobserved writers.

      """
  })
}

test "a name that leads nowhere gets no line" with scenarios {
  in_office(flocking_clerks, () => {
    result = watch_while("--file /office/reg {both_clerks}", move_register_away, 2m)
    expect result.exit_code == 0 and not result.stdout.contains("replaced")
  })
}

// What a name may lead to for a while. /office/desk is a link to a folder.
type Target = same_file | other_file | folder | nothing | link_loop | not_a_folder

fn Target.arrange(self) {
  io.remove("/office/desk")
  destination = if self is :same_file { "." } else { "{self}" }
  file_details.make_symlink(system.any_path(destination), "/office/desk")
}

fn arrange_in_turn(targets: [Target]) {
  close_register()
  for target in targets {
    target.arrange()
    wait(3s)
  }
}

test "each name that ever leads to another file gets one line, as it was given, and no exit 0"
    with scenarios {
  targets = List.filled_by(2, _ => each(Target.all))
  in_office(flocking_clerks, () => {
    for folder in ["other_file", "folder/reg", "nothing"] {
      io.make_folders(system.any_path("/office/{folder}"))
    }

    for name in ["other_file/reg", "not_a_folder"] { create(name) }
    file_details.make_symlink("link_loop", "/office/link_loop")
    Target.same_file.arrange()

    names = ["/office/reg", "/office/desk/reg", "/office/./desk/reg", "/office/desk/reg"]
    options = names.map(name => "--file {name}").join(" ")
    result = watch_while("{options} {both_clerks}", () => arrange_in_turn(targets), 2m)

    was_replaced = targets.any(target => target is :other_file | :folder)
    notes = if was_replaced { line_for(names[1]) + line_for(names[2]) } else { "" }
    expect result.stdout.contains("\n\n{notes}2 processes, 1 file")
    expect result.exit_code == if was_replaced { 3 } else { 0 }
  })
}

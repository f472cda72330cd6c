// Works out which processes run the same program, since changing that program changes them all.
import ./locks { FileId }

// Two processes run the same program if all these fields are equal.
pub data Program {
  name: Text,
  executable: FileId? = none,  // This is none if the user named the program.
  script: List<Text> = [],     // what an interpreter was told to run
}

// How a process was started.
pub data Launch {
  executable: FileId,
  executable_path: Text,
  working_folder: Text,
  arguments: List<Text>,  // without the command's own name
}

const interpreters: List<Text> = [
  "awk", "bash", "busybox", "cobcrun", "csh", "dash", "dotnet", "gawk", "java", "ksh", "lua",
  "mawk", "mono", "node", "perl", "php", "pypy", "python", "ruby", "sh", "tclsh", "tcsh", "zsh",
]

fn base_name(path: Str) -> Str { path.cut_last('/').1 else path }

// A version may follow the name, as in python3.11.
fn is_interpreter(name: Str) -> Bool {
  interpreters.any(known => {
    name.strip_prefix(known) is some(version) and version.bytes.all(c => c is '0'..='9' | '.')
  })
}

pub fn identify(launch: Launch) -> Program {
  executable = launch.executable
  name = base_name(launch.executable_path)
  if not is_interpreter(name) { return Program { name, executable } }

  if launch.arguments.first() is some(script) and not script.starts_with("-") {
    folder = if script.starts_with("/") { "" } else { "{launch.working_folder}/" }
    path = "{folder}{script.trim_prefix("./")}"
    return Program { name: base_name(script), executable, script: [path] }
  }

  // Each interpreter has its own options, so we can't tell which of these words is the script.
  Program { name, executable, script: launch.arguments }
}

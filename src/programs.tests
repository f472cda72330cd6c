fn started(command: Str, inode: Int = 1, folder: Str = "/office") -> Program {
  words = command.words().map(word => "{word}")
  identify(Launch {
    executable: FileId { device: 1, inode },
    executable_path: words[0],
    working_folder: folder,
    arguments: words[1..],
  })
}

test "a compiled program is known by its executable, whatever its arguments" {
  expect started("/bin/intake 1") == started("/bin/intake 2")
  expect started("/bin/intake").name == "intake"
  expect started("/bin/intake") != started("/old/intake", inode: 2)
  expect started("/bin/shelve a") == started("/bin/shelve b")
}

test "a script is known by its path" {
  expect started("/bin/python3.11 a.py") != started("/bin/python3.11 b.py")
  expect started("/bin/sh ./a 1") == started("/bin/sh /office/a 2", folder: "/")
  expect started("/bin/sh a") != started("/bin/sh a", folder: "/archive")
  expect started("/bin/perl /office/a.pl").name == "a.pl"
}

test "after an interpreter's option, the whole command line counts" {
  expect started("/bin/java -cp lib Intake") != started("/bin/java -cp lib Archive")
  expect started("/bin/java -cp lib Intake").name == "java"
}

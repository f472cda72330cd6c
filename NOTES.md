# Notes

README.md explains the words that are used here.

## Rules that must always hold
1. I'm told that two programs exclude each other only if two of their locks were seen that conflict. Two locks conflict only if they're of one kind, are on one file, share at least one byte, and one is exclusive.
2. A file is the same file under any name. Two files are never confused, and a pair is never called compatible, because of a name.
3. A writer that was never seen locking is called unobserved, with the number of samples taken. It's never called safe or incompatible.
4. A lock file counts for a register only if it was held, or waited for, while the register was open. README.md gives the limits of telling that.
5. A pair that only doubtful lock files keep apart never passes. Nor does one that only guessed lock files keep apart, unless both held the same one in nine of every ten samples in which they had the register open.
6. I never get exit 0 if a process that I named wasn't seen using a reported file, nothing under an `--under` was, a process under one couldn't be looked at, or a `--file` was seen to be replaced.
7. Grouping hides nothing. If the same samples of the same processes, given by pid, wouldn't have given exit 0, then `--under` doesn't either.
8. If I follow a file's advice, with shared locks where it says that they're enough, no incompatible pair is left among that file's pairs, even within one entry, whether each program drops its old lock or keeps it beside the new one. No other convention that can be followed, and changes no `--keep` program, would have had me change fewer programs.
9. A `--keep` program is never on a `change` line, and `--keep` never hides a problem: the same samples give the same pair lines and the same exit code, with it or without.
10. The tool never writes to a file, takes a lock or signals a process.

## Other rules

### Watching
- A pid that's given twice is watched once, and so is an `--under`. The last NAME wins. A pid's children aren't watched unless `--under` finds them.
- A pid or an `--under` that isn't running, or is a thread's, is an error at the start. So is a pid that can't be looked at, but such an `--under` is only counted, and its descendants are still searched.
- A process that exits keeps its samples. A new owner of its pid is another process, which only `--under` can find.
- Each pause is random, from half the interval to one and a half times it. SIGTERM acts as Ctrl-C does, and the watch also ends when every watched process and every `--under` process has exited.
- Only regular files and folders count. Leases and O_PATH descriptors don't.
- A blocked request counts as a lock that was seen, except for an OFD one, for which the kernel names no process. Where a rule asks how often a lock file was held, any lock that was seen on it counts, whatever its kind or mode.
- `--lock-file`, like `--file`, means the file that has that name at the start. Each `--file` name is looked up again at the end of each round, and isn't taken to be replaced if that fails.
- Unless they're given names, processes are one program if they had the same executable at the start, or when they were found. For a well-known interpreter the script has to match too, or all the arguments if the first is an option.

### Finding processes
- Processes that are found in one round are in the order in which they started.
- A watched process counts as something under each `--under` above it, and not just the nearest. One that's given by pid keeps its own program.
- A process couldn't be looked at if, while it ran, some of its descriptors couldn't be read, or its program when that was needed. It counts even if it exits later, but a zombie doesn't. One whose parent can't be read counts wherever it is. If /proc doesn't even show process 1, that counts as one.
- A process isn't found by a sample in which a lock failed its closer look, if it has closed the `--file` by then. It can still be found later.

### Lock files
- Each lock on a lock file has to pass a closer look once for each file that it's to count for. If the process also locks that file directly, it has to hold the lock file in nine of every ten samples in which it does.
- A guessed lock file counts for a file only if some process holds it with that file open, and never locks that file directly. Then it counts for the file's other processes too.
- A folder's links don't count as hard links, so it can be doubtful. Two hard links in any process's sample are enough for a file.

### Inherited flocks
- An flock is noticed to be inherited when two processes are seen holding the same lock, or one's descriptor gains a lock that the other took. A parent that has closed its copy doesn't count. Nor do two that were each seen to take that flock themselves, through descriptors that never showed a taker in common. Waiting for it while an inherited descriptor holds it is taking it through another.
- A process that shares an inherited flock with a watched one, and only takes that flock shared itself, isn't credited with the exclusive one that shows on its descriptor.

### Pairs
- Two readers are never incompatible. A reader that was never seen locking is listed, but isn't a problem.
- Two readers of a shared file who take the same lock shared on its lock file aren't incompatible on the lock file, even if they open that for writing. If it's guessed, one of the shared file's writers has to lock it too, or it's taken for a new register.
- A pair is uncertain if only a lock file keeps them apart, and one of them also uses a stray lock file that doesn't.
- An uncertain pair gets the first reason that applies. If their locks conflict, the order is doubtful, stray and seldom-held guessed lock files. If not, it's the three-range rule, the three-file rule and an inherited flock.
- In the three-range rule, the one file may be the register or a lock file for it, and a range that was seen both shared and exclusive counts once. In the three-file rule, each process needs three such lock files, whatever others it has, and the exclusive lock may be either's.
- If a process that never locks the register has three such lock files, then for one that does lock it, the lock files at that path are taken together: it has to hold any one of them in nine of every ten samples in which it locks the register. They then count for the three-file rule alone, so they aren't listed, and a conflict on one of them isn't counted.
- A found process is credited with its program's ranges only on a file that it has an fcntl lock on, and with its program's lock files only at a path where it has that kind of lock. The credit includes whether one is exclusive, and the lock files that are taken together. Processes that are given by pid neither give nor get any.

### The report
- Without `--file`, a file is reported if two processes had it open, not necessarily together, and one is a writer. A lock file is left out if the section for a file that it protects already has its problems, and a process that only had that open was never seen using a reported file.
- Under an entry, a lock file is shown by the path that its processes were most often seen locking it by. Elsewhere, or if there's no such path, a file is shown by the name that was seen most often, or as "(deleted)" if it had none.
- At most five ranges are shown on a line, though all are judged. Three or more of an entry's lines that differ only in device and inode, and show a path, are printed as one, with the number of files, where the first would have been.
- Two entries can have a pair line for each different reason. Entries with the same name and size share their pair lines, but not their UNOBSERVED lines.
- A process that's given by pid gets a line for exiting or for incomplete samples. A found one gets neither, but is counted among those that couldn't be looked at if a sample was incomplete.
- The `was replaced` lines are in the order in which that was seen, one for each spelling.

### Advice
- The programs that already exclude each other by the advised kind of lock, on the advised file, are kept. Advice for fcntl may also keep those that lock that file a record at a time, and advice for an flock may keep found processes that inherited it. Making a lock file afresh doesn't get a program kept, and processes that were never seen locking are neither kept nor changed.
- `--keep` programs are kept by the same test, which each of their processes that locks has to pass. There's no advice that settles only some of the pairs.
- The advised lock covers the kept programs' range if they all use the same one, and otherwise the whole file. If no lock that's in use can be taken by others, it's fcntl on the file itself. A lock file counts as deleted for that if it was when it was last seen.
- A tie goes to a lock on the file itself, then to a `--lock-file`, then to a lock file that no process on the `keep` line held in all of its samples, and then to fcntl.
- Readers are told `shared is enough` if every kept process that writes was seen with an exclusive lock of the advised kind on the advised file. Otherwise they're told `needs write access` for fcntl, and nothing for flock. An unobserved writer keeps its program off that line.
- In a lock file's own section, shared is never enough for a program that writes a file which the lock file protects, even if it opens the lock file read-only. A kept one needs an exclusive lock, as any kept writer does.
- A program's pids share one name, as in `intake[7,8]`, and its entry of found processes has another. They still count as one program.
- `--keep` compares names as the report prints them, with U+FFFD for each control character. It matches a watched program that was never seen using a reported file, but not the NAME of an `--under` that found nothing.

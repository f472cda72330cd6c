# Notes

## Rules that must always hold
1. Two byte ranges conflict only if they share at least one byte and one lock is exclusive.
2. I'm told that two programs exclude each other only if two of their locks were seen that conflict: never when their locks are of different kinds, or on different bytes or different files.
3. A file is the same file under any name, and two files are never confused because of a name.
4. A writer that was never seen locking is called unobserved, with the number of samples taken. It's never called safe or incompatible.
5. If I follow a file's advice, with shared locks where it says that they're enough, no incompatible pair is left among that file's pairs, even within one entry, whether each program drops its old lock or keeps it beside the new one. No other convention that can be followed would have had me change fewer programs. One that changes a `--keep` program can't be followed.
6. Watching does no harm: the tool never writes to a file, takes a lock or signals a process.
7. I never get exit 0 while a process that I named wasn't seen using a reported file.
8. A pair that only guessed lock files keep apart never passes unless both held one of those, the same one, in nine of every ten samples in which they had the register open.
9. A pair is never called compatible because two files had the same name.
10. Grouping hides nothing. If the same samples of the same processes, given by pid, wouldn't have given exit 0, then `--under` doesn't either.
11. I never get exit 0 if a process under an `--under` couldn't be looked at, or if nothing under one was seen using a reported file.
12. A program that I named with `--keep` is never on a `change` line.
13. `--keep` never hides a problem: the same samples give the same pair lines and the same exit code, with it or without.
14. A lock file counts for a register only if it was held, or waited for, while the register was open. README.md gives the limits of telling that.
15. A pair that only doubtful lock files keep apart never passes. README.md says which those are.
16. I never get exit 0 if a `--file` was seen to be replaced.

## Other rules
Watching
- A pid's children aren't watched unless `--under` finds them. A pid that's given twice is watched once, and so is an `--under`. The last NAME wins.
- A pid that isn't running, is a thread's or can't be looked at is an error at the start. A process that exits later keeps the samples that it had, and a new owner of its pid is another process, which only `--under` can find.
- Each pause is random, from half the interval to one and a half times it. SIGTERM acts as Ctrl-C does, and the watch also ends when every watched process and every `--under` process has exited.
- Only regular files and folders count. Leases, O_PATH descriptors and files that are mapped but no longer open don't.
- A writer is a process that had the file open for writing in any sample.
- There are two kinds of lock: flock, and fcntl, which includes lockf and OFD locks.
- A blocked request counts as a lock that was seen, except for an OFD one, for which the kernel names no process.

Finding
- An `--under` pid that isn't running or is a thread's is an error. One that can't be looked at is only counted, and its descendants are still searched.
- Processes that are found in one round are in the order in which they started.
- A process that's given by pid keeps its own program, but counts as something under each `--under` above it. A found one counts for all of those too, and not just for the nearest.
- A process couldn't be looked at if, while it ran, some of its descriptors couldn't be read, or its program when that was needed. So couldn't one whose parent can't be read, wherever it is, since it may be under an `--under`. If /proc doesn't even show process 1, that counts as one.
- A process isn't found by a sample in which a lock failed its closer look, if it has closed the `--file` by then. It can still be found later.
- A found process gets no line of its own for exiting or for an incomplete sample. It's counted among those that couldn't be looked at, while one that's given by pid keeps its own lines instead.

Lock files
- A file is a lock file if it's in /run/lock, is named `lock`, or its name ends in `.lock`, `.lck`, `-lock`, `_lock` or `lockfile`, in either case.
- A folder, or a file that was always empty, may be one too, and is then called guessed. It counts for a file only if some process holds it with that file open, and never locks that file directly. Then it counts for the file's other processes too.
- A `.pid` file or a `--file` isn't one. `--lock-file` overrides all of these.
- A lock file counts for each file that the process had open while holding it. Each lock has to pass a closer look for that file once, and then counts in every sample that shows both. If the process also locks that file directly, it has to hold the lock file in nine of every ten such samples.

Findings
- Without `--file`, a file is reported if two processes had it open, not necessarily together, and one is a writer. A lock file is left out if the finding for a file that it protects already has its problems.
- Two readers of a shared file who take the same lock shared on its lock file aren't incompatible on the lock file, even if they open that for writing. If the lock file is merely empty, one of the shared file's writers has to lock it too, or it's taken for a new register.
- A reported file is one with a section of its own. So a process that only had a left-out lock file open was never seen using a reported file.
- `--file` and `--lock-file` mean the file that has that name at the start. Each `--file` name is looked up again at the end of each round, and one that can't be looked up leads nowhere. The `was replaced` lines are in the order in which that was seen, one for each spelling.
- Two readers are never incompatible. A reader that was never seen locking is listed, but isn't a problem.
- A folder's links don't count as hard links, so it can be a doubtful lock file. Two hard links in any process's sample are enough for a file.
- Unless it fails rule 15, a pair is uncertain if only a lock file keeps them apart, and one of them also uses a lock file that doesn't.
- Otherwise it's uncertain if it fails rule 8. Any lock on the guessed lock file counts as holding it there, whatever its kind or mode, and so does a blocked request.
- The three-range rule in README.md counts the ranges of each process that's given by pid by themselves. A range that was seen both shared and exclusive counts once.
- The three-file rule in README.md needs three such lock files for each process, whatever others it has, and an exclusive lock on one of them by either process. The three-range rule comes first.
- If a process that never locks the register has three such lock files, then for one that does lock it, the lock files at that path are taken together: it has to hold any one of them in nine of every ten samples in which it locks the register. They then count for the three-file rule alone, so they aren't listed, and a conflict on one of them isn't counted.
- A found process is credited with its program's ranges only on a file that it has an fcntl lock on, and with its program's lock files only at a path where it has that kind of lock. The credit includes whether one is exclusive, and the lock files that are taken together. Processes that are given by pid neither give nor get any.
- Processes that flock one inherited descriptor don't exclude each other by it. That's noticed when both are seen holding the same lock, or one's descriptor gains a lock that the other took. A parent that has closed its copy doesn't count. Nor do two that were each seen to take that flock themselves, through descriptors that never showed a taker in common. Waiting for it while an inherited descriptor holds it is taking it through another. They're uncertain if both were found, and the three-range and three-file rules come first.
- A process that shares an inherited flock with a watched one, and only takes that flock shared itself, isn't credited with the exclusive one that shows on its descriptor.
- Under an entry, a lock file is shown by the path that its processes were most often seen locking it by. Elsewhere, or if there's no such path, a file is shown by the name that was seen most often, or as "(deleted)" if it had none. At most five ranges are shown on a line, though all are judged.
- Three or more of a process's lines that differ only in device and inode, and show a path, are printed as one, with the number of files, where the first would have been.
- Two entries can have a pair line for each different reason. Entries with the same name and size share their pair lines, but not their UNOBSERVED lines.

Advice
- Each file with an incompatible pair gets its own advice, unless `--keep` rules it out: one kind of lock on one file. There's no advice that settles only some of the pairs. The programs that already exclude each other that way are kept. Advice for fcntl may also keep those that lock that file a record at a time, and advice for an flock may keep found processes that inherited it. Making a lock file afresh doesn't get a program kept.
- A `--keep` program that was seen locking for a file has to be among those that are kept there, by the same test. So each of its processes that locks has to use the advised lock already, and get along by it with those of the other `--keep` programs.
- The others should take it exclusively, on a descriptor of their own. It covers the kept programs' range if they all use the same one, and otherwise the whole file.
- Programs to change with no process that writes the file get one more line. It says `shared is enough` if every kept process that writes was seen with an exclusive lock of the advised kind on the advised file, or none is kept that writes. Otherwise it says `needs write access` for fcntl, and is left out for flock. An unobserved writer keeps its program off that line.
- In a lock file's own section, shared is never enough for a program that writes a file which the lock file protects, even if it opens the lock file read-only. A kept one needs an exclusive lock, as any kept writer does.
- A register and its lock file may both have advice. A program then does both: it keeps the lock that the register's advice calls for, and takes the lock file's advised lock beside it.
- The advice never names a lock file that had been deleted when it was last seen, or fcntl on a folder, since no other program could take those. If no other lock is in use, it's fcntl on the file itself.
- A tie goes to a lock on the file itself, then to a `--lock-file`, then to a lock file that no kept process held in all of its samples, and then to fcntl. A kept process is one on that advice's `keep` line, whether or not it's a `--keep` program. Any lock on the lock file counts as holding it, and so does a blocked request.
- A program's pids share one name, as in `intake[7,8]`, and its entry of found processes has another. They still count as one program.
- Processes that were never seen locking are neither kept nor changed.
- `--keep` compares names as the report prints them, with U+FFFD for each control character. It matches any watched program, even one that was never seen using a reported file, but not the NAME of an `--under` that found nothing.
- Unless they're given names, processes are one program if they had the same executable at the start, or when they were found. For a well-known interpreter the script has to match too, or all the arguments if the first is an option.

# Reviews

## 2027-01-08, at da3016b

I ran the built program on real processes, on ext4 and tmpfs. I tried `--keep` with readers, unobserved writers, repeats, and names with control characters or Latin-1; hard and symbolic links; a register that's cut short or replaced; forked workers; programs that keep reopening their files; SQLite; memfd, epoll, pidfd and O_TMPFILE descriptors; signals; watching lockcheck itself; 4,000 rounds of `--under` among short-lived processes; and processes with 10,000 locks, 3,000 descriptors or 300 lock files, which took under 3 seconds. I didn't try other users, namespaces, network disks or `--under 1`.

### Bugs, worst first

Bugs 1 and 3 depend on timing, so repeat the runs. They use this desk.py, in a folder where `reg`, `fees` and `log` hold data:

```python
import fcntl, os, sys, time  # desk.py SECONDS FIRST:SECOND...
steps = [step.split(":") for step in sys.argv[2:]]
for _ in range(100_000):
    for first, second in steps:
        a = os.open(first, os.O_RDWR | os.O_CREAT)
        if first.endswith(".lock"): fcntl.flock(a, fcntl.LOCK_EX)
        b = os.open(second, os.O_RDWR)
        until = time.time() + float(sys.argv[1])
        while time.time() < until: pass
        os.close(b); os.close(a)
```

**1. A writer that never holds a lock while it has the register open can get exit 0.**

```sh
python3 desk.py .002 office.lock:fees log:reg & intake=$!
python3 desk.py .002 office.lock:reg log:log & archive=$!
tmp/main -n 2000 -i 2ms --file reg intake=$intake archive=$archive
```
- Right: `UNOBSERVED intake`, and exit 3. `intake` always closes `office.lock` before it opens `reg`, so nothing protects `reg` from it. NOTES.md counts a lock file only for the files that a process had open while holding it, and rule 4 says that such a writer is never called safe. This isn't the limit on unrelated lock files, which is about one that's held while the register is open.
- Seen: exit 0 in 4 of 10 runs, and in 1 of 15 with the default options. The report has `intake[…]: writer, open in 998 of 2,000 samples, locking in 1`, and `exclusive flock on lock file …/office.lock`. Taking more samples, as README.md advises, makes it likelier.
- Correct programs suffer too. With `reg.lock:reg fees.lock:fees` for `intake` and `reg.lock:reg log:log` for `archive`, the right answer is exit 0. But 3 of 10 runs listed `fees.lock` under `reg`, with `UNCERTAIN …: they agree on one lock file, but not on another` and exit 3.

**2. A worker that has followed the advice, and flocks a descriptor of its own, is still called incompatible.**
- Input: a parent opens `reg`, and forks a worker. Each adds 1 to a number in `reg` 200 times, under an exclusive flock that it holds for 5 ms and then releases for 5 ms. The parent locks the descriptor that it opened. The worker opens `reg` again and locks that, and leaves the inherited descriptor open but unused. Run `tmp/main --file reg --keep parent parent=P worker=W`.
- Right: no incompatible pair. The kernel keeps them apart: the number ends at 400, where it ends at 200 if the worker locks the inherited descriptor. And the worker has done what the advice for that case asks, by taking the lock on a descriptor of its own and no longer taking the old one, so rule 5 applies.
- Seen: exit 1, `INCOMPATIBLE parent[…] and worker[…]: they flock one inherited descriptor, so both hold the lock at once`, and the same advice again. Two such workers are called incompatible with each other as well, and `--under` calls them uncertain. It's only exit 0 once the worker closes the unused descriptor, which nothing tells the user to do.

**3. Now and then there's no advice, though a lock file that was never deleted would do.**

```sh
python3 desk.py .0001 a.lock:reg & vendor=$!
python3 -c 'import fcntl, time; f = open("reg", "a"); fcntl.lockf(f, fcntl.LOCK_EX); time.sleep(60)' & intake=$!
tmp/main -n 20 -i 1ms --file reg --keep vendor vendor=$vendor intake=$intake
```
- Right: `ADVICE exclusive flock on lock file …/a.lock`, changing `intake`, as the other runs say. None of README.md's reasons for giving no advice applies.
- Seen: `No advice: no one lock would work without changing a --keep program.` in 2 of 652 runs, under the same lock lines as the others. It was 1 in 400 with a hold of 0.5 ms.

**4. A program that keeps an old OFD lock, as README.md allows, can hang.**
- Input: `vendor` takes fcntl on bytes 0-9 and 40-49, and `intake` takes an OFD lock on bytes 20-29. With `--keep vendor`, the advice is `exclusive fcntl on the file`. `intake` keeps its old lock, and adds `lockf` on the whole file.
- Right: a warning that the old lock has to go, or that the new one has to be an OFD lock on the same descriptor. README.md says that only an old flock has to go.
- Seen: neither the report nor README.md gives one, and that `lockf` waits for the program's own lock until it's killed.

### Gaps for the owner to decide

I saw each of these. They follow from the stated rules or limits, but could hurt a user.

Exit 0, with no warning:
- **The register is replaced during the watch.** Two programs agreed on the old file, and then used flock and fcntl on the new one. README.md only gives this limit for `--under`, but it's so for pids too.
- **Programs save by renaming a new file over the register.** Two did so under different lock files, on tmpfs. Both were listed as readers of the first file, which they had both read. README.md doesn't mention saving this way.
- **A child writes through an inherited descriptor and never locks, while its unwatched parent sometimes flocks that descriptor.** The child is credited with the parent's lock.
- **Two writers never lock the register, but sometimes hold an unrelated `mail.lock`.** It was held in 10 of 200 samples. The nine-in-ten rule doesn't cover a file with such a name.
- Three that README.md lists: an inherited OFD lock, a writer through a mapping, and a job that puts itself in the background.

Advice that would do harm:
- **It can name a lock that the kept program never releases.** `vendor` holds `vendor.lock` for life, and takes `reg.lock` for each write. `--keep vendor` advised `vendor.lock`, even with `--lock-file reg.lock`. A program that followed that would wait for as long as `vendor` runs.
- **Two correct SQLite programs in WAL mode are called incompatible.** One is advised to take an exclusive lock on bytes that the other holds shared for as long as it's connected. `--lock-file db-shm` gives exit 0, but nothing suggests it.

## 2027-01-08, second review, at 505d46f

The code hasn't changed since the review above, so I looked elsewhere, on real processes again. I tried lock files that are removed after each use, made by `link`, or made for each entry; locks held for 50 µs to 1 ms; what watching does to the watched; locks on devices; Perl and Node programs; and jobs with many different ranges. I found no bug with a Java program, a lease that's being broken, 150 queued `flock` commands, odd option values, or a full disk for the report. I didn't try other users, namespaces, network disks or `--under 1` either.

### Bugs, worst first

Each runs in a folder where `reg` holds `0`. Bugs 1, 3 and 4 depend on timing, so repeat the runs.

**1. Two programs with different lock files can get exit 0, if each removes its own after use.**

```python
import fcntl, os, random, sys, time  # clerk.py LOCKFILE
for _ in range(400):
    lock = os.open(sys.argv[1], os.O_RDWR | os.O_CREAT); fcntl.flock(lock, fcntl.LOCK_EX)
    with open("reg", "r+") as reg:
        count = int(reg.read()); time.sleep(.05); reg.seek(0); reg.write(f"{count + 1:9}")
    os.unlink(sys.argv[1]); os.close(lock); time.sleep(random.random() / 5)
```
```sh
python3 clerk.py a.lock & intake=$!
python3 clerk.py b.lock & archive=$!
tmp/main --file reg intake=$intake archive=$archive
```
- Right: `INCOMPATIBLE …: they lock different files`, and exit 1, as all 10 runs on tmpfs gave. They never lock the same file (rules 2 and 3), and `reg` ends at about 560 instead of 800. README.md's limits on reused inodes don't cover this: one is about lock files with one path, and the other says that `--file` avoids the trouble.
- Seen, on ext4: exit 0 in 4 of 20 runs, and in 2 of 5 with `-n 2000 -i 2ms`. The rest gave exit 3, and none gave 1. The report lists both `a.lock` and `b.lock` under each program.

**2. A lock file is misjudged if it's open by a name that's been removed, while it has another name.**
- Input: `intake` writes its pid to `tmp.123`, links that to `made.lock`, unlinks `tmp.123`, flocks the descriptor and opens `reg` for writing. `archive` opens `reg` for writing and `made.lock`, and waits for that flock.
- Right: exit 0, in whichever order the pids are given, since a file is the same under any name (rule 3).
- Seen: exit 0 with `archive` first. With `intake` first, both are `UNOBSERVED`, `locking in 0`.
- Input: two programs take turns to flock an empty `reg.lock`, and a third takes fcntl on `reg`. `reg.lock` has a hard link in a backup folder, as `cp -al` makes, and is removed before the watch.
- Right: advice for fcntl on the file, as it gives without the backup, or else for the lock file by a name that exists. NOTES.md says that advice never names a deleted lock file.
- Seen: `ADVICE exclusive flock on lock file …/reg.lock (deleted)`, changing the third. No file has that name, and a new `reg.lock` would keep nobody out.

**3. A program that holds the right lock file for every write is called incompatible, if its writes are quick.**

```python
import fcntl, sys, time  # both.py [old]
lock = open("reg.lock", "a"); reg = open("reg", "r+"); old = "old" in sys.argv
for _ in range(100_000):
    fcntl.flock(lock, fcntl.LOCK_EX)
    if old: fcntl.lockf(reg, fcntl.LOCK_EX)
    until = time.time() + .0001
    while time.time() < until: pass
    if old: fcntl.lockf(reg, fcntl.LOCK_UN)
    fcntl.flock(lock, fcntl.LOCK_UN); time.sleep(.001)
```
```sh
python3 both.py & intake=$!
python3 both.py old & archive=$!
tmp/main --file reg intake=$intake archive=$archive
```
- Right: exit 0. `archive` has kept its old lock beside the new one, and holds the new one whenever it locks the register, as rule 5 and README.md ask.
- Seen: `INCOMPATIBLE …: they lock different files` in 5 of 10 runs, with advice to move `intake` to fcntl. `reg.lock` isn't listed under `archive` at all. It was 5 of 5 with a hold of 50 µs, none of 5 with 300 µs, and 1 of 10 with `-n 2000 -i 2ms`.

**4. Watching can make a program's flock fail.**
- Input: one process, the only user of `reg`, loops for 7 seconds: open `reg`, `flock(LOCK_EX | LOCK_NB)`, spin for 0.1 ms, close. Watch it with `tmp/main --file reg PID`.
- Right: it always gets the lock, as it did in all 200,000 tries while unwatched. Rule 6 says that watching does no harm, and README.md has no warning.
- Seen: it was refused with EWOULDBLOCK 2 to 5 times in each of 5 watches, and 24 to 33 times without the spin. A program that gives up when the register is busy would drop that entry.

**5. A few hundred runs of a job can take minutes to judge.**
- Input: a parent runs `python3 -S job.py START LENGTH` again and again, with START random below 1,000 and LENGTH from 1 to 499. Each run takes an exclusive `lockf` on that range of `reg` for 0.1 s. Run `tmp/main -n 1000000 -i 10ms --file reg --under PARENT`.
- Right: a report within seconds of the last run. README.md says that such runs aren't grouped, but also that the time grows with the square of their number, and is 3 seconds for 2,000.
- Seen: 1 second for 180 runs, 9 for 220, 32 for 260 and 75 for 300. With 400, I killed it after 455 seconds, with nothing printed. With a NAME on the `--under`, the same 400 took about a second at most, and gave exit 3.

**6. Waiting for a device's lock can pass for locking the register.** This needs two inode numbers to match, so it's rare, though devices and a fresh tmpfs both have small ones.
- Input: `reg` is on tmpfs with inode 3, and /dev/pts/0 has inode 3 too. `archive` flocks `reg`. `intake` has `reg` open for writing and never locks it, but is waiting for an flock on /dev/pts/0.
- Right: `UNOBSERVED intake`, and exit 3, as it gave when `reg` had inode 2. Files are matched by device and inode.
- Seen: `exclusive flock on the file` under `intake`, and exit 0.

**7. A Node program that sets its title has an empty name.**
- Input: `flock -F reg node intake.js`, which sets `process.title = "intake"` and opens `reg` for writing, beside a program that takes fcntl. Give the pids without names.
- Right: some name, which `--keep` would then take.
- Seen: `change 1 program: [27584]`. `--keep` with `intake`, `intake.js` or `node` matches no program, and an empty NAME is an error.

### Gaps for the owner to decide

I saw each of these. They follow from the stated rules, but could hurt a user.
- **Different scripts can count as one program, so the advice changes more than it says, and more than it need.** That's so for `intake.pl` and `archive.pl` if each sets `$0`, and for `intake/main.py` and `archive/main.py` if each is started in its own folder and then changes to the office's. Beside one fcntl program, the advice was `change 1 program`, with both scripts' pids. README.md calls this a guess, but gives neither case.
- **A wrapper counts as a program.** `flock reg job` gave `keep 2 programs: flock[…], sleep[…]` for one job, which outvoted an fcntl program.
- **Two correct programs with a lock file for each entry, such as `35182.lock`, are called incompatible** if they aren't seen on the same entry. The advice is for one of them to take that one entry's lock file, which wouldn't keep the other out. Byte ranges have the three-range rule for this, but lock files have nothing like it.

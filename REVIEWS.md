# Reviews

## 2027-01-08, at da3016b

I ran the built program on real processes, on ext4 and tmpfs. I tried `--keep` with readers, unobserved writers, repeats, and names with control characters or Latin-1; hard and symbolic links; a register that's cut short or replaced; forked workers; programs that keep reopening their files; SQLite; memfd, epoll, pidfd and O_TMPFILE descriptors; signals; watching lockcheck itself; 4,000 rounds of `--under` among short-lived processes; and processes with 10,000 locks, 3,000 descriptors or 300 lock files, which took under 3 seconds. I didn't try other users, namespaces, network disks or `--under 1`.

### Bugs, worst first

Bugs 1 and 3 depend on timing, so repeat the runs. They use this desk.py, in a folder where `reg`, `fees` and `log` hold data:

```python
import fcntl, os, sys, time  # desk.py SECONDS FIRST:SECOND...
steps = [step.split(":") for step in sys.argv[2:]]
for _ in range(100_000):
    for first, second in steps:
        a = os.open(first, os.O_RDWR | os.O_CREAT)
        if first.endswith(".lock"): fcntl.flock(a, fcntl.LOCK_EX)
        b = os.open(second, os.O_RDWR)
        until = time.time() + float(sys.argv[1])
        while time.time() < until: pass
        os.close(b); os.close(a)
```

**1. A writer that never holds a lock while it has the register open can get exit 0.**

```sh
python3 desk.py .002 office.lock:fees log:reg & intake=$!
python3 desk.py .002 office.lock:reg log:log & archive=$!
tmp/main -n 2000 -i 2ms --file reg intake=$intake archive=$archive
```
- Right: `UNOBSERVED intake`, and exit 3. `intake` always closes `office.lock` before it opens `reg`, so nothing protects `reg` from it. NOTES.md counts a lock file only for the files that a process had open while holding it, and rule 4 says that such a writer is never called safe. This isn't the limit on unrelated lock files, which is about one that's held while the register is open.
- Seen: exit 0 in 4 of 10 runs, and in 1 of 15 with the default options. The report has `intake[…]: writer, open in 998 of 2,000 samples, locking in 1`, and `exclusive flock on lock file …/office.lock`. Taking more samples, as README.md advises, makes it likelier.
- Correct programs suffer too. With `reg.lock:reg fees.lock:fees` for `intake` and `reg.lock:reg log:log` for `archive`, the right answer is exit 0. But 3 of 10 runs listed `fees.lock` under `reg`, with `UNCERTAIN …: they agree on one lock file, but not on another` and exit 3.

**2. A worker that has followed the advice, and flocks a descriptor of its own, is still called incompatible.**
- Input: a parent opens `reg`, and forks a worker. Each adds 1 to a number in `reg` 200 times, under an exclusive flock that it holds for 5 ms and then releases for 5 ms. The parent locks the descriptor that it opened. The worker opens `reg` again and locks that, and leaves the inherited descriptor open but unused. Run `tmp/main --file reg --keep parent parent=P worker=W`.
- Right: no incompatible pair. The kernel keeps them apart: the number ends at 400, where it ends at 200 if the worker locks the inherited descriptor. And the worker has done what the advice for that case asks, by taking the lock on a descriptor of its own and no longer taking the old one, so rule 5 applies.
- Seen: exit 1, `INCOMPATIBLE parent[…] and worker[…]: they flock one inherited descriptor, so both hold the lock at once`, and the same advice again. Two such workers are called incompatible with each other as well, and `--under` calls them uncertain. It's only exit 0 once the worker closes the unused descriptor, which nothing tells the user to do.

**3. Now and then there's no advice, though a lock file that was never deleted would do.**

```sh
python3 desk.py .0001 a.lock:reg & vendor=$!
python3 -c 'import fcntl, time; f = open("reg", "a"); fcntl.lockf(f, fcntl.LOCK_EX); time.sleep(60)' & intake=$!
tmp/main -n 20 -i 1ms --file reg --keep vendor vendor=$vendor intake=$intake
```
- Right: `ADVICE exclusive flock on lock file …/a.lock`, changing `intake`, as the other runs say. None of README.md's reasons for giving no advice applies.
- Seen: `No advice: no one lock would work without changing a --keep program.` in 2 of 652 runs, under the same lock lines as the others. It was 1 in 400 with a hold of 0.5 ms.

**4. A program that keeps an old OFD lock, as README.md allows, can hang.**
- Input: `vendor` takes fcntl on bytes 0-9 and 40-49, and `intake` takes an OFD lock on bytes 20-29. With `--keep vendor`, the advice is `exclusive fcntl on the file`. `intake` keeps its old lock, and adds `lockf` on the whole file.
- Right: a warning that the old lock has to go, or that the new one has to be an OFD lock on the same descriptor. README.md says that only an old flock has to go.
- Seen: neither the report nor README.md gives one, and that `lockf` waits for the program's own lock until it's killed.

### Gaps for the owner to decide

I saw each of these. They follow from the stated rules or limits, but could hurt a user.

Exit 0, with no warning:
- **The register is replaced during the watch.** Two programs agreed on the old file, and then used flock and fcntl on the new one. README.md only gives this limit for `--under`, but it's so for pids too.
- **Programs save by renaming a new file over the register.** Two did so under different lock files, on tmpfs. Both were listed as readers of the first file, which they had both read. README.md doesn't mention saving this way.
- **A child writes through an inherited descriptor and never locks, while its unwatched parent sometimes flocks that descriptor.** The child is credited with the parent's lock.
- **Two writers never lock the register, but sometimes hold an unrelated `mail.lock`.** It was held in 10 of 200 samples. The nine-in-ten rule doesn't cover a file with such a name.
- Three that README.md lists: an inherited OFD lock, a writer through a mapping, and a job that puts itself in the background.

Advice that would do harm:
- **It can name a lock that the kept program never releases.** `vendor` holds `vendor.lock` for life, and takes `reg.lock` for each write. `--keep vendor` advised `vendor.lock`, even with `--lock-file reg.lock`. A program that followed that would wait for as long as `vendor` runs.
- **Two correct SQLite programs in WAL mode are called incompatible.** One is advised to take an exclusive lock on bytes that the other holds shared for as long as it's connected. `--lock-file db-shm` gives exit 0, but nothing suggests it.

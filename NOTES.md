# Notes

## Rules that must always hold
1. Two byte ranges conflict only if they share at least one byte and one lock is exclusive.
2. I'm never told that two programs exclude each other when their locks are of different kinds, or on different bytes or different files.
3. A file is the same file under any name, and two files are never confused because of a name.
4. A writer that was never seen locking is called unobserved, with the number of samples taken. It's never called safe or incompatible.
5. If I follow the advice, no incompatible pair is left, and no other convention would have had me change fewer programs.
6. Watching does no harm: the tool never writes to a file, takes a lock or signals a process.

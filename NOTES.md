# Notes

## Open questions about the spec
None.

## Rules that must always hold
1. A read starts only when disk space for the whole file is reserved.
2. An overdue cartridge gets the next compatible free drive, oldest first.
3. A clean drain leaves every drive empty and every unread request on record.
4. My request is never lost, even in a crash: it's waiting, my whole file has landed, or a report
   says why not.
5. A failed read is tried on another drive before it's reported.
6. The arm makes one move at a time, and a cartridge is never sent to two drives.
7. A drive reads in position order, and picks up new requests that lie ahead of it.
8. Nobody's private folder under files/ stops other people's reads.
9. Starting the worker with other drives or less space never ends a request that was on record.
10. A held request never delays another.
11. A drive that's down gets no load or read until someone puts it up, even after a crash.
12. Taking a drive down never ends a request, or uses up its retry.
13. A cancelled request never comes back unless someone asks again, even after a crash.
14. Cancelling leaves the requests for other files as they were.
15. A drive's failures from before its repair never hold or end a request. A failure dates from
    when the worker hears that the job has ended, which is late if the worker was suspended.

## Other rules that a user would notice
These are the ones that neither SPEC.md nor README.md gives.

### Requests
- A label is 1 to 32 capitals and digits, and a drive's name has letters, digits and underscores.
  `cancel` takes a name only as `ask` prints it, so AL8.012 isn't one.
- Asking again for a file that's waiting, even a held one, keeps its place in line. A different size
  is refused.
- What has a request's name in files/, even if it's put there while the request waits, is never
  replaced, and is judged before any reason to hold the request. A file of the right size ends it
  with no read. Another size, a folder or a link is reported.
- A record that can't be read is logged and left in waiting/, and `--until-done` then exits with 1.
  Asking for its file is refused until it's cancelled or removed. If it was there at the start, it
  still counts as from before the start once it can be read.

### Choosing jobs
- An overdue cartridge doesn't interrupt a pass, even one that's waiting for disk space.
- An idle drive keeps its cartridge until another needs the drive, it goes down, or a drain begins.
  Its next pass has to reach that cartridge's oldest request, so if that lies behind, newer ones
  that lie ahead wait for the rewind too.
- A drive isn't compatible with a cartridge whose oldest request has failed on it, unless all the
  drives that could retry that request are resting or down.
- A drive whose next file doesn't fit keeps its tape and waits. Other drives' files that fit go
  ahead until that request is overdue, and then newer ones wait behind it.
- The worker looks for `cancel`, `down`, `up` and `emptied` every second, even in a drain, and
  before it starts any job. New requests and freed space are noticed within about a second.
- A load or read that's held up after it was chosen is logged as `called off` if its request has
  been cancelled or its drive taken down meanwhile, and counts against nobody. A pass goes on past
  such a read. A load is called off for a cancellation only if its cartridge has no record left.

### Disk space
- In `--space`, K, M, G and T are powers of 1,000, and Ki, Mi, Gi and Ti of 1,024.
- A private or too deep folder under files/ doesn't change the exit code, and counts again once the
  worker can look into it. It's logged once, and again only if it was open or gone in between.
  files/a is 1 deep.

### Failures
- A read fails if it gives too many or too few bytes, runs past `--read-timeout`, or is of a file
  that's over the file system's limit for one file.
- A failed load counts against that drive for all of the cartridge's requests but the held ones, and
  not as a read. If a first failed read would end a request, its earlier failed loads are forgotten,
  and those drives retry. A failed load after that read counts as the retry, so if the only other
  drive loads nothing, files are reported after one read.
- Only this run's drives count as ones that could retry a request. So if just one of them reads that
  kind of cartridge, its first failure is reported.
- A job that fails during a drain isn't held against any request.
- If the disk itself has no room for a file, or for the note of a load in drives/, or the library's
  program can't be started, it's as if that program had exited with 75.
- A drive that's unavailable or won't unload rests for a minute, and twice as long each time after
  that, up to 30 minutes, until it reads a file. `--until-done` waits for it. `up` doesn't shorten
  its next rest.
- One good job earns a drive one strike at most, however often it failed at that job, and so does
  one failed job. A file that's asked for again with another size counts as another file.

### Held requests
- A request is logged each time that it's held, or that the reason changes. This run's options come
  first as a reason, then an absent drive, and then down drives.
- A request isn't held while a down drive is still reading it or loading its cartridge. What's held
  when a drain begins stays held in that run, or until it's cancelled.
- One that's held at the start only for a drive's failures is served in the same run once that drive
  is repaired. One that no run can serve stays held until it's cancelled.

### Cancellations
- A read whose request is cancelled counts for or against its drive as usual, but not for or against
  a new request for that file. That request is like any other new one. It's reported at once if this
  run can't serve it, and a load that's under way and then fails counts against it.
- A `cancel` that's killed or fails can leave `it was cancelled` beside a request that's still
  waiting, and is served as usual. One that isn't allowed to take the record puts the earlier report
  back, unless other cancellations are under way.

### Repairs
- Reports leave out the failures that a repair has wiped out. A record from an older version doesn't
  say when a failure came, so that failure counts only if its drive has never been put up. Removing
  drives.json wipes out all the other failures.
- `emptied` takes effect even if the drive has been put up by the time that its job ends. Until then
  `drives` still shows the cartridge.
- Until a worker that writes drives.json has started in a folder, no drive is known there. `down`
  and `up` refuse them all, and `drives` lists only those with a cartridge on record, as absent.

### Starting and stopping
- Only one worker can use a folder at a time.
- Every start unloads all the drives first, but for down ones with no cartridge on record, and reads
  again any file that hadn't landed. If a drive won't unload, the others go on. A cartridge that the
  worker left in it waits until it unloads or is `emptied`. Another drive may be sent for one that
  someone else put there, and that counts as a failed load.
- The worker drains and exits with 1 if it can't list waiting/ or files/ itself, count the files,
  save a result, or read or save drives.json. If that file fails at the start, it runs no job.

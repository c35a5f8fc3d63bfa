# Notes

## Open questions about the spec
None.

## Rules that must always hold
1. A read starts only when disk space for the whole file is reserved.
2. An overdue cartridge gets the next compatible free drive, oldest first.
3. A clean drain leaves every drive empty and every unread request on record.
4. My request is never lost, even in a crash: it's waiting, my whole file has landed, or a report
   says why not.
5. A failed read is tried on another drive before it's reported.
6. The arm makes one move at a time, and a cartridge is never sent to two drives.
7. A drive reads in position order, and picks up new requests that lie ahead of it.
8. Nobody's private folder under files/ stops other people's reads.
9. Starting the worker with other drives or less space never ends a request that was on record.
10. A held request never delays another.
11. A drive that's down gets no load or read until someone puts it up, even after a crash.
12. Taking a drive down never ends a request, or uses up its retry.
13. A cancelled request never comes back unless someone asks again, even after a crash.
14. Cancelling leaves the requests for other files as they were.
15. A drive's failures from before its repair never hold or end a request. A failure dates from
    when the worker hears that the job has ended, which is late if the worker was suspended.

## Other rules that a user would notice
- The hardware is reached through a program that the operator names, run once for each load, read
  and unload.
- A request gives the cartridge, the position and the size. Two requests for one position are one
  request, and share one file.
- The worker never deletes a file that has landed. Reads wait until someone moves or removes files.
- A cartridge is overdue when its oldest request has waited for `--overdue`.
- A drive that has a cartridge is free once its pass has ended, with nothing ahead of its head. An
  overdue cartridge doesn't interrupt a pass, even one that's waiting for disk space.
- A label is 1 to 32 capitals and digits. A drive's name has letters, digits and underscores.
- In `--space`, K, M, G and T are powers of 1,000, and Ki, Mi, Gi and Ti of 1,024.
- Asking again for a file that's waiting keeps its place in line. A different size is refused.
- Asking for a file that has landed needs no read, unless it has been moved. A different size is
  reported, and so is a folder or a link that has the file's name. The same goes for what's put
  there while the request waits, which is never replaced.
- A reported file can be asked for again. The old report stays until the new request lands or is
  reported.
- A request that no drive can read, or that's larger than `--space`, is held if it was on record at
  the start, even in a record that couldn't be read until later. Otherwise it's reported at once.
  What already has its name in files/ is judged first. One that's held only for a drive's failures
  is served in the same run once that drive is repaired.
- Any other request, old or new, is held while its cartridge is on record in an absent drive, or
  else while only down drives could take it. It's served in the same run once that's over, at its
  old place in line. It's logged each time that it's held, or that the reason changes.
- A request isn't held while a down drive is still reading it or loading its cartridge, since that
  job counts as usual. What's held when a drain begins stays held in that run, or until cancelled.
- A held request counts as waiting when it's asked for again or cancelled. A failed load of its
  cartridge isn't held against it. One that no run can serve stays held until it's cancelled.
- A read fails if it gives too many or too few bytes, runs past `--read-timeout`, or is of a file
  that's over the file system's limit for one file.
- A request is reported after two failed reads, or once every compatible drive has failed at it. If
  a first failed read would end it, its earlier failed loads are forgotten, and those drives retry.
- If just one of this run's drives reads that kind of cartridge, the first failure is reported. A
  down drive counts as one that could serve or retry a request.
- A failed load counts against that drive for all of the cartridge's requests, but not as a read.
- A failed load after a failed read counts as its retry, and one that came before doesn't. So if the
  only other drive loads nothing, files are reported after one read.
- A job that fails during a drain isn't held against any request.
- A drive isn't compatible with a cartridge whose oldest request has failed on it, unless all the
  drives that could retry that request are resting or down.
- A drive whose next file doesn't fit keeps its tape and waits. Other drives' files that fit go
  ahead until that request is overdue, and then newer ones wait behind it.
- A file that fits `--space` but not the real disk is put off for as long as that lasts, and isn't
  reported.
- If the disk itself has no room for a file, or for the note of a load in drives/, or the library's
  program can't be started, it's as if that program had exited with 75.
- A drive that's unavailable or won't unload rests for a minute, and twice as long each time after
  that, up to 30 minutes, until it reads a file. `--until-done` waits for it. `up` on a down drive
  ends its rest, but doesn't shorten the next one.
- An idle drive keeps its cartridge until another needs the drive, it goes down, or a drain begins.
- An idle drive's next pass has to reach its cartridge's oldest request. If that lies behind, newer
  ones that lie ahead wait for the rewind too.
- Every start unloads all the drives first, but for down ones with no cartridge on record, and reads
  again any file that hadn't landed.
- If a drive won't unload at the start, the others go on. A cartridge that the worker left in it
  waits until it unloads or is `emptied`. One that someone else put there is unknown, so another
  drive may be sent for it, and that counts as a failed load.
- A drive stays down across restarts, even ones that leave it out. Its running job counts as usual,
  its pass ends there, and it's unloaded. With no cartridge on record it gets no job at all, and
  counts as empty.
- A drive that's put up again is unloaded before it's used, even if it was down for only a moment.
  `up` on a drive that's up changes nothing.
- Once a down drive is put up, the loads and reads that it failed before then count against no
  waiting request, and later reports leave them out.
- A record from an older version doesn't say when a failure came, so that failure counts only if its
  drive has never been put up. Removing drives.json wipes out all the other failures.
- `emptied` takes effect once the drive has no job running, even if it has been put up by then.
  Until then `drives` still shows the cartridge.
- The worker looks for `down`, `up` and `emptied` every second, even in a drain, and before it
  starts any job. A scan of huge folders, a long list of cancellations, or saving a failed load in
  many records can delay that, and delays the next job too.
- Until a worker of this version has started in a folder, no drive is known there. `down` and `up`
  refuse them all, and `drives` lists only those with a cartridge on record, as absent.
- If the record of which drives are down can't be read or saved, the worker doesn't start, or drains
  and exits with 1.
- A drive earns a strike when another reads a file that it failed to read in this run, or loads a
  cartridge that it failed to load. Exit code 75 is no failure. A good read, or coming back up,
  wipes out its strikes, and its earlier failures then earn no more. At `--down-after` strikes it
  goes down.
- A file that two drives failed to read counts against neither, unless it's asked for again and
  then read.
- One good job earns a drive one strike at most, however often it failed at that job, and so does
  one failed job. A file that's asked for again with another size counts as another file.
- New requests and freed space are noticed within about a second, or later if the folders are huge.
- A record that can't be read is logged and left in waiting/, and `--until-done` then exits with 1.
  Asking for its file is refused until it's cancelled or removed.
- `cancel` takes a name only as `ask` prints it, so AL8.012 isn't one. It leaves a file that has
  landed where it is.
- A `cancel` that's killed or fails can leave `it was cancelled` beside a request that's still
  waiting, and is served as usual. One that isn't allowed to take the record puts the earlier report
  back, unless other cancellations are under way.
- The worker looks for cancellations every second, even in a drain, and before it starts any job.
- No load or read begins more than about a second after its request was cancelled or its drive taken
  down. One that was chosen before, and then held up, is logged as `called off`, and counts against
  nobody. A load is called off for a cancellation only if its cartridge has no record left.
- A read whose request is cancelled runs to its end, and its file is thrown away. It counts for or
  against its drive as usual, but not for or against a new request for that file.
- A file that's asked for again after a cancellation is like any other new request. It's reported at
  once if this run can't serve it, and a load that's under way and then fails counts against it.
- A folder below files/ that the worker isn't allowed to look into counts as empty until it's
  allowed in again, and doesn't change the exit code. It's logged once, and again only if it was
  open or gone in between. A folder that's more than 100 deep is treated the same, where files/a is
  1 deep.
- If the worker can't list waiting/ or files/ itself, can't count the files for any other reason, or
  can't save a result, it drains and exits with 1.
- Only one worker can use a folder at a time.

# Notes

## Open questions about the spec
- **Does rule 9 cover a tape that's still in a drive that the start leaves out?** After a crash or a
  jam, such a start sends another drive for the tape. Those loads fail and count as usual, so its
  requests can be reported. They could be held, but then an operator who takes the tape out of a
  dead drive by hand would also have to remove that drive's note from drives/.

## Rules that must always hold
1. A read starts only when disk space for the whole file is reserved.
2. An overdue cartridge gets the next compatible free drive, oldest first.
3. A clean drain leaves every drive empty and every unread request on record.
4. My request is never lost, even in a crash: it's waiting, my whole file has landed, or there's a
   report of why it hasn't.
5. A failed read is tried on another drive before it's reported.
6. The arm makes one move at a time, and a cartridge is never sent to two drives.
7. A drive reads in position order, and picks up new requests that lie ahead of it.
8. Nobody's private folder under files/ stops other people's reads.
9. Starting the worker with other drives or less space never ends a request that was on record.
10. A held request never delays another.

## Other rules that a user would notice
- The hardware is reached through a program that the operator names, run once for each load, read
  and unload.
- A request gives the cartridge, the position and the size. Two requests for one position are one
  request, and share one file.
- The worker never deletes a file that has landed. Reads wait until someone moves or removes files.
- A cartridge is overdue when its oldest request has waited for `--overdue`.
- A drive that has a cartridge is free once its pass has ended, with nothing ahead of its head. An
  overdue cartridge doesn't interrupt a pass, even one that's waiting for disk space.
- A label is 1 to 32 capitals and digits. A drive's name has letters, digits and underscores.
- In `--space`, K, M, G and T are powers of 1,000, and Ki, Mi, Gi and Ti of 1,024.
- Asking again for a file that's waiting keeps its place in line. A different size is refused.
- Asking for a file that has landed needs no read, unless it has been moved. A different size is
  reported, and so is a folder or a link that has the file's name. The same goes for what's put
  there while the request waits, which is never replaced.
- A reported file can be asked for again. The old report stays until the new request ends.
- A request that no drive can read, or that's larger than `--space`, is held if it was on record at
  the start, even in a record that couldn't be read until later. Otherwise it's reported at once.
  What already has its name in files/ is judged first.
- A held request counts as waiting when it's asked for again or withdrawn. A failed load of its
  cartridge isn't held against it. One that no run can serve stays held until it's withdrawn.
- A read fails if it gives too many or too few bytes, runs past `--read-timeout`, or is of a file
  that's over the file system's limit for one file.
- A request is reported after two failed reads, or once every compatible drive has failed at it. If
  a first failed read would end it, its earlier failed loads are forgotten, and those drives retry.
- If just one of this run's drives reads that kind of cartridge, the first failure is reported.
- A failed load counts against that drive for all of the cartridge's requests, but not as a read.
- A failed load after a failed read counts as its retry, and one that came before doesn't. So if the
  only other drive loads nothing, files are reported after one read.
- A job that fails during a drain isn't held against any request.
- A drive isn't compatible with a cartridge whose oldest request has failed on it, unless all the
  drives that could retry that request are resting.
- A drive whose next file doesn't fit keeps its tape and waits. Other drives' files that fit go
  ahead until that request is overdue, and then newer ones wait behind it.
- A file that fits `--space` but not the real disk is put off for as long as that lasts, and isn't
  reported.
- If the disk itself has no room for a file, or for the note of a load in drives/, or the library's
  program can't be started, it's as if that program had exited with 75.
- A drive that's unavailable or won't unload rests for a minute, and twice as long each time after
  that, up to 30 minutes, until it reads a file. `--until-done` waits for it.
- An idle drive keeps its cartridge until another needs the drive, or until a drain.
- An idle drive's next pass has to reach its cartridge's oldest request. If that lies behind, newer
  ones that lie ahead wait for the rewind too.
- Every start unloads all the drives first, and reads again any file that hadn't landed.
- If a drive won't unload at the start, the others go on. A cartridge that the worker left in it
  waits until it unloads, or until the worker is started without that drive. One that someone else
  put there is unknown, so another drive may be sent for it, and that counts as a failed load.
- New requests and freed space are noticed within about a second, or later if the folders are huge.
- A record that can't be read is logged and left in waiting/, and `--until-done` then exits with 1.
  Asking for its file is refused until it's removed.
- To withdraw a request, stop the worker and remove its record.
- A folder below files/ that the worker isn't allowed to look into counts as empty until it's
  allowed in again, and doesn't change the exit code. It's logged once, and again only if it was
  open or gone in between.
- If the worker can't list waiting/ or files/ itself, can't count the files for any other reason, or
  can't save a result, it drains and exits with 1.
- Only one worker can use a folder at a time.

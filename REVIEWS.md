# Reviews

## 2027-01-07, at bef3da1

**No bug found.**

### What I tried
- Six runs of 70 s in which four people asked, cancelled and corrected sizes at once, while jobs
  failed, drives went down and up, and the worker was drained or killed. They made about 4,600
  cancellations. No request was lost, came back or kept an old size, every file had the right bytes,
  no tape was in two drives, and every drain was clean.
- Cancelling 100,000 requests under a busy worker, from one process and from four, and 200,000 while
  it saved a failed load. No read began more than 0.3 s after its name was printed.
- Odd lines (CR LF, a byte-order mark, bytes that aren't UTF-8, the largest position and size), `ask
  | cancel`, a missing folder, a folder reached by a link, a library's program that writes 20 MB of
  errors, a kill during a read, and moving 20,000 landed files while the space was full.
- Not tried: power cuts, a full disk, a folder shared between machines, and anything that depends on
  permissions, such as private folders or a `cancel` by another user than the worker's.

### For the owner to decide
These follow NOTES.md or README.md, or aren't covered there, but could hurt someone.

1. **One person's `cancel` ends another's request, and nothing tells them.** Alice asks for `AL8 1
   14`. Bob's list has the same line, and he takes his list back as README.md says, by giving
   `cancel` what `ask` printed. Alice's request is gone too, with no file and no report. Two
   requests for one position are one request, and README.md's section on cancelling doesn't warn of
   that.
2. **Correcting a size under `--until-done` can leave it unread, with exit code 0.** I cancelled the
   only request during its load, and asked again 2 s later. The drain had begun, so the worker
   exited with 0 and the corrected request stayed in waiting/.
3. **A file that two drives failed to read does count against them if it's asked for again.** Three
   files failed on both d1 and d2, through no fault of theirs, and were reported. I mended the tape
   and asked again in the same run. d2 read them, and the worker logged `d1 is down: 3 strikes`. The
   question that you answered with "as now" gave this exception, but README.md and NOTES.md now say
   "counts against neither" without it.
4. **A corrected request can be reported for a load that began before it was made.** With one drive,
   I cancelled and asked again during a load, which then failed. The new request was reported with
   no try of its own. The ticket says that it has "no failures".
5. **A sound file can be reported after one read.** If d1 fails the read and d2 fails to load the
   cartridge, the load counts as the retry.
6. **A file that's waiting for space can hold up an overdue one that fits.** With one drive,
   `--space 100` and 10 bytes landed, a file of 95 bytes kept the drive, and an overdue file of 1
   byte on another cartridge wasn't read.
7. **files/ can't be a link to a place outside the folder.** `ask` and `work` then refuse to run,
   with a message about package.stet. README.md doesn't give that limit.

## 2027-01-07, at 683e52e

**Two bugs found.** Neither loses data, and both need unusual input.

### Bugs
1. **A deep chain of empty folders under files/ stalls the worker for minutes.**
   - Input: a sorting script that forgets `cd ..`, run in files/:
     `for i in $(seq -w 1000); do mkdir run_00$i; cd run_00$i; done`. I then started a worker with
     one request, and asked for another file as soon as the first had landed.
   - Right: both land within a few seconds. NOTES.md allows a delay only for huge folders, and these
     are 1,000 empty ones, which `du` counts in 0.013 s. With 300,000 files in 30,000 folders side
     by side, the same two waits were 1.4 s and 14 s.
   - Seen: the first file landed after 21 s, and the second **214 s** after it was asked for. With
     3,000 nested folders named `d`, the worker started no job for 110 s, and a SIGTERM at 5 s
     waited until then. The log gives no reason. Anyone who can write in files/ can cause this.
2. **While a long list is being cancelled, a read can start seconds after its request was cancelled
   or its drive was taken down.**
   - Input: drives t=L7 and u=L6 are idle, with CL7 and DL6 inside. Drive a=L8 fails to load AL8,
     which has 40,000 requests. While the worker saves that, ask for CL7.1 and DL6.1, and cancel
     100,000 held requests, from four processes. At the first `is cancelled` in the log, cancel
     100,000 more in the same way. When the log names one of those, cancel CL7.1 and take u down.
     The records have to be synced to disk, as `ask` leaves them, or it's over too soon.
   - Right: neither file is read. The ticket says that the worker "acts within about a second. From
     then on it starts no job for that request". NOTES.md says that it looks for `cancel` and `down`
     every second and before any job. It excuses a late `down` while a failed load is being saved,
     but that had ended 11 s earlier.
   - Seen: `t: read CL7.1` and `u: read DL6.1` both began **7.4 s** after the commands had printed
     `CL7.1` and `u is down`. CL7.1 was thrown away, and DL6.1 landed. With 30,000 on AL8, it was
     3.6 s for lists of 50,000, and 1.2 s for lists of 100,000 from one process each.

### What else I tried
- A failed sync, write, reservation, rename or removal, or a kill, at each of up to 12 such calls in
  turn (by `strace`), and then a restart. Every file landed whole or was rightly reported.
- Permissions, as root without its overrides, on files given to another owner: six modes of a
  private folder, a private record, and a sticky waiting/.
- A kill during a load, a terminal that closes or is paused, repeated Ctrl-C, SIGTERM to every
  process at once, a log that's closed or full, and removing drives.json during a run.
- A library's program that leaves a daemon, reads its input or writes binary errors. Odd names and
  pipes in files/ and waiting/, odd paths for FOLDER and FILE, and odd numbers.
- 300,000 requests with idle drives waiting for the arm. A read cost 24 ms with 300 cartridges and
  16 drives, 67 ms with 10,000 and 16, and 0.55 s with 30,000 and 48.
- Moving a file between two folders for 30 s while the space was full. No read got through.
- Not tried: power cuts, a disk that really fills, a real second user, and a folder shared between
  machines.

### For the owner to decide
These are in addition to the seven above.

8. **One mistyped size can stop other cartridges too.** With one drive, `--overdue 1s`, and
   `--space 1T` on a smaller disk, I asked for 900 GB and then for 1 byte on each of two other
   cartridges. After each rest the drive went back to the large file, and neither small one was read
   in 200 s. With three drives they took about one and three minutes. README.md warns against such a
   `--space`, but names only the rest of that tape as held up, and not `cancel` as the way out.
9. **A physicist with `umask 077` is never served, and isn't told.** `ask` prints the name and exits
   with 0, but only its owner can read the record. A worker under another user logs that it's
   skipping it, and makes no report. Anyone else who asks for that file is refused.
10. **One wrong start can end the whole backlog.** I ran demo/library.sh without `TAPES`, so every
    load failed. All 200 requests on 10 cartridges were reported in a second, no drive went down,
    and the exit code was 0. Reports have no sizes, so the requests can't be made again from them.
11. **A repaired drive never gets a request that it once failed at.** With d2 down, d1 failed to
    load a cartridge. After `down`, a repair and `up`, d1 read a newer file from that cartridge, but
    the first request stayed held, also after a restart without d2. README.md says that `up` "wipes
    out its strikes and its failures", which is true only of counting strikes.
12. **A record that `cancel` isn't allowed to take stops the rest of its list.** In a sticky
    waiting/, the second of three names was another user's. `cancel` said `access is denied`, with
    no line number, and exited with 1. The third was still waiting.
13. **A private folder lifts the limit on space.** I moved each file into one as it landed, and got
    500 bytes under `--space 100`. README.md says that this can happen.
14. **A suspended worker blames a read that ended in time.** The read took 0.3 s, but the worker was
    stopped for longer than `--read-timeout`. With one drive, the file was reported as `it took too
    long`. Loads weren't affected.
15. **The library's program can't be kept inside FOLDER,** so `recall work . --library ./lib` runs
    no job. The log says why, and the worker keeps resting its drives. README.md doesn't give that
    limit.

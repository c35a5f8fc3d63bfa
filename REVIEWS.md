# Reviews

## 2027-01-07, at bef3da1

**No bug found.**

### What I tried
- Six runs of 70 s in which four people asked, cancelled and corrected sizes at once, while jobs
  failed, drives went down and up, and the worker was drained or killed. They made about 4,600
  cancellations. No request was lost, came back or kept an old size, every file had the right bytes,
  no tape was in two drives, and every drain was clean.
- Cancelling 100,000 requests under a busy worker, from one process and from four, and 200,000 while
  it saved a failed load. No read began more than 0.3 s after its name was printed.
- Odd lines (CR LF, a byte-order mark, bytes that aren't UTF-8, the largest position and size), `ask
  | cancel`, a missing folder, a folder reached by a link, a library's program that writes 20 MB of
  errors, a kill during a read, and moving 20,000 landed files while the space was full.
- Not tried: power cuts, a full disk, a folder shared between machines, and anything that depends on
  permissions, such as private folders or a `cancel` by another user than the worker's.

### For the owner to decide
These follow NOTES.md or README.md, or aren't covered there, but could hurt someone.

1. **One person's `cancel` ends another's request, and nothing tells them.** Alice asks for `AL8 1
   14`. Bob's list has the same line, and he takes his list back as README.md says, by giving
   `cancel` what `ask` printed. Alice's request is gone too, with no file and no report. Two
   requests for one position are one request, and README.md's section on cancelling doesn't warn of
   that.
2. **Correcting a size under `--until-done` can leave it unread, with exit code 0.** I cancelled the
   only request during its load, and asked again 2 s later. The drain had begun, so the worker
   exited with 0 and the corrected request stayed in waiting/.
3. **A file that two drives failed to read does count against them if it's asked for again.** Three
   files failed on both d1 and d2, through no fault of theirs, and were reported. I mended the tape
   and asked again in the same run. d2 read them, and the worker logged `d1 is down: 3 strikes`. The
   question that you answered with "as now" gave this exception, but README.md and NOTES.md now say
   "counts against neither" without it.
4. **A corrected request can be reported for a load that began before it was made.** With one drive,
   I cancelled and asked again during a load, which then failed. The new request was reported with
   no try of its own. The ticket says that it has "no failures".
5. **A sound file can be reported after one read.** If d1 fails the read and d2 fails to load the
   cartridge, the load counts as the retry.
6. **A file that's waiting for space can hold up an overdue one that fits.** With one drive,
   `--space 100` and 10 bytes landed, a file of 95 bytes kept the drive, and an overdue file of 1
   byte on another cartridge wasn't read.
7. **files/ can't be a link to a place outside the folder.** `ask` and `work` then refuse to run,
   with a message about package.stet. README.md doesn't give that limit.

# Notes

## Open questions about the spec
- **How is the hardware reached?** The spec doesn't say. The worker runs a program that the
  operator names, once for each load, read and unload.
- **How does a request name a file?** The spec has no catalog, so a request gives the cartridge,
  the position and the size. Two requests for one position are one request, and share one file.
- **Who frees disk space?** The spec doesn't say, so the worker never deletes a file that has
  landed. Reads wait until someone moves files away or removes them.
- **When is a cartridge overdue?** When its oldest request has waited for a time that the operator
  sets.
- **Is a drive that has a cartridge in it free?** It's taken to be free once nothing lies ahead of
  its head. An overdue cartridge doesn't interrupt a pass.
- **What if there's no other drive to try a failed read on?** If just one drive reads that kind of
  cartridge, the first failure is reported.

## Rules that must always hold
1. A read starts only when disk space for the whole file is reserved.
2. An overdue cartridge gets the next compatible free drive, oldest first.
3. A clean drain leaves every drive empty and every unread request on record.
4. My request is never lost, even in a crash: it's waiting, my whole file has landed, or there's a
   report of why it hasn't.
5. A failed read is tried on another drive before it's reported.
6. The arm makes one move at a time, and a cartridge is never sent to two drives.
7. A drive reads in position order, and picks up new requests that lie ahead of it.

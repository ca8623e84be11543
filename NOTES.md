# Notes

## Open questions
- **Will two clerks ever send changes at the same time, over different links?** A request has to name the list's present revision, so a clerk whose round trip is longer than the gaps between another's changes waits, silently, until the other stops. Ending that would take a change to the protocol.

## What must always hold
1. A complete edition gives the right answer for every pass that had been issued when it was built.
2. With its exceptions, it gives the right answer for every pass at the revision that the dock is told it has.
3. A dock is never told to activate mixed or incomplete layers.
4. A download that won't fit the dock's stated memory is never started.
5. A change that the office was told is saved is never lost, and a late or repeated datagram never undoes it.
6. Only the office can change a pass or set a time for it to change, and nobody can use the server to flood someone else.
7. A dock is never offered, or told to activate, a lower revision than it has said it holds in that update.
8. Raising the revision changes no pass's answer.
9. Someone with no key can't use recorded requests, however many, to flood anyone, hold up a dock or undo a restore.
10. Wherever an update stops, each section that a dock answers from is right for all of its passes at that section's revision.
11. A dock never needs more memory than it stated, even in the middle of an update.
12. A dock with the memory advised for sections is never stuck for lack of room.
13. A suspension never ends before its time, unless the office ends it.
14. Clients, docks' files and data folders from before there were suspensions go on working.
15. A pass that's blocked with no end stays blocked until the office sends `valid` for it.
16. No run of changes to issued passes leaves the server unable to bring docks up to date.

## Other rules
- A dock's *stated memory* is what it has free beside the list that it's using, since it has to go on answering until it switches. A dock that can hold one cascade but not two is told how much it lacks. Whether to drop its list and start empty is left to the dock.
- Nothing is promised of a pass that was never issued, and a cascade answers either way. A dock has to know by other means, such as the card's signature, that a pass is genuine.
- Every datagram is signed with its sender's key. Nothing is encrypted, and one dock's key can't be revoked without changing the secret. A stolen key can read the list, but can't change it or fool another dock.
- A *flood* is getting the server to send someone more bytes than it would have cost to send them directly. A recorded request with a forged source still draws one reply that's no longer than itself. Only a block is longer, and someone who has a key can fetch any number to an address at which they can read a ticket.
- A pass can be blocked and unblocked, but never removed.
- The list takes 10 million passes. New ones are refused sooner if the server would be left without the memory to build an edition. Issued ones can still be blocked and unblocked then.
- An empty list has no edition, even if its revision is raised, so docks are told to try later and keep what they have.
- Exceptions are *long* once there are more than 64, and they take more than a quarter as much memory as their cascade.
- Every five seconds, a new edition is built if the newest one's exceptions are long, or it's over 125,000 changes behind.
- While the newest edition's exceptions are long, a dock is told to try later, so that they don't take its room for the next edition. It isn't if it has room for that cascade and those exceptions twice over, or no room for the cascade anyway.
- A dock that has room for either gets more exceptions, unless there's a newer edition and its exceptions would be long, or would leave no room for that edition. Otherwise it gets whichever fits.
- A dock that's ahead of the server is told so even if there's no edition, or its digest is wrong. The server logs the dock and both revisions, at most once a minute in all.
- A dock that's up to date is left alone, even if there's a newer edition.
- The newest 16 editions are kept, if memory allows. One that's over 250,000 changes behind gets no more exceptions, and is given up when the next is built. If that's so of the newest, docks are told to try later.
- The server keeps the changes since its oldest edition. Once there's more than one for each 1,024 bytes of its memory limit, which is about 49,000 with 48 MB, it gives up all but the newest editions at once, and builds new ones if that's not enough. Docks with older ones then fetch a fresh cascade.
- Unless the server has plenty of memory to spare, the office's changes wait for that, and get TRY_LATER after half a second. If there's no room to build on another thread, every request waits for the build.
- The revisions that a raise skips count as changes in those limits. So after a large one, docks wait for the next edition and fetch its cascade.
- The cache takes at most a sixteenth of the server's memory limit, and at most 128 MB.
- The server works out at most 60 lists of exceptions and 600 patches a minute for one dock, not counting those that it has cached. One for a section counts as a 32nd. Beyond that, the dock is told to try later.
- The server acts on a request at most once, and on none from before it started. A copy never draws a block.
- There's no limit on the number of docks. The server keeps about 55 bytes for each that it has heard from since it started, since forgetting one could let busy docks crowd out a slow one. Only a dock's key can add it. A full server with 64 MB coped with 400,000 docks, but with 700,000 it could save no changes.
- PASS_SECRET has to be at least 32 bytes long.
- When its ticket ends, the sample dock checks in again by itself, and keeps its blocks if the edition is the same. It starts afresh after one download that doesn't match, and gives up after a second.
- The sample office reads all of its input first. If a line isn't blank, `PASS valid`, `PASS blocked` or `PASS blocked until TIME`, with its numbers in plain digits, it names the first such line, sends nothing and exits with 1.
- If a file, a folder, a setting or an address won't do, the sample client says so in one line and exits with 1.
- An update of a file that's already being updated changes nothing, says so and exits with 1. It finds that out by a lock on FILE.lock, an empty file that stays beside the list. A client from before there were locks doesn't take it.
- The sample dock doesn't answer from a file that's damaged, and its next update fetches the whole list.

### Suspensions
- A suspension blocks its pass at once, and issues it if it's new. The pass becomes valid within ten seconds of the server's clock reaching its time, or of when the server begins to listen if that's later. That's promised for up to half a million that fall due together.
- A suspension of a pass that's blocked with no end is accepted and changes nothing, even on a server that has no memory for suspensions.
- A time that has already passed is accepted. The pass is still blocked first, so a dock may see that.
- Any later line for a suspended pass replaces the suspension. After `valid` or a plain `blocked`, nothing happens at its time.
- Each pass that becomes valid raises the revision by one. A line that only sets, moves or removes a blocked pass's time adds nothing to it, though a request still adds at least one.
- A server that has no memory for new passes still takes suspensions until a tenth of its passes are suspended. It refuses more, since they'd leave it unable to build an edition. Those that it has can still be moved or ended.
- After the server has ended any, it ends no more for six seconds, so that an office on a slow link can get a request in.
- A suspension that has ended stays so, even if the clock is then set back.

### Sections
The rules above hold for each section as they do for the whole list, apart from these.
- The *memory advised* is 20 times the largest cascade of any section that the dock holds or may be offered, plus 4,000 bytes.
- Each section has its own editions, so changes in one don't make docks fetch the others again. The whole list's are built no sooner for them, and all that are due are built together.
- A section's exceptions are *long* once they take more than 224 bytes plus a sixth of its cascade. It gets a new edition when they're halfway there, so docks seldom have to wait.
- While the newest edition's exceptions are long, a dock needn't wait if it has 17 times that cascade and those exceptions free.
- An update's *goal* is the list's revision when it began. An edition that was built at the goal or later is offered with no exceptions, so a dock waits for at most one edition of each section.
- A section whose exceptions are the same at the goal takes that revision with no download.
- The sample dock goes on with the other sections while one has to wait or has no room. It asks again for one that had no room if another has since freed some memory.
- If a section had no room, the sample dock still prints the lowest of its sections' revisions, and then names that section.
- The sample dock's file has one checksum, so damage to it costs all 16 sections.

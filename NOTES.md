# Notes

## What must always hold
What's said of a list holds for a whole one, and for each section and the passes in it.

1. A complete edition gives the right answer for every pass that had been issued when it was built.
2. Wherever an update stops, each list that a dock answers from, with its exceptions, gives the right answer for every pass at the revision that the dock was told it has.
3. A dock is never told to activate mixed or incomplete layers.
4. A dock never needs more memory than it stated, even in the middle of an update. A download that won't fit is never started.
5. A change that the office was told is saved is never lost, and a late or repeated datagram never undoes it.
6. Only the office can change a pass or set a time for it to change.
7. A dock is never offered, or told to activate, a lower revision than it has said it holds in that update.
8. Raising the revision changes no pass's answer.
9. Nobody can use the server to flood someone else. Nor can someone with no key use recorded requests, however many, to hold up a dock or undo a restore.
10. A dock with the memory that README.md advises for sections is never stuck for lack of room.
11. A suspension never ends before its time, unless the office ends it.
12. A pass that's blocked with no end stays blocked until the office sends `valid` for it.
13. No run of changes to issued passes leaves the server unable to bring docks up to date.

## Other rules

### Passes
- Nothing is promised of a pass that was never issued, and a cascade answers either way. A dock has to know by other means, such as the card's signature, that a pass is genuine.
- A pass can be blocked and unblocked, but never removed.
- The list takes 10 million passes. New ones are refused sooner if the server would be left without the memory to build an edition. Issued ones can still be blocked and unblocked then.

### Suspensions
- A suspension issues its pass if it's new.
- A suspension that fell due while the server was stopped ends within ten seconds of when it begins to listen.
- A time that has already passed is accepted. The pass is still blocked first, so a dock may see that.
- Each pass that becomes valid raises the revision by one. A line that only sets, moves or removes a blocked pass's time adds nothing to it, though a request still adds at least one.
- A server that has no memory for new passes still takes suspensions until a tenth of its passes are suspended. It refuses more, since they'd leave it unable to build an edition. Those that it has can still be moved or ended, and one of a pass that's blocked with no end is still accepted.
- After the server has ended any, it ends no more for six seconds, so that an office on a slow link can get a request in.
- A suspension that has ended stays so, even if the clock is then set back.

### Editions
- An empty list has no edition, even if its revision is raised, so docks are told to try later and keep what they have.
- A whole list's exceptions are *long* once there are more than 64, and they take more than a quarter as much memory as their cascade. A section's are long once they take more than 224 bytes plus a sixth of its cascade.
- Every five seconds, a list gets a new edition if its newest one is over 125,000 changes behind, or has long exceptions. A section gets one when they're halfway to long, so docks seldom have to wait.
- Each section has its own editions, so changes in one don't make docks fetch the others again. The whole list's are built no sooner for them, and all that are due are built together.
- Each list's newest 16 editions are kept, if memory allows. One that's over 250,000 changes behind gets no more exceptions, and is given up when the next is built. If that's so of the newest, docks are told to try later.
- The revisions that a raise skips count as changes in these limits, and in the one below on the changes that the server keeps.

### What a dock is offered
- A dock's *stated memory* is what it has free beside the list that it's using. A dock that can hold one cascade but not two is told how much it lacks. Whether to drop its list and start empty is left to the dock.
- A dock that's up to date is left alone, even if there's a newer edition.
- A dock that has room for either gets more exceptions, unless there's a newer edition and its exceptions would be long, or would leave no room for that edition. Otherwise it gets whichever fits.
- While the newest edition's exceptions are long, a dock is told to try later, so that they don't take its room for the next edition. It isn't if it has no room for the cascade anyway, or has room for that cascade and those exceptions twice over, or 17 times over for a section.
- The *goal* of an update in sections is the list's revision when it began. An edition that was built at the goal or later is offered with no exceptions, so a dock waits for at most one edition of each section. A section whose exceptions are the same at the goal takes that revision with no download.
- A dock that's ahead of the server is told so even if there's no edition, or its digest is wrong.

### The server's memory and work
- The server keeps the changes since its oldest edition. Once there's more than one for each 1,024 bytes of its memory limit, it gives up all but the newest editions at once, and builds new ones if that's not enough.
- Unless the server has plenty of memory to spare, the office's changes wait for that, and get TRY_LATER after half a second. If there's no room to build on another thread, every request waits for the build.
- The cache takes at most a sixteenth of the server's memory limit, and at most 128 MB.
- The server works out at most 60 lists of exceptions and 600 patches a minute for one dock, not counting those that it has cached. One for a section counts as a 32nd. Beyond that, the dock is told to try later.
- There's no limit on the number of docks. The server remembers each that it has heard from since it started, since forgetting one could let busy docks crowd out a slow one. Only a dock's key can add it. Each takes about 55 bytes, so a full server with 64 MB coped with 400,000 docks, but with 700,000 it could save no changes.

### Keys and floods
- PASS_SECRET has to be at least 32 bytes long.
- Every datagram is signed with its sender's key. Nothing is encrypted, and one dock's key can't be revoked without changing the secret. A stolen key can read the list, but can't change it or fool another dock.
- A *flood* is getting the server to send someone more bytes than it would have cost to send them directly. A recorded request with a forged source still draws one reply that's no longer than itself. Only a block is longer, and someone who has a key can fetch any number to an address at which they can read a ticket.

### The sample client
- The office reads all of its input first. If a line isn't blank, `PASS valid`, `PASS blocked` or `PASS blocked until TIME`, with its numbers in plain digits, it names the first such line, sends nothing and exits with 1.
- If a file, a folder, a setting or an address won't do, the client says so in one line and exits with 1.
- An update finds out that its file is already being updated by a lock on FILE.lock, an empty file that stays beside the list. A client from before there were locks doesn't take it.
- When its ticket ends, the dock checks in again by itself, and keeps its blocks if the edition is the same. It starts afresh after one download that doesn't match, and gives up after a second.
- The dock doesn't answer from a file that's damaged, and its next update fetches the whole list. The file has one checksum, so damage to it costs all 16 sections.
- The dock goes on with the other sections while one has to wait or has no room. It asks again for one that had no room if another has since freed some memory. If one still has none, it prints the lowest of its sections' revisions, and then names that section.

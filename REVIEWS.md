# Reviews

## 2027-01-09, at 57516ea
Two bugs were found. Neither loses a saved change.

### What was tried
All of it ran the built server against the sample client. These went as they should:
- Nearly five minutes of random changes and suspensions, with kills and restarts, while four docks kept changing sorts. About a million answers were checked against a diary. The passes included 0 and 2^64 - 1, the times included 0, 2^31 and 2^32 - 1, and the inputs were on both sides of a datagram's limits.
- Ten million scattered passes, one pass too many, and 50,000 suspensions that fell due while the server was stopped.
- A full 64 MB server with a tenth of its passes suspended, and another with all of them, through a restart and their endings.
- Odd `until` lines, a second address, and a data folder that was cut short, had a bit flipped, was reached through a link, or was replaced while in use.

### Bugs
1. **The sample dock can't update over a link whose round trip is over a second.**
   - *Input:* set `1001 valid`, `1002 valid` and `1003 blocked`, update dock 7 with 8,192 bytes, and set `1002 blocked`. Update again through a UDP relay that holds each datagram for 0.75 seconds each way, and loses none.
   - *Right:* revision 4, with 1002 blocked. SPEC.md says that docks have slow links, no document limits the delay, and `update` has no setting for it.
   - *Seen:* after 85 seconds it said `the server didn't answer` and exited with 1. `lookup` still says `1002 valid`. `--sections` and the office's `set` fail in the same way. A new dock's update worked with round trips of 0.5 and 0.9 seconds, and in one run at 1.2. It failed at 1.1, 1.5, 2, 2.5 and 3.3.
2. **A long list that fits is refused partway with FULL.**
   - *Input:* start on an empty folder with `STET_MEMORY=268435456`. Give one `set` the passes `mix(1)` to `mix(3000000)`, with PROTOCOL.md's `mix`, and every 20th blocked.
   - *Right:* `revision 3000000`. PROTOCOL.md gives FULL for a server with no room, and NOTES.md for one that couldn't then build an edition. This one can do both, and TRY_LATER is the reply for one that can't answer just now.
   - *Seen:* `the server replied 0x83` and exit code 1, after 2,387,584 passes in one run and 2,716,672 in another. Sending the rest 12 seconds later, once or twice, got them all in, and the same server built their edition and served it. With 900 MB, ten million were refused at 8,793,472, 9,164,544 and 9,537,536 before they all went in. `set` doesn't say how far it got, so docks are served part of a list, which may call a missing blocked pass valid. The passes 1 to 3,000,000 went in with no refusal.

### For the owner to decide
Each of these was seen, and is allowed or named by the documents.
- **A suspension unblocks a stolen pass.** `7 blocked` and then `7 blocked until T` makes 7 valid at T, with no warning. NOTES.md asks about this.
- **A clerk's retry can undo another's block.** One clerk's `8 valid` was saved, but its reply was lost. Another's `8 blocked` was then confirmed. The first asked again, as PROTOCOL.md says to, and 8 ended up valid. Both were told that they'd succeeded.
- **A restored server can overtake a dock by itself.** A backup had 7 and 8 suspended, and the office later blocked 7 for good. After a restore at the usual address, the two endings passed the dock's revision, so it wasn't told AHEAD, and took 7 as valid. README.md's steps for a restore avoid this, but nothing enforces them.
- **Do the ten seconds after a start include loading the list?** With ten million scattered passes, loading took 9 to 10 seconds. 500,000 overdue suspensions had ended 12.7 seconds after the launch, which was 2.7 after the server began to listen.
- **Mass endings hold up the office.** Three million took 8 seconds here, and a `set` that blocked one pass waited for nearly 6. NOTES.md asks about this.
- **A list that keeps changing fast can shut out a dock with a whole list.** With 10,000 passes and about 900 changes a second, one with 8,192 bytes, which is more than is advised, waited for a minute and gave up with `the server didn't answer`. One in sections updated at once.
- **A pass that was never issued may be called valid,** as NOTES.md says. In a list with no blocked passes, they all are.

# A pass list in layers
A UDP server that delivers a list of valid and blocked passes to bike docks, which have to answer offline. It builds a cascade of Bloom filters, in which each layer lists the last one's mistakes. Ten million passes, with one in 20 blocked, come to 650 KB. Between full downloads, a dock gets a correction of 8 bytes for each pass whose answer has changed.

PROTOCOL.md describes the datagrams, and NOTES.md the rules that must always hold, and the smaller ones. client/passlist.py is a sample office and dock, for Python 3.10 or later. It works over any link whose round trip is up to five seconds, with no setting, and gives up on a server that's silent for about a minute.

## Running it
Build it with `stet build`. Every key is derived from PASS_SECRET, so keep that for later runs. In those, set DATA_THERE=1 too, so that the server won't start on the wrong folder.

    export PASS_SECRET=$(python3 -c 'import secrets; print(secrets.token_hex(32))')
    tmp/main --listen 127.0.0.1:7000 --data data &

The office issues three passes, and dock 7, which has 4,096 bytes, fetches them. The first edition takes up to five seconds to appear.

    office_key=$(client/passlist.py key 0)
    dock_key=$(client/passlist.py key 7)
    printf '1001 valid\n1002 valid\n1003 blocked\n' | PASS_KEY=$office_key client/passlist.py set 127.0.0.1:7000
    PASS_KEY=$dock_key client/passlist.py update 127.0.0.1:7000 7 4096 tmp/dock.list

When a pass is blocked, the dock fetches just 8 bytes.

    echo '1002 blocked' | PASS_KEY=$office_key client/passlist.py set 127.0.0.1:7000
    PASS_KEY=$dock_key client/passlist.py update 127.0.0.1:7000 7 4096 tmp/dock.list
    client/passlist.py lookup tmp/dock.list 1001 1002 1003

A pass can be suspended until a time, in seconds since 1970 UTC. This one is blocked at once, and the server makes it valid in a day. Docks learn of both in their next updates.

    echo "1001 blocked until $(($(date +%s) + 86400))" | PASS_KEY=$office_key client/passlist.py set 127.0.0.1:7000

Then `1001 valid` ends that suspension early, another time replaces its time, and `1001 blocked` blocks the pass with no end. Only `valid` lifts such a block, so a suspension of that pass changes nothing.

With `--sections`, the dock keeps its list in 16 sections, and renews one at a time. Without it, the list is whole again.

    PASS_KEY=$dock_key client/passlist.py update 127.0.0.1:7000 7 4096 tmp/dock.list --sections

Only one `update` of a file runs at a time, and a second says so and exits with 1. `lookup` works meanwhile.

With ten million passes, the server took about 300 MB, and 8 seconds to start. Allow it 100 bytes more for each dock, and for each suspension. It ended about 250,000 suspensions a second. The ten seconds are promised for up to half a million that fall due together. The office's requests wait meanwhile.

A server with little memory remembers fewer changes, so its docks fetch fresh cascades more often. With 48 MB, it takes about 620,000 passes, and gives up an edition after about 49,000 changes.

A data folder from before there were sections gets them within seconds of the start. The older program won't open it after that, so make a backup first. Likewise, a program from before there were suspensions won't open a folder that has any.

## Limits
- A clerk waits, silently, for as long as another clerk's changes come more often than its own round trip. That's because each request has to name the list's present revision.

## Whole, or in sections?
**Sections need about half the memory, and a whole list about half the traffic.** A dock answers from its old list while it fetches a new one, so it needs room for a second whole list, or for just a 17th section. Go by the largest cascade that you ever expect:

- **Whole:** two and a half times the cascade, plus 1 KB.
- **In sections:** 20 times the largest section's cascade, plus 4 KB. The server's log gives each one's size.

These were measured with the sample dock, and one pass in 20 blocked. Sizes are in bytes, and traffic is that of both ways, without the UDP and IP headers or requests that were told to try later.

| | A million passes, whole | In sections | Ten million, whole | In sections |
|-|-:|-:|-:|-:|
| The list, at first | 65,100 | 67,300 | 648,000 | 651,400 |
| Largest cascade, by the last day | 74,500 | 4,900 | 678,400 | 42,800 |
| **Memory advised** for that | **187,000** | **102,000** | **1,697,000** | **860,000** |
| Most memory that was needed | 165,200 | 95,500 | 1,512,800 | 819,200 |
| First download | 81,100 | 90,200 | 801,700 | 812,900 |
| An update with no change | 272 | 960 | 272 | 960 |
| An update with one change | 617 | 1,444 | 617 | 1,444 |
| **A day's update,** on average | **8,700** | **19,900** | **78,500** | **132,000** |
| Its exchanges | 16 | 66 | 127 | 237 |

The million had 120 days, each of which blocked 125 passes, unblocked 50 and issued 250. The ten million had 40, each of which blocked 1,250 and unblocked 500.

Choose a whole list if the dock has the memory, or if the list is short, since sections save nothing until its cascade is over about 4 KB. They also cost the server more: 48 ms against 6 ms for an update that found nothing in its cache, 60,000 single changes after an edition. Other docks then reuse most of that work, so 2,000 in sections, all at different revisions, updated together in about two seconds.

Changing sorts takes room for both lists at once. A dock that lacks it keeps what it has, and can only change by deleting its list and starting empty.

## Restoring a backup
To make a backup, stop the server and copy its data folder. A server that's restored from one has lost the later changes. A dock that has a higher revision than the server is told that it's ahead, and keeps its list. The log names one such dock a minute.

**A dock that's ahead learns of no new blocks,** so finish a restore promptly. **And it's protected only until the server's revision reaches its own.** From then on the server's list wins, even if changes are still missing. The server also ends the backup's suspensions that have fallen due, even those that the office had since replaced, and each raises its revision. So go in this order:

1. Stop the server, and replace its data folder with a copy of the backup.
2. Start it where the office can reach it and the docks can't, such as on another port.
3. Send all the changes since the backup again, in order, with `set`.
4. Raise the revision above any that a dock may have. Sending the changes again may not get there. Other docks may be further ahead than those in the log, so leave a wide margin above the last revision that the office saw, plus one for each suspension that may have ended since.

       PASS_KEY=$office_key client/passlist.py raise 127.0.0.1:7001 1000000

5. Start the server at its usual address. After a large raise, docks wait a few seconds for a new edition, and then fetch its cascade.

If there's no backup, start on an empty folder without DATA_THERE=1, and send the whole list in step 3. A restore needs no new secret, since requests from before a start no longer work.

## What's proved
The numbers are those of the rules in NOTES.md, and the words in capitals are PROTOCOL.md's requests and replies. What's said of a list holds for each section too, and for the passes in it. A dock's *goal* is the revision that it has to reach. In sections, that's fixed when the update begins. For a whole list, it's always the present revision.

The proofs are about what the server decides, if it answers at all. **The code on either side of a decision is only tested.** That code reads a request's body, such as its passes and times, hands it to the proved code, and turns the answer into a reply. Which section a pass is in, and all that the sample office and dock do, are only tested too.

- **An edition has no mistakes (1).** It's saved under the revision that it was built from, and its bytes give the right answer for every pass that had been issued then. That a build succeeds, that one is begun when it's due, and that PROTOCOL.md's lookup agrees with the server's, are only tested.
- **With its exceptions, it's right for every pass at their revision (2),** whatever has changed or been published since. That includes the ends of suspensions, as well as the office's changes. A patch turns one list of exceptions into exactly the other.
- **A dock is told to activate exactly when it shows a good ticket and the digest of that ticket's version (3).** It's told CURRENT exactly when it shows the digest of a version that has reached its goal. A *version* is an edition with its exceptions at one revision. A digest covers every byte of the cascade and the exceptions. That no other list has the same one relies on SHA-256.
- **A section is left alone only if it's right (2).** A SURVEY passes it exactly when its digest is right, and its edition needs the same exceptions at the goal. Any offer for it is of the goal or later.
- **An offer fits (4).** Its sizes are those of the real download, which needs no more memory than the dock said was free. A dock's first 16 sections fit together. Its ticket gets exactly that download's blocks, and those don't change for as long as its edition is kept.
- **A dock with the memory advised above never runs out (10).** If it starts empty, no whole list that it's offered takes more than half of that memory, and no section more than a 17th. So there's always room for the next, and it's never told NO_ROOM. It may be told to wait for the next edition. This doesn't cover changing sorts, which takes room for both lists.
- **A dock is turned away only for a reason.** It gets NO_ROOM only if neither the newest edition nor a patch would fit. For START, that means the 16 newest editions together. A check-in or START gets TRY_LATER only if there's no edition that's recent enough, the dock is over its limit of work, or it's to wait for the next edition as NOTES.md says. A section never waits for an edition once there's one from its goal or later. A whole list's goal moves with every change, so it can go on waiting for as long as the list changes quickly. That an update finishes, how many exchanges it takes, the choice between two downloads that both fit, and how long an edition is kept, are only tested.
- **SAVED means that the request's changes were applied, and that the store reported them synced (5).** A request that names any revision but the present one changes nothing, and each one with changes that is applied raises the revision. That the store keeps them through a crash, and when the office gets FULL or TRY_LATER instead, are only tested.
- **The list is changed only for a datagram that's signed with the office's key, or to end a suspension (6).** A datagram that isn't signed with its sender's key gets no reply. That nobody can sign without the key relies on HMAC.
- **A suspension never ends before its time, unless the office ends it (11).** A pass is blocked for as long as it's suspended, and any later change from the office replaces its suspension. The server makes it valid only once its own clock has reached that time, so a clock that's set too far ahead ends it early. Ending suspensions changes no other pass. That a suspension ends within ten seconds, that each ending raises the revision by exactly one, and that older clients and files still work, are only tested.
- **A pass that's blocked with no end stays so until the office sends `valid` for it (12).** No suspension gives it an end, and no ending changes it.
- **A request gets at most one reply, which goes to its source, and is no longer than itself unless it's a block (9).** A block takes a ticket that was stamped with the key for that dock at that IP address.
- **A dock isn't moved back to a lower revision (7).** A check-in, SURVEY or START gets AHEAD exactly when a revision or a goal in it is higher than the server's, and no offer is of a lower revision than it stated. A SURVEY's goal is at least as high as every section. After a restore, a higher revision can still lack changes that the dock had. The log line is only tested.
- **A raise changes nothing but the revision (8),** so rule 2 holds across it. It gets BAD_REQUEST exactly when PROTOCOL.md says, and SAVED only for the revision that was asked for, once that's synced. That an empty list still gets no edition is only tested.
- **A request is acted on at most once (9).** Before it can draw a block, change the list or use a dock's allowance, it needs this run's challenge for its address and port, and a count that its sender hasn't used. Unless it's a FETCH, that count is above all the earlier ones. A client that asks again after a lost reply makes a new request, so one clerk's changes can be made twice, and override another's in between. That another run, address or port has another challenge relies on a random seed and SHA-256, and is only tested.
- **Neither copies nor other docks can take a sender's turn (9).** Only its own new requests move its count on. One with the right challenge and the next count is taken as new, unless its tag begins with the same 8 bytes as the last one's. That a FETCH may be late, and that a count may skip, are only tested.
- **A request works out exceptions or a patch only if a limit on work allows it.** That each dock has its own limits, their sizes, and that a repeated request is quick, are only tested.

### Where those proofs stop
- They take the store's word for its tables, that each change starts from the last, and that a restart brings back what was saved. So rules 1, 2, 5, 11 and 12 aren't covered across a restore from a backup. src/state/history.stet works out rules 1 and 2 for any run of states in which each follows the last. Every change is proved to do that, but joining those steps into a run is left to the reader.
- What's said above of a reply is for a request that's taken as new. Any other gets CHALLENGE, or nothing.
- A dock that's over its limit of work may get TRY_LATER in place of any answer above but AHEAD.
- What's said of digests, downloads and NO_ROOM supposes that the cache has nothing from a later state than the one that a request is using. That's so because the docks' handlers can't wait, which the compiler checks.

## What's checked or tested
Every change is also checked before it's saved, so that the revision never goes back and an edition is never altered. A new edition is checked to be newer than the rest, and one that's read from the disk is checked against its hash.

The rest is tested, including that no run of changes leaves the server without the memory to serve its list (13). src/main.tests runs the real server on a simulated network and disk, with crashes, power failures, restores, a clock that's reset, recorded requests and several clients at once. It also looks for the secret in the replies, the log and the disk. The scripts in test/ run the built server against the Python client, with a million passes, lossy and slow links, too little memory, drawn runs of changes on a full server, 2,000 docks at once, overlapping updates, a damaged list, mistyped input and settings, a second address, a restore, interrupted downloads, both sorts of list, older data folders, 50,000 suspensions that end at once and 210,000 recorded requests. Those in slow/ do so with ten million passes, with other sizes of memory, and with many more changes.

Stet marks its SHA-256 as experimental, since no cryptographer has reviewed it. The Python client checks it against another implementation.

# The protocol
A client sends a request in one UDP datagram, and the server sends one reply. If no reply comes, the client asks again. Numbers are unsigned and big-endian, and `u32` is one of 32 bits.

A *pass* is a u64. Its *status* is a u8, with 0 for valid and 1 for blocked. The list's *revision* is a u64 that counts its changes, from 0, and that the office can raise.

## Datagrams
    request: u8 format (2) | u8 kind | u32 sender | u64 serial | u64 challenge | u64 count | body | 16-byte tag
    reply:   u8 format (2) | u8 kind | u32 sender | u64 serial | body | 16-byte tag

- The *sender* is 0 for the office, and any other number for a dock. Its *key* is HMAC-SHA-256 of the text `sender` followed by that u32, keyed with the server's secret.
- The client chooses the *serial*, and uses a new one for each request, or else someone could play it an old reply. The reply has the same sender and serial.
- A request's *tag* is the first 16 bytes of HMAC-SHA-256 of all that comes before it, under the sender's key. A reply's is the same, but of all that comes before it followed by the request's tag. Both sides ignore a datagram with a wrong tag.

Any request may get one of these replies.

| Kind | Reply | Body | Meaning |
|-|-|-|-|
| 0xf0 | TRY_LATER | | The server can't answer just now. |
| 0xf1 | BAD_REQUEST | | The kind is unknown, or the body doesn't fit it. |
| 0xf2 | FORBIDDEN | | That request isn't for this sender. |
| 0xf3 | CHALLENGE | u64 challenge, u64 count | This datagram wasn't acted on. Ask again at once, with these. |

## Challenges and counts
The server acts on a request at most once, so recording one gains nothing. A client needs no clock for that, and saves nothing. It begins with zeros for the challenge and the count, and takes the real ones from the CHALLENGE that it gets. Then it adds one to the count for each request.

- The *challenge* changes when the server starts, and when the client's IP address or port changes. So keep one socket.
- The *count* has to be higher than any that the sender has used since the server started, and may skip up to 65,535. A FETCH may also have an unused count that's up to 63 below the highest, so 64 can be on their way at once, in any order.
- If no reply comes, ask again with a new serial and the next count. After eight such tries, stop adding to the count. A request that was lost can still be acted on once, until a higher count is, so this leaves little for someone who has kept them.
- A reply to any try of a request will do, however late, and the other tries' replies should then be ignored. The first CHALLENGE shows how long to wait before asking again.
- An exact copy of the sender's latest request to be acted on gets no reply. A copy of any other gets CHALLENGE.

## The office
**SET (0x01)** has the revision that the office last saw, and then up to 128 changes, each in one of these forms. They're made in order, all or none, and a pass that's new is issued. The revision goes up by the number of them that issued a pass or changed its status, and by at least one. A SET with no changes just asks for the revision.

    u64 pass | u8 status
    u64 pass | u8 2 | u32 time

The second is a *suspension*, which blocks the pass until that time, in seconds since 1970 UTC. Within ten seconds of its clock reaching the time, the server makes the pass valid and raises the revision by one, so the office's next request may get CONFLICT. Any later change to the pass replaces it, so after a plain status nothing happens at that time. A suspension of a pass that's blocked with no end is accepted, and changes nothing. A datagram can be at most 1,232 bytes, which leaves 1,178 for the changes. That's enough for 90 suspensions.

| Kind | Reply | Body | Meaning |
|-|-|-|-|
| 0x81 | SAVED | the new revision | The changes are on disk. |
| 0x82 | CONFLICT | the list's revision | The list isn't at the revision given, so nothing was changed. |
| 0x83 | FULL | | The server has no room for more passes or suspensions, so nothing was changed. |

After CONFLICT, send the same changes with the revision that it gave. After TRY_LATER, CHALLENGE or no reply, the changes may have been saved, and it's safe to send them again before any later ones.

**RAISE (0x05)** has the revision that the office last saw, and a new one. It sets the list's revision to the new one and changes no pass, so that docks that are ahead can update again. Its replies are those of SET. It gets BAD_REQUEST unless the new revision is higher than the one seen and below 2^62.

## A dock
A dock holds an *edition*, which is the cascade that was built at one revision and is named by it. It also holds the *exceptions* that bring that edition up to a later revision. These are the passes for which the cascade's answer has to be reversed, as u64s in rising order. The *digest* of it all is:

    SHA-256(u64 edition | u64 revision | SHA-256(cascade) | exceptions)

**CHECK_IN (0x02)** has a u32 that says how many bytes the dock has free beside its present list, and then that list's edition, revision and digest. A dock with no list gives zeros for those three.

| Kind | Reply | Body | Meaning |
|-|-|-|-|
| 0x84 | CURRENT | | The dock's list is intact and up to date. |
| 0x85 | OFFER | 40-byte ticket, u32 cascade size, u32 patch size, u32 exceptions size | The dock should download this. |
| 0x86 | NO_ROOM | u32 | Nothing fits. That many free bytes would do. |
| 0x8b | AHEAD | the server's revision | The dock's revision is higher, so the server has lost changes. Keep the list, and check in again later. |

A ticket begins with the edition and the revision on offer, and the rest is the server's own. An offer is one of two sorts:
- **A fresh cascade.** The patch is its whole list of exceptions. It takes the cascade's size plus the exceptions' size in memory.
- **More exceptions,** if the cascade's size is 0. The dock keeps its cascade. The patch is a rising list of passes, and each is added to the exceptions if it's not there, or removed if it is. That takes the patch's size plus the new exceptions' size.

**FETCH (0x03)** has the ticket, a u8 that's 0 for the cascade or 1 for the patch, and a u32 block number, from 0. Blocks can be fetched in any order, or several at once.

**CONFIRM (0x04)** has the ticket, and the digest of the list that the dock has put together. It should work that out from what it has stored. The dock answers from its old list until it gets ACTIVATE, and then switches to the cascade and the exceptions in one step.

| Kind | Reply | Body | Meaning |
|-|-|-|-|
| 0x87 | BLOCK | 512 bytes, or fewer in a part's last block | The reply's tag checks both the bytes and their place. |
| 0x88 | ACTIVATE | u64 edition, u64 revision | The digest is right, so switch. |
| 0x89 | MISMATCH | | It isn't. Discard the download, and check in again. |
| 0x8a | GONE | | The ticket is no longer good. Check in again. |

A ticket stays good while the list changes, and if the server restarts. It ends when its edition is given up, or the dock's IP address changes. If the next offer has the same edition, the dock can keep the blocks of the cascade that it has. After a restore, a ticket may be for other bytes than before. The dock then gets MISMATCH, or BAD_REQUEST for a block that was offered, and should discard the download either way.

## A dock in sections
A dock may keep its list in 16 *sections*, so that it only needs room to replace one. A pass's section is `mix(pass) % 16`, with the `mix` that's given below, and it's looked up in that section alone. Each section is a list as above, with its own cascade, exceptions, edition, revision and digest. One with no passes has a cascade too.

An update begins with **SURVEY (0x06),** which has each section's edition, revision and digest, in order. It gets AHEAD if any of those revisions is above the server's, and the dock then changes nothing. To save bytes, get the challenge first, by a SURVEY with no body.

| Kind | Reply | Body | Meaning |
|-|-|-|-|
| 0x8c | BEHIND | u64 goal, and a u8 for each section | Renew the sections that have a 1. Those with a 0 are right as they are, and take the goal as their revision. |

The *goal* is the server's revision, and stays the same for the rest of the update. The dock renews one section at a time, and frees its old memory when it switches.

- **CHECK_IN** for a section has that section's edition, revision and digest, and then a u8 with its number and a u64 with the goal. The free bytes are those beside all 16. CURRENT means that the section is intact and has reached the goal. An OFFER is of the goal or later, and never below the section's own revision. It gets AHEAD if either is above the server's.
- **FETCH** and **CONFIRM** for a section end with a u8 with its number. A ticket is good only for the section that it was offered for.

After TRY_LATER or NO_ROOM, go on with the other sections, and then ask again with the same goal. However quickly the list changes, a section waits for no more than its next edition.

### Changing sorts
A dock that has no sections yet gives its whole list's revision for each in the SURVEY, and zeros for the rest. Then it sends **START (0x07),** which has a u32 that says how many bytes are free beside that list, the goal, and 820 zeros that make it as long as its reply. It may get AHEAD, or NO_ROOM with what all 16 take.

| Kind | Reply | Body | Meaning |
|-|-|-|-|
| 0x8d | OFFERS | the body of an OFFER for each section, in order | These fresh cascades fit together. |

The dock fetches and confirms each, and switches once it has all 16. If a ticket ends, it checks in for that section, with zeros for its list. Its free bytes are then those beside its whole list and the other 15 offers.

To go back to a whole list, check in with the highest of the sections' revisions, zeros for the edition and the digest, and the bytes that are free beside all 16.

## A cascade
A cascade is a status, which is that of the passes in its first layer, and then any number of layers. Each layer is:

    u32 size of the rest | u32 salt | u8 probes | table

A layer *matches* a pass if, for each `probe` from 0 to `probes - 1`, this bit of its table is set. Bit n is `(table[n / 8] >> (n % 8)) & 1`.

    mix(pass ^ mix(salt * 256 + probe)) % (8 * size of the table)

`mix` is SplitMix64's finalizer, on u64s that wrap:

    x = (x ^ (x >> 30)) * 0xbf58476d1ce4e5b9
    x = (x ^ (x >> 27)) * 0x94d049bb133111eb
    x ^ (x >> 31)

To look up a pass, count the layers that match it, from the first until one doesn't. If the count is odd, the pass has the cascade's status, and otherwise it has the other one.

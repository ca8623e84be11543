# Notes

## Open questions
- **What is a dock's "stated memory"?** It's taken to be what the dock has free beside the list that it's using, since it has to go on answering until it switches. A dock that can hold one cascade but not two is told how much it lacks. Whether to drop its list and start empty is left to the dock.
- **What about a pass that was never issued?** The spec promises nothing, and a cascade answers either way. A dock has to know by other means, such as the card's signature, that a pass is genuine.

## What must always hold
1. A complete edition gives the right answer for every pass that had been issued when it was built.
2. With its exceptions, it gives the right answer for every pass at the revision that the dock is told it has.
3. A dock is never told to activate mixed or incomplete layers.
4. A download that won't fit the dock's stated memory is never started.
5. A change that the office was told is saved is never lost, and a late or repeated datagram never undoes it.
6. Only the office can change a pass, and nobody can use the server to flood someone else.

# A pass list in layers
A UDP server that delivers a list of valid and blocked passes to bike docks. PROTOCOL.md describes its datagrams.

const download = Download { version: Version { scope: :whole, edition: 5, revision: 9 }, held: 7 }

fn stamper(secret: Str = "secret", dock: Sender = 1, address: u32 = 0x0a00_0001) -> Stamper {
  Stamper(Keyring(secret), dock, :v4(address))
}

test "a ticket works only for its own server, dock and address" {
  ticket = stamper().issue(download)
  expect stamper().redeem(ticket) == download
  expect stamper(secret: "another").redeem(ticket) is none
  expect stamper(dock: 2).redeem(ticket) is none
  expect stamper(address: 0x0a00_0002).redeem(ticket) is none
}

test "a ticket can't be used for another download" {
  other = each(
    Download { ..download, held: none },
    Download { ..download, held: 8 },
    Download { ..download, version: Version { scope: :whole, edition: 6, revision: 9 } },
    Download { ..download, version: Version { scope: :whole, edition: 5, revision: 10 } },
    Download { ..download, version: Version { ..download.version, scope: :section(0) } },
  )
  expect stamper().redeem(Ticket { ..stamper().issue(download), download: other }) is none
}

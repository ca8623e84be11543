// Clients for the scenes. They write and read bytes as PROTOCOL.md says, with none of the server's
// code, so that a slip there can't be matched by one here.
import cursor
import sha256
import splitmix
import server/scenarios { udp_connect_to, write_bytes }
import ./kinds

pub const secret = "a secret that only the tests use"

pub const valid: u8 = 0
pub const blocked: u8 = 1

pub data Answer { kind: u8, body: List<u8> = [] }

pub fn saved(revision: u64) -> Answer {
  Answer { kind: kinds.saved, body: concat([revision.be_bytes()]) }
}

pub fn conflict(revision: u64) -> Answer { Answer { ..saved(revision), kind: kinds.conflict } }

pub const try_later = Answer { kind: kinds.try_later }
pub const bad_request = Answer { kind: kinds.bad_request }
pub const forbidden = Answer { kind: kinds.forbidden }

// A request as it was sent, and the name of the client that sent it.
pub data Recorded { source: Text, bytes: List<u8> }

// Someone with no key, who sees every request that a client makes.
pub shared port Tap = Recording { add, all }

pub data Recording { requests: List<Recorded> = [] }

pub fn Recording.add(edit self, take request: Recorded) { @requests.push(request) }

pub fn Recording.all(self) -> List<Recorded> { @requests }

// Sends a copy, which has the original's address and port unless it's given another client's name.
pub fn Recorded.play(self, source: Str? = none) -> List<u8> {
  client(source else @source, 9).send(@bytes)
}

// The challenge and the count for each client's next request.
pub shared port Counts = CountsByName { take_next, set }

pub data CountsByName { counts: Map<Text, (u64, u64)> = Map() }

pub fn CountsByName.take_next(edit self, name: Str) -> (u64, u64) {
  (challenge, count) = @counts.get(name) else (0, 0)
  @counts[name] = (challenge, count + 1)
  (challenge, count)
}

pub fn CountsByName.set(edit self, name: Str, turn: (u64, u64)) { @counts[name] = turn }

// Each name has a UDP port of its own.
pub data Client { name: Text, sender: u32, key: [u8; 32] }

pub fn client(name: Str, sender: u32) -> Client {
  Client { name, sender, key: sha256.hmac_bytes(secret, concat(["sender", sender.be_bytes()])) }
}

pub fn office(name: Str = "office") -> Client { client(name, 0) }

fn Client.tag(self, bytes: [u8]) -> List<u8> { sha256.hmac_bytes(@key, bytes)[..16] }

pub fn Client.seal(self, kind: u8, body: [u8]) -> List<u8> {
  serial = u64(Clock.now().micros())
  (challenge, count) = Counts.take_next(@name)
  turn = concat([challenge.be_bytes(), count.be_bytes()])
  message = concat([[2, kind], @sender.be_bytes(), serial.be_bytes(), turn, body])
  message + @tag(message)
}

// Returns the next datagram that arrives, which is empty if none does. Replies aren't encrypted, so
// none may hold the secret or a key.
pub fn Client.send(self, datagram: [u8]) -> List<u8> {
  udp_connect_to(@name, 8090)
  reply = write_bytes(@name, datagram, 2s).bytes()
  expect not reply.contains(secret[..8])
  expect not reply.contains(@key[..8]) and not reply.contains(office().key[..8])
  reply
}

// Returns none if there's no reply to this request.
pub fn Client.ask(self, request: [u8]) -> Answer? {
  Tap.add(Recorded { source: @name, bytes: request })
  var reply = @send(request)
  while not reply.is_empty() and reply[2..14] != request[2..14] { reply = @send([]) }

  if reply.is_empty() { return none }
  message = reply[..reply.size - 16]
  expect reply[0] == 2 and reply.last_items(16) == @tag(concat([message, request.last_items(16)]))
  Answer { kind: reply[1], body: message[14..] }
}

// Asks again if it's challenged.
pub fn Client.call(self, kind: u8, body: [u8]) -> Answer? {
  loop {
    answer = try @ask(@seal(kind, body))
    if answer.kind != kinds.challenge { return answer }
    expect answer.body.size == 16
    Counts.set(@name, (try answer.body.be64(0), try answer.body.be64(8)))
  }
}

pub fn Client.set(self, seen: u64, changes: [(u64, u8)]) -> Answer? {
  var body = concat([seen.be_bytes()])
  for (pass, status) in changes {
    body.put_be64(pass)
    body.push(status)
  }

  @call(kinds.set, body)
}

// Each pass comes with the time when its suspension ends.
pub fn Client.suspend(self, seen: u64, suspensions: [(u64, u32)]) -> Answer? {
  entries = suspensions.flat_map(((pass, time)) => concat([pass.be_bytes(), [2], time.be_bytes()]))
  @call(kinds.set, concat([seen.be_bytes(), entries]))
}

pub fn Client.raise(self, seen: u64, wanted: u64) -> Answer? {
  @call(kinds.raise, concat([seen.be_bytes(), wanted.be_bytes()]))
}

// ## Docks

pub const current = Answer { kind: kinds.current }
pub const mismatch = Answer { kind: kinds.mismatch }
pub const gone = Answer { kind: kinds.gone }

pub const cascade_part: u8 = 0
pub const patch_part: u8 = 1

pub fn ahead(revision: u64) -> Answer { Answer { ..saved(revision), kind: kinds.ahead } }

pub fn no_room(needed: u32) -> Answer {
  Answer { kind: kinds.no_room, body: concat([needed.be_bytes()]) }
}

pub fn section_of(pass: u64) -> u8 { u8(splitmix.mix(pass) % 16) }

// What a dock stores.
pub data PassList {
  edition: u64 = 0,
  revision: u64 = 0,
  cascade: List<u8> = [],
  exceptions: List<u64> = [],
}

pub fn PassList.size(self) -> Int { @cascade.size + 8 * @exceptions.size }

fn PassList.numbers(self) -> List<u8> { concat([@edition.be_bytes(), @revision.be_bytes()]) }

pub fn PassList.digest(self) -> [u8; 32] {
  var bytes = concat([@numbers(), sha256.sha256(@cascade)])
  for pass in @exceptions { bytes.put_be64(pass) }

  sha256.sha256(bytes)
}

pub fn PassList.status_of(self, pass: u64) -> u8 {
  var fields = cursor.new(@cascade), matches = 0
  first_status = fields.u8()
  while not fields.is_at_end() {
    table_size = fields.be32() - 5
    salt = u64(fields.be32())
    probes = fields.u8()
    table = fields.bytes(table_size)
    is_match = every probe in 0..probes {
      bit = Int(splitmix.mix(pass ^ splitmix.mix(salt * 256 + probe)) % u64(8 * table.size))
      ((table[bit / 8] >> (bit % 8)) & 1) == 1
    }

    if not is_match { break }
    matches += 1
  }

  if (matches % 2 == 1) != @exceptions.has(pass) { first_status } else { 1 - first_status }
}

// `section` is empty for a whole list, and otherwise has the section's number.
pub data Offer {
  ticket: List<u8>,
  section: List<u8> = [],
  edition: u64,
  revision: u64,
  cascade_size: Int,
  patch_size: Int,
  exceptions_size: Int,
}

// `memory` is all that it has for lists, including the one that's active.
pub data Dock { client: Client, memory: Int, active: PassList = PassList {} }

pub fn dock(number: u32 = 1, memory: Int = 100_000) -> Dock {
  Dock { client: client("dock-{number}", number), memory }
}

pub fn Dock.check_in(self) -> Answer? {
  free_memory = u32(@memory - @active.size())
  @client.call(kinds.check_in, concat([
    free_memory.be_bytes(),
    @active.numbers(),
    @active.digest(),
  ]))
}

// Checks in, and expects an offer.
pub fn Dock.get_offer(self) -> Offer { read_offer(@check_in() else panic("no reply")) }

pub fn read_offer(answer: Answer) -> Offer {
  expect answer.kind == kinds.offer and answer.body.size == 52
  var fields = cursor.new(concat([answer.body[..16], answer.body[40..]]))
  Offer {
    ticket: answer.body[..40],
    edition: fields.be64(),
    revision: fields.be64(),
    cascade_size: fields.be32(),
    patch_size: fields.be32(),
    exceptions_size: fields.be32(),
  }
}

pub fn Dock.fetch(self, offer: Offer, part: u8, index: u32) -> Answer? {
  @client.call(kinds.fetch, concat([offer.ticket, [part], index.be_bytes(), offer.section]))
}

fn Dock.fetch_part(self, offer: Offer, part: u8, size: Int) -> List<u8> {
  var bytes = List<u8>()
  for index in 0..size.ceil_div(512) {
    answer = @fetch(offer, part, u32(index)) else panic("no reply")
    expect answer.kind == kinds.block and answer.body.size == min(size - bytes.size, 512)
    bytes.extend(answer.body)
  }

  bytes
}

// Puts the new list together beside the active one, and expects them both to fit.
pub fn Dock.download(self, offer: Offer) -> PassList {
  is_fresh = offer.cascade_size > 0
  var staged = if is_fresh { PassList {} } else { @active }
  staged.edition = offer.edition
  staged.revision = offer.revision
  if is_fresh {
    staged.cascade = @fetch_part(offer, cascade_part, offer.cascade_size)
  }

  patch = @fetch_part(offer, patch_part, offer.patch_size)
  for bytes in patch.chunks(8) {
    pass = bytes.be64(0) else panic("a patch is whole passes")
    if staged.exceptions.find(pass) is some(at) {
      _ = staged.exceptions.remove(at)
    } else {
      staged.exceptions.push(pass)
    }
  }

  staged.exceptions.sort()
  expect 8 * staged.exceptions.size == offer.exceptions_size
  added = if is_fresh { staged.size() } else { patch.size + 8 * staged.exceptions.size }
  expect @active.size() + added <= @memory
  staged
}

pub fn Dock.confirm(self, offer: Offer, staged: PassList) -> Answer? {
  @client.call(kinds.confirm, concat([offer.ticket, staged.digest(), offer.section]))
}

pub fn Dock.finish(edit self, offer: Offer) {
  staged = @download(offer)
  expect @confirm(offer, staged) == Answer { kind: kinds.activate, body: staged.numbers() }
  @active = staged
}

// Checks in, downloads what's offered and switches to it.
pub fn Dock.update(edit self) -> ignorable Offer {
  offer = @get_offer()
  @finish(offer)
  offer
}

pub fn Dock.knows(self, list: [(u64, u8)]) -> Bool {
  list.all(((pass, status)) => @active.status_of(pass) == status)
}

// ## Docks in sections

pub data SectionDock {
  client: Client,
  memory: Int,
  sections: List<PassList> = List.filled(16, PassList {}),
}

pub fn section_dock(number: u32 = 1, memory: Int = 100_000) -> SectionDock {
  SectionDock { client: dock(number).client, memory }
}

pub fn SectionDock.size(self) -> Int { @sections.sum(list => list.size()) }

// One section, with the memory that the others leave it.
pub fn SectionDock.part(self, section: u8) -> Dock {
  active = @sections[section]
  Dock { client: @client, memory: @memory - @size() + active.size(), active }
}

pub fn SectionDock.check_in(self, section: u8, goal: u64) -> Answer? {
  held = @sections[section]
  free_memory = u32(@memory - @size())
  @client.call(kinds.check_in, concat([
    free_memory.be_bytes(),
    held.numbers(),
    held.digest(),
    [section],
    goal.be_bytes(),
  ]))
}

// Checks in, and expects an offer.
pub fn SectionDock.get_offer(self, section: u8, goal: u64) -> Offer {
  Offer { ..read_offer(@check_in(section, goal) else panic("no reply")), section: [section] }
}

pub fn SectionDock.finish(edit self, offer: Offer) {
  var part = @part(offer.section[0])
  part.finish(offer)
  @sections[offer.section[0]] = part.active
}

// Checks in, downloads what's offered and switches to it.
pub fn SectionDock.renew(edit self, section: u8, goal: u64) -> ignorable Offer {
  offer = @get_offer(section, goal)
  @finish(offer)
  offer
}

pub fn SectionDock.survey(self) -> Answer? {
  @client.call(kinds.survey, @sections.flat_map(list => concat([list.numbers(), list.digest()])))
}

// Returns the goal and the sections that are behind it. The others take it as their revision.
pub fn SectionDock.begin(edit self) -> (u64, List<u8>) {
  answer = @survey() else panic("no reply")
  expect answer.kind == kinds.behind and answer.body.size == 24
  goal = answer.body.be64(0) else panic("it has 24 bytes")
  var behind = List<u8>()
  for section, is_behind in answer.body[8..] {
    if is_behind == 1 { behind.push(u8(section)) } else { @sections[section].revision = goal }
  }

  (goal, behind)
}

pub fn SectionDock.ask_to_start(self, goal: u64) -> Answer? {
  @client.call(kinds.start, concat([u32(@memory).be_bytes(), goal.be_bytes(), [u8(0); 820]]))
}

// Expects an offer for each section.
pub fn SectionDock.get_offers(self, goal: u64) -> List<Offer> {
  answer = @ask_to_start(goal) else panic("no reply")
  expect answer.kind == kinds.offers and answer.body.size == 16 * 52
  List.filled_by(16, section => {
    offer = read_offer(Answer { kind: kinds.offer, body: answer.body[52 * section..][..52] })
    Offer { ..offer, section: [u8(section)] }
  })
}

pub fn SectionDock.start(edit self) {
  for offer in @get_offers(@begin().0) { @finish(offer) }
}

// Renews the sections that are behind, none of which may be refused, and returns their offers.
pub fn SectionDock.update(edit self) -> ignorable List<Offer> {
  (goal, behind) = @begin()
  behind.map(section => @renew(section, goal))
}

pub fn SectionDock.knows(self, list: [(u64, u8)]) -> Bool {
  list.all(((pass, status)) => @sections[section_of(pass)].status_of(pass) == status)
}

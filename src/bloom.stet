// One Bloom filter, in the bytes that a dock stores: a salt, a number of probes, and a bit table.
import splitmix
import ./passes { Pass }

const header_size = 5

// A smaller table would save next to nothing, and its mistakes would take more layers to correct.
const min_table_size = 8

// Which of a table's bits a probe looks at.
fn position(pass: Pass, salt: u32, probe: u8, table_size: Size) -> Size {
  require table_size > 0
  claim result < 8 * table_size

  hash = splitmix.mix(pass ^ splitmix.mix(u64(salt) * 256 + probe))
  Int(hash % u64(8 * table_size))
}

fn is_set(table: [u8], at: Size) -> Bool { ((table[at / 8] >> (at % 8)) & 1) == 1 }

fn set(edit table: [u8], at: Size) {
  require at < 8 * table.size
  claim is_set(table, at)
  claim every other in 0..8 * table.size {
    if is_set(old table, other) { is_set(table, other) }
  }

  table[at / 8] |= u8(1) << (at % 8)
}

fn has_probes(table: [u8], salt: u32, probes: u8, pass: Pass) -> Bool {
  every probe in 0..probes { is_set(table, position(pass, salt, probe, table.size)) }
}

// Is true for every pass that the filter was built from, and by mistake for some others.
pub fn matches(filter: [u8], pass: Pass) -> Bool {
  filter.size > header_size
    and filter.be32(0) is some(salt)
    and has_probes(filter[header_size..], salt, filter[4], pass)
}

// Each probe halves a filter's mistakes, and costs 1.44 bits for each member. A cascade is smallest
// when a filter mistakes about 0.7 outsiders for each member, and this is the nearest to that.
fn probes_for(members: Size, outsiders: Size) -> u8 {
  var probes: u8 = 1
  while (outsiders >> probes) >= max(members, 1) { probes += 1 }

  probes
}

// `outsiders` is how many other passes will be tried against the filter.
pub fn build(members: [Pass], outsiders: Size, salt: u32) -> List<u8> {
  claim every pass in members { matches(result, pass) }

  probes = probes_for(members.size, outsiders)
  bit_count = members.size * probes * 1443 / 1000
  var table = List.filled(max(bit_count.ceil_div(8), min_table_size), u8(0))
  for done, pass in members {
    for probe in 0..probes {
      invariant every earlier in members[..done] { has_probes(table, salt, probes, earlier) }
      invariant has_probes(table, salt, probe, pass)

      set(edit table, position(pass, salt, probe, table.size))
    }
  }

  var filter = List<u8>()
  filter.put_be32(salt)
  filter.push(probes)
  filter.extend(table)
  filter
}

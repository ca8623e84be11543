// A cascade of Bloom filters, in the bytes that a dock stores. The first layer holds the passes
// with one status, and each later layer holds those that the one before it matched by mistake.
import ./bloom
import ./passes { Pass, Status }

// Every two layers halve the mistakes, so even the longest list takes only about 50.
const max_layers = 200

// The bytes are the first layer's status, and then each layer after its size.
pub data Cascade { bytes: List<u8> } where bytes.size > 0

pub data TooManyLayers {}

// A layer holds a pass if its filter matches, and the layers after it don't call that a mistake.
fn holds(layers: [u8], pass: Pass) -> Bool {
  claim result == is_held(layers, pass)
  claim terminates

  size = layers.be32(0) else return false
  if size > layers.size - 4 { return false }

  // allow(deep-input): the layers come from `build`, which makes at most `max_layers`.
  bloom.matches(layers[4..4 + Int(size)], pass) and not holds(layers[4 + Int(size)..], pass)
}

spec fn is_held(layers: [u8], pass: Pass) -> Bool {
  size = layers.be32(0) else return false
  if size > layers.size - 4 { return false }
  bloom.matches(layers[4..4 + size], pass) and not is_held(layers[4 + size..], pass)
}

// The answer is arbitrary for a pass that the cascade wasn't built from.
pub fn Cascade.status_of(self, pass: Pass) -> Status {
  first_is_blocked = @bytes[0] == Status.blocked.code
  if holds(@bytes[1..], pass) == first_is_blocked { :blocked } else { :valid }
}

// Fails if a pass is in both lists, or by a chance too small to meet, which another seed would
// mend. It works in those two lists, and needs hardly any other memory.
pub fn build(take valid: List<Pass>, take blocked: List<Pass>, seed: u32) -> Cascade
    fails TooManyLayers {
  claim if succeeds {
    every pass in old valid { result.status_of(pass) is :valid }
  }

  claim if succeeds {
    every pass in old blocked { result.status_of(pass) is :blocked }
  }

  // It's smaller to begin with the shorter list.
  bytes = if blocked.size <= valid.size {
    concat([[Status.blocked.code], build_layers(blocked, valid, seed, max_layers)])
  } else {
    concat([[Status.valid.code], build_layers(valid, blocked, seed, max_layers)])
  }

  Cascade { bytes }
}

fn build_layers(
  take members: List<Pass>,
  take outsiders: List<Pass>,
  salt: u32,
  layers_left: Size,
) -> List<u8> fails TooManyLayers {
  claim if succeeds {
    every pass in old members { is_held(result, pass) }
  }

  claim if succeeds {
    every pass in old outsiders { not is_held(result, pass) }
  }

  claim terminates

  if members.is_empty() { return [] }
  if layers_left == 0 { fail TooManyLayers {} }
  filter = bloom.build(members, outsiders.size, salt)
  mistakes = outsiders.into_filtered(pass => bloom.matches(filter, pass))

  // allow(deep-input): `layers_left` counts down from `max_layers`.
  later_layers = build_layers(mistakes, members, salt +% 1, layers_left - 1)

  var layers = List<u8>()
  layers.put_be32(u32(filter.size))
  layers.extend(filter)
  layers.extend(later_layers)
  layers
}

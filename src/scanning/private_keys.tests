// Each private key is one credential. These have the layout of real keys, with drawn numbers.
import random
import ../secrets { Secrets }
import ./samples { scan_of }

fn tagged(tag: u8, content: [u8]) -> List<u8> {
  size = u16(content.size).be_bytes()
  header: List<u8> = match content.size {
    0..=127 => [tag, size[1]]
    128..=255 => [tag, 0x81, size[1]]
    else => [tag, 0x82, size[0], size[1]]
  }

  concat([header, content])
}

fn sequence(fields: [[u8]]) -> List<u8> { tagged(0x30, concat(fields)) }

fn hex(digits: Str) -> List<u8> { codec.from_hex(digits) else panic("it's hex") }

fn drawn(seed: Int, size: Int) -> List<u8> {
  var rng = random.new(u64(seed * 10_000 + size))
  List.filled_by(size, _ => u8(rng.below(256)))
}

fn pem(label: Str, key: [u8]) -> Text {
  lines = codec.base64_wrapped(key, 64, "\n").trim()
  "-----BEGIN {label}PRIVATE KEY-----\n{lines}\n-----END {label}PRIVATE KEY-----\n"
}

fn pkcs8(algorithm: Str, parameters: [u8], key: [u8]) -> Text {
  pem("", sequence([
    hex("020100"),
    sequence([tagged(6, hex(algorithm)), parameters]),
    tagged(4, key),
  ]))
}

// An EC key in SEC 1 and in PKCS #8.
fn ec_keys(seed: Int, size: Int, parameters: [u8], has_point: Bool) -> List<Text> {
  number = concat([hex("020101"), tagged(4, drawn(seed, size))])
  point = if has_point { tagged(0xa1, tagged(3, drawn(seed, 2 * size + 2))) } else { List<u8>() }
  [
    pem("EC ", sequence([number, tagged(0xa0, parameters), point])),
    pkcs8("2a8648ce3d0201", parameters, sequence([number, point])),
  ]
}

// Only a key's own numbers depend on the seed. `shift` moves them along their lines.
fn keys_with_parameters(seed: Int, shift: Int) -> List<Text> {
  var keys = List<Text>()
  for size in [32, 48, 66] {
    curve = sequence([tagged(2, drawn(0, 6 * size + 30 + shift))])
    for has_point in [true, false] { keys.append(ec_keys(seed, size, curve, has_point)) }
  }

  for (p, q) in [(128, 20), (256, 28), (384, 32)] {
    group = concat([tagged(2, drawn(0, p + shift)), tagged(2, drawn(0, q)), tagged(2, drawn(0, p))])
    (y, x) = (tagged(2, drawn(seed, p)), tagged(2, drawn(seed, q)))
    keys.push(pem("DSA ", sequence([hex("020100"), group, y, x])))
    keys.push(pkcs8("2a8648ce380401", sequence([group]), x))
  }

  keys
}

// RSA in both forms, RSA-PSS with its few parameters, Ed25519 and a named curve.
fn common_keys(seed: Int) -> List<Text> {
  numbers = [257, 3, 256, 129, 130, 128, 127, 126].flat_map(size => tagged(2, drawn(seed, size)))
  rsa = sequence([hex("020100"), numbers])
  ec_keys(seed, 32, hex("06082a8648ce3d030107"), true) + [
    pem("RSA ", rsa),
    pkcs8("2a864886f70d010101", hex("0500"), rsa),
    pkcs8("2a864886f70d01010a", sequence([tagged(0xa0, drawn(0, 50))]), rsa),
    pkcs8("2b6570", [], tagged(4, drawn(seed, 32))),
  ]
}

fn four_ways(key: Str) -> List<Text> {
  [key, key.replace("\n", "\n    "), key.replace("\n", "\r\n"), "\"{key.replace("\n", `\n`)}\""]
}

test "two keys are two credentials, each with its own copies, wherever their lines break" {
  shift = each(0..48)
  ours = keys_with_parameters(1, shift) + common_keys(1)
  theirs = keys_with_parameters(2, shift) + common_keys(2)
  for at, key in ours {
    found = scan_of(four_ways(key) + four_ways(theirs[at]))
    expect found.copies.map(copies => copies.keys().join("")) == ["0123", "4567"]
  }
}

test "a common key that was saved by its middle line isn't listed again" {
  for key in common_keys(1) {
    lines = key.lines().filter(line => line.size >= 32 and not line.has('-'))
    var known = Secrets()
    known.add(lines[lines.size / 2])
    found = scan_of(four_ways(key), known)
    expect found.new_reasons == [] and found.copies[0].size == 4
  }
}

test "a key is still one credential when source code joins its lines" {
  joint = each("\\n\" +\n  \"", "\");\n  text.append(\"")
  for key in keys_with_parameters(1, each(0..48)) {
    found = scan_of([copy key, key.replace("\n", joint)])
    expect found.copies.map(copies => copies.size) == [2]
  }
}

test "a damaged key is still listed" (at: u16, digit: u8) {
  for key in keys_with_parameters(1, 0) {
    place = 32 + Int(at) % (key.size - 64)
    damaged = "{key[..place]}{codec.base64([digit])[..1]}{key[place + 1..]}"
    expect scan_of([damaged]).new_reasons == [:private_key]
  }
}

test "a key is still listed if its own line is too short to be a secret" {
  key = pkcs8("2a8648ce380401", sequence([tagged(2, drawn(0, each(300..348)))]), [7])
  expect scan_of([key.replace("=", "")]).new_reasons == [:private_key]
}

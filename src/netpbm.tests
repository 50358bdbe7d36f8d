import ./samples { Small, scan_of }

test "a plain picture, with comments and any spacing" {
  grid = decode("P3 # a scan\n2#wide\r\n1\n255\n1 2 3\n\n\t4 5 255 # the end")
  expect grid.rows == [[Pixel { red: 1, green: 2, blue: 3 }, Pixel { red: 4, green: 5, blue: 255 }]]
  expect encode(grid, true) == "P3\n2 1\n255\n1 2 3  4 5 255\n".bytes
}

test "a gray picture becomes color" {
  expect decode("P2 1 2 255 7 9").rows == [[gray(7)], [gray(9)]]
  expect encode(decode("P5 2 1 255\nab"), false) == "P6\n2 1\n255\naaabbb".bytes
}

test "raw levels may look like blanks and comments" {
  expect decode("P5 3 1 255\n\n# ").rows == [[gray(10), gray(35), gray(32)]]
  expect decode("P5 1 1 255# note\na").rows == [[gray(97)]]
}

test "damage is named" {
  expect decode(each("", "P4 1 1", "GIF89a")) fails :not_netpbm
  expect decode(each("P3 0 1 255", "P3 1", "P3 -1 1 255", "P3 1 1000000001 255")) fails :bad_size
  expect decode(each("P2 1 1 65535 0", "P2 1 1 15 0", "P2 1 1")) fails :bad_depth
  expect decode(each("P2 1 1 255 256", "P2 1 1 255 x")) fails :bad_level
  expect decode(
    each("P3 1 1 255 0 0", "P6 1 1 255", "P6 1000000000 1000000000 255\nabc")
  ) fails :too_short
  expect decode(each("P2 1 1 255 0 0", "P5 1 1 255\nab")) fails :too_long
}

test "what's written reads back" (width: Small, height: Small, seed: u8, is_plain: Bool) {
  grid = scan_of(Dimensions { width, height }, seed)
  expect decode(encode(grid, is_plain)) == grid
}

test "a damaged file is read or refused, and never crashes" (
  is_plain: Bool,
  position: u8,
  byte: u8?,
) {
  var bytes = encode(scan_of(Dimensions { width: 2, height: 2 }, 0), is_plain)
  index = Int(position) % bytes.size
  if byte is some(value) { bytes[index] = value } else { bytes.truncate(index) }
  _ = decode(bytes) catch Damage(_) { return }
}

import codec

// This is the SHA-256 of 45125 and -90000, as big-endian 64-bit numbers.
test "a curve's digest stays as it's stored" {
  expect codec.hex(digest_of([Sample { torque: 45.125, angle: -90 }]))
    == "4cdc31588b039197691bb3befb728097d9d6f6bb5142920d88ccfa38df6fd6d0"
}

import codec
import ./samples { sample }

// This is the SHA-256 of 45125 and -90000, as big-endian 64-bit numbers.
test "a curve's digest stays as it's stored" {
  expect codec.hex(digest_of([sample("45.125", "-90")]))
    == "4cdc31588b039197691bb3befb728097d9d6f6bb5142920d88ccfa38df6fd6d0"
}

// This one is of 45125 and -90001, then 5e36 and 1e37 - 1 as 128-bit numbers, and a zero byte.
test "so does the digest of a curve with finer readings" {
  expect codec.hex(digest_of([sample("45.1255", "-90.0000000000000000000000000000000000000001")]))
    == "0b07dbf34e95286891d051fa931a9def3b9a8ab7405455504f90f670e4d8a275"
}

test "and so do a part and a position" {
  curve = NewCurve { joint: "hub", tightened_at: Moment.epoch(), samples: [sample("45", "90")] }
  expect place_of(curve).is_empty()
  expect place_of(NewCurve { ..curve, part: "A-1", position: 12 }) == "A-1/12".bytes
}

test "a fine curve isn't taken for a longer one that has the same numbers as its samples" {
  expect digest_of([sample("1e-40", "0")])
    != digest_of([sample("0", "0"), sample("0", "0.001"), sample("0", "0")])
}

fn echo(sent: Str) -> Text? {
  json.try_decode<Reading>(sent).map(reading => json.encode(reading))
}

test echo {
  "45"                         => "45.000"
  "-0.0"                       => "0.000"
  "-0.0005"                    => "-0.0005"
  "-0.9999"                    => "-0.9999"
  "4.5e15"                     => "4500000000000000.000"
  "-1e-40"                     => "-0.0000000000000000000000000000000000000001"
  "1000e-43"                   => "0.0000000000000000000000000000000000000001"
  "1.1e-40"                    => none
  "0e-99999999999999999999999" => "0.000"
  "0e99999999999999999999999"  => "0.000"
  "1e-99999999999999999999999" => none
  "1e99999999999999999999999"  => none
  "true"                       => none
  "null"                       => none
}

test "a reading may be as large as a limit, and no larger" {
  for largest in [
    "9223372036854775.807",
    "-9223372036854775.808",
    "9223372036854775.806{"9".repeat(37)}",
    "-9223372036854775.807{"9".repeat(37)}",
  ] {
    expect echo(largest) == largest
  }

  for too_large in [
    "9223372036854775.807{"0".repeat(36)}1",
    "-9223372036854775.808{"0".repeat(36)}1",
    "9223372036854775.808",
    "1e16",
  ] {
    expect echo(too_large) is none
  }
}

test "a number may be sent in quotes" {
  expect echo(`"44.10000000000001"`) == "44.10000000000001"
  expect echo(each(`""`, `"NaN"`, `"+1"`, `".5"`, `"007"`, `" 1"`)) is none
}

test "a reading reads back from its text" (reading: Reading) {
  expect Reading.read(reading.text()) == reading
}

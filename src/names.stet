// The name of a joint, a spindle, a part or a saved search. It's plain ASCII so that it fits in a
// path as it is, and so that two names can't differ by something that nobody can see.
pub type Name = Text
  where is_name(it),
    "must be 1 to 64 letters, digits, dots, dashes and underscores, beginning with a letter or a digit"

fn is_name(text: Str) -> Bool {
  first = text.get(0) else return false
  text.size <= 64
    and (first.is_letter() or first.is_digit())
    and text.bytes.all(byte => byte.is_letter() or byte.is_digit() or byte is '.' | '-' | '_')
}

expect is_name("hub-M12_front.1") and is_name("7".repeat(64))
expect not is_name(each("", "..", "-hub", "hub ", "hub/1", "hüb")) and not is_name("7".repeat(65))

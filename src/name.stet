// The name of a scene, a graphics card, a driver, a quality setting, a build or a milestone.
// Capitals and spaces are refused, so that one thing can't get a second count under another
// spelling.
pub type Name = Text
  where is_name(it), "must be 1 to 64 of a-z, 0-9, '.', '_' and '-', and begin with a-z or 0-9"

fn is_name(text: Str) -> Bool {
  1 <= text.size <= 64
    and text[0] is 'a'..='z' | '0'..='9'
    and text.bytes.all(byte => byte is 'a'..='z' | '0'..='9' | '.' | '_' | '-')
}

expect is_name("rtx-4090") and is_name("551.23") and is_name("a".repeat(64))
expect not ["", "RTX", "rtx ", "..", "a/b", "é"].any(text => is_name(text))
expect not is_name("a".repeat(65))

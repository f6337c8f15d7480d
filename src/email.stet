// Email addresses, which are how a person is recognized across workspaces, and where a key's mail
// goes.
import smtp
import unicode

// An address as someone wrote it. The product has already accepted it, so this is lenient.
pub type Address = Text where is_address(it), "must be an email address"

pub fn is_address(text: Str) -> Bool {
  (local, domain) = unicode.trim(text).cut_last('@')
  text.size <= 320 and not local.is_empty() and domain is some(name) and not name.is_empty()
}

// Evens out case, accents and the spaces at either end. `identity.key_for` says whose address it
// is. Don't send mail to the result, since it may be someone else's address: ß becomes ss, for one.
pub fn normalize(address: Str) -> Text { unicode.name_key(address) }

// Leaves out the characters that Unicode calls default-ignorable. Do this before normalizing, since
// one of them can keep an accent from its letter, or a space from being trimmed.
pub fn visible(address: Str) -> Text {
  if address.is_ascii() { return address }
  var kept = ""
  for char in address.chars {
    if not unicode.is_default_ignorable(char) { kept.push_char(char) }
  }

  kept
}

// An address that mail can be sent to.
pub type Mailable = Text
  where smtp.Address.parse_international(for_mail(it)) is not none,
    "must be one plain email address, such as ann@example.com"

// Returns the spelling to send mail to. Mail servers ignore the case of A to Z, but not always of
// other letters.
pub fn for_mail(address: Str) -> Text { unicode.trim(address).lower_ascii() }

expect normalize(" Ann@Example.COM ") == "ann@example.com"
expect normalize("ÉVA@example.com") == normalize("e\u{301}va@example.com")
expect ["", "ann", "@example.com", "ann@", " @ "].all(text => not is_address(text))

// A trace normalizes the address that it's asked for, which a statement has already normalized.
test "a stored address is its own spelling" (address: Text) {
  expect normalize(normalize(address)) == normalize(address)
}

test "that holds of the Latin, Greek and Cyrillic letters, even with an accent after it" {
  for code in 0..0x2200 {
    letter = Char.of(u32(code)) else continue
    for accent in ["", "\u{301}", "\u{307}", "\u{345}", "\u{345}\u{323}"] {
      stored = normalize("{letter}{accent}@{letter}")
      expect normalize(stored) == stored
    }
  }
}

// If it did, a report with that address would be refused by `State.rules`.
test "normalizing makes no character invisible" {
  for code in 0..0x30000 {
    char = Char.of(u32(code)) else continue
    stored = normalize(visible("{char}"))
    expect visible(stored) == stored
  }
}

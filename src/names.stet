// The names of teams, chips and boards. They appear in paths and in the names of downloaded files,
// so they're kept to characters that need no escaping in either.
import sql { Row }

pub type TeamName = Text where is_name(it), "must be 1 to 64 of a-z, 0-9, - and _"
pub type ChipName = Text where is_name(it), "must be 1 to 64 of a-z, 0-9, - and _"
pub type BoardName = Text where is_name(it), "must be 1 to 64 of a-z, 0-9, - and _"

pub type Kind = chip | board
pub Kind is Row

// Which of a team's chips or boards is being saved or deleted.
pub data Item { kind: Kind, name: Text }

const name_characters = ascii_set_where(c => c is 'a'..='z' | '0'..='9' | '-' | '_')

fn is_name(text: Str) -> Bool {
  1 <= text.size <= 64 and text.bytes.all(byte => name_characters.has(byte))
}

expect is_name("panel-7_rev2") and is_name("a".repeat(64))
expect not is_name(each("", "..", "a/b", "Panel", "a b", "é")) and not is_name("a".repeat(65))

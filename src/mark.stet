// A mark says what begins at an instruction: a lookup of some kind, or work outside any lookup.
import ./instruction { Register }
import ./name { is_name }

pub type KindName = Text where is_name(it)

pub type Work = lookup(kind: KindName, key: Register) | outside

pub data Mark { position: Size, begins: Work }

// Work outside is written as a lookup with no name, whose key is r0.
pub fn Mark.encode(self, edit bytes: List<u8>) {
  (kind, key): (Str, Register) = match @begins {
    :lookup(kind, key) => (kind, key)
    :outside => ("", 0)
  }

  bytes.put_le32(u32(@position))
  bytes.put_le32(key)
  bytes.put_le32(u32(kind.size))
  bytes.extend(kind)
}

// Returns none if the register doesn't exist, or the name isn't spelled like a label.
pub fn Work.decode(kind: [u8], key: u32) -> Work? {
  if kind.is_empty() and key == 0 { return :outside }
  :lookup(try KindName.of(try kind.utf8()), try Register.of(key))
}

// How a label, a constant or a kind of lookup is spelled.

pub fn is_name(text: Str) -> Bool {
  first = text.get(0) else return false
  not first.is_digit()
    and register_number(text) is none
    and text.bytes.all(byte => byte.is_letter() or byte.is_digit() or byte == '_')
}

pub fn register_number(text: Str) -> Int? { (try text.strip_prefix("r")).parse_digits(10) }

// Runs of keys that several tests type.

// Returns the keys that open a form, type over the field that's this far down, and accept it.
pub fn typing(opener: Str, field: Size, text: Str) -> Text {
  "{opener}{"\t".repeat(field)}\x15{text}\r"
}

// Returns the keys that give the selected microphone this latency.
pub fn latency(text: Str) -> Text { typing("\r", 8, text) }

// Putting inert texts together gives an inert text.
part of report

proof fn inert_sum(a: [u8], b: [u8]) {
  about is_inert(a + b)
  claim if is_inert(a) and is_inert(b) { is_inert(a + b) }
}

proof fn inert_join(parts: [[u8]], separator: [u8]) {
  about is_inert(parts.join(separator))
  claim if is_inert(separator) and every part in parts { is_inert(part) } {
    is_inert(parts.join(separator))
  }
}

import ./saved

// Returns the bytes of a saved block whose width is 5, with their slack.
pub fn saved_bytes(baskets: [List<u32>]) -> List<u8> {
  var bytes = List.filled(saved.slack_bytes, u8(0))
  for basket in baskets {
    for i, id in basket {
      saved.store(edit bytes, bytes.size - saved.slack_bytes, id, i == 0)
      bytes.grow_by(5, 0)
    }
  }

  bytes
}

// Cuts what's read from the terminal into batches. term_ui draws a frame after each, so a key that
// begins a batch is handled only once the keys before it have been drawn.
import extra/tui

// A replay has to be on a turn that's been drawn when it's taken over, or covered by the rules.
const turn_keys = ascii_set("t?")

pub type KeyBatches {
  waiting: Deque<List<u8>> = Deque(),
  // The read that's being handed out has one of `turn_keys`.
  pub readonly has_turn_key: Bool = false,
  paste: PasteTracker = PasteTracker {},
}

pub fn KeyBatches.new() -> KeyBatches { KeyBatches {} }

// Adds one read. Each turn key that was typed begins a batch.
pub fn KeyBatches.add(edit self, keys: [u8], max_batch: Size) {
  var batch = List<u8>()
  for byte in keys {
    is_turn_key = turn_keys.has(byte) and not @paste.is_under_way()
    if is_turn_key { @has_turn_key = true }

    // Even an empty batch is kept, so that a window that has just been enlarged is drawn first.
    if is_turn_key or batch.size == max_batch { @waiting.push_back(replace(edit batch, [])) }
    batch.push(byte)
    @paste.follow(byte)
  }

  @waiting.push_back(batch)
}

// Returns none once the last batch has been handled, and it's time for another read.
pub fn KeyBatches.next_batch(edit self) -> List<u8>? {
  if @waiting.is_empty() { @has_turn_key = false }
  @waiting.pop_front()
}

// How much of an unfinished paste or escape sequence the parser holds. It only has to be well over
// the six bytes that begin or end a paste. A longer paste comes out in pieces, which aren't used.
const max_pending_bytes = 64

// Tells keys from pasted text, which mustn't cost a frame for each letter t.
type PasteTracker { parser: tui.InputParser = tui.InputParser.new(max_pending_bytes) }

fn PasteTracker.is_under_way(self) -> Bool { @parser.bytes_to_end_paste() is not none }

fn PasteTracker.follow(edit self, byte: u8) {
  @parser.push([byte])
  while @parser.next() is not none {}
}

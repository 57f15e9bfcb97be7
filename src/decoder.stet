// Takes the channel's bytes as they come, and gives the piece of each good line to the assembler.

import codec
import ./assembler { Assembler, Outcome }
import ./base64
import ./batch { Batch }
import ./channel
import ./counter
import ./frame { Piece }
import ./line
import ./slot { Slot }

pub type Decoder {
  pub readonly assembler: Assembler,
  pub readonly damaged_count: Size = 0,
  text: List<u8>,        // The line that's arriving.
  text_size: Size? = 0,  // This is none once that line has outgrown `text`.
  record: List<u8>,      // Scratch space, so that a line is checked before it gets near a slot.
  batch: Batch,
  pub readonly unended: ProofOnly<List<u8>> = proof_only([]),  // All of the line that's arriving.
  // What each line so far carried.
  pub readonly readings: ProofOnly<List<Piece?>> = proof_only([]),
}
  claim @text.size == @record.size / 3 * 4 == line.max_length and channel.has_no_ending(@unended)
  claim if @text_size is some(size) {
    size <= @text.size and @text[..size] == @unended
  } else {
    @unended.size > @text.size
  }
  // The assembler has been given the pieces of the good lines, in order, and nothing else.
  claim @assembler.received == channel.pieces(@readings)
  claim @damaged_count == @readings.size - @assembler.received.size
  // Nothing else changes it, so a line that fails its own checksum never changes a slot.
  claim every method {
    @assembler.received.size > old @assembler.received.size or identical(@assembler, old @assembler)
  }

// Takes all the memory that decoding will ever need.
pub fn Decoder.new(slot_count: assembler.SlotCount, capacity: slot.Capacity) -> Decoder {
  claim result.unended.is_empty() and result.readings.is_empty()

  Decoder {
    assembler: Assembler(slot_count, capacity),
    text: List.filled(line.max_length, u8(0)),
    record: List.filled(line.max_length / 4 * 3, u8(0)),
    batch: Batch(),
  }
}

// Takes the next part of the input. Calls `handle` for each line that releases a frame or gives one
// up, with the assembler's closed slot. If that fails, the rest of the input is dropped.
pub fn Decoder.feed<E>(edit self, input: [u8], handle: fn(Outcome, Slot) fails E) {
  // Whichever reader takes a line, and wherever the input was cut, it's read as `channel` says.
  spec text = old @unended + input
  claim if succeeds {
    @readings == old @readings + channel.readings(text) and @unended == channel.unended(text)
  }

  claim @readings.is_prefix_of(old @readings + channel.readings(text))

  // Each piece of news is told once, before another piece can take the closed slot.
  claim tell.calls.size == news_count()
  claim before tell(outcome, _, _) {
    last Assembler.add returned found and found == outcome and outcome.is_news()
  }

  claim before Assembler.add(_, _) { tell.calls.size == news_count() }

  proof channel.no_line_ends([], @unended)
  var at: Size = 0
  while at < input.size {
    invariant at <= input.size and @unended == channel.unended(old @unended + input[..at])
    invariant @readings == old @readings + channel.readings(old @unended + input[..at])
    invariant @assembler.received.size > old @assembler.received.size
      or identical(@assembler, old @assembler)
    invariant tell.calls.size == news_count()
    decreases input.size - at

    spec start = at
    batched = if @text_size == 0 { @batch.fill(input[at..]) } else { 0 }
    if batched > 0 {
      at += batched
      proof channel.reading_goes_on(old @unended, input, start, at)
      @batch.check()
      spec (before, batch) = (@readings, @batch)
      var next: Size = 0
      while @add_batched(edit next) is some(outcome) {
        invariant identical(@batch, batch) and next <= @batch.count and @unended.is_empty()
        invariant @readings == before + batch.readings[..next]
        invariant @assembler.received.size > old @assembler.received.size
          or identical(@assembler, old @assembler)
        invariant tell.calls.size == news_count()
        decreases @batch.count - next

        tell(outcome, @assembler, handle)
      }
    } else {
      (used, found) = @feed_line(input[at..])
      at += used
      proof channel.reading_goes_on(old @unended, input, start, at)
      if found is some(outcome) and outcome.is_news() { tell(outcome, @assembler, handle) }
    }
  }
}

// News goes out only through here, so that a claim can name the call.
fn tell<E>(outcome: Outcome, assembler: Assembler, handle: fn(Outcome, Slot) fails E) {
  proved require assembler.backs(outcome)

  handle(outcome, assembler.closed_slot())
}

spec fn news_count() -> Int {
  Assembler.add.calls.count(call => call.result is some(outcome) and outcome.is_news())
}

// Whether any news has come from the last piece that was added, whose outcome this is.
spec fn is_all_the_news(found: Outcome?) -> Bool {
  if found is some(outcome) {
    news_count() == Int(outcome.is_news())
      and last Assembler.add returned latest
      and latest == outcome
  } else {
    news_count() == 0
  }
}

// Feeds the input, and only counts the frames that are released. Such claims on `feed` itself would
// take in its caller's `handle`, which may save a frame. Here they cover all of `feed` but that.
pub fn Decoder.count_released(edit self, input: [u8]) -> Size {
  claim never allocates
  claim never frees
  claim never panics except [counter.next]
  claim terminates

  var count: Size = 0
  @feed(input, (outcome, _) => if outcome is :released { count = counter.next(count) })
  count
}

// Adds the batch's pieces from `next` on, and stops after one whose outcome is news.
fn Decoder.add_batched(edit self, edit next: Size) -> Outcome? {
  proved require next <= @batch.count and @batch.is_checked()
  claim never allocates
  claim never frees
  claim never panics except [counter.next]
  claim terminates
  claim identical(@batch, old @batch) and @unended == old @unended
  claim if result is none { next == @batch.count } else { old next < next <= @batch.count }
  claim @readings == old @readings + @batch.readings[old next..next]
  claim is_all_the_news(result)
    and if result is some(outcome) { outcome.is_news() and @assembler.backs(outcome) }
  claim before Assembler.add(_, _) { news_count() == 0 }

  loop {
    invariant news_count() == 0
    invariant old next <= next <= @batch.count
      and @readings == old @readings + @batch.readings[old next..next]
    invariant @assembler.received.size > old @assembler.received.size
      or identical(@assembler, old @assembler)
    decreases @batch.count - next

    spec first = next
    next = add_middles(@batch, next, edit @assembler)
    proof channel.pieces_join(@readings, @batch.readings[first..next])
    @readings = proof_only(@readings + @batch.readings[first..next])
    if next >= @batch.count { return none }
    @readings = proof_only(@readings + [@batch.readings[next]])
    next += 1
    if line.fields_of(@batch.record(next - 1))?.piece() is some(piece) {
      outcome = @assembler.add(piece)
      if outcome.is_news() { return outcome }
    } else {
      @damaged_count = counter.next(@damaged_count)
    }
  }
}

// Nearly every piece neither starts nor ends its frame. This loop, which calls nothing, adds a run
// of those, and returns where it ends.
simd fn add_middles(batch: Batch, first: Size, edit assembler: Assembler) -> Size {
  proved require first <= batch.count and batch.is_checked()
  claim first <= result <= batch.count
  claim assembler.received == old assembler.received + channel.pieces(batch.readings[first..result])
  claim assembler.received.size == old assembler.received.size + result - first
  claim result > first or identical(assembler, old assembler)

  for i in first..batch.count {
    some(fields) = line.fields_of(batch.record(i)) else return i
    if not assembler.add_middle(fields) { return i }
  }

  batch.count
}

// Reads up to the end of the first line in the input, or all of it if no line ends there. Returns
// how many bytes that was, and the outcome if a good line ended.
fn Decoder.feed_line(edit self, input: [u8]) -> (Size, Outcome?) {
  claim never allocates
  claim never frees
  claim never panics except [counter.next]
  claim terminates

  // It always gets further, and nothing but a good line changes a slot.
  claim min(input.size, 1) <= result.0 <= input.size
  claim if result.1 is none { identical(@assembler, old @assembler) }
  claim @readings == old @readings + channel.readings(old @unended + input[..result.0])
  claim @unended == channel.unended(old @unended + input[..result.0])
  claim is_all_the_news(result.1) and if result.1 is some(outcome) { @assembler.backs(outcome) }
  claim before Assembler.add(_, _) { news_count() == 0 }

  end = input.find_in_or_end(line.endings)
  proof channel.no_line_ends([], @unended + input[..end])
  if @text_size is some(size) and size + end <= @text.size {
    @text[size..size + end].copy_from(input[..end])
    @text_size = size + end
  } else {
    @text_size = none
  }

  @unended = proof_only(@unended + input[..end])
  prove end == input.size or (old @unended + input[..end + 1])[..@unended.size] == @unended
  if end == input.size { (end, none) } else { (end + 1, @end_line()) }
}

fn Decoder.end_line(edit self) -> Outcome? {
  claim @unended.is_empty() and @readings == old @readings + channel.reading(old @unended)
  claim if result is none { identical(@assembler, old @assembler) }

  @readings = proof_only(@readings + channel.reading(@unended))
  @unended = proof_only([])
  if replace(edit @text_size, 0) is some(size) {
    text = @text[..size].trim()
    if text.is_empty() { return none }
    if accept(text, edit @record, edit @assembler) is some(outcome) { return outcome }
  }

  @damaged_count = counter.next(@damaged_count)
  none
}

// Returns none if the line is damaged.
fn accept(text: [u8], edit record: [u8], edit assembler: Assembler) -> Outcome? {
  proved require text.size * 3 / 4 <= record.size

  // A line that fails its own checksum never changes a slot.
  claim if not passes_checksum(text) { result is none and identical(assembler, old assembler) }
  claim if line.piece_in(text) is some(piece) {
    result is not none and assembler.received == old assembler.received + [piece]
  } else {
    result is none and identical(assembler, old assembler)
  }

  proof codec.base64_strict_is_unique(text, base64.unpadded)
  size = try base64.decode(text, edit record)
  assembler.add(try line.unpack(record[..size]))
}

spec fn passes_checksum(text: [u8]) -> Bool {
  codec.base64_decoded_strict(text, base64.unpadded) is some(record) and line.has_right_crc(record)
}

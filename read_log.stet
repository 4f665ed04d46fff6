// What a run has read so far, and how to tell whether another read is a repeat.
import ./handles { Source }
import ./outcomes { Stamp }

// Looking through so few reads is quicker than indexing them.
const few_reads = 8

// This can't hold a value, so however long ago a read was, it keeps no version alive.
pub data Read { source: Source, seen: Stamp }

// A read's position in its log, plus the number of reads that the graph had logged before that
// log's first. A value keeps the offset of the last read that was logged of it, by any run.
pub type Offset = Size

pub type ReadLog {
  pub readonly reads: List<Read> = [],
  first_offset: Offset = 0,

  // The sources of the first so many reads. It's only filled when an offset can't tell.
  indexed: Set<Source> = Set(),
}
  claim every source in @indexed {
    any earlier in @reads { earlier.source == source }
  }

pub fn ReadLog.new() -> ReadLog { ReadLog {} }

// Whether the run has read the source. A handle that leads nowhere has no offset.
pub fn ReadLog.has(edit self, source: Source, offset: Offset?) -> Bool {
  claim identical(@reads, old @reads)
  claim if result {
    any earlier in @reads { earlier.source == source }
  }

  if offset is some(last) {
    if last < @first_offset { return false }
    if @reads.get(last - @first_offset)?.source == source { return true }
  }

  // There's no offset, or a nested run has left its own.
  @search(source)
}

// Returns the read's offset. `logged` counts the reads that the graph has logged before this one.
pub fn ReadLog.add(edit self, next: Read, logged: Size) -> Offset {
  claim identical(@reads, old @reads + [next])

  if @reads.is_empty() { @first_offset = logged }
  @reads.push(next)
  @first_offset + @reads.size - 1
}

pub fn ReadLog.into_reads(take self) -> List<Read> { @reads }

fn ReadLog.search(edit self, source: Source) -> Bool {
  if @reads.first_items(few_reads).any(earlier => earlier.source == source) { return true }
  if @reads.size <= few_reads { return false }
  for earlier in @reads[@indexed.size..] { @indexed.add(earlier.source) }
  @indexed.has(source)
}

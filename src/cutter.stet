// Cuts the technician's typing into lines.
import ./backlog { Backlog }

pub type Line = whole(List<u8>) | too_long

const max_line_bytes = 1_048_576

pub type Cutter {
  // This is never passed on without its newline: "channel 1" may be the start of "channel 149".
  unfinished_line: List<u8> = [],
  is_skipping_line: Bool = false,
}
  claim @unfinished_line.size <= max_line_bytes

pub fn Cutter.new() -> Cutter { Cutter {} }

// Adds each line that these bytes finish.
pub fn Cutter.cut(edit self, bytes: [u8], edit lines: Backlog<Line>) {
  for byte in bytes {
    if byte == '\n' {
      if not @is_skipping_line { lines.push(:whole(replace(edit @unfinished_line, []))) }
      @is_skipping_line = false
    } else if @unfinished_line.size == max_line_bytes {
      // This doesn't wait for the newline, which may never come.
      lines.push(:too_long)
      @unfinished_line = []
      @is_skipping_line = true
    } else if not @is_skipping_line {
      @unfinished_line.push(byte)
    }
  }
}

pub fn Cutter.take_unfinished(edit self) -> Line { :whole(replace(edit @unfinished_line, [])) }

pub fn Line.is_blank(self) -> Bool { self is :whole(bytes) and bytes.trim().is_empty() }

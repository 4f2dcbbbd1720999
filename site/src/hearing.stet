// Sound reaches the ear some time after the browser makes it, and a key's event reaches the page
// some time after the key goes down. This works out what was being heard when the key went down.

// The browser's word that the sound for time `audio` left the speakers at the page's time `page`.
pub data Output { audio: F64, page: F64 }

// The audio clock and the page's, read together. Everything is in milliseconds.
pub data Clocks { audio: F64, page: F64, latency: F64, output: Output? }

const longest_believable_gap = 1000.0

pub fn Clocks.heard_at(self, page_time: F64) -> Int {
  heard = match @output {
    some(output) if @is_believable(output) => output.audio + (page_time - output.page)
    else => @audio - @latency - (@page - page_time)
  }

  heard.round().to_int() else panic("a clock's reading is a finite number")
}

// A browser reports zeros before its sound has started, and an old moment while it is interrupted.
fn Clocks.is_believable(self, output: Output) -> Bool {
  is_fresh = output.page > 0.0 and (@page - output.page).abs() < longest_believable_gap
  is_fresh and 0.0 <= @audio - output.audio < longest_believable_gap
}

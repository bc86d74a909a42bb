// Keeps Alt from being taken for Esc.
//
// A terminal sends Alt and a key as Esc and then that key's bytes, and term_ui reads nearly all of
// those as Alt. But it finds a plain Esc in Alt-Esc, and in Alt with a key whose sequence it
// doesn't know. A view can't tell that Esc from a real one, so it's dropped before term_ui sees it.
import colors
import screen_io { ScreenIo }
import extra/tui

const escape: u8 = 0x1b

// Passes every call on to the ScreenIo around it, and changes only what's read.
pub data AltFilter {}

pub AltFilter is ScreenIo {
  fn read(self, max_bytes: Size) -> ScreenIo.read {
    loop {
      answer = ScreenIo.read(max_bytes)
      :bytes(typed) = answer else return answer
      kept = without_false_escapes(typed)
      if not kept.is_empty() { return :bytes(kept) }
    }
  }

  fn size(self) -> (Int, Int) { ScreenIo.size() }
  fn palette(self) -> colors.ColorSupport { ScreenIo.palette() }
  fn is_full_screen(self) -> Bool { ScreenIo.is_full_screen() }
  fn hold(self) { ScreenIo.hold() }
  fn release(self) { ScreenIo.release() }
  fn draw(self, text: Str) -> ScreenIo.draw { ScreenIo.draw(text) }
  fn write(self, text: Str) { ScreenIo.write(text) }
  fn wait_for_resize(self) -> ScreenIo.wait_for_resize { ScreenIo.wait_for_resize() }
  fn suspend(self) -> ScreenIo.suspend { ScreenIo.suspend() }
}

// Drops each Esc that arrived beside another, and would be read as a key of its own.
fn without_false_escapes(typed: [u8]) -> List<u8> {
  var kept = List<u8>()
  for at, byte in typed {
    is_doubled = byte == escape and (typed.get(at - 1) == escape or typed.get(at + 1) == escape)
    if not (is_doubled and first_event(typed[at..]) is some(:key(:escape, :plain))) {
      kept.push(byte)
    }
  }

  kept
}

fn first_event(typed: [u8]) -> tui.Event? {
  var parser = tui.InputParser.new(typed.size)
  parser.push(typed)
  parser.flush()
  parser.next()
}

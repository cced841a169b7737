// Keeps track of frames that the terminal hasn't taken yet. term_ui waits only half a second for
// one, and then lets its timers run again, so the view has to ask before it moves the game on.
import screen_io { ScreenIo }

pub shared port Backlog = Frames { add, remove, is_empty }

pub type Frames { waiting: Size = 0 }

pub fn Frames.new() -> Frames { Frames {} }

fn Frames.add(edit self) { @waiting += 1 }

fn Frames.remove(edit self) { @waiting -= 1 }

fn Frames.is_empty(self) -> Bool { @waiting == 0 }

// Passes everything on to the real screen, and counts each frame until it's been taken.
pub data CountedScreen {}

pub CountedScreen is ScreenIo {
  forward size, palette, is_full_screen, hold, release, write, read, wait_for_resize, suspend

  fn draw(self, text: Str) -> ScreenIo.draw {
    Backlog.add()
    outcome = ScreenIo.draw(text)
    Backlog.remove()
    outcome
  }
}

// Lets workers that get ready in any order go one after another, by their files' positions from 0.
import tasks

pub shared port FileOrder = Line { is_next, advance, moved }

pub type Line { next: Int, notify: tasks.Notify }

pub fn Line.new() -> Line { Line { next: 0, notify: tasks.Notify.new() } }
pub fn Line.is_next(self, position: Int) -> Bool { position == @next }
pub fn Line.moved(self) -> tasks.Notify { @notify }

// Lets the next position go.
pub fn Line.advance(edit self) {
  @next += 1
  @notify.wake_all()
}

// Waits until all the earlier positions have gone. Returns false if it's canceled first.
pub fn wait_for(position: Int) -> Bool {
  FileOrder.moved().wait_until(forever, () => FileOrder.is_next(position))
}

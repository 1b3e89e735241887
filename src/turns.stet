// Lets tasks that get ready in any order go one after another, by their positions from 0 on.
import tasks

pub shared port Turns = Line { is_next, advance, moved }

pub type Line { next: Int, notify: tasks.Notify }

pub fn Line.new() -> Line { Line { next: 0, notify: tasks.Notify.new() } }
pub fn Line.is_next(self, position: Int) -> Bool { position == @next }
pub fn Line.moved(self) -> tasks.Notify { @notify }

// Ends the current turn.
pub fn Line.advance(edit self) {
  @next += 1
  @notify.wake_all()
}

// Waits until all the earlier positions have had their turns. Returns false if it's canceled first.
pub fn wait_for(position: Int) -> Bool {
  Turns.moved().wait_until(forever, () => Turns.is_next(position))
}

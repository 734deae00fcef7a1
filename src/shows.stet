// Plays a sculpture's shadows as an animation. The frames are all one height and have no control
// codes, so on any terminal each one scrolls into the place of the last, like a flip book.
import tasks
import server/listener
import ./heaps { JunkHeap }
import ./pictures
import ./replies
import ./shadows { Wall }
import ./stage { SculptureId }
import ./state { State }
import ./venues { Venue }

const beat = 500ms
const bars = 4  // In each bar, every lamp lights up once.

pub data Show { frames: List<Text>, last_line: Text }

fn frames_of(heap: JunkHeap) -> List<Text> {
  Wall.all.map(wall => "{pictures.frame(wall, heap.pieces).join("\n")}\n")
}

pub fn of_stage(game: State, venue: Venue) -> Show {
  current = game.stage_in(venue)
  summary = replies.status(venue, current)
  Show { frames: frames_of(current.heap), last_line: replies.ok([], summary) }
}

pub fn of_preserved(game: State, sculpture: SculptureId) -> Show {
  (dance, performance) = game.performance_of(sculpture)
  summary = "{dance.title}, {performance.score} points: {replies.credits(performance)}"
  Show { frames: frames_of(performance.heap), last_line: replies.ok([], summary) }
}

// Sends the frames, and returns the line that ends the reply.
pub fn Show.play(self, edit connection: listener.Connection) -> Text {
  for _ in 0..bars {
    for frame in @frames {
      if listener.is_draining() { return @last_line }
      connection.send(frame)
      connection.flush()
      if tasks.sleep(beat) is not :woke { fail listener.EndReason.aborted }
    }
  }

  @last_line
}

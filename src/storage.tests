import server/scenarios
import ./helpers { Story, story_with_song }
import ./main { play }
import ./passages { Content }

with scenarios

// Has the writer add passages of 40 KB until one is refused, or they've added 40 MB.
fn fill(story: Story) -> Int {
  (chapter, largest) = (story.add_chapter("More"), Content { text: "😀".repeat(10_000) })
  for added in 0..1_000 {
    if story.wren.post_call(Server.passages.add(story.id, chapter, largest)).status() != 200 {
      return added
    }
  }

  1_000
}

test "one account can't fill the server" {
  set_time_limit(5m)
  play(() => { expect fill(Story()) < 1_000 })
}

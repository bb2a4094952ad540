// The claims rest on facts.stet, and stop at what each export returns. So this checks the whole
// server against a second, plain account of NOTES.md, which uses neither that file nor the code.
import server/scenarios { kill, start }
import ./helpers { Relative, Story, Written, story_with_song }
import ./main { play }
import ./book
import ./decisions
import ./progress

type Who = rosa | tom
type Tags = nobody | rosa | both
type Words = sang | hummed
type Slot = first | last

type Step =
  | write(Tags)
  | revise(Slot, Words, Tags)
  | delete(Slot)
  | client_answers(Slot, agrees: Bool)
  | release(Slot, also_agree: Bool)
  | take_back(Slot)
  | reply(Slot, Who, agrees: Bool)
  | all_agree(Slot)
  | restart

type Steps = List<Step> where it.size <= 20

table Tags.people(self) -> List<Who> {
  :nobody => []
  :rosa   => [:rosa]
  :both   => [:rosa, :tom]
}

data Said { text: Text, agrees: Bool }

// `client_agrees` is none while the client is awaited.
data Plain {
  saved: Written,
  text: Text,
  tags: Tags,
  is_released: Bool = false,
  client_agrees: Bool? = none,
  said: Map<Who, Said> = Map(),
}

fn Plain.agrees(self, who: Who) -> Bool? {
  last = try @said.get(who)
  if last.text == @text { last.agrees } else { none }
}

fn Plain.is_open_to(self, who: Who) -> Bool { @is_released and @tags.people().has(who) }

fn Plain.is_cleared(self) -> Bool {
  @client_agrees == true and @tags.people().all(who => @is_open_to(who) and @agrees(who) == true)
}

// The passage after a yes from this relative, or from the client for none, if one is awaited.
fn Plain.after_yes(self, relative: Who?) -> Plain? {
  var after = copy self
  if relative is some(who) {
    if not @is_open_to(who) or @agrees(who) is not none { return none }
    after.said[who] = Said { text: @text, agrees: true }
  } else {
    is_held = not @is_released and @tags is not :nobody
    if @client_agrees == false or (@client_agrees == true and not is_held) { return none }
    (after.client_agrees, after.is_released) = (true, true)
  }

  after
}

data Scene { story: Story, chapter_id: Text, relatives: List<Relative>, passages: List<Plain> }

fn Scene.new() -> Scene {
  (story, song, rosa, tom) = story_with_song()
  plain = Plain {
    saved: song,
    text: "Rosa and Tom sang.",
    tags: :both,
    is_released: true,
    client_agrees: true,
  }

  Scene { story, chapter_id: song.chapter_id, relatives: [rosa, tom], passages: [plain] }
}

fn Scene.ids(self, tags: Tags) -> List<Text> {
  tags.people().map(who => copy @relatives[Int(who)].id)
}

fn verdict(agrees: Bool) -> Verdict {
  if agrees { :agreed } else { :wants_change("No.") }
}

// Takes the step on the server and in the model. One that doesn't apply is skipped.
fn Scene.take_step(edit self, step: Step) {
  story = copy @story
  match step {
    :write(tags) => {
      text: Text = "Passage {@passages.size}."
      @passages.push(Plain { saved: story.write(@chapter_id, text, @ids(tags)), text, tags })
    }
    :revise(slot, words, tags) => {
      at = @position(slot) else return
      (plain, text) = (copy @passages[at], Text("We {words.name}."))
      _ = story.wren.send(story.revising(plain.saved, text, @ids(tags)))
      if (text, tags) != (plain.text, plain.tags) {
        @passages[at] = Plain { saved: plain.saved, text, tags, said: plain.said }
      }
    }
    :delete(slot) => {
      at = @position(slot) else return
      story.wren.send(story.deleting(@passages.remove(at).saved))
    }
    :client_answers(slot, agrees) => {
      at = @position(slot) else return
      story.cora.send(story.answering(@passages[at].saved, verdict(agrees)))
      @passages[at].client_agrees = agrees
    }
    :release(slot, also_agree) => {
      at = @position(slot) else return
      edit plain = @passages[at]
      status = story.cora.post_call(story.releasing(plain.saved, also_agree: also_agree)).status()
      expect status == if plain.is_released or plain.tags is :nobody { 400 } else { 200 }
      if status == 200 { plain.is_released = true }
      if status == 200 and also_agree { plain.client_agrees = true }
    }
    :take_back(slot) => {
      at = @position(slot) else return
      story.cora.send(Server.decisions.take_back(story.id, @passages[at].saved.id))
      @passages[at].is_released = false
    }
    :reply(slot, who, agrees) => {
      at = @position(slot) else return
      edit plain = @passages[at]
      if not plain.is_open_to(who) { return }
      story.reply(@relatives[Int(who)], plain.saved, verdict(agrees))
      plain.said[who] = Said { text: plain.text, agrees }
    }
    :all_agree(slot) => {
      @take_step(:release(slot, false))
      @take_step(:client_answers(slot, true))
      for who in Who.all { @take_step(:reply(slot, who, true)) }
    }
    :restart => {
      kill()
      start([])
    }
  }
}

fn Scene.position(self, slot: Slot) -> Size? {
  if @passages.is_empty() { return none }
  if slot is :first { 0 } else { @passages.size - 1 }
}

fn Scene.compare(self) {
  cleared = @passages.filter(it => it.is_cleared()).map(it => copy it.text)
  printed = copy @story.cora.send(Server.book.today(@story.id)).chapters[0]
  expect printed.passages == cleared and printed.left_out == @passages.size - cleared.size

  overview = @story.cora.send(Server.progress.overview(@story.id))
  expect overview.chapters[0].is_ready == (0 < cleared.size == @passages.size)
  everyone: List<(Text, Who?)> = [("Cora", none), ("Rosa", some(:rosa)), ("Tom", some(:tom))]
  tallies = everyone.map(((name, who)) => {
    after = @passages.filter_map(it => it.after_yes(who))
    (copy name, Int(after.count(it => it.is_cleared())), Int(after.size))
  })

  expect overview.awaited.map(it => (Text(it.member.details.name), it.frees, it.waiting))
    == tallies.filter(it => it.2 > 0).sorted_by(it => (-it.1, -it.2))

  for who in Who.all {
    shown = @story.excerpts(@relatives[Int(who)])
    open = @passages.filter(it => it.is_open_to(who))
    expect shown.map(it => copy it.text) == open.map(it => copy it.text)
    expect shown.map(it => if it.answer is :awaited { none } else { some(it.answer is :agreed) })
      == open.map(it => it.agrees(who))
  }
}

test "the book, the overview and each relative's screen agree with a plain model" (steps: Steps)
    with scenarios {
  set_time_limit(5m)
  play(() => {
    var scene = Scene()
    for step in steps {
      scene.take_step(step)
      scene.compare()
    }
  })
}

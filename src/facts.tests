// The claims rest on facts.stet, and stop at what each export returns. So this checks the whole
// server against a second, plain account of NOTES.md, which uses neither that file nor the code.
import server/scenarios { kill, start }
import ./helpers { Relative, Story, Written, story_with_song }
import ./main { play }
import ./book
import ./chapters
import ./decisions
import ./progress
import ./saved/outline { Place }
import ./saved/wording { Note }

type Who = rosa | tom
type Tags = nobody | rosa | both
type Words = sang | hummed
type Slot = first | last

type Step =
  | write(Tags)
  | revise(Slot, Words, Tags)
  | delete(Slot)
  | client_answers(Slot, agrees: Bool)
  | release(Slot, also_agree: Bool)
  | take_back(Slot)
  | agree_to_rest(chapter: Slot)
  | reply(Slot, Who, agrees: Bool)
  | all_agree(Slot)
  | paste(after: Slot, Tags)
  | move(Slot, to_chapter: Slot, to_end: Slot)
  | move_after(Slot, Slot)
  | swap_chapters
  | split(Slot)
  | join(Slot)
  | restart

type Steps = List<Step> where it.size <= 20

table Tags.people(self) -> List<Who> {
  :nobody => []
  :rosa   => [:rosa]
  :both   => [:rosa, :tom]
}

data Said { text: Text, agrees: Bool }

// `client_agrees` is none while the client is awaited. `requests` has the note in each person's
// latest reply, if that asks for a change, and `carried` has the names and notes from before a
// split or a join.
data Plain {
  saved: Written,
  text: Text,
  tags: Tags,
  is_released: Bool = false,
  client_agrees: Bool? = none,
  said: Map<Who, Said> = Map(),
  requests: Map<Text, Text> = Map(),
  carried: List<(Text, Text)> = [],
}

fn Plain.hear(edit self, name: Str, verdict: Verdict) {
  @carried.retain(it => it.0 != name)
  _ = @requests.swap_remove(name)
  if verdict is :wants_change(note) { @requests[name] = note }
}

fn Plain.all_requests(self) -> List<(Text, Text)> {
  @carried + @requests.map((name, note) => (copy name, copy note))
}

fn Plain.is_in_the_rest(self) -> Bool { @client_agrees is none and @all_requests().is_empty() }

fn Plain.agrees(self, who: Who) -> Bool? {
  last = try @said.get(who)
  if last.text == @text { last.agrees } else { none }
}

fn Plain.is_open_to(self, who: Who) -> Bool { @is_released and @tags.people().has(who) }

fn Plain.is_cleared(self) -> Bool {
  @client_agrees == true and @tags.people().all(who => @is_open_to(who) and @agrees(who) == true)
}

// The passage after a yes from this relative, or from the client for none, if one is awaited.
fn Plain.after_yes(self, relative: Who?) -> Plain? {
  var after = copy self
  if relative is some(who) {
    if not @is_open_to(who) or @agrees(who) is not none { return none }
    after.said[who] = Said { text: @text, agrees: true }
  } else {
    is_held = not @is_released and @tags is not :nobody
    if @client_agrees == false or (@client_agrees == true and not is_held) { return none }
    (after.client_agrees, after.is_released) = (true, true)
  }

  after
}

// `passages` are in the order of the book, after each step.
data Scene {
  story: Story,
  chapter_ids: List<Text>,
  relatives: List<Relative>,
  passages: List<Plain>,
  notes: Int = 0,
}

fn Scene.new() -> Scene {
  (story, song, rosa, tom) = story_with_song()
  plain = Plain {
    saved: song,
    text: "Rosa and Tom sang.",
    tags: :both,
    is_released: true,
    client_agrees: true,
  }

  Scene {
    story,
    chapter_ids: [song.chapter_id, story.add_chapter("Two")],
    relatives: [rosa, tom],
    passages: [plain],
  }
}

fn Scene.ids(self, tags: Tags) -> List<Text> {
  tags.people().map(who => copy @relatives[Int(who)].id)
}

fn Scene.verdict(edit self, agrees: Bool) -> Verdict {
  @notes += 1
  if agrees { :agreed } else { :wants_change(Note.of("No {@notes}.") else never) }
}

// Takes the step on the server and in the model. One that doesn't apply is skipped.
fn Scene.take_step(edit self, step: Step) {
  story = copy @story
  match step {
    :write(tags) => {
      text: Text = "Passage {@passages.size}."
      @passages.push(Plain { saved: story.write(@chapter_ids[0], text, @ids(tags)), text, tags })
    }
    :revise(slot, words, tags) => {
      at = @position(slot) else return
      (plain, text) = (copy @passages[at], Text("We {words.name}."))
      _ = story.wren.send(story.revising(plain.saved, text, @ids(tags)))
      if (text, tags) != (plain.text, plain.tags) {
        @passages[at] = Plain { ..plain, text, tags, is_released: false, client_agrees: none }
      }
    }
    :delete(slot) => {
      at = @position(slot) else return
      story.wren.send(story.deleting(@passages.remove(at).saved))
    }
    :client_answers(slot, agrees) => {
      at = @position(slot) else return
      verdict = @verdict(agrees)
      story.cora.send(story.answering(@passages[at].saved, verdict))
      @passages[at].hear("Cora", verdict)
      @passages[at].client_agrees = agrees
    }
    :release(slot, also_agree) => {
      at = @position(slot) else return
      edit plain = @passages[at]
      status = story.cora.post_call(story.releasing(plain.saved, also_agree: also_agree)).status()
      expect status == if plain.is_released or plain.tags is :nobody { 400 } else { 200 }
      if status == 200 { plain.is_released = true }
      if status == 200 and also_agree {
        plain.client_agrees = true
        plain.hear("Cora", :agreed)
      }
    }
    :take_back(slot) => {
      at = @position(slot) else return
      story.cora.send(Server.decisions.take_back(story.id, @passages[at].saved.id))
      @passages[at].is_released = false
    }
    :agree_to_rest(chapter) => {
      id = copy @chapter_ids[Int(chapter)]
      (all, covered) = (@in_chapter(id), @in_chapter(id).filter(it => it.is_in_the_rest()))
      for plain in all {
        if plain.is_in_the_rest() { continue }
        expect story.cora.send(story.agreeing_to(id, [copy plain.saved])) fails e
          and e.code == "changed_elsewhere"
      }

      expect story.cora.send(story.agreeing_to(id, covered.map(it => copy it.saved)))
        == covered.size
      for edit plain in @passages {
        if plain.saved.chapter_id == id and plain.is_in_the_rest() {
          (plain.client_agrees, plain.is_released) = (true, plain.tags is not :nobody)
        }
      }
    }
    :reply(slot, who, agrees) => {
      at = @position(slot) else return
      verdict = @verdict(agrees)
      edit plain = @passages[at]
      if not plain.is_open_to(who) { return }
      story.reply(@relatives[Int(who)], plain.saved, verdict)
      plain.hear(["Rosa", "Tom"][Int(who)], verdict)
      plain.said[who] = Said { text: plain.text, agrees }
    }
    :all_agree(slot) => {
      @take_step(:release(slot, false))
      @take_step(:client_answers(slot, true))
      for who in Who.all { @take_step(:reply(slot, who, true)) }
    }
    :paste(slot, tags) => {
      at = @position(slot) else return
      before = copy @passages[at].saved
      ids = story.wren.send(
        story.pasting(before.chapter_id, :after(before.id), "We came.\nWe left.", @ids(tags))
      )
      for i, text in ["We came.", "We left."] {
        @passages.insert(at + 1 + i, Plain { saved: Written { ..before, id: ids[i] }, text, tags })
      }
    }
    :move(slot, chapter, end) => {
      at = @position(slot) else return
      var plain = @passages.remove(at)
      plain.saved.chapter_id = @chapter_ids[Int(chapter)]
      place: Place = if end is :first { :start } else { :end }
      story.wren.send(story.moving(plain.saved, plain.saved.chapter_id, place))
      @passages.insert(if end is :first { 0 } else { @passages.size }, plain)
    }
    :move_after(slot, other) => {
      if @passages.size < 2 { return }
      var plain = @passages.remove(@position(slot) else never)
      at = @position(other) else never
      plain.saved.chapter_id = @passages[at].saved.chapter_id
      story.wren.send(
        story.moving(plain.saved, plain.saved.chapter_id, :after(@passages[at].saved.id))
      )
      @passages.insert(at + 1, plain)
    }
    :swap_chapters => {
      story.wren.send(Server.chapters.move(story.id, @chapter_ids[1], @chapter_ids[0]))
      @chapter_ids.reverse()
    }
    :split(slot) => {
      at = @position(slot) else return
      whole = copy @passages[at]
      (start, some(rest)) = whole.text.cut(' ') else return
      (first, second) = story.split(whole.saved, start)
      @passages[at] = Plain {
        saved: first,
        text: start,
        tags: whole.tags,
        carried: whole.all_requests(),
      }

      @passages.insert(at + 1, Plain { ..@passages[at], saved: second, text: rest })
    }
    :join(slot) => {
      if @passages.size < 2 { return }
      at = if slot is :first { 0 } else { @passages.size - 2 }
      (a, b) = (copy @passages[at], copy @passages[at + 1])
      if a.saved.chapter_id != b.saved.chapter_id {
        expect story.join(a.saved, b.saved) fails _
        return
      }

      _ = @passages.remove(at + 1)
      @passages[at] = Plain {
        saved: story.join(a.saved, b.saved),
        text: "{a.text}\n\n{b.text}",
        tags: Tags.all[max(Int(a.tags), Int(b.tags))],
        carried: a.all_requests() + b.all_requests().filter(it => not a.all_requests().has(it)),
      }
    }
    :restart => {
      kill()
      start([])
    }
  }

  @passages = @chapter_ids.flat_map(id => @in_chapter(id))
}

fn Scene.in_chapter(self, id: Str) -> List<Plain> {
  @passages.filter(it => it.saved.chapter_id == id)
}

fn Scene.position(self, slot: Slot) -> Size? {
  if @passages.is_empty() { return none }
  if slot is :first { 0 } else { @passages.size - 1 }
}

fn Scene.compare(self) {
  today = @story.cora.send(Server.book.today(@story.id))
  overview = @story.cora.send(Server.progress.overview(@story.id))
  for i, id in @chapter_ids {
    all = @in_chapter(id)
    cleared = all.filter(it => it.is_cleared()).map(it => copy it.text)
    printed = today.chapters[i]
    expect printed.passages == cleared and printed.left_out == all.size - cleared.size
    expect overview.chapters[i].is_ready == (0 < cleared.size == all.size)

    entries = @story.entries(id)
    expect entries.map(it => (Text(it.version.content.text), it.relatives.size))
      == all.map(it => (copy it.text, it.tags.people().size))
    for at, entry in entries {
      carried =
        entry.earlier.flat_map(it => it.requests.map(request => (copy it.name, Text(request.note))))
      expect carried.sorted() == all[at].carried.sorted()
      expect entry.has_request == not all[at].all_requests().is_empty()
      expect (entry.version.client_answer is :awaited) == (all[at].client_agrees is none)
      expect entry.version.is_released == all[at].is_released
    }
  }

  everyone: List<(Text, Who?)> = [("Cora", none), ("Rosa", some(:rosa)), ("Tom", some(:tom))]
  tallies = everyone.map(((name, who)) => {
    after = @passages.filter_map(it => it.after_yes(who))
    (copy name, Int(after.count(it => it.is_cleared())), Int(after.size))
  })

  expect overview.awaited.map(it => (Text(it.member.details.name), it.frees, it.waiting))
    == tallies.filter(it => it.2 > 0).sorted_by(it => (-it.1, -it.2))

  for who in Who.all {
    shown = @story.excerpts(@relatives[Int(who)])
    open = @passages.filter(it => it.is_open_to(who))
    expect shown.map(it => copy it.text) == open.map(it => copy it.text)
    expect shown.map(it => if it.answer is :awaited { none } else { some(it.answer is :agreed) })
      == open.map(it => it.agrees(who))
  }
}

test "the book, the overview and each relative's screen agree with a plain model" (steps: Steps)
    with scenarios {
  set_time_limit(5m)
  play(() => {
    var scene = Scene()
    for step in steps {
      scene.take_step(step)
      scene.compare()
    }
  })
}

// Random steps seldom get this far.
test "a request that's carried through splits and joins agrees with the model" with scenarios {
  play(() => {
    var scene = Scene()
    steps: List<Step> = [
      :reply(:first, :tom, false), :client_answers(:first, false), :split(:first),
      :release(:last, false), :reply(:last, :rosa, false), :join(:first), :split(:first),
      :all_agree(:last), :restart, :move(:last, :last, :first), :swap_chapters,
      :move_after(:first, :last), :join(:first),
    ]

    for step in steps {
      scene.take_step(step)
      scene.compare()
    }

    expect scene.passages.map(it => it.carried.size) == [3]
  })
}

test "the rest of a chapter agrees with the model, as requests come and go" with scenarios {
  play(() => {
    var scene = Scene()
    steps: List<Step> = [
      :reply(:first, :tom, false), :revise(:first, :hummed, :rosa), :write(:both),
      :agree_to_rest(:first), :split(:first), :revise(:last, :sang, :nobody),
      :agree_to_rest(:first), :revise(:first, :sang, :both), :release(:first, false),
      :reply(:first, :tom, true), :take_back(:first), :agree_to_rest(:last), :agree_to_rest(:first),
      :restart,
    ]

    for step in steps {
      scene.take_step(step)
      scene.compare()
    }

    expect scene.passages.map(it => it.client_agrees) == [some(true), none, some(true)]
  })
}

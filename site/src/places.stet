// Choosing a place in a chapter. In a field or an address, that's "start", "end" or a passage's id.
import ../../src/manuscript { Entry }
import ../../src/saved/outline { Place }
import ./quoting

pub fn of(choice: Str) -> Place {
  match choice {
    "start" => :start
    "end" => :end
    else => :after(choice)
  }
}

pub fn choice_of(place: Place) -> Text {
  match place {
    :start => "start"
    :after(id) => id
    :end => "end"
  }
}

pub view PlaceField(entries: List<Entry>, edit choice: Text) {
  <label>
    "Place"
    <select value={edit @choice}>
      <option value="start">"At the start"</option>
      for entry in entries {
        <option value={entry.id}>
          "After {entry.number}: {quoting.opening(entry.version.content.text)}"
        </option>
      }
      <option value="end">"At the end"</option>
      if of(@choice) is :after(id) and not entries.any(entry => entry.id == id) {
        <option value={id}>"After a passage that's no longer there"</option>
      }
    </select>
  </label>
}

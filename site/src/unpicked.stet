// Names that are typed in a paste's tag fields and not picked, which an edit could take away.
import ./preview { Piece }

pub helper unpicked_names(pieces: [Piece]) {
  live rows = Set.of(pieces.map(piece => piece.row))

  // What's typed in each row's field, and what was in the rows that have gone.
  var typed = Map<Int, Text>()
  pub var dropped = List<Text>()

  task notice_dropped {
    restart on @rows

    for row, name in copy @typed {
      if @rows.has(row) { continue }
      if not name.is_empty() { @dropped.push(name) }
      _ = @typed.swap_remove(row)
    }
  }

  pub fn set(row: Int, name: Text) { @typed[row] = name }

  pub fn dismiss() { @dropped.clear() }
}

pub view DroppedNotice(unpicked: unpicked_names) {
  if unpicked.dropped.is_empty() { return }

  names = unpicked.dropped.map(name => "“{name}”").join(", ")

  <div class="row alert warning dropped" role="alert">
    <span>
      "An edit took away a tag field before you picked a relative in it. You had typed {names}."
    </span>
    <button type="button" class="small" on.click={unpicked.dismiss()}>"Dismiss"</button>
  </div>
}

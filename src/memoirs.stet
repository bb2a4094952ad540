// Starting a memoir, and listing one's own.
import server/backend { Tx, User }
import ./access
import ./state { Memoir, State, Title }

pub data Listed { key id: Text, title: Text }

export query mine(user: User, db: State) -> List<Listed> {
  access.own_memoirs(db, user).map(((id, memoir)) => Listed { id, title: memoir.title })
}

export mutation start(user: User, edit db: State, edit tx: Tx, title: Title) {
  db.memoirs.insert(tx.new_id(), Memoir { title, writer_id: user.id })
}

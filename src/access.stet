// Who may see and do what. Queries and mutations get their rows from these functions, and don't
// test the user themselves.
import server/backend { User }
import ./state { Memoir, State }

pub fn own_memoirs(db: State, user: User) -> List<(Text, Memoir)> {
  db.memoirs.all().to_list().filter(((_, memoir)) => memoir.writer_id == user.id)
}

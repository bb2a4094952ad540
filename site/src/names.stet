// What the writer's and the client's screens call someone.
import text_search
import ../../src/family { Member }

// Names run in families, so one that's shared is followed by the address, which never is.
pub fn told_apart(id: Str, name: Str, members: [Member]) -> Text {
  namesakes = members.filter(it => text_search.equals_no_case(it.details.name.trim(), name.trim()))
  if namesakes.size > 1 and namesakes.first_where(it => it.id == id) is some(member) {
    return "{name} <{member.details.email}>"
  }

  name
}

pub fn of(member: Member, members: [Member]) -> Text {
  told_apart(member.id, member.details.name, members)
}

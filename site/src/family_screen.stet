// The client and their relatives, and how far each has got with their invitation.
import avatar { Avatar }
import calls
import fields
import icons { Icon }
import extra/data_table
import widgets/dialog
import ../../src/family { Member, Status }
import ./family_forms { CorrectionDialog, NewRelativeDialog }
import ./memoir_layout { MemoirLayout }
import ./mentions

data Row { id: Text, name: Text, sought: Text, relation: Text, email: Text, status: Text }
Row is fields.Fields

table status_label(status: Status) -> Str {
  :not_invited => "Not told yet"
  :invited     => "Invited"
  :declined    => "Declined"
  :joined      => "Joined"
}

fn row_for(member: Member) -> Row {
  first_name = mentions.first_name(member.details.name)?.written else ""
  Row {
    id: member.id,
    name: member.details.name,
    sought: if member.role is :relative { first_name } else { "" },
    relation: if member.role is :client { "The client" } else { member.details.relation },
    email: "{member.details.email}",
    status: status_label(member.status),
  }
}

view FamilyScreen(memoir_id: Text) at "/memoirs/{memoir_id}/family" in MemoirLayout {
  live members = await Server.family.list(memoir_id)
  live columns = [
    data_table.column("name", "Name"),
    data_table.column("sought", "Looked for as", width: 160, cell_class: "sought"),
    data_table.column("relation", "Relation"),
    data_table.column("email", "Address", width: 260, cell_class: "address"),
    data_table.column("status", "Invitation", width: 130),
    data_table.actions_column("Actions", width: 110),
  ]
  live table = data_table.table(@members.map(row_for), row => row.id, @columns, is_paged: false)
  var is_adding = false

  <header>
    <hgroup>
      <h1>"Family"</h1>
      <p>
        "A relative hears nothing until the first passage about them is released. Check their address before then."
      </p>
    </hgroup>
    <button class="primary" on.click={@is_adding = true}>"Add a relative"</button>
  </header>
  <data_table.Table table={@table} label="Family">
    view cell(row, field) {
      member = @members.first_where(it => it.id == row.id) else return
      match field {
        "name" => <span class="row"><Avatar name={row.name}/><strong>{row.name}</strong></span>
        "email" => <Addresses member={member}/>
        "status" => <InvitationStatus status={member.status}/>
        "actions" => if member.may_change { <MemberButtons memoir_id={memoir_id} member={member}/> }
        else => "{@table.cell_text(row, field)}"
      }
    }
  </data_table.Table>
  if @is_adding {
    <NewRelativeDialog memoir_id={memoir_id} on.close={@is_adding = false}/>
  }
}

view Addresses(member: Member) {
  <div>
    <div>"{member.details.email}"</div>
    if member.first_address is some(first) {
      outcome = if first.was_declined { "and declined there" } else { "and didn't decline there" }
      <small class="warning">"First invited at {first.email}, {outcome}"</small>
    }
  </div>
}

view InvitationStatus(status: Status) {
  <span
    class="status"
    class.success={status is :joined}
    class.warning={status is :invited}
    class.danger={status is :declined}
  >
    {status_label(status)}
  </span>
}

view MemberButtons(memoir_id: Text, member: Member) {
  live name = member.details.name
  live decision = calls.deciding_on(member.details)
  var is_editing = false

  fn remove() {
    if await dialog.confirm("Remove {@name}?", accept: "Remove", is_destructive: true) {
      await Server.family.remove(memoir_id, member.id, @decision.seen)
    }
  }

  <button class="ghost icon" aria-label="Edit {@name}" on.click={@is_editing = true}>
    <Icon name={icons.pencil}/>
  </button>
  if member.role is :relative {
    <button class="ghost icon" aria-label="Remove {@name}" on.click={await remove()}>
      <Icon name={icons.trash_2}/>
    </button>
  }
  if @is_editing {
    <CorrectionDialog memoir_id={memoir_id} member={member} on.close={@is_editing = false}/>
  }
}

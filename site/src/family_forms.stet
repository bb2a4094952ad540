// The forms that add a relative, and correct someone's details.
import editing { Draft }
import widgets/dialog
import ../../src/family { Details, Member }
import ./layout { Field, FormButtons }

pub view NewRelativeDialog(memoir_id: Text, on.close) {
  var draft = Draft<Details>.blank()

  <dialog.Dialog aria-label="New relative" on.close={on.close()}>
    <form
      edits={edit @draft}
      key={memoir_id}
      on.submit={
        _ = await Server.family.add(memoir_id, form)
        on.close()
      }
    >
      <h2>"New relative"</h2>
      <DetailsFields details={edit @draft}/>
      <FormButtons submit="Add" on.cancel={on.close()}/>
    </form>
  </dialog.Dialog>
}

pub view CorrectionDialog(memoir_id: Text, member: Member, on.close) {
  var draft = Draft.of(member.details)

  <dialog.Dialog aria-label="Details" on.close={on.close()}>
    <form
      edits={edit @draft}
      key={member.id}
      on.submit={
        await Server.family.correct(memoir_id, member.id, form)
        on.close()
      }
    >
      <h2>"{member.details.name}'s details"</h2>
      <DetailsFields
        details={edit @draft}
        is_relative={member.role is :relative}
        has_joined={member.status is :joined}
      />
      <FormButtons submit="Save" on.cancel={on.close()}/>
    </form>
  </dialog.Dialog>
}

view DetailsFields(
  edit details: Draft<Details>,
  is_relative: Bool = true,
  has_joined: Bool = false,
) {
  <Field label="Name" value={edit @details.name} required autofocus autocomplete="off"/>
  if is_relative {
    <Field
      label="Relation to the client"
      placeholder="Younger sister"
      value={edit @details.relation}
    />
  }
  <Field
    label="Email"
    hint={
      if has_joined {
        "They've joined with this address."
      } else {
        "Whoever reads this address will answer for them."
      }
    }
    type="email"
    value={edit @details.email}
    readonly={has_joined}
    required
    autocomplete="off"
  />
}

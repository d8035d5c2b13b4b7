// The coordinators' list of accounts. Anyone else is refused, and gets the error page.
import editing { Draft }
import icons { Icon }
import messages
import extra/data_table { DataTable }
import widgets/dialog
import widgets/menus
import widgets/toasts
import ../../src/account
import ../../src/people { Person }
import ../../src/roles { Role }
import ./form_dialog { FormButtons, FormDialog }
import ./layout { Input }
import ./shell { Shell }
import ./steady { OneTapButton, PauseAfterMoves }

view PeopleScreen() at "/people" in Shell {
  live everyone = await Server.people.list()
  live me = await Server.account.me()
  live roles_to_give = Role.all.filter(it => @me.rights.may_give_roles or it is :visitor | :family)
  live columns = [
    data_table.column("name", say(:person)),
    data_table.column("email", say(:email)),
    data_table.column("role", say(:role_column)),
    data_table.actions_column(say(:actions), width: 190),
  ]
  live table = data_table.table(@everyone, person => person.id, @columns, default_sort: "role,name")
  var is_inviting = false
  var renaming: Text? = none  // The account's id.

  <title>{say(:title)}</title>
  <PauseAfterMoves shown={(@everyone, @table.page_number)}/>
  <header>
    <hgroup><h1>{say(:title)}</h1><p>{say(:lead)}</p></hgroup>
    <button class="primary" on.click={@is_inviting = true}>{say(:invite_family)}</button>
  </header>
  <DataTable table={@table} label={say(:title)}>
    view cell(person, field) {
      match field {
        "name" => <MarkedName person={person}/>
        "role" => <RoleBadges person={person}/>
        "actions" => <PersonActions
          person={person}
          choices={@roles_to_give}
          on.rename={@renaming = person.id}
        />
        else => "{@table.cell_text(person, field)}"
      }
    }
  </DataTable>
  if @is_inviting {
    <InviteDialog choices={@roles_to_give} on.close={@is_inviting = false}/>
  }
  if @everyone.first_where(it => it.id == @renaming) is some(person) {
    <RenameDialog person={person} on.close={@renaming = none}/>
  }
}

view MarkedName(person: Person) {
  <span class="row" style.flex-wrap="wrap">
    <span>{person.name}</span>
    if person.has_namesake { <span class="badge warning">{say(:same_name)}</span> }
  </span>
}

view RoleBadges(person: Person) {
  <span class="row">
    <span class="badge" class.warning={person.role is :visitor}>{say(:role(person.role))}</span>
    if person.is_invited { <span class="badge">{say(:invited)}</span> }
    if person.is_disabled { <span class="badge danger">{say(:disabled)}</span> }
  </span>
}

view PersonActions(person: Person, choices: [Role], on.rename) {
  if person.may_change and person.role is :visitor and not person.is_disabled {
    <OneTapButton
      class="small"
      aria-label="{say(:let_in)} {person.email}"
      on.click={await Server.people.let_in(person.id)}
    >
      {say(:let_in)}
    </OneTapButton>
  }
  <menus.Menu class="ghost icon" aria-label={say(:change(person.email))}>
    view label() { <Icon name={icons.ellipsis}/> }
    <menus.MenuItem on.click={on.rename()}>{say(:rename)}</menus.MenuItem>
    if person.may_change { <AccountItems person={person} choices={choices}/> }
  </menus.Menu>
}

view AccountItems(person: Person, choices: [Role]) {
  <hr/>
  for role in choices key role {
    <menus.RadioItem checked={role == person.role} on.click={await give_role(person, role)}>
      {say(:role(role))}
    </menus.RadioItem>
  }
  <hr/>
  <menus.MenuItem on.click={await set_disabled(person, not person.is_disabled)}>
    if person.is_disabled { {say(:enable)} } else { {say(:disable)} }
  </menus.MenuItem>
  if person.is_invited {
    <menus.MenuItem on.click={await Server.people.withdraw(person.id)}>
      {say(:withdraw)}
    </menus.MenuItem>
  }
}

fn give_role(take person: Person, role: Role) {
  if role is :visitor {
    is_sure = await confirm_leaving(person, say(:ask_visitor(person.name)), say(:make_visitor))
    if not is_sure { return }
  }

  await Server.people.set_role(person.id, role)
}

fn set_disabled(take person: Person, is_disabled: Bool) {
  if is_disabled {
    is_sure = await confirm_leaving(person, say(:ask_disable(person.name)), say(:disable))
    if not is_sure { return }
  }

  await Server.people.set_disabled(person.id, is_disabled)
}

// A visitor has no requests to end.
fn confirm_leaving(person: Person, question: Str, accept: Str) -> Bool {
  if person.role is :visitor { return true }
  await dialog.confirm(question, detail: say(:requests_end), accept: accept, is_destructive: true)
}

view RenameDialog(person: Person, on.close) {
  var draft = Draft<account.UserName>.of(person.name)

  <FormDialog title={say(:rename_account(person.email))} on.close={on.close()}>
    <form
      edits={edit @draft}
      key={person.id}
      on.submit={
        await Server.people.rename(person.id, form)
        on.close()
      }
    >
      <Input label={say(:new_name)} value={edit @draft} required autofocus autocomplete="off"/>
      <FormButtons on.cancel={on.close()}/>
    </form>
  </FormDialog>
}

view InviteDialog(choices: [Role], on.close) {
  <FormDialog title={say(:invite_family)} on.close={on.close()}>
    <form
      on.submit={
        await Server.people.invite(form)
        toasts.show(say(:invitation_sent), kind: :success)
        on.close()
      }
    >
      <Input label={say(:their_name)} name="name" required autocomplete="off"/>
      <Input label={say(:their_email)} name="email" type="email" required autocomplete="off"/>
      <label>
        {say(:their_role)}
        <select name="role" value="family">
          for role in choices key role { <option value={role}>{say(:role(role))}</option> }
        </select>
      </label>
      if choices.has(:admin) { <p class="muted">{say(:admin_warning)}</p> }
      <FormButtons accept={say(:invite)} on.cancel={on.close()}/>
    </form>
  </FormDialog>
}

table Say                     | text: Literal? {
  title                       | `People`
  lead                        | `Families can see who keeps each variety, so only let in people you know.`
  person                      | `Name`
  email                       | `Email`
  role_column                 | `Role`
  actions                     | `Actions`
  role(role: Role)            | `{role, select, visitor {Visitor} family {Family} coordinator {Coordinator} other {Admin}}`
  invited                     | `Invited`
  disabled                    | `Disabled`
  same_name                   | `Same name`
  rename                      | `Rename`
  rename_account(email: Text) | `Rename {email}`
  new_name                    | `New name`
  let_in                      | `Let in`
  change(email: Text)         | `Change {email}`
  enable                      | `Enable`
  disable                     | `Disable`
  ask_disable(name: Text)     | `Disable {name}?`
  ask_visitor(name: Text)     | `Make {name} a visitor?`
  make_visitor                | `Make them a visitor`
  requests_end                | `Their waiting requests for seed will end, and so will those that are waiting for them. Coming back reopens none.`
  withdraw                    | `Withdraw the invitation`
  invite_family               | `Invite a family`
  their_name                  | `Their name`
  their_email                 | `Their email`
  their_role                  | `Their role`
  admin_warning               | `An admin can demote or disable any other admin, including you.`
  invite                      | `Invite`
  invitation_sent             | `The invitation is on its way.`
}

Say is translated

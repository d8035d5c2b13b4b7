// A user's own account.
import messages
import ../../src/account
import ./layout { Input }
import ./shell { Shell }

view AccountScreen() at "/account" in Shell {
  live name = await Server.account.my_name()
  var is_changed = false

  <title>{say(:title)}</title>
  <h1>{@name}</h1>
  <form
    class="card"
    style.max-width="28rem"
    on.submit={
      @is_changed = false
      await Server.account.change_password(form)
      form.reset()
      @is_changed = true
    }
  >
    <Input
      label={say(:old_password)}
      name="old_password"
      type="password"
      required
      autocomplete="current-password"
    />
    <Input
      label={say(:new_password)}
      name="new_password"
      type="password"
      required
      autocomplete="new-password"
    />
    <button class="primary">{say(:change)}</button>
    <p role="status">
      if @is_changed { {say(:changed)} }
    </p>
  </form>
}

table Say      | text: Literal? {
  title        | `Your account`
  old_password | `Current password`
  new_password | `New password`
  change       | `Change password`
  changed      | `Your password has been changed.`
}

Say is translated

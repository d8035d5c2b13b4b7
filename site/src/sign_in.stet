// Signing in and joining. Either one loads the page afresh, at the same address.
import calls
import messages
import router
import ../../share/joining { anyone_may_join }
import ../../src/account
import ./layout { Input, PlainLayout }

// The query is refused until someone has signed in, and the error page then shows the form.
view SignInScreen() at "/sign-in" in PlainLayout {
  live name = await Server.account.my_name()

  task go_home { router.replace("/") }

  <h1>{@name}</h1>
}

pub view SignInForm() {
  var is_joining = false

  <div class="card stack sign-in">
    <h1>{say(:welcome)}</h1>
    if @is_joining {
      <JoinForm/>
    } else {
      <form on.submit={await Server.account.sign_in(form)}>
        <Input label={say(:email)} name="email" type="email" required autocomplete="username"/>
        <Input
          label={say(:password)}
          name="password"
          type="password"
          required
          autocomplete="current-password"
        />
        <button class="primary">{say(:sign_in)}</button>
        // This loads a new page, so that SignInAgain doesn't stay over it.
        <a href="/forgot-password" rel="external">{say(:forgot)}</a>
      </form>
    }
    if anyone_may_join {
      <button on.click={@is_joining = not @is_joining}>
        if @is_joining { {say(:back)} } else { {say(:create)} }
      </button>
    }
  </div>
}

// The server first answers by mailing a code. The form is then sent again with that.
view JoinForm() {
  var needs_code = false

  action join(name: account.UserName, email: Text, password: Text, code: Text?) {
    skip if running

    await Server.account.join(name, email, password, code) catch error {
      if error.kind is :uncertain and code is not none {
        fail calls.invalid("Your account may have been created. If you can't sign in, try again.")
      }

      fail error
    }

    if code is none { @needs_code = true }
  }

  <form on.submit={join(form)}>
    <Input
      label={say(:email)}
      name="email"
      type="email"
      required
      readonly={@needs_code}
      autocomplete="username"
      autofocus
    />
    <Input
      label={say(:family_name)}
      hint={say(:name_hint)}
      name="name"
      required
      autocomplete="name"
    />
    <Input
      label={say(:password)}
      name="password"
      type="password"
      required
      autocomplete="new-password"
    />
    <fieldset name="code">
      if @needs_code {
        <p role="status">{say(:code_sent)}</p>
        <Input label={say(:code)} name="code" required autocomplete="one-time-code" autofocus/>
      }
    </fieldset>
    <button class="primary">{say(:join)}</button>
  </form>
}

// For a session that ends while a screen is open. The same member signs in with no reload.
pub view SignInAgain() {
  // Escape does nothing, since there's no screen to go back to.
  <dialog aria-label={say(:again)} class="sign-in-again" on.cancel={}>
    <SignInForm/>

    // This follows the form so that it doesn't get the focus, where a typed space would press it.
    <div class="row">
      <p>{say(:ended)}</p>
      <button class="end" on.click={Nav.reload()}>{say(:as_visitor)}</button>
    </div>
  </dialog>
}

table Say     | text: Literal? {
  welcome     | `Welcome`
  email       | `Email`
  password    | `Password`
  sign_in     | `Sign in`
  forgot      | `Forgot your password?`
  back        | `Back`
  create      | `Create an account`
  family_name | `Name`
  name_hint   | `How your neighbors know your family.`
  code_sent   | `We've emailed you a code.`
  code        | `Code`
  join        | `Join`
  again       | `Sign in again`
  ended       | `Your session has ended.`
  as_visitor  | `Continue as a visitor`
}

Say is translated

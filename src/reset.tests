import test_tabs { open_tab }
import server/scenarios { anonymous, checkpoint }
import ./account { joined, mailed_code, sign_in_by_form, signed_in }
import ./main { play }
import ./people
import ./village

test "a mailed link replaces a forgotten password, and works once" with scenarios, test_tabs {
  play(() => {
    (old_session, tab, since) = (joined("ann"), open_tab("/sign-in"), checkpoint())
    tab.click("Forgot your password?")
    tab.type("Email", "ann@example.com")
    tab.click("Send a link")
    code = mailed_code("ann", since)

    tab.visit("/reset#{code}")
    tab.type("Password", "another-password")
    tab.click("Set password")
    tab.click("Sign in with it")
    sign_in_by_form(tab, "ann", "another-password")
    expect tab.is_visible("Account menu") and tab.address() == "/"
    expect old_session.send(Server.account.my_name()) fails e and e.kind is :signed_out
    expect anonymous().send(Server.reset.set_password(code, "a-third-password")) fails _
  })
}

test "someone who's invited switches to Spanish, and can still choose a password"
    with scenarios, test_tabs {
  play(() => {
    (admin, since) = (signed_in("admin"), checkpoint())
    admin.send(Server.people.invite("ann", "ann@example.com", :family))
    tab = open_tab("/reset#{mailed_code("ann", since)}")
    tab.click("Español")
    tab.type("Contraseña", "a-password")
    tab.click("Guardar la contraseña")
    expect tab.is_visible("Su contraseña está lista.")
  })
}

test "switching language changes nothing else in a screen's address" with scenarios, test_tabs {
  set_time_limit(120s)
  play(() => {
    admin = signed_in("admin")
    paths: List<Text> = [
      "/",
      "/suggestions",
      "/fields",
      "/seed",
      "/varieties",
      "/zones",
      "/people",
      "/account",
      "/varieties/{village.add_variety(admin, "Ruki")}",
      "/forgot-password",
      "/reset",
      "/nowhere",
    ]

    tab = admin.open_tab("/")
    for path in paths {
      for rest in ["", "#a-Code_1"] {
        tab.visit("{path}{rest}")
        for (label, language) in [("Español", "es"), ("English", "en")] {
          tab.click(label)
          expect tab.address() == "{path}?lang={language}{rest}"
        }
      }
    }
  })
}

import test_tabs { open_tab }
import server/scenarios { anonymous, checkpoint, wait }
import ./account
import ./helpers/accounts { invite, joined, mailed_code, signed_in }
import ./helpers/screens { sign_in_by_form }
import ./main { play }

test "a mailed link replaces a forgotten password, and works once" with scenarios, test_tabs {
  play(() => {
    (old_session, tab, since) = (joined("ann"), open_tab("/"), checkpoint())
    tab.click("Forgot your password?")
    tab.type("Email", "ann@example.com")
    tab.click("Send a link")
    code = mailed_code("ann", since)

    tab.visit("/reset#{code}")
    tab.type("Password", "another-password")
    tab.click("Set password")
    tab.click("Sign in with it")
    sign_in_by_form(tab, "ann", "another-password")
    expect tab.is_visible("Sign out")
    expect old_session.send(Server.account.my_name()) fails e and e.kind is :signed_out
    expect anonymous().send(Server.reset.set_password(code, "a-third-password")) fails _
  })
}

test "someone who is still invited can be mailed a new link, which replaces the old one"
    with scenarios {
  play(() => {
    first_code = invite(signed_in("admin"), "bo")
    wait(1h)

    asked_since = checkpoint()
    anonymous().send(Server.reset.send_link("bo@example.com"))
    second_code = mailed_code("bo", asked_since)
    expect anonymous().send(Server.reset.set_password(first_code, "a-password")) fails _
    anonymous().send(Server.reset.set_password(second_code, "a-password"))
    expect signed_in("bo").send(Server.account.my_name()) == "bo"
  })
}

import test_tabs { open_tab }
import server/scenarios { anonymous, checkpoint }
import ./account { joined, sign_in_by_form }
import ./mailbox { code_in, mailed_code, only_mail_to }
import ./main { play }
import ./reset

test "a mailed link replaces a forgotten password, and works once" with scenarios, test_tabs {
  play(() => {
    (old_session, tab, since) = (joined("ann"), open_tab("/forum"), checkpoint())
    tab.click("Forgot your password?")
    tab.type("Email", "ann@example.com")
    tab.click("Send a link")
    code = mailed_code("ann", since)

    tab.visit("/reset#{code}")
    tab.type("Password", "another-password")
    tab.click("Set password")
    tab.click("Sign in with it")
    sign_in_by_form(tab, "ann", "another-password")
    expect tab.is_visible("Account menu")
    expect old_session.send(Server.account.my_name()) fails e and e.kind is :signed_out
    expect anonymous().send(Server.reset.set_password(code, "a-third-password")) fails _
  })
}

test "the link goes only to the member's own address, however that was typed" with scenarios {
  play(() => {
    (_, since) = (joined("ann"), checkpoint())
    anonymous().send(Server.reset.send_link("ANN@Example.com"))
    code = code_in(only_mail_to("ann", since), "/reset")
    expect since.outgoing_calls("MAIL").size == 1
    expect since.places_reached(code) == [:mail("ann@example.com")]
  })
}

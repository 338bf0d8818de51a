// Scenes run the real main on a simulated network, disk and clock.
import test_tabs { open_tab }
import server/scenarios { checkpoint, wait }
import ./account { join_by_form, joined, sign_in_by_form }  // `joined` is for stet eval
import ./inbox { subjects }
import ./studio { lists }

// Starts the server and runs a scene. Put any settings that the server needs here, as in "LIMIT=5".
pub fn play(scene: fn()) {
  settings: [Str] = [
    "ADMIN_EMAIL=admin@example.com",
    "ADMIN_PASSWORD=a-password",
    "SMTP={scenarios.mail_relay_address("smtp")}",
    "MAIL_FROM=app@example.com",
    "SITE_URL=https://app.example",
  ]

  scenarios.run(main, settings: settings, scene)
}

test "the example in README.md goes as it says" with scenarios, test_tabs {
  play(() => {
    tab = open_tab("/")
    sign_in_by_form(tab, "admin", "a-password")
    tab.click("Post a class")
    for (field, typed) in [
      ("Title", "Lindy Hop"), ("Where", "Corn Hall"), ("Day", "2027-03-05"),
      ("Starts at", "19:30"), ("Largest imbalance", "0"),
    ] {
      tab.type(field, typed)
    }

    for button in ["Post class", "Sign out"] { tab.click(button) }
    join_by_form(tab, "Ann")
    for button in ["Lindy Hop", "Sign up as lead"] { tab.click(button) }
    expect tab.is_visible("You're the 1st lead in line")
    tab.click("Sign out")

    join_by_form(tab, "Bo")
    tab.click("Lindy Hop")
    expect tab.is_visible("You'd be in, following, and bring 1 dancer off the waiting list.")
    since = checkpoint()
    tab.click("Sign up as either")
    wait(1m)
    expect lists(tab) == ["Ann", "You", ""]
    expect subjects(since, "Ann") == ["You're in Lindy Hop on March 5, leading"]
  })
}

// Follows the example in README.md, step by step. Change the two together.
import test_tabs { css, open_tab }
import server/scenarios { becomes_true, checkpoint }
import ./helpers { mailed_code, pick, sign_in_by_form }
import ./main { play }

test "the README's example gives Ann's dislike and the next sample" with scenarios, test_tabs {
  set_time_limit(3m)
  play(() => {
    (office, since) = (open_tab("/"), checkpoint())
    sign_in_by_form(office, "admin", "a-password")
    for label in ["Sample book", "Start with the classics", "Couples", "Add a couple"] {
      office.click(label)
    }

    office.type("First client's name", "Ann")
    office.type("First client's email", "ann@example.com")
    office.type("Second client's name", "Ben")
    office.type("Second client's email", "ben@example.com")
    for label in ["Add and invite", "Hand over several"] { office.click(label) }
    for number in ["1", "6", "14"] { pick(office, "Samples to hand over", number) }
    office.click("Hand them over")

    anns = open_tab("/reset#{mailed_code("ann", since)}", browser: "private")
    anns.type("Password", "a-password")
    for label in ["Set password", "Sign in with it"] { anns.click(label) }
    sign_in_by_form(anns, "ann", "a-password")
    for label in ["Yes to No. 1", "Yes to No. 6", "No to No. 14"] { anns.click(label) }

    expect becomes_true(
      10s,
      () => office.texts(css(".taste:first-child .dislikes strong")) == ["Gold ink"],
    )
    expect office.texts(css(".spotlight :is(.caption, h2)")) == ["Show next", "No. 5 Garden script"]
    office.click("Ruled out (2)")
    expect office.texts(css(".ruled-out .sample-number")) == ["No. 4", "No. 11"]
  })
}

// Every helper that more than one file of tests uses, apart from `play`, which is in main.tests
// since it starts main.
//
// `Server.FILE.NAME(…)` makes the call that the page would. A client's `send` sends it and returns
// the result, or fails as it would on the page. `post_call` returns the whole reply.
//
// A helper that takes a sample's number looks it up first, as a screen that's up to date would, and
// panics if it can't. So to test a stranger or a stale screen, send the call yourself.
import calls { Edit, Seen }
import test_tabs { BrowserTab, css }
import server/scenarios {
  Checkpoint, Reply, TestClient, anonymous, as_user, becomes_true, checkpoint, last_as_reply,
}
import ../share/joining { anyone_may_join }
import ../share/lettering { Color, Ink, Sample, Style, Swatch, Verdict }
import ./account
import ./book
import ./classics
import ./couples { Details }
import ./handouts
import ./inks
import ./invitations { Contact }
import ./overview { Report }
import ./people
import ./reset
import ./review
import ./roles { Role }
import ./settling
import ./taste { Answer }

// ## People

// The settings in `play` add an admin, who is `signed_in("admin")`.
pub fn signed_in(name: Str) -> TestClient {
  signing_in = Server.account.sign_in("{name}@example.com", "a-password")
  as_user(name).with_login(anonymous().post_call(signing_in))
}

pub fn joined(name: Str) -> TestClient {
  if not anyone_may_join { return invited(name).0 }
  since = checkpoint()
  _ = post_join(name, none)
  as_user(name).with_login(post_join(name, mailed_code(name, since)))
}

pub fn post_join(name: Str, code: Text?) -> Reply {
  anonymous().post_call(Server.account.join(name, "{name}@example.com", "a-password", code))
}

// Returns someone whom the admin has invited, and their account's id.
pub fn invited(name: Str, role: Role = :client) -> (TestClient, Text) {
  (admin, since) = (signed_in("admin"), checkpoint())
  admin.send(Server.people.invite(name, "{name}@example.com", role))
  anonymous().send(Server.reset.set_password(mailed_code(name, since), "a-password"))
  (signed_in(name), id_of(admin, name))
}

pub fn id_of(staff: TestClient, name: Str) -> Text {
  everyone = staff.send(Server.people.list())
  copy (everyone.first_where(it => it.email == "{name}@example.com") else panic("not listed")).id
}

// Returns the code in the newest mail to them, which starts with that or with a link that ends in
// it.
pub fn mailed_code(name: Str, since: Checkpoint) -> Text {
  to_them: Text = "MAIL {name.lower_ascii()}@example.com"
  expect becomes_true(20s, () => not since.outgoing_calls(to_them).is_empty())
  line = copy last_as_reply(since.outgoing_calls(to_them)).body.lines()[0]
  Text(line.cut('#').1 else line)
}

pub fn sign_in_by_form(tab: BrowserTab, name: Str, password: Str) {
  tab.type("Email", "{name}@example.com")
  tab.type("Password", password)
  tab.click("Sign in")
}

// ## Samples

// The admin, with the classics in their book.
pub fn stocked_calligrapher() -> TestClient {
  calligrapher = signed_in("admin")
  calligrapher.send(Server.book.add_classics())
  calligrapher
}

// A classic as it was added, whatever has become of it since.
pub fn classic(number: Int) -> Seen<Sample> { Seen.of(classics.samples[number - 1]) }

pub fn upright_in(number: Int, ink: Ink) -> Sample {
  style = Style { slant: :upright, weight: :fine, flourishes: :plain, ink }
  Sample { number, name: "", style }
}

pub fn add_samples(calligrapher: TestClient, samples: [Sample]) {
  for sample in samples { calligrapher.send(Server.book.add(sample)) }
}

// A sample as the book shows it now.
pub fn in_book(calligrapher: TestClient, number: Int) -> Seen<Sample> {
  entries = calligrapher.send(Server.book.list()) catch _ { panic("they can't read their book") }
  find_sample(entries.map(it => it.sample), number)
}

fn find_sample(samples: [Sample], number: Int) -> Seen<Sample> {
  Seen.of(samples.first_where(it => it.number == number) else panic("No. {number} isn't shown"))
}

pub fn correct(calligrapher: TestClient, number: Int, change: fn(edit Sample)) {
  was = in_book(calligrapher, number).value
  var corrected = copy was
  change(edit corrected)
  _ = calligrapher.send(Server.book.correct(number, Edit.of(was, corrected)))
}

// The samples are numbered from 1, with those that were liked first.
pub fn answers_of(liked: [Style] = [], rejected: [Style] = []) -> List<Answer> {
  var answers = List<Answer>()
  for style in liked {
    answers.push(Answer { number: answers.size + 1, style, verdict: :yes })
  }

  for style in rejected {
    answers.push(Answer { number: answers.size + 1, style, verdict: :no })
  }

  answers
}

// ## Inks

pub fn add_ink(calligrapher: TestClient, name: Str, color: Color = "#b87333") -> Ink {
  calligrapher.send(Server.inks.add(inks.Details { name, color }))
}

pub fn ink_names(calligrapher: TestClient) -> List<Text> {
  calligrapher.send(Server.inks.list()).swatches.map(it => it.name)
}

pub fn ink_called(calligrapher: TestClient, name: Str) -> Ink {
  swatches = calligrapher.send(Server.inks.list()).swatches
  swatches.first_where(it => it.name == name)?.ink else panic("no ink is called {name}")
}

pub fn swatch_in(calligrapher: TestClient, ink: Ink) -> Swatch {
  lettering.swatch_of(calligrapher.send(Server.inks.list()).swatches, ink)
}

pub fn change_ink(calligrapher: TestClient, ink: Ink, name: Str, color: Color = "#b87333") {
  was = swatch_in(calligrapher, ink)
  change = Edit.of(inks.Details { name: was.name, color: was.color }, inks.Details { name, color })
  _ = calligrapher.send(Server.inks.update(ink, change))
}

pub fn delete_ink(calligrapher: TestClient, ink: Ink) {
  calligrapher.send(Server.inks.delete(Seen.of(swatch_in(calligrapher, ink))))
}

pub fn set_aside(calligrapher: TestClient, inks: [Ink]) {
  for ink in inks { calligrapher.send(Server.inks.set_in_use(ink, false)) }
}

pub fn bring_back(calligrapher: TestClient, ink: Ink) {
  calligrapher.send(Server.inks.set_in_use(ink, true))
}

// ## Couples

pub fn couples_listed(calligrapher: TestClient) -> List<Details> {
  calligrapher.send(Server.overview.list()).map(summary => summary.details)
}

pub fn details_of(first: Str, second: Str) -> Details {
  Details { first: contact(first), second: contact(second), wedding: none }
}

fn contact(name: Str) -> Contact { Contact { name, email: "{name.lower_ascii()}@example.com" } }

// A couple's id, and a client for each of the three people in their review.
pub data Wedding { id: Text, calligrapher: TestClient, first: TestClient, second: TestClient }

// Adds two new people as a couple, and has them accept their invitations.
pub fn wedding_of(calligrapher: TestClient, first: Str, second: Str) -> Wedding {
  since = checkpoint()
  id = calligrapher.send(Server.couples.add(details_of(first, second)))
  for name in [first, second] {
    anonymous().send(Server.reset.set_password(mailed_code(name, since), "a-password"))
  }

  Wedding {
    id,
    calligrapher,
    first: signed_in(first.lower_ascii()),
    second: signed_in(second.lower_ascii()),
  }
}

pub fn Wedding.hand_over(self, numbers: [Int]) {
  for number in numbers {
    @calligrapher.send(Server.handouts.hand_over(@id, in_book(@calligrapher, number)))
  }
}

pub fn Wedding.report(self) -> Report { @calligrapher.send(Server.overview.report(@id)) }

pub fn Wedding.held(self) -> List<Int> { @report().handed.map(it => it.sample.number) }

pub fn say(client: TestClient, id: Str, yes: [Int] = [], no: [Int] = []) {
  reviews = client.send(Server.review.mine()) catch _ { panic("they can't read their reviews") }
  held = reviews.filter(it => it.id == id).flat_map(it => it.cards.map(card => card.sample))
  for number in yes {
    client.send(Server.review.mark(id, find_sample(held, number), :yes))
  }

  for number in no {
    client.send(Server.review.mark(id, find_sample(held, number), :no))
  }
}

pub fn Wedding.both_say_yes(self, numbers: [Int]) {
  for client in [@first, @second] { say(client, @id, yes: numbers) }
}

pub fn Wedding.settle_on(self, number: Int) {
  @both_say_yes([number])
  @calligrapher.send(Server.settling.settle(@id, in_book(@calligrapher, number)))
}

pub fn verdicts_of(client: TestClient) -> List<Verdict?> {
  client.send(Server.review.mine())[0].cards.map(card => card.verdict)
}

// ## Reviews that are under way

// The tests that start from this review have answers that were worked out by hand.
//
//   No.  Slant    Weight  Flourishes  Ink       Ann  Ben
//    1   steep    fine    modest      black     yes  no
//    2   upright  medium  none        black     -    yes
//    3   gentle   bold    none        navy      no   yes
//    6   gentle   medium  modest      walnut    yes  yes
//    7   steep    medium  lavish      burgundy  -    -
//    8   upright  bold    modest      navy      -    no
//    9   steep    fine    modest      navy      yes  -
//   14   gentle   medium  modest      gold      no   yes
pub fn half_done() -> Wedding {
  wedding = wedding_of(stocked_calligrapher(), "Ann", "Ben")
  wedding.hand_over([1, 2, 3, 6, 8, 9, 14, 7])
  say(wedding.first, wedding.id, yes: [1, 6, 9], no: [3, 14])
  say(wedding.second, wedding.id, yes: [2, 3, 6, 14], no: [1, 8])
  wedding
}

// Ann and Ben, whose calligrapher has added the inks Copper and White, and has this book.
//
//   No.  Slant    Weight  Flourishes  Ink     Held
//    1   upright  fine    none        Gold    yes
//    2   upright  fine    none        Copper  yes
//    3   steep    bold    lavish      Copper
//    4   steep    bold    lavish      Gold
pub fn gold_or_copper() -> Wedding {
  cleo = signed_in("admin")
  (copper, _) = (add_ink(cleo, "Copper"), add_ink(cleo, "White", "#ffffff"))
  add_samples(cleo, [
    upright_in(1, :gold),
    upright_in(2, copper),
    steep_in(3, copper),
    steep_in(4, :gold),
  ])
  wedding = wedding_of(cleo, "Ann", "Ben")
  wedding.hand_over([1, 2])
  wedding
}

fn steep_in(number: Int, ink: Ink) -> Sample {
  Sample {
    number,
    name: "",
    style: Style { slant: :steep, weight: :bold, flourishes: :lavish, ink },
  }
}

// ## The page

pub fn open_report(wedding: Wedding) -> BrowserTab {
  wedding.calligrapher.open_tab("/couples/{wedding.id}")
}

// Types in a picker and presses Enter. This goes a letter at a time, since another option may be
// first until the name is whole.
pub fn pick(tab: BrowserTab, field: Str, typed: Str) {
  var so_far = ""
  for letter in typed.chars {
    so_far.push_char(letter)
    tab.type(field, so_far)
  }

  tab.press("enter")
}

// The inks that the first findings on the screen list, with how each stands.
pub fn ink_tags(tab: BrowserTab) -> List<Text> {
  tab.texts(css(":is(.own-findings, .taste:first-child) .feature-map dd:last-child .tag"))
}

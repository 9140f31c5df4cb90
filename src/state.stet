// What the server saves, and the rules that it follows. Rows are held in memory, and each change is
// synced to a log on disk before the reply is sent.
import time
import server/members
import server/saved_state
import server/store
import ../share/lettering { Sample, SampleName, SampleNumber, Style }
import ./roles { Role }

// A form shows the message that follows each `where`.
pub type UserName = Text
  where not it.is_blank() and it.char_count() <= 100, "Enter a name of up to 100 characters."

// A sample in a calligrapher's book. Its number is in its key. One that's retired isn't offered to
// any more couples.
pub data SavedSample { name: SampleName, style: Style, is_retired: Bool = false }

pub fn SavedSample.numbered(self, number: SampleNumber) -> Sample {
  Sample { number, name: @name, style: @style }
}

// The name is what their calligrapher calls them.
pub data Client { id: Text, name: UserName, email: Text }

pub data Couple { calligrapher_id: Text, first: Client, second: Client, wedding: time.Date? }
  where first.id != second.id and first.id != calligrapher_id and second.id != calligrapher_id

pub fn Couple.clients(self) -> List<Client> { [@first, @second] }

pub data CoupleIndexes { calligrapher: store.Index<Text> }

pub CoupleIndexes is store.Indexes<Text, Couple> {
  fn add_keys(edit self, _id: Text, couple: Couple) { @calligrapher.add(couple.calligrapher_id) }
}

// A sample that a couple has been handed. Its key says which.
pub data Handout { calligrapher_id: Text }

pub data HandoutIndexes { sample: store.Index<(Text, SampleNumber)> }

pub HandoutIndexes is store.Indexes<(Text, SampleNumber), Handout> {
  fn add_keys(edit self, key: (Text, SampleNumber), handout: Handout) {
    @sample.add((handout.calligrapher_id, key.1))
  }
}

pub type State {
  // By user id. Show these to others, and not email addresses.
  pub names: store.Table<Text, UserName> = store.Table(),

  // By calligrapher and number.
  pub samples: store.Table<(Text, SampleNumber), SavedSample> = store.Table(),

  // By id.
  pub couples: store.Table<Text, Couple, store.InMemory, CoupleIndexes> = store.Table(),

  // By couple and number.
  pub handouts: store.Table<(Text, SampleNumber), Handout, store.InMemory, HandoutIndexes> =
    store.Table(),
}

pub State is store.Tables

// How many couples hold one of a calligrapher's samples.
pub fn State.holder_count(self, calligrapher_id: Str, number: SampleNumber) -> Int {
  @handouts.count_by(it => it.sample, (calligrapher_id, number))
}

pub const database = saved_state.Database<State>.new()

// Users sign in with an email address that they've shown is theirs. Their session is in a cookie.
pub const store_options: saved_state.Options = saved_state.Options {
  members: members.Options {
    token_transport: :cookie,
    names: :confirmed_emails,
    // So that an admin who leaves can be removed by another.
    top_role: Role.admin.rank(),
  },
}

pub State is saved_state.Stored {
  keeps_members = true
  keeps_jobs = true
  staff_role = Role.calligrapher.rank()  // The lowest rank for an export that takes `Staff`.

  // This runs after every change, whichever mutation, job or sign-up made it. If a rule is broken,
  // nothing is saved. state.tests breaks each one on purpose.
  fn rules(before: State, after: State, edit tx: saved_state.Tx) {
    State { names, samples, couples, handouts } = after
    is_calligrapher = tx.role >= Role.calligrapher.rank()

    only_own_name = names.all_changes(before.names, (member_id, _, _) => member_id == tx.user_id)
    tx.guard_rule(
      "only a calligrapher can set someone else's name",
      only_own_name or is_calligrapher,
    )

    only_own_book = samples.all_changes(before.samples, ((calligrapher_id, _), _, _) => {
      calligrapher_id == tx.user_id and is_calligrapher
    })

    tx.guard_rule("only a calligrapher has a book, and only they can change it", only_own_book)

    only_own_couples = couples.all_old_rows(
      before.couples,
      couple => couple.calligrapher_id == tx.user_id,
    )
      and couples.all_new_values(
        before.couples,
        couple => couple.calligrapher_id,
        id => id == tx.user_id and is_calligrapher,
      )
    tx.guard_rule("only their calligrapher can add, change or remove a couple", only_own_couples)

    only_own_handouts = handouts.all_changes(before.handouts, ((couple_id, _), _, _) => {
      before.couples.get(couple_id)?.calligrapher_id == tx.user_id
    })

    tx.guard_rule(
      "only their calligrapher hands a couple samples, or takes them back",
      only_own_handouts,
    )
  }

  // These run after every change too, and a new release tests them on all the rows that it finds.
  fn invariants(before: State, after: State, edit checks: saved_state.Checks) {
    State { samples, couples, handouts, .. } = after

    from_own_book = handouts.all_changes(before.handouts, ((couple_id, number), _, handout) => {
      calligrapher_id = handout?.calligrapher_id else return true
      couples.get(couple_id)?.calligrapher_id == calligrapher_id
        and samples.has((calligrapher_id, number))
    })

    checks.guard_rule("a couple's samples are from their calligrapher's book", from_own_book)

    held_samples_stay = samples.all_changes(
      before.samples,
      ((calligrapher_id, number), _, sample) => {
        sample is not none or after.holder_count(calligrapher_id, number) == 0
      },
    )
    checks.guard_rule("a sample that a couple holds isn't deleted", held_samples_stay)

    nothing_left = couples.all_changes(before.couples, (id, _, couple) => {
      couple is not none or handouts.count_under(id) == 0
    })

    checks.guard_rule("a couple that's removed leaves nothing behind", nothing_left)
  }
}

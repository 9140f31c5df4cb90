// What the server saves. Rows are held in memory, and each change is synced to a log on disk before
// the reply is sent.
part rules

import time
import server/members
import server/private_rows { Private }
import server/saved_state
import server/store
import ../share/lettering {
  Color, Ink, InkId, InkName, Sample, SampleName, SampleNumber, Style, Swatch, Verdict,
  max_own_inks,
}
import ./roles { Role }

// A form shows the message that follows each `where`.
pub type UserName = Text
  where not it.is_blank() and it.char_count() <= 100, "Enter a name of up to 100 characters."

pub data OwnInk { id: InkId, name: InkName, color: Color }

// What a calligrapher has made of their list of inks. Their own are in the order they were added.
pub data InkList { own: List<OwnInk> = [], set_aside: List<Ink> = [] }
  where own.size <= max_own_inks and inks_in_use(own, set_aside).size > 0

fn inks_in_use(own: [OwnInk], set_aside: [Ink]) -> List<Ink> {
  claim every ink: Ink {
    result.has(ink)
      == (not set_aside.has(ink)
        and if ink is :own(id) {
          any it in own { it.id == id }
        })
  }

  (lettering.standard_inks + own.map(it => Ink.own(it.id))).filter(ink => not set_aside.has(ink))
}

pub fn InkList.in_use(self) -> List<Ink> { inks_in_use(@own, @set_aside) }

pub fn InkList.has(self, ink: Ink) -> Bool {
  claim result
    == if ink is :own(id) {
      any it in @own { it.id == id }
    } else {
      true
    }

  ink is not :own(_) or @own.any(it => ink == :own(it.id))
}

pub fn InkList.swatches(self) -> List<Swatch> {
  lettering.standard_swatches
    + @own.map(it => Swatch { ink: :own(it.id), name: it.name, color: it.color })
}

// A sample in a calligrapher's book. Its number is in its key. One that's retired isn't offered to
// any more couples.
pub data SavedSample { name: SampleName, style: Style, is_retired: Bool = false }

pub fn SavedSample.numbered(self, number: SampleNumber) -> Sample {
  Sample { number, name: @name, style: @style }
}

// The name is what their calligrapher calls them.
pub data Client { id: Text, name: UserName, email: Text }

// `chosen` is the sample that they've settled on, which closes their review.
pub data Couple {
  calligrapher_id: Text,
  first: Client,
  second: Client,
  wedding: time.Date?,
  chosen: SampleNumber? = none,
} where first.id != second.id and first.id != calligrapher_id and second.id != calligrapher_id

pub fn Couple.clients(self) -> List<Client> { [@first, @second] }

pub fn Couple.has_client(self, id: Str) -> Bool {
  // The rules and the code both call this, so only this claim would notice a mistake in it.
  claim result == any client in @clients() { client.id == id }

  id == @first.id or id == @second.id
}

pub data CoupleIndexes { calligrapher: store.Index<Text>, client: store.Index<Text> }

pub CoupleIndexes is store.Indexes<Text, Couple> {
  fn add_keys(edit self, _id: Text, couple: Couple) {
    @calligrapher.add(couple.calligrapher_id)
    @client.add(couple.first.id)
    @client.add(couple.second.id)
  }
}

// A sample that a couple has been handed. Its key says which.
pub data Handout { calligrapher_id: Text }

pub data HandoutIndexes { sample: store.Index<(Text, SampleNumber)> }

pub HandoutIndexes is store.Indexes<(Text, SampleNumber), Handout> {
  fn add_keys(edit self, key: (Text, SampleNumber), handout: Handout) {
    @sample.add((handout.calligrapher_id, key.1))
  }
}

// The couple, the sample's number, and the client whose verdict it is.
pub type VerdictKey = (Text, SampleNumber, Text)

pub data VerdictIndexes { client: store.Index<(Text, Text)> }

pub VerdictIndexes is store.Indexes<VerdictKey, Private<Verdict>> {
  fn add_keys(edit self, key: VerdictKey, _verdict: Private<Verdict>) {
    @client.add((key.0, key.2))
  }
}

pub type State {
  // By user id. Show these to others, and not email addresses.
  pub names: store.Table<Text, UserName> = store.Table(),

  // By user id, when their latest invitation expires. The accounts know that, but don't tell.
  pub invited_until: store.Table<Text, Moment> = store.Table(),

  // By calligrapher. One who has never changed their list has no row.
  pub inks: store.Table<Text, InkList> = store.Table(),

  // By calligrapher and number.
  pub samples: store.Table<(Text, SampleNumber), SavedSample> = store.Table(),

  // By id.
  pub couples: store.Table<Text, Couple, store.InMemory, CoupleIndexes> = store.Table(),

  // By couple and number.
  pub handouts: store.Table<(Text, SampleNumber), Handout, store.InMemory, HandoutIndexes> =
    store.Table(),

  // Each of these is private to its couple.
  pub verdicts: store.Table<VerdictKey, Private<Verdict>, store.InMemory, VerdictIndexes> =
    store.Table(),
}

pub State is store.Tables

pub fn State.ink_list(self, calligrapher_id: Str) -> InkList {
  claim if @inks.row(calligrapher_id) is some(list) {
    result == list
  } else {
    result.own.is_empty() and result.set_aside.is_empty()
  }

  @inks.get(calligrapher_id) else InkList {}
}

// How many couples hold one of a calligrapher's samples.
pub fn State.holder_count(self, calligrapher_id: Str, number: SampleNumber) -> Int {
  @handouts.count_by(it => it.sample, (calligrapher_id, number))
}

// How many samples a client has marked.
pub fn State.verdict_count(self, couple_id: Str, client_id: Str) -> Int {
  @verdicts.count_by(it => it.client, (couple_id, client_id))
}

pub const database = saved_state.Database<State>.new()

// Users sign in with an email address that they've shown is theirs. Their session is in a cookie.
pub const store_options: saved_state.Options = saved_state.Options {
  members: members.Options {
    token_transport: :cookie,
    names: :confirmed_emails,
    // So that an admin who leaves can be removed by another.
    top_role: Role.admin.rank(),
  },
}

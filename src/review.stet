// What a client sees and does: their couple's samples, and their own verdicts on them.
import calls { Seen }
import time
import server/backend { User }
import server/private_rows { Private }
import ../share/lettering { Sample, Swatch, Verdict }
import ./access { Viewer }
import ./account
import ./facts {
  are_held, both_said_yes, held_swatches, is_choice, is_client, is_held, is_open, is_taste_of, said,
}
import ./settling
import ./state { State }
import ./taste { Taste }

pub data Card { sample: Sample, verdict: Verdict?, both_like: Bool }

pub data Review {
  key id: Text,
  partner: Text,
  calligrapher: Text,
  wedding: time.Date?,
  cards: List<Card>,
  swatches: List<Swatch>,
  taste: Taste,
  chosen: Sample?,
}

// Nearly everyone has one, but a couple may be trying two calligraphers.
export query mine(user: User, db: State) -> List<Review> {
  claim if db.is_valid() { succeeds }
  claim if succeeds {
    every it in result {
      is_client(db, it.id, user.id) and it.is_true_for(db, user.id)
    }
  }

  claim if succeeds {
    every id: Text {
      if is_client(db, id, user.id) {
        any it in result { it.id == id }
      }
    }
  }

  // This is for the proof of secrecy.
  claim if succeeds {
    viewers = access.reviews_of(db, user)
    result.size == viewers.size and every i, viewer in viewers {
      review_for(db, viewer) returns _ and result[i] == review_for(db, viewer)
    }
  }

  access.reviews_of(db, user).map(viewer => review_for(db, viewer))
}

pub fn review_for(db: State, viewer: Viewer) -> Review {
  proved require viewer.is_current(db)
  claim if db.is_valid() { succeeds }
  claim if succeeds {
    result.id == viewer.couple_id and result.is_true_for(db, viewer.id)
  }

  // This is for the proof of secrecy.
  claim if succeeds {
    result.cards.map(it => it.sample) == access.handed(db, viewer)
      and result.taste == Taste.of(access.answers(db, viewer, viewer.id))
  }

  couple = viewer.couple
  samples = access.handed(db, viewer)
  Review {
    id: viewer.couple_id,
    partner: if viewer.id == couple.first.id { couple.second.name } else { couple.first.name },
    calligrapher: account.name_of(db, couple.calligrapher_id),
    wedding: couple.wedding,
    cards: samples.map(sample => Card {
      sample,
      verdict: access.verdict(db, viewer, viewer.id, sample.number),
      both_like: access.both_like(db, viewer, sample.number),
    }),
    swatches: access.swatches_for(db, viewer, samples),
    taste: Taste.of(access.answers(db, viewer, viewer.id)),
    chosen: access.chosen(db, viewer),
  }
}

// Whether a review has the couple's samples and inks, with this client's own verdicts and findings.
spec fn Review.is_true_for(self, db: State, client_id: Str) -> Bool {
  are_held(db, @id, @cards.map(card => card.sample))
    and (every card in @cards {
      card.verdict == said(db, @id, client_id, card.sample.number)
        and card.both_like == both_said_yes(db, @id, card.sample.number)
    })
    and @swatches == held_swatches(db, @id)
    and is_taste_of(db, @id, client_id, @taste)
    and is_choice(db, @id, @chosen)
}

// Saves the caller's own verdict, or takes it back if it's none.
export mutation mark(user: User, edit db: State, id: Text, seen: Seen<Sample>, verdict: Verdict?) {
  claim succeeds
    == (is_client(old db, id, user.id) and is_open(old db, id) and is_held(old db, id, seen.value))
  claim if succeeds {
    said(db, id, user.id, seen.value.number) == verdict
      and db.verdicts.differs_only_at((old db).verdicts, (id, seen.value.number, user.id))
  }

  viewer = access.as_client(db, user, id)
  settling.check_is_open(viewer.couple)
  number = seen.value.number
  seen.check_unchanged(access.handed_sample(db, viewer, number))
  if verdict is some(given) {
    db.verdicts.put((id, number, user.id), Private(id, given))
  } else {
    db.verdicts.remove((id, number, user.id))
  }
}

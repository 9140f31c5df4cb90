// Lemmas for the claims in secrecy.stet, which show that each part of a reply is the same in two
// states.
part of secrecy

// In one review, they have the same verdicts that this viewer may read, and the same samples that
// both like. Any inks may differ.
spec fn verdicts_look_alike_to_viewer(a: State, b: State, viewer: Viewer) -> Bool {
  differ_only_in_verdicts_inks_and_retirements(a, b)
    and viewer.is_current(a)
    and (every key: VerdictKey {
      if key.0 == viewer.couple_id
          and (viewer.id == key.2 or viewer.id == viewer.couple.calligrapher_id) {
        said(a, key.0, key.2, key.1) == said(b, key.0, key.2, key.1)
      }
    })
    and every number: SampleNumber {
      both_said_yes(a, viewer.couple_id, number) == both_said_yes(b, viewer.couple_id, number)
    }
}

proof fn same_handed(a: State, b: State, viewer: Viewer) {
  require differ_only_in_verdicts_inks_and_retirements(a, b), viewer.is_current(a)

  claim if access.handed(a, viewer) returns x and access.handed(b, viewer) returns y {
    identical(x, y)
  }
}

proof fn same_answers(a: State, b: State, viewer: Viewer, client_id: Str) {
  require verdicts_look_alike_to_viewer(a, b, viewer)

  claim if access.answers(a, viewer, client_id) returns x
      and access.answers(b, viewer, client_id) returns y {
    identical(x, y)
  }

  same_handed(a, b, viewer)
}

proof fn same_review(a: State, b: State, viewer: Viewer) {
  require verdicts_look_alike_to_viewer(a, b, viewer)

  claim if review.review_for(a, viewer) returns x and review.review_for(b, viewer) returns y {
    identical(x, review.Review { ..y, swatches: x.swatches })
  }

  same_handed(a, b, viewer)
  same_answers(a, b, viewer, viewer.id)
  if review.review_for(a, viewer) returns x and review.review_for(b, viewer) returns y {
    prove x.cards.size == y.cards.size
    prove every i in 0..x.cards.size { identical(x.cards[i], y.cards[i]) }
  }
}

proof fn same_swatches(a: State, b: State, viewer: Viewer) {
  require viewer.is_current(a), viewer.is_current(b)
  require held_swatches(a, viewer.couple_id) == held_swatches(b, viewer.couple_id)

  claim if review.review_for(a, viewer) returns x and review.review_for(b, viewer) returns y {
    identical(x.swatches, y.swatches)
  }
}

proof fn same_reviews(a: State, b: State, user: User) {
  require look_alike_to_client(a, b, user.id)

  claim if review.mine(user, a) returns x and review.mine(user, b) returns y { identical(x, y) }

  if review.mine(user, a) returns x and review.mine(user, b) returns y {
    viewers = access.reviews_of(a, user)
    prove every i in 0..x.size { identical(x[i], y[i]) } by {
      same_review(a, b, viewers[i])
      same_swatches(a, b, viewers[i])
    }
  }
}

proof fn same_verdicts(a: State, b: State, viewer: Viewer) {
  require verdicts_look_alike_to_viewer(a, b, viewer), viewer.id == viewer.couple.calligrapher_id

  claim if overview.with_verdicts(a, viewer) returns x
      and overview.with_verdicts(b, viewer) returns y {
    identical(x, y)
  }
}

proof fn same_summary(a: State, b: State, viewer: Viewer) {
  require verdicts_look_alike_to_viewer(a, b, viewer), viewer.id == viewer.couple.calligrapher_id
  require identical(a.inks.row(viewer.id), b.inks.row(viewer.id))

  claim if overview.summary_of(a, viewer) returns x and overview.summary_of(b, viewer) returns y {
    identical(x, y)
  }

  same_verdicts(a, b, viewer)
}

proof fn same_summaries(a: State, b: State, staff: Staff) {
  require look_alike_to_calligrapher(a, b, staff.id)

  claim if overview.list(staff, a) returns x and overview.list(staff, b) returns y {
    identical(x, y)
  }

  if overview.list(staff, a) returns x and overview.list(staff, b) returns y {
    viewers = access.couples_of(a, staff)
    prove every i in 0..x.size { identical(x[i], y[i]) } by { same_summary(a, b, viewers[i]) }
  }
}

proof fn same_report_parts(a: State, b: State, staff: Staff, id: Text) {
  require verdicts_look_alike_to_calligrapher(a, b, staff.id)

  claim if access.book(a, staff.id) returns x and access.book(b, staff.id) returns y {
    identical(x, y)
  }

  claim if access.as_calligrapher(a, staff.id, id) returns viewer
      and overview.with_verdicts(a, viewer) returns x
      and overview.with_verdicts(b, viewer) returns y {
    identical(x, y)
  }

  claim if access.as_calligrapher(a, staff.id, id) returns viewer
      and overview.with_verdicts(a, viewer) returns handed
      and overview.evidence_of(a, viewer, handed) returns x
      and overview.evidence_of(b, viewer, handed) returns y {
    identical(x, y)
  }

  // These are the only parts of a report that read a verdict.
  if access.as_calligrapher(a, staff.id, id) returns viewer {
    same_verdicts(a, b, viewer)
    same_answers(a, b, viewer, viewer.couple.first.id)
    same_answers(a, b, viewer, viewer.couple.second.id)
  }
}

// The rules that every change to the saved data has to follow.
part of state

pub State is saved_state.Stored {
  keeps_members = true
  keeps_jobs = true
  staff_role = Role.calligrapher.rank()  // The lowest rank for an export that takes `Staff`.

  // This runs after every change, whichever mutation, job or sign-up made it. If a rule is broken,
  // nothing is saved. Each `proved require` says that no change can break the rule above it, and
  // state.tests breaks each one on purpose.
  fn rules(before: State, after: State, edit tx: saved_state.Tx) {
    State { names, invited_until, inks, samples, couples, handouts, verdicts } = after
    is_calligrapher = tx.role >= Role.calligrapher.rank()

    only_own_name = names.all_changes(before.names, (member_id, _, _) => member_id == tx.user_id)
    kept_only_own_name = tx.keeps_rule(
      "only a calligrapher can set someone else's name",
      only_own_name or is_calligrapher,
    )
    proved require kept_only_own_name

    only_staff_invite =
      invited_until.all_changes(before.invited_until, (_, _, _) => is_calligrapher)
    kept_only_staff_invite = tx.keeps_rule("only a calligrapher invites people", only_staff_invite)
    proved require kept_only_staff_invite

    only_own_inks = inks.all_changes(before.inks, (calligrapher_id, _, _) => {
      calligrapher_id == tx.user_id and is_calligrapher
    })

    kept_only_own_inks =
      tx.keeps_rule("only a calligrapher has inks, and only they can change them", only_own_inks)
    proved require kept_only_own_inks

    only_own_book = samples.all_changes(before.samples, ((calligrapher_id, _), _, _) => {
      calligrapher_id == tx.user_id and is_calligrapher
    })

    kept_only_own_book =
      tx.keeps_rule("only a calligrapher has a book, and only they can change it", only_own_book)
    proved require kept_only_own_book

    only_own_couples = couples.all_old_rows(
      before.couples,
      couple => couple.calligrapher_id == tx.user_id and is_calligrapher,
    )
      and couples.all_new_values(
        before.couples,
        couple => couple.calligrapher_id,
        id => id == tx.user_id and is_calligrapher,
      )
    kept_only_own_couples =
      tx.keeps_rule("only their calligrapher can add, change or remove a couple", only_own_couples)
    proved require kept_only_own_couples

    only_own_handouts = handouts.all_changes(before.handouts, ((couple_id, _), _, _) => {
      before.couples.get(couple_id)?.calligrapher_id == tx.user_id and is_calligrapher
    })

    kept_only_own_handouts = tx.keeps_rule(
      "only their calligrapher hands a couple samples, or takes them back",
      only_own_handouts,
    )
    proved require kept_only_own_handouts

    // These two look at `before`, so a change can't get past them by reopening the review or
    // bringing the sample back as it goes.
    handed_while_open = handouts.all_changes(before.handouts, ((couple_id, _), old_handout, _) => {
      old_handout is not none or before.couples.get(couple_id)?.chosen is none
    })

    kept_handed_while_open =
      tx.keeps_rule("nothing is handed over while a couple is settled", handed_while_open)
    proved require kept_handed_while_open

    none_retired = handouts.all_changes(before.handouts, ((_, number), old_handout, handout) => {
      (none, some(added)) = (old_handout, handout) else return true
      before.samples.get((added.calligrapher_id, number))?.is_retired != true
    })

    kept_none_retired = tx.keeps_rule("a retired sample isn't handed over", none_retired)
    proved require kept_none_retired

    only_own_verdicts = verdicts.all_changes(
      before.verdicts,
      ((couple_id, _, client_id), _, verdict) => {
        client_id == tx.user_id or (verdict is none and not couples.has(couple_id))
      },
    )
    kept_only_own_verdicts =
      tx.keeps_rule("each client changes only their own verdicts", only_own_verdicts)
    proved require kept_only_own_verdicts

    only_while_open = verdicts.all_changes(before.verdicts, ((couple_id, _, _), _, _) => {
      couples.get(couple_id)?.chosen is none
    })

    kept_only_while_open =
      tx.keeps_rule("no verdict changes while a couple is settled", only_while_open)
    proved require kept_only_while_open
  }

  // These run after every change too, and a new release tests them on all the rows that it finds.
  fn invariants(before: State, after: State, edit checks: saved_state.Checks) {
    State { inks, samples, couples, handouts, verdicts, .. } = after

    in_own_ink = samples.all_changes(before.samples, ((calligrapher_id, _), old_sample, sample) => {
      ink = sample?.style.ink else return true
      :own(id) = ink else return true
      old_sample?.style.ink == ink
        or (inks.get(calligrapher_id) is some(list) and list.own.any(it => it.id == id))
    })

    kept_in_own_ink = checks.keeps_rule("a sample's ink is in its calligrapher's list", in_own_ink)
    proved require kept_in_own_ink

    used_inks_stay = inks.all_changes(before.inks, (calligrapher_id, _, _) => {
      after.keeps_used_inks(calligrapher_id, was: before.ink_list(calligrapher_id))
    })

    kept_used_inks_stay =
      checks.keeps_rule("an ink that a sample has isn't deleted", used_inks_stay)
    proved require kept_used_inks_stay

    from_own_book = handouts.all_changes(before.handouts, ((couple_id, number), _, handout) => {
      calligrapher_id = handout?.calligrapher_id else return true
      couples.get(couple_id)?.calligrapher_id == calligrapher_id
        and samples.has((calligrapher_id, number))
    })

    kept_from_own_book =
      checks.keeps_rule("a couple's samples are from their calligrapher's book", from_own_book)
    proved require kept_from_own_book

    held_samples_stay = samples.all_changes(
      before.samples,
      ((calligrapher_id, number), _, sample) => {
        sample is not none or after.holder_count(calligrapher_id, number) == 0
      },
    )
    kept_held_samples_stay =
      checks.keeps_rule("a sample that a couple holds isn't deleted", held_samples_stay)
    proved require kept_held_samples_stay

    on_own_samples = verdicts.all_changes(
      before.verdicts,
      ((couple_id, number, client_id), _, verdict) => {
        owner = verdict?.owner else return true
        owner == couple_id
          and handouts.has((couple_id, number))
          and couples.get(couple_id) is some(couple)
          and couple.has_client(client_id)
      },
    )
    kept_on_own_samples =
      checks.keeps_rule("a client only marks samples that their couple was handed", on_own_samples)
    proved require kept_on_own_samples

    marked_samples_stay = handouts.all_changes(before.handouts, (key, _, handout) => {
      handout is not none or verdicts.count_under(key) == 0
    })

    kept_marked_samples_stay =
      checks.keeps_rule("a sample that has been marked isn't taken back", marked_samples_stay)
    proved require kept_marked_samples_stay

    markers_stay = couples.all_changes(before.couples, (id, old_couple, new_couple) => {
      (some(was), some(couple)) = (old_couple, new_couple) else return true
      (couple.has_client(was.first.id) or after.verdict_count(id, was.first.id) == 0)
        and (couple.has_client(was.second.id) or after.verdict_count(id, was.second.id) == 0)
    })

    kept_markers_stay =
      checks.keeps_rule("a client who has marked a sample isn't replaced", markers_stay)
    proved require kept_markers_stay

    nothing_left = couples.all_changes(before.couples, (id, _, couple) => {
      couple is not none or handouts.count_under(id) == 0
    })

    kept_nothing_left =
      checks.keeps_rule("a couple that's removed leaves nothing behind", nothing_left)
    proved require kept_nothing_left

    both_like_choice = couples.all_changes(before.couples, (id, old_couple, new_couple) => {
      couple = new_couple else return true
      number = couple.chosen else return true
      yes = Private(id, Verdict.yes)
      old_couple?.chosen == number
        or (verdicts.get((id, number, couple.first.id)) == yes
          and verdicts.get((id, number, couple.second.id)) == yes)
    })

    kept_both_like_choice =
      checks.keeps_rule("a couple only settles on a sample that they both like", both_like_choice)
    proved require kept_both_like_choice

    // The guards above go by counts and by the rows that changed. This says that they're enough.
    proved require if before.is_valid() and checks.have_passed() { after.samples_are_valid() }
    proved require if before.is_valid() and checks.have_passed() { after.is_valid() }
  }
}

// Whether the calligrapher's list still has each ink that it had and that one of their samples is
// in.
fn State.keeps_used_inks(self, calligrapher_id: Str, was: InkList) -> Bool {
  claim result == every key: (Text, SampleNumber) {
    if key.0 == calligrapher_id
        and @samples.row(key) is some(sample)
        and was.has(sample.style.ink) {
      @ink_list(calligrapher_id).has(sample.style.ink)
    }
  }

  list = @ink_list(calligrapher_id)
  book = @samples.all().under(calligrapher_id).to_list()
  book.all(((_, sample)) => list.has(sample.style.ink) or not was.has(sample.style.ink))
}

// What's true of all the saved rows, after every change and whenever the server starts.
pub spec fn State.is_valid(self) -> Bool {
  @samples_are_valid() and @handouts_are_valid() and @verdicts_are_valid() and @choices_are_valid()
}

// Every sample has one of the six inks, or one that its own calligrapher has added.
spec fn State.samples_are_valid(self) -> Bool {
  every key: (Text, SampleNumber) {
    if @samples.row(key) is some(sample) and sample.style.ink is :own(id) {
      @inks.row(key.0) is some(list) and any it in list.own { it.id == id }
    }
  }
}

// Whatever a couple holds is in their own calligrapher's book.
spec fn State.handouts_are_valid(self) -> Bool {
  every key: (Text, SampleNumber) {
    if @handouts.row(key) is some(handout) {
      @couples.row(key.0)?.calligrapher_id == handout.calligrapher_id
        and @samples.row((handout.calligrapher_id, key.1)) is not none
    }
  }
}

// Each verdict is private to its couple, is from one of the two, and is on a sample that they hold.
spec fn State.verdicts_are_valid(self) -> Bool {
  every key: VerdictKey {
    if @verdicts.row(key) is some(verdict) {
      verdict.owner == key.0
        and @handouts.row((key.0, key.1)) is not none
        and @couples.row(key.0) is some(couple)
        and (key.2 == couple.first.id or key.2 == couple.second.id)
    }
  }
}

// For as long as a couple is settled, they both have a yes saved on their choice.
spec fn State.choices_are_valid(self) -> Bool {
  every id: Text {
    if @couples.row(id) is some(couple) and couple.chosen is some(number) {
      @verdicts.row((id, number, couple.first.id)) == Private(id, Verdict.yes)
        and @verdicts.row((id, number, couple.second.id)) == Private(id, Verdict.yes)
    }
  }
}

pub proof fn new_state_is_valid() { claim State {}.is_valid() }

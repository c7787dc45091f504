// What every change to the tables has to pass. This lists the rules, and rules/ defines them.
part of state

pub State is saved_state.Stored {
  // A token may be revoked while a request that used it is waiting for its turn to write.
  fn check_caller(self, user: saved_state.AppUser, _now: Moment) {
    claim succeeds == (user.key_hash is none or @people.row(user.id)?.token_hash == user.key_hash)

    hash = user.key_hash else return
    if @people.get(user.id)?.token_hash != hash { fail error.new(401, code: "token_revoked") }
  }

  // All of these are proved. Those that go through `tx.keeps_rule` are also checked at each change.
  // The others speak of every year or every route to graduation, so they never run. A
  // `proved require` has to be written here, since one in a helper isn't left to the routes.
  fn rules(before: State, after: State, edit tx: Tx) {
    // A new table won't compile until it's listed here, as a reminder to give it rules.
    State { people: _, years: _, curricula: _, evidence: _ } = after
    is_admin = tx.user_id == admin_name and tx.role == admin_role

    // rules/validity.stet
    if not tx.skips_proof {
      proved require stays_valid(before, after)
    }

    // rules/approval.stet
    kept_fixed = tx.keeps_rule("an approved map never changes", approved_is_fixed(before, after))
    proved require kept_fixed

    kept_approver = tx.keeps_rule(
      "only the committee approves, and only the map as it stands",
      committee_approves(before, after, tx.user_id),
    )
    proved require kept_approver

    if not tx.skips_proof {
      proved require approves_only_covered_maps(before, after)
      proved require new_curricula_have_routes(before, after)
    }

    // rules/administration.stet
    kept_people = tx.keeps_rule(
      "only the administrator manages people",
      admin_manages_people(before, after, is_admin),
    )
    proved require kept_people

    kept_names = tx.keeps_rule("a name always means the same person", names_stay(before, after))
    proved require kept_names

    kept_set_up =
      tx.keeps_rule("only the administrator sets up a year", admin_sets_up(before, after, is_admin))
    proved require kept_set_up

    // rules/evidence.stet
    kept_leads = tx.keeps_rule(
      "only a course's lead speaks for it",
      is_admin or leads_speak(before, after, tx.user_id),
    )
    proved require kept_leads

    kept_challengers = tx.keeps_rule(
      "only a member who doesn't lead a course sets or lifts its challenges",
      is_admin or members_challenge(before, after, tx.user_id),
    )
    proved require kept_challengers

    kept_challenges = tx.keeps_rule(
      "the administrator ends a challenge only by dropping its course or outcome",
      not is_admin or challenges_stay(before, after),
    )
    proved require kept_challenges

    kept_copies = tx.keeps_rule(
      "the administrator only copies or drops evidence",
      not is_admin or only_copies_or_drops(before, after),
    )
    proved require kept_copies

    if not tx.skips_proof {
      proved require only_leads_confirm(before, after, tx.user_id)
      proved require only_new_terms_unconfirm(before, after)
    }

    // rules/revisions.stet
    kept_revised = tx.keeps_rule(
      "each change to a map gives it a new revision",
      changes_are_revised(before, after),
    )
    proved require kept_revised

    kept_rising =
      tx.keeps_rule("a revision is never lowered or removed", never_goes_back(before, after))
    proved require kept_rising

    kept_needed = tx.keeps_rule(
      "a revision rises only when its map changes",
      revision_needs_change(before, after),
    )
    proved require kept_needed

    if not tx.skips_proof {
      proved require each_revision_names_one_map(before, after)
      proved require same_map_keeps_its_revision(before, after)
      proved require curriculum_changes_are_dated(before, after)
    }
  }
}

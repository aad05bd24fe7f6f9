// What the buyers can rely on when a delivery is withdrawn. None of this runs.
import ../rules { Plan, Rules }
import ../supply { Supply }
import ../switching { Outcome, rejections_in_last, standing_after }
import ./hindsight {
  is_withdrawn_by, level_at, outcome_at, outcomes_at, verdict_at, was_resubmitted_by,
}
import ./levels

// A delivery is withdrawn from its withdrawal on, whatever else happens to it, and never before.
pub proof fn it_stays_withdrawn(rules: Rules, supply: Supply, old_plans: [Plan], now: Size) {
  claim every number, outcome in outcomes_at(rules, supply, old_plans, now) {
    (outcome == :withdrawn) == any event in supply.events.first_items(now) {
      event.delivery == number and event.action is :withdrawn
    }
  }
}

spec fn without_withdrawn(outcomes: [Outcome]) -> [Outcome] {
  outcomes.filter(each => each != :withdrawn)
}

proof fn it_takes_no_place(outcomes: [Outcome], places: Int) {
  claim rejections_in_last(outcomes, places)
    == rejections_in_last(without_withdrawn(outcomes), places)

  if outcomes.size > 0 {
    it_takes_no_place(outcomes[..outcomes.size - 1], places)
    it_takes_no_place(outcomes[..outcomes.size - 1], places - 1)
  }
}

// Wherever withdrawn deliveries are, the level and the streak are just what the others give.
pub proof fn it_counts_for_nothing(rules: Rules, outcomes: [Outcome]) {
  claim standing_after(rules, outcomes) == standing_after(rules, without_withdrawn(outcomes))

  it_takes_no_place(outcomes, rules.rejection_window)
  if outcomes.size > 0 { it_counts_for_nothing(rules, outcomes[..outcomes.size - 1]) }
}

// Whether `later` resubmits `number`, directly or through others, which may be withdrawn.
spec fn descends_from(supply: Supply, later: Size, number: Int) -> Bool {
  decreases later

  original = supply.deliveries.get(later)?.resubmits else return false
  original == number or (original < later and descends_from(supply, original, number))
}

proof fn shares_a_first_delivery(supply: Supply, later: Size, number: Size) {
  require descends_from(supply, later, number)
  claim supply.deliveries.get(later)?.first_delivery
    == (supply.deliveries.get(number)?.first_delivery else number)
  decreases later

  if supply.deliveries.get(later)?.resubmits is some(original) and original != number {
    shares_a_first_delivery(supply, original, number)
  }
}

// While one resubmission stands, withdrawing others lets no delivery of its load add to a streak.
pub proof fn a_resubmitted_load_stays_out(
  rules: Rules,
  supply: Supply,
  old_plans: [Plan],
  now: Size,
  later: Size,
  number: Size,
) {
  require descends_from(supply, later, number)
  require supply.deliveries.get(later) is some(delivery) and delivery.began < now
  require not is_withdrawn_by(supply, now, later)
  claim outcome_at(rules, supply, old_plans, now, later) != :accepted
  claim outcome_at(rules, supply, old_plans, now, number) != :accepted

  shares_a_first_delivery(supply, later, number)
}

// A delivery's number once another has been entered at `added`.
spec fn moved(number: Int, added: Int) -> Int {
  if number < added { number } else { number + 1 }
}

// By some point, one history has all the deliveries that another has, of the same loads and with
// the same verdicts, and a withdrawn one too, whose number is `added`. That may be anywhere, and
// may be a resubmission.
pub proof fn as_if_never_entered(
  rules: Rules,
  more: Supply,
  fewer: Supply,
  more_plans: [Plan],
  fewer_plans: [Plan],
  more_now: Size,
  fewer_now: Size,
  added: Size,
) {
  spec longer = outcomes_at(rules, more, more_plans, more_now)
  spec shorter = outcomes_at(rules, fewer, fewer_plans, fewer_now)

  require longer.size == shorter.size + 1
  require added <= shorter.size and is_withdrawn_by(more, more_now, added)
  require every number in 0..shorter.size {
    verdict_at(rules, more, more_plans, more_now, moved(number, added))
        == verdict_at(rules, fewer, fewer_plans, fewer_now, number)
      and match fewer.deliveries.get(number)?.first_delivery {
        some(first) =>
          more.deliveries.get(moved(number, added))?.first_delivery == moved(first, added)
        none => more.deliveries.get(moved(number, added))?.first_delivery is none
      }
  }

  claim level_at(rules, more, more_plans, more_now)
    == level_at(rules, fewer, fewer_plans, fewer_now)
  claim standing_after(rules, longer).goal(rules) == standing_after(rules, shorter).goal(rules)

  begun_are_the_first(more, more_now)
  begun_are_the_first(fewer, fewer_now)
  prove every number in 0..shorter.size {
    was_resubmitted_by(more, more_now, moved(number, added))
      == was_resubmitted_by(fewer, fewer_now, number)
  } by {
    prove every at in 0..more.deliveries.size {
      if stands_as_resubmission_of(more, more_now, at, moved(number, added)) {
        stands_as_resubmission_of(fewer, fewer_now, if at < added { at } else { at - 1 }, number)
      }
    }

    prove every at in 0..fewer.deliveries.size {
      if stands_as_resubmission_of(fewer, fewer_now, at, number) {
        stands_as_resubmission_of(more, more_now, moved(at, added), moved(number, added))
      }
    }
  }

  prove every number in 0..shorter.size { longer[moved(number, added)] == shorter[number] }
  prove longer == shorter[..added] + [Outcome.withdrawn] + shorter[added..]
  prove without_withdrawn(longer) == without_withdrawn(shorter)
  it_counts_for_nothing(rules, longer)
  it_counts_for_nothing(rules, shorter)
  levels.switching_follows_the_table(rules, longer)
  levels.switching_follows_the_table(rules, shorter)
}

proof fn begun_are_the_first(supply: Supply, now: Size) {
  spec begun = supply.events.first_items(now).count(event => event.action is :began)
  claim begun <= supply.deliveries.size
  claim every number, delivery in supply.deliveries { (number < begun) == (delivery.began < now) }

  decreases now

  if now > 0 { begun_are_the_first(supply, now - 1) }
}

spec fn stands_as_resubmission_of(supply: Supply, now: Size, at: Int, number: Int) -> Bool {
  supply.deliveries.get(at) is some(later)
    and later.first_delivery == number
    and later.began < now
    and not is_withdrawn_by(supply, now, at)
}

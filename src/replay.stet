// Replays a supply's events through the supplied rules, or through the old Python record.
import ./ledger { Ledger, Verdict }
import ./old_record { Record }
import ./rules { Level, Rules }
import ./supply { Supply }

// What one system made of one delivery.
pub data Finding {
  sample_size: Int,                     // what it asked for when sampling began
  first_verdict: Verdict = :undecided,  // before any correction
  verdict: Verdict = :undecided,
}

pub data Replay { findings: List<Finding>, next_sample_size: Int }

fn Finding.decide(edit self, verdict: Verdict) {
  @first_verdict = verdict
  @verdict = verdict
}

// Also returns the level for the next delivery.
pub fn by_rules(rules: Rules, supply: Supply) -> (Replay, Level) {
  var book = Ledger.new(rules), findings = List<Finding>()
  for event in supply.events {
    delivery = event.delivery
    match event.action {
      :began => {
        findings.push(Finding { sample_size: rules.plan(book.level()).sample_size })
        _ = book.begin(is_resubmitted: supply.deliveries[delivery].resubmits is not none)
      }
      :measured(_, grades) => {
        book.measure(delivery, grades)
        findings[delivery].decide(book.verdict(delivery))
      }
      :corrected(index, _, grade) => {
        book.correct(delivery, index, grade)
        findings[delivery].verdict = book.verdict(delivery)
      }
    }
  }

  (Replay { findings, next_sample_size: rules.plan(book.level()).sample_size }, book.level())
}

pub fn by_old_record(supply: Supply) -> Replay {
  var record = Record.open(), findings = List<Finding>()
  for event in supply.events {
    lot = event.delivery
    match event.action {
      :began => {
        findings.push(Finding { sample_size: record.sample_size(supply.mill, supply.species) })
        record.open_lot(lot, supply.mill, supply.species)
      }
      :measured(boards, _) => findings[lot].decide(verdict_of(record.enter_results(lot, boards)))
      :corrected(index, board, _) => {
        findings[lot].verdict = verdict_of(record.amend(lot, index, board))
      }
    }
  }

  Replay { findings, next_sample_size: record.sample_size(supply.mill, supply.species) }
}

fn verdict_of(is_accepted: Bool) -> Verdict {
  if is_accepted { :accepted } else { :rejected }
}

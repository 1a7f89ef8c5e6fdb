// Diagrams and their tallies are compared with a plain ledger, which only lists who gave what to
// whom.

type Who = Int where 0 <= it <= 5

type Step =
  | commend(head: Who, recipient: Who)
  | pass(on: u8, from: Who, to: Who, points: diagram.Points)

data Gift { commendation: Int, from: Who, to: Who, points: Int, is_first: Bool }

fn balance(gifts: [Gift], who: Who) -> Int {
  gifts.filter(it => it.to == who).sum(it => it.points)
    - gifts.filter(it => it.from == who and not it.is_first).sum(it => it.points)
}

test "passes and totals agree with a ledger" (steps: List<Step>) {
  var diagrams = List<Diagram>(), ledger = List<Gift>()
  for step in steps {
    match step {
      :commend(from, to) => {
        diagram = Diagram("{from}", "{to}", "Well done.", Moment.epoch()) catch _ { continue }
        ledger.push(Gift { commendation: diagrams.size, from, to, points: 100, is_first: true })
        diagrams.push(diagram)
      }
      :pass(on, from, to, points) => {
        if diagrams.is_empty() { continue }
        at = Int(on) % diagrams.size
        gifts = ledger.filter(it => it.commendation == at)
        is_fair =
          points <= balance(gifts, from) and not gifts.any(it => to == it.to or to == it.from)
        is_refused =
          diagrams[at].pass_on("{from}", "{to}", points, "Thanks.", Moment.epoch()) fails _
        expect is_refused != is_fair
        if is_fair {
          ledger.push(Gift { commendation: at, from, to, points, is_first: false })
        }
      }
    }
  }

  tallies = add_up(diagrams)
  for who in 0..=5 {
    (tally, received) = (tallies.get("{who}") else Tally {}, ledger.filter(it => it.to == who))
    expect tally.kept() == balance(ledger, who)
    expect tally.kept() + tally.passed_on == received.sum(it => it.points)
    expect tally.passed_on
      == ledger.filter(it => it.from == who and not it.is_first).sum(it => it.points)

    commended_in = received.filter(it => it.is_first).map(it => it.commendation)
    expect tally.kept_when_commended
      == balance(ledger.filter(it => commended_in.has(it.commendation)), who)
    expect tally.is_only_through_others()
      == (not received.is_empty() and not received.any(it => it.is_first))
  }
}

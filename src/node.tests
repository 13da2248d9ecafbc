import ./names { chairs, clerk, finance }

// Gives a new node these inputs, a minute apart.
fn after(office: Office, inputs: [Input], expires_at: Time? = none) -> Node {
  var node = Node.new(office)
  for minute, input in inputs { node.handle(chairs(expires_at), input, minute) }
  node
}

fn says(node: Node, to: Office, word: Word) -> Bool {
  node.message_about(chairs()) == Message { from: node.office, to, revision: chairs(), word }
}

test "the author's signature sends the folder to the first desk" {
  expect says(after(:author, [:signed]), clerk, :folder)
}

test "a desk says nothing until it has decided" {
  expect after(clerk, []).message_about(chairs()) is none
  expect after(clerk, [:heard(:folder)]).message_about(chairs()) is none
}

test "a desk can't approve a folder that it hasn't got" {
  expect after(clerk, [:decided(:approve)]).ledger.is_empty()
}

test "a desk stamps a folder and forwards it, and a repeat changes nothing" {
  desk = after(clerk, [:heard(:folder), :decided(:approve), :heard(:folder)])
  expect desk.ledger[chairs()] == Record { stage: :forwarded, since: 1, stamp: 1 }
  expect says(desk, finance, :folder)
}

test "the last desk's approval is the outcome" {
  desk = after(finance, [:heard(:folder), :decided(:approve)])
  expect desk.ledger[chairs()] == Record { stage: closed(:approved, finance), since: 1, stamp: 1 }
  expect says(desk, clerk, :outcome(Outcome { verdict: :approved, by: finance }))
}

test "a desk that objects doesn't stamp" {
  (decision, verdict) = each((Decision.send_back, Verdict.sent_back), (:reject, :rejected))
  desk = after(clerk, [:heard(:folder), :decided(decision)])
  expect desk.ledger[chairs()].stamp is none
  expect says(desk, :author, :outcome(Outcome { verdict, by: clerk }))
}

test "a desk that has forwarded a folder can't change its mind" {
  desk = after(clerk, [:heard(:folder), :decided(:approve), :decided(each(Decision.all))])
  expect desk.ledger[chairs()] == Record { stage: :forwarded, since: 1, stamp: 1 }
}

test "a desk passes an outcome back, keeps its stamp, and answers only a repeated folder" {
  outcome = Outcome { verdict: :sent_back, by: finance }
  desk = after(clerk, [:heard(:folder), :decided(:approve), :heard(:outcome(outcome))])
  expect desk.ledger[chairs()] == Record { stage: :closed(outcome), since: 2, stamp: 1 }
  expect says(desk, :author, :outcome(outcome))

  repeat = Message { from: :author, to: clerk, revision: chairs(), word: :folder }
  expect desk.owes_answer(repeat)
  expect not desk.owes_answer(Message { ..repeat, from: finance, word: :outcome(outcome) })
  expect not after(clerk, [:heard(:folder)]).owes_answer(repeat)
}

test "a desk that has forwarded a folder passes a withdrawal on, and stays pledged" {
  desk = after(clerk, [:heard(:folder), :decided(:approve), :heard(:withdrawal), :heard(:folder)])
  expect desk.ledger[chairs()] == Record { stage: :chasing, since: 2, stamp: 1 }
  expect says(desk, finance, :withdrawal)
}

test "a withdrawal that overtakes its folder stops it" {
  desk = after(clerk, [:heard(:withdrawal), :heard(:folder), :decided(:approve)])
  expect desk.ledger[chairs()] == Record { stage: closed(:withdrawn, clerk), since: 0 }
}

// The record that these inputs leave at a new node, if the revision expires at 2m.
fn expiring(office: Office, inputs: [Input]) -> Record? {
  after(office, inputs, expires_at: 2).ledger.get(chairs(expires_at: 2))
}

test "a folder in the tray expires in its minute, whatever else happens in it" {
  desk = each(clerk, finance)
  input = each<Input>(:checked_clock, :heard(:withdrawal), :decided(each(Decision.all)))
  expect expiring(desk, [:heard(:folder), :checked_clock]) == Record { stage: :in_tray, since: 0 }
  expect expiring(desk, [:heard(:folder), :checked_clock, input, :decided(:approve)])
    == Record { stage: closed(:expired, desk), since: 2 }
}

test "a folder or a withdrawal that comes too late ends the revision as expired" {
  word = each(Word.folder, Word.withdrawal)
  expect expiring(clerk, [:checked_clock, :checked_clock, :checked_clock]) is none
  expect expiring(clerk, [:checked_clock, :checked_clock, :heard(word)])
    == Record { stage: closed(:expired, clerk), since: 2 }
}

test "a desk that stamped in time stays pledged, and an approval stands" {
  inputs: List<Input> = [:heard(:folder), :decided(:approve), :checked_clock, :heard(:folder)]
  expect expiring(clerk, inputs) == Record { stage: :forwarded, since: 1, stamp: 1 }
  expect expiring(finance, inputs)
    == Record { stage: closed(:approved, finance), since: 1, stamp: 1 }
}

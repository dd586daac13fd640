import ./monasteries { from_link }

test "a change's two values never read the same" {
  mobile = from_link("cell.kite.105")
  texts = [115, 125].map(to => change_text(mobile, Change { at: 0, setting: :rope, from: 105, to }))
  expect texts == ["Cell's rope, from 1.05 m to 1.15 m.", "Cell's rope, from 1.1 m to 1.3 m."]
}

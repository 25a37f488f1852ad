fn names_of(texts: [Text]) -> Names {
  var names = Names.new()
  for text in texts { names.push(text) }
  names
}

fn expect_kept(texts: [Text], cut: Size) {
  split = min(cut, texts.size)
  var names = names_of(texts[..split])
  names.extend(names_of(texts[split..]))
  expect List.filled_by(names.size(), number => names.text(number)) == texts

  index = Index.of(names, texts.map(text => hash(text)))
  expect (index is none) == (Set.of(texts).size < texts.size)
  if index is some(found) {
    for number, text in texts {
      expect found.find(names, text) == number
      expect found.find(names, "{text}1") == texts.find(Text("{text}1"))
    }
  }
}

test "any names are kept and found" (texts: List<Text>, cut: u8) { expect_kept(texts, cut) }

test "so are names that differ only at the end, whatever their length" {
  stem = each("", "a", "Côté", "County Road 412 part ", "x".repeat(253), "x".repeat(300))
  texts = List.filled_by(120, number => "{stem}{number * 11}")
  expect_kept(texts, each(0, 7))
  expect_kept(texts + [texts[50]], 60)
}

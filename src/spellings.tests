test "a phrase's words are told apart from its whole spelling" {
  var spellings = Spellings()
  spellings.add(["butter", "-", "milk"])
  expect spellings.has_word("milk") and spellings.phrases("milk").is_empty()
  expect not spellings.has_word("buttermilk")

  spellings.add(["buttermilk"])
  expect spellings.has_word("buttermilk") and spellings.max_size == 10
  expect spellings.phrases("buttermilk").map(phrase => phrase.join(" "))
    == ["butter - milk", "buttermilk"]
}

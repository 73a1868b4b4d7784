fn words(lists: [Str], limit: Size) -> List<Text> {
  first_combinations(lists.map(list => list.char_list()), limit).map(word => Text.from_chars(word))
}

expect words(["AB", "-", "123"], 99) == ["A-1", "A-2", "A-3", "B-1", "B-2", "B-3"]
expect words(["AB", "-", "123"], 2) == ["A-1", "A-2"]
expect words(["AB", ""], 99).is_empty()

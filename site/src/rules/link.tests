import ./samples { AnyCut }

test "any outfit reads back as it was written" (sample: AnyCut, coloring: Coloring) {
  outfit = Outfit { cut: sample.cut(), coloring }
  expect parse(write(outfit)) == outfit
}

test "a link to a skirt that can't be made is refused" {
  expect parse("4-cotton-lace-jade-dots-circle.60.100") is not none
  expect parse(
    each(
      "",
      "4-cotton-lace-jade-dots",
      "5-cotton-lace-jade-dots-circle.60.100",
      "4-tweed-lace-jade-dots-circle.60.100",
      "4-cotton-lace-jade-dots-circle.60",
      "4-cotton-lace-jade-dots-circle.60.999",
      "4-cotton-lace-jade-dots-circle.60.100-gore.60.100",
    )
  ) is none
}

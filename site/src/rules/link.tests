import ./presets { Preset }
import ./samples { AnyCut, size_of }

test "any outfit reads back as it was written" (sample: AnyCut, coloring: Coloring) {
  outfit = Outfit { cut: sample.cut(), coloring }
  expect parse(write(outfit)) == outfit
}

test "a link to a skirt that can't be made is refused" {
  expect parse("4-cotton-lace-jade-dots-circle.60.100") is not none
  expect parse("4-cotton-lace-jade-dots-circle.112.100") is not none
  expect parse(
    each(
      "",
      "4-cotton-lace-jade-dots",
      "5-cotton-lace-jade-dots-circle.60.100",
      "4-tweed-lace-jade-dots-circle.60.100",
      "4-cotton-lace-jade-dots-circle.60",
      "4-cotton-lace-jade-dots-circle.60.999",
      "4-cotton-lace-jade-dots-circle.113.100",
      "4-cotton-lace-jade-dots-circle.60.100-gore.53.100",
      "4-cotton-lace-jade-dots-circle.60.100-gore.60.100",
    )
  ) is none
}

test "any size reads back as it was written" (size: Measurements) {
  expect parse_size(write_size(size)) == size
}

test "a size is its waist, its hips and its waist to floor, up to their limits" {
  expect parse_size("85.110.100") == size_of(85, 110, 100)
  expect parse_size(each("50.50.70", "50.95.70", "130.130.125", "130.160.125")) is not none
}

test "a size that's damaged or breaks the limits is refused" {
  expect parse_size(
    each(
      "",
      "big",
      "70.96",
      "70.96.100.",
      "70.96.100.5",
      "70..100",
      "49.80.100",
      "131.140.100",
      "80.79.100",
      "60.106.100",
      "120.161.100",
      "70.96.69",
      "70.96.126",
      "-9223372036854775808.96.100",
      "70.99999999999999999999.100",
    )
  ) is none
}

test "a name goes on the link's skirt, or the usual one, unless the skirt can't be read" {
  (usual, tango) = (Preset.swing.outfit(), Preset.tango.outfit())
  name = GivenName("Encore")
  expect read_outfit(write(tango), " Encore", usual) == Outfit { ..tango, name }
  expect read_outfit(write(tango), "", usual) == tango
  expect read_outfit(none, "Encore", usual) == Outfit { ..usual, name }
  expect read_outfit(each("junk", ""), "Encore", usual) == usual
}

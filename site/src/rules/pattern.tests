import ./samples { AnyCut, fitted_of, size_of, tier }

test "a circle skirt has the hem and the area of a ring" {
  // The waist's radius is 107 mm, so the hem's is 707 mm.
  pattern = draft(fitted_of([tier(:circle, 60)]))
  expect pattern.rings.map(panel => panel.top) == [84, 84]
  expect pattern.hem_mm() == 8 * 556  // That is 4442 mm, rounded up in each panel.
  expect pattern.square_meters().is_near(3.1416 * (0.707 * 0.707 - 0.107 * 0.107), 0.005)
}

// The claims take a panel's width from `width_at`, so they can't tell if that's wrong.
test "each shape widens as its name says" {
  // Halfway down and at the hem, the 1344 mm top has gained a share of a circle of radius 300 or
  // 600 mm. A trumpet gains that radius, and then an eighth or all of four times its length.
  (shape, halfway, hem) = each(
    (Shape.rectangle, 1344, 1344),
    (Shape.gore, 1815, 2286),
    (Shape.trumpet, 1944, 4344),
    (Shape.half_circle, 2286, 3229),
    (Shape.circle, 3229, 5114),
    (Shape.double_circle, 5114, 8884),
  )
  count: PanelCount = each(4, 6, 8, 12, 16)
  panel = draft(fitted_of([tier(shape, 60, 200)], panels: count)).rings[1]
  expect panel.width_at(count, 0) * count == 1344
  expect panel.width_at(count, 300) == halfway.ceil_div(count)
  expect panel.bottom(count) == hem.ceil_div(count)
}

test "each gathered tier multiplies the one above" {
  fitted =
    fitted_of([tier(:rectangle, 30, 200), tier(:rectangle, 20, 150)], panels: 4, trim: :coins)
  expect draft(fitted).rings.map(panel => panel.top) == [168, 336, 504]
  expect grams(fitted).is_near((1.344 * 0.3 + 2.016 * 0.2) * 140.0 + 2.016 * 90.0, 0.001)
}

test "a tier that's too tight for the form is cut just wide enough" {
  expect draft(fitted_of([tier(:rectangle, 60)])).hem_mm() == 1008
  expect draft(fitted_of([tier(:rectangle, 10, 40)])).hem_mm() == 872
}

test "a band can be shorter than the edge that it's sewn to" {
  pattern = draft(fitted_of([tier(:circle, 60), tier(:rectangle, 10, 40)]))
  expect pattern.hem_mm() == 1776
}

test "a pattern is as long as its cut, and its waistband fits" (sample: AnyCut) {
  (pattern, size) = (draft(sample.fitted()), sample.size)
  length_cm = min(sample.cut().tiers.length_cm(), size.to_floor_cm - 13)
  expect pattern.tiers().sum(panel => panel.depth) == length_cm * 10
  expect pattern.rings[0].bottom(pattern.count) == (size.waist_cm * 10).ceil_div(pattern.count)
  standard = draft(sample.cut().fitted_to(standard_size))
  expect standard.rings[0].bottom(standard.count) * standard.count == 672
}

test "the least girth grows evenly from the waistband to the hips plus 5%, and stays there" {
  // 16 panels of 54 mm make 864, and 1110 mm and 5% is 1165.5. The hips are 155.6 mm down.
  expect [0, 31, 154, 155, 870].map(down => girth_needed(size_of(85, 111, 100), 16, down))
    == [864, 924, 1164, 1166, 1166]
  expect [0, 84, 167, 168].map(down => girth_needed(standard_size, 4, down))
    == [672, 840, 1006, 1008]
}

test "a tight tier is cut for her own hips" {
  (hips_cm, strip, gore) = each((110, 289, 152), (120, 315, 169))
  size = size_of(85, hips_cm, 100)
  expect draft(fitted_of([tier(:rectangle, 60)], panels: 4, size: size)).rings[1].top == strip
  expect draft(fitted_of([tier(:gore, 70)], panels: 6, size: size)).rings[1].top == gore
}

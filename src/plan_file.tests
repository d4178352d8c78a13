import ./shapes { outline, rectangle, upright }

const sample: Str = embed "../test/small.json"

fn refusal(from: Str, to: Str) -> Text {
  _ = read(sample.replace(from, to)) catch e { return e.message }
  "accepted"
}

test "a plan is read into centimetres, with each product's own zones" {
  (hill, corner) = (rectangle(-100, 0, 900, 500), outline([(0, 0), (401, 0), (0, 600)]))
  urea = Job {
    product: Product { name: "urea", max_rate: 200, bag_kg: 600 },
    rate_step: 10,
    zones: [Zone { outline: hill, rate: 160 }, Zone { outline: corner, rate: 0 }],
  }

  potash = Job {
    product: Product { name: "potash", max_rate: 90, bag_kg: 1 },
    rate_step: 1,
    zones: [Zone { outline: corner, rate: 60 }],
  }

  plan = Plan {
    grid: Grid { place: upright(-100, 0), cell_size: 250, columns: 4, rows: 3 },
    rate_count: 4,
    strips: [Strip { outline: outline([(0, 100), (100, 100), (100, 200)]) }],
    jobs: [urea, potash],
  }

  expect read(sample) == Reading { plan, warnings: [] }
}

test "advice above the maximum gets a warning" {
  expect read(sample.replace("160", "200")).warnings == []
  expect read(sample.replace("160", "201")).warnings
    == [`zones[0] "hill": 201 kg/ha of urea is capped at 200`]
}

test "a strip that's beside the grid gets a warning" {
  corners = each(
    "[[-1, 1], [-2, 1], [-2, 2]]",
    "[[9, 1], [10, 1], [10, 2]]",
    "[[0, 0], [1, 0], [1, -2]]",
    "[[0, 7.5], [1, 7.5], [1, 8]]",
  )

  expect read(sample.replace("[[0, 1], [1, 1], [1, 2]]", corners)).warnings
    == [`excluded[0] "ditch": it's outside the grid, so it protects nothing`]
}

test "a hidden zone gets a line for each product, in the order of the zones and their rates" {
  source = sample.replace(
    "[0, 6]]}",
    `[0, 6]]}, {"rates": {"urea": 0, "potash": 0}, "outline": [[-1, 0], [9, 0], [9, 6], [-1, 6]]}`,
  )

  expect read(source).warnings == [
    `zones[0] "hill": later zones hide its rate for urea`,
    "zones[1]: later zones hide its rate for potash",
    "zones[1]: later zones hide its rate for urea",
  ]
}

test "a mistake is refused, with its place" {
  expect refusal(`"potash": 60`, `"potas": 60`) == `zones[1]: "potas" isn't among the products`
  expect refusal(`"name": "potash"`, `"name": "urea"`) == `products: "urea" is listed twice`
  expect refusal("[1, 2]", "[2, 1]") == `excluded[0] "ditch": the outline has no area`
  expect refusal("[9, 0], [9, 5]", "[9, 5], [9, 0]")
    == `zones[0] "hill": the outline crosses itself, so check the order of its corners`
  expect refusal("4.01", "10239.01")
    == "the zones are more than 4096 cells across, which is the most that the file holds"
}

test "a plan needs a product, a zone and a list of strips" {
  start = `{"cell_size": 1, "rate_count": 2, "zones": [], "products": `
  expect read(start + `[], "excluded": []}`) fails BadPlan {
    message: "products: there have to be 1 to 255",
  }

  expect read(start + `[{"name": "N", "max_rate": 1}], "excluded": []}`) fails BadPlan {
    message: "zones: there has to be at least one",
  }

  expect read(start + `[]}`) fails BadPlan { message: `"excluded": is needed` }
}

test "a value that's out of range, or a misspelled field, is refused" {
  expect refusal("2.5", each("0", "655.36")) == `"cell_size": must be 0.01 to 655.35 metres`
  expect refusal(`"rate_count": 4`, `"rate_count": 17`) == `"rate_count": must be 2 to 16`
  expect refusal("160", "-1").ends_with("must be 0 to 65535")
  expect refusal("160", "160.5").ends_with("must be a whole number")
  expect refusal("2.5", "2.501") == `"cell_size": must have at most 2 digits after the point`
  expect refusal("4.01", each("null", "true", `"x"`, `""`, "[1]", "\{}"))
    == `"zones[1].outline[1][0]": must be a number`
  expect refusal("4.01", each("20000000.01", "-20000000.005", "1e400"))
    .ends_with("must be within 20,000,000 metres of zero")
  expect refusal("[0, 6]", "[0, 6, 1]").ends_with("has the wrong number of items")
  expect refusal(`"urea": 0`, `"potash": 0`).ends_with("appears twice")
  expect refusal(`"name": "urea"`, `"name": ""`).ends_with("with no control characters")
  expect refusal("rate_step", "step").ends_with("Did you mean rate_step?")
}

test "whole centimetres give the same plan, however they're written" {
  ditch = each("[1.000, 1e0]", "[100e-2, 0.01E+2]", `["1", "1.00"]`, "[1, 1.{"0".repeat(999)}]")
  expect read(sample.replace("[1, 1]", ditch)) == read(sample)
}

test "a zone's corners count as the nearest centimetre, and as one if they fall together" {
  corners = "[-0.004, 1.42e-14], [0, 0], [4.005, 0], [4.0149, 0.001], [0, 5.995], [1e-3, 0]"
  expect read(sample.replace("[0, 0], [4.01, 0], [0, 6]", corners)) == read(sample)
}

test "an outline is accepted or refused by its nearest centimetres" {
  expect refusal("[1, 2]", "[1, 1.004]") == `excluded[0] "ditch": the outline has no area`
  expect refusal("[1, 2]", "[1, 1.005]") == "accepted"
  expect refusal("[1, 2]", "[1, 20000000.004]") == "accepted"

  // As they're written, the first of these crosses itself, and the second doesn't.
  expect refusal("[1, 2]", "[1, 2], [1.004, 1.996]") == "accepted"
  expect refusal("[[0, 1], [1, 1], [1, 2]]", "[[0, 0.005], [4, 0.025], [4, 1], [1, 0.014], [0, 1]]")
    == `excluded[0] "ditch": the outline crosses itself, so check the order of its corners`
}

test "a rounded strip isn't outside the grid while it may reach a cell" {
  source = each(copy sample, with_tramline("[[-1, 0], [0, 0]]"))
  ditch = "[[0, 1], [1, 1], [1, 2]]"
  expect read(source.replace(ditch, "[[-0.996, 1], [-2, 1], [-2, 2]]")).warnings == []
  expect read(source.replace(ditch, "[[-1.006, 1], [-2, 1], [-2, 2]]")).warnings
    == [`excluded[0] "ditch": it's outside the grid, so it protects nothing`]
}

fn with_tramline(points: Str) -> Text {
  sample.replace(`"zones"`, `"tramline": ` + points + `, "zones"`)
}

test "a tramline that's anything but two different points is refused by name" {
  points = each(
    "null",
    "[]",
    "[[0, 0]]",
    "[[0, 0], [1, 1], [2, 2]]",
    "[[1, 2], [1.0, 2.00]]",
    "[0, 1]",
    `"north"`,
    "[[0, 0], [1]]",
    "[[0, 0], [1, 1, 1]]",
    "[[0, 0], null]",
    "[[0, 0], [0.001, 1]]",
    "[[0, 0], [20000000.01, 1]]",
  )

  _ = read(with_tramline(points)) catch e {
    expect e.message.starts_with(`"tramline`)
    return
  }

  panic("it was accepted")
}

test "a zone's or a strip's name may be null" {
  expect refusal(each(`"hill"`, `"ditch"`), "null") == "accepted"
}

test "the tramline has no say in which outlines are accepted, or which zones are hidden" {
  // Turning flattens this sliver, and leaves it no area that could be hidden.
  sliver = "[[0, 0], [9.01, 0.01], [9, 0.01]]"
  cover = `{"rates": {"urea": 0}, "outline": [[-1, -1], [10, -1], [10, 6], [-1, 6]]}`
  source = with_tramline("[[0, 0], [9, 0.01]]")
    .replace("[[0, 1], [1, 1], [1, 2]]", sliver)
    .replace("[[-1, 0], [9, 0], [9, 5], [-1, 5]]", sliver)
    .replace("[[0, 0], [4.01, 0], [0, 6]]}", "[[0, 1], [4, 1], [0, 9]]}, {cover}")
  reading = read(source)
  expect reading.plan.strips[0].outline.edges.all(edge => edge.from.y == 0)
  expect reading.warnings == [`zones[0] "hill": later zones hide its rate for urea`]
}

test "whether a strip misses a turned grid goes by its cells, and not by north and east" {
  // The grid is a diamond, and these are beyond its north-west side and in its southern corner.
  diamond = with_tramline("[[0, 0], [1, 1]]")
  expect read(diamond.replace("[[0, 1], [1, 1], [1, 2]]", "[[-4, 6], [0, 10], [-4, 10]]")).warnings
    == [`excluded[0] "ditch": it's outside the grid, so it protects nothing`]
  expect read(diamond.replace("[[0, 1], [1, 1], [1, 2]]", "[[3, -2], [4, -2], [4, -3]]")).warnings
    == []
}

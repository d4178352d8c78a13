// What `write` warns of, and in which order.
import server/scenarios { read_file_bytes, run_command }
import ../main { field_plan, warned, whole_field, with_tool, write_plan }

const wet_hollow =
  `{"name": "wet hollow", "rates": {"urea": 0}, "outline": [[10,10],[30,10],[30,20],[10,20]]}`

const urea_and_potash = `{"name": "urea", "max_rate": 200}, {"name": "potash", "max_rate": 200}`

const protects_nothing = "it's outside the grid, so it protects nothing"

test "capped rates come first, then idle strips, hidden zones and products that get nothing"
    with scenarios {
  zones = [wet_hollow.replace(": 0", ": 250"), whole_field.replace("100", "0")]
  strip = `{"outline": [[50,0],[60,0],[60,10]]}`
  with_tool(() => {
    expect write_plan(field_plan(zones.map(zone => zone[..]), [strip], urea_and_potash))
      == warned("  urea: 0 kg\n  potash: 0 kg\n", [
        `zones[0] "wet hollow": 250 kg/ha of urea is capped at 200`,
        "excluded[0]: it's outside the grid, so it protects nothing",
        `zones[0] "wet hollow": later zones hide its rate for urea`,
        "urea gets nothing on any cell",
        "potash gets nothing on any cell",
      ])
  })
}

test "a hidden zone gets a warning, and the later zone still wins" with scenarios {
  with_tool(() => {
    expect write_plan(field_plan([whole_field])) == warned("  urea: 12 kg\n", [])
    plain = read_file_bytes("map")
    expect write_plan(field_plan([wet_hollow, whole_field]))
      == warned("  urea: 12 kg\n", [`zones[0] "wet hollow": later zones hide its rate for urea`])
    expect read_file_bytes("map") == plain and run_command("show map").stderr == ""
  })
}

test "a zone is only hidden for the products that the later zones rate" with scenarios {
  zones = [
    `{"name": "knoll", "rates": {"urea": 60, "potash": 50}, "outline": [[10,10],[30,10],[30,20],[10,20]]}`,
    `{"name": "west", "rates": {"potash": 100}, "outline": [[0,0],[20,0],[20,30],[0,30]]}`,
    `{"name": "east", "rates": {"potash": 200}, "outline": [[20,0],[40,0],[40,30],[20,30]]}`,
  ]

  with_tool(() => {
    expect write_plan(field_plan(zones, products: urea_and_potash))
      == warned("  urea: 2 kg\n  potash: 18 kg\n", [
        `zones[0] "knoll": later zones hide its rate for potash`,
      ])
  })
}

test "a zone isn't hidden by being tiny, or by a strip" with scenarios {
  speck = `{"rates": {"urea": 0}, "outline": [[5,5],[5.01,5],[5,5.01]]}`
  strip = `{"outline": [[10,10],[30,10],[30,20],[10,20]]}`
  with_tool(() => {
    expect write_plan(field_plan([whole_field, speck, wet_hollow], [strip]))
      == warned("  urea: 10 kg\n", [])
  })
}

test "a product that no zone rates gets a warning from write, and none from show" with scenarios {
  with_tool(() => {
    expect write_plan(field_plan([whole_field], products: urea_and_potash))
      == warned("  urea: 12 kg\n  potash: 0 kg\n", ["potash gets nothing on any cell"])
    shown_map = run_command("show map")
    expect shown_map.exit_code == 0 and shown_map.stderr == ""
  })
}

test "a product that gets nothing gets one warning, whatever the cause" with scenarios {
  plan = each(
    field_plan([whole_field], products: `{"name": "urea", "max_rate": 200, "rate_step": 250}`),
    field_plan([whole_field.replace("100", "0")]),
    field_plan([whole_field], [`{"outline": [[0,0],[40,0],[40,30],[0,30]]}`]),
    field_plan([`{"rates": {"urea": 100}, "outline": [[5,5],[5.01,5],[5,5.01]]}`]),
  )

  with_tool(() => {
    expect write_plan(plan) == warned("  urea: 0 kg\n", ["urea gets nothing on any cell"])
  })
}

test "a strip that misses the grid gets a warning, even if it's not wholly to one side"
    with scenarios {
  brook = `{"name": "brook", "outline": [[30,100],[100,20],[100,100]]}`
  with_tool(() => {
    expect write_plan(field_plan([whole_field], [brook]))
      == warned("  urea: 12 kg\n", ["excluded[0] \"brook\": {protects_nothing}"])
    expect run_command("show map").stdout.contains("\n1111\n1111\n1111\n")
  })
}

test "a strip that has the grid in its hole gets a warning, whatever the others exclude"
    with scenarios {
  well = `{"name": "well", "outline": [[2,2],[4,2],[4,4],[2,4]]}`
  ditch = """
    \{"name": "ditch", "outline": [[-20,-20],[60,-20],[60,50],[-20,50],[-20,-20],
                                  [-10,-10],[-10,40],[50,40],[50,-10],[-10,-10]]}
    """

  with_tool(() => {
    expect write_plan(field_plan([whole_field], [well, ditch, well]))
      == warned("  urea: 11 kg\n", ["excluded[1] \"ditch\": {protects_nothing}"])
  })
}

test "a strip that misses a turned grid gets a warning" with scenarios {
  plan = """
    \{"cell_size": 10, "rate_count": 2, "tramline": [[0,0],[40,30]],
     "products": [\{"name": "urea", "max_rate": 200}],
     "zones": [\{"rates": \{"urea": 100}, "outline": [[3.1,-3.3],[34.3,20.1],[16.9,43.3],[-14.3,19.9]]}],
     "excluded": [\{"name": "pond", "outline": [[-36.0,98.0],[71.0,72.0],[20.0,140.0]]}]}
    """

  with_tool(() => {
    expect write_plan(plan)
      == warned("  urea: 12 kg\n", ["excluded[0] \"pond\": {protects_nothing}"])
  })
}

test "a spike protects the cells that it enters, and none that it only runs between"
    with scenarios {
  between = `{"outline": [[50,0],[60,0],[50,10],[5,10],[50,10]]}`
  with_tool(() => {
    expect write_plan(field_plan([whole_field], [between]))
      == warned("  urea: 12 kg\n", ["excluded[0]: {protects_nothing}"])
    expect write_plan(field_plan([whole_field], [between.replace("[5,10]", "[35,9]")]))
      == warned("  urea: 11 kg\n", [])
    expect write_plan(field_plan([whole_field], [between.replace("[60,0]", "[60.001,0]")]))
      == warned("  urea: 4 kg\n", [])
  })
}

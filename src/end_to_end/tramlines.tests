// Grids that follow a tramline.
import server/scenarios { CommandResult, read_file, run_command }
import ../main { failure, tramline_plan, tramline_shown, warned, with_tool, write_plan }

const beside_brook = """
  \{"cell_size": 24, "rate_count": 4, "tramline": [[0,18],[96,18]],
   "products": [\{"name": "urea", "max_rate": 200, "rate_step": 10}],
   "zones": [\{"rates": \{"urea": 150}, "outline": [[0,0],[96,0],[96,54],[0,54]]}],
   "excluded": [\{"name": "brook", "outline": [[-5,-4],[101,-4],[101,6],[-5,6]]}]}
  """

test "a tramline is the middle of a row, which is spread if it only touches a strip"
    with scenarios {
  with_tool(() => {
    expect write_plan(beside_brook) == warned("  urea: 70 kg\n", [])
    expect run_command("show map").stdout == """
      4 x 3 cells of 24 m, tramline from (0, 18) to (96, 18) running left to right, bottom left corner at (0, -18)

      urea, at most 200 kg/ha
      1111
      1111
      ....
        . = 0 kg/ha on 4 cells
        1 = 150 kg/ha on 8 cells

      Order
        urea: 70 kg

      """
  })
}

test "the README's example of a tramline" with scenarios {
  with_tool(() => {
    expect write_plan(tramline_plan)
      == warned("  urea: 4 bags of 25 kg (100 kg)\n  potash: 34 kg\n", [
        "zones[1]: 220 kg/ha of urea is capped at 180",
      ])
    expect run_command("show map") == CommandResult { stdout: tramline_shown }
  })
}

test "a tramline may run south-west, from far outside the field" with scenarios {
  plan = """
    \{"cell_size": 12, "rate_count": 3, "tramline": [[512300,5712150],[512100,5712050]],
     "products": [\{"name": "N", "max_rate": 200, "rate_step": 50}],
     "zones": [
       \{"rates": \{"N": 100}, "outline": [[512018.23,5712042.6],[511964.66,5712015.81],
                                         [511980.71,5711983.7],[512034.29,5712010.49]]},
       \{"rates": \{"N": 200}, "outline": [[512028.94,5712021.18],[512007.52,5712010.47],
                                         [512012.87,5711999.78],[512034.29,5712010.49]]}],
     "excluded": [\{"name": "ditch", "outline":
       [[511982.46,5712031.48],[511980.67,5712030.59],[511989.62,5712014.93]]}]}
    """

  with_tool(() => {
    expect write_plan(plan) == warned("  N: 22 kg\n", [])
    expect run_command("show map").stdout == """
      5 x 3 cells of 12 m, tramline from (512300, 5712150) to (512100, 5712050) running left to right, bottom left corner at (512018.26, 5712042.67)

      N, at most 200 kg/ha
      22111
      111.1
      111.1
        . = 0 kg/ha on 2 cells
        1 = 100 kg/ha on 11 cells
        2 = 200 kg/ha on 2 cells

      Order
        N: 22 kg

      """
  })
}

test "a tramline needs two different points, and its grid has to fit the file" with scenarios {
  diagonal = """
    \{"cell_size": 1, "rate_count": 2, "tramline": [[0,0],[100,100]],
     "products": [\{"name": "N", "max_rate": 100}], "excluded": [],
     "zones": [\{"rates": \{"N": 100}, "outline": [[0,0],[3000,0],[3000,3000],[0,3000]]}]}
    """

  with_tool(() => {
    expect write_plan(beside_brook.replace("[96,18]", "[0,18]"))
      == failure(1, `plan: "tramline": must be two different points`)
    expect write_plan(diagonal) == failure(
      1,
      "plan: the zones are more than 4096 cells across, which is the most that the file holds",
    )
    expect read_file("map") is none
  })
}

const sky = Plot { middle: Point {}, half_width: 2000, half_height: 1000 }

// This is 310 wide and 70 high.
fn figure_at(x: Int, y: Int) -> Plot { Plot.for_words("8.7 m gap", 50, Point { x, y }) }

fn middles(plots: [Plot]) -> List<(Int, Int)> { plots.map(plot => (plot.middle.x, plot.middle.y)) }

test "figures that are clear of each other stay where they are" {
  wanted = [figure_at(0, 0), figure_at(310, 0), figure_at(0, 70)]
  expect spread_out(wanted, [], sky) == wanted
}

test "a figure that would overprint goes down, and so leaves its bridge in view" {
  wanted = [figure_at(0, 0), figure_at(309, 0), figure_at(100, 0)]
  expect middles(spread_out(wanted, [], sky)) == [(0, 0), (309, 70), (100, 140)]
  expect middles(spread_out([figure_at(0, 0)], [figure_at(9, 0)], sky)) == [(0, 70)]
}

test "a figure keeps inside the picture" {
  expect middles(spread_out([figure_at(1900, 0), figure_at(0, 1000)], [], sky))
    == [(1745, 0), (0, 930)]
}

test "a figure for each of 32 residents fits round one spot, and any more still don't overlap" {
  count = each(32, 200)
  placed = spread_out(List.filled(count, figure_at(0, 0)), [], sky)
  expect placed.size == count and placed[..32].all(plot => plot.is_inside(sky))
  expect placed.all(plot => placed.count(other => other.overlaps(plot)) == 1)
}

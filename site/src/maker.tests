import codec
import sha256
import ./fresh { Load }
import ./geometry { Point }
import ./knitting { Fate }
import ./patterns
import ./washday
import ./washing { Garment }
import ./yard { Line }
import ./yard_plan { Sky }

fn first_thirty(load: Load) -> List<YardPlan> {
  List.filled_by(30, i => make(Fresh { load, number: i + 1 }))
}

fn garments_in(plan: YardPlan) -> List<Garment> { plan.lines.flat_map(line => line.1) }

// Whether a stitch would overlap a box that has this middle, width and height.
fn overlaps(stitch: Point, middle: Point, width: Int, height: Int) -> Bool {
  2 * (stitch.x - middle.x).abs() < width + 18 and 2 * (stitch.y - middle.y).abs() < height + 18
}

// It tries every sag of each line, and marks the pixels of each column with the line that was
// there.
fn expect_room(hung: Yard) {
  stitches = hung.knitting.stitches
  expect Set.of(stitches.map(it => it.cell)).size == stitches.size
  var covered = List.filled(48 * 800, -1)
  for line, deepest in hung.sags(List.filled(stitches.size, Fate.hanging)) {
    on_line = stitches.filter(it => it.cell.line == line)
    for sag in 0..=deepest {
      sags = List.filled(hung.lines.size, sag)
      for stitch in on_line {
        at = hung.place(stitch.cell, sags)
        expect 108 + 9 <= at.x <= 972 - 9 and at.y + 9 <= 730
        expect not overlaps(at, Point { ..hung.hand, y: hung.hand.y + 42 }, 108, 120)
        expect not overlaps(at, Point { x: 1010, y: 722 }, 100, 130)
        expect not overlaps(at, Point { x: hung.cloud.x - 4, y: hung.cloud.y - 8 }, 188, 88)
        middle = stitch.cell.column * 800 + at.y
        expect covered[middle - 9..middle + 9].all(it => it == -1 or it == line)
        covered[middle - 9..middle + 9].fill(line)
      }
    }
  }
}

test "the first thirty of each load have their lines, one cardigan, and room for everything" {
  set_time_limit(5m)
  (load, fewest, most) = each((Load.light, 1, 1), (Load.full, 2, 2), (Load.heavy, 2, 3))
  for plan in first_thirty(load) {
    hung = plan.yard()
    expect fewest <= hung.lines.size <= most
    expect hung.knitting.stitches.count(it => hung.is_in_cardigan(it)) == 72
    expect Set.of(hung.stripes.map(it => it.garment)).size == garments_in(plan).size
    expect_room(hung)
  }
}

test "the first thirty of each load are all different, and show a bit of everything" {
  set_time_limit(5m)
  (load, pars) = each((Load.light, "3 4"), (Load.full, "5 6"), (Load.heavy, "7 8 9"))
  thirty = first_thirty(load)
  garments = thirty.flat_map(it => garments_in(it))
  expect Set.of(thirty.map(it => it.yard().knitting.stitches)).size == 30
  expect Set.of(garments.map(it => it.pattern.name)).size == 10
  expect Sky.all.all(sky => thirty.any(it => it.sky == sky))
  expect List
      .filled_by(20, i => i)
      .filter(par => thirty.any(it => it.par == par))
      .map(par => "{par}")
      .join(" ")
    == pars
  expect thirty.any(it => it.hand.y == 690)
  expect thirty.any(it => it.hand.y < 600 and it.hand.x is 160 | 920)
  expect garments.any(it => it.pattern == patterns.cardigan and it.row > 0)
}

fn fingerprint(made: [YardPlan]) -> Text {
  var text = ""
  for plan in made {
    Yard { hand, cloud, string, lines, stripes, knitting } = plan.yard()
    text.add("{plan.sky.name} {plan.par} {hand.x} {hand.y} {cloud.x} {cloud.y} {string};")
    for it in lines { text.add("{it.left_y} {it.right_y} {it.give};") }

    for it in stripes { text.add("{it.name()} {it.wool.name};") }

    for it in stripes.filter_map(stripe => stripe.thread) { text.add("{it.column} {it.row};") }

    for it in knitting.stitches {
      text.add("{it.cell.line} {it.cell.column} {it.cell.row} {it.stripe} {it.is_pinned};")
    }
  }

  codec.hex(sha256.sha256(text)[..8])
}

// If this fails, people's links, scores and attempts now lead to other yards. Don't update it.
test "the fresh yards are the same as they've always been" {
  set_time_limit(5m)
  (load, expected) = each(
    (Load.light, "2d51ac2671658c90"),
    (Load.full, "2cf3b67586b2f8b2"),
    (Load.heavy, "bde437482ec2a743"),
  )
  expect fingerprint(first_thirty(load) + [make(Fresh { load, number: 999_999 })]) == expected
}

test "a number that had no luck would borrow a yard of its own par, under its own name" {
  set_time_limit(2m)
  (load, number, lender) = each(
    (Load.light, 999_999, 1),
    (Load.light, 8, 2),
    (Load.full, 7, 1),
    (Load.full, 8, 2),
    (Load.heavy, 7, 1),
    (Load.heavy, 8, 2),
    (Load.heavy, 999_999, 3),
  )
  unlucky = Fresh { load, number }
  expect spare(unlucky, () => {})
    == YardPlan { ..make(Fresh { load, number: lender }), id: unlucky.id(), title: unlucky.title() }
}

fn plan_of(garments: List<Garment>) -> YardPlan {
  YardPlan { ..washday.plans[0], lines: [(Line { left_y: 300, right_y: 300, give: 2 }, garments)] }
}

test "two garments can't share a name, and two stripes that touch can't share a color" {
  pullover = Garment(patterns.pullover, :mustard, :red, column: 9)
  expect has_distinct_names(plan_of([pullover, Garment { ..pullover, column: 30, main: :navy }]))
  expect not has_distinct_names(plan_of([
    pullover,
    Garment { ..pullover, column: 30, trim: :navy },
  ]))
  sock = Garment(patterns.sock, :red, :cream, column: 9, row: 6)
  expect not has_distinct_stripes(plan_of([pullover, sock]).yard())
  expect has_distinct_stripes(plan_of([pullover, Garment { ..sock, main: :blue }]).yard())
}

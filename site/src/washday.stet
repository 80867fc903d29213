// The nine yards, which follow one washday from morning to night.
import ./geometry { Point }
import ./patterns { cardigan, hat, jersey, mitten, pullover, scarf, shawl, sock, sweater, vest }
import ./washing { Garment }
import ./yard { Line }
import ./yard_plan { YardPlan }

pub const plans: List<YardPlan> = [
  first_thread,
  hem_first,
  in_the_way,
  spring_cleaning,
  two_scarves,
  mitten_trick,
  across_the_yard,
  last_light,
  night_flight,
]

const first_thread = YardPlan {
  id: "first-thread",
  title: "The First Thread",
  note: "Pull a glowing thread, and each stitch in its stripe becomes string. Reach the cloud, but spare Grandmother’s pink cardigan.",
  sky: :morning,
  par: 3,
  hand: Point { x: 480, y: 690 },
  cloud: Point { x: 380, y: 155 },
  string: 40,
  lines: [
    (
      Line { left_y: 385, right_y: 390, give: 3 },
      [
        Garment(cardigan, :plum, :rose, column: 9),
        Garment(pullover, :navy, :red, column: 25, is_mirrored: true),
        Garment(sweater, :teal, :mustard, column: 39),
      ],
    ),
  ],
}

const hem_first = YardPlan {
  id: "hem-first",
  title: "Hem First",
  note: "Whatever hangs from a stolen stripe falls, and fallen wool is lost. Mind the order.",
  sky: :morning,
  par: 4,
  hand: Point { x: 610, y: 690 },
  cloud: Point { x: 420, y: 130 },
  string: 37,
  lines: [
    (
      Line { left_y: 340, right_y: 375, give: 3 },
      [
        Garment(cardigan, :plum, :rose, column: 7, is_mirrored: true),
        Garment(shawl, :orange, :brown, column: 20),
        Garment(scarf, :green, :cream, column: 28, is_mirrored: true),
        Garment(pullover, :mustard, :red, column: 39, is_mirrored: true),
      ],
    ),
  ],
}

const in_the_way = YardPlan {
  id: "in-the-way",
  title: "In the Way",
  note: "The string runs straight, and can’t pass through knitting. Length alone won’t do here.",
  sky: :noon,
  par: 5,
  hand: Point { x: 620, y: 690 },
  cloud: Point { x: 580, y: 85 },
  string: 40,
  lines: [
    (
      Line { left_y: 185, right_y: 180, give: 2 },
      [
        Garment(cardigan, :plum, :rose, column: 11, is_mirrored: true),
        Garment(sock, :blue, :navy, column: 26),
        Garment(sweater, :brown, :mustard, column: 37, is_mirrored: true),
      ],
    ),
    (
      Line { left_y: 385, right_y: 380, give: 3 },
      [
        Garment(hat, :red, :cream, column: 5, is_mirrored: true),
        Garment(jersey, :teal, :mustard, column: 15, is_mirrored: true),
        Garment(vest, :navy, :cream, column: 26),
        Garment(pullover, :orange, :brown, column: 38, is_mirrored: true),
      ],
    ),
  ],
}

const spring_cleaning = YardPlan {
  id: "spring-cleaning",
  title: "Spring Cleaning",
  note: "The best wool sags out of reach. Lighten the line, and it will spring up to you.",
  sky: :noon,
  par: 5,
  hand: Point { x: 160, y: 300 },
  cloud: Point { x: 670, y: 75 },
  string: 29,
  lines: [
    (
      Line { left_y: 135, right_y: 155, give: 2 },
      [
        Garment(sock, :teal, :mustard, column: 11, is_mirrored: true),
        Garment(cardigan, :plum, :rose, column: 30, is_mirrored: true),
      ],
    ),
    (
      Line { left_y: 410, right_y: 420, give: 10 },
      [
        Garment(scarf, :navy, :cream, column: 3, is_mirrored: true),
        Garment(jersey, :orange, :brown, column: 12),
        Garment(shawl, :green, :cream, column: 24),
        Garment(pullover, :mustard, :red, column: 38, is_mirrored: true),
      ],
    ),
  ],
}

const two_scarves = YardPlan {
  id: "two-scarves",
  title: "Two Scarves",
  note: "The cardigan has no pins of its own today. It needs at least one scarf to hang from.",
  sky: :afternoon,
  par: 6,
  hand: Point { x: 250, y: 690 },
  cloud: Point { x: 570, y: 110 },
  string: 37,
  lines: [
    (
      Line { left_y: 310, right_y: 285, give: 2 },
      [
        Garment(pullover, :green, :cream, column: 9),
        Garment(sock, :mustard, :red, column: 9, row: 6, is_mirrored: true),
        Garment(scarf, :blue, :navy, column: 22, is_mirrored: true),
        Garment(scarf, :brown, :mustard, column: 28, is_mirrored: true),
        Garment(cardigan, :plum, :rose, column: 25, row: 7),
        Garment(shawl, :red, :cream, column: 40, is_mirrored: true),
        Garment(hat, :teal, :mustard, column: 40, row: 6, is_mirrored: true),
      ],
    ),
  ],
}

const mitten_trick = YardPlan {
  id: "mitten-trick",
  title: "The Mitten Trick",
  note: "Wool that falls is wasted, but it’s also out of your way.",
  sky: :afternoon,
  par: 7,
  hand: Point { x: 400, y: 690 },
  cloud: Point { x: 700, y: 65 },
  string: 33,
  lines: [
    (
      Line { left_y: 155, right_y: 150, give: 2 },
      [
        Garment(jersey, :brown, :mustard, column: 8, is_mirrored: true),
        Garment(shawl, :red, :cream, column: 21, is_mirrored: true),
        Garment(mitten, :teal, :mustard, column: 21, row: 6),
        Garment(cardigan, :plum, :rose, column: 35),
      ],
    ),
    (
      Line { left_y: 360, right_y: 400, give: 3 },
      [
        Garment(sock, :navy, :cream, column: 3, is_mirrored: true),
        Garment(sweater, :orange, :brown, column: 15),
        Garment(vest, :green, :cream, column: 26),
        Garment(mitten, :mustard, :red, column: 35),
        Garment(mitten, :blue, :navy, column: 43, is_mirrored: true),
        Garment(pullover, :brown, :mustard, column: 39, row: 4),
      ],
    ),
  ],
}

const across_the_yard = YardPlan {
  id: "across-the-yard",
  title: "Across the Yard",
  note: "From this balcony, one line springs toward you and the other springs away.",
  sky: :sunset,
  par: 7,
  hand: Point { x: 920, y: 420 },
  cloud: Point { x: 340, y: 65 },
  string: 26,
  lines: [
    (
      Line { left_y: 165, right_y: 155, give: 3 },
      [
        Garment(mitten, :navy, :cream, column: 8),
        Garment(mitten, :orange, :brown, column: 16, is_mirrored: true),
        Garment(cardigan, :plum, :rose, column: 12, row: 4, is_mirrored: true),
        Garment(hat, :green, :cream, column: 26, is_mirrored: true),
        Garment(pullover, :mustard, :red, column: 39, is_mirrored: true),
      ],
    ),
    (
      Line { left_y: 470, right_y: 495, give: 5 },
      [
        Garment(shawl, :blue, :navy, column: 6, is_mirrored: true),
        Garment(vest, :brown, :mustard, column: 18, is_mirrored: true),
        Garment(scarf, :red, :cream, column: 25, is_mirrored: true),
        Garment(sweater, :teal, :mustard, column: 36, is_mirrored: true),
      ],
    ),
  ],
}

const last_light = YardPlan {
  id: "last-light",
  title: "Last Light",
  note: "The cardigan is tacked to a pullover. Look before you pull.",
  sky: :sunset,
  par: 8,
  hand: Point { x: 810, y: 690 },
  cloud: Point { x: 380, y: 60 },
  string: 31,
  lines: [
    (
      Line { left_y: 130, right_y: 140, give: 3 },
      [
        Garment(pullover, :mustard, :red, column: 8),
        Garment(cardigan, :plum, :rose, column: 8, row: 6, is_mirrored: true),
        Garment(scarf, :blue, :navy, column: 25),
        Garment(sweater, :brown, :mustard, column: 36, is_mirrored: true),
      ],
    ),
    (
      Line { left_y: 425, right_y: 405, give: 5 },
      [
        Garment(pullover, :red, :cream, column: 11),
        Garment(shawl, :teal, :mustard, column: 26, is_mirrored: true),
        Garment(jersey, :navy, :cream, column: 41),
      ],
    ),
  ],
}

const night_flight = YardPlan {
  id: "night-flight",
  title: "Night Flight",
  note: "Three lines, hardly any string, and one cloud left in the sky.",
  sky: :night,
  par: 10,
  hand: Point { x: 160, y: 540 },
  cloud: Point { x: 800, y: 55 },
  string: 22,
  lines: [
    (
      Line { left_y: 115, right_y: 120, give: 2 },
      [
        Garment(cardigan, :plum, :rose, column: 9),
        Garment(hat, :red, :cream, column: 22),
        Garment(sweater, :teal, :mustard, column: 39),
      ],
    ),
    (
      Line { left_y: 315, right_y: 320, give: 3 },
      [
        Garment(pullover, :blue, :cream, column: 10, is_mirrored: true),
        Garment(vest, :orange, :brown, column: 27),
        Garment(shawl, :green, :cream, column: 40, is_mirrored: true),
      ],
    ),
    (
      Line { left_y: 510, right_y: 510, give: 5 },
      [
        Garment(pullover, :mustard, :red, column: 15, is_mirrored: true),
        Garment(scarf, :teal, :cream, column: 25, is_mirrored: true),
        Garment(jersey, :brown, :mustard, column: 38, is_mirrored: true),
      ],
    ),
  ],
}

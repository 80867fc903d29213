// The knitting charts. In each one, a small letter is a stitch of that letter's stripe, its capital
// is where the stripe's loose thread dangles, and a ^ in the first row is a clothespin.

// `parts` names the stripes a, b, c and so on, and `trimmed` lists those in the second color. The
// middle of a chart is the garment's middle.
pub data Pattern { name: Text, trimmed: Text, parts: List<Text>, chart: List<Text> }

// The x and y at which a mark first appears in the chart.
pub fn Pattern.find(self, mark: u8) -> (Int, Int)? {
  y = try @chart.find_where(marks => marks.has(mark))
  (try @chart[y].find(mark), y)
}

pub const sweater = Pattern {
  name: "sweater",
  trimmed: "cefgi",
  parts: [
    "shoulder", "other shoulder", "yoke", "chest", "sleeve", "ribs", "other sleeve", "waist", "hem",
  ],
  chart: [
    ".....^...^.....",
    "....aaa.bbb....",
    "...cccccccccC..",
    ".Dddddddddddd..",
    ".eee.fffff.ggg.",
    "Eee..hhhhhH.gg.",
    "....Iiiiii.....",
  ],
}

pub const pullover = Pattern {
  name: "pullover",
  trimmed: "ceg",
  parts: ["sleeve", "other sleeve", "yoke", "chest", "ribs", "waist", "hem"],
  chart: [
    ".^...^...^...^.",
    "Aaaaaaa.bbbbbb.",
    ".cccccccccccccC",
    "....ddddddd....",
    "....eeeeeeeE...",
    "...Ffffffff....",
    "....gggggggG...",
  ],
}

pub const jersey = Pattern {
  name: "jersey",
  trimmed: "cg",
  parts: ["shoulder", "other shoulder", "yoke", "sleeve", "chest", "other sleeve", "hem"],
  chart: [
    "...^...^...",
    "..aaa.bbb..",
    "Cccccccccc.",
    ".d.eeeee.f.",
    ".d.eeeee.f.",
    "...gggggG..",
  ],
}

// Its stripes run up and down, and only the outer two are pinned.
pub const vest = Pattern {
  name: "vest",
  trimmed: "bd",
  parts: ["strap", "panel", "middle", "other panel", "other strap"],
  chart: [
    "..^...^..",
    ".Aa...e..",
    "..ab.de..",
    ".aabcdeeE",
    ".aabcdee.",
    ".aabcdee.",
    "...B.D...",
  ],
}

pub const scarf = Pattern {
  name: "scarf",
  trimmed: "bd",
  parts: ["top", "upper band", "lower band", "end"],
  chart: [
    "..^..",
    ".aaa.",
    "Aaaa.",
    ".bbb.",
    ".bbbB",
    ".ccc.",
    "Cccc.",
    ".dddD",
  ],
}

pub const shawl = Pattern {
  name: "shawl",
  trimmed: "bd",
  parts: ["edge", "upper band", "middle", "lower band", "tip"],
  chart: [
    ".^....^....^.",
    "Aaaaaaaaaaaa.",
    "..bbbbbbbbbB.",
    "..Cccccccc...",
    "....ddddd....",
    ".....eee.....",
    "......eE.....",
  ],
}

pub const sock = Pattern {
  name: "sock",
  trimmed: "b",
  parts: ["cuff", "leg", "foot"],
  chart: [
    "...^...",
    "...aaA.",
    "..Bbb..",
    "...bb..",
    ".cccc..",
    ".ccccC.",
  ],
}

pub const mitten = Pattern {
  name: "mitten",
  trimmed: "a",
  parts: ["cuff", "hand"],
  chart: [
    "...^...",
    "..aaaA.",
    ".bbbb..",
    "..bbb..",
    ".Bbbb..",
  ],
}

// It hangs by its bobble.
pub const hat = Pattern {
  name: "hat",
  trimmed: "bd",
  parts: ["bobble", "crown", "band", "brim"],
  chart: [
    "....^....",
    "....a....",
    "..Bbbb...",
    "..cccccC.",
    "Dddddddd.",
  ],
}

pub const cardigan = Pattern {
  name: "cardigan",
  trimmed: "cefgi",
  parts: [
    "shoulder", "other shoulder", "yoke", "chest", "sleeve", "ribs", "other sleeve", "waist",
    "pockets", "hem",
  ],
  chart: [
    "....^.....^....",
    "...aaaa.bbbb...",
    "..ccccccccccc..",
    "Dddddddddddddd.",
    ".ee.fffffff.gg.",
    ".ee.hhhhhhh.gg.",
    ".ee.iiiiiii.gg.",
    "....jjjjjjjJ...",
  ],
}

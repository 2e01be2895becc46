// Makes valid jobs in which settings change often, and the tool keeps crossing the surface. Their
// lines are spelled in all the ways that the language allows.
import random
import ./mistakes { Mistake }

const lengths: List<Text> = ["0", "1", "-1", "2", "-2", "0.5", "-0.125", "0.00001", "-3.14159"]
const odd_lengths: List<Text> = ["+1.5", ".25", "-.75", "2.", "-001.50000000", "-0"]
const waits: List<Text> = ["P0", "P2", "P0.5", "P5", "P5.000001", "P07.50", "P30"]

// Some of these would change the job if they were read as words.
const comments: List<Text> = ["()", "(G20 Z-9)", "(a; b)", "((é)"]
const last_comments: List<Text> = [";", "; G91 M2", ";(", ";) Z-9"]

fn pick(edit rng: random.Rng, choices: [Text]) -> Text { choices[rng.below(choices.size)] }

// Adds one of the choices, in one case out of `odds`.
fn maybe(edit rng: random.Rng, odds: Int, choices: [Text], edit words: List<Text>) {
  if rng.below(odds) == 0 { words.push(pick(edit rng, choices)) }
}

// Joins the words in any order. A line that ends with a CR gets CR LF in the job.
fn spell(edit rng: random.Rng, take words: List<Text>) -> Text {
  maybe(edit rng, 8, ["N10", "N0020"], edit words)
  maybe(edit rng, 5, comments, edit words)
  rng.shuffle(edit words)
  maybe(edit rng, 5, last_comments, edit words)

  var line = ""
  for word in words {
    if not line.is_empty() { line.add(pick(edit rng, [" ", " ", " ", "", "\t", "  "])) }
    match rng.below(8) {
      0 => line.add(word.lower_ascii())
      1 if word[0] is 'G' | 'M' | 'T' => line.add("{word[..1]}0{word[1..]}")
      else => line.add(word)
    }
  }

  if rng.below(4) == 0 { line + "\r" } else { line }
}

pub fn lines(seed: u64, count: Int) -> List<Text> {
  var rng = random.new(seed), motion = "G0"
  var job: List<Text> = ["F100"]

  // An origin of zero would hide a slip in how it's used, so most fixtures start with another.
  for fixture in 1..=6 {
    if rng.below(4) == 0 { continue }
    axes = ["X", "Y", "Z"].map(letter => "{letter}{pick(edit rng, lengths)}")
    job.push("G10 P{fixture} {axes.join(" ")}")
  }

  while job.size < count {
    var words = List<Text>()
    maybe(edit rng, 6, ["G20", "G21"], edit words)
    maybe(edit rng, 6, ["G90", "G91"], edit words)
    maybe(edit rng, 6, ["G54", "G55", "G56", "G57", "G58", "G59"], edit words)
    maybe(edit rng, 6, ["F30", "F250.5", "F1200"], edit words)
    maybe(edit rng, 8, ["S0", "S9000", "S18000"], edit words)
    maybe(edit rng, 8, ["T1", "T2", "T999"], edit words)
    maybe(edit rng, 8, ["M6"], edit words)
    maybe(edit rng, 6, ["M3", "M4", "M5"], edit words)
    maybe(edit rng, 8, ["M8", "M9"], edit words)
    maybe(edit rng, 20, ["M0"], edit words)
    if rng.below(3) == 0 {
      motion = pick(edit rng, ["G0", "G1", "G2", "G3"])
      words.push(motion)
    }

    if rng.below(15) == 0 {
      words.extend(["G4", pick(edit rng, waits)])
      job.push(spell(edit rng, words))
      continue
    }

    for letter in ["X", "Y", "Z"] {
      length = if rng.below(5) == 0 { pick(edit rng, odd_lengths) } else { pick(edit rng, lengths) }
      if rng.below(2) == 0 { words.push("{letter}{length}") }
    }

    match rng.below(10) {
      0 => words.extend(["G10", "P{1 + rng.below(6)}"])
      1 => words.push(pick(edit rng, ["G52", "G92"]))
      else => {
        maybe(edit rng, 8, ["G53"], edit words)
        if motion is "G2" | "G3" { words.push(pick(edit rng, ["I1", "J-0.5"])) }
      }
    }

    job.push(spell(edit rng, words))
  }

  job
}

// Lines to put into a job. Whatever came before them, the last one has this mistake.
pub table lines_with(mistake: Mistake) -> Str {
  :stray_byte      => "G0 X1,5"
  :open_comment    => "G0 X1 (oops\r"
  :no_number       => "G0 X- Y1"
  :too_many_digits => "G0 X0.1234567"
  :unknown_letter  => "G0 X1 a90"
  :unknown_code    => "G0 X1 G43"
  :repeated        => "G0 Z1 z-1"
  :negative        => "G1 Z-1 F-5"
  :bad_bit         => "T1000 M6"
  :bad_fixture     => "G10 P7 X1"
  :bad_dwell       => "G4 P1 Z-1"
  :stray_p         => "G0 X1 P1"
  :stray_centre    => "G1 X1 I1 F5"
  :no_centre       => "G2 X1 F5"
  :no_feed         => "G1 Z-1 F0"
  :bad_inches      => "G20 G0 X0.000001"
  :too_far         => "G21 G53 G0 X999999999\nG91 X1"
}

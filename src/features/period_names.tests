// The word "period", on the screen and in the printout.
import random { Rng }
import ../helpers { board_of, pair_files, tiny_files, with_double_biology }
import ../school { Files }
import ../view { Screen }

test "the word period is added only to a short name" with view {
  periods = "period\nPeriod 1\nPeriod 2\nLunch\n4A\n5"
  files = with_double_biology(Files { ..pair_files(), periods })
  var screen = Screen(board_of(files, [3, 0]), (120, 24))
  titles: List<Str> = ["Period 1", "Period 2", "Lunch", "Period 4A", "Period 5"]
  expect screen.app.report.printout().lines().filter(line => titles.has(line)) == titles
  shown = screen.press("").text()
  expect shown.lines()[1].split_text("│").list()[2..].map(title => title.trim()) == titles
  expect shown.contains("room R1, period 4A\n")
  expect screen.press("jhh").text().contains("room R2, Period 1-Period 2\n")
  expect screen.press("\rlll\r").text().contains("room R2, periods 4A-5\n")
}

// `letters` counts the characters that a person sees.
data PeriodName { text: Text, letters: Int }

fn draw_period_name(edit rng: Rng, number: Int) -> PeriodName {
  letters = 1 + rng.below(6)
  letter = ["A", "é", "e\u{301}", "限"][rng.below(4)]
  PeriodName { text: "{number}{letter.repeat(letters - 1)}", letters }
}

fn introduced(word: Str, names: [PeriodName]) -> Text {
  prefix = if names.any(name => name.letters > 3) { "" } else { "{word} " }
  prefix + names.map(name => name.text).join("-")
}

test "wherever periods are named, only short names get the word period" (seed: Int) with view {
  var rng = random.new(seed)
  names = List.filled_by(4, at => draw_period_name(edit rng, at + 1))
  files = Files {
    ..tiny_files(),
    periods: "period\n" + names.map(name => name.text).join("\n"),
    requests: "student,course\nA,Art\nB,Art\nC,Art",
  }

  var screen = Screen(board_of(files, [0, 2, 3, 2, none]), (120, 24))
  printout = screen.app.report.printout()
  titles = names.map(name => introduced("Period", [name]))
  singles = names.map(name => introduced("period", [name]))
  expect titles.all(title => printout.contains("\n{title}\n"))
  expect printout.contains("double, {introduced("periods", names[..2])}\n")
  expect printout.contains("ART  Art  {singles[3]}  Hall")

  steps: List<(Str, Text)> = [
    ("", titles.map(title => "│{title}").join(" ")),
    ("", "room Lab, {introduced("periods", names[..2])}"),
    ("\t\t", "ART Art {singles[3]} Hall"),
    ("\t\rll", "ART moves to {singles[0]}"),
    ("\r", "CHEM: now {introduced("periods", names[2..])}"),
    ("hhhjj\rlll", "Chen teaches ALG-1 in {singles[2]}"),
  ]
  for (keys, expected) in steps {
    expect screen.press(keys).text().words().list().join(" ").contains(expected)
  }
}

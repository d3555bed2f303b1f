import ./fixtures { case_with, debt_for, lodge }
import ./money { Usd }
import ./ranking { rank }

// Lodges a whole cap's worth of wages under each name, and adds up what has priority.
fn priority_for(names: [Text]) -> Usd {
  var case = case_with(0)
  for name in names { lodge(edit case, debt_for(:wages, 15_000, creditor: name)) }

  rank(case).sum(it => it.in_class(:wages))
}

test priority_for {
  ["J.P. Hart", "JP Hart", "J. P. Hart", "j.p.hart", "Ｊ．Ｐ． Hart"] => 15_000
  ["Sean O'Neil", "Sean O’Neil", "Sean O‘Neil", "Sean OʼNeil", "Sean O´Neil"] => 15_000
  ["Sean ONeil", "Sean O Neil", "Sean O`Neil"]        => 15_000
  ["Dana Ruiz-Lee", "Dana Ruiz–Lee", "Dana Ruiz Lee"] => 15_000
  ["Al “Bud” McKay", "Al \"Bud\" Mc Kay"]             => 15_000
  ["  Acme,  INC. ", "acme inc"]                      => 15_000
  ["José Strauß", "JOSE\u{301} STRAUSS"]              => 15_000
  ["Ali Yılmaz", "ALİ YILMAZ", "ALI YILMAZ"]          => 15_000

  // Different people must each keep their own cap.
  ["Ann Lee", "Anna Lee"]                             => 30_000
  ["D. Ruiz", "Dana Ruiz"]                            => 30_000
  ["Lee Park", "Park Lee"]                            => 30_000
  ["Ana Peña", "Ana Pena"]                            => 30_000
  ["A & B Tools", "AB Tools"]                         => 30_000
  ["Local 12", "Local 21"]                            => 30_000
  ["王伟", "王芳"]                                    => 30_000
  ["राम", "रीमा"]                                     => 30_000
}

table Letter | plain: Str | other: Str {
  a          | "a"        | "A"
  e          | "e"        | "Ｅ"
  accented   | "é"        | "E\u{301}"
  sigma      | "σ"        | "Σ"
  digit      | "7"        | "７"
  ampersand  | "&"        | "＆"
}

const fillers = "| |\t|. |．|,|'|’|´|”|-|—|\u{a0}|\u{200b}|\u{ad}"

data Keystroke { letter: Letter, is_plain: Bool, filler: u8 }

test "however a name is typed, its key is just its letters" (keystrokes: List<Keystroke>) {
  choices = fillers.split('|').list()
  typed = keystrokes.map(it => {
    letter = if it.is_plain { it.letter.plain } else { it.letter.other }
    "{letter}{choices[it.filler % choices.size]}"
  })

  expect creditor_key(typed.join("")) == keystrokes.map(it => it.letter.plain).join("")
}

test "every letter of every alphabet has the same key in capitals and in lower case" {
  for code in 0..0x1f000 {
    letter = "{Char.of(u32(code)) else continue}"
    for other in [unicode.upper(letter), unicode.lower(letter)] {
      if other != letter {
        expect (letter, creditor_key(other)) == (letter, creditor_key(letter))
      }
    }
  }
}

fn finds(text: Str, name: Str) -> Bool { matches(text, "0", name) }

test "every Latin letter matches in either case, and with its accents in any encoding or none" {
  for number in 0..0x20000 {
    letter = Char.of(u32(number)) else continue
    if unicode.script(letter).label != "Latn" { continue }
    apart = unicode.nfd("{letter}")
    bare = "{apart.char_list()[0]}"
    forms = ["{letter}", unicode.upper("{letter}"), unicode.lower("{letter}"), apart, bare]
    for typed in forms {
      for stored in forms { expect finds("({typed})", "({stored})") }
      expect not finds("({typed})", "()")
    }
  }
}

test "every combining accent is ignored, in a name or in a search" {
  for (first, last) in [(0x300, 0x36f), (0x1ab0, 0x1aff), (0x1dc0, 0x1dff), (0xfe20, 0xfe2f)] {
    for number in first..=last {
      accented = "Mu{Char.of(u32(number)) else panic("it isn't a surrogate")}thiga"
      expect finds(accented, "Muthiga") and finds("Muthiga", accented)
      expect not finds(accented, "Mathiga")
    }
  }
}

test "other alphabets, and characters that look alike, match as README.md says" {
  for (text, name) in [("ΑΘΗΝΑ", "Αθήνα"), ("ОРЕЛ", "Орёл"), ("محمد", "مُحَمَّد"), ("no-ae", "Ŋø–æ")] {
    expect finds(text, name)
  }

  for (text, name) in [("и", "й"), ("कल", "काल"), ("a", "α")] { expect not finds(text, name) }
}

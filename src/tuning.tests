import ./fixtures { usual, usual_words }

fn parse(text: Str, base: Settings? = none) -> Settings? {
  parse_settings(text.words().list(), base)
}

expect parse_threshold("50") == 50 and parse_threshold("30000") == 30_000
expect parse_threshold(each("49", "30001", "-60", "", "1e3")) is none

expect parse(usual_words) == usual

test "settings read back as they were written" (settings: Settings) {
  expect parse(settings.words()) == settings
}

test "a command that's left out keeps the base's trigger, and without a base is an error" {
  expect parse("hard-puff=800/0", usual)?.words()
    == "soft-sip=300/30 hard-sip=900/20 soft-puff=400/30 hard-puff=800/0"
  expect parse("hard-puff=800/0") is none
}

test "bad settings are refused" {
  text = each(
    "hard-puff=400/20",
    "soft-sip=901/30",
    "soft-sip=300/5001",
    "soft-sip=300",
    "firm-sip=300/30",
    "soft-sip=300/30 soft-sip=310/30",
  )
  expect parse(text, usual) is none
}

test "how a name was typed doesn't matter" {
  expect name_key(" Nuwara-ELIYA\u{a0}") == name_key("Nuwara Eliya")
  expect name_key("ත්\u{200d}රිකුණාමලය") == name_key("ත්රිකුණාමලය")
  expect name_key("க\u{bc6}\u{bbe}ழும்பு") == name_key("க\u{bca}ழும்பு")
}

test "letters and vowel signs tell names apart" {
  expect name_key("Matale") != name_key("Matara")
  expect name_key("මඩු") != name_key("මඩ")
  expect name_key("மடு") != name_key("மட")
}

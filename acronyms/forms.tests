fn forms_of(acronym: Str) -> Set<Text> {
  var forms = Forms()
  forms.add(acronym.char_list())
  Set.of(forms.by_chars.keys().map(form => Text.from_chars(form)))
}

test "an acronym has just the forms that NOTES.md lists" {
  expect forms_of("iOS") == Set<Text>.of(["iOS", "IOS", "ios", "Ios", "iOSs", "IOSs"])
  expect forms_of("EC2") == Set<Text>.of(["EC2", "ec2", "Ec2", "EC2s", "ec2s", "Ec2s", "EC2S"])
}

test "a plural is filed in the same way, whether or not its acronym has a digit" {
  acronym = each("iOS", "eC2")
  var forms = Forms()
  forms.add(acronym.char_list())
  expect forms.get(acronym.char_list()) == :singular
  expect forms.get("{acronym}s".char_list()) == :listed_plural
  expect forms.get("{acronym.upper_ascii()}s".char_list()) == :recased_plural
  expect forms.longest == 4
}

# Notes

## What must always hold
1. Converting a name a second time changes nothing.
2. A conversion never loses, adds or reorders a letter or a digit. Only case and punctuation change.
3. What comes out is in the style that I asked for.
4. A style that has no stable spelling is refused up front, and any other converts every name.
5. If two different names in my batch convert to the same spelling, I'm told, and I get no false alarms.
6. The report of collisions doesn't depend on the order of my names.
7. A listed acronym stays whole. If the default digit rule finds it in my name, no other digit rule cuts it. In a style with a separator, no digit rule cuts one that was a word of my name, or parts it from its plural `s`. If it stands as a word, as listed or with a first capital, neither an ending after an apostrophe nor a plural's `s` cuts it. Rule 1 outranks this rule, which makes two exceptions for `convert`, though `words` has the acronym whole in both:
   - A change of case can make the same letters read as another listed acronym, which then takes the first one's place. With `iOS`, `IO` and `SS` listed, `iOS's` in upper snake case is `IO_SS`.
   - A name that's still changing after it's been rewritten twice is settled as if no acronyms were listed, and they get their spelling afterward if that reads back. A change of script then cuts one. With `2FA` and `顧客ID` listed under `:inside_word`, it takes five `2fas` in a row to turn `顧客ID` into `顧客_id`.
8. Putting a separate accent mark on a letter never changes where a name's words break, unless that letter is part of an acronym. A plural's `s` is part of its acronym, so `EC2ś` is no plural.
9. Every entry of my batch gets a usable identifier, no two get the same one, and a pinned entry gets its pin.
10. Reordering my batch never changes which identifiers a name gets.
11. With no pins, giving a batch's identifiers back as a batch, with the same settings, returns them unchanged.
12. No identifier is longer than my limit, and an entry whose identifier would fit anyway gets the same one as it does with no limit.
13. Shortening keeps my name's numbers wherever losing other words, in README.md's order, makes room for them.

## Other rules

### Characters and case
- Only `'` and `’` are apostrophes.
- A mark stays with the letter or digit that it's on. One that follows punctuation is on nothing, and counts as a sign. A mark that encloses, such as a keycap, is punctuation.
- Numerals such as `Ⅷ`, and Greek letters with an iota below, such as `ᾳ`, count as signs. A sign or a digit between two scripts keeps them from meeting, so `名²a` is one word.
- The letters of a script with no case include its own numerals, such as `〇`, and the letters that it shares with others, such as Arabic's joining stroke `ـ`.
- Case doesn't depend on the language or on a letter's neighbours: `I` becomes `i`, and a final `Σ` becomes `σ`.
- A capitalized word takes the capital, and not Unicode's title case. So a Georgian word gets one, since Georgian has case, and `ǆ`, which is two letters in one character, becomes `Ǆ`. But `ǅ` stays as it is there, and becomes `Ǆ` only in a word in capitals.
- A capitalized word that begins with a digit has no capital, as in `1st`.
- Under every digit rule, a capital straight before a small letter starts a word, so `10Items` is two.

### Acronyms
- An acronym is recognized as it was listed, in lower case, in capitals or capitalized, and as listed but with a first capital, as in `EBay`. If it has a digit, so is whatever further changes of case make of it, such as `I2B` for `İ2B`.
- An acronym is never found across punctuation. It's found across an apostrophe, so `I'd` can be `ID`, but a small letter and an apostrophe hide one that begins with a small letter, as in `l'iPhone`.
- An acronym is parted from its neighbour at a capital only if the whole run is acronyms, so `ID` isn't found in `IDEA`. A word that's wholly made of them is parted once it's in capitals, so with `XML` and `HTTP`, `xmlhttp` in upper snake case is `XML_HTTP`.
- One such as `K8s`, which README.md says is found straight after other capitals, has to be written with a first capital there, and may be a plural. So `AWSK8s` is `AWS` and `K8s`, and `WEB2B` is `WE` and `B2B`. An acronym that began earlier comes first.
- An acronym that begins with a digit is found at the start of any number, under every digit rule, so `enable2FA` is `enable` and `2FA`, but `room12FA` has no acronym.
- Where the digit rule joins digits to an acronym's front, they share its word, as in `v_2oauth` or `v2oauth` for `v2OAuth`. If the rule would have cut the acronym, it's parted from any letters beside it, so `v2XMLEC2` under `:with_next` is `v_2xml_ec2`. One in two scripts is parted from digits too.
- An acronym keeps its spelling before digits in the same word, which are its version, as in `OAuth2`, unless they begin another, as in `OAuth2FA`. If one of those digits has a mark, the word is spelled as an ordinary one.
- An acronym's ending is whatever follows the apostrophe in the same word, in either case, so `iOS'TA` is `iosta`. It isn't one if it's a version or another acronym that begins with a capital or a digit, so `iOS'XML` is `ios_xml`. A plural takes an ending too, as in `ec2s_de`. The joined word is written as an ordinary one, such as `Oauthd`.
- A plural is an acronym and an `s`, with the acronym as listed or with a first capital, as in `IDs` and `ESIMs`. If the acronym has a digit or is in two scripts, it may be in any of its cases, or the plural may be all in capitals, as in `ec2s`, `EC2S` and `顧客IDS`. A plural whose letters are listed too gets that spelling, so with `GPS`, `GPs` is `GPS`. If the acronym has a digit, the `s` has to end the word, with no digit straight after it, so `EC2S3` is `EC2` and `S3`. Only under `:inside_word` may digits follow it, and only as it was listed, so `IPv6s2` is one word there.
- With no separator, a capitalized acronym always begins with a capital, as in `myIOSApp`.

### Collisions
- A collision's message quotes names as they are, so two that differ by a byte order mark look the same there. `groups` has them exactly.

### Identifiers
- Where identifiers ignore case, it's the case that a conversion can change, one letter at a time. So `σ`, `ς` and `Σ` are the same, as are `i`, `ı`, `I` and `İ`. But `ß` isn't `SS`, and the sign `Ⅷ` isn't `ⅷ`.
- A pin's name is matched exactly, even where case is ignored. The same pin given twice is two pins with one identifier, and is refused.
- The filler is joined as it was given, and not as it converts alone. A number may run into one that ends in a digit, so in camel case with the filler `col1`, a second `line1` is `line1Col12`.
- In numbering and shortening, a digit may be of any script, such as `٣`, but a sign such as `²` isn't one. A last digit with a mark on it brings no filler before a number, though shortening still counts it as a number's end.
- If several settings are bad, the error names the filler, or else the first pin that's unusable or repeats an identifier, or else the limit, or else the first pin that's too long.

### Shortening
- Two numbers run together only where there's no separator, and of several words between them, the first stays. A last word isn't kept to part a name's number from one that's added after shortening, since the filler does that.
- A first word can lose part of a letter that's written as several characters, as in Korean that's written in separate letters.
- A shortened identifier loses more if converting it again makes it too long. That conversion can bring out an acronym, so `Http…XUrl` becomes `HTTP…X` once `Url` is gone.
- Where several identifiers shorten to one free spelling, the first in the usual order of serving keeps it.
- A number that's written in letters has `a` to `j` for its digits. If acronyms would part those letters so that they don't fit, Hebrew ones are used, which nothing parts.

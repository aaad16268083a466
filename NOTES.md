# Notes

## Open questions
Rule 1 can clash with rules 15 and 16, in two rare cases. We keep rule 1, and `words` still has the acronym whole. Is that what you want?
- A change of case can make the same letters read as another listed acronym, which then takes the first one's place. With `iOS`, `IO` and `SS` listed, `iOS's` in upper snake case is `IO_SS`.
- A name that's still changing after it's been rewritten twice is settled without its acronyms, and a change of script then cuts one. With `2FA` and `顧客ID` listed under `:inside_word`, it takes five `2fas` in a row to turn `顧客ID` into `顧客_id`.

## What must always hold
1. Converting a name a second time changes nothing.
2. A conversion never loses, adds or reorders a letter or a digit. Only case and punctuation change.
3. What comes out is in the style that I asked for.
4. A style that has no stable spelling is refused up front, and any other converts every name.
5. If two different names in my batch convert to the same spelling, I'm told, and I get no false alarms.
6. The report of collisions doesn't depend on the order of my names.
7. In a style with a separator, no digit rule cuts a listed acronym that was a word of my name, or parts it from its plural `s`.
8. Putting a separate accent mark on a letter never changes where a name's words break, unless that letter is part of an acronym. A plural's `s` is part of its acronym, so `EC2ś` is no plural.
9. Every entry of my batch gets a usable identifier, no two get the same one, and a pinned entry gets its pin.
10. Reordering my batch never changes which identifiers a name gets.
11. With no pins, giving a batch's identifiers back as a batch, with the same settings, returns them unchanged.
12. No identifier is longer than my limit.
13. An entry whose identifier would fit anyway gets the same one as it does with no limit.
14. Shortening keeps my name's numbers wherever losing other words, in README.md's order, makes room for them.
15. A listed acronym that the default digit rule finds in my name is cut by no other digit rule.
16. Neither an ending after an apostrophe nor a plural's `s` cuts a listed acronym that stands as a word, whether it's spelled as listed or with a first capital.

## Other rules
- A style that only loses word breaks, such as `flatcase`, is stable and so is accepted.
- The digit rule never joins words across a separator, so `line_2` is two words under every rule.
- `convert_all` fails if its batch has a collision. A caller who wants the conversions too uses `collisions` and `convert`.
- A collision's message quotes names as they are, so two that differ by a byte order mark look the same there. `groups` has them exactly.
- The report is sorted by bytes: the names in each group, and the groups by their first names.
- Results collide only if they're exactly equal. Text isn't normalized, so a precomposed `é` differs from `e` with an accent mark.
- An accent or other mark is kept, and stays with the letter or digit that it's on. One that follows punctuation is on nothing, and counts as a sign. A mark that encloses, such as a keycap, is punctuation.
- Numerals such as `²` and `Ⅷ`, and Greek letters with an iota below, such as `ᾳ`, are kept, and count as signs. A sign or a digit between two scripts keeps them from meeting, so `名²a` is one word.
- The letters of a script with no case include its own numerals, such as `〇`, and the letters that it shares with others, such as Arabic's joining stroke `ـ`. Georgian has case.
- Case doesn't depend on the language or on a letter's neighbours: `I` becomes `i`, and a final `Σ` becomes `σ`.
- A capitalized word takes the capital, and not Unicode's title case, so a Georgian word gets one.
- A character that's two letters, such as `ǅ`, becomes `Ǆ` in a word in capitals. At the start of a capitalized word it stays as it is, and `ǆ` becomes `Ǆ`.
- A capitalized word that begins with a digit has no capital, as in `1st`.
- Under every digit rule, a capital straight before a small letter starts a word, so `10Items` is two.
- An acronym is letters and digits only, and two spellings of the same one are refused.
- An acronym holds together whatever the digit rule says, but never across punctuation.
- Where the digit rule joins digits to an acronym's front, they share its word, as in `v_2oauth` or `v2oauth` for `v2OAuth`. If the rule would have cut the acronym, it's parted from any letters beside it, so `v2XMLEC2` under `:with_next` is `v_2xml_ec2`. One in two scripts is parted from digits too.
- An acronym that begins with a letter and has a letter after a digit is found straight after other capitals too, if it's written with a first capital, and so is its plural. So `AWSK8s` is `AWS` and `K8s`, and `WEB2B` is `WE` and `B2B`. An acronym that began earlier comes first.
- A name whose words still run together after it's been rewritten twice is settled as if no acronyms were listed. They get their spelling afterward, if that reads back.
- An acronym is recognized as it was listed, in lower case, in capitals or capitalized, and as listed but with a first capital, as in `EBay`. If it has a digit, so is whatever further changes of case make of it, such as `I2B` for `İ2B`. Apart from those such as `K8s`, one is parted from its neighbour at a capital only if the whole run is acronyms, so `ID` isn't found in `IDEA`.
- An acronym that begins with a digit is found at the start of any number, under every digit rule, so `enable2FA` is `enable` and `2FA`, but `room12FA` has no acronym.
- A word that's wholly made of acronyms is parted once it's in capitals: with `XML` and `HTTP`, `xmlhttp` in upper snake case is `XML_HTTP`.
- Only `'` and `’` are apostrophes. An acronym is found across one, so `I'd` can be `ID`, but a small letter and an apostrophe hide one that begins with a small letter, as in `l'iPhone`.
- An acronym's ending is whatever follows the apostrophe in the same word, in either case, so `iOS'TA` is `iosta`. It isn't one if it's a version or another acronym that begins with a capital or a digit, so `iOS'XML` is `ios_xml`. A plural takes an ending too, as in `ec2s_de`. The joined word is written as an ordinary one, such as `Oauthd`.
- A plural such as `IDs` is read as one word, if its acronym is as listed or has a first capital, as in `ESIMs`. One in two scripts, such as `顧客IDs`, may be in any of an acronym's cases. It's written as an ordinary word, `Ids`, unless `IDs` is listed too. So if `GPS` is listed, `GPs` gets that spelling.
- If an acronym has a digit anywhere in it, its plural is any of its forms and an `s`, or is all in capitals: `EC2s`, `ec2s`, `Ec2s`, `EC2S`, `b2bs`. The `s` has to end the word, with no digit straight after it, so `EC2S3` is `EC2` and `S3`. Under `:inside_word`, which cuts nothing, digits may follow the listed spelling's plural, so `IPv6s2` is one word.
- An acronym keeps its spelling before digits in the same word, as in `OAuth2`, unless they begin another, as in `OAuth2FA`. If one of those digits has a mark, the word is spelled as an ordinary one.
- With no separator, a capitalized acronym always begins with a capital, as in `myIOSApp`.
- Where identifiers ignore case, it's the case that a conversion can change, one letter at a time. So `σ`, `ς` and `Σ` are the same, as are `i`, `ı`, `I` and `İ`. But `ß` isn't `SS`, the sign `Ⅷ` isn't `ⅷ`, and text still isn't normalized.
- A pin's name is matched exactly, even where case is ignored. The same pin given twice is two pins with one identifier, and is refused.
- The filler is joined as it was given, and not as it converts alone.
- A filler that ends in a digit is accepted in every style, though a number may run into it. In camel case with the filler `col1`, a second `line1` is `line1Col12`.
- The digit that brings a filler before a number may be of any script, such as `٣`. A sign such as `²`, or a mark on a digit, brings none.
- If several settings are bad, the error names the filler, or else the first pin that's unusable or repeats an identifier, or else the limit, or else the first pin that's too long.
- Where several identifiers shorten to one free spelling, the first in the usual order of serving keeps it.
- A shortened identifier that doesn't convert to itself is converted, and loses more if that makes it too long. So `Http…XUrl` becomes `HTTP…X` once `Url` is gone.
- A first word loses one character at a time, even where several make one letter, as in Korean that's written in separate letters.
- For shortening, a digit may be of any script, but a sign such as `²` isn't one. Two numbers run together only where there's no separator, and of several words between them, the first stays.
- A last word isn't kept to part a name's number from one that's added after shortening, since the filler does that.
- A number that's written in letters has `a` to `j` for its digits. If acronyms would part those letters so that they don't fit, Hebrew ones are used, which nothing parts.

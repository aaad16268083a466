# name_case

This Stet package turns names into the style that you want, such as `unit_price` for `Unit Price`. A code generator can use it to make identifiers from a schema's fields, and a spreadsheet importer can use it to tidy column headings.

```stet
import local/name_case { Converter }

fn main() {
  converter = Converter(name_case.snake)
  Console.print(converter.convert("Unit Price"))  // unit_price
  Console.print(converter.convert("parseHTTPReply"))  // parse_http_reply
}
```

To run that, make a program and add this package to it. Then save the example as src/main.stet, and run it.

```sh
stet new hello tool empty
cd hello
stet add PATH_TO_THIS_FOLDER local/name_case
stet run src/main.stet
```

For a longer example, run `stet run demo/main.stet` in this folder.

## Converting names
A `Converter` splits a name into words, and writes them in a style. Converting twice gives the same result as converting once.

The built-in styles are `camel`, `pascal`, `snake`, `upper_snake`, `kebab` and `title`. You can also describe your own, by a `separator` and a capitalization for the `first` word and the `later` ones. Each of those is `:lower`, `:upper` or `:capitalized`.

If you list your acronyms as they should be spelled, each is read as one word, and gets that spelling wherever the style says `:capitalized`.

```stet
import local/name_case { Converter, Style }

fn main() {
  fields = Converter(name_case.pascal, acronyms: ["HTTP", "ID", "OAuth"])
  Console.print(fields.convert("http_user_id"))  // HTTPUserID
  Console.print(fields.words("OAuth2Token").join(" "))  // OAuth2 Token

  dotted = Converter(Style { separator: ".", first: :lower, later: :lower })
  Console.print(dotted.convert("unitPrice"))  // unit.price
}
```

| Call | What it does |
|-|-|
| `Converter(style, acronyms, digits)` | It makes a converter, or fails with a `StyleError` or an `AcronymError`. Only the style is required. |
| `convert(name)` | It returns the name in the style. |
| `words(name)` | It returns the name's words, with their case as it was. |
| `convert_all(names)` | It converts a batch in order, or fails with `Collisions`, whose `groups` has every collision. |
| `collisions(names)` | It returns each group of different names that would come out the same. |

The setting `digits` says which word a number belongs to.

| `digits` | `sha256sum` in snake case |
|-|-|
| `:with_previous` (the default) | `sha256_sum` |
| `:with_next` | `sha_256sum` |
| `:own_word` | `sha_256_sum` |
| `:inside_word` | `sha256sum` |

## Finding collisions
A conversion loses case and punctuation, so different names can come out the same. That's a collision, and `convert_all` fails if its batch has one. A name that's just repeated doesn't collide with itself. If you want the conversions anyway, use `collisions` and `convert`.

```stet
import local/name_case { Converter }

fn main() {
  columns = Converter(name_case.snake).convert_all(["Unit Price", "unitPrice", "Age"]) catch e {
    Console.print("{e}")  // "Unit Price" and "unitPrice" would become "unit_price"
    return
  }

  Console.print(columns.join(", "))
}
```

## Giving identifiers
If every entry of a batch needs a name of its own, use a `Namer`. It returns a usable identifier for each entry, in the batch's order. A spelling is **usable** if it begins with one of Unicode's letters, isn't reserved, and converts to exactly itself. A repeated name is several entries, and no batch fails.

```stet
import local/name_case { Converter, Namer, Pin }

fn main() {
  pins = [Pin { name: "+1", identifier: "plus_one" }]
  namer = Namer(Converter(name_case.snake), reserved: ["class"], pins: pins)
  fields = namer.identifiers(["2024 Sales", "class", "%", "Notes", "Notes", "+1"])
  Console.print(fields.join(" "))  // field_2024_sales class_field field notes notes_2 plus_one

  narrow = Namer(Converter(name_case.snake), limit: 30)
  columns = narrow.identifiers(["Requested Delivery Date of Item", "Requested Delivery Date of Order"])
  Console.print(columns.join(" "))  // requested_delivery_date_of requested_delivery_date_of_2
}
```

| Setting | Default | What it does |
|-|-|-|
| `reserved` | None | No identifier is one of these words. They're compared as given, and aren't converted. |
| `filler` | `field` | It's joined to a name whose conversion isn't usable. |
| `ignore_case` | `false` | Spellings that differ only in case count as the same, among identifiers and against reserved words. |
| `pins` | None | Each is an exact name, and the identifier that it must get. |
| `limit` | None | No identifier is longer than this many bytes of UTF-8. |

There are some things to watch for:
- The package doesn't know which characters your target allows, so `area_m²` and kebab case's hyphens stay.
- Without pins, adding a name to a batch may change another's identifier. `Total` alone gets `total`, but beside `total` it gets `total_2`. To keep last time's identifiers, pin them.
- An added number can look like a name's own. A second `Line` gets `line_2`, though it isn't line 2.
- Shortening can drop the whole of a question that's written without spaces, since that's one word. If it's too long, `1. 今回のご宿泊における客室の清潔さ` is just `field_1`.

## What's proved
Stet's prover has shown that these hold for every name, every accepted style, any acronyms and any digit rule, given enough memory.

**Splitting and converting**
- Making a converter, `convert`, `words`, `collisions` and `convert_all` always end, and never panic.
- A converter is refused in exactly the cases under [Refused settings](#refused-settings).
- Converting twice gives the same result as converting once.
- A name keeps its letters and digits, in order, apart from their case, and gains none. Those are Unicode's letters, marks and numbers, other than invisible ones and enclosing marks.
- The result is words with one separator between each two, and no other punctuation. These are the words that the result splits into, with or without the acronyms, and they may differ from the name's.
- Each of those words has the style's case. Where that's `:capitalized`, it may instead be a listed acronym in its own spelling, followed by any digits. With no separator, such an acronym has a first capital.
- If the style has a separator, there's one wherever the name had punctuation between two letters or digits.
- However long a name is, `convert` splits it or its drafts at most 16 times.
- `words` returns exactly the name's letters and digits, in order and in their own case, and no word is empty.
- `collisions` has one group for each spelling that two or more different names share, with exactly those names. The names in a group are sorted by their bytes, and the groups are sorted by their first names. The report is the same in whatever order the names are given.
- `convert_all` fails with that report if it isn't empty, and otherwise returns each name's conversion.

**Identifiers**

Making a namer always ends and never panics. It's refused in exactly the five cases under [Refused settings](#refused-settings).

`identifiers` never runs forever, but it's only tested that it doesn't panic. Whenever it returns, these are proved:
- Every entry gets a usable identifier, and no two get the same one. If case is ignored, no two differ only in case.
- A pinned entry gets its pin, and no other entry gets that identifier, even if the pin has no entry.
- Reordering a batch changes neither which identifiers a name gets, nor their order among its repeats.
- With no pins, a batch's identifiers come back unchanged when they're given to the same namer as a batch.
- An entry whose identifier would fit the limit anyway gets the same one as it does with no limit.

## What's checked on every call
- `convert` checks that a result with its acronyms in their own spelling would convert to itself. If it wouldn't, they're written as ordinary words, so the call never fails.
- `identifiers` measures each spelling before it's given, and it's proved that one that's longer than the limit is never returned. It's only tested that one that fits is always found. The call would panic if none were.

## What's only tested
The proofs say that an answer is safe to use. Tests check that it's the answer that you'd expect.

**Splitting and converting**
- Tests check where capitals, digits, scripts and acronyms break a word, and that nothing else does. The proofs would allow too few breaks or too many, such as `username` for `userName` in snake case.
- Tests check that an acronym is found and does get its spelling. The proofs would allow it to be written as an ordinary word.
- Splitting and converting are compared with a slow, separate model. That includes apostrophes, and without acronyms, some Greek and Cyrillic letters and accent marks.
- The proofs take from the code which letters are capital or small, which two are cases of one letter, and which dropped characters end a word. Tests compare those, and which scripts have no case, with Unicode's tables for every character.
- Tests on drawn acronyms and names check that with a separator, no digit rule cuts an acronym or parts it from its plural, and that one that the default rule finds is cut by no other. They also check that neither an ending after an apostrophe nor a plural's `s` cuts one.
- Tests on drawn names check that no word break is moved by an accent mark on a letter outside an acronym, or by an ending on a word that isn't one.
- Tests on very long names check that time grows in step with a name's length. The proofs count the splits, and no other work.

**Identifiers**
- Drawn batches and settings are compared with another model, to check which identifier an unpinned entry gets, and what one that's too long becomes. The proofs would allow a needless filler or number, too large a number, or a shortening that loses too much.
- Tests on drawn headings, alone and in batches, check that shortening keeps a name's numbers where there's room.
- Scripts check that a batch of 100,000 entries gets its identifiers within a minute.

It's also only tested which error a refusal has, how the messages are worded, and what the six built-in styles are.

## Speed
These times were measured on one core, and yours will differ.

Converting a short name, such as `XMLHTTPRequest`, takes 1 to 3 microseconds, and `convert_all` takes about twice that, since it converts each name twice. Time grows in step with a name's length, in every style. With acronyms under `:with_next` or `:inside_word`, a name that has a letter straight after a digit takes up to twice as long.

Identifiers for 100,000 short names take under a second, even if all are blank. Shortening is slower. For 100,000 names of about 80 bytes, it took from 2 to 17 seconds. In each row below, varied names were the quickest, and names that all need a number were the slowest.

| Settings | Seconds |
|-|-|
| Snake case, with a limit of 63 | 2 to 3 |
| Camel case, with a limit of 55 | 3 to 5 |
| The same, with `HTTP`, `EC2`, `US` and `ID` listed | 5 to 9 |
| The same again, with case ignored too | 7 to 17 |

## The rules in detail
Most names need none of this. NOTES.md has the cases that are rarer still.

### Refused settings
`Converter(…)` refuses two kinds of style, which wouldn't read back. Any other is accepted, even one such as `flatcase` that loses its word breaks.
- A separator may have only punctuation. It can't have a letter, a digit or an apostrophe, for example.
- With no separator, an `:upper` first word can't have `:lower` later ones, since `FOObar` reads as `FO` and `Obar`.

It also refuses an acronym that isn't one word of letters and digits, and two acronyms that differ only in case.

`Namer(…)` fails with a `NamerError` that names the culprit if the filler's conversion doesn't begin with a letter, a pin's identifier isn't usable, two pins have the same identifier, the limit is under 30, or a pin's identifier is longer than the limit.

### Words
- **Punctuation,** which includes spaces and symbols, ends a word under every digit rule, and is dropped, even at the ends of a name. Apostrophes and invisible characters are dropped without ending the word. A name with nothing else becomes empty.
- **A capital** starts a word after a small letter or before one, as in `userName` and `HTTPServer`. A small letter that follows across an apostrophe doesn't count, so `CEO's` is one word. A plural with no apostrophe, such as `SKUs`, needs its acronym listed, since it can't be told from `XMLIs`.
- **Words that run together** are taken as they read. In camel case, `get_a_thing` is `getAThing`, but `point_x_y` settles as `pointXy`. Numbers run together too where there's no separator, so `Dose 1.5 mg` is `dose15Mg`.
- **A script with no case,** such as Chinese, Japanese, Korean, Thai or Arabic, is parted from a letter with case on either side, so `顧客ID` and `Tシャツ` are two words each. Signs such as `²`, `º` and the `ʻ` of `Hawaiʻi` make no break, and nor do letters with no partner, such as `ﬁ`.
- **An accent** that's written as a separate mark is kept, and breaks are found by the letter that it's on, so `caféID` is two words either way. Text isn't normalized, so names that look alike but are encoded differently don't collide, and can get identifiers that look alike.
- **Case** is changed one letter at a time, in any alphabet, and `ß` pairs with `ẞ`. A letter with no one-letter partner stays as it is. So does the micro sign, U+00B5, which is a sign like `º`: `Dose (µg)` in title case is `Dose µg`. But the Greek letter mu, U+03BC, has case, so micrograms that are written with it get a capital that looks like the `M` of `Mg`.

### Acronyms
An acronym may mix cases and have digits, as `OAuth`, `UTF8` and `2FA` do. Neighbours are parted, so with `XML` and `HTTP`, `XMLHTTPRequest` has three words. If their spelling would blur a word break, the name's acronyms are all written as ordinary words, so `x_url` in Pascal case is `XUrl` and not `XURL`.

An acronym holds together whatever the digit rule says, and so does its plural, which is written as an ordinary word. With `EC2`, `listEC2s` is `list_ec2s` in snake case and `listEc2s` in camel case. One that begins with a letter and has a letter after a digit is found straight after other capitals too, so `isAK8sPod` has `K8s`, though `CSS3` doesn't have `S3`.

An ending after an apostrophe joins its acronym, so `iOS'ta` is `iosta`. If the digit rule or a change of script would cut the joined word, the ending is a word of its own, so `B2B'de` is `b2b_de`.

Under `:with_next`, an acronym's last digit ends its word, so `getEC2ARN` is `get_ec2_arn`. Under `:inside_word`, an acronym may be part of a longer word, as in `get_ec2arn`, or `oauth2url` for `OAuth2URL`.

With no separator, an acronym may still run together with a neighbouring number or single letter. With `S3`, `s3_2` in Pascal case is `S32`, and `a_s3` is `As3`.

### The five steps that give identifiers
Parts are joined by putting a space between them and converting the whole.
1. **Pins.** A name's pins go to its entries, both in the order given. A pin with no entry still holds its identifier, so a new field never takes a removed one's.
2. **First choices.** An unpinned entry's first choice is its conversion. The filler is joined before that if it doesn't begin with a letter, or else after it if it's reserved.
3. **Who keeps it.** Names that are already spelled as their first choice are served first, then others that needed no filler, then the rest. Within each kind they go by their bytes, and repeats go in the batch's order. Each takes its first choice if that's usable and free.
4. **Numbers.** In the same order, each of the others takes its first choice joined to the smallest number from 2 up that makes it usable and free. With no separator, the filler parts a last digit from the number, as in `line1Field2`.
5. **Shortening.** An identifier that's longer than the limit loses parts in this order, until it fits. Identifiers that fit stay as they are.
   - It first loses words with no digit, from the last backward. The first word stays, and so does one whose loss would run two numbers together. So with a limit of 30, `Estimated Delivery Date of Box 10` is `estimated_delivery_date_of_10`. A number from step 4 counts like any other.
   - It then loses the other words, from the end.
   - At last it loses the first word's characters, from the end. A separate accent mark counts as one.

A shortened identifier is still usable, and is no other entry's. So it's converted again, and if it's then taken or reserved, it gets a number as in step 4, and loses more in the same order if the number needs room. If a style's separator is so long that no number fits even after one letter, the identifier is just a number that's written in letters, such as `c` for 2.

## Working on the package
Start at name_case.stet, which has the converter's calls, and namer.stet, which has the namer's. Each file begins by saying what it's for. The tests in tests/ are sorted by rule, with the slow models in tests/models/, and test/ has the scripts of large batches.

A change has to pass `stet prove --thorough` and `stet test --thorough --scripts`.

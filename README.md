# name_case

A Stet package that splits names into words and converts them among camel, snake, kebab, title and custom styles. Converting twice gives the same result as converting once, and a batch can either report the names that would collide or get an identifier for each.

Add it to a program with `stet add PATH_TO_THIS_FOLDER local/name_case`.

```stet
import local/name_case { Converter, Style }

fn main() {
  fields = Converter(name_case.pascal, acronyms: ["HTTP", "ID", "OAuth"])
  Console.print(fields.convert("http_user_id"))  // HTTPUserID
  Console.print(fields.words("OAuth2Token").join(" "))  // OAuth2 Token

  dotted = Style { separator: ".", first: :lower, later: :lower }
  columns = Converter(dotted).convert_all(["Unit Price", "unitPrice", "Age"]) catch e {
    Console.print("{e}")  // "Unit Price" and "unitPrice" would become "unit.price"
    return
  }

  Console.print(columns.join(", "))
}
```

demo/main.stet is a longer example.

| Call | What it does |
|-|-|
| `Converter(style, acronyms, digits)` | Makes a converter, or fails with a `StyleError` or an `AcronymError`. Only the style is required. |
| `convert(name)` | Returns the name in the style. |
| `words(name)` | Returns its words, with their case as it was. |
| `convert_all(names)` | Converts a batch in order, or fails with `Collisions`, whose `groups` has every collision. |
| `collisions(names)` | Returns each group of different names that would come out the same. A name that's just repeated isn't one. |

## Styles
The built-in styles are `camel`, `pascal`, `snake`, `upper_snake`, `kebab` and `title`. Your own has a `separator`, and `:lower`, `:upper` or `:capitalized` for the `first` word and the `later` ones. Two kinds wouldn't read back, and are refused:
- A separator with anything but punctuation, such as a letter, a digit or an apostrophe.
- No separator, with an `:upper` first word and `:lower` later ones, since `FOObar` reads as `FO` and `Obar`.

## Words
- **Punctuation,** which includes spaces and symbols, ends a word and is dropped, even at the ends of a name. Apostrophes and invisible characters are dropped without ending it. A name with nothing else becomes empty.
- **A capital** starts a word after a small letter or before one, as in `userName` and `HTTPServer`. A small letter that follows across an apostrophe doesn't count, so `CEO's` is one word. A plural with no apostrophe, such as `SKUs`, needs its acronym listed, since it can't be told from `XMLIs`.
- **A script with no case,** such as Chinese, Japanese, Korean, Thai or Arabic, is parted from a letter with case on either side, so `顧客ID` and `Tシャツ` are two words each. Signs such as `²`, `º` and the `ʻ` of `Hawaiʻi` make no break, and nor do letters with no partner, such as `ﬁ`.
- **An accent** that's written as a separate mark is kept, and breaks are found by the letter that it's on, so `caféID` is two words either way. Text isn't normalized, so names that look alike but are encoded differently don't collide, and can get identifiers that look alike.
- **Case** is changed one letter at a time, in any alphabet, and `ß` pairs with `ẞ`. A letter with no one-letter partner stays as it is. So does the micro sign, U+00B5, which is a sign like `º`: `Dose (µg)` in title case is `Dose µg`. But the Greek letter mu, U+03BC, has case, so micrograms that are written with it get a capital that looks like the `M` of `Mg`.
- **Words that run together** are taken as they read. In camel case, `get_a_thing` is `getAThing`, but `point_x_y` settles as `pointXy`. Numbers run together too where there's no separator, so `Dose 1.5 mg` is `dose15Mg`.

| `digits` | `sha256sum` in snake case |
|-|-|
| `:with_previous` (the default) | `sha256_sum` |
| `:with_next` | `sha_256sum` |
| `:own_word` | `sha_256_sum` |
| `:inside_word` | `sha256sum` |

## Acronyms
List each as it should be spelled, such as `HTTP`, `OAuth`, `UTF8` or `2FA`. It's read as one word, so `XMLHTTPRequest` has three, and it gets that spelling wherever the style says `:capitalized`. If that would blur a word break, the name's acronyms are all written as ordinary words, so `x_url` in Pascal case is `XUrl` and not `XURL`.

An acronym holds together whatever the digit rule says, and so does its plural, which is written as an ordinary word. With `EC2`, `listEC2s` is `list_ec2s` in snake case and `listEc2s` in camel case. One that begins with a letter and has a letter after a digit is found straight after other capitals too, so `isAK8sPod` has `K8s`, though `CSS3` doesn't have `S3`.

An ending after an apostrophe joins its acronym, so `iOS'ta` is `iosta`. If the digit rule or a change of script would cut the joined word, the ending is a word of its own, so `B2B'de` is `b2b_de`.

Under `:with_next`, an acronym's last digit ends its word, so `getEC2ARN` is `get_ec2_arn`. Under `:inside_word`, an acronym may be part of a longer word, as in `get_ec2arn`, or `oauth2url` for `OAuth2URL`.

With no separator, an acronym may still run together with a neighbouring number or single letter. With `S3`, `s3_2` in Pascal case is `S32`, and `a_s3` is `As3`.

## Identifiers
A `Namer` gives each entry of a batch a usable identifier of its own, in the batch's order. A repeated name is several entries, and no batch fails. A spelling is **usable** if it begins with one of Unicode's letters, isn't reserved, and converts to exactly itself.

```stet
import local/name_case { Converter, Namer, Pin }

fn main() {
  pins = [Pin { name: "+1", identifier: "plus_one" }]
  namer = Namer(Converter(name_case.snake), reserved: ["class"], pins: pins)
  fields = namer.identifiers(["2024 Sales", "class", "%", "Notes", "Notes", "+1"])
  Console.print(fields.join(" "))  // field_2024_sales class_field field notes notes_2 plus_one
}
```

| Setting | Default | What it does |
|-|-|-|
| `reserved` | None | No identifier is one of these words. They're compared as given, and aren't converted. |
| `filler` | `field` | It's joined to a name whose conversion isn't usable. |
| `ignore_case` | `false` | Spellings that differ only in case count as the same, among identifiers and against reserved words. |
| `pins` | None | Each is an exact name, and the identifier that it must get. |
| `limit` | None | No identifier is longer than this many bytes of UTF-8. |

`Namer(…)` fails with a `NamerError` that names the culprit if the filler's conversion doesn't begin with a letter, a pin's identifier isn't usable, two pins have the same identifier, the limit is under 30, or a pin's identifier is longer than the limit.

Identifiers are given in five steps. Parts are joined by putting a space between them and converting the whole.
1. **Pins.** A name's pins go to its entries, both in the order given. A pin with no entry still holds its identifier, so a new field never takes a removed one's.
2. **First choices.** An unpinned entry's first choice is its conversion. The filler is joined before that if it doesn't begin with a letter, or else after it if it's reserved.
3. **Who keeps it.** Names that are already spelled as their first choice are served first, then others that needed no filler, then the rest. Within each kind they go by their bytes, and repeats go in the batch's order. Each takes its first choice if that's usable and free.
4. **Numbers.** In the same order, each of the others takes its first choice joined to the smallest number from 2 up that makes it usable and free. With no separator, the filler parts a last digit from the number, as in `line1Field2`.
5. **Shortening.** An identifier that's longer than the limit loses parts in this order, until it fits. Identifiers that fit stay as they are.
   - Words with no digit, from the last backward. The first word stays, and so does one whose loss would run two numbers together. So with a limit of 30, `Estimated Delivery Date of Box 10` is `estimated_delivery_date_of_10`. A number from step 4 counts like any other.
   - The other words, from the end.
   - The first word's characters, from the end. A separate accent mark counts as one.

```stet
import local/name_case { Converter, Namer }

fn main() {
  namer = Namer(Converter(name_case.snake), limit: 30)
  columns = namer.identifiers(["Requested Delivery Date of Item", "Requested Delivery Date of Order", "Age"])
  Console.print(columns.join(" "))  // requested_delivery_date_of requested_delivery_date_of_2 age
}
```

A shortened identifier is still usable, and is no other entry's. So it's converted again, and if it's then taken or reserved, it gets a number as in step 4, and loses more in the same order if the number needs room. If a style's separator is so long that no number fits even after one letter, the identifier is just a number that's written in letters, such as `c` for 2.

There are some things to watch for:
- The package doesn't know which characters your target allows, so `area_m²` and kebab case's hyphens stay.
- Without pins, adding a name to a batch may change another's identifier. `Total` alone gets `total`, but beside `total` it gets `total_2`. To keep last time's identifiers, pin them.
- An added number can look like a name's own. A second `Line` gets `line_2`, though it isn't line 2.
- Shortening can drop the whole of a question that's written without spaces, since that's one word. If it's too long, `1. 今回のご宿泊における客室の清潔さ` is just `field_1`.

## What's proved
These hold for every name, every accepted style, any acronyms and any digit rule, given enough memory.

**Splitting and converting**
- Making a converter, `convert`, `words`, `collisions` and `convert_all` always end, and never panic.
- A converter is refused exactly when its style is one of the two kinds under [Styles](#styles), an acronym isn't one word of letters and digits, or two acronyms differ only in case.
- Converting twice gives the same result as converting once.
- A name keeps its letters and digits, in order, apart from their case, and gains none. Those are Unicode's letters, marks and numbers, other than invisible ones and enclosing marks.
- The result is words with one separator between each two, and no other punctuation. These are the words that the result splits into, with or without the acronyms, and they may differ from the name's.
- Each of those words has the style's case. Where that's `:capitalized`, it may instead be a listed acronym in its own spelling, followed by any digits. With no separator, such an acronym has a first capital.
- If the style has a separator, there's one wherever the name had punctuation between two letters or digits.
- However long a name is, `convert` splits it or its drafts at most 16 times.
- `words` returns exactly the name's letters and digits, in order and in their own case, and no word is empty.
- `collisions` has one group for each spelling that two or more different names share, with exactly those names. The names in a group are sorted by their bytes, and the groups are sorted by their first names. The report is the same in whatever order the names are given.
- `convert_all` fails with that report if it isn't empty, and otherwise returns each name's conversion.

**Identifiers**

Making a namer always ends and never panics. It's refused in exactly the five cases under [Identifiers](#identifiers).

`identifiers` never runs forever, but it's only tested that it doesn't panic. Whenever it returns, these are proved:
- Every entry gets a usable identifier, and no two get the same one. If case is ignored, no two differ only in case.
- A pinned entry gets its pin, and no other entry gets that identifier, even if the pin has no entry.
- Reordering a batch changes neither which identifiers a name gets, nor their order among its repeats.
- With no pins, a batch's identifiers come back unchanged when they're given to the same namer as a batch.
- An entry whose identifier would fit the limit anyway gets the same one as it does with no limit.

## What's checked on every call
- That a result with its acronyms in their own spelling would convert to itself. If it wouldn't, they're written as ordinary words, so the call never fails.
- That no identifier is longer than the limit. Each spelling is measured before it's given, and it's proved that a longer one is never returned. It's only tested that one that fits is always found. `identifiers` would panic if none were.

## What's only tested
- Which letters are capital or small, which two are cases of one letter, and which dropped characters end a word. The proofs take those from the code, and the tests compare them with Unicode's tables for every character.
- Where capitals, digits, scripts and acronyms break a word, and that nothing else does. The proofs would allow too few breaks, or too many, such as `username` for `userName` in snake case. Which scripts have no case is compared with Unicode's tables.
- That with a separator, no digit rule cuts an acronym or parts it from its plural, and that one that the default rule finds is cut by no other. The tests draw both the acronyms and the names.
- That neither an ending after an apostrophe nor a plural's `s` cuts an acronym. The tests draw both the acronyms and the endings.
- That an accent mark on a letter outside an acronym, or an ending on a word that isn't one, moves no word break. The tests draw the names and the marks.
- That an acronym is found and does get its spelling. The proofs would allow it to be written as an ordinary word.
- That time grows in step with a name's length. The proofs count the splits, and no other work.
- Which identifier an unpinned entry gets, by steps 2 to 4. The proofs would allow a needless filler, or too large a number. The tests compare drawn batches and settings with a separate model.
- What an identifier that's too long becomes, by step 5. The proofs would allow it to lose too much, or to get a needless number. It's compared with the same model.
- That shortening keeps a name's numbers where there's room. The tests draw headings with numbers anywhere, alone and in batches.
- That a batch of 100,000 entries gets its identifiers in seconds.
- Which error a refusal has, the wording of the messages, and what the six built-in styles are.

Splitting and converting are also compared with a separate model in tests/. That includes apostrophes, and without acronyms, some Greek and Cyrillic letters and accent marks.

## Speed
A typical name takes about 15 microseconds, and twice that in a batch. With acronyms under `:with_next` or `:inside_word`, a name that has a letter straight after a digit takes up to twice as long. Time grows in step with a name's length, in every style. Identifiers for 100,000 short names take about a second, even if all are blank. For 100,000 names of 75 bytes that all need shortening and a number, they take about six.
